// Generated histories of commands, each compared with a plain record of what was confirmed.
import server/scenarios { power_loss, start }
import ../main { confirm, pixel, send, with_server }
import ../helpers { app_in, pixel_model, ranking_report, timeline_of }
import ../report

with scenarios

// ## Against a plain list of each run's events

// One name begins with the other, so their saved keys are neighbors.
type RunName = r | r2

table Deed | text: Str {
  wake     | "WAKE a x"
  wake_for | "WAKE s x FOR b a"
  release  | "RELEASE s x"
  timed    | "WAKE s x TIMEOUT 150 FOR a"
  transmit | "SENT b 150"
  restart  | "RESTART"
}

type Step =
  | add(Deed)
  | fill_page  // Adds events up to the next multiple of 128, where a page ends.
  | resend_all
  | resend_altered(position: u8)
  | skip_a_number
  | delete
  | lose_power

type Steps = List<(RunName, Step)> where it.size <= 10

test "whatever was resent, refused or deleted, a report is of just the confirmed events" (
  steps: Steps,
) {
  with_server(() => {
    expect send("team", pixel) == "OK"
    var runs = List.filled(2, List<Text>())
    for at, (run, step) in steps {
      phone = "phone-{at}"
      edit events = runs[Int(run)]
      saved = events.size
      expect send(phone, "OPEN {run.name}") == "OK {saved} {saved * 100}"
      match step {
        :add(deed) => {
          events.push("{(saved + 1) * 100} {deed.text}")
          confirm(phone, events, saved)
        }
        :fill_page => {
          for n in saved + 1..=(saved + 1).round_up(128) {
            events.push("{n * 100} {Deed.all[n % Deed.all.size].text}")
          }

          confirm(phone, events, saved)
        }
        :resend_all => confirm(phone, events)
        :resend_altered(position) => if saved > 0 {
          n = position % saved + 1
          expect send(phone, "{n} {n * 100} SENT intruder 9") == "ERR conflict"
        }
        :skip_a_number => expect send(phone, "{saved + 2} 999999 SENT intruder 9") == "ERR gap"
        :delete => {
          expect send(phone, "DELETE {run.name}") == "OK"
          events.clear()
        }
        :lose_power => {
          power_loss()
          start([])
        }
      }
    }

    for run in RunName.all {
      events = runs[Int(run)]
      timeline = timeline_of(events)
      _ = send("reader", "OPEN {run.name}")
      for ranking in report.Ranking.all {
        lines = ranking_report(ranking, timeline, pixel_model())
        expect send("reader", "{ranking.name.upper_ascii()} {run.name} pixel")
          == "OK {lines.size}\n" + lines.join("\n")
      }

      for app in timeline.apps {
        lines = app_in(events, app).causes_report(pixel_model())
        expect send("reader", "CAUSES {run.name} pixel {app}")
          == "OK {lines.size}\n" + lines.join("\n")
      }
    }
  })
}

// ## Phones that stay connected

type Phone = one | two
type Move = open | write | contradict(in_burst: Bool) | delete | replace_another_run
type Moves = List<(Phone, Move)> where it.size <= 16

// After every move, each phone that shouldn't be heard tries the number that the run takes next.
test "a phone writes only to the run that it opened, until it contradicts it or it's deleted" (
  moves: Moves,
) {
  with_server(() => {
    for phone in Phone.all { expect send(phone.name, "OPEN r") == "OK 0 0" }
    var writers = Set.of(Phone.all), saved = 0, exists = true
    for (phone, move) in moves {
      match move {
        :open => {
          expect send(phone.name, "OPEN r") == "OK {saved} 0"
          writers.add(phone)
          exists = true
        }
        :write => if writers.has(phone) {
          saved += 1
          expect send(phone.name, "{saved} 0 TICK") == "OK {saved}"
        }
        :contradict(in_burst) => if writers.has(phone) and saved > 0 {
          if in_burst {
            expect send(phone.name, "{saved + 1} 0 TICK\n1 0 RESTART\n{saved + 2} 0 TICK")
              == "OK {saved + 1}\nERR conflict\nERR missing"
            saved += 1
          } else {
            expect send(phone.name, "{saved} 0 RESTART") == "ERR conflict"
          }

          writers.swap_remove(phone)
        }
        :delete => {
          expect send(phone.name, "DELETE r") == if exists { "OK" } else { "ERR missing" }
          writers = Set()
          saved = 0
          exists = false
        }
        :replace_another_run => expect send("team", "OPEN r2\nDELETE r2") == "OK 0 0\nOK"
      }

      for other in Phone.all.filter(other => not writers.has(other)) {
        expect send(other.name, "{saved + 1} 0 TICK") == "ERR missing"
      }
    }

    expect send("team", "RUNS") == if exists { "OK 1\nr {saved} 0" } else { "OK 0" }
  })
}
