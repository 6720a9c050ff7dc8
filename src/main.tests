// These tests run the real main on a simulated network, disk and clock.
import tasks
import server/scenarios {
  checkpoint, power_loss, send_sigterm, set_disk_fault, start, write_bytes, write_bytes_until,
}
import ./helpers { app_in, pixel_model, pixel_powers, ranking_report, timeline_of }
import ./report

with scenarios

pub const pixel = "MODEL pixel {pixel_powers}"

const listen: [Str] = ["--listen", "127.0.0.1:8090"]

pub fn with_server(scenario: fn()) { scenarios.run(main, settings: listen, scenario) }

// Runs `work` in the server's process, where it can take the same slots as the reports.
pub fn with_server_beside(work: concurrent fn(), scenario: fn()) {
  scenarios.run(() => serve_beside(work), settings: listen, scenario)
}

// This can't call main, which would get slots of its own.
fn serve_beside(work: fn()) -> u8 {
  _ = tasks.all(work, () => serve(cli.read<Options>("awake"))) catch e {
    panic("the server didn't start: {e}")
  }

  0
}

// Sends lines on the named connection, which stays open. Returns the replies, which are empty if
// there weren't any.
pub fn send(connection: Str, lines: Str) -> Text {
  write_bytes(connection, "{lines}\n", 10s).bytes().utf8_lossy().trim_end()
}

// Numbers a run's events, sends those from `first` on, and expects each to be confirmed.
pub fn confirm(connection: Str, events: [Text], first: Size = 0) {
  if first == events.size { return }
  numbers = List.filled_by(events.size - first, i => first + i + 1)
  expect send(connection, numbers.map(n => "{n} {events[n - 1]}").join("\n"))
    == numbers.map(n => "OK {n}").join("\n")
}

test "a rejected line leaves the connection open" {
  with_server(() => {
    expect send("team", "MODEL pixel IDLE 5") == "ERR bad"
    expect send("team", pixel) == "OK"
  })
}

test "confirmed events survive a power failure, and the phone is told where to go on" {
  with_server(() => {
    expect send("before", "OPEN monday\n1 0 WAKE mail sync\n2 70 TICK") == "OK 0 0\nOK 1\nOK 2"
    power_loss()
    start([])
    expect send("after", "OPEN monday\n2 70 TICK\n3 80 RESTART") == "OK 2 70\nOK 2\nOK 3"
  })
}

test "when two phones use one run's name at once, only one's event is kept" {
  with_server(() => {
    replies = simulate(only: [], () => tasks.map_index(3, i => {
      _ = send("phone-{i}", "OPEN monday")
      send("phone-{i}", "1 0 WAKE app-{i} sync")
    }))

    expect replies.sorted() == ["ERR conflict", "ERR conflict", "OK 1"]
  })
}

// This runs many times, each with a different fault inside `simulate`: a crash, a power loss, a
// full disk or a failed sync, at each write and sync in turn.
test "whatever fails, a confirmed event is kept, and sending them all again completes the run" {
  with_server(() => {
    events = "1 0 WAKE mail sync\n2 100 SENT mail 100\n3 200 RESTART"
    expect send("before", "OPEN monday") == "OK 0 0"
    confirmed = simulate(() => send("before", events)).lines().count(line => line.starts_with("OK"))

    saved = ["OK 0 0", "OK 1 0", "OK 2 100", "OK 3 200"].find(send("after", "OPEN monday"))
    expect saved is some(count) and count >= confirmed
    expect send("after", "{events}\nOPEN monday") == "OK 1\nOK 2\nOK 3\nOK 3 200"
  })
}

// ## Listing and deleting runs

test "a deleted run is gone, even for a phone that has it open" {
  with_server(() => {
    _ = send("phone", "OPEN b\n1 5 TICK\nOPEN a\n1 7 TICK")
    expect send("team", "RUNS") == "OK 2\na 1 7\nb 1 5"
    expect send("team", "DELETE a\nRUNS") == "OK\nOK 1\nb 1 5"
    expect send("phone", "2 8 TICK\nOPEN a\n2 8 TICK") == "ERR missing\nOK 0 0\nERR gap"
  })
}

test "a phone whose run was deleted can't write into a new run of that name" {
  with_server(() => {
    expect send("stale", "OPEN r\n1 0 WAKE mail sync") == "OK 0 0\nOK 1"
    expect send("team", "DELETE r") == "OK"
    expect send("fresh", "OPEN r\n1 0 WAKE maps fix") == "OK 0 0\nOK 1"
    expect send("stale", "2 5000 SENT mail 4000") == "ERR missing"
    expect send("fresh", "2 30 RELEASE maps fix") == "OK 2"
  })
}

test "a run that's deleted during a write and a report is seen whole or not at all" {
  with_server(() => {
    _ = send("phone", "{pixel}\nOPEN r\n1 0 WAKE a x\n2 10000 TICK")
    (written, report, deleted) = simulate(
      only: [],
      () => tasks.all(
        () => send("phone", "3 10000 TICK"),
        () => send("reader", "SAVINGS r pixel"),
        () => send("team", "DELETE r"),
      ),
    )

    expect written is "OK 3" | "ERR missing"
    expect report.ends_with("SAVING a 1") or report == "ERR missing"
    expect deleted == "OK"
    expect send("team", "OPEN r\nSAVINGS r pixel").ends_with("TOTAL 0")
  })
}

// A run of this many events takes several changes to sweep.
fn long_run() -> List<Text> { List.filled(1200, "0 SENT old 0") }

test "whatever fails during a delete, the run is whole or gone, and a new one gets nothing of it" {
  with_server(() => {
    _ = send("before", "{pixel}\nOPEN r")
    confirm("before", long_run())
    whole = send("before", "SAVINGS r pixel")
    deleted = simulate(() => send("before", "DELETE r"))

    report = send("after", "SAVINGS r pixel")
    if report == whole {
      expect deleted != "OK"
      expect send("after", "OPEN r\nDELETE r") == "OK 1200 0\nOK"
    } else {
      expect report == "ERR missing"
    }

    expect send("after", "OPEN r\n1 0 WAKE new x\nSAVINGS r pixel")
      == "OK 0 0\nOK 1\nOK 3\nRUN ms=0 restarts=0 stray_releases=0\nTOTAL 0\nSAVING new 0"
  })
}

test "a deleted run is swept, even if the power fails partway through" {
  with_server(() => {
    _ = send("before", "OPEN r")
    confirm("before", long_run())
    set_disk_fault(:slow(1s))
    if each(true, false) {
      expect send("before", "DELETE r") == "OK"
    } else {
      expect write_bytes("before", "DELETE r\n", 1500ms).bytes() == ""
      power_loss()
      set_disk_fault(:ok)
      start([])
      expect send("after", "RUNS") == "OK 0"
      scenarios.wait(10s)
      set_disk_fault(:slow(1s))
    }

    // An OPEN that found any pages would have to wait for the disk more than once.
    expect write_bytes("after", "OPEN r\n", 1500ms).bytes() == "OK 0 0\n"
  })
}

test "a run that's begun while its name is still being swept keeps its events, and gets no others" {
  with_server(() => {
    _ = send("before", "{pixel}\nOPEN r")
    confirm("before", long_run())
    set_disk_fault(:slow(1s))
    expect write_bytes("team", "DELETE r\n", 500ms).bytes() == ""
    expect write_bytes("phone", "OPEN r\n1 0 WAKE new x\n", 20s).bytes() == "OK 0 0\nOK 1\n"
    expect write_bytes("team", "", 20s).bytes() == "OK\n"
    expect send("team", "SAVINGS r pixel").ends_with("TOTAL 0\nSAVING new 0")
  })
}

// ## Against a plain list of each run's events

// One name begins with the other, so their saved keys are neighbors.
type RunName = r | r2

table Deed | text: Str {
  wake     | "WAKE a x"
  wake_for | "WAKE s x FOR b a"
  release  | "RELEASE s x"
  timed    | "WAKE s x TIMEOUT 150 FOR a"
  transmit | "SENT b 150"
  restart  | "RESTART"
}

type Step =
  | add(Deed)
  | fill_page  // Adds events up to the next multiple of 128, where a page ends.
  | resend_all
  | resend_altered(position: u8)
  | skip_a_number
  | delete
  | lose_power

type Steps = List<(RunName, Step)> where it.size <= 10

test "whatever was resent, refused or deleted, a report is of just the confirmed events" (
  steps: Steps,
) {
  with_server(() => {
    expect send("team", pixel) == "OK"
    var runs = List.filled(2, List<Text>())
    for at, (run, step) in steps {
      phone = "phone-{at}"
      edit events = runs[Int(run)]
      saved = events.size
      expect send(phone, "OPEN {run.name}") == "OK {saved} {saved * 100}"
      match step {
        :add(deed) => {
          events.push("{(saved + 1) * 100} {deed.text}")
          confirm(phone, events, saved)
        }
        :fill_page => {
          for n in saved + 1..=(saved + 1).round_up(128) {
            events.push("{n * 100} {Deed.all[n % Deed.all.size].text}")
          }

          confirm(phone, events, saved)
        }
        :resend_all => confirm(phone, events)
        :resend_altered(position) => if saved > 0 {
          n = position % saved + 1
          expect send(phone, "{n} {n * 100} SENT intruder 9") == "ERR conflict"
        }
        :skip_a_number => expect send(phone, "{saved + 2} 999999 SENT intruder 9") == "ERR gap"
        :delete => {
          expect send(phone, "DELETE {run.name}") == "OK"
          events.clear()
        }
        :lose_power => {
          power_loss()
          start([])
        }
      }
    }

    for run in RunName.all {
      events = runs[Int(run)]
      timeline = timeline_of(events)
      _ = send("reader", "OPEN {run.name}")
      for ranking in report.Ranking.all {
        lines = ranking_report(ranking, timeline, pixel_model())
        expect send("reader", "{ranking.name.upper_ascii()} {run.name} pixel")
          == "OK {lines.size}\n" + lines.join("\n")
      }

      for app in timeline.apps {
        lines = app_in(events, app).causes_report(pixel_model())
        expect send("reader", "CAUSES {run.name} pixel {app}")
          == "OK {lines.size}\n" + lines.join("\n")
      }
    }
  })
}

// ## Phones that stay connected

type Phone = one | two
type Move = open | write | contradict(in_burst: Bool) | delete | replace_another_run
type Moves = List<(Phone, Move)> where it.size <= 16

// After every move, each phone that shouldn't be heard tries the number that the run takes next.
test "a phone writes only to the run that it opened, until it contradicts it or it's deleted" (
  moves: Moves,
) {
  with_server(() => {
    for phone in Phone.all { expect send(phone.name, "OPEN r") == "OK 0 0" }
    var writers = Set.of(Phone.all), saved = 0, exists = true
    for (phone, move) in moves {
      match move {
        :open => {
          expect send(phone.name, "OPEN r") == "OK {saved} 0"
          writers.add(phone)
          exists = true
        }
        :write => if writers.has(phone) {
          saved += 1
          expect send(phone.name, "{saved} 0 TICK") == "OK {saved}"
        }
        :contradict(in_burst) => if writers.has(phone) and saved > 0 {
          if in_burst {
            expect send(phone.name, "{saved + 1} 0 TICK\n1 0 RESTART\n{saved + 2} 0 TICK")
              == "OK {saved + 1}\nERR conflict\nERR missing"
            saved += 1
          } else {
            expect send(phone.name, "{saved} 0 RESTART") == "ERR conflict"
          }

          writers.swap_remove(phone)
        }
        :delete => {
          expect send(phone.name, "DELETE r") == if exists { "OK" } else { "ERR missing" }
          writers = Set()
          saved = 0
          exists = false
        }
        :replace_another_run => expect send("team", "OPEN r2\nDELETE r2") == "OK 0 0\nOK"
      }

      for other in Phone.all.filter(other => not writers.has(other)) {
        expect send(other.name, "{saved + 1} 0 TICK") == "ERR missing"
      }
    }

    expect send("team", "RUNS") == if exists { "OK 1\nr {saved} 0" } else { "OK 0" }
  })
}
