// These tests run the real main on a simulated network, disk and clock.
import tasks
import server/scenarios {
  checkpoint, power_loss, send_sigterm, set_disk_fault, start, write_bytes, write_bytes_until,
}
import ./helpers { app_in, pixel_model, pixel_powers, ranking_report, timeline_of }
import ./report
import ./turns

with scenarios

pub const pixel = "MODEL pixel {pixel_powers}"

const listen: [Str] = ["--listen", "127.0.0.1:8090"]

pub fn with_server(scenario: fn()) { scenarios.run(main, settings: listen, scenario) }

// Sends lines on the named connection, which stays open. Returns the replies, which are empty if
// there weren't any.
pub fn send(connection: Str, lines: Str) -> Text {
  write_bytes(connection, "{lines}\n", 10s).bytes().utf8_lossy().trim_end()
}

// Numbers a run's events, sends those from `first` on, and expects each to be confirmed.
pub fn confirm(connection: Str, events: [Text], first: Size = 0) {
  if first == events.size { return }
  numbers = List.filled_by(events.size - first, i => first + i + 1)
  expect send(connection, numbers.map(n => "{n} {events[n - 1]}").join("\n"))
    == numbers.map(n => "OK {n}").join("\n")
}

test "a rejected line leaves the connection open" {
  with_server(() => {
    expect send("team", "MODEL pixel IDLE 5") == "ERR bad"
    expect send("team", pixel) == "OK"
  })
}

test "confirmed events survive a power failure, and the phone is told where to go on" {
  with_server(() => {
    expect send("before", "OPEN monday\n1 0 WAKE mail sync\n2 70 TICK") == "OK 0 0\nOK 1\nOK 2"
    power_loss()
    start([])
    expect send("after", "OPEN monday\n2 70 TICK\n3 80 RESTART") == "OK 2 70\nOK 2\nOK 3"
  })
}

test "when two phones use one run's name at once, only one's event is kept" {
  with_server(() => {
    replies = simulate(only: [], () => tasks.map_index(3, i => {
      _ = send("phone-{i}", "OPEN monday")
      send("phone-{i}", "1 0 WAKE app-{i} sync")
    }))

    expect replies.sorted() == ["ERR conflict", "ERR conflict", "OK 1"]
  })
}

// This runs many times, each with a different fault inside `simulate`: a crash, a power loss, a
// full disk or a failed sync, at each write and sync in turn.
test "whatever fails, a confirmed event is kept, and sending them all again completes the run" {
  with_server(() => {
    events = "1 0 WAKE mail sync\n2 100 SENT mail 100\n3 200 RESTART"
    expect send("before", "OPEN monday") == "OK 0 0"
    confirmed = simulate(() => send("before", events)).lines().count(line => line.starts_with("OK"))

    saved = ["OK 0 0", "OK 1 0", "OK 2 100", "OK 3 200"].find(send("after", "OPEN monday"))
    expect saved is some(count) and count >= confirmed
    expect send("after", "{events}\nOPEN monday") == "OK 1\nOK 2\nOK 3\nOK 3 200"
  })
}

// ## Reports

const monday = """
  OPEN monday
  1 0 WAKE mail sync
  2 1000 SENT mail 1000
  3 2000 WAKE location fix FOR maps
  4 4000 RELEASE mail sync
  5 4000 SENT location 500 FOR maps
  6 30000 RESTART
  7 60000 TICK
  """

test "the team reads the shares and, separately, the savings" {
  with_server(() => {
    expect send("phone", monday).ends_with("OK 7")
    expect send("team", pixel) == "OK"
    expect send("team", "SHARES monday pixel") == """
      OK 5
      RUN ms=60000 restarts=1 stray_releases=0
      TOTAL 11.3
      IDLE 0.3
      SHARE maps 6.45 awake=2.7 sending=0.35 tail=3.4
      SHARE mail 4.55 awake=0.3 sending=1 tail=3.25
      """
    expect send("team", "SAVINGS monday pixel") == """
      OK 4
      RUN ms=60000 restarts=1 stray_releases=0
      TOTAL 11.3
      SAVING maps 4.6
      SAVING mail 2.7
      """
  })
}

test "a report needs both its run and its model, and uses the model as it is now" {
  with_server(() => {
    expect send("team", "{pixel}\nSHARES r pixel") == "OK\nERR missing"
    expect send("phone", "OPEN r\n1 1000 TICK") == "OK 0 0\nOK 1"
    expect send("team", "SAVINGS r other") == "ERR missing"
    expect send("team", "SHARES r pixel").ends_with("IDLE 0.005")
    expect send("team", "MODEL pixel IDLE 7 AWAKE 0 SEND 0\nSHARES r pixel").ends_with("IDLE 0.007")
  })
}

test "a request outlasts the server's restart, since the phone still holds it" {
  with_server(() => {
    expect send("before", "{pixel}\nOPEN r\n1 0 WAKE mail sync") == "OK\nOK 0 0\nOK 1"
    power_loss()
    start([])
    expect send("after", "OPEN r\n2 10000 TICK\nSAVINGS r pixel").ends_with("SAVING mail 1")
  })
}

test "a transmission that's reported after a restart begins no earlier, and pays its tail" {
  with_server(() => {
    _ = send("phone", "{pixel}\nOPEN r\n1 1500 RESTART\n2 1500 SENT mail 1000\n3 60000 TICK")
    expect send("team", "SHARES r pixel").ends_with("SHARE mail 5 awake=0 sending=0 tail=5")
  })
}

test "work isn't passed along a chain of services" {
  with_server(() => {
    expect send("phone", "{pixel}\nOPEN r") == "OK\nOK 0 0"
    events: List<Text> = [
      "0 WAKE gps fix FOR location",
      "0 WAKE location fix FOR maps",
      "10000 RELEASE location fix",
      "14000 TICK",
    ]

    confirm("phone", events)
    expect send("team", "SHARES r pixel").lines()[2..] == [
      "TOTAL 1.47",
      "IDLE 0.07",
      "SHARE location 0.9 awake=0.9 sending=0 tail=0",
      "SHARE maps 0.5 awake=0.5 sending=0 tail=0",
    ]
    expect send("team", "SAVINGS r pixel").lines()[3..] == ["SAVING location 0.4", "SAVING maps 0"]
    expect send("team", "CAUSES r pixel gps") == "ERR missing"
  })
}

test "a request that an app's WAKE replaced stays ended in that app's saving" {
  with_server(() => {
    expect send("phone", "{pixel}\nOPEN r") == "OK\nOK 0 0"
    events: List<Text> = [
      "0 WAKE gps fix FOR a",
      "1000 WAKE gps fix TIMEOUT 2000 FOR b",
      "60000 TICK",
    ]

    confirm("phone", events)
    expect send("team", "SAVINGS r pixel") == """
      OK 4
      RUN ms=60000 restarts=0 stray_releases=0
      TOTAL 0.6
      SAVING b 0.2
      SAVING a 0.1
      """
  })
}

test "apps that tie are in ASCII order, and capitals matter in names and commands" {
  with_server(() => {
    expect send("phone", "{pixel}\nOPEN r") == "OK\nOK 0 0"
    confirm("phone", ["0 WAKE s x FOR mail Mail 9 10", "1000 TICK"])
    apps: List<Text> = ["10", "9", "Mail", "mail"]
    expect send("team", "SHARES r pixel").lines()[4..].join("\n")
      == apps.map(app => "SHARE {app} 0.025 awake=0.025 sending=0 tail=0").join("\n")
    expect send("team", "SAVINGS r pixel").lines()[3..].join("\n")
      == apps.map(app => "SAVING {app} 0").join("\n")

    expect send("team", "SHARES R pixel") == "ERR missing"
    reply = write_bytes("team", "shares r pixel\n", 1s)
    expect reply.bytes() == "ERR unknown\n" and reply.is_closed()
  })
}

test "while phones stream at once, each report shows one moment of its own run" {
  with_server(() => {
    expect send("team", pixel) == "OK"
    for run in ["r", "r2"] { _ = send(run, "OPEN {run}\n1 0 WAKE app-{run} x") }
    (_, _, report) = simulate(
      only: [],
      () => tasks.all(
        () => send("r", "2 10000 TICK"),
        () => send("r2", "2 20000 TICK"),
        () => send("team", "SAVINGS r pixel"),
      ),
    )

    before = "OK 3\nRUN ms=0 restarts=0 stray_releases=0\nTOTAL 0\nSAVING app-r 0"
    after = "OK 3\nRUN ms=10000 restarts=0 stray_releases=0\nTOTAL 1.05\nSAVING app-r 1"
    expect report == before or report == after
    expect send("team", "SAVINGS r pixel") == after
  })
}

// ## Causes

test "the team reads an app's causes, and they're the same after the server restarts" {
  with_server(() => {
    expected = """
      OK 4
      RUN ms=60000 restarts=1 stray_releases=0
      SHARE maps 6.45 awake=2.7 sending=0.35 tail=3.4
      SENT location 3.75 saving=2 count=1
      WAKE location fix 2.7 saving=2.6 holds=1 unreleased=1 held=28000 longest=28000 from=2000
      """
    expect send("phone", "{pixel}\n{monday}").ends_with("OK 7")
    expect send("before", "CAUSES monday pixel maps") == expected
    power_loss()
    start([])
    expect send("after", "CAUSES monday pixel maps") == expected
  })
}

test "CAUSES needs a run, a model and an app that was charged, and the connection stays open" {
  with_server(() => {
    expect send("phone", "{pixel}\n{monday}").ends_with("OK 7")
    for words in [
      "monday pixel location",
      "monday pixel Maps",
      "tuesday pixel maps",
      "monday nexus maps",
    ] {
      expect send("team", "CAUSES {words}") == "ERR missing"
    }

    for words in ["", "monday pixel", "monday pixel maps mail", "monday pixel café"] {
      expect send("team", "CAUSES {words}") == "ERR bad"
    }

    expect send("team", "CAUSES monday pixel mail").starts_with("OK 4\n")
  })
}

test "CAUSES shows one moment of a run that grows and is deleted meanwhile" {
  with_server(() => {
    _ = send("phone", "{pixel}\nOPEN r\n1 0 WAKE a x\n2 1000 TICK")
    (_, report, _) = simulate(
      only: [],
      () => tasks.all(
        () => send("phone", "3 2000 SENT a 0"),
        () => send("reader", "CAUSES r pixel a"),
        () => send("team", "DELETE r"),
      ),
    )

    before = """
      OK 3
      RUN ms=1000 restarts=0 stray_releases=0
      SHARE a 0.1 awake=0.1 sending=0 tail=0
      WAKE a x 0.1 saving=0.1 holds=1 unreleased=1 held=1000 longest=1000 from=0
      """
    after = """
      OK 4
      RUN ms=2000 restarts=0 stray_releases=0
      SHARE a 0.2 awake=0.2 sending=0 tail=0
      WAKE a x 0.2 saving=0.2 holds=1 unreleased=1 held=2000 longest=2000 from=0
      SENT a 0 saving=0 count=1
      """
    expect report == before or report == after or report == "ERR missing"
  })
}

// ## Listing and deleting runs

test "a deleted run is gone, even for a phone that has it open" {
  with_server(() => {
    _ = send("phone", "OPEN b\n1 5 TICK\nOPEN a\n1 7 TICK")
    expect send("team", "RUNS") == "OK 2\na 1 7\nb 1 5"
    expect send("team", "DELETE a\nRUNS") == "OK\nOK 1\nb 1 5"
    expect send("phone", "2 8 TICK\nOPEN a\n2 8 TICK") == "ERR missing\nOK 0 0\nERR gap"
  })
}

test "a phone whose run was deleted can't write into a new run of that name" {
  with_server(() => {
    expect send("stale", "OPEN r\n1 0 WAKE mail sync") == "OK 0 0\nOK 1"
    expect send("team", "DELETE r") == "OK"
    expect send("fresh", "OPEN r\n1 0 WAKE maps fix") == "OK 0 0\nOK 1"
    expect send("stale", "2 5000 SENT mail 4000") == "ERR missing"
    expect send("fresh", "2 30 RELEASE maps fix") == "OK 2"
  })
}

test "a run that's deleted during a write and a report is seen whole or not at all" {
  with_server(() => {
    _ = send("phone", "{pixel}\nOPEN r\n1 0 WAKE a x\n2 10000 TICK")
    (written, report, deleted) = simulate(
      only: [],
      () => tasks.all(
        () => send("phone", "3 10000 TICK"),
        () => send("reader", "SAVINGS r pixel"),
        () => send("team", "DELETE r"),
      ),
    )

    expect written is "OK 3" | "ERR missing"
    expect report.ends_with("SAVING a 1") or report == "ERR missing"
    expect deleted == "OK"
    expect send("team", "OPEN r\nSAVINGS r pixel").ends_with("TOTAL 0")
  })
}

// A run of this many events takes several changes to sweep.
fn long_run() -> List<Text> { List.filled(1200, "0 SENT old 0") }

test "whatever fails during a delete, the run is whole or gone, and a new one gets nothing of it" {
  with_server(() => {
    _ = send("before", "{pixel}\nOPEN r")
    confirm("before", long_run())
    whole = send("before", "SAVINGS r pixel")
    deleted = simulate(() => send("before", "DELETE r"))

    report = send("after", "SAVINGS r pixel")
    if report == whole {
      expect deleted != "OK"
      expect send("after", "OPEN r\nDELETE r") == "OK 1200 0\nOK"
    } else {
      expect report == "ERR missing"
    }

    expect send("after", "OPEN r\n1 0 WAKE new x\nSAVINGS r pixel")
      == "OK 0 0\nOK 1\nOK 3\nRUN ms=0 restarts=0 stray_releases=0\nTOTAL 0\nSAVING new 0"
  })
}

test "a deleted run is swept, even if the power fails partway through" {
  with_server(() => {
    _ = send("before", "OPEN r")
    confirm("before", long_run())
    set_disk_fault(:slow(1s))
    if each(true, false) {
      expect send("before", "DELETE r") == "OK"
    } else {
      expect write_bytes("before", "DELETE r\n", 1500ms).bytes() == ""
      power_loss()
      set_disk_fault(:ok)
      start([])
      expect send("after", "RUNS") == "OK 0"
      scenarios.wait(10s)
      set_disk_fault(:slow(1s))
    }

    // An OPEN that found any pages would have to wait for the disk more than once.
    expect write_bytes("after", "OPEN r\n", 1500ms).bytes() == "OK 0 0\n"
  })
}

test "a run that's begun while its name is still being swept keeps its events, and gets no others" {
  with_server(() => {
    _ = send("before", "{pixel}\nOPEN r")
    confirm("before", long_run())
    set_disk_fault(:slow(1s))
    expect write_bytes("team", "DELETE r\n", 500ms).bytes() == ""
    expect write_bytes("phone", "OPEN r\n1 0 WAKE new x\n", 20s).bytes() == "OK 0 0\nOK 1\n"
    expect write_bytes("team", "", 20s).bytes() == "OK\n"
    expect send("team", "SAVINGS r pixel").ends_with("TOTAL 0\nSAVING new 0")
  })
}

// ## Against a plain list of each run's events

// One name begins with the other, so their saved keys are neighbors.
type RunName = r | r2

table Deed | text: Str {
  wake     | "WAKE a x"
  wake_for | "WAKE s x FOR b a"
  release  | "RELEASE s x"
  timed    | "WAKE s x TIMEOUT 150 FOR a"
  transmit | "SENT b 150"
  restart  | "RESTART"
}

type Step =
  | add(Deed)
  | fill_page  // Adds events up to the next multiple of 128, where a page ends.
  | resend_all
  | resend_altered(position: u8)
  | skip_a_number
  | delete
  | lose_power

type Steps = List<(RunName, Step)> where it.size <= 10

test "whatever was resent, refused or deleted, a report is of just the confirmed events" (
  steps: Steps,
) {
  with_server(() => {
    expect send("team", pixel) == "OK"
    var runs = List.filled(2, List<Text>())
    for at, (run, step) in steps {
      phone = "phone-{at}"
      edit events = runs[Int(run)]
      saved = events.size
      expect send(phone, "OPEN {run.name}") == "OK {saved} {saved * 100}"
      match step {
        :add(deed) => {
          events.push("{(saved + 1) * 100} {deed.text}")
          confirm(phone, events, saved)
        }
        :fill_page => {
          for n in saved + 1..=(saved + 1).round_up(128) {
            events.push("{n * 100} {Deed.all[n % Deed.all.size].text}")
          }

          confirm(phone, events, saved)
        }
        :resend_all => confirm(phone, events)
        :resend_altered(position) => if saved > 0 {
          n = position % saved + 1
          expect send(phone, "{n} {n * 100} SENT intruder 9") == "ERR conflict"
        }
        :skip_a_number => expect send(phone, "{saved + 2} 999999 SENT intruder 9") == "ERR gap"
        :delete => {
          expect send(phone, "DELETE {run.name}") == "OK"
          events.clear()
        }
        :lose_power => {
          power_loss()
          start([])
        }
      }
    }

    for run in RunName.all {
      events = runs[Int(run)]
      timeline = timeline_of(events)
      _ = send("reader", "OPEN {run.name}")
      for ranking in report.Ranking.all {
        lines = ranking_report(ranking, timeline, pixel_model())
        expect send("reader", "{ranking.name.upper_ascii()} {run.name} pixel")
          == "OK {lines.size}\n" + lines.join("\n")
      }

      for app in timeline.apps {
        lines = app_in(events, app).causes_report(pixel_model())
        expect send("reader", "CAUSES {run.name} pixel {app}")
          == "OK {lines.size}\n" + lines.join("\n")
      }
    }
  })
}

// ## Phones that stay connected

type Phone = one | two
type Move = open | write | contradict(in_burst: Bool) | delete | replace_another_run
type Moves = List<(Phone, Move)> where it.size <= 16

// After every move, each phone that shouldn't be heard tries the number that the run takes next.
test "a phone writes only to the run that it opened, until it contradicts it or it's deleted" (
  moves: Moves,
) {
  with_server(() => {
    for phone in Phone.all { expect send(phone.name, "OPEN r") == "OK 0 0" }
    var writers = Set.of(Phone.all), saved = 0, exists = true
    for (phone, move) in moves {
      match move {
        :open => {
          expect send(phone.name, "OPEN r") == "OK {saved} 0"
          writers.add(phone)
          exists = true
        }
        :write => if writers.has(phone) {
          saved += 1
          expect send(phone.name, "{saved} 0 TICK") == "OK {saved}"
        }
        :contradict(in_burst) => if writers.has(phone) and saved > 0 {
          if in_burst {
            expect send(phone.name, "{saved + 1} 0 TICK\n1 0 RESTART\n{saved + 2} 0 TICK")
              == "OK {saved + 1}\nERR conflict\nERR missing"
            saved += 1
          } else {
            expect send(phone.name, "{saved} 0 RESTART") == "ERR conflict"
          }

          writers.swap_remove(phone)
        }
        :delete => {
          expect send(phone.name, "DELETE r") == if exists { "OK" } else { "ERR missing" }
          writers = Set()
          saved = 0
          exists = false
        }
        :replace_another_run => expect send("team", "OPEN r2\nDELETE r2") == "OK 0 0\nOK"
      }

      for other in Phone.all.filter(other => not writers.has(other)) {
        expect send(other.name, "{saved + 1} 0 TICK") == "ERR missing"
      }
    }

    expect send("team", "RUNS") == if exists { "OK 1\nr {saved} 0" } else { "OK 0" }
  })
}

// ## Overload

test "a report that finds no slot for a minute is refused, and the connection goes on" {
  scenarios.run(() => serve_beside_slow_reports(2, 90s), settings: listen, () => {
    expect send("team", "{pixel}\nOPEN r\n1 1000 TICK") == "OK\nOK 0 0\nOK 1"
    expect write_bytes("team", "2 1000 TICK\nSHARES r pixel\n", 1s).bytes() == "OK 2\n"
    expect send("phone", "OPEN r\n3 1000 TICK") == "OK 2 1000\nOK 3"
    expect write_bytes("team", "", 58s).bytes() == ""
    expect write_bytes("team", "", 3s).bytes() == "ERR busy\n"

    // The next one waits, and gets a slot as soon as one is free.
    reply = write_bytes("team", "SHARES r pixel\n", 35s)
    expect reply.bytes().ends_with("IDLE 0.005\n")
  })
}

test "CAUSES waits for the same slots as the other reports" {
  scenarios.run(() => serve_beside_slow_reports(2, 90s), settings: listen, () => {
    expect send("team", "{pixel}\nOPEN r\n1 0 SENT a 0") == "OK\nOK 0 0\nOK 1"
    expect write_bytes("team", "CAUSES r pixel a\n", 62s).bytes() == "ERR busy\n"
    expect write_bytes("team", "CAUSES r pixel a\n", 35s).bytes().ends_with("count=1\n")
  })
}

test "one long report doesn't hold up another" {
  scenarios.run(() => serve_beside_slow_reports(1, 90s), settings: listen, () => {
    expect send("team", "{pixel}\nOPEN r\n1 1000 TICK\nSHARES r pixel").ends_with("IDLE 0.005")
  })
}

test "every kind of report lets other runs' go first while its own run has one under way" {
  scenarios.run(() => serve_beside(() => hold_turn("slow", 30s)), settings: listen, () => {
    _ = send("team", "{pixel}\nOPEN slow\n1 0 SENT a 0\nOPEN small\n1 0 SENT a 0")
    for kind in ["SHARES", "SAVINGS", "CAUSES"] {
      words = if kind == "CAUSES" { "pixel a" } else { "pixel" }
      expect write_bytes(kind, "{kind} slow {words}\n", 1s).bytes() == ""
      expect write_bytes("team", "{kind} small {words}\n", 1s).bytes().starts_with("OK")
    }

    for kind in ["SHARES", "SAVINGS", "CAUSES"] {
      expect write_bytes(kind, "", 30s).bytes().starts_with("OK")
    }
  })
}

// Work takes no time in a scene, so this holds the slots that `count` long reports would.
fn serve_beside_slow_reports(count: Size, time: Duration) -> u8 {
  serve_beside(() => tasks.each_index(count, at => hold_turn("slow-{at}", time)))
}

// This can't call main, which would get slots of its own.
fn serve_beside(work: fn()) -> u8 {
  _ = tasks.all(work, () => serve(cli.read<Options>("awake"))) catch e {
    panic("the server didn't start: {e}")
  }

  0
}

fn hold_turn(run: Str, time: Duration) {
  _ = turns.run_report(run, 1, () => tasks.sleep(time)) catch _ { panic("a slot is free") }
}
