// SHARES, SAVINGS and CAUSES, as the platform team sees them.
import tasks
import server/scenarios { power_loss, start, write_bytes }
import ../main { confirm, pixel, send, with_server, with_server_beside }
import ../turns

with scenarios

// README.md's example.
const monday = """
  OPEN monday
  1 0 WAKE mail sync
  2 1000 SENT mail 1000
  3 2000 WAKE location fix FOR maps
  4 4000 RELEASE mail sync
  5 4000 SENT location 500 FOR maps
  6 30000 RESTART
  7 60000 TICK
  """

// ## SHARES and SAVINGS

test "the team reads the shares and, separately, the savings" {
  with_server(() => {
    expect send("phone", monday).ends_with("OK 7")
    expect send("team", pixel) == "OK"
    expect send("team", "SHARES monday pixel") == """
      OK 5
      RUN ms=60000 restarts=1 stray_releases=0
      TOTAL 11.3
      IDLE 0.3
      SHARE maps 6.45 awake=2.7 sending=0.35 tail=3.4
      SHARE mail 4.55 awake=0.3 sending=1 tail=3.25
      """
    expect send("team", "SAVINGS monday pixel") == """
      OK 4
      RUN ms=60000 restarts=1 stray_releases=0
      TOTAL 11.3
      SAVING maps 4.6
      SAVING mail 2.7
      """
  })
}

test "a report needs both its run and its model, and uses the model as it is now" {
  with_server(() => {
    expect send("team", "{pixel}\nSHARES r pixel") == "OK\nERR missing"
    expect send("phone", "OPEN r\n1 1000 TICK") == "OK 0 0\nOK 1"
    expect send("team", "SAVINGS r other") == "ERR missing"
    expect send("team", "SHARES r pixel").ends_with("IDLE 0.005")
    expect send("team", "MODEL pixel IDLE 7 AWAKE 0 SEND 0\nSHARES r pixel").ends_with("IDLE 0.007")
  })
}

test "a request outlasts the server's restart, since the phone still holds it" {
  with_server(() => {
    expect send("before", "{pixel}\nOPEN r\n1 0 WAKE mail sync") == "OK\nOK 0 0\nOK 1"
    power_loss()
    start([])
    expect send("after", "OPEN r\n2 10000 TICK\nSAVINGS r pixel").ends_with("SAVING mail 1")
  })
}

test "a transmission that's reported after a restart begins no earlier, and pays its tail" {
  with_server(() => {
    _ = send("phone", "{pixel}\nOPEN r\n1 1500 RESTART\n2 1500 SENT mail 1000\n3 60000 TICK")
    expect send("team", "SHARES r pixel").ends_with("SHARE mail 5 awake=0 sending=0 tail=5")
  })
}

test "work isn't passed along a chain of services" {
  with_server(() => {
    expect send("phone", "{pixel}\nOPEN r") == "OK\nOK 0 0"
    events: List<Text> = [
      "0 WAKE gps fix FOR location",
      "0 WAKE location fix FOR maps",
      "10000 RELEASE location fix",
      "14000 TICK",
    ]

    confirm("phone", events)
    expect send("team", "SHARES r pixel").lines()[2..] == [
      "TOTAL 1.47",
      "IDLE 0.07",
      "SHARE location 0.9 awake=0.9 sending=0 tail=0",
      "SHARE maps 0.5 awake=0.5 sending=0 tail=0",
    ]
    expect send("team", "SAVINGS r pixel").lines()[3..] == ["SAVING location 0.4", "SAVING maps 0"]
    expect send("team", "CAUSES r pixel gps") == "ERR missing"
  })
}

test "a request that an app's WAKE replaced stays ended in that app's saving" {
  with_server(() => {
    expect send("phone", "{pixel}\nOPEN r") == "OK\nOK 0 0"
    events: List<Text> = [
      "0 WAKE gps fix FOR a",
      "1000 WAKE gps fix TIMEOUT 2000 FOR b",
      "60000 TICK",
    ]

    confirm("phone", events)
    expect send("team", "SAVINGS r pixel") == """
      OK 4
      RUN ms=60000 restarts=0 stray_releases=0
      TOTAL 0.6
      SAVING b 0.2
      SAVING a 0.1
      """
  })
}

test "apps that tie are in ASCII order, and capitals matter in names and commands" {
  with_server(() => {
    expect send("phone", "{pixel}\nOPEN r") == "OK\nOK 0 0"
    confirm("phone", ["0 WAKE s x FOR mail Mail 9 10", "1000 TICK"])
    apps: List<Text> = ["10", "9", "Mail", "mail"]
    expect send("team", "SHARES r pixel").lines()[4..].join("\n")
      == apps.map(app => "SHARE {app} 0.025 awake=0.025 sending=0 tail=0").join("\n")
    expect send("team", "SAVINGS r pixel").lines()[3..].join("\n")
      == apps.map(app => "SAVING {app} 0").join("\n")

    expect send("team", "SHARES R pixel") == "ERR missing"
    reply = write_bytes("team", "shares r pixel\n", 1s)
    expect reply.bytes() == "ERR unknown\n" and reply.is_closed()
  })
}

test "while phones stream at once, each report shows one moment of its own run" {
  with_server(() => {
    expect send("team", pixel) == "OK"
    for run in ["r", "r2"] { _ = send(run, "OPEN {run}\n1 0 WAKE app-{run} x") }
    (_, _, report) = simulate(
      only: [],
      () => tasks.all(
        () => send("r", "2 10000 TICK"),
        () => send("r2", "2 20000 TICK"),
        () => send("team", "SAVINGS r pixel"),
      ),
    )

    before = "OK 3\nRUN ms=0 restarts=0 stray_releases=0\nTOTAL 0\nSAVING app-r 0"
    after = "OK 3\nRUN ms=10000 restarts=0 stray_releases=0\nTOTAL 1.05\nSAVING app-r 1"
    expect report == before or report == after
    expect send("team", "SAVINGS r pixel") == after
  })
}

// ## CAUSES

test "the team reads an app's causes, and they're the same after the server restarts" {
  with_server(() => {
    expected = """
      OK 4
      RUN ms=60000 restarts=1 stray_releases=0
      SHARE maps 6.45 awake=2.7 sending=0.35 tail=3.4
      SENT location 3.75 saving=2 count=1
      WAKE location fix 2.7 saving=2.6 holds=1 unreleased=1 held=28000 longest=28000 from=2000
      """
    expect send("phone", "{pixel}\n{monday}").ends_with("OK 7")
    expect send("before", "CAUSES monday pixel maps") == expected
    power_loss()
    start([])
    expect send("after", "CAUSES monday pixel maps") == expected
  })
}

test "CAUSES needs a run, a model and an app that was charged, and the connection stays open" {
  with_server(() => {
    expect send("phone", "{pixel}\n{monday}").ends_with("OK 7")
    for words in [
      "monday pixel location",
      "monday pixel Maps",
      "tuesday pixel maps",
      "monday nexus maps",
    ] {
      expect send("team", "CAUSES {words}") == "ERR missing"
    }

    for words in ["", "monday pixel", "monday pixel maps mail", "monday pixel café"] {
      expect send("team", "CAUSES {words}") == "ERR bad"
    }

    expect send("team", "CAUSES monday pixel mail").starts_with("OK 4\n")
  })
}

test "CAUSES shows one moment of a run that grows and is deleted meanwhile" {
  with_server(() => {
    _ = send("phone", "{pixel}\nOPEN r\n1 0 WAKE a x\n2 1000 TICK")
    (_, report, _) = simulate(
      only: [],
      () => tasks.all(
        () => send("phone", "3 2000 SENT a 0"),
        () => send("reader", "CAUSES r pixel a"),
        () => send("team", "DELETE r"),
      ),
    )

    before = """
      OK 3
      RUN ms=1000 restarts=0 stray_releases=0
      SHARE a 0.1 awake=0.1 sending=0 tail=0
      WAKE a x 0.1 saving=0.1 holds=1 unreleased=1 held=1000 longest=1000 from=0
      """
    after = """
      OK 4
      RUN ms=2000 restarts=0 stray_releases=0
      SHARE a 0.2 awake=0.2 sending=0 tail=0
      WAKE a x 0.2 saving=0.2 holds=1 unreleased=1 held=2000 longest=2000 from=0
      SENT a 0 saving=0 count=1
      """
    expect report == before or report == after or report == "ERR missing"
  })
}

// ## Waiting for a turn

// Work takes no time in a scene, so this holds the turn that a long report of the run would.
fn hold_turn(run: Str, time: Duration) {
  _ = turns.run_report(run, 1, () => tasks.sleep(time)) catch _ { panic("a slot is free") }
}

fn hold_slots(count: Size, time: Duration) {
  tasks.each_index(count, at => hold_turn("slow-{at}", time))
}

test "a report that finds no slot for a minute is refused, and the connection goes on" {
  with_server_beside(
    () => hold_slots(2, 90s),
    () => {
      expect send("team", "{pixel}\nOPEN r\n1 1000 TICK") == "OK\nOK 0 0\nOK 1"
      expect write_bytes("team", "2 1000 TICK\nSHARES r pixel\n", 1s).bytes() == "OK 2\n"
      expect send("phone", "OPEN r\n3 1000 TICK") == "OK 2 1000\nOK 3"
      expect write_bytes("team", "", 58s).bytes() == ""
      expect write_bytes("team", "", 3s).bytes() == "ERR busy\n"

      // The next one waits, and gets a slot as soon as one is free.
      reply = write_bytes("team", "SHARES r pixel\n", 35s)
      expect reply.bytes().ends_with("IDLE 0.005\n")
    },
  )
}

test "CAUSES waits for the same slots as the other reports" {
  with_server_beside(
    () => hold_slots(2, 90s),
    () => {
      expect send("team", "{pixel}\nOPEN r\n1 0 SENT a 0") == "OK\nOK 0 0\nOK 1"
      expect write_bytes("team", "CAUSES r pixel a\n", 62s).bytes() == "ERR busy\n"
      expect write_bytes("team", "CAUSES r pixel a\n", 35s).bytes().ends_with("count=1\n")
    },
  )
}

test "one long report doesn't hold up another" {
  with_server_beside(
    () => hold_slots(1, 90s),
    () => {
      expect send("team", "{pixel}\nOPEN r\n1 1000 TICK\nSHARES r pixel").ends_with("IDLE 0.005")
    },
  )
}

test "every kind of report lets other runs' go first while its own run has one under way" {
  with_server_beside(
    () => hold_turn("slow", 30s),
    () => {
      _ = send("team", "{pixel}\nOPEN slow\n1 0 SENT a 0\nOPEN small\n1 0 SENT a 0")
      for kind in ["SHARES", "SAVINGS", "CAUSES"] {
        words = if kind == "CAUSES" { "pixel a" } else { "pixel" }
        expect write_bytes(kind, "{kind} slow {words}\n", 1s).bytes() == ""
        expect write_bytes("team", "{kind} small {words}\n", 1s).bytes().starts_with("OK")
      }

      for kind in ["SHARES", "SAVINGS", "CAUSES"] {
        expect write_bytes(kind, "", 30s).bytes().starts_with("OK")
      }
    },
  )
}
