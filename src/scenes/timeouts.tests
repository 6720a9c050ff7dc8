// Requests that end by themselves.
import server/scenarios { power_loss, send_sigterm, start }
import ../main { confirm, pixel, send, with_server }

with scenarios

const timed_out_sync =
  "WAKE mail sync 1 saving=1 holds=1 unreleased=0 held=10000 longest=10000 from=0"

test "a request ends by itself with no event, and still does after the server restarts" {
  with_server(() => {
    shares = """
      OK 4
      RUN ms=60000 restarts=0 stray_releases=0
      TOTAL 1.3
      IDLE 0.3
      SHARE mail 1 awake=1 sending=0 tail=0
      """
    _ = send("phone", "{pixel}\nOPEN r\n1 0 WAKE mail sync TIMEOUT 10000\n2 60000 TICK")
    expect send("before", "SHARES r pixel") == shares
    send_sigterm()
    start([])
    expect send("after", "SHARES r pixel") == shares
    expect send("after", "SAVINGS r pixel").ends_with("\nSAVING mail 1")
    expect send("after", "RUNS") == "OK 1\nr 2 60000"
    expect send("after", "CAUSES r pixel mail").lines()[3..] == [timed_out_sync]
  })
}

test "a request is outstanding until its run has grown to its timeout" {
  with_server(() => {
    _ = send("phone", "{pixel}\nOPEN r\n1 0 WAKE mail sync TIMEOUT 10000\n2 4000 TICK")
    scenarios.wait(1m)  // The server's own clock doesn't count.
    expect send("team", "SHARES r pixel").lines()[2] == "TOTAL 0.42"
    expect send("team", "CAUSES r pixel mail").lines()[3..]
      == ["WAKE mail sync 0.4 saving=0.4 holds=1 unreleased=1 held=4000 longest=4000 from=0"]

    expect send("phone", "3 10000 TICK") == "OK 3"
    expect send("team", "SHARES r pixel").lines()[2] == "TOTAL 1.05"
    expect send("team", "CAUSES r pixel mail").lines()[3..] == [timed_out_sync]
  })
}

test "a request is renewed, begun again as its time is up, and then cut short" {
  with_server(() => {
    expect send("phone", "{pixel}\nOPEN r") == "OK\nOK 0 0"
    events: List<Text> = [
      "0 WAKE gps fix TIMEOUT 3000 FOR maps",
      "2000 WAKE gps fix TIMEOUT 3000 FOR maps taxi",
      "5000 WAKE gps fix TIMEOUT 9000 FOR maps",
      "6000 WAKE gps fix TIMEOUT 1000 FOR maps",
      "20000 TICK",
    ]

    confirm("phone", events)
    expect send("team", "SHARES r pixel") == """
      OK 5
      RUN ms=20000 restarts=0 stray_releases=0
      TOTAL 0.8
      IDLE 0.1
      SHARE maps 0.55 awake=0.55 sending=0 tail=0
      SHARE taxi 0.15 awake=0.15 sending=0 tail=0
      """
    expect send("team", "CAUSES r pixel maps").lines()[3..]
      == ["WAKE gps fix 0.55 saving=0.4 holds=2 unreleased=0 held=7000 longest=5000 from=0"]
    expect send("team", "CAUSES r pixel taxi").lines()[3..]
      == ["WAKE gps fix 0.15 saving=0 holds=1 unreleased=0 held=3000 longest=3000 from=2000"]
  })
}

test "a timeout that's missing, malformed, out of range or out of place is refused" {
  with_server(() => {
    expect send("phone", "{pixel}\nOPEN r") == "OK\nOK 0 0"
    for action in [
      "WAKE a x TIMEOUT",
      "WAKE a x TIMEOUT -1",
      "WAKE a x TIMEOUT 1.5",
      "WAKE a x TIMEOUT FOR b",
      "WAKE a x TIMEOUT 5 TIMEOUT 5",
      "WAKE a x TIMEOUT 31622400001",
      "SENT a 5 TIMEOUT 5",
    ] {
      expect send("phone", "1 0 {action}") == "ERR bad"
    }

    expect send("phone", "1 1000 WAKE a x TIMEOUT 31622400000\n2 3000 TICK") == "OK 1\nOK 2"
    expect send("team", "SHARES r pixel").ends_with("SHARE a 0.2 awake=0.2 sending=0 tail=0")
  })
}

test "a resend with a different timeout, or with none, conflicts" {
  with_server(() => {
    expect send("phone", "OPEN r\n1 0 WAKE a x TIMEOUT 500") == "OK 0 0\nOK 1"
    expect send("phone", "1 0 WAKE a x TIMEOUT 500") == "OK 1"
    expect send("phone", "1 0 WAKE a x TIMEOUT 600") == "ERR conflict"
    expect send("phone", "OPEN r\n1 0 WAKE a x") == "OK 1 0\nERR conflict"
  })
}

test "a timeout of no length isn't saved as none, nor none as one of no length" {
  with_server(() => {
    events = "1 0 WAKE a x TIMEOUT 0\n2 0 WAKE a x"
    expect send("before", "OPEN r\n{events}") == "OK 0 0\nOK 1\nOK 2"
    power_loss()
    start([])
    expect send("after", "OPEN r\n{events}") == "OK 2 0\nOK 1\nOK 2"
    altered = each("1 0 WAKE a x", "2 0 WAKE a x TIMEOUT 0")
    expect send("after", altered) == "ERR conflict"
  })
}
