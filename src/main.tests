// A scene is a test that runs the real main on a simulated network, disk and clock. This file has
// the helpers for scenes, and four to copy for a new command. The rest are in src/scenes/, by
// topic.
import tasks
import server/scenarios { power_loss, start, write_bytes }
import ./helpers { pixel_powers }

with scenarios

// ## Helpers

pub const pixel = "MODEL pixel {pixel_powers}"

const listen: [Str] = ["--listen", "127.0.0.1:8090"]

pub fn with_server(scenario: fn()) { scenarios.run(main, settings: listen, scenario) }

// Runs `work` in the server's process, where it can take the same slots as the reports.
pub fn with_server_beside(work: concurrent fn(), scenario: fn()) {
  scenarios.run(() => serve_beside(work), settings: listen, scenario)
}

// This can't call main, which would get slots of its own.
fn serve_beside(work: fn()) -> u8 {
  _ = tasks.all(work, () => serve(cli.read<Options>("awake"))) catch e {
    panic("the server didn't start: {e}")
  }

  0
}

// Sends lines on the named connection, which stays open. Returns the replies, which are empty if
// there weren't any.
pub fn send(connection: Str, lines: Str) -> Text {
  write_bytes(connection, "{lines}\n", 10s).bytes().utf8_lossy().trim_end()
}

// Numbers a run's events, sends those from `first` on, and expects each to be confirmed.
pub fn confirm(connection: Str, events: [Text], first: Size = 0) {
  if first == events.size { return }
  numbers = List.filled_by(events.size - first, i => first + i + 1)
  expect send(connection, numbers.map(n => "{n} {events[n - 1]}").join("\n"))
    == numbers.map(n => "OK {n}").join("\n")
}

// ## Scenes to copy

// Copy this for each way that a command can be refused.
test "a rejected line leaves the connection open" {
  with_server(() => {
    expect send("team", "MODEL pixel IDLE 5") == "ERR bad"
    expect send("team", pixel) == "OK"
  })
}

// Copy this for a command that saves something.
test "confirmed events survive a power failure, and the phone is told where to go on" {
  with_server(() => {
    expect send("before", "OPEN monday\n1 0 WAKE mail sync\n2 70 TICK") == "OK 0 0\nOK 1\nOK 2"
    power_loss()
    start([])
    expect send("after", "OPEN monday\n2 70 TICK\n3 80 RESTART") == "OK 2 70\nOK 2\nOK 3"
  })
}

// Copy this for a command that several clients may send at once. It runs in many orders.
test "when two phones use one run's name at once, only one's event is kept" {
  with_server(() => {
    replies = simulate(only: [], () => tasks.map_index(3, i => {
      _ = send("phone-{i}", "OPEN monday")
      send("phone-{i}", "1 0 WAKE app-{i} sync")
    }))

    expect replies.sorted() == ["ERR conflict", "ERR conflict", "OK 1"]
  })
}

// Copy this too for a command that saves something. It runs many times, each with a different fault
// inside `simulate`: a crash, a power loss, a full disk or a failed sync, at each write and sync.
test "whatever fails, a confirmed event is kept, and sending them all again completes the run" {
  with_server(() => {
    events = "1 0 WAKE mail sync\n2 100 SENT mail 100\n3 200 RESTART"
    expect send("before", "OPEN monday") == "OK 0 0"
    confirmed = simulate(() => send("before", events)).lines().count(line => line.starts_with("OK"))

    saved = ["OK 0 0", "OK 1 0", "OK 2 100", "OK 3 200"].find(send("after", "OPEN monday"))
    expect saved is some(count) and count >= confirmed
    expect send("after", "{events}\nOPEN monday") == "OK 1\nOK 2\nOK 3\nOK 3 200"
  })
}
