// These tests run the real main on a simulated network, disk and clock.
import tasks
import server/scenarios { checkpoint, power_loss, send_sigterm, set_disk_fault, start, write_bytes }

with scenarios

const pixel = "MODEL pixel IDLE 5 AWAKE 100 SEND 1000 TAIL 600 5000 TAIL 200 10000"

fn with_server(scenario: fn()) {
  scenarios.run(main, settings: ["--listen", "127.0.0.1:8090"], scenario)
}

// Sends lines on the named connection, which stays open. Returns the replies, which are empty if
// there weren't any.
fn send(connection: Str, lines: Str) -> Text {
  write_bytes(connection, "{lines}\n", 10s).bytes().utf8_lossy().trim_end()
}

test "a rejected line leaves the connection open" {
  with_server(() => {
    expect send("team", "MODEL pixel IDLE 5") == "ERR bad"
    expect send("team", pixel) == "OK"
  })
}

test "a line that isn't a command closes the connection, and the lines after it aren't run" {
  with_server(() => {
    reply = write_bytes("stranger", "HELLO\n{pixel}\n", 1s)
    expect reply.bytes() == "ERR unknown\n"
    expect reply.is_closed()
  })
}

test "a line that's too long closes the connection" {
  with_server(() => {
    expect send("team", pixel.pad_end(4096)) == "OK"
    reply = write_bytes("team", "{pixel.pad_end(4097)}\n", 1s)
    expect reply.bytes() == "ERR long\n"
    expect reply.is_closed()
  })
}

test "a write that can't be saved isn't confirmed" {
  with_server(() => {
    set_disk_fault(:full)
    expect send("team", pixel) == "ERR down"
  })
}

test "a shutdown doesn't wait for an idle client" {
  with_server(() => {
    expect send("team", pixel) == "OK"
    since = checkpoint()
    send_sigterm()
    expect since.exit_codes() == [0]
    elapsed_ms = checkpoint().at - since.at
    expect elapsed_ms < 1000
  })
}

// ## Events

test "an event needs an open run, and a rejected OPEN closes the one before" {
  with_server(() => {
    expect send("phone", "1 0 TICK") == "ERR missing"
    expect send("phone", "OPEN monday\n1 0 TICK") == "OK 0 0\nOK 1"
    expect send("phone", "OPEN next day\n2 0 TICK") == "ERR bad\nERR missing"
  })
}

test "confirmed events survive a power failure, and the phone is told where to go on" {
  with_server(() => {
    expect send("before", "OPEN monday\n1 0 WAKE mail sync\n2 70 TICK") == "OK 0 0\nOK 1\nOK 2"
    power_loss()
    start([])
    expect send("after", "OPEN monday\n2 70 TICK\n3 80 RESTART") == "OK 2 70\nOK 2\nOK 3"
  })
}

test "when two phones use one run's name at once, only one's event is kept" {
  with_server(() => {
    replies = simulate(only: [], () => tasks.map_index(3, i => {
      _ = send("phone-{i}", "OPEN monday")
      send("phone-{i}", "1 0 WAKE app-{i} sync")
    }))

    expect replies.sorted() == ["ERR conflict", "ERR conflict", "OK 1"]
  })
}
