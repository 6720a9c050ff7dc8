// When a connection is closed, and what happens if its client pauses or doesn't read.
import server/scenarios {
  checkpoint, send_sigterm, set_disk_fault, start, write_bytes, write_bytes_until,
}
import ../main { pixel, send, with_server }

with scenarios

// ## Closing

test "a line that isn't a command closes the connection, and the lines after it aren't run" {
  with_server(() => {
    reply = write_bytes("stranger", "HELLO\n{pixel}\n", 1s)
    expect reply.bytes() == "ERR unknown\n"
    expect reply.is_closed()
  })
}

test "a line that's too long closes the connection" {
  with_server(() => {
    expect send("team", pixel.pad_end(4096)) == "OK"
    reply = write_bytes("team", "{pixel.pad_end(4097)}\n", 1s)
    expect reply.bytes() == "ERR long\n"
    expect reply.is_closed()
  })
}

test "a write that can't be saved isn't confirmed, and closes the connection" {
  with_server(() => {
    set_disk_fault(:full)
    reply = write_bytes("team", "{pixel}\n", 10s)
    expect reply.bytes() == "ERR down\n"
    expect reply.is_closed()
  })
}

test "a shutdown doesn't wait for an idle client" {
  with_server(() => {
    expect send("team", pixel) == "OK"
    since = checkpoint()
    send_sigterm()
    expect since.exit_codes() == [0]
    elapsed_ms = checkpoint().at - since.at
    expect elapsed_ms < 1000
  })
}

// ## Pauses

test "a phone may sleep for most of an hour partway through a line" {
  with_server(() => {
    expect send("phone", "{pixel}\nOPEN r") == "OK\nOK 0 0"
    expect write_bytes("phone", "1 0 WAKE mail sync\n2 500 RELE", 1s).bytes() == "OK 1\n"
    scenarios.wait(59m, jumps: 10)
    expect send("phone", "ASE mail sync") == "OK 2"
    expect send("team", "SHARES r pixel").ends_with("SHARE mail 0.05 awake=0.05 sending=0 tail=0")
  })
}

test "an hour's silence closes the connection, and an unfinished line isn't acted on" {
  with_server(() => {
    expect write_bytes("phone", "OPEN r\n{each("", "1 0 SENT mail 10")}", 1s).bytes() == "OK 0 0\n"
    scenarios.wait(59m, jumps: 10)
    expect not write_bytes("phone", "", 1s).is_closed()
    reply = write_bytes("phone", "", 70s)
    expect reply.bytes() == "" and reply.is_closed()
    expect send("team", "RUNS") == "OK 1\nr 0 0"
  })
}

test "a shutdown neither waits out an unfinished line nor acts on it" {
  with_server(() => {
    expect write_bytes("phone", "OPEN r\n1 0 SENT mail 10", 1s).bytes() == "OK 0 0\n"
    since = checkpoint()
    send_sigterm()
    expect since.exit_codes() == [0]
    elapsed_ms = checkpoint().at - since.at
    expect elapsed_ms < 4000
    start([])
    expect send("team", "RUNS") == "OK 1\nr 0 0"
  })
}

// What follows an event's number and time.
table Entry    | text: Str {
  wake         | "WAKE a x TIMEOUT 150 FOR b\n"
  with_crlf    | "SENT a 50\r\n"
  malformed    | "WAKE a\n"
  misplaced    | "SENT a 50 FOR b TIMEOUT 5\n"
  then_report  | "RELEASE a x\nSHARES r pixel\n"
  then_altered | "TICK\n1 0 RESTART\n"
}

table Nap | length: Duration {
  moment  | 1s
  minutes | 2m
  longest | 59m
}

type Lines = List<Entry> where it.size <= 5

// The phone sends so many more bytes, and then takes a nap.
type Naps = List<(u8, Nap)> where it.size <= 4

test "wherever a log's bytes pause, the same is saved and the replies are the same" (
  lines: Lines,
  naps: Naps,
) {
  with_server(() => {
    var log = "OPEN r\n", number = 1
    for at, line in lines {
      log.add("{number} {at * 100} {line.text}")
      if line is not :malformed | :misplaced { number += 1 }
    }

    expect send("team", pixel) == "OK"
    expected = write_bytes("steady", log, 1s).bytes()
    read_back = "RUNS\nSHARES r pixel\nDELETE r"
    saved = send("team", read_back)

    var replies = List<u8>(), sent = 0
    for (size, nap) in naps {
      end = sent + 1 + size % 40
      if end >= log.size { break }
      replies.append(write_bytes("sleepy", log[sent..end], 1s).bytes())
      scenarios.wait(nap.length, jumps: 2)
      sent = end
    }

    replies.append(write_bytes("sleepy", log[sent..], 1s).bytes())
    expect replies.utf8_lossy() == expected.utf8_lossy()
    expect send("reader", read_back) == saved
  })
}

test "the longest line may pause anywhere in its ending" {
  with_server(() => {
    log = "OPEN r\n{"1 0 TICK".pad_end(4096)}\r\n"
    cut = log.size - each(1, 2, 3)
    expect write_bytes("phone", log[..cut], 1s).bytes() == "OK 0 0\n"
    scenarios.wait(59m, jumps: 2)
    expect write_bytes("phone", log[cut..], 1s).bytes() == "OK 1\n"
  })
}

// ## Replies that aren't read yet

// A stretch of a log. Each has more lines and more replies than a scene's connection can hold.
type Stretch = events | refusals | listings | reports

type Ending = stays_open | unknown_command | long_line

// Each stretch has to be able to come after the server has begun to wait for the client.
test "whatever a client writes before it reads, it gets every reply, in order" {
  with_server(() => {
    run = "r".repeat(200)
    expect send("script", "{pixel}\nOPEN {run}") == "OK\nOK 0 0"
    var log = "", expected = ""
    match each(Stretch.all) {
      :events => for number in 1..=20_000 {
        log.add("{number} 0 TICK\n")
        expected.add("OK {number}\n")
      }
      :refusals => {
        log = "1 0 NAP\n".repeat(20_000)
        expected = "ERR bad\n".repeat(20_000)
      }
      :listings => {
        log = "{"RUNS".pad_end(300)}\n".repeat(700)
        expected = "OK 1\n{run} 0 0\n".repeat(700)
      }
      :reports => {
        log = "SHARES {run} pixel\n".repeat(2000)
        expected = "OK 3\nRUN ms=0 restarts=0 stray_releases=0\nTOTAL 0\nIDLE 0\n".repeat(2000)
      }
    }

    padding = "{"RUNS x".pad_end(4000)}\n".repeat(100)
    ending = each(Ending.all)
    (last_line, last_replies) = match ending {
      :stays_open => ("", "ERR bad\n".repeat(100))
      :unknown_command => ("HELLO\n", "ERR unknown\n")
      :long_line => ("{"x".repeat(5000)}\n", "ERR long\n")
    }

    expected.add(last_replies)
    reply = write_bytes_until("script", log + last_line + padding, 50s, so_far => {
      so_far.bytes().size >= expected.size
    })

    expect reply.bytes().size == expected.size
    expect reply.bytes() == expected
  })
}

test "a client that never reads is cut off after a minute, and can go on from what was saved" {
  with_server(() => {
    expect send("script", "OPEN r") == "OK 0 0"
    log = List.filled_by(20_000, at => "{at + 1} {at + 1} TICK\n").join("")
    _ = write_bytes("script", log, 0s)
    scenarios.wait(65s)

    [_, number, time] = send("again", "OPEN r").words().list()[..] else panic("OPEN has 3 words")
    saved = number.to_int() else panic("that's a number")
    expect time == number and 0 < saved < 20_000
    expect send("again", "{saved + 1} {saved + 1} TICK") == "OK {saved + 1}"
    expect write_bytes_until("script", "", 10s, reply => reply.is_closed()).is_closed()
  })
}
