// Which events a run takes, and when they're confirmed.
import server/scenarios { power_loss, set_disk_fault, start, write_bytes }
import ../main { confirm, pixel, send, with_server }

with scenarios

// ## Refusals

test "an event needs an open run, and a rejected OPEN closes the one before" {
  with_server(() => {
    expect send("phone", "1 0 TICK") == "ERR missing"
    expect send("phone", "OPEN monday\n1 0 TICK") == "OK 0 0\nOK 1"
    expect send("phone", "OPEN next day\n2 0 TICK") == "ERR bad\nERR missing"
  })
}

test "after a refused event, a phone goes on by sending another under its number" {
  with_server(() => {
    rest = "3 20 RELEASE a x\n4 30 TICK"
    expect send("phone", "OPEN r\n1 0 WAKE a x\n2 10 WAKE a two words\n{rest}").lines()
      == ["OK 0 0", "OK 1", "ERR bad", "ERR gap", "ERR gap"]
    stand_in = each("WAKE a two-words", "TICK")
    expect send("phone", "2 10 {stand_in}\n{rest}\nRUNS") == "OK 2\nOK 3\nOK 4\nOK 1\nr 4 30"
  })
}

test "a malformed line leaves a gap only if its number wasn't used yet" {
  with_server(() => {
    expect send("phone", "OPEN r\n1 0 TICK\n2 10 WAKE a x") == "OK 0 0\nOK 1\nOK 2"
    expect send("phone", "2 10 WAKE b bad tag\n3 20 SENT b 5") == "ERR bad\nOK 3"
    expect send("phone", "4 30 WAKE b bad tag\n5 40 TICK") == "ERR bad\nERR gap"
    expect send("team", "RUNS") == "OK 1\nr 3 20"
  })
}

// ## Resends

test "a resend may be spelled with other zeros and spaces, but must list the same apps in order" {
  with_server(() => {
    expect send("phone", "OPEN r\n1 5 WAKE gps fix FOR maps taxi\n2 5 SENT mail 1")
      == "OK 0 0\nOK 1\nOK 2"
    expect send("phone", "01  005 WAKE gps  fix FOR maps taxi") == "OK 1"
    expect send("phone", "1 5 WAKE gps fix FOR taxi maps") == "ERR conflict"
    expect send("phone", "OPEN r") == "OK 2 5"
    expect send("phone", "2 5 SENT mail 1 FOR mail") == "ERR conflict"
  })
}

test "an event that's sent again isn't confirmed while the first is still being saved" {
  with_server(() => {
    for phone in ["first", "again"] { expect send(phone, "OPEN a") == "OK 0 0" }
    set_disk_fault(:slow(5s))
    expect write_bytes("first", "1 0 TICK\n", 1s).bytes() == ""
    expect write_bytes("again", "1 0 TICK\n", 1s).bytes() == ""
    expect write_bytes("resumed", "OPEN a\n", 1s).bytes() == ""
    expect write_bytes("again", "", 10s).bytes() == "OK 1\n"
    power_loss()
    set_disk_fault(:ok)
    start([])
    expect send("after", "OPEN a") == "OK 1 0"
  })
}

test "a longer recording that's sent under a used name doesn't add its end to the first" {
  with_server(() => {
    _ = send("first", "{pixel}\nOPEN r\n1 0 WAKE mail sync\n2 1000 TICK")
    report = send("team", "SHARES r pixel")
    expect send("second", "OPEN r\n1 0 WAKE maps fix\n2 1000 TICK\n3 9000 SENT maps 10").lines()
      == ["OK 2 1000", "ERR conflict", "ERR missing", "ERR missing"]
    expect send("team", "SHARES r pixel") == report
  })
}

// ## Bursts

test "each line of a burst gets its own reply, in order" {
  with_server(() => {
    burst = "OPEN a\n1 5 TICK\r\n2 4 TICK\n3 6 TICK\n2 x TICK\n2 6 TICK\nOPEN b\n1 0 TICK\nOPEN a"
    expect send("phone", burst).lines()
      == ["OK 0 0", "OK 1", "ERR past", "ERR gap", "ERR bad", "OK 2", "OK 0 0", "OK 1", "OK 2 6"]
  })
}

test "a burst waits for the disk once, and not for the rest of an unfinished line" {
  with_server(() => {
    expect send("phone", "OPEN a") == "OK 0 0"
    set_disk_fault(:slow(1s))
    expect write_bytes("phone", "1 0 TICK\n2 0 TICK\n3 0 TICK\n4 0 TI", 2s).bytes()
      == "OK 1\nOK 2\nOK 3\n"
    expect send("phone", "CK") == "OK 4"
  })
}

// ## Keywords among the names

test "a new event with TIMEOUT or FOR among its apps is refused, and can be corrected" {
  with_server(() => {
    expect send("phone", "{pixel}\nOPEN r") == "OK\nOK 0 0"
    for line in [
      "1 0 WAKE gps fix FOR maps TIMEOUT 10000",
      "1 0 WAKE gps fix FOR TIMEOUT",
      "1 0 WAKE gps fix TIMEOUT 5 FOR maps TIMEOUT 5",
      "1 0 WAKE gps fix FOR maps FOR taxi",
      "1 0 SENT gps 5 FOR maps TIMEOUT 10",
      "5 0 SENT gps 5 FOR FOR",
    ] {
      expect send("phone", line) == "ERR bad"
    }

    expect send("phone", "1 0 WAKE gps fix TIMEOUT 10000 FOR maps\n2 28800000 TICK") == "OK 1\nOK 2"
    expect send("phone", "SHARES r pixel") == """
      OK 4
      RUN ms=28800000 restarts=0 stray_releases=0
      TOTAL 145
      IDLE 144
      SHARE maps 1 awake=1 sending=0 tail=0
      """
  })
}

test "a misplaced timeout conflicts under a used number, and needs an open run like any event" {
  with_server(() => {
    misplaced = "0 WAKE gps fix FOR maps TIMEOUT 5"
    expect send("phone", "1 {misplaced}\nOPEN r\n1 0 TICK\n1 {misplaced}\n2 {misplaced}").lines()
      == ["ERR missing", "OK 0 0", "OK 1", "ERR conflict", "ERR missing"]
  })
}

test "a who or a tag may be TIMEOUT or FOR" {
  with_server(() => {
    expect send("phone", "{pixel}\nOPEN r") == "OK\nOK 0 0"
    confirm("phone", ["0 WAKE TIMEOUT FOR", "0 WAKE gps TIMEOUT FOR timeout", "1000 TICK"])
    expect send("team", "SHARES r pixel").lines()[4..] == [
      "SHARE TIMEOUT 0.05 awake=0.05 sending=0 tail=0",
      "SHARE timeout 0.05 awake=0.05 sending=0 tail=0",
    ]
  })
}
