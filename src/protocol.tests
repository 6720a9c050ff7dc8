test "a model's powers are in milliwatts, and its stages in milliseconds" {
  model = Model {
    idle: 4_500,
    awake: 100_000,
    send: 1_200_001,
    tail: [Stage { power: 800_000, length: 5000 }, Stage { power: 800_000, length: 0 }],
  }

  line = "MODEL pixel IDLE 4.5 AWAKE 100 SEND 1200.001 TAIL 800 5000 TAIL 800 0"
  expect parse(line) == :define_model("pixel", model)
}

test "a model whose radio draws more as it lingers is refused" {
  tail = each("TAIL 9.001 1", "TAIL 5 1 TAIL 6 1", "TAIL 5 1 TAIL 0 0 TAIL 1 1")
  expect parse("MODEL m IDLE 1 AWAKE 1 SEND 9 {tail}") fails :rising
}

test "a malformed model is refused" {
  tail = each("TAIL", "TAIL 1", "TAIL 1 -1", "TAIL 1 31622400001", "x 1 1", "TAIL 1 1 ".repeat(5))
  expect parse("MODEL m IDLE 1 AWAKE 1 SEND 9 {tail}") fails :bad
}

test "a power that can't be kept exactly is refused" {
  power = each("-1", "50000.001", "0.0001", "lots", "99999999999999999999")
  expect parse("MODEL m IDLE {power} AWAKE 1 SEND 9") fails :bad
}

test "a name has at most 200 printable ASCII characters" {
  expect parse_name("*job*/com.example.Sync") succeeds
  expect parse_name("n".repeat(200)) succeeds
  expect parse_name(each("n".repeat(201), "café", "a\tb")) fails :bad
}

test "an event has a number and a time, and its work may be for other apps" {
  work = Work { by: "location", on_behalf_of: ["maps", "taxi"] }
  event = Event { at: 1500, action: :sent(work, 20) }
  expect parse("7 1500 SENT location 20 FOR maps taxi") == :event(Numbered { number: 7, event })
}

test "a WAKE may have a timeout, of up to 366 days" {
  length = each(0, 10_000, 31_622_400_000)
  work = Work { by: "gps", on_behalf_of: ["maps"] }
  event = Event { at: 1500, action: :wake(work, "fix"), timeout: length }
  expect parse("7 1500 WAKE gps fix TIMEOUT {length} FOR maps")
    == :event(Numbered { number: 7, event })
}

test "TIMEOUT is read as a name as a who, as a tag and, for a resend, after FOR" {
  work = Work { by: "TIMEOUT", on_behalf_of: ["maps", "TIMEOUT", "5"] }
  event = Event { at: 0, action: :wake(work, "TIMEOUT"), timeout: none }
  expect parse("1 0 WAKE TIMEOUT TIMEOUT FOR maps TIMEOUT 5")
    == :event(Numbered { number: 1, event })
}

test "a malformed event is refused" {
  line = each(
    "1",
    "1 0",
    "0 0 TICK",
    "1 -1 TICK",
    "1 31622400001 TICK",
    "99999999999999999999 0 TICK",
    "1 0 NAP",
    "1 0 RESTART now",
    "1 0 WAKE mail",
    "1 0 WAKE mail sync FOR",
    "1 0 WAKE mail sync maps",
    "1 0 WAKE mail TIMEOUT 5",
    "1 0 WAKE mail sync TIMEOUT 5 FOR",
    "1 0 WAKE mail sync TIMEOUT 5 maps",
    "1 0 RELEASE mail sync FOR maps",
    "1 0 RELEASE mail sync TIMEOUT 5",
    "1 0 SENT mail long",
  )
  expect parse(line) fails :bad
}

test "a blank line, or one that isn't text, isn't a command" {
  expect parse("") fails :unknown
  expect parse([0xff, 0xfe]) fails :unknown
}
