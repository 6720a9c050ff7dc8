import bytes
import codec
import ./helpers { AppInRun, event_of, pixel_model, ranking_report, timeline_of }
import ./protocol

fn with_run() -> State {
  var state = State {}
  _ = state.open_run("r")
  state
}

fn State.record_line(edit self, line: Str) {
  :event(numbered) = protocol.parse(line) else panic("that's an event")
  @record(RunId { name: "r", serial: 1 }, numbered)
}

test "an event that's sent again counts once, on whichever page it is" {
  var state = with_run()
  for number in 1..=300 { state.record_line("{number} {number} SENT mail 1") }
  for number in 1..=300 {
    state.record_line("{number} {number} SENT mail 1")
    expect state.record_line("{number} {number} SENT mail 2") fails :conflict
  }

  expect state.run("r") == Run { serial: 1, events: 300, end: 300, apps: 1, weight: 300 }
}

// README.md's example, as it was saved before an event could have a timeout.
const old_page =
  "815cf1a702ad429bea00c23eaa82dc23bf9860446d61696c4473796e6319e803c21ecd82dc23bf9860446d61696c"
    + "19e80319d007c23eaa82dc23bf9861446d617073486c6f636174696f6e4366697819a00fc248be446d61696c4473"
    + "796e6319a00fc21ecd82dc23bf9861446d617073486c6f636174696f6e19f401193075c070ef1960eac0f26b"

test "a run that was saved before timeouts reads as it did, and can be resent and continued" {
  events: List<Text> = [
    "0 WAKE mail sync",
    "1000 SENT mail 1000",
    "2000 WAKE location fix FOR maps",
    "4000 RELEASE mail sync",
    "4000 SENT location 500 FOR maps",
    "30000 RESTART",
    "60000 TICK",
  ]

  var state = with_run()
  saved = codec.from_hex(old_page) else panic("that's hex")
  state.pages.put(("r", 0), bytes.read_row<Page>(saved) else panic("an old page can be read"))
  state.runs.put("r", Run { serial: 1, events: 7, end: 60_000, weight: 7 })
  expect state.timeline("r").sessions == timeline_of(events).sessions

  for at, event in events { state.record_line("{at + 1} {event}") }
  expect state.record_line("1 0 WAKE mail sync TIMEOUT 0") fails :conflict
  state.record_line("8 60000 WAKE mail sync TIMEOUT 5")
  expect state.run("r").events == 8
}

test "a misplaced timeout that's already saved is reported and resent, but no new one is taken" {
  misplaced = "WAKE gps fix FOR maps TIMEOUT 10000"
  var state = with_run()
  state.pages.put(("r", 0), Page { events: [event_of("0 {misplaced}"), event_of("3000 TICK")] })
  state.runs.put("r", Run { serial: 1, events: 2, end: 3000, apps: 3, weight: 4 })
  for app in ["maps", "TIMEOUT", "10000"] { state.apps.put(("r", app), ChargedApp {}) }

  state.record_line("1 0 {misplaced}")
  state.record_line("2 3000 TICK")
  timeline = state.timeline("r")
  expect ranking_report(:shares, timeline, pixel_model()).join("\n") == """
    RUN ms=3000 restarts=0 stray_releases=0
    TOTAL 0.315
    IDLE 0.015
    SHARE maps 0.100002 awake=0.100002 sending=0 tail=0
    SHARE 10000 0.099999 awake=0.099999 sending=0 tail=0
    SHARE TIMEOUT 0.099999 awake=0.099999 sending=0 tail=0
    """

  keyword = AppInRun { app: "TIMEOUT", timeline, causes: state.causes("r", "TIMEOUT") }
  expect keyword.causes_report(pixel_model())[2..]
    == ["WAKE gps fix 0.099999 saving=0 holds=1 unreleased=1 held=3000 longest=3000 from=0"]

  expect state.record_line("3 3000 {misplaced}") fails :bad
  state.record_line("3 3000 RELEASE gps fix")
  expect state.record_line("1 0 WAKE gps fix FOR maps TIMEOUT 9000") fails :conflict
}

test "events come in the order of their numbers and their times" {
  var state = with_run()
  state.record_line("1 50 TICK")
  expect state.record_line("3 60 TICK") fails :gap
  expect state.record_line("2 49 TICK") fails :past
  state.record_line("2 50 TICK")
  expect state.run("r").events == 2
}

test "a run has room for a thousand apps, and a refused event takes none of it" {
  var state = with_run()
  for number in 1..=999 { state.record_line("{number} 0 SENT app-{number} 0") }
  expect state.record_line("1000 0 SENT service 0 FOR x y") fails :full
  state.record_line("1000 0 SENT service 0 FOR y y app-1")
  expect state.record_line("1001 0 WAKE x tag") fails :full
  state.record_line("1001 0 WAKE y tag")
}

test "an event counts toward the quota once for each of its apps" {
  var state = with_run()
  state.runs.put("r", Run { serial: 1, weight: 999_998 })
  expect state.record_line("1 0 SENT service 0 FOR a b c") fails :full
  state.record_line("1 0 SENT service 0 FOR a b")
  expect state.record_line("2 0 TICK") fails :full
  state.record_line("1 0 SENT service 0 FOR a b")
}

test "at the quota of runs, an old one can still be opened" {
  var state = State {}
  for number in 0..10_000 { _ = state.open_run("run-{number}") }
  expect state.open_run("another") fails :full
  expect state.open_run("run-0") succeeds
}

test "at the quota of models, an old one can still be replaced" {
  var state = State {}
  model = Model { idle: 1, awake: 1, send: 1, tail: [] }
  for number in 0..10_000 { state.define_model("model-{number}", model) }
  expect state.define_model("another", model) fails :full
  expect state.define_model("model-0", model) succeeds
}

test "deleting a run leaves nothing of it, and all of a run with a longer name" {
  var state = with_run()
  for number in 1..=200 { state.record_line("{number} 0 SENT app-{number} 0") }
  _ = state.open_run("r2")
  state.record(
    RunId { name: "r2", serial: 2 },
    Numbered { number: 1, event: Event { at: 9, action: :tick } },
  )

  state.delete_run("r")
  for name in ["r", "r2"] {
    while state.sweep(name) {}
  }

  expect state.pages.all().keys() == [("r2", 0)]
  expect state.apps.all().count() == 0
  expect state.delete_run("r") fails :missing
}

test "a name that's opened before it has been swept gets nothing of the deleted run" {
  var state = with_run()
  for number in 1..=3000 { state.record_line("{number} 0 TICK") }
  for name in ["a", "r2"] {
    run = state.open_run(name) else panic("it's a new name")
    tick = Numbered { number: 1, event: Event { at: 0, action: :tick } }
    state.record(RunId { name, serial: run.serial }, tick)
  }

  for name in ["r", "r2"] { state.delete_run(name) }
  expect state.unswept() == ["r", "r2"]
  expect state.open_run("r") is none
  while state.open_run("r") is none {}
  expect state.pages.all().keys() == [("a", 0), ("r2", 0)]
  expect state.unswept() == ["r2"]
}

// Returns whether the store's rules allow this edit of a run that has one event.
fn is_allowed(make_edit: fn(edit State) fails Rejection) -> Bool {
  var before = with_run()
  before.record_line("1 5 TICK")

  var after = copy before, tx = saved_state.fake_tx("", Moment.epoch())
  make_edit(edit after)
  saved_state.run_rules(before, after, edit tx)
  tx.broken_rule is none
}

test "the store refuses to change or drop a saved event" {
  expect is_allowed(state => state.record_line("2 6 TICK"))
  expect is_allowed(state => state.delete_run("r"))
  expect not is_allowed(state => state.pages.remove(("r", 0)))
  expect not is_allowed(state => state.pages.put(("r", 0), Page { events: [] }))
  expect not is_allowed(state => {
    _ = state.pages.update(("r", 0), page => { page.events[0].at = 4 })
  })
}
