// Parses a line into a request, and frames a listing. README.md describes the protocol.
import ./event { Action, Event, EventNumber, Numbered, Work }
import ./model { Model, Stage }
import ./rejection { Rejection }
import ./report
import ./units { Microwatts, Millis, Name }

type Milliwatts = Decimal(3)

pub type Request =
  | define_model(name: Name, model: Model)
  | open(run: Name)
  | event(Numbered)
  | report(kind: report.Kind, run: Name, model: Name)
  | list_runs
  | delete(run: Name)

pub fn parse(line: [u8]) -> Request {
  words = (line.utf8() else fail Rejection.unknown).words().list()
  match words[..] {
    ["MODEL", name, ..] => :define_model(parse_name(name), parse_model(words[2..]))
    ["OPEN", run] => :open(parse_name(run))
    ["SHARES", run, model] => :report(:ranking(:shares), parse_name(run), parse_name(model))
    ["SAVINGS", run, model] => :report(:ranking(:savings), parse_name(run), parse_name(model))
    ["CAUSES", run, model, app] =>
      :report(:causes(parse_name(app)), parse_name(run), parse_name(model))
    ["RUNS"] => :list_runs
    ["DELETE", run] => :delete(parse_name(run))
    ["MODEL" | "OPEN" | "SHARES" | "SAVINGS" | "CAUSES" | "RUNS" | "DELETE", ..] =>
      fail Rejection.bad
    [first, ..] if first.bytes.all(c => c.is_digit()) => :event(parse_event(words))
    else => fail Rejection.unknown
  }
}

// Returns whether the line is an OPEN, even a malformed one.
pub fn is_open(line: [u8]) -> Bool { line.words().first() is some(word) and word == "OPEN" }

// A reply of several lines begins with their number.
pub fn listing(lines: [Text]) -> Text {
  var reply = "OK {lines.size}"
  for line in lines { reply.add("\n{line}") }
  reply
}

// ## Events

fn parse_event(words: [Str]) -> Numbered {
  [number, at, ..] = words else fail Rejection.bad
  (action, timeout) = parse_action(words[2..])
  Numbered {
    number: EventNumber.of(parse_number(number)) else fail Rejection.bad,
    event: Event { at: parse_millis(at), action, timeout },
  }
}

// Returns the action, and its timeout if it has one.
fn parse_action(words: [Str]) -> (Action, Millis?) {
  action: Action = match words {
    ["WAKE", by, tag, "TIMEOUT", length, ..] =>
      return (:wake(parse_work(by, words[5..]), parse_name(tag)), parse_millis(length))
    ["WAKE", by, tag, ..] => :wake(parse_work(by, words[3..]), parse_name(tag))
    ["RELEASE", by, tag] => :release(parse_name(by), parse_name(tag))
    ["SENT", by, length, ..] => :sent(parse_work(by, words[3..]), parse_millis(length))
    ["RESTART"] => :restart
    ["TICK"] => :tick
    else => fail Rejection.bad
  }

  (action, none)
}

fn parse_work(by: Str, rest: [Str]) -> Work {
  on_behalf_of: List<Name> = match rest {
    [] => []
    ["FOR", _, ..] => rest[1..].map(app => parse_name(app))
    else => fail Rejection.bad
  }

  Work { by: parse_name(by), on_behalf_of }
}

// ## Models

fn parse_model(words: [Str]) -> Model {
  ["IDLE", idle, "AWAKE", awake, "SEND", send_word, ..] = words else fail Rejection.bad
  send = parse_power(send_word)
  tail = words[6..].chunks(3).map(stage => parse_stage(stage))
  if tail.size > model.max_tail_stages { fail Rejection.bad }
  if not model.never_rises(send, tail) { fail Rejection.rising }
  Model { idle: parse_power(idle), awake: parse_power(awake), send, tail }
}

fn parse_stage(words: [Str]) -> Stage {
  ["TAIL", power, length] = words else fail Rejection.bad
  Stage { power: parse_power(power), length: parse_millis(length) }
}

fn parse_power(word: Str) -> Microwatts {
  milliwatts = Milliwatts.read(word) else fail Rejection.bad
  Microwatts.of(milliwatts.units) else fail Rejection.bad
}

// ## Words

fn parse_number(word: Str) -> Int { word.parse_digits(10) else fail Rejection.bad }

fn parse_millis(word: Str) -> Millis { Millis.of(parse_number(word)) else fail Rejection.bad }

fn parse_name(word: Str) -> Name { Name.of(word) else fail Rejection.bad }
