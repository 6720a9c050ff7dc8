// Parses a line into a request. README.md describes the protocol.
import ./model { Model, Stage }
import ./rejection { Rejection }
import ./units { Microwatts, Millis, Name }

type Milliwatts = Decimal(3)

pub type Request = define_model(name: Name, model: Model)

pub fn parse(line: [u8]) -> Request {
  words = (line.utf8() else fail Rejection.unknown).words().list()
  match words[..] {
    ["MODEL", name, ..] => :define_model(parse_name(name), parse_model(words[2..]))
    ["MODEL"] => fail Rejection.bad
    else => fail Rejection.unknown
  }
}

fn parse_model(words: [Str]) -> Model {
  ["IDLE", idle, "AWAKE", awake, "SEND", send_word, ..] = words else fail Rejection.bad
  send = parse_power(send_word)
  tail = words[6..].chunks(3).map(stage => parse_stage(stage))
  if tail.size > model.max_tail_stages { fail Rejection.bad }
  if not model.never_rises(send, tail) { fail Rejection.rising }
  Model { idle: parse_power(idle), awake: parse_power(awake), send, tail }
}

fn parse_stage(words: [Str]) -> Stage {
  ["TAIL", power, length] = words else fail Rejection.bad
  Stage { power: parse_power(power), length: parse_millis(length) }
}

fn parse_power(word: Str) -> Microwatts {
  milliwatts = Milliwatts.read(word) else fail Rejection.bad
  Microwatts.of(milliwatts.units) else fail Rejection.bad
}

fn parse_number(word: Str) -> Int { word.parse_digits(10) else fail Rejection.bad }

fn parse_millis(word: Str) -> Millis { Millis.of(parse_number(word)) else fail Rejection.bad }

fn parse_name(word: Str) -> Name { Name.of(word) else fail Rejection.bad }
