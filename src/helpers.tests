import ./cause { Causes, Tracker }
import ./event { Event }
import ./model { Model }
import ./protocol
import ./timeline { Builder, Timeline }

// The line is an event without its number.
pub fn event_of(line: Str) -> Event {
  request = protocol.parse("1 {line}") catch _ { panic("that's an event") }
  :event(numbered) = request else panic("that's an event")
  numbered.event
}

pub fn timeline_of(lines: [Str]) -> Timeline {
  var builder = Builder.new()
  for line in lines { builder.add(event_of(line)) }
  builder.finish()
}

pub fn causes_of(lines: [Str], app: Str) -> Causes {
  var tracker = Tracker.new(app)
  for line in lines { tracker.add(event_of(line)) }
  tracker.finish()
}

// The text is what follows the name in a MODEL command.
pub fn model_of(text: Str) -> Model {
  request = protocol.parse("MODEL m {text}") catch _ { panic("that's a model") }
  :define_model(_, model) = request else panic("that's a model")
  model
}
