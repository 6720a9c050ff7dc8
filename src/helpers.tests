import ./model { Model }
import ./protocol
import ./timeline { Builder, Timeline }

// Each line is an event without its number.
pub fn timeline_of(lines: [Str]) -> Timeline {
  var builder = Builder.new()
  for line in lines {
    request = protocol.parse("1 {line}") catch _ { panic("that's an event") }
    :event(numbered) = request else panic("that's an event")
    builder.add(numbered.event)
  }

  builder.finish()
}

// The text is what follows the name in a MODEL command.
pub fn model_of(text: Str) -> Model {
  request = protocol.parse("MODEL m {text}") catch _ { panic("that's a model") }
  :define_model(_, model) = request else panic("that's a model")
  model
}
