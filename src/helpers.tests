import ./protocol
import ./timeline { Builder, Timeline }

// Each line is an event without its number.
pub fn timeline_of(lines: [Str]) -> Timeline {
  var builder = Builder.new()
  for line in lines {
    request = protocol.parse("1 {line}") catch _ { panic("that's an event") }
    :event(numbered) = request else panic("that's an event")
    builder.add(numbered.event)
  }

  builder.finish()
}
