// Names and quantities. Each range is checked once, where the value is read from a line or from the
// disk. Together they keep the energy of the longest run within an Int.

pub const max_millis = 366 * 24 * 60 * 60 * 1000
pub const max_microwatts = 50_000_000

// A length of time, or a time counted from the start of a run.
pub type Millis = Int where 0 <= it <= max_millis

// A microwatt for a millisecond is a nanojoule, so energy is always a whole number.
pub type Microwatts = Int where 0 <= it <= max_microwatts
pub type Nanojoules = Int where it >= 0

// The name of a model, a run, an app or a wake request.
pub type Name = Text where is_name(it)

fn is_name(text: Str) -> Bool {
  1 <= text.size <= 200 and text.bytes.all(c => c is '!'..='~')
}
