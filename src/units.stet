// The names and amounts that clients send. Each one's range is part of its type, so it's checked
// once, where it's read from a request or from the disk.

const max_name_size = 128

const name_bytes =
  ascii_set_where(c => c is 'a'..='z' | 'A'..='Z' | '0'..='9' | '_' | '-' | '.' | '/' | ':' | '+')

pub type Name = Text where is_name(it)

pub fn is_name(text: Str) -> Bool {
  1 <= text.size <= max_name_size and text.bytes.all(c => name_bytes.has(c))
}

// A compile time or an allowance, in microseconds. It's an hour at most.
pub type Micros = Int where 0 <= it <= 3_600_000_000

// The sessions of one build on one hardware class are numbered from 0, so that a set of them takes
// a bit for each.
pub const max_sessions = 10_000
pub type SessionNumber = Int where 0 <= it < max_sessions

// A probability, in millionths.
pub const certain = 1_000_000
pub type Chance = Int where 0 <= it <= certain

// This rounds up, so that nothing that was seen to happen gets a chance of 0.
pub fn chance_of(count: Size, total: Size) -> Chance {
  require 0 < total and count <= total

  (count * certain).ceil_div(total)
}

// Rounds a chance to hundredths of a percent, as a plan's lines show it. One that's halfway goes
// the way of the nearest float, so 3.125% goes up, but 1.005%, whose float is just below it, down.
pub fn shown_hundredths(chance: Chance) -> Int {
  if chance % 100 != 50 { return (chance + 50) / 100 }

  // mul_add rounds only once, so the sign of the float's error is exact.
  float_error = (F64(chance) / 10_000.0).mul_add(10_000.0, -F64(chance))
  if float_error < 0.0 { chance / 100 } else { chance / 100 + 1 }
}
