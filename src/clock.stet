// Times as a stage manager's stopwatch shows them, such as 4:05 or 1:12:30.

// This is 999:59:59. No show runs that long, and sums of squared times still fit in an Int.
pub const max_seconds = 3_599_999

// A length of time, or a moment counted from the start of the show.
pub type Seconds = Int where 0 <= it <= max_seconds

// Reads M:SS or H:MM:SS. The first number may be as large as it needs to be, as in 95:00.
pub fn parse(text: Str) -> Seconds? {
  parts = text.split(':').list()
  if not 2 <= parts.size <= 3 { return none }

  var total: Seconds = try Seconds.of(try parts[0].to_u64())
  for digits in parts[1..] {
    sixtieths = try digits.to_u64()
    if digits.size != 2 or sixtieths >= 60 { return none }
    total = try Seconds.of(total * 60 + Int(sixtieths))
  }

  total
}

pub fn show(seconds: Int) -> Text {
  require seconds >= 0

  minutes = seconds / 60
  tail = (seconds % 60).zero_pad(2)
  if minutes < 60 { return "{minutes}:{tail}" }
  "{minutes / 60}:{(minutes % 60).zero_pad(2)}:{tail}"
}
