// A party that can leave a company one actor short, though there are enough for everyone who is on
// stage at once. Everyone wears the coat and keeps to the left.

// A stretch on stage, in minutes.
pub type Span = (Int, Int)

// All the guests are there together. The early ones meet the Maid, and the late ones the Cook.
pub const early: Span = (102, 109)
pub const late: Span = (104, 111)

pub data Party { guests: List<List<Span>>, maid: Span = (100, 103), cook: Span = (110, 120) }

// Every other guest is late.
pub fn Party.of(guest_count: Int) -> Party {
  Party { guests: List.filled_by(guest_count, n => [if n % 2 == 0 { early } else { late }]) }
}

pub fn Party.scene(self) -> Text {
  var lines = "scene Party\n" + role_lines("Maid", [@maid]) + role_lines("Cook", [@cook])
  for n, spans in @guests { lines += role_lines("Guest {n}", spans) }
  lines
}

pub fn role_lines(name: Str, spans: [Span]) -> Text {
  "character {name}: coat\n"
    + spans.map(((from, to)) => "  {name}: {from}:00 left to {to}:00 left\n").join("")
}
