// The job of casting a play, or a part of one. A part only has the rules among its own appearances,
// so if it can't be cast, nor can the play.
import bitset { BitSet }
import ./play { AppearanceId, CharacterId, Play }
import ./timing { Pinch, Timing }

pub type Puzzle {
  pub readonly play: read Play,
  pub readonly appearances: List<AppearanceId>,
  pub readonly roles: List<CharacterId>,
  // For each character, those who can't share their actor. A character who can't make their own
  // next entrance is their own rival.
  pub readonly rivals: List<BitSet>,
  pub readonly pinches: List<Pinch>,
}

pub fn Puzzle.whole(play: Play, timing: Timing) -> Puzzle {
  from play

  Puzzle.part(play, timing, play.all_appearances())
}

pub fn Puzzle.part(play: Play, timing: Timing, appearances: [AppearanceId]) -> Puzzle {
  from play
  require appearances.is_sorted()

  characters = appearances.map(id => play.appearances[id].character)
  var rivals = List.filled(play.characters.size, BitSet.new())
  for j, later in appearances {
    for i, earlier in appearances[..j] {
      if not timing.clashes(earlier, later) { continue }
      rivals[characters[i]].add(characters[j])
      rivals[characters[j]].add(characters[i])
    }
  }

  included = BitSet.of(appearances)
  pinches =
    timing.pinches.filter(pinch => included.has(pinch.gap.from) and included.has(pinch.gap.to))
  Puzzle { play, appearances, roles: BitSet.of(characters).list(), rivals, pinches }
}
