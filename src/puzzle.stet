// The job of casting a play, or a part of one. A part only has the rules among its own appearances,
// so if it can't be cast, nor can the play.
import bitset { BitSet }
import ./play { ActorId, AppearanceId, CharacterId, Play }
import ./timing { Pinch, Timing }

pub type Puzzle {
  pub readonly play: read Play,
  pub readonly appearances: List<AppearanceId>,
  pub readonly roles: List<CharacterId>,
  // For each character, those who can't share their actor. A character who can't make their own
  // next entrance is their own rival.
  pub readonly rivals: List<BitSet>,
  pub readonly pinches: List<Pinch>,
}

pub fn Puzzle.whole(play: Play, timing: Timing) -> Puzzle {
  from play

  Puzzle.part(play, timing, play.all_appearances())
}

pub fn Puzzle.part(play: Play, timing: Timing, appearances: [AppearanceId]) -> Puzzle {
  from play
  require appearances.is_sorted()

  characters = appearances.map(id => play.appearances[id].character)
  var rivals = List.filled(play.characters.size, BitSet.new())
  for j, later in appearances {
    for i, earlier in appearances[..j] {
      if not timing.clashes(earlier, later) { continue }
      rivals[characters[i]].add(characters[j])
      rivals[characters[j]].add(characters[i])
    }
  }

  included = BitSet.of(appearances)
  pinches =
    timing.pinches.filter(pinch => included.has(pinch.gap.from) and included.has(pinch.gap.to))
  Puzzle { play, appearances, roles: BitSet.of(characters).list(), rivals, pinches }
}

// Returns the puzzle with each actor's fixed roles merged into the first of them, which is a rival
// of every other actor's. That says all that the cast lines do, except who gets which bundle.
// Returns none if no role is fixed.
pub fn Puzzle.bundled(self) -> Puzzle? {
  from self

  if not @roles.any(role => @play.fixed.has(role)) { return none }

  var bundle_of = List.filled_by(@rivals.size, role => CharacterId(role))
  var bundles = Map<ActorId, CharacterId>()
  for role in @roles {
    if @play.fixed.get(role) is some(actor) { bundle_of[role] = bundles.get_or_insert(actor, role) }
  }

  var rivals = List.filled(@rivals.size, BitSet.new())
  for role in @roles {
    for rival in @rivals[role].iter() { rivals[bundle_of[role]].add(bundle_of[rival]) }
  }

  for _, bundle in bundles {
    for _, other in bundles {
      if other != bundle { rivals[bundle].add(other) }
    }
  }

  pinches = @pinches.map(pinch => {
    Pinch {
      gap: pinch.gap,
      leaving: bundle_of[pinch.leaving],
      entering: bundle_of[pinch.entering],
      bridges: pinch.bridges.map(bridge => bundle_of[bridge]),
    }
  })

  Puzzle { ..self, roles: @roles.filter(role => bundle_of[role] == role), rivals, pinches }
}
