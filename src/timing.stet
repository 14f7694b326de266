// What the running order allows, whoever is in the company.
import bitset { BitSet }
import ./gap { Gap }
import ./play { AppearanceId, CharacterId, Play }

// A gap that nobody could manage alone. It only arises if one actor has both of its ends and none
// of the `bridges`, who could be played in between.
pub data Pinch { gap: Gap, leaving: CharacterId, entering: CharacterId, bridges: List<CharacterId> }

pub fn Pinch.involves(self, character: CharacterId) -> Bool {
  character == @leaving or character == @entering or @bridges.has(character)
}

pub type Timing {
  // For each appearance, the later ones that its actor could get to. That may be by way of others,
  // since crossing the stage as a third character can beat the backstage walk.
  reachable: List<BitSet>,
  pub readonly pinches: List<Pinch>,
}

pub fn Timing.new(play: Play) -> Timing {
  count = play.appearances.size
  var reachable = List.filled(count, BitSet.new())
  for from in reverse 0..count {
    var reached = BitSet.new()
    for to in from + 1..count {
      if reached.has(to) or Gap.between(play, from, to).need() == :more_time { continue }
      reached.add(to)
      reached.add_all(reachable[to])
    }

    reachable[from] = reached
  }

  Timing { pinches: find_pinches(play, reachable), reachable }
}

fn find_pinches(play: Play, reachable: [BitSet]) -> List<Pinch> {
  characters = play.appearances.map(appearance => appearance.character)
  var pinches = List<Pinch>()
  for from, reached in reachable {
    for to in reached.iter() {
      gap = Gap.between(play, from, to)
      if gap.need() == :nobody { continue }

      var bridges = List<CharacterId>()
      for between in from + 1..to {
        if reached.has(between) and reachable[between].has(to) {
          bridges.push_unique(characters[between])
        }
      }

      pinches.push(Pinch { gap, leaving: characters[from], entering: characters[to], bridges })
    }
  }

  pinches
}

// Returns true if no one actor could make both appearances, even with the dresser to themselves.
pub fn Timing.clashes(self, earlier: AppearanceId, later: AppearanceId) -> Bool {
  require earlier < later

  not @reachable[earlier].has(later)
}
