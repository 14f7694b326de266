// A slow and obvious reading of SPEC.md, which tries everything and calls none of the real code.
import random { Rng }
import ./play { Actor, Appearance, Costume, Cue, Pace, Play, Walks }

// Makes the walks between three sides.
pub fn random_walks(edit rng: Rng) -> Walks {
  (a, b) = (rng.below(7), rng.below(7))
  c = rng.between((a - b).abs(), a + b)
  [[0, a, b], [a, 0, c], [b, c, 0]]
}

// Makes a play that's small enough to try every casting, and tight enough for seconds to matter.
pub fn small_play(seed: Int) -> Play {
  var rng = random.new(seed)
  walks = random_walks(edit rng)
  costumes = List.filled_by(4, id => {
    helped = Pace { on: rng.below(5), off: rng.below(3) }
    alone = Pace { on: helped.on + rng.below(16), off: helped.off + rng.below(4) }
    Costume { name: "costume {id}", alone, helped }
  })

  characters = List.filled_by(rng.between(3, 6), id => "character {id}")
  var appearances = List<Appearance>()
  for character in 0..characters.size {
    sure_scene = rng.below(4)
    for scene in 0..4 {
      if scene != sure_scene and not rng.chance(0.15) { continue }
      entrance = Cue { at: 12 * scene + rng.below(5), side: rng.below(3) }
      exit = Cue { at: entrance.at + rng.between(1, 3), side: rng.below(3) }
      appearances.push(Appearance { character, scene, costume: rng.below(4), entrance, exit })
    }
  }

  appearances.sort_by(appearance => appearance.entrance.at)
  actors = List.filled_by(rng.between(1, 3), id => {
    refused: List<Size> = List.filled_by(rng.below(2), _ => rng.below(characters.size))
    Actor { name: "actor {id}", willing: :anyone_but(refused) }
  })

  scenes = List.filled_by(4, id => "scene {id}")
  Play {
    sides: ["left", "right", "back"],
    walks,
    costumes,
    characters,
    actors,
    scenes,
    appearances,
  }
}

pub fn every_casting(play: Play) -> List<List<Size>> {
  var castings: List<List<Size>> = [[]]
  for _ in play.characters {
    var longer = List<List<Size>>()
    for casting in castings {
      for actor in 0..play.actors.size { longer.push(casting + [actor]) }
    }

    castings = longer
  }

  castings
}

pub fn works(play: Play, casting: [Size]) -> Bool { works_where(play, casting, _ => true) }

pub fn can_be_cast(play: Play) -> Bool { every_casting(play).any(casting => works(play, casting)) }

// Returns true if no rule is broken among the appearances that count. On the way from one
// of those to another, an actor's other changes only have to be possible with a dresser on hand.
pub fn works_where(play: Play, casting: [Size], counts: fn(Appearance) -> Bool) -> Bool {
  var too_quick = List<(Appearance, Appearance)>()
  for id, actor in play.actors {
    track = play.appearances.filter(appearance => casting[appearance.character] == id)
    for i, after in track {
      is_willing = match actor.willing {
        :only(wanted) => wanted.has(after.character)
        :anyone_but(refused) => not refused.has(after.character)
      }

      if counts(after) and not is_willing { return false }
      before = track[..i].last() else continue
      if not (counts(before) and counts(after)) {
        is_on_the_way = track[..i].any(counts) and track[i..].any(counts)
        if is_on_the_way and not is_possible(play, before, after) { return false }
      } else if not manages_alone(play, before, after) {
        too_quick.push((before, after))
      }
    }
  }

  dresser_manages(play, too_quick, none)
}

fn manages_alone(play: Play, before: Appearance, after: Appearance) -> Bool {
  var ready: Int = before.exit.at + play.walks[before.exit.side][after.entrance.side]
  if before.costume != after.costume {
    ready += play.costumes[before.costume].alone.off + play.costumes[after.costume].alone.on
  }

  ready <= after.entrance.at
}

fn is_possible(play: Play, before: Appearance, after: Appearance) -> Bool {
  manages_alone(play, before, after) or dresser_manages(play, [(before, after)], none)
}

fn dresser_manages(play: Play, changes: [(Appearance, Appearance)], free: Cue?) -> Bool {
  for index, (before, after) in changes {
    for side in [before.exit.side, after.entrance.side] {
      var time: Int = before.exit.at + play.walks[before.exit.side][side]
      if free is some(dresser) {
        time = max(time, dresser.at + play.walks[dresser.side][side])
      }

      time += play.costumes[before.costume].helped.off + play.costumes[after.costume].helped.on
      if time + play.walks[side][after.entrance.side] > after.entrance.at { continue }

      rest = changes[..index] + changes[index + 1..]
      if dresser_manages(play, rest, Cue { at: time, side }) { return true }
    }
  }

  changes.is_empty()
}

// Adds up the squared difference in stage time between each two actors.
pub fn unevenness(play: Play, casting: [Size]) -> Int {
  var times = List.filled(play.actors.size, 0)
  for each in play.appearances {
    times[casting[each.character]] += each.exit.at - each.entrance.at
  }

  times.sum(a => times.sum(b => (a - b) * (a - b)))
}
