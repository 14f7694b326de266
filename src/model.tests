// A slow and obvious reading of SPEC.md, which tries everything and calls none of the real code.
import random { Rng }
import ./clock { Seconds }
import ./plan { Call }
import ./play { Actor, Appearance, Costume, Cue, Pace, Play, Walks, Willing }

// Makes the walks between three sides.
pub fn random_walks(edit rng: Rng) -> Walks {
  (a, b) = (rng.below(7), rng.below(7))
  c = rng.between((a - b).abs(), a + b)
  [[0, a, b], [a, 0, c], [b, c, 0]]
}

pub fn random_costumes(edit rng: Rng) -> List<Costume> {
  List.filled_by(4, id => {
    helped = Pace { on: rng.below(5), off: rng.below(3) }
    alone = Pace { on: helped.on + rng.below(16), off: helped.off + rng.below(4) }
    Costume { name: "costume {id}", alone, helped }
  })
}

// Makes a play with no actors yet, which is tight enough for seconds to matter.
fn random_script(fewest_roles: Size, most_roles: Size, scene_count: Size, edit rng: Rng) -> Play {
  walks = random_walks(edit rng)
  costumes = random_costumes(edit rng)
  characters = List.filled_by(rng.between(fewest_roles, most_roles), id => "character {id}")
  var appearances = List<Appearance>()
  for character in 0..characters.size {
    sure_scene = rng.below(scene_count)
    for scene in 0..scene_count {
      if scene != sure_scene and not rng.chance(0.15) { continue }
      entrance = Cue { at: 12 * scene + rng.below(5), side: rng.below(3) }
      exit = Cue { at: entrance.at + rng.between(1, 3), side: rng.below(3) }
      appearances.push(Appearance { character, scene, costume: rng.below(4), entrance, exit })
    }
  }

  Play {
    sides: ["left", "right", "back"],
    walks,
    costumes,
    characters,
    actors: [],
    scenes: List.filled_by(scene_count, id => "scene {id}"),
    appearances: appearances.sorted_by(appearance => appearance.entrance.at),
  }
}

// Makes a play for up to three actors, who each refuse one role at most.
pub fn small_play(seed: Int) -> Play {
  var rng = random.new(seed)
  script = random_script(3, 6, 4, edit rng)
  actors = List.filled_by(rng.between(1, 3), id => {
    refused: List<Size> = List.filled_by(rng.below(2), _ => rng.below(script.characters.size))
    Actor { name: "actor {id}", willing: :anyone_but(refused) }
  })

  Play { ..script, actors }
}

// Makes a play for four to six actors. Most will only play a few roles, and some want the same.
fn choosy_play(seed: Int) -> Play {
  var rng = random.new(seed)
  script = random_script(6, 8, 3, edit rng)
  roles = List.filled_by(script.characters.size, role => Size(role))
  var actors = List<Actor>()
  for id in 0..rng.between(4, 6) {
    listed = rng.sample(roles, rng.between(1, 5))
    willing: Willing = match rng.below(5) {
      0 if id > 0 => actors[rng.below(id)].willing
      1 => :anyone_but(listed)
      else => :only(listed)
    }

    actors.push(Actor { name: "actor {id}", willing })
  }

  Play { ..script, actors }
}

// Makes a play of either kind, whose company wants a few seconds to spare.
fn cautious_play(seed: Int) -> Play {
  var rng = random.new(seed)
  play = if rng.chance(0.7) {
    small_play(rng.below(1 << 32))
  } else {
    choosy_play(rng.below(1 << 32))
  }

  Play { ..play, margin: if rng.chance(0.8) { rng.between(1, 6) } else { rng.between(7, 30) } }
}

// Makes a play of any of those kinds, with cast lines. They may clash, and a few name an actor who
// is unwilling.
fn rehearsed_play(seed: Int) -> Play {
  var rng = random.new(seed)
  kinds: List<Company> = [:small, :choosy, :cautious]
  play = kinds[rng.below(3)].play(rng.below(1 << 32))
  var fixed = Map<Size, Size>()
  for _ in 0..rng.between(1, 5) {
    (role, actor) = (rng.below(play.characters.size), rng.below(play.actors.size))
    if is_willing(play.actors[actor], role) or rng.chance(0.05) { fixed[role] = actor }
  }

  Play { ..play, fixed }
}

pub type Company = small | choosy | cautious | rehearsed

pub fn Company.play(self, seed: Int) -> Play {
  match self {
    :small => small_play(seed)
    :choosy => choosy_play(seed)
    :cautious => cautious_play(seed)
    :rehearsed => rehearsed_play(seed)
  }
}

pub fn is_willing(actor: Actor, character: Size) -> Bool {
  match actor.willing {
    :only(wanted) => wanted.has(character)
    :anyone_but(refused) => not refused.has(character)
  }
}

// The actor is willing, and no cast line gives the role to another.
pub fn may_play(play: Play, actor: Size, character: Size) -> Bool {
  is_willing(play.actors[actor], character)
    and play.fixed.all((role, named) => role != character or named == actor)
}

// Returns every casting that gives each role to an actor who is allowed it, after those before it.
fn castings_where(play: Play, is_allowed: fn([Size], Size) -> Bool) -> List<List<Size>> {
  var castings: List<List<Size>> = [[]]
  for _ in play.characters {
    var longer = List<List<Size>>()
    for casting in castings {
      for actor in 0..play.actors.size {
        if is_allowed(casting, actor) { longer.push(casting + [actor]) }
      }
    }

    castings = longer
  }

  castings
}

pub fn every_casting(play: Play) -> List<List<Size>> { castings_where(play, (_, _) => true) }

pub fn allowed_castings(play: Play) -> List<List<Size>> {
  castings_where(play, (so_far, actor) => may_play(play, actor, so_far.size))
}

pub fn works(play: Play, casting: [Size]) -> Bool { works_where(play, casting, _ => true) }

pub fn can_be_cast(play: Play) -> Bool {
  allowed_castings(play).any(casting => works(play, casting))
}

// Hires are all alike, so this only takes one on once the one before has a role.
fn can_be_cast_with(play: Play, hires: Size) -> Bool {
  hire = Actor { name: "hire", willing: :anyone_but([]) }
  larger = Play { ..play, actors: play.actors + List.filled(hires, hire) }
  castings = castings_where(larger, (so_far, actor) => {
    is_next_in_line = actor <= play.actors.size or so_far.has(actor - 1)
    is_next_in_line and may_play(larger, actor, so_far.size)
  })

  castings.any(casting => works(larger, casting))
}

// Returns none if no number of hires is enough.
pub fn fewest_hires(play: Play) -> Size? {
  // The hires will play anyone, so an actor with no fixed role adds nothing to one for each role.
  var actors = copy play.actors
  for id in 0..actors.size {
    if not play.fixed.values().has(id) { actors[id].willing = :only([]) }
  }

  if not can_be_cast_with(Play { ..play, actors }, play.characters.size) { return none }

  var hires: Size = 0
  while not can_be_cast_with(play, hires) { hires += 1 }
  hires
}

// Tries every second from 0:00 to `most`, and returns none if the play can't be cast with any.
pub fn widest_margin(play: Play, most: Seconds) -> Seconds? {
  castings = allowed_castings(play).filter(casting => works(Play { ..play, margin: 0 }, casting))
  for margin in reverse 0..=most {
    trial = Play { ..play, margin }
    if castings.any(casting => works(trial, casting)) { return margin }
  }

  none
}

// Returns the play that's made of just these appearances, and their characters.
pub fn excerpt(play: Play, ids: [Size]) -> Play {
  kept = ids.map(id => play.appearances[id])
  roles = Set.of(kept.map(each => each.character)).keys()
  renumbered = List.filled_by(roles.size, role => Size(role))
  var fixed = Map<Size, Size>()
  for id, role in roles {
    if play.fixed.get(role) is some(actor) { fixed[id] = actor }
  }

  Play {
    ..play,
    fixed,
    characters: roles.map(role => play.characters[role]),
    actors: play.actors.map(actor => {
      Actor { ..actor, willing: :only(renumbered.filter(role => is_willing(actor, roles[role]))) }
    }),
    appearances: kept.map(each => {
      Appearance { ..each, character: roles.find(each.character) else panic("a role") }
    }),
  }
}

// Returns true if no rule is broken among the appearances that count. On the way from one
// of those to another, an actor's other changes only have to be possible with a dresser on hand.
pub fn works_where(play: Play, casting: [Size], counts: fn(Appearance) -> Bool) -> Bool {
  var too_quick = List<(Appearance, Appearance)>()
  for id in 0..play.actors.size {
    track = play.appearances.filter(appearance => casting[appearance.character] == id)
    for i, after in track {
      if counts(after) and not may_play(play, id, after.character) { return false }
      before = track[..i].last() else continue
      if not (counts(before) and counts(after)) {
        is_on_the_way = track[..i].any(counts) and track[i..].any(counts)
        if is_on_the_way and not is_possible(play, before, after) { return false }
      } else if not manages_alone(play, before, after) {
        too_quick.push((before, after))
      }
    }
  }

  dresser_manages(play, too_quick, none)
}

// Returns what's left of a gap after the walk and the change, if there's no waiting.
pub fn spare(play: Play, before: Appearance, after: Appearance, is_helped: Bool) -> Int {
  var ready: Int = before.exit.at + play.walks[before.exit.side][after.entrance.side]
  if before.costume != after.costume {
    (worn, next) = (play.costumes[before.costume], play.costumes[after.costume])
    ready += if is_helped {
      worn.helped.off + next.helped.on
    } else {
      worn.alone.off + next.alone.on
    }
  }

  after.entrance.at - ready
}

pub fn owed(play: Play, before: Appearance, after: Appearance) -> Int {
  if before.character != after.character { return play.margin }
  max(0, min(play.margin, spare(play, before, after, true)))
}

fn manages_alone(play: Play, before: Appearance, after: Appearance) -> Bool {
  spare(play, before, after, false) >= owed(play, before, after)
}

fn is_possible(play: Play, before: Appearance, after: Appearance) -> Bool {
  manages_alone(play, before, after) or dresser_manages(play, [(before, after)], none)
}

fn dresser_manages(play: Play, changes: [(Appearance, Appearance)], free: Cue?) -> Bool {
  for index, (before, after) in changes {
    for side in [before.exit.side, after.entrance.side] {
      var time: Int = before.exit.at + play.walks[before.exit.side][side]
      if free is some(dresser) {
        time = max(time, dresser.at + play.walks[dresser.side][side])
      }

      time += play.costumes[before.costume].helped.off + play.costumes[after.costume].helped.on
      left = after.entrance.at - time - play.walks[side][after.entrance.side]
      if left < owed(play, before, after) { continue }

      rest = changes[..index] + changes[index + 1..]
      if dresser_manages(play, rest, Cue { at: time, side }) { return true }
    }
  }

  changes.is_empty()
}

pub fn spare_after(play: Play, call: Call) -> Int {
  entrance = play.appearances[call.to].entrance
  entrance.at - call.end - play.walks[call.side][entrance.side]
}

// Returns the most that a call could leave to spare, at any second and on either of its sides, with
// the other calls as they are.
pub fn most_spare(play: Play, calls: [Call], call: Call) -> Int {
  (exit, entrance) = (play.appearances[call.from].exit, play.appearances[call.to].entrance)
  others = calls.filter(other => other != call)
  var most = spare_after(play, call)
  for side in [exit.side, entrance.side] {
    for start in exit.at + play.walks[exit.side][side]..=entrance.at {
      moved = Call { ..call, side, start, end: start + call.end - call.start }
      is_free = others.all(other => {
        walk = play.walks[side][other.side]
        other.end + walk <= moved.start or moved.end + walk <= other.start
      })

      if is_free { most = max(most, spare_after(play, moved)) }
    }
  }

  most
}

pub fn is_most_even(play: Play, casting: [Size]) -> Bool {
  own = unevenness(play, casting)
  not allowed_castings(play).any(other => unevenness(play, other) < own and works(play, other))
}

// Adds up the squared difference in stage time between each two actors.
pub fn unevenness(play: Play, casting: [Size]) -> Int {
  var times = List.filled(play.actors.size, 0)
  for each in play.appearances {
    times[casting[each.character]] += each.exit.at - each.entrance.at
  }

  times.sum(a => times.sum(b => (a - b) * (a - b)))
}
