// The rules of the evening, as terms for claims. None of this runs, and it shares no arithmetic
// with the code that it judges.
import ./plan { Call }
import ./play { ActorId, Appearance, Play }

// Each character belongs to exactly one actor, who is willing to play them, and is the one that any
// cast line names.
pub spec fn is_fully_cast(play: Play, casting: [ActorId]) -> Bool {
  casting.size == play.characters.size
    and (every role, named in play.fixed { casting[role] == named })
    and every character, actor in casting {
      actor < play.actors.size and match play.actors[actor].willing {
        :only(wanted) => wanted.has(character)
        :anyone_but(refused) => not refused.has(character)
      }
    }
}

// These are two appearances by one actor, and `from` is the earlier.
pub spec fn share_actor(play: Play, casting: [ActorId], from: Int, to: Int) -> Bool {
  casting.size == play.characters.size
    and 0 <= from < to < play.appearances.size
    and casting[play.appearances[from].character] == casting[play.appearances[to].character]
}

// The actor who exits from `from` is next seen in `to`.
pub spec fn is_gap(play: Play, casting: [ActorId], from: Int, to: Int) -> Bool {
  share_actor(play, casting, from, to)
    and every between in from + 1..to { not share_actor(play, casting, between, to) }
}

pub spec fn overlap(first: Appearance, second: Appearance) -> Bool {
  first.entrance.at < second.exit.at and second.entrance.at < first.exit.at
}

// What has to be left of a gap. That's the margin, but a character's own return is owed no more
// than it would have with the dresser to itself, and no less than nothing.
pub spec fn owed(play: Play, from: Int, to: Int) -> Int {
  before = play.appearances.get(from) else return play.margin
  after = play.appearances.get(to) else return play.margin
  change = if before.costume == after.costume {
    0
  } else {
    play.costumes[before.costume].helped.off + play.costumes[after.costume].helped.on
  }

  ready = before.exit.at + change + play.walks[before.exit.side][after.entrance.side]
  if before.character != after.character or ready + play.margin <= after.entrance.at {
    return play.margin
  }

  if ready <= after.entrance.at { after.entrance.at - ready } else { 0 }
}

// There's time to change without help, and to walk, with what's owed left over.
pub spec fn fits_alone(play: Play, from: Int, to: Int) -> Bool {
  before = play.appearances.get(from) else return false
  after = play.appearances.get(to) else return false
  change = if before.costume == after.costume {
    0
  } else {
    play.costumes[before.costume].alone.off + play.costumes[after.costume].alone.on
  }

  ready = before.exit.at + change + play.walks[before.exit.side][after.entrance.side]
  ready + owed(play, from, to) <= after.entrance.at
}

// There's a change to help with, and time to get to the dresser, to make it, and to get to the
// entrance, with what's owed left over.
pub spec fn fits_with_help(play: Play, call: Call) -> Bool {
  before = play.appearances.get(call.from) else return false
  after = play.appearances.get(call.to) else return false
  change = play.costumes[before.costume].helped.off + play.costumes[after.costume].helped.on
  before.costume != after.costume
    and (call.side == before.exit.side or call.side == after.entrance.side)
    and before.exit.at + play.walks[before.exit.side][call.side] <= call.start
    and call.start + change == call.end
    and call.end + play.walks[call.side][after.entrance.side] + owed(play, call.from, call.to)
      <= after.entrance.at
}

pub spec fn has_time(play: Play, calls: [Call], from: Int, to: Int) -> Bool {
  fits_alone(play, from, to) or any call in calls {
    call.from == from and call.to == to and fits_with_help(play, call)
  }
}

// Every gap covers the costume change and the backstage walk, and has what it's owed.
pub spec fn covers_every_gap(play: Play, casting: [ActorId], calls: [Call]) -> Bool {
  every to in 0..play.appearances.size {
    every from in 0..to {
      if is_gap(play, casting, from, to) { has_time(play, calls, from, to) }
    }
  }
}

// The dresser can finish one call, walk over, and be there when the next begins.
pub spec fn dresser_arrives(play: Play, call: Call, next: Call) -> Bool {
  call.side < play.sides.size
    and next.side < play.sides.size
    and call.end + play.walks[call.side][next.side] <= next.start
}

// Each call is for a change that really happens, no change has two, and the dresser can get to them
// all.
pub spec fn is_dressers_round(play: Play, casting: [ActorId], calls: [Call]) -> Bool {
  (every call in calls {
    is_gap(play, casting, call.from, call.to) and fits_with_help(play, call)
  })
    and (every j in 0..calls.size {
      every i in 0..j { calls[i].to != calls[j].to }
    })
    and every i in 1..calls.size { dresser_arrives(play, calls[i - 1], calls[i]) }
}
