// A plan for the evening. Searches only propose one, and the check here decides.
import ./clock { Seconds }
import ./play { ActorId, AppearanceId, Play, SideId }
import ./rules

// The actor of each character.
pub type Casting = List<ActorId>

// The dresser helps with the change between two appearances.
pub data Call { from: AppearanceId, to: AppearanceId, side: SideId, start: Seconds, end: Seconds }

pub type Plan {
  pub readonly play: Play,
  pub readonly casting: Casting,
  pub readonly calls: List<Call>,
}
  claim rules.is_fully_cast(@play, @casting)
  claim rules.covers_every_gap(@play, @casting, @calls)
  claim rules.is_dressers_round(@play, @casting, @calls)
  // Nobody goes on in a role that another has rehearsed.
  claim every appearance in @play.appearances {
    if @play.fixed.get(appearance.character) is some(named) {
      @casting[appearance.character] == named
    }
  }
  // No cast line puts an actor in a role against their wishes.
  claim every role, named in @play.fixed { @play.actors[named].will_play(role) }
  // Nobody is on stage as two people at once.
  claim every i, first in @play.appearances {
    every j, second in @play.appearances {
      if i != j and rules.overlap(first, second) {
        @casting[first.character] != @casting[second.character]
      }
    }
  }
  // The dresser never has two people at once.
  claim every j in 0..@calls.size {
    every i in 0..j { @calls[i].end <= @calls[j].start }
  }
  // An actor is never due with the dresser while they're on stage, in any of their roles.
  claim every call in @calls {
    every appearance in @play.appearances {
      if @casting[appearance.character] == @casting[@play.appearances[call.to].character] {
        appearance.exit.at <= call.start or call.end <= appearance.entrance.at
      }
    }
  }
  // Whoever comes back as someone else has the whole margin off stage.
  claim every to, after in @play.appearances {
    every from, before in @play.appearances {
      if rules.is_gap(@play, @casting, from, to) and before.character != after.character {
        before.exit.at + @play.margin <= after.entrance.at
      }
    }
  }
  // Nobody loses any of the margin by waiting for the dresser.
  claim every call in @calls {
    before = @play.appearances[call.from]
    after = @play.appearances[call.to]
    call.end + @play.walks[call.side][after.entrance.side] + @play.margin <= after.entrance.at
      or call.start == before.exit.at + @play.walks[before.exit.side][call.side]
  }

// Returns none if the proposal breaks a rule.
pub fn Plan.checked(play: Play, casting: [ActorId], calls: [Call]) -> Plan? {
  claim (result is not none)
    == (rules.is_fully_cast(play, casting)
      and rules.covers_every_gap(play, casting, calls)
      and rules.is_dressers_round(play, casting, calls))
  claim if result is some(plan) {
    plan.play == play and plan.casting == casting and plan.calls == calls
  }

  if not has_allowed_actors(play, casting) { return none }
  if not has_time_for_gaps(play, casting, calls) { return none }
  if not can_answer_calls(play, casting, calls) { return none }

  prove every to in 0..play.appearances.size {
    every from in 0..to {
      if rules.share_actor(play, casting, from, to) {
        play.appearances[from].exit.at <= play.appearances[to].entrance.at
      }
    }
  } by {
    exits_before_entering(play, casting, calls, from, to)
  }

  Plan { play, casting, calls }
}

// Returns the last appearance before `to` by the same actor.
pub fn previous(play: Play, casting: [ActorId], to: AppearanceId) -> AppearanceId? {
  require casting.size == play.characters.size, to < play.appearances.size
  claim match result {
    some(from) => rules.is_gap(play, casting, from, to)
    none => every from in 0..to { not rules.share_actor(play, casting, from, to) }
  }

  actor = casting[play.appearances[to].character]
  play.appearances[..to].find_last_where(earlier => casting[earlier.character] == actor)
}

fn has_allowed_actors(play: Play, casting: [ActorId]) -> Bool {
  claim result == rules.is_fully_cast(play, casting)

  for character, actor in casting {
    if actor >= play.actors.size or not play.may_cast(character, actor) { return false }
  }

  casting.size == play.characters.size
}

// Returns how much has to be left of a gap. No casting can widen a character's own return, so
// that's only owed what it could have at best.
pub fn owed(play: Play, from: AppearanceId, to: AppearanceId) -> Seconds {
  claim result == rules.owed(play, from, to)

  before = play.appearances[from]
  after = play.appearances[to]
  if before.character != after.character { return play.margin }

  var best = after.entrance.at - before.exit.at - play.walks[before.exit.side][after.entrance.side]
  if before.costume != after.costume {
    best -= play.costumes[before.costume].helped.off + play.costumes[after.costume].helped.on
  }

  best.clamp(0, play.margin)
}

fn manages_alone(play: Play, from: AppearanceId, to: AppearanceId) -> Bool {
  claim result == rules.fits_alone(play, from, to)

  before = play.appearances[from]
  after = play.appearances[to]
  var needed: Int = play.walks[before.exit.side][after.entrance.side]
  if before.costume != after.costume {
    needed += play.costumes[before.costume].alone.off + play.costumes[after.costume].alone.on
  }

  needed + owed(play, from, to) <= after.entrance.at - before.exit.at
}

fn manages_with_help(play: Play, call: Call) -> Bool {
  claim result == rules.fits_with_help(play, call)

  before = play.appearances.get(call.from) else return false
  after = play.appearances.get(call.to) else return false
  if before.costume == after.costume { return false }
  if call.side != before.exit.side and call.side != after.entrance.side { return false }

  needed = play.costumes[before.costume].helped.off + play.costumes[after.costume].helped.on
  call.end - call.start == needed
    and call.start - before.exit.at >= play.walks[before.exit.side][call.side]
    and after.entrance.at - call.end - play.walks[call.side][after.entrance.side]
      >= owed(play, call.from, call.to)
}

fn has_time_for_gaps(play: Play, casting: [ActorId], calls: [Call]) -> Bool {
  require casting.size == play.characters.size
  claim result == rules.covers_every_gap(play, casting, calls)

  for to in 0..play.appearances.size {
    from = previous(play, casting, to) else continue
    if manages_alone(play, from, to) { continue }
    if not calls.any(
      call => call.from == from and call.to == to and manages_with_help(play, call)
    ) {
      return false
    }
  }

  true
}

fn can_answer_calls(play: Play, casting: [ActorId], calls: [Call]) -> Bool {
  require casting.size == play.characters.size
  claim result == rules.is_dressers_round(play, casting, calls)

  for i, call in calls {
    if not manages_with_help(play, call) { return false }
    if previous(play, casting, call.to) != call.from { return false }
    if calls[..i].any(earlier => earlier.to == call.to) { return false }
  }

  for i in 1..calls.size {
    walk = play.walks[calls[i - 1].side][calls[i].side]
    if calls[i].start - calls[i - 1].end < walk { return false }
  }

  true
}

// The check only compares neighbors. This extends that to every pair.
proof fn exits_before_entering(play: Play, casting: [ActorId], calls: [Call], from: Int, to: Int) {
  require rules.covers_every_gap(play, casting, calls)
  claim if rules.share_actor(play, casting, from, to) {
    play.appearances[from].exit.at <= play.appearances[to].entrance.at
  }

  decreases to

  if not rules.share_actor(play, casting, from, to) { return }
  actor = casting[play.appearances[to].character]
  if play.appearances[..to].find_last_where(each => casting[each.character] == actor)
      is some(last) {
    exits_before_entering(play, casting, calls, from, last)
  }
}

// This is why ruling out one margin rules out all that are wider.
pub proof fn keeps_narrower_margin(play: Play, casting: [ActorId], calls: [Call], margin: Seconds) {
  require margin <= play.margin
  require rules.covers_every_gap(play, casting, calls)
  require rules.is_dressers_round(play, casting, calls)
  claim rules.covers_every_gap(Play { ..play, margin }, casting, calls)
  claim rules.is_dressers_round(Play { ..play, margin }, casting, calls)
}
