// A casting that's partly made.
import ./effort { Effort }
import ./gap { Gap }
import ./plan { Casting }
import ./play { ActorId, CharacterId }
import ./puzzle { Puzzle }
import ./timing { Pinch }
import ./round

pub type Draft {
  pub readonly puzzle: read Puzzle,
  pub readonly stage_times: List<Int>,  // There's one for each character.
  pub readonly loads: List<Int>,        // This is each actor's stage time so far.
  actor_of: List<ActorId?>,
  // For each character and actor, how many things stand in the way: not being allowed the role, and
  // each rival that the actor already has.
  objections: List<List<Int>>,
  // For each actor, the nearest one before who is allowed just the same roles.
  twins: List<ActorId?>,
}

pub fn Draft.new(puzzle: Puzzle) -> Draft {
  Draft.allowing(puzzle, (role, actor) => puzzle.play.may_cast(role, actor))
}

// Starts a draft as if every actor would play anyone, and no role were fixed.
pub fn Draft.all_willing(puzzle: Puzzle) -> Draft { Draft.allowing(puzzle, (_, _) => true) }

// Starts a draft of a bundled puzzle, in which an actor's bundle may go to anyone who would play
// the same other roles. They're then still twins, whatever they've rehearsed.
pub fn Draft.pooling_bundles(bundled: Puzzle) -> Draft {
  play = bundled.play
  open = bundled.roles.filter(role => not play.fixed.has(role))
  wishes = play.actors.map(actor => open.filter(role => actor.will_play(role)))
  Draft.allowing(bundled, (role, actor) => {
    match play.fixed.get(role) {
      some(named) => wishes[named] == wishes[actor]
      none => play.actors[actor].will_play(role)
    }
  })
}

fn Draft.allowing(puzzle: Puzzle, is_allowed: fn(CharacterId, ActorId) -> Bool) -> Draft {
  from puzzle

  play = puzzle.play
  actors = List.filled_by(play.actors.size, actor => ActorId(actor))
  offers = actors.map(actor => puzzle.roles.filter(role => is_allowed(role, actor)))
  Draft {
    puzzle,
    stage_times: play.stage_times(),
    loads: List.filled(actors.size, 0),
    actor_of: List.filled(play.characters.size, none),
    objections: List.filled_by(play.characters.size, role => {
      actors.map(actor => Int(not is_allowed(role, actor) or puzzle.rivals[role].has(role)))
    }),
    twins: List.filled_by(offers.size, actor => {
      offers[..actor].find_last_where(offer => offer == offers[actor])
    }),
  }
}

pub fn Draft.open_roles(self) -> List<CharacterId> {
  @puzzle.roles.filter(role => @actor_of[role] is none)
}

pub fn Draft.is_free_for(self, role: CharacterId, actor: ActorId) -> Bool {
  @objections[role][actor] == 0
}

pub fn Draft.free_count(self, role: CharacterId) -> Int { @objections[role].count(n => n == 0) }

// Returns about how much work it takes to choose a role and cast it.
pub fn Draft.step_cost(self) -> Size { @puzzle.roles.size * (@loads.size + 4) + 100 }

// Returns the actors worth trying, with the least busy first. Of twins who have no role yet, trying
// one is as good as trying all.
pub fn Draft.candidates(self, role: CharacterId) -> List<ActorId> {
  var actors = List<ActorId>()
  for actor, load in @loads {
    has_idle_twin = load == 0 and @twins[actor] is some(twin) and @loads[twin] == 0
    if @is_free_for(role, actor) and not has_idle_twin { actors.push(actor) }
  }

  actors.sort_by(actor => @loads[actor])
  actors
}

pub fn Draft.cast(edit self, role: CharacterId, actor: ActorId) {
  @actor_of[role] = actor
  @loads[actor] += @stage_times[role]
  for rival in @puzzle.rivals[role].iter() { @objections[rival][actor] += 1 }
}

pub fn Draft.uncast(edit self, role: CharacterId) {
  actor = @actor_of[role].take() else panic("only a role that was cast is taken back")
  @loads[actor] -= @stage_times[role]
  for rival in @puzzle.rivals[role].iter() { @objections[rival][actor] -= 1 }
}

// Returns true if the pinch will arise however the open roles are cast.
fn Draft.is_certain(self, pinch: Pinch) -> Bool {
  actor = @actor_of[pinch.leaving] else return false
  @actor_of[pinch.entering] == actor
    and pinch.bridges.all(bridge => @actor_of[bridge] is some(other) and other != actor)
}

// Returns true if the quick changes can all still be made, now that `role` has been cast.
pub fn Draft.changes_still_fit(self, role: CharacterId, edit effort: Effort) -> Bool {
  pinches = @puzzle.pinches
  effort.spend(pinches.size)
  if not pinches.any(pinch => pinch.involves(role) and @is_certain(pinch)) { return true }

  var gaps = List<Gap>()
  for pinch in pinches {
    if not @is_certain(pinch) { continue }
    if pinch.gap.need() == :more_time { return false }
    gaps.push(pinch.gap)
  }

  round.schedule(@puzzle.play.walks, gaps, edit effort) is not none
}

pub fn Draft.casting(self) -> Casting {
  @actor_of.map(actor => actor else panic("only a finished draft of the whole play is kept"))
}
