// What to do about a play that can't be cast, and why no hire would help if none would.
import ./hiring { Hires }
import ./obstacles { Obstacle }
import ./play { ActorId, AppearanceId, CharacterId, Play }
import ./puzzle { Puzzle }
import ./search
import ./timing { Timing }

pub type Remedy =
  | hire(Hires)
  | recast(unwilling: List<FixedRole>)  // No hire would help, and the cast lines may be why.
  | restage                             // No hire would help, and the timings are to blame.

pub data FixedRole { role: CharacterId, actor: ActorId }

// Chooses between the cast lines and the timings. `play` has to have a hire for every character,
// and still be defeated by the obstacles. `steps` is the effort for each search.
pub fn beyond_hiring(play: Play, timing: Timing, blamed: [Obstacle], steps: Int) -> Remedy {
  unwilling = fixed_to_unwilling(play, blamed.flat_map(obstacle => obstacle))
  may_be_miscast = not unwilling.is_empty()
    or blamed.any(obstacle => has_two_roles_fixed_to_one_actor(play, obstacle))
    or blamed.any(obstacle => may_work_without_cast_lines(play, timing, obstacle, steps))
  if may_be_miscast { :recast(unwilling) } else { :restage }
}

// Returns each one once, in the order that they appear.
fn fixed_roles(play: Play, appearances: [AppearanceId]) -> List<FixedRole> {
  roles = Set.of(appearances.map(id => play.appearances[id].character))
  roles.filter_map(role => FixedRole { role, actor: try play.fixed.get(role) })
}

// The actors are in the order that they're declared.
fn fixed_to_unwilling(play: Play, appearances: [AppearanceId]) -> List<FixedRole> {
  fixed_roles(play, appearances)
    .filter(fixed => not play.actors[fixed.actor].will_play(fixed.role))
    .sorted_by(fixed => fixed.actor)
}

fn has_two_roles_fixed_to_one_actor(play: Play, obstacle: [AppearanceId]) -> Bool {
  actors = fixed_roles(play, obstacle).map(fixed => fixed.actor)
  Set.of(actors).size < actors.size
}

// This takes a search, because an actor for each role isn't always enough: one may have to cross
// the stage as another. A search that gives up doesn't clear the cast lines.
fn may_work_without_cast_lines(
  play: Play,
  timing: Timing,
  obstacle: [AppearanceId],
  steps: Int,
) -> Bool {
  if fixed_roles(play, obstacle).is_empty() { return false }

  unfixed = Play { ..play, fixed: Map() }
  search.answer(Puzzle.part(unfixed, timing, obstacle), steps) != :impossible
}
