// Finds some casting that works, or shows that there's none.
import ./crowd
import ./draft { Draft }
import ./effort { Effort }
import ./puzzle { Puzzle }

// Returns a finished draft. It only returns none once every casting has been ruled out, and fails
// if the effort runs out first.
pub fn solve(puzzle: Puzzle, edit effort: Effort) -> Draft? {
  from puzzle

  if crowd.outnumbers_actors(puzzle) { return none }
  var search = Search(Draft(puzzle))

  // Ruling a play out is far quicker if the actors are alike, since it doesn't matter then which of
  // them gets which track. Their wishes set them apart, and so do cast lines, even those that are
  // far from the trouble.
  var relaxations: List<Relaxation> = [Relaxation(Draft.all_willing(puzzle), :shared)]
  bundled = puzzle.bundled()
  if bundled is some(bundles) {
    relaxations.push(Relaxation(Draft.pooling_bundles(bundles), :own(Effort(effort.steps_left))))
  }

  // Each new start casts the troublesome roles sooner. Otherwise a knot in the last act would be
  // met again for each way to cast the first.
  var patience = 20
  loop {
    match search.start(patience, edit effort) {
      :solved => return search.draft
      :impossible => return none
      :start_again => patience *= 2
    }

    for edit relaxation in relaxations {
      if relaxation.rules_out(patience, edit effort) { return none }
    }
  }
}

pub type Answer = possible | impossible | unknown

pub fn answer(puzzle: Puzzle, steps: Int) -> Answer {
  // Running out of effort is never taken for an answer.
  claim if result == :impossible { solve returned none }
  claim if result == :possible { solve returned some(_) }

  var effort = Effort(steps)
  draft = solve(puzzle, edit effort) catch _ { return :unknown }
  if draft is none { :impossible } else { :possible }
}

type Search {
  draft: Draft,
  trouble: List<Int>,  // This grows each time that a character is found to have no actor.
  dead_ends_left: Int = 0,
}

type Outcome = solved | impossible | start_again

fn Search.new(take draft: Draft) -> Search {
  Search { trouble: List.filled(draft.puzzle.play.characters.size, 1), draft }
}

fn Search.start(edit self, dead_ends: Int, edit effort: Effort) -> Outcome {
  @dead_ends_left = dead_ends
  @descend(edit effort)
}

// Leaves the draft as it was, unless it's solved.
fn Search.descend(edit self, edit effort: Effort) -> Outcome {
  effort.spend(@draft.step_cost())
  open = @draft.open_roles()
  role = open.min_by(each => F64(@draft.free_count(each)) / F64(@trouble[each])) else return :solved
  for actor in @draft.candidates(role) {
    @draft.cast(role, actor)
    fits = @draft.changes_still_fit(role, edit effort)
    outcome: Outcome = if fits { @descend(edit effort) } else { :impossible }
    if outcome == :solved { return :solved }
    @draft.uncast(role)
    if outcome == :start_again { return :start_again }
  }

  @trouble[role] += 1
  @dead_ends_left -= 1
  if @dead_ends_left > 0 { :impossible } else { :start_again }
}

// A search with looser rules than the play's. It can only rule the play out, since a casting that
// it finds may break the real ones.
type Relaxation { search: Search, budget: Budget, is_over: Bool = false }

type Budget =
  | shared       // It spends the main search's effort, and they give up together.
  | own(Effort)  // It gives up alone, so it never costs the others an answer.

fn Relaxation.new(take draft: Draft, budget: Budget) -> Relaxation {
  Relaxation { search: Search(draft), budget }
}

// Makes one more start, unless an earlier one found a casting or used up the budget.
fn Relaxation.rules_out(edit self, dead_ends: Int, edit shared_effort: Effort) -> Bool {
  if @is_over { return false }

  outcome: Outcome? = match edit @budget {
    :shared => @search.start(dead_ends, edit shared_effort)
    :own(effort) => @search.start(dead_ends, edit effort) catch _ { none }
  }

  @is_over = outcome != :start_again
  outcome == :impossible
}
