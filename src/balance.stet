// Evens out stage time. The total is fixed, so the most even casting is the one with the least sum
// of squares, which is called its cost here.
import random { Rng }
import ./clock
import ./draft { Draft }
import ./effort { Effort }
import ./plan { Casting }
import ./play { CharacterId }

pub data Balanced {
  casting: Casting,
  is_best: Bool,  // Every casting that could be more even was ruled out.
}

// Improves on a finished draft of the whole play.
pub fn even_out(finished: Draft, steps: Int) -> Balanced {
  var grain = 0
  for time in finished.stage_times { grain = grain.gcd(time) }

  cost = finished.loads.sum(load => load * load)
  var best = Best { casting: finished.casting(), cost, grain }
  var rng = random.new(0)
  blank = Draft(finished.puzzle)

  // Small trades find a good casting quickly, which then cuts the full search short.
  for share in rounds(steps) {
    best.trade_roles(blank, share, edit rng)
    var effort = Effort(share)
    if best.redeal(blank, blank.puzzle.roles, edit effort) {
      return Balanced { casting: best.casting, is_best: true }
    }
  }

  Balanced { casting: best.casting, is_best: false }
}

const brief_steps = 1_000_000

// Returns each round's effort. The first is always brief, so that an easy play is answered at once.
fn rounds(steps: Int) -> List<Int> {
  var shares: List<Int> = [steps / 2048, steps / 128, steps / 16, steps / 2]
  while shares[0] > brief_steps { shares.insert(0, shares[0] / 16) }
  shares
}

type Best {
  casting: Casting,
  cost: Int,
  grain: Int,  // Every stage time is a multiple of this, as when a play is timed to 10 seconds.
}

const roles_per_trade = 12
const choices_per_trade = 300

// Keeps dealing some roles of a few actors afresh.
fn Best.trade_roles(edit self, blank: Draft, steps: Int, edit rng: Rng) {
  roles = blank.puzzle.roles
  actors = List.filled_by(blank.loads.size, actor => actor)
  var steps_left = steps
  while steps_left > 0 {
    traders = rng.sample(actors, 2 + rng.below(actors.size))
    traded = rng.sample(roles.filter(role => traders.has(@casting[role])), roles_per_trade)
    allowance = min(steps_left, choices_per_trade * blank.step_cost())
    var effort = Effort(allowance)
    _ = @redeal(blank, traded, edit effort)
    steps_left -= blank.step_cost() + allowance - effort.steps_left
  }
}

// Looks for a better way to cast `roles`, with the others left as they are. Returns false if the
// effort ran out before it had tried every way.
fn Best.redeal(edit self, blank: Draft, roles: [CharacterId], edit effort: Effort) -> Bool {
  var draft = copy blank
  for role, actor in @casting {
    if not roles.has(role) { draft.cast(role, actor) }
  }

  @descend(edit draft, edit effort) catch _ { return false }
  true
}

fn Best.descend(edit self, edit draft: Draft, edit effort: Effort) {
  effort.spend(draft.step_cost())
  open = draft.open_roles()
  cost = least_cost(draft, open, @grain)
  if cost >= @cost { return }

  // Roles that leave no choice go first, and then the longest.
  role = open.min_by(each => (min(draft.free_count(each), 2), -draft.stage_times[each])) else {
    @casting = draft.casting()
    @cost = cost
    return
  }

  for actor in draft.candidates(role) {
    draft.cast(role, actor)
    if draft.changes_still_fit(role, edit effort) { @descend(edit draft, edit effort) }
    draft.uncast(role)
  }
}

// Returns the cost if the open roles could be split into grains, and poured like sand into the
// emptiest evenings. No real casting does better, and for a finished draft it's exact.
fn least_cost(draft: Draft, open: [CharacterId], grain: Int) -> Int {
  times = draft.stage_times
  total = draft.loads.sum() + open.sum(role => times[role])
  ranges = List.filled_by(draft.loads.size, actor => {
    room = open.sum(role => if draft.is_free_for(role, actor) { times[role] } else { 0 })
    (draft.loads[actor], draft.loads[actor] + room)
  })

  var grains = 0, too_many = min(total, clock.max_seconds) / grain + 1
  while too_many - grains > 1 {
    middle = (grains + too_many) / 2
    needed = ranges.sum(((low, high)) => (middle * grain).clamp(low, high))
    if needed <= total { grains = middle } else { too_many = middle }
  }

  // Each grain that's left over lifts one actor from `level` to `level + grain`.
  level = grains * grain
  loads = ranges.map(((low, high)) => level.clamp(low, high))
  loads.sum(load => load * load) + (total - loads.sum()) * (2 * level + grain)
}
