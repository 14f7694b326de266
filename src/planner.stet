// Takes a play through each step to its verdict.
import ./balance
import ./clock { Seconds }
import ./dresser
import ./effort { Effort }
import ./gap
import ./hiring
import ./margins { Widest }
import ./obstacles { Obstacle }
import ./plan { Plan }
import ./play { ActorId, Play }
import ./puzzle { Puzzle }
import ./remedies { Remedy }
import ./search
import ./timing { Timing }

pub type Verdict =
  | cast(plan: Plan, is_most_even: Bool, widest: Widest?)
  | impossible(obstacles: List<Obstacle>, remedy: Remedy, narrower: Widest?)

// Fails if `steps` aren't enough to tell whether the play can be cast.
pub fn decide(play: Play, steps: Int) -> Verdict {
  // Nobody is told to hire, and no scene is blamed, unless a search has run to its end in vain.
  claim if succeeds and result is :impossible(_, _, _) {
    any search.solve(searched, _) returned found {
      found is none and searched.play == play and searched.appearances == play.all_appearances()
    }
  }

  // A plan keeps the rules of this very play, with no actor added and no cue moved.
  claim if succeeds and result is :cast(plan, _, _) { plan.play == play }

  // Any margin that's offered comes from searches of this play, with the same effort.
  claim if succeeds and result is :impossible(_, _, narrower) {
    narrower == margins.widest_below(play, play.margin, steps)
  }

  timing = Timing(play)
  puzzle = Puzzle.whole(play, timing)
  var effort = Effort(steps)
  draft = search.solve(puzzle, edit effort) else return diagnose(play, timing, steps)
  balanced = balance.even_out(draft, steps)
  :cast(dress(play, balanced.casting, steps), balanced.is_best, none)
}

const most_margin: Seconds = 60

// Decides with the widest margin that the company can keep, in place of the play's own. A plan only
// has a `widest` if that falls short of `most_margin`.
pub fn decide_with_most_margin(play: Play, steps: Int) -> Verdict {
  claim if succeeds and result is :cast(plan, _, widest) {
    plan.play == Play { ..play, margin: widest?.margin else most_margin }
  }

  claim if succeeds and result is :cast(_, _, some(widest)) {
    widest == margins.widest_below(play, most_margin + 1, steps)
  }

  // A refusal still needs a search that has run to its end, and that's with no margin at all.
  claim if succeeds and result is :impossible(_, _, _) {
    any search.solve(searched, _) returned found {
      found is none
        and searched.play == Play { ..play, margin: 0 }
        and searched.appearances == play.all_appearances()
    }
  }

  bare = Play { ..play, margin: 0 }
  timing = Timing(bare)
  puzzle = Puzzle.whole(bare, timing)
  var effort = Effort(steps)
  if search.solve(puzzle, edit effort) is none { return diagnose(bare, timing, steps) }

  widest = margins.widest_below(play, most_margin + 1, steps) else panic("0:00 has just worked")
  :cast(plan, is_most_even, _) = decide(Play { ..play, margin: widest.margin }, steps)
    else panic("the same search has just found a casting")
  :cast(plan, is_most_even, if widest.margin < most_margin { widest } else { none })
}

fn diagnose(play: Play, timing: Timing, steps: Int) -> Verdict {
  share = steps / 20  // Explaining takes many searches, so each gets less.
  narrower = margins.widest_below(play, play.margin, steps)

  // Each number of hires gets the effort that a run with that many would.
  if hiring.fewest(play, timing, steps) is some(hires) {
    return :impossible(obstacles.find(play, timing, share), :hire(hires), narrower)
  }

  // Hiring can't help, so the scenes to show are those that would defeat any company.
  largest = hiring.with_hires(play, play.characters.size)
  blamed = obstacles.find(largest, timing, share)
  :impossible(blamed, remedies.beyond_hiring(largest, timing, blamed, steps), narrower)
}

fn dress(play: Play, casting: [ActorId], steps: Int) -> Plan {
  claim if succeeds { result.play == play }

  var effort = Effort(steps)
  calls = dresser.calls_for(play.walks, gap.of_casting(play, casting), edit effort)
    else panic("the search only keeps a casting that the dresser can serve")
  Plan.checked(play, casting, calls) else panic("the search proposed a plan that breaks a rule")
}
