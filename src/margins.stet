// Works out how much of a margin a company can keep. A plan that keeps one margin keeps every
// narrower one too, so ruling out a margin rules out all that are wider.
import ./clock { Seconds }
import ./play { Play }
import ./puzzle { Puzzle }
import ./search { Answer }
import ./timing { Timing }

pub data Widest {
  margin: Seconds,
  is_certain: Bool,  // This is false if the search gave up on a second more.
}

// Returns none if no margin below `too_wide` was found to work. `steps` is the effort for each
// search, and the play's own margin is ignored.
pub fn widest_below(play: Play, too_wide: Seconds, steps: Int) -> Widest? {
  // A margin is only offered if a search with the whole effort found a casting for it, and it's
  // only called the widest if a second more was ruled out.
  claim match result {
    some(widest) => widest.margin < too_wide
      and try_margin(play, widest.margin, steps) == :possible
      and if widest.margin + 1 == too_wide {
        widest.is_certain
      } else {
        try_margin(play, widest.margin + 1, steps)
          == if widest.is_certain { :impossible } else { :unknown }
      }
    none => too_wide == 0 or try_margin(play, 0, steps) != :possible
  }

  var kept = -1, ceiling: Int = too_wide, is_certain = true
  while ceiling - kept > 1 {
    invariant -1 <= kept < ceiling <= too_wide
    invariant kept == -1 or try_margin(play, kept, steps) == :possible
    invariant if ceiling == too_wide {
      is_certain
    } else {
      try_margin(play, ceiling, steps) == if is_certain { :impossible } else { :unknown }
    }

    margin = (kept + ceiling) / 2
    answer = try_margin(play, margin, steps)
    if answer == :possible {
      kept = margin
    } else if answer == :unknown and easy_margin(play, margin, ceiling, steps) is some(wider) {
      kept = wider
    } else {
      (ceiling, is_certain) = (margin, answer == :impossible)
    }
  }

  Widest { margin: try Seconds.of(kept), is_certain }
}

const brief_tries = 60

// A search that gave up says nothing about wider margins, whose castings are often easier to find.
// This looks briefly at those below the ceiling, widest first, for about the effort of one search.
fn easy_margin(play: Play, gave_up: Seconds, ceiling: Seconds, steps: Int) -> Seconds? {
  claim if result is some(found) {
    gave_up < found < ceiling and try_margin(play, found, steps) == :possible
  }

  stride = (ceiling - gave_up).ceil_div(brief_tries)
  var margin = ceiling - 1
  while margin > gave_up {
    invariant margin < ceiling

    is_easy = try_margin(play, margin, steps / brief_tries) == :possible
    if is_easy and try_margin(play, margin, steps) == :possible { return margin }
    margin -= stride
  }

  none
}

fn try_margin(play: Play, margin: Seconds, steps: Int) -> Answer {
  claim any search.answer(searched, given) returned answer {
    answer == result
      and given == steps
      and searched.play == Play { ..play, margin }
      and searched.appearances == play.all_appearances()
  }

  trial = Play { ..play, margin }
  search.answer(Puzzle.whole(trial, Timing(trial)), steps)
}
