// Works out how many more actors a play needs.
import unicode
import ./play { Actor, Play }
import ./puzzle { Puzzle }
import ./search { Answer }
import ./timing { Timing }

pub type Hires =
  | exactly(Size)  // This many are enough, and no fewer are.
  | at_most(Size)  // This many are enough, but the search gave up on one fewer.
  | unknown        // The search gave up, even with a hire for every character.

// Returns the play with more actors, who will play anyone.
pub fn with_hires(play: Play, count: Size) -> Play {
  claim result == Play { ..play, actors: result.actors }
  claim result.actors.size == play.actors.size + count and play.actors.is_prefix_of(result.actors)
  claim every hire in result.actors[play.actors.size..] { hire.willing == :anyone_but([]) }

  taken = Set.of(play.actors.map(actor => unicode.name_key(actor.name)))
  var actors = copy play.actors, number = 0
  while actors.size < play.actors.size + count {
    number += 1
    name = "Hire {number}"
    if not taken.has(unicode.name_key(name)) {
      actors.push(Actor { name, willing: :anyone_but([]) })
    }
  }

  Play { ..play, actors }
}

// Returns none if no number of actors is enough. The play has to be one that its company can't
// cast. `steps` is the effort for each search.
pub fn fewest(play: Play, timing: Timing, steps: Int) -> Hires? {
  // A number is only promised if one fewer was ruled out, and never because a search gave up.
  claim match result {
    some(:exactly(count)) => try_hiring(play, timing, count, steps) == :possible
      and (count <= 1 or try_hiring(play, timing, count - 1, steps) == :impossible)
    some(:at_most(count)) => try_hiring(play, timing, count, steps) == :possible
      and count > 1
      and try_hiring(play, timing, count - 1, steps) == :unknown
    some(:unknown) => try_hiring(play, timing, play.characters.size, steps) == :unknown
    none => try_hiring(play, timing, play.characters.size, steps) == :impossible
  }

  // No smaller number is passed over. Each was searched in vain, or a larger one was ruled out.
  claim if result is some(:at_most(count)) {
    every fewer in 1..count {
      try_hiring(play, timing, fewer, steps) != :possible
        or any more in fewer + 1..count { try_hiring(play, timing, more, steps) == :impossible }
    }
  }

  var enough = play.characters.size
  match try_hiring(play, timing, enough, steps) {
    :possible => {}
    :impossible => return none
    :unknown => return :unknown
  }

  var too_few = 0
  while enough - too_few > 1 {
    invariant try_hiring(play, timing, enough, steps) == :possible
    invariant too_few == 0
      or 0 < too_few < enough and try_hiring(play, timing, too_few, steps) == :impossible

    count = (too_few + enough) / 2
    match try_hiring(play, timing, count, steps) {
      :possible => enough = count
      :impossible => too_few = count
      :unknown => break
    }
  }

  // A search that gave up says nothing about fewer hires, so any that are left are tried in turn.
  for count in too_few + 1..enough {
    invariant 0 <= too_few < count
    invariant too_few == 0 or try_hiring(play, timing, too_few, steps) == :impossible
    invariant every tried in too_few + 1..count {
      try_hiring(play, timing, tried, steps) == :unknown
    }

    match try_hiring(play, timing, count, steps) {
      :possible => return hire_between(too_few, count)
      :impossible => too_few = count
      :unknown => {}
    }
  }

  hire_between(too_few, enough)
}

fn hire_between(too_few: Size, enough: Size) -> Hires {
  if enough - too_few > 1 { :at_most(enough) } else { :exactly(enough) }
}

fn try_hiring(play: Play, timing: Timing, count: Size, steps: Int) -> Answer {
  larger = with_hires(play, count)
  search.answer(Puzzle.whole(larger, timing), steps)
}
