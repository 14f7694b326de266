// Searches for a round in which the only dresser gets to every change that needs help.
import bitset { BitSet }
import ./effort { Effort }
import ./gap { Gap }
import ./plan { Call }
import ./play { SideId, Walks }

// Returns a call for each gap, in order of time, or none if no dresser could make them all.
pub fn schedule(walks: Walks, gaps: [Gap], edit effort: Effort) -> List<Call>? {
  var calls = List<Call>()
  for rush in rushes(walks, gaps) {
    var round = Round { walks, gaps: rush.sorted_by(gap => (latest_start(gap), gap.to)) }
    if not round.finish(edit effort) { return none }
    calls.extend(round.calls)
  }

  calls
}

// Splits the gaps at each lull in which the dresser could walk anywhere. What's decided in one rush
// then has no effect on the next.
fn rushes(walks: Walks, gaps: [Gap]) -> List<List<Gap>> {
  claim is_permutation(result.flat_map(rush => rush), gaps)
  claim every row in walks {
    every walk in row { are_apart(result, walk) }
  }

  longest_walk = walks.filter_map(row => row.max()).max() else panic("a stage has a side")
  in_order = gaps.sorted_by(gap => gap.exit.at)
  var groups = List<List<Gap>>(), busy_until = 0
  for at, gap in in_order {
    invariant groups.flat_map(rush => rush) == in_order[..at]
    invariant are_apart(groups, longest_walk)
    invariant every rush in groups {
      every done in rush { done.entrance.at + longest_walk <= busy_until }
    }

    invariant every i in 0..groups.size - 1 {
      every done in groups[i] {
        every k in at..in_order.size { done.entrance.at + longest_walk <= in_order[k].exit.at }
      }
    }

    if gap.exit.at >= busy_until { groups.push([]) }
    groups[groups.size - 1].push(gap)
    busy_until = max(busy_until, gap.entrance.at + longest_walk)
  }

  prove every row in walks {
    every walk in row { walk <= longest_walk }
  }

  groups
}

// Every gap of a rush is over at least `lull` seconds before any gap of a later one begins.
spec fn are_apart(groups: [List<Gap>], lull: Int) -> Bool {
  every j in 0..groups.size {
    every i in 0..j {
      every earlier in groups[i] {
        every later in groups[j] { earlier.entrance.at + lull <= later.exit.at }
      }
    }
  }
}

fn latest_start(gap: Gap) -> Int { gap.due() - gap.change_helped }

// Returns when the dresser can be at a side, after making these calls.
pub fn arrival(walks: Walks, calls: [Call], side: SideId) -> Int {
  last = calls.last() else return 0
  last.end + walks[last.side][side]
}

type Round {
  walks: read Walks,
  gaps: List<Gap>,  // The most urgent comes first.
  served: BitSet = BitSet.new(),
  calls: List<Call> = [],
  // For the gaps served and the dresser's side, the earliest time that has proved too late.
  dead_ends: Map<(List<u64>, SideId), Int> = Map(),
}

// Tries every order and side for the gaps that are left. Serving the most urgent first isn't always
// right, since that actor may still be on stage, or across it.
fn Round.finish(edit self, edit effort: Effort) -> Bool {
  effort.spend(@gaps.size)
  waiting = @served.complement(@gaps.size).list()
  most_urgent = waiting.first() else return true
  for index in waiting {
    gap = @gaps[index]
    deadline = if index == most_urgent { gap.due() } else { latest_start(@gaps[most_urgent]) }
    if gap.exit.at > deadline { continue }
    for side in gap.sides() {
      call = gap.earliest_call(side, arrival(@walks, @calls, side)) else continue
      if call.end <= deadline and @finish_after(index, call, edit effort) { return true }
    }
  }

  false
}

// Most of this is for looking up the dead ends.
const steps_per_call = 200

fn Round.finish_after(edit self, index: Size, call: Call, edit effort: Effort) -> Bool {
  effort.spend(steps_per_call)
  @served.add(index)
  @calls.push(call)
  state = (copy @served.key(), call.side)
  is_hopeless = @dead_ends.get(state) is some(too_late) and too_late <= call.end
  if not is_hopeless {
    if @finish(edit effort) { return true }
    @dead_ends[state] = call.end
  }

  @calls.pop()
  @served.remove(index)
  false
}
