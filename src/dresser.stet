// Works out where the only dresser has to be, and when.
import bitset { BitSet }
import ./effort { Effort }
import ./gap { Gap }
import ./plan { Call }
import ./play { AppearanceId, SideId, Walks }

// Returns a call for each gap, in order of time, or none if no dresser could make them all.
pub fn schedule(walks: Walks, gaps: [Gap], edit effort: Effort) -> List<Call>? {
  var calls = List<Call>()
  for rush in rushes(walks, gaps) {
    var round = Round { walks, gaps: rush.sorted_by(gap => (latest_start(gap), gap.to)) }
    if not round.finish(edit effort) { return none }
    calls.extend(round.calls)
  }

  calls
}

// Splits the gaps at each lull in which the dresser could walk anywhere. What's decided in one rush
// then has no effect on the next.
fn rushes(walks: Walks, gaps: [Gap]) -> List<List<Gap>> {
  claim is_permutation(result.flat_map(rush => rush), gaps)
  claim every row in walks {
    every walk in row { are_apart(result, walk) }
  }

  longest_walk = walks.filter_map(row => row.max()).max() else panic("a stage has a side")
  in_order = gaps.sorted_by(gap => gap.exit.at)
  var groups = List<List<Gap>>(), busy_until = 0
  for at, gap in in_order {
    invariant groups.flat_map(rush => rush) == in_order[..at]
    invariant are_apart(groups, longest_walk)
    invariant every rush in groups {
      every done in rush { done.entrance.at + longest_walk <= busy_until }
    }

    invariant every i in 0..groups.size - 1 {
      every done in groups[i] {
        every k in at..in_order.size { done.entrance.at + longest_walk <= in_order[k].exit.at }
      }
    }

    if gap.exit.at >= busy_until { groups.push([]) }
    groups[groups.size - 1].push(gap)
    busy_until = max(busy_until, gap.entrance.at + longest_walk)
  }

  prove every row in walks {
    every walk in row { walk <= longest_walk }
  }

  groups
}

// Every gap of a rush is over at least `lull` seconds before any gap of a later one begins.
spec fn are_apart(groups: [List<Gap>], lull: Int) -> Bool {
  every j in 0..groups.size {
    every i in 0..j {
      every earlier in groups[i] {
        every later in groups[j] { earlier.entrance.at + lull <= later.exit.at }
      }
    }
  }
}

fn latest_start(gap: Gap) -> Int { gap.due() - gap.change_helped }

// Returns when the dresser can be at a side, after making these calls.
fn arrival(walks: Walks, calls: [Call], side: SideId) -> Int {
  last = calls.last() else return 0
  last.end + walks[last.side][side]
}

type Round {
  walks: read Walks,
  gaps: List<Gap>,  // The most urgent comes first.
  served: BitSet = BitSet.new(),
  calls: List<Call> = [],
  // For the gaps served and the dresser's side, the earliest time that has proved too late.
  dead_ends: Map<(List<u64>, SideId), Int> = Map(),
}

// Tries every order and side for the gaps that are left. Serving the most urgent first isn't always
// right, since that actor may still be on stage, or across it.
fn Round.finish(edit self, edit effort: Effort) -> Bool {
  effort.spend(@gaps.size)
  waiting = @served.complement(@gaps.size).list()
  most_urgent = waiting.first() else return true
  for index in waiting {
    gap = @gaps[index]
    deadline = if index == most_urgent { gap.due() } else { latest_start(@gaps[most_urgent]) }
    if gap.exit.at > deadline { continue }
    for side in gap.sides() {
      call = gap.earliest_call(side, arrival(@walks, @calls, side)) else continue
      if call.end <= deadline and @finish_after(index, call, edit effort) { return true }
    }
  }

  false
}

// Most of this is for looking up the dead ends.
const steps_per_call = 200

fn Round.finish_after(edit self, index: Size, call: Call, edit effort: Effort) -> Bool {
  effort.spend(steps_per_call)
  @served.add(index)
  @calls.push(call)
  state = (copy @served.key(), call.side)
  is_hopeless = @dead_ends.get(state) is some(too_late) and too_late <= call.end
  if not is_hopeless {
    if @finish(edit effort) { return true }
    @dead_ends[state] = call.end
  }

  @calls.pop()
  @served.remove(index)
  false
}

// A change that leaves less than this to spare is worth the dresser's time.
const comfortable_seconds = 60

// Gives the dresser's free time to the quick changes that could be managed alone, tightest first.
// `gaps` has to include the gap of each call.
pub fn add_spare_help(walks: Walks, gaps: [Gap], edit calls: List<Call>) {
  gap_before = Map.of(gaps, gap => (gap.to, gap))
  quick = gaps.filter(gap => gap.owed <= gap.spare_alone() < comfortable_seconds)
  for gap in quick.sorted_by(gap => gap.spare_alone()) {
    _ = squeeze_in(walks, gap_before, gap, 0, edit calls)
  }
}

// Moves each call with under a minute to spare to where it leaves the most. The time that this
// frees goes to whichever change is then the tightest, whether or not it has a call yet.
pub fn ease_tight_calls(walks: Walks, gaps: [Gap], edit calls: List<Call>) {
  gap_before = Map.of(gaps, gap => (gap.to, gap))

  // This ends, since each turn gives one tight change more. Every other keeps what it had, or at
  // least a minute, unless it's a looser one that gives way.
  while ease_tightest(walks, gap_before, edit calls) {}
}

// Returns false if no change with under a minute to spare can be given more.
fn ease_tightest(walks: Walks, gap_before: Map<AppearanceId, Gap>, edit calls: List<Call>) -> Bool {
  var positions = Map<AppearanceId, Size>()
  for position, call in calls { positions[call.to] = position }

  var tight = List<(Int, Gap)>()
  for to, gap in gap_before {
    spare = positions.get(to).map(at => gap.spare_after(calls[at])) else gap.spare_alone()
    if spare < comfortable_seconds { tight.push((spare, gap)) }
  }

  tight.sort_by_int(((spare, _)) => spare)
  for (_, gap) in tight {
    is_eased = match positions.get(gap.to) {
      some(position) => move_call(walks, gap, position, edit calls)
      none => squeeze_in(walks, gap_before, gap, count_over_by(walks, calls, gap), edit calls)
    }

    if is_eased { return true }
  }

  false
}

// Returns how many of the calls leave the dresser time to meet the actor's exit. None of those can
// be in the way of this gap's.
fn count_over_by(walks: Walks, calls: [Call], gap: Gap) -> Size {
  calls.partition_point(call => call.end + walks[call.side][gap.exit.side] <= gap.exit.at)
}

// Returns how many of the calls begin by the actor's entrance. This gap's can't follow any other.
fn count_begun_by(calls: [Call], gap: Gap) -> Size {
  calls.partition_point(call => call.start <= gap.entrance.at)
}

// Moves the gap's call, and no other, to where it leaves the most. Returns false if it's there.
fn move_call(walks: Walks, gap: Gap, own_position: Size, edit calls: List<Call>) -> Bool {
  own = calls.remove(own_position)
  var best = own, best_position = own_position
  for position in count_over_by(walks, calls, gap)..=count_begun_by(calls, gap) {
    for side in gap.sides() {
      call = gap.earliest_call(side, arrival(walks, calls[..position], side)) else continue
      fits =
        calls.get(position) is not some(next) or arrival(walks, [call], next.side) <= next.start
      if fits and gap.spare_after(call) > gap.spare_after(best) {
        (best, best_position) = (call, position)
      }
    }
  }

  calls.insert(best_position, best)
  best != own
}

// Adds a call that gets the actor ready sooner, somewhere after the first `settled` calls. Returns
// false if there's no room.
fn squeeze_in(
  walks: Walks,
  gap_before: Map<AppearanceId, Gap>,
  gap: Gap,
  settled: Size,
  edit calls: List<Call>,
) -> Bool {
  for position in settled..=count_begun_by(calls, gap) {
    for side in gap.sides() {
      call = gap.earliest_call(side, arrival(walks, calls[..position], side)) else continue
      if gap.spare_after(call) <= gap.spare_alone() { continue }
      rest = lead_with(walks, gap_before, call, gap.spare_alone(), calls[position..]) else continue
      calls.truncate(position)
      calls.extend(rest)
      return true
    }
  }

  false
}

// Returns `first` and then the `others`, which are put off as far as it takes. Returns none if one
// that's put off would no longer be comfortable, or have what it's owed. A call that's in the way
// is dropped instead, if its actor could manage with more to spare alone than `first`'s.
fn lead_with(
  walks: Walks,
  gap_before: Map<AppearanceId, Gap>,
  first: Call,
  spare_alone: Int,
  others: [Call],
) -> List<Call>? {
  var calls: List<Call> = [first]
  for index, call in others {
    ready = arrival(walks, calls, call.side)
    if ready <= call.start { return calls + others[index..] }

    gap = gap_before.get(call.to) else panic("each call is for one of the gaps")
    if gap.need() == :nobody and gap.spare_alone() > spare_alone { continue }
    later = try gap.earliest_call(call.side, ready)
    if gap.spare_after(later) < comfortable_seconds { return none }
    calls.push(later)
  }

  calls
}
