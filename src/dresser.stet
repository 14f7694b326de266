// Works out where the only dresser has to be, and when.
import ./effort { Effort }
import ./gap { Gap }
import ./plan { Call }
import ./play { AppearanceId, SideId, Walks }
import ./round

// A change that leaves less than this to spare is worth the dresser's time.
const comfortable_seconds = 60

// Gives the dresser's free time to the quick changes that could be managed alone, tightest first.
// `gaps` has to include the gap of each call.
pub fn add_spare_help(walks: Walks, gaps: [Gap], edit calls: List<Call>) {
  gap_before = Map.of(gaps, gap => (gap.to, gap))
  quick = gaps.filter(gap => gap.owed <= gap.spare_alone() < comfortable_seconds)
  for gap in quick.sorted_by(gap => gap.spare_alone()) {
    _ = squeeze_in(walks, gap_before, gap, 0, edit calls)
  }
}

// Moves each call with under a minute to spare to where it leaves the most. The time that this
// frees goes to whichever change is then the tightest, whether or not it has a call yet.
pub fn ease_tight_calls(walks: Walks, gaps: [Gap], edit calls: List<Call>) {
  gap_before = Map.of(gaps, gap => (gap.to, gap))

  // This ends, since each turn gives one tight change more. Every other keeps what it had, or at
  // least a minute, unless it's a looser one that gives way.
  while ease_tightest(walks, gap_before, edit calls) {}
}

// Returns false if no change with under a minute to spare can be given more.
fn ease_tightest(walks: Walks, gap_before: Map<AppearanceId, Gap>, edit calls: List<Call>) -> Bool {
  var positions = Map<AppearanceId, Size>()
  for position, call in calls { positions[call.to] = position }

  var tight = List<(Int, Gap)>()
  for to, gap in gap_before {
    spare = positions.get(to).map(at => gap.spare_after(calls[at])) else gap.spare_alone()
    if spare < comfortable_seconds { tight.push((spare, gap)) }
  }

  tight.sort_by_int(((spare, _)) => spare)
  for (_, gap) in tight {
    is_eased = match positions.get(gap.to) {
      some(position) => move_call(walks, gap, position, edit calls)
      none => squeeze_in(walks, gap_before, gap, count_over_by(walks, calls, gap), edit calls)
    }

    if is_eased { return true }
  }

  false
}

// Returns how many of the calls leave the dresser time to meet the actor's exit. None of those can
// be in the way of this gap's.
fn count_over_by(walks: Walks, calls: [Call], gap: Gap) -> Size {
  calls.partition_point(call => call.end + walks[call.side][gap.exit.side] <= gap.exit.at)
}

// Returns how many of the calls begin by the actor's entrance. This gap's can't follow any other.
fn count_begun_by(calls: [Call], gap: Gap) -> Size {
  calls.partition_point(call => call.start <= gap.entrance.at)
}

// Moves the gap's call, and no other, to where it leaves the most. Returns false if it's there.
fn move_call(walks: Walks, gap: Gap, own_position: Size, edit calls: List<Call>) -> Bool {
  own = calls.remove(own_position)
  var best = own, best_position = own_position
  for position in count_over_by(walks, calls, gap)..=count_begun_by(calls, gap) {
    for side in gap.sides() {
      call = gap.earliest_call(side, round.arrival(walks, calls[..position], side)) else continue
      fits = calls.get(position) is not some(next)
        or round.arrival(walks, [call], next.side) <= next.start
      if fits and gap.spare_after(call) > gap.spare_after(best) {
        (best, best_position) = (call, position)
      }
    }
  }

  calls.insert(best_position, best)
  best != own
}

// Adds a call that gets the actor ready sooner, somewhere after the first `settled` calls. Returns
// false if there's no room.
fn squeeze_in(
  walks: Walks,
  gap_before: Map<AppearanceId, Gap>,
  gap: Gap,
  settled: Size,
  edit calls: List<Call>,
) -> Bool {
  for position in settled..=count_begun_by(calls, gap) {
    for side in gap.sides() {
      call = gap.earliest_call(side, round.arrival(walks, calls[..position], side)) else continue
      if gap.spare_after(call) <= gap.spare_alone() { continue }
      rest = lead_with(walks, gap_before, call, gap.spare_alone(), calls[position..]) else continue
      calls.truncate(position)
      calls.extend(rest)
      return true
    }
  }

  false
}

// Returns `first` and then the `others`, which are put off as far as it takes. Returns none if one
// that's put off would no longer be comfortable, or have what it's owed. A call that's in the way
// is dropped instead, if its actor could manage with more to spare alone than `first`'s.
fn lead_with(
  walks: Walks,
  gap_before: Map<AppearanceId, Gap>,
  first: Call,
  spare_alone: Int,
  others: [Call],
) -> List<Call>? {
  var calls: List<Call> = [first]
  for index, call in others {
    ready = round.arrival(walks, calls, call.side)
    if ready <= call.start { return calls + others[index..] }

    gap = gap_before.get(call.to) else panic("each call is for one of the gaps")
    if gap.need() == :nobody and gap.spare_alone() > spare_alone { continue }
    later = try gap.earliest_call(call.side, ready)
    if gap.spare_after(later) < comfortable_seconds { return none }
    calls.push(later)
  }

  calls
}
