// Works out where the only dresser has to be, and when.
import ./effort { Effort }
import ./gap { Gap }
import ./plan { Call }
import ./play { AppearanceId, Walks }
import ./round { arrival }

// A change that leaves less than this to spare is worth the dresser's time.
const comfortable_seconds = 60

// Returns the dresser's calls in order of time, or none if no round serves every gap that needs
// one. The time that the round leaves free goes to the tightest changes.
pub fn calls_for(walks: Walks, gaps: [Gap], edit effort: Effort) -> List<Call>? {
  needed = try round.schedule(walks, gaps.filter(gap => gap.need() == :dresser), edit effort)
  var diary = Diary(walks, gaps, needed)

  // Adding help is one sweep, which never brings a call forward. Easing does, so it has to look at
  // the whole evening again each time that it frees some time. It could add the help too, but with
  // such a look for every call, and it would come to other plans. It goes last, so that no tight
  // call is left with somewhere better to go.
  diary.add_spare_help()
  diary.ease_tight_calls()
  diary.calls
}

type Diary {
  walks: read Walks,
  gap_before: Map<AppearanceId, Gap>,  // This has to include the gap of each call.
  calls: List<Call>,
}

fn Diary.new(walks: Walks, gaps: [Gap], take calls: List<Call>) -> Diary {
  from walks

  Diary { walks, gap_before: Map.of(gaps, gap => (gap.to, gap)), calls }
}

// Offers a call to each quick change that could be managed alone, tightest first. In that order,
// no looser change has any help yet to give up.
fn Diary.add_spare_help(edit self) {
  quick = @gap_before.values().filter(gap => gap.owed <= gap.spare_alone() < comfortable_seconds)
  for gap in quick.sorted_by(gap => gap.spare_alone()) {
    _ = @squeeze_in(gap, @all_slots(gap), may_lose_help: _ => false)
  }
}

// Moves each call with under a minute to spare to where it leaves the most. The time that this
// frees goes to whichever change is then the tightest, whether or not it has a call yet.
fn Diary.ease_tight_calls(edit self) {
  // This ends, since each turn gives one tight change more. Every other keeps what it had, or at
  // least a minute, unless it's a looser one that gives way.
  while @ease_tightest() {}
}

// Returns false if no change with under a minute to spare can be given more.
fn Diary.ease_tightest(edit self) -> Bool {
  var positions = Map<AppearanceId, Size>()
  for position, call in @calls { positions[call.to] = position }

  var tight = List<(Int, Gap)>()
  for to, gap in @gap_before {
    spare = positions.get(to).map(at => gap.spare_after(@calls[at])) else gap.spare_alone()
    if spare < comfortable_seconds { tight.push((spare, gap)) }
  }

  tight.sort_by_int(((spare, _)) => spare)
  for (_, gap) in tight {
    is_eased = match positions.get(gap.to) {
      some(position) => @move_call(gap, position)
      none => @squeeze_in(gap, @nearby_slots(gap), may_lose_help: other => gives_way(other, gap))
    }

    if is_eased { return true }
  }

  false
}

// Help gives way to a tighter change, if its actor could manage alone.
fn gives_way(helped: Gap, newcomer: Gap) -> Bool {
  helped.need() == :nobody and helped.spare_alone() > newcomer.spare_alone()
}

// A position among the calls, and the earliest call that a gap could have there. It follows the
// calls before it, but may run into those after.
type Slot { position: Size, call: Call }

// Includes the slots ahead of calls that aren't in the gap's way. Taking one puts those calls off
// too, so this and `nearby_slots` lead to different plans.
fn Diary.all_slots(self, gap: Gap) -> List<Slot> { @slots_from(0, gap) }

// Skips the slots ahead of any call that ends in time for the dresser to meet the actor's exit.
fn Diary.nearby_slots(self, gap: Gap) -> List<Slot> {
  over = @calls.partition_point(call => arrival(@walks, [call], gap.exit.side) <= gap.exit.at)
  @slots_from(over, gap)
}

fn Diary.slots_from(self, first: Size, gap: Gap) -> List<Slot> {
  // The gap's call can't follow one that begins after the actor's entrance.
  last = @calls.partition_point(call => call.start <= gap.entrance.at)
  sides = gap.sides()
  var slots = List<Slot>()
  for position in first..=last {
    for side in sides {
      call = gap.earliest_call(side, arrival(@walks, @calls[..position], side)) else continue
      slots.push(Slot { position, call })
    }
  }

  slots
}

// Returns true if taking the slot would disturb no other call.
fn Diary.is_free(self, slot: Slot) -> Bool {
  next = @calls.get(slot.position) else return true
  arrival(@walks, [slot.call], next.side) <= next.start
}

// Moves the gap's call, and no other, to where it leaves the most. Returns false if it's there.
fn Diary.move_call(edit self, gap: Gap, position: Size) -> Bool {
  own = Slot { position, call: @calls.remove(position) }
  var best = own
  for slot in @nearby_slots(gap) {
    if @is_free(slot) and gap.spare_after(slot.call) > gap.spare_after(best.call) { best = slot }
  }

  @calls.insert(best.position, best.call)
  best != own
}

// Takes the first of the slots that gets the actor ready sooner, and for which room can be made.
// Returns false if there's none.
fn Diary.squeeze_in(edit self, gap: Gap, slots: [Slot], may_lose_help: fn(Gap) -> Bool) -> Bool {
  for slot in slots {
    if gap.spare_after(slot.call) <= gap.spare_alone() { continue }
    rest = @put_off_or_drop_for(slot, may_lose_help) else continue
    @calls.truncate(slot.position)
    @calls.extend(rest)
    return true
  }

  false
}

// Returns the slot's call and those after it. One that's in the way is dropped if its gap may lose
// its help, and otherwise put off as far as it takes. Returns none if one that's put off would no
// longer be comfortable, or have what it's owed.
fn Diary.put_off_or_drop_for(self, slot: Slot, may_lose_help: fn(Gap) -> Bool) -> List<Call>? {
  others = @calls[slot.position..]
  var calls: List<Call> = [slot.call]
  for index, call in others {
    ready = arrival(@walks, calls, call.side)
    if ready <= call.start { return calls + others[index..] }

    gap = @gap_before.get(call.to) else panic("each call is for one of the gaps")
    if may_lose_help(gap) { continue }
    later = try gap.earliest_call(call.side, ready)
    if gap.spare_after(later) < comfortable_seconds { return none }
    calls.push(later)
  }

  calls
}
