// What one actor has to do between an exit and the next entrance.
import ./clock { Seconds }
import ./plan { Call }
import ./play { ActorId, AppearanceId, Cue, Play, SideId }
import ./rules

pub data Gap {
  from: AppearanceId,
  to: AppearanceId,
  exit: Cue,
  entrance: Cue,
  walk: Seconds,
  change_alone: Size,
  change_helped: Size,
  owed: Seconds = 0,  // This much has to be left to spare.
}

pub type Need = nobody | dresser | more_time

pub fn Gap.between(play: Play, from: AppearanceId, to: AppearanceId) -> Gap {
  claim (result.need() == :nobody) == rules.fits_alone(play, from, to)

  // A change is never given up on if the dresser could have saved it.
  claim every call: Call {
    if call.from == from and call.to == to and rules.fits_with_help(play, call) {
      result.need() != :more_time
    }
  }

  // No margin puts a character's own return beyond the dresser's help.
  claim if play.appearances[from].character == play.appearances[to].character {
    result.need() != :more_time or result.spare_helped() < 0
  }

  before = play.appearances[from]
  after = play.appearances[to]
  worn = play.costumes[before.costume]
  next = play.costumes[after.costume]
  stays_dressed = before.costume == after.costume
  Gap {
    from,
    to,
    exit: before.exit,
    entrance: after.entrance,
    walk: play.walks[before.exit.side][after.entrance.side],
    change_alone: if stays_dressed { 0 } else { worn.alone.off + next.alone.on },
    change_helped: if stays_dressed { 0 } else { worn.helped.off + next.helped.on },
    owed: plan.owed(play, from, to),
  }
}

// Returns the gaps in every actor's track, in the order of their entrances.
pub fn of_casting(play: Play, casting: [ActorId]) -> List<Gap> {
  var gaps = List<Gap>()
  for to in 0..play.appearances.size {
    if plan.previous(play, casting, to) is some(from) { gaps.push(Gap.between(play, from, to)) }
  }

  gaps
}

// This is negative if the two appearances overlap.
pub fn Gap.length(self) -> Int { @entrance.at - @exit.at }

pub fn Gap.spare_alone(self) -> Int { @length() - @walk - @change_alone }

// This is with a dresser who has nobody else to help.
pub fn Gap.spare_helped(self) -> Int { @length() - @walk - @change_helped }

pub fn Gap.need(self) -> Need {
  if @spare_alone() >= @owed { return :nobody }
  if @spare_helped() >= @owed { :dresser } else { :more_time }
}

// Returns when the actor has to be waiting at the entrance.
pub fn Gap.due(self) -> Int { @entrance.at - @owed }

// A change at the exit's side leaves the walk still to do.
fn Gap.walk_after(self, side: SideId) -> Seconds {
  if side == @exit.side { @walk } else { 0 }
}

pub fn Gap.spare_after(self, call: Call) -> Int { @entrance.at - call.end - @walk_after(call.side) }

// Returns the sides where the change can happen.
pub fn Gap.sides(self) -> List<SideId> {
  if @exit.side == @entrance.side { [@exit.side] } else { [@exit.side, @entrance.side] }
}

// Returns the earliest change with a dresser who reaches that side at `arrival`, or none if the
// actor would then have less than they're owed.
pub fn Gap.earliest_call(self, side: SideId, arrival: Int) -> Call? {
  start = max(arrival, @exit.at + @walk - @walk_after(side))
  end = start + @change_helped
  if end + @walk_after(side) > @due() { return none }
  Call { from: @from, to: @to, side, start, end }
}
