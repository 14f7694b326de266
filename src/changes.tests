// Changes and calls for the tests of the dresser, with arithmetic of their own.
import ./gap { Gap }
import ./plan { Call }
import ./play { Cue, SideId, Walks }

pub const crossing: Walks = [[0, 30], [30, 0]]

// A change that takes 60 seconds alone and 20 with help. Each cue is a time and a side.
pub fn change(id: Size, exit: (Int, SideId), entrance: (Int, SideId)) -> Gap {
  Gap {
    from: id,
    to: id,
    exit: Cue { at: exit.0, side: exit.1 },
    entrance: Cue { at: entrance.0, side: entrance.1 },
    walk: crossing[exit.1][entrance.1],
    change_alone: 60,
    change_helped: 20,
  }
}

pub fn brief(calls: [Call]) -> Text {
  calls.map(call => "#{call.to} side {call.side} at {call.start}").join(", ")
}

// Returns when the actor gets to the entrance, or none if this isn't a call that they can make.
pub fn ready_after(walks: Walks, gap: Gap, call: Call) -> Int? {
  is_on_the_way = call.side == gap.exit.side or call.side == gap.entrance.side
  is_in_time = gap.exit.at + walks[gap.exit.side][call.side] <= call.start
  if not (is_on_the_way and is_in_time) or call.end - call.start != gap.change_helped {
    return none
  }

  ready: Int = call.end + walks[call.side][gap.entrance.side]
  if ready <= gap.entrance.at { ready } else { none }
}

pub fn can_follow(walks: Walks, first: Call, second: Call) -> Bool {
  first.end + walks[first.side][second.side] <= second.start
}

// Each gap's `to` has to be its position in `gaps`.
pub fn is_round(walks: Walks, gaps: [Gap], calls: [Call]) -> Bool {
  calls.all(call => ready_after(walks, gaps[call.to], call) is not none)
    and every i in 1..calls.size { can_follow(walks, calls[i - 1], calls[i]) }
}
