import random { Rng }
import ./effort { OutOfEffort }
import ./model
import ./play { Cue }

const crossing: Walks = [[0, 30], [30, 0]]

// A change that takes 60 seconds alone and 20 with help. Each cue is a time and a side.
fn change(id: Size, exit: (Int, SideId), entrance: (Int, SideId)) -> Gap {
  Gap {
    from: id,
    to: id,
    exit: Cue { at: exit.0, side: exit.1 },
    entrance: Cue { at: entrance.0, side: entrance.1 },
    walk: crossing[exit.1][entrance.1],
    change_alone: 60,
    change_helped: 20,
  }
}

fn brief(calls: [Call]) -> Text {
  calls.map(call => "#{call.to} side {call.side} at {call.start}").join(", ")
}

fn round_for(gaps: [Gap]) -> Text? {
  var effort = Effort(1_000_000)
  brief(try schedule(crossing, gaps, edit effort))
}

test "two changes on one side take turns" {
  first = change(1, (0, 0), (20, 0))
  expect round_for([change(2, (0, 0), (40, 0)), first]) == "#1 side 0 at 0, #2 side 0 at 20"
  expect round_for([change(2, (0, 0), (39, 0)), first]) is none
}

test "the dresser's own walk counts" {
  first = change(1, (0, 0), (20, 0))
  expect round_for([first, change(2, (20, 1), (70, 1))]) == "#1 side 0 at 0, #2 side 1 at 50"
  expect round_for([first, change(2, (20, 1), (69, 1))]) is none
}

test "a lull that's a second shorter than the walk doesn't end a rush" {
  first = change(1, (0, 0), (20, 0))
  expect round_for([first, change(2, (50, 1), (70, 1))]) == "#1 side 0 at 0, #2 side 1 at 50"
  expect round_for([first, change(2, (49, 1), (70, 1))]) == "#1 side 0 at 0, #2 side 1 at 50"
  expect round_for([first, change(2, (49, 1), (69, 1))]) is none
}

test "an actor walks first if the dresser is at the entrance" {
  expect round_for([change(1, (0, 0), (20, 0)), change(2, (0, 1), (50, 0))])
    == "#1 side 0 at 0, #2 side 0 at 30"
}

test "a less urgent change goes first while the urgent one's actor is on stage" {
  expect round_for([change(1, (25, 0), (45, 0)), change(2, (0, 0), (55, 0))])
    == "#2 side 0 at 0, #1 side 0 at 25"
}

test "a long evening of separate changes takes little effort" {
  expect round_for(
    List.filled_by(2000, id => change(id, (50 * id, id % 2), (50 * id + 20, id % 2)))
  ) is not none
}

test "running out of effort isn't mistaken for a no" {
  expect round_for(List.filled_by(30, id => change(id, (0, 0), (599, 0)))) fails OutOfEffort {}
}

// Tries every order and every side, with no shortcuts.
fn some_order_works(walks: Walks, gaps: [Gap], last: (Int, SideId)?) -> Bool {
  for index, gap in gaps {
    for side in [gap.exit.side, gap.entrance.side] {
      var start: Int = gap.exit.at + walks[gap.exit.side][side]
      if last is some((free, place)) { start = max(start, free + walks[place][side]) }
      end = start + gap.change_helped
      if end + walks[side][gap.entrance.side] > gap.entrance.at { continue }
      if some_order_works(walks, gaps[..index] + gaps[index + 1..], (end, side)) { return true }
    }
  }

  gaps.is_empty()
}

test "a round is found exactly when there is one" (seed: u64) {
  var rng = random.new(seed)
  gaps = List.filled_by(rng.below(7), id => {
    leaves = 5 * rng.below(30)
    change(id, (leaves, rng.below(2)), (leaves + 50 + 5 * rng.below(10), rng.below(2)))
  })

  expect (round_for(gaps) is not none) == some_order_works(crossing, gaps, none)
}

// Makes a few gaps that a free dresser could serve, each with up to `slack` seconds to spare.
fn random_gaps(walks: Walks, slack: Int, edit rng: Rng) -> List<Gap> {
  List.filled_by(rng.between(2, 6), id => {
    exit = Cue { at: rng.below(40), side: rng.below(3) }
    side = rng.below(3)
    walk = walks[exit.side][side]
    change_helped = rng.below(6)
    entrance = Cue { at: exit.at + walk + change_helped + rng.between(0, slack), side }
    change_alone = change_helped + rng.below(16)
    Gap { from: id, to: id, exit, entrance, walk, change_alone, change_helped }
  })
}

// Returns when the actor gets to the entrance, or none if this isn't a call that they can make.
fn ready_after(walks: Walks, gap: Gap, call: Call) -> Int? {
  is_on_the_way = call.side == gap.exit.side or call.side == gap.entrance.side
  is_in_time = gap.exit.at + walks[gap.exit.side][call.side] <= call.start
  if not (is_on_the_way and is_in_time) or call.end - call.start != gap.change_helped {
    return none
  }

  ready: Int = call.end + walks[call.side][gap.entrance.side]
  if ready <= gap.entrance.at { ready } else { none }
}

fn can_follow(walks: Walks, first: Call, second: Call) -> Bool {
  first.end + walks[first.side][second.side] <= second.start
}

// Each gap's `to` has to be its position in `gaps`.
fn is_round(walks: Walks, gaps: [Gap], calls: [Call]) -> Bool {
  calls.all(call => ready_after(walks, gaps[call.to], call) is not none)
    and every i in 1..calls.size { can_follow(walks, calls[i - 1], calls[i]) }
}

test "on three sides, a round is found exactly when there is one, and works to the second" {
  var found = 0
  for seed in 0..3000 {
    var rng = random.new(seed), effort = Effort(1_000_000)
    walks = model.random_walks(edit rng)
    gaps = random_gaps(walks, rng.below(12), edit rng)
    round = schedule(walks, gaps, edit effort)
    expect (round is not none) == some_order_works(walks, gaps, none)
    if round is some(calls) {
      expect calls.map(call => call.to).sorted() == gaps.map(gap => gap.to)
      expect is_round(walks, gaps, calls)
      found += 1
    }
  }

  expect 600 < found < 2400  // Both answers have to be common for this test to mean much.
}

test "a round that leaves each gap what it's owed is found exactly when there is one" {
  var found = 0
  for seed in 0..3000 {
    var rng = random.new(seed), effort = Effort(1_000_000)
    walks = model.random_walks(edit rng)
    bare = random_gaps(walks, rng.below(12), edit rng)

    // Each entrance is later by just what its gap is owed, so the dresser's job is the same.
    gaps = bare.map(gap => {
      owed = rng.below(30)
      Gap { ..gap, owed, entrance: Cue { ..gap.entrance, at: gap.entrance.at + owed } }
    })

    round = schedule(walks, gaps, edit effort)
    expect (round is not none) == some_order_works(walks, bare, none)
    if round is some(calls) {
      expect calls.size == gaps.size and is_round(walks, bare, calls)
      found += 1
    }
  }

  expect 600 < found < 2400
}

fn with_spare_help(gaps: [Gap], take calls: List<Call>) -> Text {
  add_spare_help(crossing, gaps, edit calls)
  brief(calls)
}

test "spare help goes to the tighter of two changes, and not to a leisurely one" {
  gaps = [change(1, (0, 0), (70, 0)), change(2, (0, 1), (65, 1)), change(3, (500, 0), (620, 0))]
  expect with_spare_help(gaps, []) == "#2 side 1 at 0"
}

test "spare help never delays a tight call, or makes an actor later than they'd be alone" {
  needed = Call { from: 9, to: 9, side: 0, start: 19, end: 39 }
  gaps = [change(1, (0, 0), (100, 0)), change(9, (19, 0), (70, 0))]
  expect with_spare_help(gaps, [needed]) == "#9 side 0 at 19, #1 side 0 at 39"
  expect with_spare_help(gaps, [Call { ..needed, end: 40 }]) == "#9 side 0 at 19"
}

test "a call is only put off if it keeps what it's owed, though that's over a minute" {
  owed = each(70, 71)
  needed = Call { from: 9, to: 9, side: 0, start: 0, end: 20 }
  gaps = [change(1, (0, 0), (60, 0)), Gap { ..change(9, (0, 0), (110, 0)), owed }]
  expect with_spare_help(gaps, [needed])
    == if owed == 70 {
      "#1 side 0 at 0, #9 side 0 at 20"
    } else {
      "#9 side 0 at 0, #1 side 0 at 20"
    }
}

// Makes a busy few minutes. A few changes need the dresser, and the rest leave up to 1:10 to spare.
fn busy_gaps(walks: Walks, edit rng: Rng) -> List<Gap> {
  List.filled_by(rng.between(3, 8), id => {
    exit = Cue { at: rng.below(90), side: rng.below(3) }
    side = rng.below(3)
    walk = walks[exit.side][side]
    (change_helped, saving) = (rng.below(30), rng.below(30))
    change_alone = change_helped + saving
    spare = if rng.chance(0.2) { -rng.between(0, saving) } else { rng.between(0, 70) }
    entrance = Cue { at: exit.at + walk + change_alone + spare, side }
    Gap { from: id, to: id, exit, entrance, walk, change_alone, change_helped }
  })
}

fn ready_alone(gap: Gap) -> Int { gap.exit.at + gap.change_alone + gap.walk }

fn leeway(gap: Gap) -> Int { gap.entrance.at - ready_alone(gap) }

fn gains_time(walks: Walks, gap: Gap, call: Call) -> Bool {
  ready_after(walks, gap, call) is some(ready) and ready < ready_alone(gap)
}

// Tries every side and every second, for a call that helps and fits around the others.
fn could_have_helped(walks: Walks, gap: Gap, others: [Call]) -> Bool {
  for side in 0..walks.size {
    for start in gap.exit.at..=gap.entrance.at {
      call = Call { from: gap.from, to: gap.to, side, start, end: start + gap.change_helped }
      fits = others.all(other => can_follow(walks, other, call) or can_follow(walks, call, other))
      if fits and gains_time(walks, gap, call) { return true }
    }
  }

  false
}

// Returns the calls as late as they can be. One only moves if it still leaves a minute to spare.
fn at_latest(walks: Walks, gaps: [Gap], take calls: List<Call>) -> List<Call> {
  for i in reverse 0..calls.size {
    gap = gaps[calls[i].to]
    loop {
      later = Call { ..calls[i], start: calls[i].start + 1, end: calls[i].end + 1 }
      if not leaves_a_minute(walks, gap, later) { break }
      if calls.get(i + 1) is some(next) and not can_follow(walks, later, next) { break }
      calls[i] = later
    }
  }

  calls
}

fn leaves_a_minute(walks: Walks, gap: Gap, call: Call) -> Bool {
  ready_after(walks, gap, call) is some(ready) and ready + 60 <= gap.entrance.at
}

// Tries every point in the round, with the calls after it put off as far as they can be.
fn could_have_made_room(walks: Walks, gaps: [Gap], gap: Gap, others: [Call]) -> Bool {
  latest = at_latest(walks, gaps, others)
  any at in 0..=others.size { could_have_helped(walks, gap, others[..at] + latest[at..]) }
}

// Makes a busy few minutes in which some costumes can't be managed alone, however long the gap.
fn gaps_with_corsets(walks: Walks, edit rng: Rng) -> List<Gap> {
  busy_gaps(walks, edit rng).map(gap => {
    if rng.chance(0.4) { Gap { ..gap, change_alone: 300 } } else { gap }
  })
}

test "a quick change never goes without help for calls that could comfortably wait" {
  var put_off = 0, crowded_out = 0
  for seed in 0..3000 {
    var rng = random.new(seed), effort = Effort(1_000_000)
    walks = model.random_walks(edit rng)
    gaps = gaps_with_corsets(walks, edit rng)
    needed = schedule(walks, gaps.filter(gap => leeway(gap) < 0), edit effort) else continue
    var calls = copy needed
    add_spare_help(walks, gaps, edit calls)
    expect is_round(walks, gaps, calls)
    put_off += count_put_off(walks, gaps, needed, calls)
    for gap in gaps.filter(each => 0 <= leeway(each) < 60) {
      if calls.any(call => call.to == gap.to) { continue }
      as_tight = calls.filter(call => leeway(gaps[call.to]) <= leeway(gap))
      expect not could_have_made_room(walks, gaps, gap, as_tight)
      crowded_out += 1
    }
  }

  expect put_off > 100 and crowded_out > 300
}

// Checks that each needed call is still made, either as it was or with a minute to spare.
fn count_put_off(walks: Walks, gaps: [Gap], needed: [Call], calls: [Call]) -> Int {
  kept = calls.filter(call => leeway(gaps[call.to]) < 0)
  expect kept.map(call => (call.to, call.side)) == needed.map(call => (call.to, call.side))
  moved = kept.filter(call => not needed.has(call))
  expect moved.all(call => leaves_a_minute(walks, gaps[call.to], call))
  moved.size
}

test "a change with under a minute to spare goes without help only for one that's as tight" {
  var helped = 0, crowded_out = 0
  for seed in 0..1000 {
    var rng = random.new(seed), effort = Effort(1_000_000)
    walks = model.random_walks(edit rng)
    gaps = busy_gaps(walks, edit rng)
    needed = schedule(walks, gaps.filter(gap => leeway(gap) < 0), edit effort) else continue
    var calls = copy needed
    add_spare_help(walks, gaps, edit calls)
    expect is_round(walks, gaps, calls)
    expect calls.filter(call => leeway(gaps[call.to]) < 0) == needed

    for gap in gaps.filter(each => leeway(each) >= 0) {
      own = calls.filter(call => call.to == gap.to)
      if leeway(gap) >= 60 {
        expect own.is_empty()
      } else if own.is_empty() {
        as_tight = calls.filter(call => leeway(gaps[call.to]) <= leeway(gap))
        expect not could_have_helped(walks, gap, as_tight)
        crowded_out += Int(could_have_helped(walks, gap, needed))
      } else {
        expect own.size == 1 and gains_time(walks, gap, own[0])
        helped += 1
      }
    }
  }

  expect helped > 1000 and crowded_out > 300
}

fn eased(gaps: [Gap], take calls: List<Call>) -> Text {
  ease_tight_calls(crossing, gaps, edit calls)
  brief(calls)
}

fn call_at(id: Size, start: Int) -> Call {
  Call { from: id, to: id, side: 0, start, end: start + 20 }
}

// A change on side 0 that can't be managed alone.
fn corset(id: Size, exit: Int, entrance: Int) -> Gap {
  Gap { ..change(id, (exit, 0), (entrance, 0)), change_alone: 300 }
}

test "a call only moves if it has under a minute to spare" {
  start = each(100, 101)
  expect eased([corset(1, 0, 180)], [call_at(1, start)])
    == if start == 100 { "#1 side 0 at 100" } else { "#1 side 0 at 0" }
}

test "of two calls that could have the same free time, the tighter gets it" {
  calls = [call_at(9, 20), call_at(1, 40), call_at(2, 60)]
  entrance = each(89, 91)
  expect eased([corset(9, 20, 40), corset(1, 0, 70), corset(2, 0, entrance)], calls)
    == if entrance == 89 {
      "#2 side 0 at 0, #9 side 0 at 20, #1 side 0 at 40"
    } else {
      "#1 side 0 at 0, #9 side 0 at 20, #2 side 0 at 40"
    }
}

test "the time that a move frees goes to the tightest change, whether or not it has a call" {
  calls = [call_at(9, 20), call_at(1, 40), call_at(8, 60), call_at(2, 80)]
  gaps = [corset(9, 20, 40), corset(1, 0, 60), corset(8, 60, 80), corset(2, 40, 110)]
  entrance = each(109, 111)
  expect eased(gaps + [change(3, (40, 0), (entrance, 0))], calls)
    == "#1 side 0 at 0, #9 side 0 at 20, "
      + if entrance == 109 {
        "#3 side 0 at 40, #8 side 0 at 60, #2 side 0 at 80"
      } else {
        "#2 side 0 at 40, #8 side 0 at 60"
      }
}

test "help for a looser change gives way to a tighter one, unless it's needed for the margin" {
  owed = each(50, 51)
  slow = Gap { ..change(3, (40, 0), (100, 0)), change_helped: 40 }
  looser = Gap { ..change(2, (60, 0), (170, 0)), owed }
  gaps = [corset(9, 20, 40), corset(1, 0, 60), looser, slow, corset(8, 80, 100)]
  expect eased(gaps, [call_at(9, 20), call_at(1, 40), call_at(2, 60), call_at(8, 80)])
    == "#1 side 0 at 0, #9 side 0 at 20, "
      + if owed == 50 {
        "#3 side 0 at 40, #8 side 0 at 80"
      } else {
        "#2 side 0 at 60, #8 side 0 at 80"
      }
}

// Tries every side and every second, for a way to get the actor ready sooner than the call does.
fn could_move(walks: Walks, gaps: [Gap], calls: [Call], call: Call) -> Bool {
  gap = gaps[call.to]
  ready = ready_after(walks, gap, call) else panic("the call works")
  as_quick_alone = Gap { ..gap, change_alone: ready - gap.exit.at - gap.walk }
  not leaves_a_minute(walks, gap, call)
    and could_have_helped(walks, as_quick_alone, calls.filter(other => other != call))
}

test "a round only changes if a tight call can move, and free time still goes to the tightest" {
  var changed = 0, newly_helped = 0, gave_way = 0
  for seed in 0..20_000 {
    var rng = random.new(seed), effort = Effort(1_000_000)
    walks = model.random_walks(edit rng)
    gaps = gaps_with_corsets(walks, edit rng)
    var before = schedule(walks, gaps.filter(gap => leeway(gap) < 0), edit effort) else continue
    add_spare_help(walks, gaps, edit before)
    var calls = copy before
    ease_tight_calls(walks, gaps, edit calls)
    expect (calls != before) == before.any(call => could_move(walks, gaps, before, call))
    if calls == before { continue }

    changed += 1
    expect is_round(walks, gaps, calls)
    expect not calls.any(call => could_move(walks, gaps, calls, call))
    for gap in gaps {
      had_help = before.any(call => call.to == gap.to)
      own = calls.filter(call => call.to == gap.to)
      if own.is_empty() {
        as_tight = calls.filter(call => leeway(gaps[call.to]) <= leeway(gap))
        expect leeway(gap) >= 0
        expect leeway(gap) >= 60 or not could_have_made_room(walks, gaps, gap, as_tight)
        gave_way += Int(had_help)
      } else {
        expect own.size == 1 and leeway(gap) < 60 and gains_time(walks, gap, own[0])
        newly_helped += Int(not had_help)
      }
    }
  }

  expect changed > 1000 and newly_helped > 100 and gave_way > 10
}
