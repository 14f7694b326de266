import random { Rng }
import ./changes { brief, can_follow, change, crossing, is_round, ready_after }
import ./model
import ./play { Cue }

fn after_spare_help(walks: Walks, gaps: [Gap], calls: [Call]) -> List<Call> {
  var diary = Diary(walks, gaps, calls)
  diary.add_spare_help()
  diary.calls
}

fn after_easing(walks: Walks, gaps: [Gap], calls: [Call]) -> List<Call> {
  var diary = Diary(walks, gaps, calls)
  diary.ease_tight_calls()
  diary.calls
}

fn with_spare_help(gaps: [Gap], calls: [Call]) -> Text {
  brief(after_spare_help(crossing, gaps, calls))
}

test "spare help goes to the tighter of two changes, and not to a leisurely one" {
  gaps = [change(1, (0, 0), (70, 0)), change(2, (0, 1), (65, 1)), change(3, (500, 0), (620, 0))]
  expect with_spare_help(gaps, []) == "#2 side 1 at 0"
}

test "spare help never delays a tight call, or makes an actor later than they'd be alone" {
  needed = Call { from: 9, to: 9, side: 0, start: 19, end: 39 }
  gaps = [change(1, (0, 0), (100, 0)), change(9, (19, 0), (70, 0))]
  expect with_spare_help(gaps, [needed]) == "#9 side 0 at 19, #1 side 0 at 39"
  expect with_spare_help(gaps, [Call { ..needed, end: 40 }]) == "#9 side 0 at 19"
}

test "a call is only put off if it keeps what it's owed, though that's over a minute" {
  owed = each(70, 71)
  needed = Call { from: 9, to: 9, side: 0, start: 0, end: 20 }
  gaps = [change(1, (0, 0), (60, 0)), Gap { ..change(9, (0, 0), (110, 0)), owed }]
  expect with_spare_help(gaps, [needed])
    == if owed == 70 {
      "#1 side 0 at 0, #9 side 0 at 20"
    } else {
      "#9 side 0 at 0, #1 side 0 at 20"
    }
}

// Makes a busy few minutes. A few changes need the dresser, and the rest leave up to 1:10 to spare.
fn busy_gaps(walks: Walks, edit rng: Rng) -> List<Gap> {
  List.filled_by(rng.between(3, 8), id => {
    exit = Cue { at: rng.below(90), side: rng.below(3) }
    side = rng.below(3)
    walk = walks[exit.side][side]
    (change_helped, saving) = (rng.below(30), rng.below(30))
    change_alone = change_helped + saving
    spare = if rng.chance(0.2) { -rng.between(0, saving) } else { rng.between(0, 70) }
    entrance = Cue { at: exit.at + walk + change_alone + spare, side }
    Gap { from: id, to: id, exit, entrance, walk, change_alone, change_helped }
  })
}

// A busy few minutes, and a round for the changes that can't be managed alone.
type Evening { walks: Walks, gaps: List<Gap>, needed: List<Call> }

// A corset can't be managed alone, however long the gap.
type Wardrobe = everyday | some_corsets

// Returns none if there's no such round.
fn busy_evening(seed: Int, wardrobe: Wardrobe) -> Evening? {
  var rng = random.new(seed), effort = Effort(1_000_000)
  walks = model.random_walks(edit rng)
  gaps = busy_gaps(walks, edit rng).map(gap => {
    if wardrobe == :some_corsets and rng.chance(0.4) {
      Gap { ..gap, change_alone: 300 }
    } else {
      gap
    }
  })

  needed = try round.schedule(walks, gaps.filter(gap => leeway(gap) < 0), edit effort)
  Evening { walks, gaps, needed }
}

fn ready_alone(gap: Gap) -> Int { gap.exit.at + gap.change_alone + gap.walk }

fn leeway(gap: Gap) -> Int { gap.entrance.at - ready_alone(gap) }

fn gains_time(walks: Walks, gap: Gap, call: Call) -> Bool {
  ready_after(walks, gap, call) is some(ready) and ready < ready_alone(gap)
}

// Tries every side and every second, for a call that helps and fits around the others.
fn could_have_helped(walks: Walks, gap: Gap, others: [Call]) -> Bool {
  for side in 0..walks.size {
    for start in gap.exit.at..=gap.entrance.at {
      call = Call { from: gap.from, to: gap.to, side, start, end: start + gap.change_helped }
      fits = others.all(other => can_follow(walks, other, call) or can_follow(walks, call, other))
      if fits and gains_time(walks, gap, call) { return true }
    }
  }

  false
}

// Returns the calls as late as they can be. One only moves if it still leaves a minute to spare.
fn at_latest(walks: Walks, gaps: [Gap], take calls: List<Call>) -> List<Call> {
  for i in reverse 0..calls.size {
    gap = gaps[calls[i].to]
    loop {
      later = Call { ..calls[i], start: calls[i].start + 1, end: calls[i].end + 1 }
      if not leaves_a_minute(walks, gap, later) { break }
      if calls.get(i + 1) is some(next) and not can_follow(walks, later, next) { break }
      calls[i] = later
    }
  }

  calls
}

fn leaves_a_minute(walks: Walks, gap: Gap, call: Call) -> Bool {
  ready_after(walks, gap, call) is some(ready) and ready + 60 <= gap.entrance.at
}

// Tries every point in the round, with the calls after it put off as far as they can be.
fn could_have_made_room(walks: Walks, gaps: [Gap], gap: Gap, others: [Call]) -> Bool {
  latest = at_latest(walks, gaps, others)
  any at in 0..=others.size { could_have_helped(walks, gap, others[..at] + latest[at..]) }
}

test "a quick change never goes without help for calls that could comfortably wait" {
  var put_off = 0, crowded_out = 0
  for seed in 0..3000 {
    Evening { walks, gaps, needed } = busy_evening(seed, :some_corsets) else continue
    calls = after_spare_help(walks, gaps, needed)
    expect is_round(walks, gaps, calls)
    put_off += count_put_off(walks, gaps, needed, calls)
    for gap in gaps.filter(each => 0 <= leeway(each) < 60) {
      if calls.any(call => call.to == gap.to) { continue }
      as_tight = calls.filter(call => leeway(gaps[call.to]) <= leeway(gap))
      expect not could_have_made_room(walks, gaps, gap, as_tight)
      crowded_out += 1
    }
  }

  expect put_off > 100 and crowded_out > 300
}

// Checks that each needed call is still made, either as it was or with a minute to spare.
fn count_put_off(walks: Walks, gaps: [Gap], needed: [Call], calls: [Call]) -> Int {
  kept = calls.filter(call => leeway(gaps[call.to]) < 0)
  expect kept.map(call => (call.to, call.side)) == needed.map(call => (call.to, call.side))
  moved = kept.filter(call => not needed.has(call))
  expect moved.all(call => leaves_a_minute(walks, gaps[call.to], call))
  moved.size
}

test "a change with under a minute to spare goes without help only for one that's as tight" {
  var helped = 0, crowded_out = 0
  for seed in 0..1000 {
    Evening { walks, gaps, needed } = busy_evening(seed, :everyday) else continue
    calls = after_spare_help(walks, gaps, needed)
    expect is_round(walks, gaps, calls)
    expect calls.filter(call => leeway(gaps[call.to]) < 0) == needed

    for gap in gaps.filter(each => leeway(each) >= 0) {
      own = calls.filter(call => call.to == gap.to)
      if leeway(gap) >= 60 {
        expect own.is_empty()
      } else if own.is_empty() {
        as_tight = calls.filter(call => leeway(gaps[call.to]) <= leeway(gap))
        expect not could_have_helped(walks, gap, as_tight)
        crowded_out += Int(could_have_helped(walks, gap, needed))
      } else {
        expect own.size == 1 and gains_time(walks, gap, own[0])
        helped += 1
      }
    }
  }

  expect helped > 1000 and crowded_out > 300
}

fn eased(gaps: [Gap], calls: [Call]) -> Text { brief(after_easing(crossing, gaps, calls)) }

fn call_at(id: Size, start: Int) -> Call {
  Call { from: id, to: id, side: 0, start, end: start + 20 }
}

// A change on side 0 that can't be managed alone.
fn corset(id: Size, exit: Int, entrance: Int) -> Gap {
  Gap { ..change(id, (exit, 0), (entrance, 0)), change_alone: 300 }
}

test "a call only moves if it has under a minute to spare" {
  start = each(100, 101)
  expect eased([corset(1, 0, 180)], [call_at(1, start)])
    == if start == 100 { "#1 side 0 at 100" } else { "#1 side 0 at 0" }
}

test "of two calls that could have the same free time, the tighter gets it" {
  calls = [call_at(9, 20), call_at(1, 40), call_at(2, 60)]
  entrance = each(89, 91)
  expect eased([corset(9, 20, 40), corset(1, 0, 70), corset(2, 0, entrance)], calls)
    == if entrance == 89 {
      "#2 side 0 at 0, #9 side 0 at 20, #1 side 0 at 40"
    } else {
      "#1 side 0 at 0, #9 side 0 at 20, #2 side 0 at 40"
    }
}

test "the time that a move frees goes to the tightest change, whether or not it has a call" {
  calls = [call_at(9, 20), call_at(1, 40), call_at(8, 60), call_at(2, 80)]
  gaps = [corset(9, 20, 40), corset(1, 0, 60), corset(8, 60, 80), corset(2, 40, 110)]
  entrance = each(109, 111)
  expect eased(gaps + [change(3, (40, 0), (entrance, 0))], calls)
    == "#1 side 0 at 0, #9 side 0 at 20, "
      + if entrance == 109 {
        "#3 side 0 at 40, #8 side 0 at 60, #2 side 0 at 80"
      } else {
        "#2 side 0 at 40, #8 side 0 at 60"
      }
}

test "help for a looser change gives way to a tighter one, unless it's needed for the margin" {
  owed = each(50, 51)
  slow = Gap { ..change(3, (40, 0), (100, 0)), change_helped: 40 }
  looser = Gap { ..change(2, (60, 0), (170, 0)), owed }
  gaps = [corset(9, 20, 40), corset(1, 0, 60), looser, slow, corset(8, 80, 100)]
  expect eased(gaps, [call_at(9, 20), call_at(1, 40), call_at(2, 60), call_at(8, 80)])
    == "#1 side 0 at 0, #9 side 0 at 20, "
      + if owed == 50 {
        "#3 side 0 at 40, #8 side 0 at 80"
      } else {
        "#2 side 0 at 60, #8 side 0 at 80"
      }
}

// Tries every side and every second, for a way to get the actor ready sooner than the call does.
fn could_move(walks: Walks, gaps: [Gap], calls: [Call], call: Call) -> Bool {
  gap = gaps[call.to]
  ready = ready_after(walks, gap, call) else panic("the call works")
  as_quick_alone = Gap { ..gap, change_alone: ready - gap.exit.at - gap.walk }
  not leaves_a_minute(walks, gap, call)
    and could_have_helped(walks, as_quick_alone, calls.filter(other => other != call))
}

test "a round only changes if a tight call can move, and free time still goes to the tightest" {
  var changed = 0, newly_helped = 0, gave_way = 0
  for seed in 0..20_000 {
    Evening { walks, gaps, needed } = busy_evening(seed, :some_corsets) else continue
    before = after_spare_help(walks, gaps, needed)
    calls = after_easing(walks, gaps, before)
    expect (calls != before) == before.any(call => could_move(walks, gaps, before, call))
    if calls == before { continue }

    changed += 1
    expect is_round(walks, gaps, calls)
    expect not calls.any(call => could_move(walks, gaps, calls, call))
    for gap in gaps {
      had_help = before.any(call => call.to == gap.to)
      own = calls.filter(call => call.to == gap.to)
      if own.is_empty() {
        as_tight = calls.filter(call => leeway(gaps[call.to]) <= leeway(gap))
        expect leeway(gap) >= 0
        expect leeway(gap) >= 60 or not could_have_made_room(walks, gaps, gap, as_tight)
        gave_way += Int(had_help)
      } else {
        expect own.size == 1 and leeway(gap) < 60 and gains_time(walks, gap, own[0])
        newly_helped += Int(not had_help)
      }
    }
  }

  expect changed > 1000 and newly_helped > 100 and gave_way > 10
}
