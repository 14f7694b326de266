import random { Rng }
import ./changes { brief, change, crossing, is_round }
import ./effort { OutOfEffort }
import ./model
import ./play { Cue }

fn round_for(gaps: [Gap]) -> Text? {
  var effort = Effort(1_000_000)
  brief(try schedule(crossing, gaps, edit effort))
}

test "two changes on one side take turns" {
  first = change(1, (0, 0), (20, 0))
  expect round_for([change(2, (0, 0), (40, 0)), first]) == "#1 side 0 at 0, #2 side 0 at 20"
  expect round_for([change(2, (0, 0), (39, 0)), first]) is none
}

test "the dresser's own walk counts" {
  first = change(1, (0, 0), (20, 0))
  expect round_for([first, change(2, (20, 1), (70, 1))]) == "#1 side 0 at 0, #2 side 1 at 50"
  expect round_for([first, change(2, (20, 1), (69, 1))]) is none
}

test "a lull that's a second shorter than the walk doesn't end a rush" {
  first = change(1, (0, 0), (20, 0))
  expect round_for([first, change(2, (50, 1), (70, 1))]) == "#1 side 0 at 0, #2 side 1 at 50"
  expect round_for([first, change(2, (49, 1), (70, 1))]) == "#1 side 0 at 0, #2 side 1 at 50"
  expect round_for([first, change(2, (49, 1), (69, 1))]) is none
}

test "an actor walks first if the dresser is at the entrance" {
  expect round_for([change(1, (0, 0), (20, 0)), change(2, (0, 1), (50, 0))])
    == "#1 side 0 at 0, #2 side 0 at 30"
}

test "a less urgent change goes first while the urgent one's actor is on stage" {
  expect round_for([change(1, (25, 0), (45, 0)), change(2, (0, 0), (55, 0))])
    == "#2 side 0 at 0, #1 side 0 at 25"
}

test "a long evening of separate changes takes little effort" {
  expect round_for(
    List.filled_by(2000, id => change(id, (50 * id, id % 2), (50 * id + 20, id % 2)))
  ) is not none
}

test "running out of effort isn't mistaken for a no" {
  expect round_for(List.filled_by(30, id => change(id, (0, 0), (599, 0)))) fails OutOfEffort {}
}

// Tries every order and every side, with no shortcuts.
fn some_order_works(walks: Walks, gaps: [Gap], last: (Int, SideId)?) -> Bool {
  for index, gap in gaps {
    for side in [gap.exit.side, gap.entrance.side] {
      var start: Int = gap.exit.at + walks[gap.exit.side][side]
      if last is some((free, place)) { start = max(start, free + walks[place][side]) }
      end = start + gap.change_helped
      if end + walks[side][gap.entrance.side] > gap.entrance.at { continue }
      if some_order_works(walks, gaps[..index] + gaps[index + 1..], (end, side)) { return true }
    }
  }

  gaps.is_empty()
}

test "a round is found exactly when there is one" (seed: u64) {
  var rng = random.new(seed)
  gaps = List.filled_by(rng.below(7), id => {
    leaves = 5 * rng.below(30)
    change(id, (leaves, rng.below(2)), (leaves + 50 + 5 * rng.below(10), rng.below(2)))
  })

  expect (round_for(gaps) is not none) == some_order_works(crossing, gaps, none)
}

// Makes a few gaps that a free dresser could serve, each with up to `slack` seconds to spare.
fn random_gaps(walks: Walks, slack: Int, edit rng: Rng) -> List<Gap> {
  List.filled_by(rng.between(2, 6), id => {
    exit = Cue { at: rng.below(40), side: rng.below(3) }
    side = rng.below(3)
    walk = walks[exit.side][side]
    change_helped = rng.below(6)
    entrance = Cue { at: exit.at + walk + change_helped + rng.between(0, slack), side }
    change_alone = change_helped + rng.below(16)
    Gap { from: id, to: id, exit, entrance, walk, change_alone, change_helped }
  })
}

test "on three sides, a round is found exactly when there is one, and works to the second" {
  var found = 0
  for seed in 0..3000 {
    var rng = random.new(seed), effort = Effort(1_000_000)
    walks = model.random_walks(edit rng)
    gaps = random_gaps(walks, rng.below(12), edit rng)
    round = schedule(walks, gaps, edit effort)
    expect (round is not none) == some_order_works(walks, gaps, none)
    if round is some(calls) {
      expect calls.map(call => call.to).sorted() == gaps.map(gap => gap.to)
      expect is_round(walks, gaps, calls)
      found += 1
    }
  }

  expect 600 < found < 2400  // Both answers have to be common for this test to mean much.
}

test "a round that leaves each gap what it's owed is found exactly when there is one" {
  var found = 0
  for seed in 0..3000 {
    var rng = random.new(seed), effort = Effort(1_000_000)
    walks = model.random_walks(edit rng)
    bare = random_gaps(walks, rng.below(12), edit rng)

    // Each entrance is later by just what its gap is owed, so the dresser's job is the same.
    gaps = bare.map(gap => {
      owed = rng.below(30)
      Gap { ..gap, owed, entrance: Cue { ..gap.entrance, at: gap.entrance.at + owed } }
    })

    round = schedule(walks, gaps, edit effort)
    expect (round is not none) == some_order_works(walks, bare, none)
    if round is some(calls) {
      expect calls.size == gaps.size and is_round(walks, bare, calls)
      found += 1
    }
  }

  expect 600 < found < 2400
}
