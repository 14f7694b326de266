import ./model { Company }
import ./play { Play }
import ./puzzle { Puzzle }
import ./samples
import ./search
import ./timing { Timing }

fn balance(play: Play, steps: Int) -> Balanced? {
  puzzle = Puzzle.whole(play, Timing(play))
  var effort = Effort(1_000_000)
  even_out(try search.solve(puzzle, edit effort), steps)
}

test "no casting that works is more even than the one that's called best" {
  company = each(Company.all)
  for seed in 0..1000 {
    play = company.play(seed)
    balanced = balance(play, 10_000_000) else continue
    expect balanced.is_best and model.works(play, balanced.casting)

    working = model.allowed_castings(play).filter(casting => model.works(play, casting))
    expect model.unevenness(play, balanced.casting)
      == working.map(casting => model.unevenness(play, casting)).min()
  }
}

test "a search that's cut short still gives a casting that works" (seed: Int, steps: u16) {
  play = model.small_play(seed)
  balanced = balance(play, steps / 16) else return
  expect model.works(play, balanced.casting)
  expect balance(play, 0)?.is_best == false
}

// Up to the largest --effort. Spending even a thousandth of that would break the test's time limit.
test "an easy play is settled without using up a large effort" {
  (company, digits) = (each(Company.all), each(9..=15))
  for seed in 0..10 {
    play = company.play(seed)
    balanced = balance(play, 2 * Int(10).pow(digits)) else continue
    expect balanced.is_best and model.is_most_even(play, balanced.casting)
  }
}

test "the others are evened out when a lead dwarfs them" {
  play = samples.ringbahn()
  balanced = try balance(play, 500_000_000)
  var loads = List.filled(6, 0)
  for role, time in play.stage_times() { loads[balanced.casting[role]] += time }
  expect balanced.is_best and loads.sorted() == [2170, 2170, 2180, 2180, 2180, 3860]
}
