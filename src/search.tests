import ./model { Company }
import ./party { Party }
import ./plan { Casting }
import ./play { Play }
import ./samples
import ./timing { Timing }

fn cast(play: Play) -> Casting? {
  puzzle = Puzzle.whole(play, Timing(play))
  var effort = Effort(100_000_000)
  (try solve(puzzle, edit effort)).casting()
}

test "a casting is found exactly when trying them all finds one" {
  company = each(Company.all)
  var castable = 0
  for seed in 0..2000 {
    play = company.play(seed)
    if cast(play) is some(casting) {
      expect model.works(play, casting)
      castable += 1
    } else {
      expect not model.can_be_cast(play)
    }
  }

  expect 400 < castable < 1600  // Both answers have to be common for this test to mean much.
}

test "a search that's cut short gives no answer, and never a wrong one" {
  company = each(Company.all)
  var cut_short = 0
  for seed in 0..400 {
    play = company.play(seed)
    puzzle = Puzzle.whole(play, Timing(play))
    truth: Answer = if model.can_be_cast(play) { :possible } else { :impossible }
    var steps = 0
    while answer(puzzle, steps) == :unknown {
      steps += 100
      cut_short += 1
    }

    expect answer(puzzle, steps) == truth
  }

  expect cut_short > 1000
}

// A small play is seldom hard enough for `solve` to get as far as this search.
test "actors who pool their fixed roles can cast just the plays that they could anyway" {
  var castable = 0, refused = 0
  for seed in 0..3000 {
    play = Company.rehearsed.play(seed)
    if play.fixed.any((role, actor) => not model.is_willing(play.actors[actor], role)) { continue }

    whole = Puzzle.whole(play, Timing(play))
    bundled = whole.bundled() else continue
    var search = Search(Draft.pooling_bundles(bundled)), effort = Effort(100_000_000)
    outcome = search.start(1_000_000, edit effort)
    expect outcome == if model.can_be_cast(play) { :solved } else { :impossible }
    if outcome == :solved { castable += 1 } else { refused += 1 }
  }

  expect castable > 400 and refused > 400
}

test "crossing the stage as a third character can beat the backstage walk" {
  play = samples.on_stage("""
    character Guard: coat
    character Runner: coat
    character Porter: coat
    actor Bo: Runner
    actor Anke: anyone
    scene One
      Guard: 0:00 left to 1:00 left
      Runner: 1:00 left to 1:05 right
      Porter: 1:10 right to 2:00 right
    """)
  expect cast(play) == [1, 1, 1]
}

test "a character who can't make their own next entrance can't be cast" {
  entrance = each("1:29", "1:30")
  play = samples.on_stage("""
    character Guard: coat
    actor Anke: anyone
    scene One
      Guard: 0:00 left to 1:00 left
      Guard: {entrance} right to 2:00 right
    """)
  expect (cast(play) is none) == (entrance == "1:29")
}

test "a knot at the end is found without trying every way to cast the rest" {
  var lines = "scene One\n"
  for n in 0..40 {
    lines += "character Extra {n}: coat\n  Extra {n}: {n}:00 left to {n + 2}:30 left\n"
  }

  for n in 0..6 { lines += "actor {n}: anyone but Extra {n}\n" }
  for name in ["Castor", "Pollux"] {
    lines += "character {name}: coat\n  {name}: 50:00 left to 51:00 left\n"
    lines += "  {name}: 51:39 left to 52:00 left, in gown\n"
  }

  expect cast(samples.on_stage(lines)) is none
}

test "a crowd that's one too many is refused without trying every order" {
  size = each(20, 21)
  var lines = "scene One\n"
  for n in 0..size {
    lines += "character Extra {n}: coat\n  Extra {n}: {n}:00 left to 30:00 left\n"
  }

  for n in 0..20 { lines += "actor {n}: anyone but Extra {n}\n" }
  expect (cast(samples.on_stage(lines)) is none) == (size == 21)
}

test "a crowd that a cast line keeps an actor out of is refused, though everyone's wishes differ" {
  size = each(19, 20)
  var lines = Party.of(size).scene()
  for n in 0..20 { lines += "actor {n}: anyone but Guest {n % size}\n" }
  expect (cast(samples.on_stage("{lines}cast 0: Maid, Cook")) is none) == (size == 20)
}

// Each family meets the next, in a ring of five. No crowd is larger than eight, but an actor can
// serve only two families, so the twenty characters need ten.
test "a shortage that no one crowd shows is found, though every actor's wishes differ" {
  actor_count = each(9, 10)
  var lines = "scene One\n"
  for n in 0..20 {
    lines += "character Cousin {n}: coat\n"
    for meeting in [n / 4, (n / 4 + 1) % 5] {
      lines += "  Cousin {n}: {meeting}:00 left to {meeting}:30 left\n"
    }
  }

  for n in 0..actor_count { lines += "actor {n}: anyone but Cousin {n}\n" }
  expect (cast(samples.on_stage(lines)) is none) == (actor_count == 9)
}
