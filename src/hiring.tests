import ./model { Company }
import ./samples

test "the hires are enough, and one fewer wouldn't be" {
  for seed in 0..200 {
    play = model.small_play(seed)
    if model.can_be_cast(play) { continue }

    found = fewest(play, Timing(play), 1_000_000)
    if found is some(:exactly(count)) {
      expect model.can_be_cast(with_hires(play, count))
      expect not model.can_be_cast(with_hires(play, count - 1))
    } else {
      // The hires will play anyone, so the company's own actors add nothing to them.
      expect found is none
      expect not model.can_be_cast(with_hires(Play { ..play, actors: [] }, play.characters.size))
    }
  }
}

test "choosy actors need as many hires as trying every casting does" {
  var counts = Set<Size>()
  for seed in 0..300 {
    play = Company.choosy.play(seed)
    needed = model.fewest_hires(play)
    if needed == 0 { continue }

    expect fewest(play, Timing(play), 1_000_000) == needed.map(count => Hires.exactly(count))

    if needed is some(count) { counts.add(count) }
  }

  expect counts.has(1) and counts.has(2) and counts.has(3)
}

test "whenever the effort runs out, what's promised is still true" {
  company = each(Company.all)
  var doubtful = 0, unknown = 0
  for seed in 0..300 {
    play = company.play(seed)
    needed = model.fewest_hires(play)
    if needed == 0 { continue }

    timing = Timing(play)
    for steps in 0..4000 by 200 {
      match fewest(play, timing, steps) {
        some(:exactly(count)) => expect needed == count
        some(:at_most(count)) => {
          expect needed is some(least) and least <= count
          doubtful += 1
        }
        none => expect needed is none
        some(:unknown) => unknown += 1
      }
    }
  }

  expect doubtful > 20 and unknown > 20
}

test "a search that gives up on seven hires doesn't hide that one is enough" {
  play = samples.farce()
  steps = 20_000_000
  expect try_hiring(play, Timing(play), 7, steps) == :unknown
  expect fewest(play, Timing(play), steps) == :exactly(1)
}

test "with no effort, no number is promised" (seed: Int) {
  play = Play { ..model.small_play(seed), actors: [] }
  expect fewest(play, Timing(play), 0) == :unknown
}

test "later hires get new names" {
  play = Play { ..model.small_play(0), actors: [] }
  expect with_hires(with_hires(play, 1), 1).actors.map(actor => actor.name) == ["Hire 1", "Hire 2"]
}

test "a hire doesn't get an actor's name in another case" {
  play = Play { ..model.small_play(0), actors: [Actor { name: "HIRE 1", willing: :only([0]) }] }
  expect with_hires(play, 1).actors.map(actor => actor.name) == ["HIRE 1", "Hire 2"]
}
