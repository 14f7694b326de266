import ./model { Company }
import ./samples

test "every casting breaks a rule within each obstacle, which has nothing to spare" {
  for seed in 0..1000 {
    play = model.small_play(seed)
    if model.can_be_cast(play) { continue }

    timing = Timing(play)
    judge = Judge { play, timing, steps: 1_000_000 }
    obstacles = find(play, timing, judge.steps)
    expect not obstacles.is_empty()
    for obstacle in obstacles {
      blamed = obstacle.map(id => play.appearances[id])
      for casting in model.every_casting(play) {
        expect not model.works_where(play, casting, appearance => blamed.has(appearance))
      }

      for spared in obstacle {
        expect not judge.rules_out(obstacle.filter(id => id != spared))
      }
    }
  }
}

test "choosy actors couldn't cast an obstacle, even if it were the whole play" {
  var checked = 0
  for seed in 0..1000 {
    play = Company.choosy.play(seed)
    if model.can_be_cast(play) { continue }

    for obstacle in find(play, Timing(play), 1_000_000) {
      expect not model.can_be_cast(model.excerpt(play, obstacle))
      checked += 1
    }
  }

  expect checked > 500
}

test "whenever the effort runs out, what's blamed still can't be cast" {
  company = each(Company.all)
  var untrimmed = 0, partly_trimmed = 0
  for seed in 0..200 {
    play = company.play(seed)
    if model.can_be_cast(play) { continue }

    timing = Timing(play)
    thorough = find(play, timing, 1_000_000)
    for steps in 0..1500 by 150 {
      obstacles = find(play, timing, steps)
      expect not obstacles.is_empty()
      expect obstacles.all(obstacle => not model.can_be_cast(model.excerpt(play, obstacle)))
      if obstacles == thorough { continue }
      if obstacles[0].size == play.appearances.size { untrimmed += 1 } else { partly_trimmed += 1 }
    }
  }

  expect untrimmed > 10 and partly_trimmed > 10
}

test "each crowded scene is named" {
  play = samples.on_stage("""
    character Guard: coat
    character Thief: coat
    actor Anke: anyone
    scene One
      Guard: 0:00 left to 1:00 left
      Thief: 0:00 left to 1:00 left
    scene Two
      Guard: 2:00 left to 3:00 left
    scene Three
      Guard: 4:00 left to 5:00 left
      Thief: 4:00 left to 5:00 left
    """)
  expect find(play, Timing(play), 1_000_000) == [[0, 1], [3, 4]]
}
