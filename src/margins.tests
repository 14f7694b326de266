import ./hiring
import ./model { Company }
import ./samples

test "the widest margin is the one that trying every casting at every second finds" {
  (company, too_wide) = (each(Company.all), each(1, 9, 61))
  var stopped_short = 0
  for seed in 0..150 {
    play = company.play(seed)
    widest = model.widest_margin(play, too_wide - 1)
    expect widest_below(play, too_wide, 1_000_000)
      == widest.map(margin => Widest { margin, is_certain: true })
    stopped_short += Int(widest is some(margin) and margin < too_wide - 1)
  }

  expect stopped_short > 10 or too_wide == 1
}

test "whenever the effort runs out, a margin works, and is only called the widest if it is" {
  company = each(Company.all)
  var doubtful = 0, certain = 0
  for seed in 0..150 {
    play = company.play(seed)
    truth = model.widest_margin(play, 30)
    for steps in 0..4000 by 200 {
      found = widest_below(play, 31, steps) else continue
      expect truth is some(widest) and found.margin <= widest
      if found.is_certain {
        expect found.margin == truth
        certain += 1
      } else {
        doubtful += 1
      }
    }
  }

  expect doubtful > 10 and certain > 100
}

test "a search that gives up on 0:33 doesn't hide that 0:52 is easy" {
  play = hiring.with_hires(samples.farce(), 7)
  steps = 20_000_000
  expect try_margin(play, 33, steps) == :unknown  // This is the first to be tried.
  expect widest_below(play, 67, steps) is some(widest) and widest.margin >= 52
}
