import random { Rng }
import ./effort { OutOfEffort }
import ./model { Company }
import ./parser
import ./party { Party, Span, role_lines }
import ./planted
import ./play { Appearance, Cue }
import ./samples

test "every play that can be cast gets a plan that passes the check" (company: Company, seed: Int) {
  play = company.play(seed)
  expect (decide(play, 1_000_000) is :cast(_, _, _)) == model.can_be_cast(play)
}

const plenty = 20_000_000

// Returns efforts that run out at every stage of a small play, and one that never does.
fn efforts() -> List<Int> { List.filled_by(20, n => 20 * n * n * n) + [plenty] }

test "whenever the effort runs out, a play that can be cast gets a true plan or no verdict" {
  company = each(Company.all)
  var undecided = 0, left_uneven = 0
  for seed in 0..250 {
    play = company.play(seed)
    if not model.can_be_cast(play) { continue }

    for steps in efforts() {
      verdict = decide(play, steps) catch _ {
        undecided += 1
        continue
      }

      :cast(plan, is_most_even, _) = verdict else panic("a play that can be cast was refused")
      expect plan.play == play and model.works(play, plan.casting)
      if not model.is_most_even(play, plan.casting) {
        expect not is_most_even
        left_uneven += 1
      }
    }
  }

  expect undecided > 10 and left_uneven > 5
}

test "whenever the effort runs out, a play that can't be cast gets true advice or no verdict" {
  company = each(Company.all)
  var restaged = 0
  for seed in 0..100 {
    play = company.play(seed)
    fewest = model.fewest_hires(play)
    if fewest == 0 { continue }

    for steps in efforts() {
      verdict = decide(play, steps) catch _ { continue }
      :impossible(blamed, remedy, _) = verdict else panic("a play that can't be cast got a plan")
      excerpts = blamed.map(obstacle => model.excerpt(play, obstacle))
      expect not excerpts.is_empty() and not excerpts.any(excerpt => model.can_be_cast(excerpt))
      match remedy {
        :hire(:exactly(count)) => expect fewest == count
        :hire(:at_most(count)) => expect fewest is some(needed) and needed <= count
        :restage | :recast(_) => {
          // Only the scenes that no hire would help are shown.
          expect fewest is none and excerpts.all(excerpt => model.fewest_hires(excerpt) is none)
          restaged += 1
        }
        :hire(:unknown) => expect steps < plenty
      }
    }
  }

  expect restaged > 50
}

test "whenever the effort runs out, a margin that's offered gets a plan with the same effort" {
  var offered = 0
  for seed in 0..200 {
    play = Company.cautious.play(seed)
    if model.can_be_cast(play) { continue }

    truth = model.widest_margin(play, play.margin)
    for steps in efforts() {
      verdict = decide(play, steps) catch _ { continue }
      :impossible(_, _, narrower) = verdict else panic("a play that can't be cast got a plan")
      if steps == plenty {
        expect narrower == truth.map(margin => Widest { margin, is_certain: true })
      }

      widest = narrower else continue
      expect gets_plan(Play { ..play, margin: widest.margin }, steps)
      expect widest.margin == truth or not widest.is_certain
      offered += 1
    }
  }

  expect offered > 100
}

test "whenever the effort runs out, the most margin gives the verdict that asking for it would" {
  company = each(Company.all)
  var certain = 0, doubtful = 0, refused = 0
  for seed in 0..80 {
    play = company.play(seed)
    truth = model.widest_margin(play, 60)
    for steps in efforts() {
      bare = decide(Play { ..play, margin: 0 }, steps) catch _ {
        expect decide_with_most_margin(play, steps) fails OutOfEffort {}
        continue
      }

      verdict = decide_with_most_margin(play, steps)
      :cast(plan, is_most_even, widest) = verdict else {
        expect verdict == bare and truth is none
        refused += 1
        continue
      }

      expect decide(plan.play, steps) == :cast(plan, is_most_even, none)
      expect model.works(plan.play, plan.casting)
      expect (widest is none) == (plan.play.margin == 60)
      if widest?.is_certain == false {
        expect steps < plenty
        doubtful += 1
      } else {
        expect plan.play.margin == truth
        certain += 1
      }
    }
  }

  expect certain > 100 and doubtful > 0 and refused > 100
}

// Small plays won't do here, since their searches seldom give up on one number and not on a larger.
test "the advice is the fewest hires that get a plan with the same effort" {
  written = samples.farce()
  var doubtful = 0
  for seed in 0..30 {
    var rng = random.new(seed)
    play = Play { ..written, actors: rng.sample(written.actors, rng.below(7)) }
    steps = rng.between(50_000, 1_500_000)
    verdict = decide(play, steps) catch _ { continue }
    :impossible(_, :hire(:exactly(advised) | :at_most(advised)), _) = verdict else continue
    for count in 1..=advised {
      expect gets_plan(hiring.with_hires(play, count), steps) == (count == advised)
    }

    doubtful += Int(verdict is :impossible(_, :hire(:at_most(_)), _))
  }

  expect doubtful > 5
}

fn gets_plan(play: Play, steps: Int) -> Bool {
  verdict = decide(play, steps) catch _ { return false }
  verdict is :cast(_, _, _)
}

test "a crowded scene is named, even if there's no effort to count the hires" {
  play = samples.on_stage("""
    character Guard: coat
    character Thief: coat
    actor Anke: anyone
    scene One
      Guard: 0:00 left to 1:00 left
    scene Two
      Guard: 2:00 left to 3:00 left
      Thief: 2:00 left to 3:00 left
    """)
  expect decide(play, 0) == :impossible([[1, 2]], :hire(:unknown), none)
}

test "a play for six actors and thirty-one characters that has a plan gets one" {
  for seed in 0..100 {
    known = planted.plan(seed)
    :cast(plan, is_most_even, _) = decide(known.play, 3_000_000) else panic("it has a plan")
    if is_most_even {
      expect model.unevenness(known.play, plan.casting)
        <= model.unevenness(known.play, known.casting)
    }
  }
}

test "a full-size play that has a plan gets one with any number of that plan's roles fixed" {
  for seed in 0..100 {
    var rng = random.new(seed)
    known = planted.plan(seed)
    roles = rng.sample(List.filled_by(known.casting.size, role => Size(role)), 1 + seed % 31)
    play = Play { ..known.play, fixed: Map.of(roles, role => (role, known.casting[role])) }
    :cast(plan, _, _) = decide(play, 3_000_000) else panic("it has a plan")
    expect roles.all(role => plan.casting[role] == known.casting[role])
  }
}

test "if actors drop out of a play that has a plan, no more hires are demanded than have left" {
  left = each(1..=2)
  var demanded = 0
  for seed in 0..20 {
    known = planted.plan(seed).play
    play = Play { ..known, actors: known.actors[left..] }
    :impossible(_, remedy, _) = decide(play, 3_000_000) else continue
    expect remedy is not (:restage | :recast(_))
    if remedy is :hire(:exactly(count)) {
      expect count <= left
      demanded += 1
    }
  }

  expect demanded > 10
}

test "Ringbahn can have 0:45" {
  verdict = decide_with_most_margin(samples.ringbahn(), 10_000_000)
  expect verdict is :cast(_, _, widest) and widest == Widest { margin: 45, is_certain: true }
}

test "Ringbahn keeps the casting that was rehearsed when the Pilot leaves ten seconds sooner" {
  :cast(rehearsed, _, _) = decide(samples.ringbahn(), 10_000_000) else panic("it can be cast")
  var revised = samples.ringbahn_script.replace("house to 28:10", "house to 28:00")
  expect revised != samples.ringbahn_script
  for role, actor in rehearsed.casting {
    revised += "cast {rehearsed.play.actors[actor].name}: {rehearsed.play.characters[role]}\n"
  }

  :cast(plan, is_most_even, _) =
    decide(parser.parse(revised), 10_000_000) else panic("it still works")
  expect plan.casting == rehearsed.casting and is_most_even
}

// Moves some of Ringbahn's exits by up to 0:20, or to another side.
fn retimed_ringbahn(seed: Int) -> Play {
  var rng = random.new(seed)
  play = samples.ringbahn()
  appearances = play.appearances.map(each => {
    at = each.exit.at + if rng.chance(0.3) { rng.between(-20, 20) } else { 0 }
    side = if rng.chance(0.1) { rng.below(3) } else { each.exit.side }
    Appearance { ..each, exit: Cue { at, side } }
  })

  Play { ..play, appearances, margin: if rng.chance(0.3) { rng.below(20) } else { 0 } }
}

test "no call with under a minute to spare could have more by moving that call alone" {
  plays = match each(0..3) {
    0 => List.filled_by(100, seed => retimed_ringbahn(seed))
    1 => List.filled_by(100, seed => planted.plan(seed).play)
    else => Company.all.flat_map(company => List.filled_by(500, seed => company.play(seed)))
  }

  var kept_waiting = 0
  for play in plays {
    :cast(plan, _, _) = decide(play, 3_000_000) else continue
    for call in plan.calls {
      spare = model.spare_after(play, call)
      if spare >= 60 { continue }
      expect spare == model.most_spare(play, plan.calls, call)
      kept_waiting += Int(spare < model.most_spare(play, [], call))
    }
  }

  expect kept_waiting > 20
}

// Ways to be one actor short, though there are enough for everyone who is on stage at once.
type Shortage =
  | one_servant   // One actor is cast as the Maid and the Cook, and each guest meets one of them.
  | one_willing   // The same, but because nobody else is willing.
  | two_servants  // Two actors are cast as one each. Both meet every guest, but not each other.
  | ring          // Each of five families meets the next, and the Maid meets them all.

fn Shortage.party(self, size: Int, edit rng: Rng) -> Party {
  match self {
    :one_servant | :one_willing => Party { guests: random_guests(size, edit rng) }
    :two_servants => Party {
      guests: random_guests(size - 1, edit rng),
      maid: (100, 105),
      cook: (107, 120),
    }
    :ring => Party { guests: ring_of_guests(size * 2), maid: (100, 120), cook: (130, 131) }
  }
}

// At least one is early, and one late.
fn random_guests(count: Int, edit rng: Rng) -> List<List<Span>> {
  List.filled_by(count, n => {
    [if n == 0 or (n > 1 and rng.chance(0.5)) { party.early } else { party.late }]
  })
}

fn ring_of_guests(count: Int) -> List<List<Span>> {
  List.filled_by(count, n => {
    [n % 5, (n + 1) % 5].map(meeting => (100 + 2 * meeting, 101 + 2 * meeting))
  })
}

fn Shortage.company(self, size: Int, edit rng: Rng) -> Text {
  var lines = ""
  servant = rng.below(size)
  for n in 0..size {
    exceptions = if self == :one_willing and n != servant { " but Maid, Cook" } else { "" }
    lines += "actor A{n}: anyone{exceptions}\n"
  }

  lines + match self {
    :one_servant | :ring => "cast A{servant}: Maid, Cook\n"
    :two_servants => "cast A{servant}: Maid\ncast A{(servant + 1) % size}: Cook\n"
    :one_willing => ""
  }
}

// Each actor gets one or two leads, before the party or after it. Some meet a page, who isn't
// fixed.
test "cast lines for roles that are far from the trouble don't change the refusal" {
  shortage = each(Shortage.all)
  for seed in 0..15 {
    var rng = random.new(seed)
    size = if shortage == :ring { 5 + seed % 2 * 5 } else { 6 + seed }
    var leads = "scene Leads\n", cast_lines = ""
    for n in 0..size + rng.below(size) {
      at = 2 * n + if rng.chance(0.8) { 0 } else { 200 }
      leads += role_lines("Lead {n}", [(at, at + 1)])
      if rng.chance(0.3) { leads += role_lines("Page {n}", [(at, at + 1)]) }
      cast_lines += "cast A{n % size}: Lead {n}\n"
    }

    script = leads + shortage.party(size, edit rng).scene() + shortage.company(size, edit rng)
    verdict = decide(samples.on_stage(script), 200_000_000)
    expect verdict is :impossible(_, :hire(:exactly(1)), _)
    expect decide(samples.on_stage(script + cast_lines), 200_000_000) == verdict
  }
}
