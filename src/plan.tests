import ./samples

// The Guard leaves by the left at 1:00, and the Queen enters as given.
fn guard_then_queen(entrance: Str) -> Play {
  samples.on_stage("""
    character Guard: coat
    character Queen: gown
    actor Anke: anyone
    actor Bo: Queen
    scene One
      Guard: 0:00 left to 1:00 left
      Queen: {entrance} to 9:00 left
    """)
}

fn passes(play: Play, casting: [ActorId], calls: [Call]) -> Bool {
  Plan.checked(play, casting, calls) is not none
}

test "each character needs one willing actor" {
  play = guard_then_queen("5:00 left")
  expect passes(play, [0, 0], []) and passes(play, [0, 1], [])
  expect not passes(play, [1, 0], []) and not passes(play, [0, 2], [])
  expect not passes(play, [0], []) and not passes(play, [0, 0, 0], [])
}

test "a fixed role goes to the actor who is named for it, who may have others too" {
  (named, actor) = (each(0..2), each(0..2))
  play = Play { ..guard_then_queen("5:00 left"), fixed: Map.of_pairs([(1, named)]) }
  expect passes(play, [0, actor], []) == (actor == named)
}

test "a role that's fixed to an unwilling actor goes to nobody" {
  play = Play { ..guard_then_queen("5:00 left"), fixed: Map.of_pairs([(0, 1)]) }
  expect not passes(play, [each(0..2), each(0..2)], [])
}

test "nobody plays two people at once" {
  play = guard_then_queen("0:59 left")
  expect passes(play, [0, 1], []) and not passes(play, [0, 0], [])
}

test "a gap covers the change and the walk, to the second" {
  expect passes(guard_then_queen("2:00 left"), [0, 0], [])
  expect not passes(guard_then_queen("1:59 left"), [0, 0], [])
  expect passes(guard_then_queen("2:30 right"), [0, 0], [])
  expect not passes(guard_then_queen("2:29 right"), [0, 0], [])
}

test "a call leaves time for the walk, before it or after it" {
  side = each(0..3)
  start = each(59, 60, 61, 89, 90, 91)
  length = each(19, 20)
  call = Call { from: 0, to: 1, side, start, end: start + length }
  expect passes(guard_then_queen("1:50 right"), [0, 0], [call])
    == (length == 20 and (side, start) is (0, 60) | (1, 90))
}

test "the dresser needs time to walk between calls, and isn't called for nothing" {
  play = samples.on_stage("""
    character Guard: coat
    character Porter: coat
    character Queen: gown
    character Maid: gown
    actor Anke: anyone
    actor Bo: anyone
    scene One
      Guard: 0:00 left to 1:00 left
      Porter: 0:00 right to 1:00 right
      Queen: 5:00 left to 6:00 left
      Maid: 5:00 right to 6:00 right
    """)
  first = Call { from: 0, to: 2, side: 0, start: 60, end: 80 }
  start = each(60, 80, 109, 110)
  second = Call { from: 1, to: 3, side: 1, start, end: start + 20 }
  expect passes(play, [0, 1, 0, 1], [first, second]) == (start == 110)
  expect not passes(play, [0, 1, 1, 0], [first])
}

test "a change has only one call, though there's time for two" {
  play = guard_then_queen("5:00 left")
  first = Call { from: 0, to: 1, side: 0, start: 60, end: 80 }
  second = Call { ..first, start: 80, end: 100 }
  expect passes(play, [0, 0], [first]) and passes(play, [0, 0], [second])
  expect not passes(play, [0, 0], [first, second])
}

test "the dresser isn't called if the costume stays the same" {
  costume = each("coat", "gown")
  play = samples.on_stage("""
    character Guard: coat
    actor Anke: anyone
    scene One
      Guard: 0:00 left to 1:00 left
      Guard: 5:00 left to 6:00 left, in {costume}
    """)
  call = Call { from: 0, to: 1, side: 0, start: 60, end: 80 }
  expect passes(play, [0], [call]) == (costume == "gown")
}

test "a call that isn't needed still has to fit its gap" {
  call = Call { from: 0, to: 1, side: 0, start: 60, end: 80 }
  wrong = each(Call { ..call, end: 79 }, Call { ..call, from: 2 }, Call { ..call, to: 2 })
  expect not passes(guard_then_queen("5:00 left"), [0, 0], [wrong])
}

test "a gap has the margin left after the change and the walk, to the second" {
  margin = each(19, 20, 21)
  expect passes(Play { ..guard_then_queen("2:50 right"), margin }, [0, 0], []) == (margin <= 20)
}

test "a wait for the dresser can't use up the margin, even if the actor could manage alone" {
  play = Play { ..guard_then_queen("5:00 right"), margin: 20 }
  start = each(230, 231)
  call = Call { from: 0, to: 1, side: 0, start, end: start + 20 }
  expect passes(play, [0, 0], [call]) == (start == 230)
}

test "two characters who share a costume and a side are owed the margin, but one alone isn't" {
  second = each("Guard", "Thief")
  written = samples.on_stage("""
    character Guard: coat
    character Thief: coat
    actor Anke: anyone
    scene One
      Guard: 0:00 left to 1:00 left
      {second}: 1:19 left to 2:00 left
      Thief: 5:00 left to 6:00 left
    """)
  expect passes(Play { ..written, margin: 19 }, [0, 0], [])
  expect passes(Play { ..written, margin: 20 }, [0, 0], []) == (second == "Guard")
}

fn guard_returns(entrance: Str, margin: Seconds) -> Play {
  written = samples.on_stage("""
    character Guard: coat
    actor Anke: anyone
    scene One
      Guard: 0:00 left to 1:00 left
      Guard: {entrance} to 9:00 left, in gown
    """)
  Play { ..written, margin }
}

test "an own return is owed what it would have with the dresser to itself, up to the margin" {
  at_once = Call { from: 0, to: 1, side: 0, start: 60, end: 80 }
  delayed = Call { ..at_once, start: 61, end: 81 }
  margin = each(44, 45, 46, 600)
  play = guard_returns("2:05 left", margin)
  expect passes(play, [0], [at_once]) and not passes(play, [0], [])
  expect passes(play, [0], [delayed]) == (margin == 44)
}

test "an own return is never owed less than nothing" {
  call = Call { from: 0, to: 1, side: 0, start: 60, end: 80 }
  expect passes(guard_returns("1:20 left", 30), [0], [call])
  expect not passes(guard_returns("1:19 left", 30), [0], [call])
}
