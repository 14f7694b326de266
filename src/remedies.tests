import ./samples

test "cast lines are only cleared by a search that ends, unless the obstacle has no fixed role" {
  (cast_line, steps) = (each("", "cast Anke: Thief", "cast Anke: Guard"), each(0, 1_000_000))
  play = samples.on_stage("""
    character Guard: coat
    character Thief: coat
    actor Anke: anyone
    actor Bo: anyone
    {cast_line}
    scene One
      Guard: 0:00 left to 1:00 left
      Guard: 1:29 right to 2:00 right
      Thief: 5:00 left to 6:00 left
    """)
  expect beyond_hiring(play, Timing(play), [[0, 1]], steps)
    == if steps == 0 and cast_line == "cast Anke: Guard" { :recast([]) } else { :restage }
}

test "unwilling actors are listed as they're declared, each blamed role once, and no other" {
  play = samples.on_stage("""
    character Guard: coat
    character Thief: coat
    character Cook: coat
    character Maid: coat
    character Judge: coat
    actor Anke: Judge
    actor Bo: Judge
    cast Anke: Thief, Cook, Judge
    cast Bo: Guard, Maid
    scene One
      Guard: 0:00 left to 1:00 left
      Cook: 2:00 left to 3:00 left
      Thief: 4:00 left to 5:00 left
      Guard: 6:00 left to 7:00 left
      Judge: 8:00 left to 9:00 left
      Maid: 10:00 left to 11:00 left
    """)
  expect beyond_hiring(play, Timing(play), [[0, 1], [2, 3, 4]], 0) == :recast([
    FixedRole { role: 2, actor: 0 },
    FixedRole { role: 1, actor: 0 },
    FixedRole { role: 0, actor: 1 },
  ])
}
