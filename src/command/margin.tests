// The margin line, and the --margin option.
import server/scenarios { CommandResult }
import ../main {
  gate, gate_with_queen_at, mistake, printed, run_at_gate, run_play, rushed_report, with_tool,
}

const court = """
  character Guard: coat
  character Thief: coat
  character Judge: coat
  actor Anke: Guard, Judge
  actor Bo: Thief, Judge
  scene The gate
    Thief: 0:00 right to 4:00 right
    Guard: 2:00 left to 4:50 left
  scene The court
    Judge: 5:00 left to 7:00 left
  """

test "a margin costs a casting that's more even, whether the file or the option asks"
    with scenarios {
  with_tool(() => {
    expected = printed(0, """
      == The cast ==
      Actor  On stage  Roles
      Anke       2:50  Guard
      Bo         6:00  Thief, Judge

      No casting that works shares the stage time more evenly.

      == The margin ==
      The margin is 0:20.

      == Anke ==
      Enter  From  Exit  To    As     In    Scene
       2:00  left  4:50  left  Guard  coat  The gate

      == Bo ==
      Enter  From   Exit  To     As     In    Scene
       0:00  right  4:00  right  Thief  coat  The gate
               > walk to left (0:30), 0:30 to spare
       5:00  left   7:00  left   Judge  coat  The court

      == The dresser ==
      Nobody needs help tonight.
      """)
    expect run_at_gate("margin 0:20\n{court}") == expected
    expect run_at_gate(court, "--margin 0:20") == expected
    expect run_at_gate("margin 9:00\n{court}", "--margin 0:20") == expected
  })
}

test "a margin of 0:00 is the same as none, and replaces the file's" with scenarios {
  with_tool(() => {
    expected = printed(0, """
      == The cast ==
      Actor  On stage  Roles
      Anke       4:50  Guard, Judge
      Bo         4:00  Thief

      No casting that works shares the stage time more evenly.

      == Anke ==
      Enter  From  Exit  To    As     In    Scene
       2:00  left  4:50  left  Guard  coat  The gate
               > 0:10 to spare
       5:00  left  7:00  left  Judge  coat  The court

      == Bo ==
      Enter  From   Exit  To     As     In    Scene
       0:00  right  4:00  right  Thief  coat  The gate

      == The dresser ==
      Nobody needs help tonight.
      """)
    expect run_at_gate("margin 0:20\n{court}", "--margin 0:00") == expected
    expect run_at_gate("margin 0:00\n{court}") == expected
    expect run_at_gate(court) == expected
  })
}

test "a second margin line or a bad value ends with 2, and names the margin" with scenarios {
  value = each("20", "0:60", "-0:20", "1000:00:00", "least")
  with_tool(() => {
    expect run_at_gate("margin 0:20\n{court}\nmargin 0:30", "--margin 0:10")
      == mistake("line 18: the margin is given twice")
    ran = run_at_gate(court, "--margin {value}")
    expect ran.exit_code == 2 and ran.stdout == "" and ran.stderr.contains("--margin")
  })
}

test "own returns that enter together are listed as the play has them" with scenarios {
  with_tool(() => {
    ran = run_at_gate("""
      margin 0:20
      character Guard: coat
      character Thief: coat
      character Cook: coat
      actor Anke: Guard
      actor Bo: Thief
      actor Cem: Cook
      scene One
        Guard: 0:00 left to 1:00 left
        Thief: 0:00 left to 1:10 left
        Cook: 0:00 left to 0:50 left
        Thief: 1:40 right to 2:00 right
        Guard: 1:40 right to 2:00 right
        Cook: 1:40 right to 2:00 right
      """)
    expect ran.stdout.contains("""
      The script leaves less for these:
      Exit  Enter  As     To spare
      1:10   1:40  Thief      0:00
      1:00   1:40  Guard      0:10

      == Anke ==
      """)
  })
}

test "a refusal counts what each gap is owed, and offers the widest margin" with scenarios {
  with_tool(() => {
    expect run_play(gate, "--margin 0:20") == printed(1, """
      The play can't be cast with 2 actors and a margin of 0:20. These scenes are why.

      == The gate + The ball ==
      Enter  From   Exit  To     As     In    Scene
       0:00  left   4:00  left   Guard  coat  The gate
       1:00  right  4:30  right  Thief  coat  The gate
       5:10  right  9:00  right  Queen  gown  The ball

      At 1:00, 2 characters are on stage together: Guard and Thief.
      Only Bo will play Thief.
      Only Anke will play Queen.

      Change and walk    At   Gap  Alone  With dresser
      Guard to Queen   4:00  1:10   2:20          1:05  0:15 short
      Thief to Queen   4:30  0:40   1:50          0:35  0:15 short

      You need 1 more actor. Run again with --hire 1 for the plan.
      Or run with --margin 0:05, the widest that works.
      """)
    expect run_play(gate, "--margin 0:05").exit_code == 0
    expect run_play(gate, "--margin 0:06").exit_code == 1
  })
}

test "a margin of 0:00 is offered if it works, and none if it doesn't" with scenarios {
  with_tool(() => {
    expect run_play(gate_with_queen_at("5:05"), "--margin 0:20").stdout
      .ends_with("for the plan.\nOr run with --margin 0:00, the widest that works.\n")
    ran = run_play(gate_with_queen_at("5:04"), "--margin 0:20")
    expect ran == printed(1, """
      The play can't be cast with 2 actors and a margin of 0:20. These scenes are why.

      == The gate + The ball ==
      Enter  From   Exit  To     As     In    Scene
       0:00  left   4:00  left   Guard  coat  The gate
       1:00  right  4:30  right  Thief  coat  The gate
       5:04  right  9:00  right  Queen  gown  The ball

      At 1:00, 2 characters are on stage together: Guard and Thief.
      Only Bo will play Thief.
      Only Anke will play Queen.

      Change and walk    At   Gap  Alone  With dresser
      Guard to Queen   4:00  1:04   2:20          1:05  0:21 short
      Thief to Queen   4:30  0:34   1:50          0:35  0:21 short

      You need 1 more actor. Run again with --hire 1 for the plan.
      """)
  })
}

test "an offer may be over a minute, however much was asked" with scenarios {
  with_tool(() => {
    ran = run_play(gate_with_queen_at("7:35"), "--margin 999:59:59")
    expect ran.stdout.ends_with("Or run with --margin 2:30, the widest that works.\n")
  })
}

test "own returns that can't share the dresser are offered a margin, and no hire" with scenarios {
  with_tool(() => {
    play = """
      character Guard: coat
      character Thief: coat
      actor Anke: anyone
      actor Bo: anyone
      scene The gate
        Guard: 0:00 left to 4:00 left
        Thief: 1:00 left to 4:10 left
      scene The ball
        Thief: 5:10 left to 9:00 left, in gown
        Guard: 5:30 left to 9:00 left, in gown
      """
    expect run_at_gate(play, "--margin 0:20") == printed(1, """
      The play can't be cast with 2 actors and a margin of 0:20. These scenes are why.

      == The gate + The ball ==
      Enter  From  Exit  To    As     In    Scene
       0:00  left  4:00  left  Guard  coat  The gate
       1:00  left  4:10  left  Thief  coat  The gate
       5:10  left  9:00  left  Thief  gown  The ball
       5:30  left  9:00  left  Guard  gown  The ball

      At 1:00, 2 characters are on stage together: Guard and Thief.
      At 5:30, 2 characters are on stage together: Thief and Guard.

      Change and walk    At   Gap  Alone  With dresser
      Guard to Thief   4:00  1:10   1:50          0:35  needs the dresser
      Guard to Guard   4:00  1:30   1:50          0:35  needs the dresser
      Thief to Thief   4:10  1:00   1:50          0:35  needs the dresser
      Thief to Guard   4:10  1:20   1:50          0:35  needs the dresser

      No number of actors would help, since these are characters' own changes and walks.
      Give them more time or quicker costumes, and run again to check the rest of the play.
      Or run with --margin 0:10, the widest that works.
      """)
  })
}

test "the most margin counts a wait for the dresser" with scenarios {
  with_tool(() => {
    play = """
      character Guard: coat
      character Thief: coat
      character Queen: gown
      character Duchess: gown
      actor Anke: Guard, Queen
      actor Bo: Thief, Duchess
      scene The gate
        Guard: 0:00 left to 4:00 left
        Thief: 1:00 left to 4:10 left
      scene The ball
        Duchess: 5:10 left to 9:00 left
        Queen: 5:30 left to 9:00 left
      """
    expect run_at_gate(play, "--margin most") == printed(0, """
      == The cast ==
      Actor  On stage  Roles
      Anke       7:30  Guard, Queen
      Bo         7:00  Thief, Duchess

      No casting that works shares the stage time more evenly.

      == The margin ==
      The margin is 0:10, the widest that works.

      == Anke ==
      Enter  From  Exit  To    As     In    Scene
       0:00  left  4:00  left  Guard  coat  The gate
               > change WITH THE DRESSER at left (4:45 to 5:20), 0:10 to spare
       5:30  left  9:00  left  Queen  gown  The ball

      == Bo ==
      Enter  From  Exit  To    As       In    Scene
       1:00  left  4:10  left  Thief    coat  The gate
               > change WITH THE DRESSER at left (4:10 to 4:45), 0:25 to spare
       5:10  left  9:00  left  Duchess  gown  The ball

      == The dresser ==
      From  Until  Side  Actor  Change        To spare  Alone
      4:10   4:45  left  Bo     coat to gown      0:25  0:50 late
      4:45   5:20  left  Anke   coat to gown      0:10  0:20 late
      """)
  })
}

test "the most margin stops at a minute, and isn't held back by own returns" with scenarios {
  with_tool(() => {
    play = """
      character Mira: coat
      actor Anke: anyone
      scene The platform
        Mira: 0:00 left to 2:00 left
        Mira: 2:10 left to 4:00 left
        Mira: 4:45 right to 6:00 right
      scene The ball
        Mira: 7:55 right to 9:00 right, in gown
        Mira: 9:40 right to 12:00 right
      """
    expect run_at_gate(play, "--margin most") == printed(0, """
      == The cast ==
      Actor  On stage  Roles
      Anke       8:30  Mira

      No casting that works shares the stage time more evenly.

      == The margin ==
      The margin is 1:00.
      The script leaves less for these:
      Exit  Enter  As    To spare
      4:00   4:45  Mira      0:15
      9:00   9:40  Mira      0:15

      == Anke ==
      Enter  From    Exit  To     As    In    Scene
       0:00  left    2:00  left   Mira  coat  The platform
               > 0:10 to spare
       2:10  left    4:00  left   Mira  coat  The platform
               > walk to right (0:30), 0:15 to spare
       4:45  right   6:00  right  Mira  coat  The platform
               > change WITH THE DRESSER at right (6:00 to 6:35), 1:20 to spare
       7:55  right   9:00  right  Mira  gown  The ball
               > change WITH THE DRESSER at right (9:00 to 9:25), 0:15 to spare
       9:40  right  12:00  right  Mira  coat  The ball

      == The dresser ==
      From  Until  Side   Actor  Change        To spare  Alone
      6:00   6:35  right  Anke   coat to gown      1:20  0:05 to spare
      9:00   9:25  right  Anke   gown to coat      0:15  0:40 late
      """)
  })
}

test "the most margin replaces the file's, may be 0:00, and counts the hires" with scenarios {
  with_tool(() => {
    tight = "margin 0:20\n" + gate_with_queen_at("5:05")
    expect run_play(tight, "--margin most").stdout
      .contains("\n\n== The margin ==\nThe margin is 0:00, the widest that works.\n\n== Anke ==\n")
    expect run_play(tight, "--margin most --hire 1").stdout.contains("\nThe margin is 1:00.\n")
  })
}

test "the most margin changes nothing for a play that can't be cast at all" with scenarios {
  with_tool(() => {
    rushed = "margin 0:20\n" + gate_with_queen_at("5:04")
    expect run_play(rushed, "--margin most")
      == CommandResult { exit_code: 1, stdout: rushed_report }
  })
}
