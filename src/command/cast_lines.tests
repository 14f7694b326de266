// Roles that are fixed by cast lines.
import server/scenarios
import ../main { gate, mistake, printed, run_at_gate, run_play, with_tool }
import ../party { Party, role_lines }

// Returns a play with `early` above its scenes, from line 13, and `late` below them.
fn ball(early: Str, late: Str = "") -> Text {
  """
    character Guard: coat
    character Thief: coat
    character Queen: gown
    character Cook: coat
    actor Anke: anyone
    actor Bo: anyone
    {early}
    scene The gate
      Guard: 0:00 left to 6:00 left
      Thief: 1:00 right to 4:00 right
    scene The ball
      Queen: 10:00 right to 15:00 right
      Cook: 11:00 left to 13:00 left
    {late}
    """
}

test "a fixed role is marked in the cast table alone, and its actor is dealt others"
    with scenarios {
  with_tool(() => {
    expect run_at_gate(ball("cast Bo: Guard")) == printed(0, """
      == The cast ==
      Actor  On stage  Roles
      Anke       8:00  Thief, Queen
      Bo         8:00  Guard*, Cook
      * Fixed by a cast line.

      No casting that works shares the stage time more evenly.

      == Anke ==
      Enter  From    Exit  To     As     In    Scene
       1:00  right   4:00  right  Thief  coat  The gate
               > change (1:50), 4:10 to spare
      10:00  right  15:00  right  Queen  gown  The ball

      == Bo ==
      Enter  From   Exit  To    As     In    Scene
       0:00  left   6:00  left  Guard  coat  The gate
               > 5:00 to spare
      11:00  left  13:00  left  Cook   coat  The ball

      == The dresser ==
      Nobody needs help tonight.
      """)
  })
}

test "an actor's cast lines add up, though another casting would be more even" with scenarios {
  with_tool(() => {
    play = ball("cast anke: QUEEN", "cast Anke: Guard  # since March")
    expect run_at_gate(play) == printed(0, """
      == The cast ==
      Actor  On stage  Roles
      Anke      11:00  Guard*, Queen*
      Bo         5:00  Thief, Cook
      * Fixed by a cast line.

      No casting that works shares the stage time more evenly.

      == Anke ==
      Enter  From    Exit  To     As     In    Scene
       0:00  left    6:00  left   Guard  coat  The gate
               > change (1:50), walk to right (0:30), 1:40 to spare
      10:00  right  15:00  right  Queen  gown  The ball

      == Bo ==
      Enter  From    Exit  To     As     In    Scene
       1:00  right   4:00  right  Thief  coat  The gate
               > walk to left (0:30), 6:30 to spare
      11:00  left   13:00  left   Cook   coat  The ball

      == The dresser ==
      Nobody needs help tonight.
      """)
  })
}

test "a hire only gets what isn't fixed" with scenarios {
  with_tool(() => {
    play = ball("cast Bo: Guard, Queen\ncast Anke: Thief")
    expect run_at_gate(play, "--hire 1") == printed(0, """
      == The cast ==
      Actor   On stage  Roles
      Anke        3:00  Thief*
      Bo         11:00  Guard*, Queen*
      Hire 1      2:00  Cook
      * Fixed by a cast line.

      No casting that works shares the stage time more evenly.

      == Anke ==
      Enter  From   Exit  To     As     In    Scene
       1:00  right  4:00  right  Thief  coat  The gate

      == Bo ==
      Enter  From    Exit  To     As     In    Scene
       0:00  left    6:00  left   Guard  coat  The gate
               > change (1:50), walk to right (0:30), 1:40 to spare
      10:00  right  15:00  right  Queen  gown  The ball

      == Hire 1 ==
      Enter  From   Exit  To    As    In    Scene
      11:00  left  13:00  left  Cook  coat  The ball

      == The dresser ==
      Nobody needs help tonight.
      """)
  })
}

test "a role that's fixed twice, or to a hire, ends with 2" with scenarios {
  with_tool(() => {
    expect run_at_gate(ball("cast Bo: Queen\ncast Bo: Guard, Queen"))
      == mistake("line 14: Bo is already cast as Queen")
    expect run_at_gate(ball("cast Hire 1: Queen"), "--hire 1")
      == mistake(`line 13: no actor called "Hire 1" is declared above`)
  })
}

test "a name that ends in * can't make a role look fixed" with scenarios {
  with_tool(() => {
    play = gate.replace("Guard", "Frau*")
    expect run_play(play).stdout.contains("\nAnke       7:50  Frau*, Queen\n")
    expect run_play("{play}cast Bo: Thief") == mistake(
      `the character "Frau*" can't end in * in a play with cast lines, since that marks a fixed role`
    )
  })
}

test "a refusal names the fixed roles that it shows, and no others" with scenarios {
  with_tool(() => {
    play = """
      character Guard: coat
      character Thief: coat
      character Queen: gown
      character Cook: coat
      actor Anke: anyone
      actor Bo: anyone but Queen
      cast Bo: Cook, Thief
      scene The gate
        Guard: 0:00 left to 4:00 left
        Thief: 1:00 right to 4:30 right
        Queen: 2:00 right to 5:00 right
      scene The kitchen
        Cook: 10:00 left to 12:00 left
      """
    expect run_at_gate(play) == printed(1, """
      The play can't be cast with 2 actors. These scenes are why.

      == The gate ==
      Enter  From   Exit  To     As     In    Scene
       0:00  left   4:00  left   Guard  coat  The gate
       1:00  right  4:30  right  Thief  coat  The gate
       2:00  right  5:00  right  Queen  gown  The gate

      At 2:00, 3 characters are on stage together: Guard, Thief and Queen.
      Bo is cast as Thief.
      Only Anke will play Queen.

      You need 1 more actor. Run again with --hire 1 for the plan.
      """)
  })
}

test "cast lines that clash are refused, and no hire is advised" with scenarios {
  with_tool(() => {
    expect run_at_gate(ball("cast Bo: Cook, Thief, Guard\ncast Anke: Queen")) == printed(1, """
      The play can't be cast with 2 actors. These scenes are why.

      == The gate ==
      Enter  From   Exit  To     As     In    Scene
       0:00  left   6:00  left   Guard  coat  The gate
       1:00  right  4:00  right  Thief  coat  The gate

      At 1:00, 2 characters are on stage together: Guard and Thief.
      Bo is cast as Guard and Thief.

      No number of actors would help, since these are fixed roles, or characters' own changes and walks.
      Change the cast lines or the timings, and run again to check the rest of the play.
      """)
  })
}

test "a role that's fixed to an unwilling actor is refused, and the advice says who"
    with scenarios {
  with_tool(() => {
    play = """
      sides left, right
      walk left to right: 0:30
      costume coat: on 0:10 off 0:10
      character Guard: coat
      character Queen: coat
      actor Anke: anyone
      actor Bo: anyone but Queen
      cast Bo: Queen
      scene The gate
        Guard: 0:00 left to 1:00 left
      scene The ball
        Queen: 5:00 right to 9:00 right
      """
    expect run_play(play) == printed(1, """
      The play can't be cast with 2 actors. These scenes are why.

      == The ball ==
      Enter  From   Exit  To     As     In    Scene
       5:00  right  9:00  right  Queen  coat  The ball

      Bo is cast as Queen.

      Bo isn't willing to play Queen.
      No number of actors would help, since these are fixed roles, or characters' own changes and walks.
      Change the cast lines or the timings, and run again to check the rest of the play.
      """)
  })
}

test "a cast line doesn't make its actor willing, with or without a hire" with scenarios {
  (options, company) = each(("", 2), ("--margin most", 2), ("--hire 1", 3))
  with_tool(() => {
    play = ball("cast Bo: Queen").replace("Bo: anyone", "Bo: anyone but Queen")
    expect run_at_gate(play, options) == printed(1, """
      The play can't be cast with {company} actors. These scenes are why.

      == The ball ==
      Enter  From    Exit  To     As     In    Scene
      10:00  right  15:00  right  Queen  gown  The ball

      Bo is cast as Queen.

      Bo isn't willing to play Queen.
      No number of actors would help, since these are fixed roles, or characters' own changes and walks.
      Change the cast lines or the timings, and run again to check the rest of the play.
      """)
  })
}

test "a cast line isn't blamed for its character's own return" with scenarios {
  with_tool(() => {
    ran = run_at_gate(ball("cast Bo: Cook, Guard", "  Cook: 13:29 right to 14:00 right"))
    expect ran.exit_code == 1 and ran.stdout.contains("\nBo is cast as Cook.\n")
    expect ran.stdout.contains("would help, since these are characters' own changes and walks.\n")
  })
}

test "a fixed role who is a second short for their own walk is sent to be retimed" with scenarios {
  with_tool(() => {
    play = """
      sides left, right
      walk left to right: 0:30
      costume coat: on 0:10 off 0:10
      character Guard: coat
      character Queen: coat
      actor Anke: anyone
      actor Bo: anyone
      cast Bo: Guard
      scene The gate
        Guard: 0:00 left to 1:00 left
        Guard: 1:29 right to 2:00 right
      scene The ball
        Queen: 5:00 right to 9:00 right
      """
    expect run_play(play) == printed(1, """
      The play can't be cast with 2 actors. These scenes are why.

      == The gate ==
      Enter  From   Exit  To     As     In    Scene
       0:00  left   1:00  left   Guard  coat  The gate
       1:29  right  2:00  right  Guard  coat  The gate

      Bo is cast as Guard.

      Change and walk    At   Gap  Alone  With dresser
      Guard to Guard   1:00  0:29   0:30          0:30  0:01 short

      No number of actors would help, since these are characters' own changes and walks.
      Give them more time or quicker costumes, and run again to check the rest of the play.
      """)
  })
}

test "a cast line is blamed for keeping an actor from crossing as another role" with scenarios {
  (company, runner) = each(
    ("actor Anke: anyone\nactor Bo: anyone\ncast Bo: Runner", "Bo is cast as Runner."),
    ("actor Anke: Guard\nactor Bo: anyone", "Only Bo will play Runner."),
  )
  with_tool(() => {
    play = """
      sides left, right
      walk left to right: 1:00
      costume coat: on 0:10 off 0:10
      character Guard: coat
      character Runner: coat
      {company}
      cast Anke: Guard
      scene The gate
        Guard: 0:00 left to 1:00 left
        Runner: 1:10 left to 1:30 right
        Guard: 1:40 right to 3:00 right
      """
    expect run_play(play) == printed(1, """
      The play can't be cast with 2 actors. These scenes are why.

      == The gate ==
      Enter  From   Exit  To     As      In    Scene
       0:00  left   1:00  left   Guard   coat  The gate
       1:10  left   1:30  right  Runner  coat  The gate
       1:40  right  3:00  right  Guard   coat  The gate

      Anke is cast as Guard.
      {runner}

      Change and walk    At   Gap  Alone  With dresser
      Guard to Guard   1:00  0:40   1:00          1:00  0:20 short

      No number of actors would help, since these are fixed roles, or characters' own changes and walks.
      Change the cast lines or the timings, and run again to check the rest of the play.
      """)
  })
}

// Each actor has rehearsed a lead, who is in the same scene but long gone when the guests arrive.
test "leads who are long gone don't hide that the guests need one more actor" with scenarios {
  size = each(6..=20)
  var play = Party.of(size).scene()
  for n in 1..=size {
    play += role_lines("Lead {n}", [(2 * n, 2 * n + 1)])
      + "actor A{n}: anyone\ncast A{n}: Lead {n}\n"
  }

  play += "cast A1: Maid, Cook"
  with_tool(() => {
    ran = run_at_gate(play)
    expect ran.exit_code == 1 and ran.stdout.count(" Party\n") == size + 2
    expect not ran.stdout.contains("Lead")
      and ran.stdout.ends_with(
        "\nA1 is cast as Maid and Cook.\n\n"
          + "You need 1 more actor. Run again with --hire 1 for the plan.\n"
      )

    unrehearsed = play.lines().filter(line => not line.contains(": Lead"))
    expect ran == run_at_gate(unrehearsed.join("\n"))
  })
}

test "the most margin is the widest that keeps the cast lines" with scenarios {
  with_tool(() => {
    play = """
      character Guard: coat
      character Thief: coat
      character Queen: gown
      actor Anke: anyone
      actor Bo: anyone
      cast Anke: Guard, Queen
      scene The gate
        Guard: 0:00 left to 4:00 left
        Thief: 1:00 right to 4:00 right
      scene The ball
        Queen: 5:20 right to 9:00 right
      """
    expect run_at_gate(play, "--margin most") == printed(0, """
      == The cast ==
      Actor  On stage  Roles
      Anke       7:40  Guard*, Queen*
      Bo         3:00  Thief
      * Fixed by a cast line.

      No casting that works shares the stage time more evenly.

      == The margin ==
      The margin is 0:15, the widest that works.

      == Anke ==
      Enter  From   Exit  To     As     In    Scene
       0:00  left   4:00  left   Guard  coat  The gate
               > change WITH THE DRESSER at left (4:00 to 4:35), walk to right (0:30), 0:15 to spare
       5:20  right  9:00  right  Queen  gown  The ball

      == Bo ==
      Enter  From   Exit  To     As     In    Scene
       1:00  right  4:00  right  Thief  coat  The gate

      == The dresser ==
      From  Until  Side  Actor  Change        To spare  Alone
      4:00   4:35  left  Anke   coat to gown      0:15  1:00 late
      """)
  })
}

test "a margin that the cast lines can't keep gets the offer of one that they can" with scenarios {
  with_tool(() => {
    expect run_at_gate(ball("cast Anke: Guard, Queen"), "--margin 3:00").stdout.ends_with("""
      No number of actors would help, since these are fixed roles, or characters' own changes and walks.
      Change the cast lines or the timings, and run again to check the rest of the play.
      Or run with --margin 2:55, the widest that works.

      """)
  })
}
