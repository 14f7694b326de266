// Who gets the dresser, where and when.
import server/scenarios
import ../main { printed, run_at_gate, run_play, with_tool }

test "an actor is told to walk first if the dresser waits at the entrance" with scenarios {
  with_tool(() => {
    ran = run_at_gate("""
      costume cloak: on 0:40 off 0:20, with dresser on 0:15 off 0:05
      character Guard: coat
      character Thief: coat
      actor Anke: Guard
      actor Bo: Thief
      scene One
        Guard: 0:00 left to 1:00 left
        Thief: 0:00 left to 1:00 right
        Guard: 1:20 left to 3:00 left, in cloak
        Thief: 1:52 left to 3:00 left, in cloak
      """)
    expect ran.stdout.contains(
      "> walk to left (0:30), change WITH THE DRESSER at left (1:30 to 1:50), 0:02 to spare\n"
    )
  })
}

test "a free dresser helps with a change that leaves under a minute to spare" with scenarios {
  entrance = each("2:00", "2:59", "3:00")
  with_tool(() => {
    ran = run_at_gate("""
      costume cloak: on 0:40 off 0:20, with dresser on 0:15 off 0:05
      character Guard: coat
      actor Anke: anyone
      scene One
        Guard: 0:00 left to 1:00 left
        Guard: {entrance} left to 4:00 left, in cloak
      """)
    expect ran.exit_code == 0
    expect ran.stdout.contains("WITH THE DRESSER at left (1:00 to 1:20)") == (entrance != "3:00")
  })
}

test "a change with minutes to spare waits for one with none" with scenarios {
  with_tool(() => {
    ran = run_at_gate("""
      costume cloak: on 0:40 off 0:20, with dresser on 0:15 off 0:05
      costume corset: on 6:00 off 0:20, with dresser on 0:15 off 0:05
      character Queen: coat
      character Guard: coat
      actor Anke: Queen
      actor Bo: Guard
      scene One
        Queen: 0:00 left to 1:00 right
        Guard: 0:00 left to 1:00 left
        Guard: 2:00 left to 7:00 left, in cloak
        Queen: 6:00 right to 7:00 left, in corset
      """)
    expect ran.stdout.contains("WITH THE DRESSER at left (1:00 to 1:20), 0:40 to spare")
    expect ran.stdout.contains("WITH THE DRESSER at right (1:50 to 2:10), 3:50 to spare")
  })
}

test "a call is put off for a tighter change, if it still leaves a minute to spare" with scenarios {
  with_tool(() => {
    play = """
      sides left, right
      walk left to right: 0:30
      costume coat: on 0:40 off 0:20, with dresser on 0:15 off 0:05
      costume gown: on 0:40 off 0:20, with dresser on 0:15 off 0:05
      costume corset: on 6:00 off 0:20, with dresser on 0:15 off 0:05
      character Queen: coat
      character Guard: coat
      actor Anke: Queen
      actor Bo: Guard
      scene The ball
        Queen: 0:00 left to 1:00 right
        Guard: 0:00 left to 1:00 left
        Guard: 2:00 left to 7:00 left, in gown
        Queen: 3:10 right to 7:00 left, in corset
      """
    expect run_play(play) == printed(0, """
      == The cast ==
      Actor  On stage  Roles
      Anke       4:50  Queen
      Bo         6:00  Guard

      No casting that works shares the stage time more evenly.

      == Anke ==
      Enter  From   Exit  To     As     In      Scene
       0:00  left   1:00  right  Queen  coat    The ball
               > change WITH THE DRESSER at right (1:50 to 2:10), 1:00 to spare
       3:10  right  7:00  left   Queen  corset  The ball

      == Bo ==
      Enter  From  Exit  To    As     In    Scene
       0:00  left  1:00  left  Guard  coat  The ball
               > change WITH THE DRESSER at left (1:00 to 1:20), 0:40 to spare
       2:00  left  7:00  left  Guard  gown  The ball

      == The dresser ==
      From  Until  Side   Actor  Change          To spare  Alone
      1:00   1:20  left   Bo     coat to gown        0:40  0:00 to spare
      1:50   2:10  right  Anke   coat to corset      1:00  4:10 late
      """)
  })
}

test "an actor doesn't wait for a dresser who is free" with scenarios {
  with_tool(() => {
    play = """
      sides left
      costume coat: on 4:00 off 2:00, with dresser on 0:20 off 0:10
      costume gown: on 4:00 off 2:00, with dresser on 0:20 off 0:10
      character Guard: coat
      character Thief: coat
      actor Anke: Guard
      actor Bo: Thief
      scene The ball
        Guard: 0:00 left to 1:00 left
        Thief: 0:00 left to 5:00 left
        Thief: 5:50 left to 9:00 left, in gown
        Guard: 6:00 left to 9:00 left, in gown
      """
    expect run_play(play) == printed(0, """
      == The cast ==
      Actor  On stage  Roles
      Anke       4:00  Guard
      Bo         8:10  Thief

      No casting that works shares the stage time more evenly.

      == Anke ==
      Enter  From  Exit  To    As     In    Scene
       0:00  left  1:00  left  Guard  coat  The ball
               > change WITH THE DRESSER at left (1:00 to 1:30), 4:30 to spare
       6:00  left  9:00  left  Guard  gown  The ball

      == Bo ==
      Enter  From  Exit  To    As     In    Scene
       0:00  left  5:00  left  Thief  coat  The ball
               > change WITH THE DRESSER at left (5:00 to 5:30), 0:20 to spare
       5:50  left  9:00  left  Thief  gown  The ball

      == The dresser ==
      From  Until  Side  Actor  Change        To spare  Alone
      1:00   1:30  left  Anke   coat to gown      4:30  1:00 late
      5:00   5:30  left  Bo     coat to gown      0:20  5:10 late
      """)
  })
}

test "an actor doesn't wait for the dresser to cross, if walking first leaves more" with scenarios {
  with_tool(() => {
    play = """
      sides left, right
      walk left to right: 0:30
      costume coat: on 4:00 off 2:00, with dresser on 0:20 off 0:10
      costume gown: on 4:00 off 2:00, with dresser on 0:20 off 0:10
      character Guard: coat
      character Thief: coat
      actor Anke: Guard
      actor Bo: Thief
      scene The ball
        Guard: 0:00 left to 4:00 left
        Thief: 0:00 right to 4:00 right
        Thief: 4:50 right to 9:00 right, in gown
        Guard: 6:00 right to 9:00 right, in gown
      """
    expect run_play(play) == printed(0, """
      == The cast ==
      Actor  On stage  Roles
      Anke       7:00  Guard
      Bo         8:10  Thief

      No casting that works shares the stage time more evenly.

      == Anke ==
      Enter  From   Exit  To     As     In    Scene
       0:00  left   4:00  left   Guard  coat  The ball
               > walk to right (0:30), change WITH THE DRESSER at right (4:30 to 5:00), 1:00 to spare
       6:00  right  9:00  right  Guard  gown  The ball

      == Bo ==
      Enter  From   Exit  To     As     In    Scene
       0:00  right  4:00  right  Thief  coat  The ball
               > change WITH THE DRESSER at right (4:00 to 4:30), 0:20 to spare
       4:50  right  9:00  right  Thief  gown  The ball

      == The dresser ==
      From  Until  Side   Actor  Change        To spare  Alone
      4:00   4:30  right  Bo     coat to gown      0:20  5:10 late
      4:30   5:00  right  Anke   coat to gown      1:00  4:30 late
      """)
  })
}

test "a looser change loses its help to a tighter one" with scenarios {
  with_tool(() => {
    play = """
      sides left
      costume coat: on 0:10 off 0:10, with dresser on 0:05 off 0:05
      costume corset: on 4:50 off 0:10, with dresser on 0:15 off 0:05
      costume gown: on 0:50 off 0:10, with dresser on 0:15 off 0:05
      costume armor: on 0:50 off 0:10, with dresser on 0:35 off 0:05
      character Queen: coat
      character Duchess: coat
      character Guard: coat
      character Maid: coat
      character Widow: coat
      actor Anke: Queen
      actor Bo: Duchess
      actor Cem: Guard
      actor Dana: Maid
      actor Eli: Widow
      scene The gate
        Queen: 0:00 left to 1:00 left
        Duchess: 0:00 left to 1:20 left
        Guard: 0:00 left to 1:40 left
        Maid: 0:00 left to 2:00 left
        Widow: 0:00 left to 2:20 left
      scene The ball
        Duchess: 1:40 left to 5:00 left, in corset
        Queen: 2:00 left to 5:00 left, in corset
        Guard: 2:40 left to 5:00 left, in armor
        Widow: 2:40 left to 5:00 left, in corset
        Maid: 3:50 left to 5:00 left, in gown
      """
    expect run_play(play) == printed(0, """
      == The cast ==
      Actor  On stage  Roles
      Anke       4:00  Queen
      Bo         4:40  Duchess
      Cem        4:00  Guard
      Dana       3:10  Maid
      Eli        4:40  Widow

      No casting that works shares the stage time more evenly.

      == Anke ==
      Enter  From  Exit  To    As     In      Scene
       0:00  left  1:00  left  Queen  coat    The gate
               > change WITH THE DRESSER at left (1:00 to 1:20), 0:40 to spare
       2:00  left  5:00  left  Queen  corset  The ball

      == Bo ==
      Enter  From  Exit  To    As       In      Scene
       0:00  left  1:20  left  Duchess  coat    The gate
               > change WITH THE DRESSER at left (1:20 to 1:40), 0:00 to spare
       1:40  left  5:00  left  Duchess  corset  The ball

      == Cem ==
      Enter  From  Exit  To    As     In     Scene
       0:00  left  1:40  left  Guard  coat   The gate
               > change WITH THE DRESSER at left (1:40 to 2:20), 0:20 to spare
       2:40  left  5:00  left  Guard  armor  The ball

      == Dana ==
      Enter  From  Exit  To    As    In    Scene
       0:00  left  2:00  left  Maid  coat  The gate
               > change (1:00), 0:50 to spare
       3:50  left  5:00  left  Maid  gown  The ball

      == Eli ==
      Enter  From  Exit  To    As     In      Scene
       0:00  left  2:20  left  Widow  coat    The gate
               > change WITH THE DRESSER at left (2:20 to 2:40), 0:00 to spare
       2:40  left  5:00  left  Widow  corset  The ball

      == The dresser ==
      From  Until  Side  Actor  Change          To spare  Alone
      1:00   1:20  left  Anke   coat to corset      0:40  4:00 late
      1:20   1:40  left  Bo     coat to corset      0:00  4:40 late
      1:40   2:20  left  Cem    coat to armor       0:20  0:00 to spare
      2:20   2:40  left  Eli    coat to corset      0:00  4:40 late
      """)
  })
}

test "an actor or a dresser with nothing to do is told so" with scenarios {
  with_tool(() => {
    ran = run_at_gate("""
      character Guard: coat
      actor Anke: anyone
      actor Bo: anyone
      scene One
        Guard: 0:00 left to 1:00 left
      """)
    expect ran.stdout.ends_with(
      "== Bo ==\nNo role tonight.\n\n== The dresser ==\nNobody needs help tonight.\n"
    )
  })
}
