// These tests run the real main on a simulated machine.
import server/scenarios { CommandResult, run_command, write_file }

const gate_file: [u8] = embed "../examples/gate.play"
const gate_sheets_file: [u8] = embed "../test/gate.out"
const rushed_report_file: [u8] = embed "../test/rushed.out"

const gate: Text = gate_file.utf8_lossy()
const gate_sheets: Text = gate_sheets_file.utf8_lossy()

// This is what's printed if the Queen enters at 5:04, a second too soon.
const rushed_report: Text = rushed_report_file.utf8_lossy()

fn gate_with_queen_at(entrance: Str) -> Text { gate.replace("5:10", entrance) }

fn with_tool(scene: fn()) { scenarios.run(main, autostart: false, scene) }

fn run_play(play: Str, options: Str = "") -> CommandResult {
  run_command("{options} -", input: play)
}

// Puts the first six lines of gate.play above these. Crossing takes 0:30, and changing from the
// coat to the gown takes 1:50 alone and 0:35 with help.
fn run_at_gate(lines: Str, options: Str = "") -> CommandResult {
  run_play("{gate.cut_text("character Guard").0}{lines}", options)
}

// The exit code is 0 for a plan, and 1 for a refusal.
fn printed(exit_code: u8, lines: Str) -> CommandResult {
  CommandResult { exit_code, stdout: "{lines}\n" }
}

fn mistake(message: Str) -> CommandResult {
  CommandResult { exit_code: 2, stderr: "doubling: {message}\n" }
}

test "prints the cast and each evening, from a file or standard input" with scenarios {
  with_tool(() => {
    write_file("gate.play", gate)
    expected = CommandResult { stdout: gate_sheets }
    expect run_command("gate.play") == expected
    expect run_play(gate) == expected
  })
}

test "an actor is told to walk first if the dresser waits at the entrance" with scenarios {
  with_tool(() => {
    ran = run_at_gate("""
      costume cloak: on 0:40 off 0:20, with dresser on 0:15 off 0:05
      character Guard: coat
      character Thief: coat
      actor Anke: Guard
      actor Bo: Thief
      scene One
        Guard: 0:00 left to 1:00 left
        Thief: 0:00 left to 1:00 right
        Guard: 1:20 left to 3:00 left, in cloak
        Thief: 1:52 left to 3:00 left, in cloak
      """)
    expect ran.stdout.contains(
      "> walk to left (0:30), change WITH THE DRESSER at left (1:30 to 1:50), 0:02 to spare\n"
    )
  })
}

test "a free dresser helps with a change that leaves under a minute to spare" with scenarios {
  entrance = each("2:00", "2:59", "3:00")
  with_tool(() => {
    ran = run_at_gate("""
      costume cloak: on 0:40 off 0:20, with dresser on 0:15 off 0:05
      character Guard: coat
      actor Anke: anyone
      scene One
        Guard: 0:00 left to 1:00 left
        Guard: {entrance} left to 4:00 left, in cloak
      """)
    expect ran.exit_code == 0
    expect ran.stdout.contains("WITH THE DRESSER at left (1:00 to 1:20)") == (entrance != "3:00")
  })
}

test "a change with minutes to spare waits for one with none" with scenarios {
  with_tool(() => {
    ran = run_at_gate("""
      costume cloak: on 0:40 off 0:20, with dresser on 0:15 off 0:05
      costume corset: on 6:00 off 0:20, with dresser on 0:15 off 0:05
      character Queen: coat
      character Guard: coat
      actor Anke: Queen
      actor Bo: Guard
      scene One
        Queen: 0:00 left to 1:00 right
        Guard: 0:00 left to 1:00 left
        Guard: 2:00 left to 7:00 left, in cloak
        Queen: 6:00 right to 7:00 left, in corset
      """)
    expect ran.stdout.contains("WITH THE DRESSER at left (1:00 to 1:20), 0:40 to spare")
    expect ran.stdout.contains("WITH THE DRESSER at right (1:50 to 2:10), 3:50 to spare")
  })
}

test "an actor doesn't wait for a dresser who is free" with scenarios {
  with_tool(() => {
    play = """
      sides left
      costume coat: on 4:00 off 2:00, with dresser on 0:20 off 0:10
      costume gown: on 4:00 off 2:00, with dresser on 0:20 off 0:10
      character Guard: coat
      character Thief: coat
      actor Anke: Guard
      actor Bo: Thief
      scene The ball
        Guard: 0:00 left to 1:00 left
        Thief: 0:00 left to 5:00 left
        Thief: 5:50 left to 9:00 left, in gown
        Guard: 6:00 left to 9:00 left, in gown
      """
    expect run_play(play) == printed(0, """
      == The cast ==
      Actor  On stage  Roles
      Anke       4:00  Guard
      Bo         8:10  Thief

      No casting that works shares the stage time more evenly.

      == Anke ==
      Enter  From  Exit  To    As     In    Scene
       0:00  left  1:00  left  Guard  coat  The ball
               > change WITH THE DRESSER at left (1:00 to 1:30), 4:30 to spare
       6:00  left  9:00  left  Guard  gown  The ball

      == Bo ==
      Enter  From  Exit  To    As     In    Scene
       0:00  left  5:00  left  Thief  coat  The ball
               > change WITH THE DRESSER at left (5:00 to 5:30), 0:20 to spare
       5:50  left  9:00  left  Thief  gown  The ball

      == The dresser ==
      From  Until  Side  Actor  Change        To spare  Alone
      1:00   1:30  left  Anke   coat to gown      4:30  1:00 late
      5:00   5:30  left  Bo     coat to gown      0:20  5:10 late
      """)
  })
}

test "an actor doesn't wait for the dresser to cross, if walking first leaves more" with scenarios {
  with_tool(() => {
    play = """
      sides left, right
      walk left to right: 0:30
      costume coat: on 4:00 off 2:00, with dresser on 0:20 off 0:10
      costume gown: on 4:00 off 2:00, with dresser on 0:20 off 0:10
      character Guard: coat
      character Thief: coat
      actor Anke: Guard
      actor Bo: Thief
      scene The ball
        Guard: 0:00 left to 4:00 left
        Thief: 0:00 right to 4:00 right
        Thief: 4:50 right to 9:00 right, in gown
        Guard: 6:00 right to 9:00 right, in gown
      """
    expect run_play(play) == printed(0, """
      == The cast ==
      Actor  On stage  Roles
      Anke       7:00  Guard
      Bo         8:10  Thief

      No casting that works shares the stage time more evenly.

      == Anke ==
      Enter  From   Exit  To     As     In    Scene
       0:00  left   4:00  left   Guard  coat  The ball
               > walk to right (0:30), change WITH THE DRESSER at right (4:30 to 5:00), 1:00 to spare
       6:00  right  9:00  right  Guard  gown  The ball

      == Bo ==
      Enter  From   Exit  To     As     In    Scene
       0:00  right  4:00  right  Thief  coat  The ball
               > change WITH THE DRESSER at right (4:00 to 4:30), 0:20 to spare
       4:50  right  9:00  right  Thief  gown  The ball

      == The dresser ==
      From  Until  Side   Actor  Change        To spare  Alone
      4:00   4:30  right  Bo     coat to gown      0:20  5:10 late
      4:30   5:00  right  Anke   coat to gown      1:00  4:30 late
      """)
  })
}

test "an actor or a dresser with nothing to do is told so" with scenarios {
  with_tool(() => {
    ran = run_at_gate("""
      character Guard: coat
      actor Anke: anyone
      actor Bo: anyone
      scene One
        Guard: 0:00 left to 1:00 left
      """)
    expect ran.stdout.ends_with(
      "== Bo ==\nNo role tonight.\n\n== The dresser ==\nNobody needs help tonight.\n"
    )
  })
}

test "input that can't be read ends with 2, and says why" with scenarios {
  with_tool(() => {
    write_file("latin1.play", [u8(0xf6)])
    expect run_command("latin1.play") == mistake("the play file isn't UTF-8 text")
    expect run_command("lost.play") == mistake(`"lost.play": no such file or folder`)
    expect run_at_gate("") == mistake("nobody ever comes on stage")
    expect run_at_gate("actor Bo: Cook")
      == mistake(`line 7: no character called "Cook" is declared above`)
    expect run_at_gate("", "--effort 0").stderr.contains("--effort")
  })
}

test "a comment doesn't swallow an appearance that an editor shows on the next line"
    with scenarios {
  with_tool(() => {
    play = """
      sides left
      costume coat: on 0:10 off 0:10
      character Guard: coat
      character Thief: coat
      actor Anke: anyone
      scene The gate
        Thief: 0:00 left to 1:00 left
        Guard: 2:00 left to 4:00 left  # asleep\u{2028}  Thief: 3:00 left to 5:00 left
      """
    expect run_play(play) == mistake("line 8: this line has a control character")
  })
}

test "one second decides between the sheets and the scenes that force a hire" with scenarios {
  with_tool(() => {
    expect run_play(gate_with_queen_at("5:05")).exit_code == 0
    expect run_play(gate_with_queen_at("5:04"))
      == CommandResult { exit_code: 1, stdout: rushed_report }
  })
}

test "a crowded scene and an unwanted role are each explained" with scenarios {
  with_tool(() => {
    ran = run_at_gate("""
      character Guard: coat
      character Thief: coat
      character Cook: coat
      character Bear: coat
      actor Anke: anyone but Bear
      actor Bo: anyone but Bear
      scene Kitchen
        Guard: 0:00 left to 1:00 left
        Thief: 0:10 left to 1:00 left
        Cook: 0:59 left to 2:00 left
      scene Yard
        Cook: 3:00 left to 4:00 left
      scene Forest
        Bear: 9:00 left to 9:30 left
      """)
    expect ran.exit_code == 1
    expect ran.stdout.lines().filter(line => line.starts_with("==") or line.starts_with("At ")) == [
      "== Kitchen ==",
      "At 0:59, 3 characters are on stage together: Guard, Thief and Cook.",
      "== Forest ==",
    ]
    expect ran.stdout.contains("Nobody is willing to play Bear.")
  })
}

test "a crowd is counted in full, though fewer would force a hire" with scenarios {
  with_tool(() => {
    ran = run_at_gate("""
      character Guard: coat
      character Thief: coat
      character Cook: coat
      character Bear: coat
      actor Anke: anyone
      scene Finale
        Guard: 0:00 left to 1:00 left
        Thief: 0:00 left to 1:00 left
        Cook: 0:00 left to 1:00 left
        Bear: 0:00 left to 1:00 left
      """)
    expect ran.stdout.lines().filter(line => line.starts_with("At "))
      == ["At 0:00, 4 characters are on stage together, including Cook and Bear."]
    expect ran.stdout.contains("You need 3 more actors.")
  })
}

test "the advice counts those already hired, and following it gives a plan" with scenarios {
  with_tool(() => {
    no_company = """
      character Guard: coat
      character Thief: coat
      scene One
        Guard: 0:00 left to 1:00 left
        Thief: 0:00 left to 1:00 left
      """
    expect run_at_gate(no_company).stdout.contains("need 2 more actors. Run again with --hire 2 ")
    expect run_at_gate(no_company, "--hire 1").stdout
      .contains("need 1 more actor. Run again with --hire 2 ")
    expect run_at_gate(no_company, "--hire 2").stdout.contains("Hire 2      1:00  Thief\n")
    expect run_at_gate(no_company, "--hire 3")
      == mistake("--hire asks for more actors than the play has characters")
  })
}

test "nobody is told to hire an actor when it's the dresser who is short" with scenarios {
  with_tool(() => {
    ran = run_at_gate("""
      costume cloak: on 0:40 off 0:20, with dresser on 0:15 off 0:05
      character Castor: coat
      character Pollux: coat
      actor Anke: anyone
      actor Bo: anyone
      scene One
        Castor: 0:00 left to 1:00 left
        Pollux: 0:00 left to 1:00 left
        Castor: 1:39 left to 2:00 left, in cloak
        Pollux: 1:39 left to 2:00 left, in cloak
      """)
    expect ran.exit_code == 1 and not ran.stdout.contains("--hire")
    expect ran.stdout.contains(
      "Castor to Castor  1:00  0:39   1:00          0:20  needs the dresser"
    )
    expect ran.stdout.contains("No number of actors would help")
  })
}

test "roles that wait on the same few actors are named together" with scenarios {
  with_tool(() => {
    ran = run_at_gate("""
      character Guard: coat
      character Thief: coat
      actor Anke: anyone
      actor Bo: anyone but Guard, Thief
      scene One
        Guard: 0:00 left to 1:00 left
        Thief: 0:00 left to 1:00 left
      """)
    expect ran.stdout.contains("Only Anke will play Guard and Thief.")
  })
}

const court = """
  character Guard: coat
  character Thief: coat
  character Judge: coat
  actor Anke: Guard, Judge
  actor Bo: Thief, Judge
  scene The gate
    Thief: 0:00 right to 4:00 right
    Guard: 2:00 left to 4:50 left
  scene The court
    Judge: 5:00 left to 7:00 left
  """

test "a margin costs a casting that's more even, whether the file or the option asks"
    with scenarios {
  with_tool(() => {
    expected = printed(0, """
      == The cast ==
      Actor  On stage  Roles
      Anke       2:50  Guard
      Bo         6:00  Thief, Judge

      No casting that works shares the stage time more evenly.

      == The margin ==
      The margin is 0:20.

      == Anke ==
      Enter  From  Exit  To    As     In    Scene
       2:00  left  4:50  left  Guard  coat  The gate

      == Bo ==
      Enter  From   Exit  To     As     In    Scene
       0:00  right  4:00  right  Thief  coat  The gate
               > walk to left (0:30), 0:30 to spare
       5:00  left   7:00  left   Judge  coat  The court

      == The dresser ==
      Nobody needs help tonight.
      """)
    expect run_at_gate("margin 0:20\n{court}") == expected
    expect run_at_gate(court, "--margin 0:20") == expected
    expect run_at_gate("margin 9:00\n{court}", "--margin 0:20") == expected
  })
}

test "a margin of 0:00 is the same as none, and replaces the file's" with scenarios {
  with_tool(() => {
    expected = printed(0, """
      == The cast ==
      Actor  On stage  Roles
      Anke       4:50  Guard, Judge
      Bo         4:00  Thief

      No casting that works shares the stage time more evenly.

      == Anke ==
      Enter  From  Exit  To    As     In    Scene
       2:00  left  4:50  left  Guard  coat  The gate
               > 0:10 to spare
       5:00  left  7:00  left  Judge  coat  The court

      == Bo ==
      Enter  From   Exit  To     As     In    Scene
       0:00  right  4:00  right  Thief  coat  The gate

      == The dresser ==
      Nobody needs help tonight.
      """)
    expect run_at_gate("margin 0:20\n{court}", "--margin 0:00") == expected
    expect run_at_gate("margin 0:00\n{court}") == expected
    expect run_at_gate(court) == expected
  })
}

test "a second margin line or a bad value ends with 2, and names the margin" with scenarios {
  value = each("20", "0:60", "-0:20", "1000:00:00", "least")
  with_tool(() => {
    expect run_at_gate("margin 0:20\n{court}\nmargin 0:30", "--margin 0:10")
      == mistake("line 18: the margin is given twice")
    ran = run_at_gate(court, "--margin {value}")
    expect ran.exit_code == 2 and ran.stdout == "" and ran.stderr.contains("--margin")
  })
}

test "own returns that enter together are listed as the play has them" with scenarios {
  with_tool(() => {
    ran = run_at_gate("""
      margin 0:20
      character Guard: coat
      character Thief: coat
      character Cook: coat
      actor Anke: Guard
      actor Bo: Thief
      actor Cem: Cook
      scene One
        Guard: 0:00 left to 1:00 left
        Thief: 0:00 left to 1:10 left
        Cook: 0:00 left to 0:50 left
        Thief: 1:40 right to 2:00 right
        Guard: 1:40 right to 2:00 right
        Cook: 1:40 right to 2:00 right
      """)
    expect ran.stdout.contains("""
      The script leaves less for these:
      Exit  Enter  As     To spare
      1:10   1:40  Thief      0:00
      1:00   1:40  Guard      0:10

      == Anke ==
      """)
  })
}

test "a refusal counts what each gap is owed, and offers the widest margin" with scenarios {
  with_tool(() => {
    expect run_play(gate, "--margin 0:20") == printed(1, """
      The play can't be cast with 2 actors and a margin of 0:20. These scenes are why.

      == The gate + The ball ==
      Enter  From   Exit  To     As     In    Scene
       0:00  left   4:00  left   Guard  coat  The gate
       1:00  right  4:30  right  Thief  coat  The gate
       5:10  right  9:00  right  Queen  gown  The ball

      At 1:00, 2 characters are on stage together: Guard and Thief.
      Only Bo will play Thief.
      Only Anke will play Queen.

      Change and walk    At   Gap  Alone  With dresser
      Guard to Queen   4:00  1:10   2:20          1:05  0:15 short
      Thief to Queen   4:30  0:40   1:50          0:35  0:15 short

      You need 1 more actor. Run again with --hire 1 for the plan.
      Or run with --margin 0:05, the widest that works.
      """)
    expect run_play(gate, "--margin 0:05").exit_code == 0
    expect run_play(gate, "--margin 0:06").exit_code == 1
  })
}

test "a margin of 0:00 is offered if it works, and none if it doesn't" with scenarios {
  with_tool(() => {
    expect run_play(gate_with_queen_at("5:05"), "--margin 0:20").stdout
      .ends_with("for the plan.\nOr run with --margin 0:00, the widest that works.\n")
    ran = run_play(gate_with_queen_at("5:04"), "--margin 0:20")
    expect ran == printed(1, """
      The play can't be cast with 2 actors and a margin of 0:20. These scenes are why.

      == The gate + The ball ==
      Enter  From   Exit  To     As     In    Scene
       0:00  left   4:00  left   Guard  coat  The gate
       1:00  right  4:30  right  Thief  coat  The gate
       5:04  right  9:00  right  Queen  gown  The ball

      At 1:00, 2 characters are on stage together: Guard and Thief.
      Only Bo will play Thief.
      Only Anke will play Queen.

      Change and walk    At   Gap  Alone  With dresser
      Guard to Queen   4:00  1:04   2:20          1:05  0:21 short
      Thief to Queen   4:30  0:34   1:50          0:35  0:21 short

      You need 1 more actor. Run again with --hire 1 for the plan.
      """)
  })
}

test "an offer may be over a minute, however much was asked" with scenarios {
  with_tool(() => {
    ran = run_play(gate_with_queen_at("7:35"), "--margin 999:59:59")
    expect ran.stdout.ends_with("Or run with --margin 2:30, the widest that works.\n")
  })
}

test "own returns that can't share the dresser are offered a margin, and no hire" with scenarios {
  with_tool(() => {
    play = """
      character Guard: coat
      character Thief: coat
      actor Anke: anyone
      actor Bo: anyone
      scene The gate
        Guard: 0:00 left to 4:00 left
        Thief: 1:00 left to 4:10 left
      scene The ball
        Thief: 5:10 left to 9:00 left, in gown
        Guard: 5:30 left to 9:00 left, in gown
      """
    expect run_at_gate(play, "--margin 0:20") == printed(1, """
      The play can't be cast with 2 actors and a margin of 0:20. These scenes are why.

      == The gate + The ball ==
      Enter  From  Exit  To    As     In    Scene
       0:00  left  4:00  left  Guard  coat  The gate
       1:00  left  4:10  left  Thief  coat  The gate
       5:10  left  9:00  left  Thief  gown  The ball
       5:30  left  9:00  left  Guard  gown  The ball

      At 1:00, 2 characters are on stage together: Guard and Thief.
      At 5:30, 2 characters are on stage together: Thief and Guard.

      Change and walk    At   Gap  Alone  With dresser
      Guard to Thief   4:00  1:10   1:50          0:35  needs the dresser
      Guard to Guard   4:00  1:30   1:50          0:35  needs the dresser
      Thief to Thief   4:10  1:00   1:50          0:35  needs the dresser
      Thief to Guard   4:10  1:20   1:50          0:35  needs the dresser

      No number of actors would help, since these are characters' own changes and walks.
      Give them more time or quicker costumes, and run again to check the rest of the play.
      Or run with --margin 0:10, the widest that works.
      """)
  })
}

test "the most margin counts a wait for the dresser" with scenarios {
  with_tool(() => {
    play = """
      character Guard: coat
      character Thief: coat
      character Queen: gown
      character Duchess: gown
      actor Anke: Guard, Queen
      actor Bo: Thief, Duchess
      scene The gate
        Guard: 0:00 left to 4:00 left
        Thief: 1:00 left to 4:10 left
      scene The ball
        Duchess: 5:10 left to 9:00 left
        Queen: 5:30 left to 9:00 left
      """
    expect run_at_gate(play, "--margin most") == printed(0, """
      == The cast ==
      Actor  On stage  Roles
      Anke       7:30  Guard, Queen
      Bo         7:00  Thief, Duchess

      No casting that works shares the stage time more evenly.

      == The margin ==
      The margin is 0:10, the widest that works.

      == Anke ==
      Enter  From  Exit  To    As     In    Scene
       0:00  left  4:00  left  Guard  coat  The gate
               > change WITH THE DRESSER at left (4:45 to 5:20), 0:10 to spare
       5:30  left  9:00  left  Queen  gown  The ball

      == Bo ==
      Enter  From  Exit  To    As       In    Scene
       1:00  left  4:10  left  Thief    coat  The gate
               > change WITH THE DRESSER at left (4:10 to 4:45), 0:25 to spare
       5:10  left  9:00  left  Duchess  gown  The ball

      == The dresser ==
      From  Until  Side  Actor  Change        To spare  Alone
      4:10   4:45  left  Bo     coat to gown      0:25  0:50 late
      4:45   5:20  left  Anke   coat to gown      0:10  0:20 late
      """)
  })
}

test "the most margin stops at a minute, and isn't held back by own returns" with scenarios {
  with_tool(() => {
    play = """
      character Mira: coat
      actor Anke: anyone
      scene The platform
        Mira: 0:00 left to 2:00 left
        Mira: 2:10 left to 4:00 left
        Mira: 4:45 right to 6:00 right
      scene The ball
        Mira: 7:55 right to 9:00 right, in gown
        Mira: 9:40 right to 12:00 right
      """
    expect run_at_gate(play, "--margin most") == printed(0, """
      == The cast ==
      Actor  On stage  Roles
      Anke       8:30  Mira

      No casting that works shares the stage time more evenly.

      == The margin ==
      The margin is 1:00.
      The script leaves less for these:
      Exit  Enter  As    To spare
      4:00   4:45  Mira      0:15
      9:00   9:40  Mira      0:15

      == Anke ==
      Enter  From    Exit  To     As    In    Scene
       0:00  left    2:00  left   Mira  coat  The platform
               > 0:10 to spare
       2:10  left    4:00  left   Mira  coat  The platform
               > walk to right (0:30), 0:15 to spare
       4:45  right   6:00  right  Mira  coat  The platform
               > change WITH THE DRESSER at right (6:00 to 6:35), 1:20 to spare
       7:55  right   9:00  right  Mira  gown  The ball
               > change WITH THE DRESSER at right (9:00 to 9:25), 0:15 to spare
       9:40  right  12:00  right  Mira  coat  The ball

      == The dresser ==
      From  Until  Side   Actor  Change        To spare  Alone
      6:00   6:35  right  Anke   coat to gown      1:20  0:05 to spare
      9:00   9:25  right  Anke   gown to coat      0:15  0:40 late
      """)
  })
}

test "the most margin replaces the file's, may be 0:00, and counts the hires" with scenarios {
  with_tool(() => {
    tight = "margin 0:20\n" + gate_with_queen_at("5:05")
    expect run_play(tight, "--margin most").stdout
      .contains("\n\n== The margin ==\nThe margin is 0:00, the widest that works.\n\n== Anke ==\n")
    expect run_play(tight, "--margin most --hire 1").stdout.contains("\nThe margin is 1:00.\n")
  })
}

test "the most margin changes nothing for a play that can't be cast at all" with scenarios {
  with_tool(() => {
    rushed = "margin 0:20\n" + gate_with_queen_at("5:04")
    expect run_play(rushed, "--margin most")
      == CommandResult { exit_code: 1, stdout: rushed_report }
  })
}

// Returns a play with `early` above its scenes, from line 13, and `late` below them.
fn ball(early: Str, late: Str = "") -> Text {
  """
    character Guard: coat
    character Thief: coat
    character Queen: gown
    character Cook: coat
    actor Anke: anyone
    actor Bo: anyone
    {early}
    scene The gate
      Guard: 0:00 left to 6:00 left
      Thief: 1:00 right to 4:00 right
    scene The ball
      Queen: 10:00 right to 15:00 right
      Cook: 11:00 left to 13:00 left
    {late}
    """
}

test "a fixed role is marked in the cast table alone, and its actor is dealt others"
    with scenarios {
  with_tool(() => {
    expect run_at_gate(ball("cast Bo: Guard")) == printed(0, """
      == The cast ==
      Actor  On stage  Roles
      Anke       8:00  Thief, Queen
      Bo         8:00  Guard*, Cook
      * Fixed by a cast line.

      No casting that works shares the stage time more evenly.

      == Anke ==
      Enter  From    Exit  To     As     In    Scene
       1:00  right   4:00  right  Thief  coat  The gate
               > change (1:50), 4:10 to spare
      10:00  right  15:00  right  Queen  gown  The ball

      == Bo ==
      Enter  From   Exit  To    As     In    Scene
       0:00  left   6:00  left  Guard  coat  The gate
               > 5:00 to spare
      11:00  left  13:00  left  Cook   coat  The ball

      == The dresser ==
      Nobody needs help tonight.
      """)
  })
}

test "an actor's cast lines add up, though another casting would be more even" with scenarios {
  with_tool(() => {
    play = ball("cast anke: QUEEN", "cast Anke: Guard  # since March")
    expect run_at_gate(play) == printed(0, """
      == The cast ==
      Actor  On stage  Roles
      Anke      11:00  Guard*, Queen*
      Bo         5:00  Thief, Cook
      * Fixed by a cast line.

      No casting that works shares the stage time more evenly.

      == Anke ==
      Enter  From    Exit  To     As     In    Scene
       0:00  left    6:00  left   Guard  coat  The gate
               > change (1:50), walk to right (0:30), 1:40 to spare
      10:00  right  15:00  right  Queen  gown  The ball

      == Bo ==
      Enter  From    Exit  To     As     In    Scene
       1:00  right   4:00  right  Thief  coat  The gate
               > walk to left (0:30), 6:30 to spare
      11:00  left   13:00  left   Cook   coat  The ball

      == The dresser ==
      Nobody needs help tonight.
      """)
  })
}

test "a hire only gets what isn't fixed" with scenarios {
  with_tool(() => {
    play = ball("cast Bo: Guard, Queen\ncast Anke: Thief")
    expect run_at_gate(play, "--hire 1") == printed(0, """
      == The cast ==
      Actor   On stage  Roles
      Anke        3:00  Thief*
      Bo         11:00  Guard*, Queen*
      Hire 1      2:00  Cook
      * Fixed by a cast line.

      No casting that works shares the stage time more evenly.

      == Anke ==
      Enter  From   Exit  To     As     In    Scene
       1:00  right  4:00  right  Thief  coat  The gate

      == Bo ==
      Enter  From    Exit  To     As     In    Scene
       0:00  left    6:00  left   Guard  coat  The gate
               > change (1:50), walk to right (0:30), 1:40 to spare
      10:00  right  15:00  right  Queen  gown  The ball

      == Hire 1 ==
      Enter  From   Exit  To    As    In    Scene
      11:00  left  13:00  left  Cook  coat  The ball

      == The dresser ==
      Nobody needs help tonight.
      """)
  })
}

test "the most margin is the widest that keeps the cast lines" with scenarios {
  with_tool(() => {
    play = """
      character Guard: coat
      character Thief: coat
      character Queen: gown
      actor Anke: anyone
      actor Bo: anyone
      cast Anke: Guard, Queen
      scene The gate
        Guard: 0:00 left to 4:00 left
        Thief: 1:00 right to 4:00 right
      scene The ball
        Queen: 5:20 right to 9:00 right
      """
    expect run_at_gate(play, "--margin most") == printed(0, """
      == The cast ==
      Actor  On stage  Roles
      Anke       7:40  Guard*, Queen*
      Bo         3:00  Thief
      * Fixed by a cast line.

      No casting that works shares the stage time more evenly.

      == The margin ==
      The margin is 0:15, the widest that works.

      == Anke ==
      Enter  From   Exit  To     As     In    Scene
       0:00  left   4:00  left   Guard  coat  The gate
               > change WITH THE DRESSER at left (4:00 to 4:35), walk to right (0:30), 0:15 to spare
       5:20  right  9:00  right  Queen  gown  The ball

      == Bo ==
      Enter  From   Exit  To     As     In    Scene
       1:00  right  4:00  right  Thief  coat  The gate

      == The dresser ==
      From  Until  Side  Actor  Change        To spare  Alone
      4:00   4:35  left  Anke   coat to gown      0:15  1:00 late
      """)
  })
}

test "a role that's fixed twice, or to a hire, ends with 2" with scenarios {
  with_tool(() => {
    expect run_at_gate(ball("cast Bo: Queen\ncast Bo: Guard, Queen"))
      == mistake("line 14: Bo is already cast as Queen")
    expect run_at_gate(ball("cast Hire 1: Queen"), "--hire 1")
      == mistake(`line 13: no actor called "Hire 1" is declared above`)
  })
}

test "a name that ends in * can't make a role look fixed" with scenarios {
  with_tool(() => {
    play = gate.replace("Guard", "Frau*")
    expect run_play(play).stdout.contains("\nAnke       7:50  Frau*, Queen\n")
    expect run_play("{play}cast Bo: Thief") == mistake(
      `the character "Frau*" can't end in * in a play with cast lines, since that marks a fixed role`
    )
  })
}

test "a * inside a name is fine, and so is a tab in a comment on a Windows line" with scenarios {
  with_tool(() => {
    play = gate.replace("Guard", "Techniker*in") + "cast Bo: Thief  #\tseit März\n"
    ran = run_play(play.replace("\n", "\r\n"))
    expect ran.exit_code == 0 and ran.stdout.starts_with("""
      == The cast ==
      Actor  On stage  Roles
      Anke       7:50  Techniker*in, Queen
      Bo         7:30  Thief*
      * Fixed by a cast line.
      """)
  })
}

test "a refusal names the fixed roles that it shows, and no others" with scenarios {
  with_tool(() => {
    play = """
      character Guard: coat
      character Thief: coat
      character Queen: gown
      character Cook: coat
      actor Anke: anyone
      actor Bo: anyone but Queen
      cast Bo: Cook, Thief
      scene The gate
        Guard: 0:00 left to 4:00 left
        Thief: 1:00 right to 4:30 right
        Queen: 2:00 right to 5:00 right
      scene The kitchen
        Cook: 10:00 left to 12:00 left
      """
    expect run_at_gate(play) == printed(1, """
      The play can't be cast with 2 actors. These scenes are why.

      == The gate ==
      Enter  From   Exit  To     As     In    Scene
       0:00  left   4:00  left   Guard  coat  The gate
       1:00  right  4:30  right  Thief  coat  The gate
       2:00  right  5:00  right  Queen  gown  The gate

      At 2:00, 3 characters are on stage together: Guard, Thief and Queen.
      Bo is cast as Thief.
      Only Anke will play Queen.

      You need 1 more actor. Run again with --hire 1 for the plan.
      """)
  })
}

test "cast lines that clash are refused, and no hire is advised" with scenarios {
  with_tool(() => {
    expect run_at_gate(ball("cast Bo: Cook, Thief, Guard\ncast Anke: Queen")) == printed(1, """
      The play can't be cast with 2 actors. These scenes are why.

      == The gate ==
      Enter  From   Exit  To     As     In    Scene
       0:00  left   6:00  left   Guard  coat  The gate
       1:00  right  4:00  right  Thief  coat  The gate

      At 1:00, 2 characters are on stage together: Guard and Thief.
      Bo is cast as Guard and Thief.

      No number of actors would help, since these are fixed roles, or characters' own changes and walks.
      Change the cast lines or the timings, and run again to check the rest of the play.
      """)
  })
}

test "a cast line doesn't make its actor willing, with or without a hire" with scenarios {
  (options, company) = each(("", 2), ("--margin most", 2), ("--hire 1", 3))
  with_tool(() => {
    play = ball("cast Bo: Queen").replace("Bo: anyone", "Bo: anyone but Queen")
    expect run_at_gate(play, options) == printed(1, """
      The play can't be cast with {company} actors. These scenes are why.

      == The ball ==
      Enter  From    Exit  To     As     In    Scene
      10:00  right  15:00  right  Queen  gown  The ball

      Bo is cast as Queen.

      Bo isn't willing to play Queen.
      No number of actors would help, since these are fixed roles, or characters' own changes and walks.
      Change the cast lines or the timings, and run again to check the rest of the play.
      """)
  })
}

test "a cast line isn't blamed for its character's own return" with scenarios {
  with_tool(() => {
    ran = run_at_gate(ball("cast Bo: Cook, Guard", "  Cook: 13:29 right to 14:00 right"))
    expect ran.exit_code == 1 and ran.stdout.contains("\nBo is cast as Cook.\n")
    expect ran.stdout.contains("would help, since these are characters' own changes and walks.\n")
  })
}

test "a cast line is blamed for keeping an actor from crossing as another role" with scenarios {
  (company, runner) = each(
    ("actor Anke: anyone\nactor Bo: anyone\ncast Bo: Runner", "Bo is cast as Runner."),
    ("actor Anke: Guard\nactor Bo: anyone", "Only Bo will play Runner."),
  )
  with_tool(() => {
    play = """
      sides left, right
      walk left to right: 1:00
      costume coat: on 0:10 off 0:10
      character Guard: coat
      character Runner: coat
      {company}
      cast Anke: Guard
      scene The gate
        Guard: 0:00 left to 1:00 left
        Runner: 1:10 left to 1:30 right
        Guard: 1:40 right to 3:00 right
      """
    expect run_play(play) == printed(1, """
      The play can't be cast with 2 actors. These scenes are why.

      == The gate ==
      Enter  From   Exit  To     As      In    Scene
       0:00  left   1:00  left   Guard   coat  The gate
       1:10  left   1:30  right  Runner  coat  The gate
       1:40  right  3:00  right  Guard   coat  The gate

      Anke is cast as Guard.
      {runner}

      Change and walk    At   Gap  Alone  With dresser
      Guard to Guard   1:00  0:40   1:00          1:00  0:20 short

      No number of actors would help, since these are fixed roles, or characters' own changes and walks.
      Change the cast lines or the timings, and run again to check the rest of the play.
      """)
  })
}

test "a margin that the cast lines can't keep gets the offer of one that they can" with scenarios {
  with_tool(() => {
    expect run_at_gate(ball("cast Anke: Guard, Queen"), "--margin 3:00").stdout.ends_with("""
      No number of actors would help, since these are fixed roles, or characters' own changes and walks.
      Change the cast lines or the timings, and run again to check the rest of the play.
      Or run with --margin 2:55, the widest that works.

      """)
  })
}

// Each actor has rehearsed a lead, who is long gone when the guests arrive. Every guest meets the
// Maid or the Cook, and A1 has both.
fn party(size: Int) -> Text {
  var play = "sides left\ncostume k: on 0:10 off 0:10\nscene Party\n"
  for n in 1..=size {
    play += """
      character Lead {n}: k
      character Guest {n}: k
      actor A{n}: anyone
      cast A{n}: Lead {n}
        Lead {n}: {n}:00 left to {n}:50 left
        Guest {n}: {30 + n % 2 * 2}:00 left to {38 + n % 2 * 2}:00 left

      """
  }

  play + """
    character Maid: k
    character Cook: k
    cast A1: Maid, Cook
      Maid: 29:00 left to 31:00 left
      Cook: 39:00 left to 41:00 left
    """
}

test "leads who are long gone don't hide that the guests need one more actor" with scenarios {
  size = each(6..=20)
  with_tool(() => {
    ran = run_play(party(size))
    expect ran.exit_code == 1 and ran.stdout.count(" Party\n") == size + 2
    expect not ran.stdout.contains("Lead")
      and ran.stdout.ends_with(
        "\nA1 is cast as Maid and Cook.\n\n"
          + "You need 1 more actor. Run again with --hire 1 for the plan.\n"
      )

    unrehearsed = party(size).lines().filter(line => not line.contains(": Lead"))
    expect ran == run_play(unrehearsed.join("\n"))
  })
}

test "times past the hour are read either way, and a gap may have nothing to spare" with scenarios {
  with_tool(() => {
    play = """
      sides left, right, house
      walk left to right: 1:00
      walk left to house: 0:40
      walk right to house: 0:40
      costume coat: on 0:10 off 0:10
      character Guard: coat
      character Runner: coat
      actor Anke: anyone
      actor Bo: Runner
      scene The gate
        Guard: 58:00 left to 59:50 left
        Runner: 60:00 left to 1:00:20 right
        Guard: 1:00:30 right to 1:02:00 right
        Guard: 1:02:40 house to 1:03:00 house
      """
    expect run_play(play) == printed(0, """
      == The cast ==
      Actor  On stage  Roles
      Anke       4:00  Guard, Runner
      Bo         0:00

      No casting that works shares the stage time more evenly.

      == Anke ==
        Enter  From      Exit  To     As      In    Scene
        58:00  left     59:50  left   Guard   coat  The gate
               > 0:10 to spare
      1:00:00  left   1:00:20  right  Runner  coat  The gate
               > 0:10 to spare
      1:00:30  right  1:02:00  right  Guard   coat  The gate
               > walk to house (0:40), 0:00 to spare
      1:02:40  house  1:03:00  house  Guard   coat  The gate

      == Bo ==
      No role tonight.

      == The dresser ==
      Nobody needs help tonight.
      """)
  })
}

test "a call is put off for a tighter change, if it still leaves a minute to spare" with scenarios {
  with_tool(() => {
    play = """
      sides left, right
      walk left to right: 0:30
      costume coat: on 0:40 off 0:20, with dresser on 0:15 off 0:05
      costume gown: on 0:40 off 0:20, with dresser on 0:15 off 0:05
      costume corset: on 6:00 off 0:20, with dresser on 0:15 off 0:05
      character Queen: coat
      character Guard: coat
      actor Anke: Queen
      actor Bo: Guard
      scene The ball
        Queen: 0:00 left to 1:00 right
        Guard: 0:00 left to 1:00 left
        Guard: 2:00 left to 7:00 left, in gown
        Queen: 3:10 right to 7:00 left, in corset
      """
    expect run_play(play) == printed(0, """
      == The cast ==
      Actor  On stage  Roles
      Anke       4:50  Queen
      Bo         6:00  Guard

      No casting that works shares the stage time more evenly.

      == Anke ==
      Enter  From   Exit  To     As     In      Scene
       0:00  left   1:00  right  Queen  coat    The ball
               > change WITH THE DRESSER at right (1:50 to 2:10), 1:00 to spare
       3:10  right  7:00  left   Queen  corset  The ball

      == Bo ==
      Enter  From  Exit  To    As     In    Scene
       0:00  left  1:00  left  Guard  coat  The ball
               > change WITH THE DRESSER at left (1:00 to 1:20), 0:40 to spare
       2:00  left  7:00  left  Guard  gown  The ball

      == The dresser ==
      From  Until  Side   Actor  Change          To spare  Alone
      1:00   1:20  left   Bo     coat to gown        0:40  0:00 to spare
      1:50   2:10  right  Anke   coat to corset      1:00  4:10 late
      """)
  })
}

test "a looser change loses its help to a tighter one" with scenarios {
  with_tool(() => {
    play = """
      sides left
      costume coat: on 0:10 off 0:10, with dresser on 0:05 off 0:05
      costume corset: on 4:50 off 0:10, with dresser on 0:15 off 0:05
      costume gown: on 0:50 off 0:10, with dresser on 0:15 off 0:05
      costume armor: on 0:50 off 0:10, with dresser on 0:35 off 0:05
      character Queen: coat
      character Duchess: coat
      character Guard: coat
      character Maid: coat
      character Widow: coat
      actor Anke: Queen
      actor Bo: Duchess
      actor Cem: Guard
      actor Dana: Maid
      actor Eli: Widow
      scene The gate
        Queen: 0:00 left to 1:00 left
        Duchess: 0:00 left to 1:20 left
        Guard: 0:00 left to 1:40 left
        Maid: 0:00 left to 2:00 left
        Widow: 0:00 left to 2:20 left
      scene The ball
        Duchess: 1:40 left to 5:00 left, in corset
        Queen: 2:00 left to 5:00 left, in corset
        Guard: 2:40 left to 5:00 left, in armor
        Widow: 2:40 left to 5:00 left, in corset
        Maid: 3:50 left to 5:00 left, in gown
      """
    expect run_play(play) == printed(0, """
      == The cast ==
      Actor  On stage  Roles
      Anke       4:00  Queen
      Bo         4:40  Duchess
      Cem        4:00  Guard
      Dana       3:10  Maid
      Eli        4:40  Widow

      No casting that works shares the stage time more evenly.

      == Anke ==
      Enter  From  Exit  To    As     In      Scene
       0:00  left  1:00  left  Queen  coat    The gate
               > change WITH THE DRESSER at left (1:00 to 1:20), 0:40 to spare
       2:00  left  5:00  left  Queen  corset  The ball

      == Bo ==
      Enter  From  Exit  To    As       In      Scene
       0:00  left  1:20  left  Duchess  coat    The gate
               > change WITH THE DRESSER at left (1:20 to 1:40), 0:00 to spare
       1:40  left  5:00  left  Duchess  corset  The ball

      == Cem ==
      Enter  From  Exit  To    As     In     Scene
       0:00  left  1:40  left  Guard  coat   The gate
               > change WITH THE DRESSER at left (1:40 to 2:20), 0:20 to spare
       2:40  left  5:00  left  Guard  armor  The ball

      == Dana ==
      Enter  From  Exit  To    As    In    Scene
       0:00  left  2:00  left  Maid  coat  The gate
               > change (1:00), 0:50 to spare
       3:50  left  5:00  left  Maid  gown  The ball

      == Eli ==
      Enter  From  Exit  To    As     In      Scene
       0:00  left  2:20  left  Widow  coat    The gate
               > change WITH THE DRESSER at left (2:20 to 2:40), 0:00 to spare
       2:40  left  5:00  left  Widow  corset  The ball

      == The dresser ==
      From  Until  Side  Actor  Change          To spare  Alone
      1:00   1:20  left  Anke   coat to corset      0:40  4:00 late
      1:20   1:40  left  Bo     coat to corset      0:00  4:40 late
      1:40   2:20  left  Cem    coat to armor       0:20  0:00 to spare
      2:20   2:40  left  Eli    coat to corset      0:00  4:40 late
      """)
  })
}

test "a refusal counts a hire in the company, and among those who will play a role" with scenarios {
  with_tool(() => {
    play = """
      sides left
      costume coat: on 0:10 off 0:10
      character Guard: coat
      character Thief: coat
      character Cook: coat
      character Bear: coat
      character Wolf: coat
      actor Anke: anyone but Bear, Wolf
      scene The kitchen
        Guard: 0:00 left to 1:00 left
        Thief: 0:10 left to 1:00 left
        Cook: 0:59 left to 2:00 left
      scene The yard
        Cook: 3:00 left to 4:00 left
      scene The forest
        Bear: 9:00 left to 9:30 left
        Wolf: 9:10 left to 9:40 left
      """
    expect run_play(play, "--hire 1") == printed(1, """
      The play can't be cast with 2 actors. These scenes are why.

      == The kitchen ==
      Enter  From  Exit  To    As     In    Scene
       0:00  left  1:00  left  Guard  coat  The kitchen
       0:10  left  1:00  left  Thief  coat  The kitchen
       0:59  left  2:00  left  Cook   coat  The kitchen

      At 0:59, 3 characters are on stage together: Guard, Thief and Cook.

      == The forest ==
      Enter  From  Exit  To    As    In    Scene
       9:00  left  9:30  left  Bear  coat  The forest
       9:10  left  9:40  left  Wolf  coat  The forest

      At 9:10, 2 characters are on stage together: Bear and Wolf.
      Only Hire 1 will play Bear and Wolf.

      You need 1 more actor. Run again with --hire 2 for the plan.
      """)
  })
}

test "a role that's fixed to an unwilling actor is refused, and the advice says who"
    with scenarios {
  with_tool(() => {
    play = """
      sides left, right
      walk left to right: 0:30
      costume coat: on 0:10 off 0:10
      character Guard: coat
      character Queen: coat
      actor Anke: anyone
      actor Bo: anyone but Queen
      cast Bo: Queen
      scene The gate
        Guard: 0:00 left to 1:00 left
      scene The ball
        Queen: 5:00 right to 9:00 right
      """
    expect run_play(play) == printed(1, """
      The play can't be cast with 2 actors. These scenes are why.

      == The ball ==
      Enter  From   Exit  To     As     In    Scene
       5:00  right  9:00  right  Queen  coat  The ball

      Bo is cast as Queen.

      Bo isn't willing to play Queen.
      No number of actors would help, since these are fixed roles, or characters' own changes and walks.
      Change the cast lines or the timings, and run again to check the rest of the play.
      """)
  })
}

test "a fixed role who is a second short for their own walk is sent to be retimed" with scenarios {
  with_tool(() => {
    play = """
      sides left, right
      walk left to right: 0:30
      costume coat: on 0:10 off 0:10
      character Guard: coat
      character Queen: coat
      actor Anke: anyone
      actor Bo: anyone
      cast Bo: Guard
      scene The gate
        Guard: 0:00 left to 1:00 left
        Guard: 1:29 right to 2:00 right
      scene The ball
        Queen: 5:00 right to 9:00 right
      """
    expect run_play(play) == printed(1, """
      The play can't be cast with 2 actors. These scenes are why.

      == The gate ==
      Enter  From   Exit  To     As     In    Scene
       0:00  left   1:00  left   Guard  coat  The gate
       1:29  right  2:00  right  Guard  coat  The gate

      Bo is cast as Guard.

      Change and walk    At   Gap  Alone  With dresser
      Guard to Guard   1:00  0:29   0:30          0:30  0:01 short

      No number of actors would help, since these are characters' own changes and walks.
      Give them more time or quicker costumes, and run again to check the rest of the play.
      """)
  })
}

test "a walk that a detour beats ends with 2, and says how long the detour takes" with scenarios {
  with_tool(() => {
    play = """
      sides left, right, house
      walk left to right: 1:21
      walk left to house: 0:40
      walk right to house: 0:40
      costume coat: on 0:10 off 0:10
      character Guard: coat
      actor Anke: anyone
      scene The gate
        Guard: 0:00 left to 1:00 left
      """
    expect run_play(play) == mistake(
      "the walk from left to right is given as 1:21, but only takes 1:20 by way of house"
    )
  })
}
