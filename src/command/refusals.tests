// Plays that can't be cast, the scenes that get the blame, and how many to hire.
import server/scenarios { CommandResult }
import ../main {
  gate_with_queen_at, mistake, printed, run_at_gate, run_play, rushed_report, with_tool,
}

test "one second decides between the sheets and the scenes that force a hire" with scenarios {
  with_tool(() => {
    expect run_play(gate_with_queen_at("5:05")).exit_code == 0
    expect run_play(gate_with_queen_at("5:04"))
      == CommandResult { exit_code: 1, stdout: rushed_report }
  })
}

test "a crowded scene and an unwanted role are each explained" with scenarios {
  with_tool(() => {
    ran = run_at_gate("""
      character Guard: coat
      character Thief: coat
      character Cook: coat
      character Bear: coat
      actor Anke: anyone but Bear
      actor Bo: anyone but Bear
      scene Kitchen
        Guard: 0:00 left to 1:00 left
        Thief: 0:10 left to 1:00 left
        Cook: 0:59 left to 2:00 left
      scene Yard
        Cook: 3:00 left to 4:00 left
      scene Forest
        Bear: 9:00 left to 9:30 left
      """)
    expect ran.exit_code == 1
    expect ran.stdout.lines().filter(line => line.starts_with("==") or line.starts_with("At ")) == [
      "== Kitchen ==",
      "At 0:59, 3 characters are on stage together: Guard, Thief and Cook.",
      "== Forest ==",
    ]
    expect ran.stdout.contains("Nobody is willing to play Bear.")
  })
}

test "a crowd is counted in full, though fewer would force a hire" with scenarios {
  with_tool(() => {
    ran = run_at_gate("""
      character Guard: coat
      character Thief: coat
      character Cook: coat
      character Bear: coat
      actor Anke: anyone
      scene Finale
        Guard: 0:00 left to 1:00 left
        Thief: 0:00 left to 1:00 left
        Cook: 0:00 left to 1:00 left
        Bear: 0:00 left to 1:00 left
      """)
    expect ran.stdout.lines().filter(line => line.starts_with("At "))
      == ["At 0:00, 4 characters are on stage together, including Cook and Bear."]
    expect ran.stdout.contains("You need 3 more actors.")
  })
}

test "roles that wait on the same few actors are named together" with scenarios {
  with_tool(() => {
    ran = run_at_gate("""
      character Guard: coat
      character Thief: coat
      actor Anke: anyone
      actor Bo: anyone but Guard, Thief
      scene One
        Guard: 0:00 left to 1:00 left
        Thief: 0:00 left to 1:00 left
      """)
    expect ran.stdout.contains("Only Anke will play Guard and Thief.")
  })
}

test "the advice counts those already hired, and following it gives a plan" with scenarios {
  with_tool(() => {
    no_company = """
      character Guard: coat
      character Thief: coat
      scene One
        Guard: 0:00 left to 1:00 left
        Thief: 0:00 left to 1:00 left
      """
    expect run_at_gate(no_company).stdout.contains("need 2 more actors. Run again with --hire 2 ")
    expect run_at_gate(no_company, "--hire 1").stdout
      .contains("need 1 more actor. Run again with --hire 2 ")
    expect run_at_gate(no_company, "--hire 2").stdout.contains("Hire 2      1:00  Thief\n")
    expect run_at_gate(no_company, "--hire 3")
      == mistake("--hire asks for more actors than the play has characters")
  })
}

test "a refusal counts a hire in the company, and among those who will play a role" with scenarios {
  with_tool(() => {
    play = """
      sides left
      costume coat: on 0:10 off 0:10
      character Guard: coat
      character Thief: coat
      character Cook: coat
      character Bear: coat
      character Wolf: coat
      actor Anke: anyone but Bear, Wolf
      scene The kitchen
        Guard: 0:00 left to 1:00 left
        Thief: 0:10 left to 1:00 left
        Cook: 0:59 left to 2:00 left
      scene The yard
        Cook: 3:00 left to 4:00 left
      scene The forest
        Bear: 9:00 left to 9:30 left
        Wolf: 9:10 left to 9:40 left
      """
    expect run_play(play, "--hire 1") == printed(1, """
      The play can't be cast with 2 actors. These scenes are why.

      == The kitchen ==
      Enter  From  Exit  To    As     In    Scene
       0:00  left  1:00  left  Guard  coat  The kitchen
       0:10  left  1:00  left  Thief  coat  The kitchen
       0:59  left  2:00  left  Cook   coat  The kitchen

      At 0:59, 3 characters are on stage together: Guard, Thief and Cook.

      == The forest ==
      Enter  From  Exit  To    As    In    Scene
       9:00  left  9:30  left  Bear  coat  The forest
       9:10  left  9:40  left  Wolf  coat  The forest

      At 9:10, 2 characters are on stage together: Bear and Wolf.
      Only Hire 1 will play Bear and Wolf.

      You need 1 more actor. Run again with --hire 2 for the plan.
      """)
  })
}

test "nobody is told to hire an actor when it's the dresser who is short" with scenarios {
  with_tool(() => {
    ran = run_at_gate("""
      costume cloak: on 0:40 off 0:20, with dresser on 0:15 off 0:05
      character Castor: coat
      character Pollux: coat
      actor Anke: anyone
      actor Bo: anyone
      scene One
        Castor: 0:00 left to 1:00 left
        Pollux: 0:00 left to 1:00 left
        Castor: 1:39 left to 2:00 left, in cloak
        Pollux: 1:39 left to 2:00 left, in cloak
      """)
    expect ran.exit_code == 1 and not ran.stdout.contains("--hire")
    expect ran.stdout.contains(
      "Castor to Castor  1:00  0:39   1:00          0:20  needs the dresser"
    )
    expect ran.stdout.contains("No number of actors would help")
  })
}
