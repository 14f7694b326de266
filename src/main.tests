// These tests run the real main on a simulated machine.
import server/scenarios { CommandResult, run_command, write_file }
import ./samples

const gate: [u8] = embed "../examples/gate.play"
const gate_sheets: [u8] = embed "../test/gate.out"

fn with_tool(scene: fn()) { scenarios.run(main, autostart: false, scene) }

fn run_on_stage(lines: Str, options: Str = "") -> CommandResult {
  run_command("{options} -", input: "{samples.stage}\n{lines}")
}

test "prints the cast and each evening, from a file or standard input" with scenarios {
  with_tool(() => {
    write_file("gate.play", gate)
    expected = CommandResult { stdout: gate_sheets.utf8_lossy() }
    expect run_command("gate.play") == expected
    expect run_command("-", input: gate.utf8_lossy()) == expected
  })
}

test "an actor is told to walk first if the dresser waits at the entrance" with scenarios {
  with_tool(() => {
    ran = run_on_stage("""
      character Guard: coat
      character Thief: coat
      actor Anke: Guard
      actor Bo: Thief
      scene One
        Guard: 0:00 left to 1:00 left
        Thief: 0:00 left to 1:00 right
        Guard: 1:20 left to 3:00 left, in gown
        Thief: 1:52 left to 3:00 left, in gown
      """)
    expect ran.stdout.contains(
      "> walk to left (0:30), change WITH THE DRESSER at left (1:30 to 1:50), 0:02 to spare\n"
    )
  })
}

test "a free dresser helps with a change that leaves under a minute to spare" with scenarios {
  entrance = each("2:00", "2:59", "3:00")
  with_tool(() => {
    ran = run_on_stage("""
      character Guard: coat
      actor Anke: anyone
      scene One
        Guard: 0:00 left to 1:00 left
        Guard: {entrance} left to 4:00 left, in gown
      """)
    expect ran.exit_code == 0
    expect ran.stdout.contains("WITH THE DRESSER at left (1:00 to 1:20)") == (entrance != "3:00")
  })
}

test "a change with minutes to spare waits for one with none" with scenarios {
  with_tool(() => {
    ran = run_on_stage("""
      costume corset: on 6:00 off 0:20, with dresser on 0:15 off 0:05
      character Queen: coat
      character Guard: coat
      actor Anke: Queen
      actor Bo: Guard
      scene One
        Queen: 0:00 left to 1:00 right
        Guard: 0:00 left to 1:00 left
        Guard: 2:00 left to 7:00 left, in gown
        Queen: 6:00 right to 7:00 left, in corset
      """)
    expect ran.stdout.contains("WITH THE DRESSER at left (1:00 to 1:20), 0:40 to spare")
    expect ran.stdout.contains("WITH THE DRESSER at right (1:50 to 2:10), 3:50 to spare")
  })
}

test "an actor or a dresser with nothing to do is told so" with scenarios {
  with_tool(() => {
    ran = run_on_stage("""
      character Guard: coat
      actor Anke: anyone
      actor Bo: anyone
      scene One
        Guard: 0:00 left to 1:00 left
      """)
    expect ran.stdout.ends_with(
      "== Bo ==\nNo role tonight.\n\n== The dresser ==\nNobody needs help tonight.\n"
    )
  })
}

fn refusal(message: Str) -> CommandResult {
  CommandResult { exit_code: 2, stderr: "doubling: {message}\n" }
}

test "input that can't be read ends with 2, and says why" with scenarios {
  with_tool(() => {
    write_file("latin1.play", [u8(0xf6)])
    expect run_command("latin1.play") == refusal("the play file isn't UTF-8 text")
    expect run_command("lost.play") == refusal(`"lost.play": no such file or folder`)
    expect run_on_stage("") == refusal("nobody ever comes on stage")
    expect run_on_stage("actor Bo: Cook")
      == refusal(`line 5: no character called "Cook" is declared above`)
    expect run_on_stage("", "--effort 0").stderr.contains("--effort")
  })
}

const rushed_report: [u8] = embed "../test/rushed.out"

test "one second decides between the sheets and the scenes that force a hire" with scenarios {
  with_tool(() => {
    expect run_command("-", input: gate.utf8_lossy().replace("5:10", "5:05")).exit_code == 0
    expect run_command("-", input: gate.utf8_lossy().replace("5:10", "5:04"))
      == CommandResult { exit_code: 1, stdout: rushed_report.utf8_lossy() }
  })
}

test "a crowded scene and an unwanted role are each explained" with scenarios {
  with_tool(() => {
    ran = run_on_stage("""
      character Guard: coat
      character Thief: coat
      character Cook: coat
      character Bear: coat
      actor Anke: anyone but Bear
      actor Bo: anyone but Bear
      scene Kitchen
        Guard: 0:00 left to 1:00 left
        Thief: 0:10 left to 1:00 left
        Cook: 0:59 left to 2:00 left
      scene Yard
        Cook: 3:00 left to 4:00 left
      scene Forest
        Bear: 9:00 left to 9:30 left
      """)
    expect ran.exit_code == 1
    expect ran.stdout.lines().filter(line => line.starts_with("==") or line.starts_with("At ")) == [
      "== Kitchen ==",
      "At 0:59, 3 characters are on stage together: Guard, Thief and Cook.",
      "== Forest ==",
    ]
    expect ran.stdout.contains("Nobody is willing to play Bear.")
  })
}

test "a crowd is counted in full, though fewer would force a hire" with scenarios {
  with_tool(() => {
    ran = run_on_stage("""
      character Guard: coat
      character Thief: coat
      character Cook: coat
      character Bear: coat
      actor Anke: anyone
      scene Finale
        Guard: 0:00 left to 1:00 left
        Thief: 0:00 left to 1:00 left
        Cook: 0:00 left to 1:00 left
        Bear: 0:00 left to 1:00 left
      """)
    expect ran.stdout.lines().filter(line => line.starts_with("At "))
      == ["At 0:00, 4 characters are on stage together, including Cook and Bear."]
    expect ran.stdout.contains("You need 3 more actors.")
  })
}

test "the advice counts those already hired, and following it gives a plan" with scenarios {
  with_tool(() => {
    no_company = """
      character Guard: coat
      character Thief: coat
      scene One
        Guard: 0:00 left to 1:00 left
        Thief: 0:00 left to 1:00 left
      """
    expect run_on_stage(no_company).stdout.contains("need 2 more actors. Run again with --hire 2 ")
    expect run_on_stage(no_company, "--hire 1").stdout
      .contains("need 1 more actor. Run again with --hire 2 ")
    expect run_on_stage(no_company, "--hire 2").stdout.contains("Hire 2      1:00  Thief\n")
    expect run_on_stage(no_company, "--hire 3")
      == refusal("--hire asks for more actors than the play has characters")
  })
}

test "nobody is told to hire an actor when it's the dresser who is short" with scenarios {
  with_tool(() => {
    ran = run_on_stage("""
      character Castor: coat
      character Pollux: coat
      actor Anke: anyone
      actor Bo: anyone
      scene One
        Castor: 0:00 left to 1:00 left
        Pollux: 0:00 left to 1:00 left
        Castor: 1:39 left to 2:00 left, in gown
        Pollux: 1:39 left to 2:00 left, in gown
      """)
    expect ran.exit_code == 1 and not ran.stdout.contains("--hire")
    expect ran.stdout.contains(
      "Castor to Castor  1:00  0:39   1:00          0:20  needs the dresser"
    )
    expect ran.stdout.contains("No number of actors would help")
  })
}

test "roles that wait on the same few actors are named together" with scenarios {
  with_tool(() => {
    ran = run_on_stage("""
      character Guard: coat
      character Thief: coat
      actor Anke: anyone
      actor Bo: anyone but Guard, Thief
      scene One
        Guard: 0:00 left to 1:00 left
        Thief: 0:00 left to 1:00 left
      """)
    expect ran.stdout.contains("Only Anke will play Guard and Thief.")
  })
}
