// Reading the play and the options, and mistakes in them.
import server/scenarios { CommandResult, run_command, write_file }
import ../main { gate, gate_sheets, mistake, printed, run_at_gate, run_play, with_tool }

test "prints the cast and each evening, from a file or standard input" with scenarios {
  with_tool(() => {
    write_file("gate.play", gate)
    expected = CommandResult { stdout: gate_sheets }
    expect run_command("gate.play") == expected
    expect run_play(gate) == expected
  })
}

test "times past the hour are read either way, and a gap may have nothing to spare" with scenarios {
  with_tool(() => {
    play = """
      sides left, right, house
      walk left to right: 1:00
      walk left to house: 0:40
      walk right to house: 0:40
      costume coat: on 0:10 off 0:10
      character Guard: coat
      character Runner: coat
      actor Anke: anyone
      actor Bo: Runner
      scene The gate
        Guard: 58:00 left to 59:50 left
        Runner: 60:00 left to 1:00:20 right
        Guard: 1:00:30 right to 1:02:00 right
        Guard: 1:02:40 house to 1:03:00 house
      """
    expect run_play(play) == printed(0, """
      == The cast ==
      Actor  On stage  Roles
      Anke       4:00  Guard, Runner
      Bo         0:00

      No casting that works shares the stage time more evenly.

      == Anke ==
        Enter  From      Exit  To     As      In    Scene
        58:00  left     59:50  left   Guard   coat  The gate
               > 0:10 to spare
      1:00:00  left   1:00:20  right  Runner  coat  The gate
               > 0:10 to spare
      1:00:30  right  1:02:00  right  Guard   coat  The gate
               > walk to house (0:40), 0:00 to spare
      1:02:40  house  1:03:00  house  Guard   coat  The gate

      == Bo ==
      No role tonight.

      == The dresser ==
      Nobody needs help tonight.
      """)
  })
}

test "a * inside a name is fine, and so is a tab in a comment on a Windows line" with scenarios {
  with_tool(() => {
    play = gate.replace("Guard", "Techniker*in") + "cast Bo: Thief  #\tseit März\n"
    ran = run_play(play.replace("\n", "\r\n"))
    expect ran.exit_code == 0 and ran.stdout.starts_with("""
      == The cast ==
      Actor  On stage  Roles
      Anke       7:50  Techniker*in, Queen
      Bo         7:30  Thief*
      * Fixed by a cast line.
      """)
  })
}

test "input that can't be read ends with 2, and says why" with scenarios {
  with_tool(() => {
    write_file("latin1.play", [u8(0xf6)])
    expect run_command("latin1.play") == mistake("the play file isn't UTF-8 text")
    expect run_command("lost.play") == mistake(`"lost.play": no such file or folder`)
    expect run_at_gate("") == mistake("nobody ever comes on stage")
    expect run_at_gate("actor Bo: Cook")
      == mistake(`line 7: no character called "Cook" is declared above`)
    expect run_at_gate("", "--effort 0").stderr.contains("--effort")
  })
}

test "a comment doesn't swallow an appearance that an editor shows on the next line"
    with scenarios {
  with_tool(() => {
    play = """
      sides left
      costume coat: on 0:10 off 0:10
      character Guard: coat
      character Thief: coat
      actor Anke: anyone
      scene The gate
        Thief: 0:00 left to 1:00 left
        Guard: 2:00 left to 4:00 left  # asleep\u{2028}  Thief: 3:00 left to 5:00 left
      """
    expect run_play(play) == mistake("line 8: this line has a control character")
  })
}

test "a walk that a detour beats ends with 2, and says how long the detour takes" with scenarios {
  with_tool(() => {
    play = """
      sides left, right, house
      walk left to right: 1:21
      walk left to house: 0:40
      walk right to house: 0:40
      costume coat: on 0:10 off 0:10
      character Guard: coat
      actor Anke: anyone
      scene The gate
        Guard: 0:00 left to 1:00 left
      """
    expect run_play(play) == mistake(
      "the walk from left to right is given as 1:21, but only takes 1:20 by way of house"
    )
  })
}
