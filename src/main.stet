// doubling PLAY
//
// Shares a play's roles among a few actors, and prints each actor's evening.
import cli
import io
import system
import ./clock { Seconds }
import ./diagnosis
import ./hiring
import ./parser
import ./planner
import ./play { Play }
import ./sheets

const steps_per_effort = 2_000_000_000

type EffortLevel = Int where 1 <= it <= 1_000_000

type MarginOption = exactly(Seconds) | most

MarginOption is Shown {
  fn text(self) -> Text {
    match self {
      :exactly(seconds) => clock.show(seconds)
      :most => "most"
    }
  }
}

MarginOption is FromText {
  misfit = "must be most, or a time from 0:00 to 999:59:59, such as 0:20"

  fn read(text: Str) -> MarginOption? {
    if text == "most" { :most } else { :exactly(try clock.parse(text)) }
  }
}

// Shares a play's roles among a few actors, allowing for costume changes and backstage walks.
data Options {
  play: cli.FileOrDash,     // the play file, or - for standard input
  hire: u16 = 0,            // add N actors who will play anyone
  effort: EffortLevel = 1,  // search N times as long before settling or giving up
  margin: MarginOption?,    // leave TIME to spare in each gap, or "most" for up to 1:00
}

Options is cli.Cli { play as "PLAY", margin as "--margin TIME" }

table Exit    | code: u8 {
  cast        | 0
  impossible  | 1
  bad_input   | 2
  output_lost | 3
  undecided   | 4
}

type Failure { exit: Exit, message: Text }

fn bad_input(message: Str) -> Failure { Failure { exit: :bad_input, message } }

fn read_play(file: cli.FileOrDash) -> Play {
  input = io.reader_or_stdin(file.path()).read_all() catch e { fail bad_input("{e}") }
  text = input.utf8() else fail bad_input("the play file isn't UTF-8 text")
  parser.parse(text) catch mistake {
    place = if mistake.line is some(line) { "line {line}: " } else { "" }
    fail bad_input(place + mistake.message)
  }
}

// With no clock and no random numbers, the same file and options always give the same output.
fn run(options: Options) -> Exit uses files.read, Stdin, Stdout {
  written = read_play(options.play)
  if options.hire > written.characters.size {
    fail bad_input("--hire asks for more actors than the play has characters")
  }

  margin: Seconds = match options.margin {
    none => written.margin
    some(:exactly(seconds)) => seconds
    some(:most) => 0  // If the play is refused, that's with no margin.
  }

  play = Play { ..hiring.with_hires(written, options.hire), margin }
  steps = options.effort * steps_per_effort
  verdict = {
    if options.margin is some(:most) {
      planner.decide_with_most_margin(play, steps)
    } else {
      planner.decide(play, steps)
    }
  } catch _ {
    fail Failure {
      exit: :undecided,
      message: "no casting was found yet, but there may be one: try a larger --effort",
    }
  }

  (report, exit) = match verdict {
    :cast(plan, is_most_even, widest) => (sheets.write(plan, is_most_even, widest), Exit.cast)
    :impossible(obstacles, remedy, narrower) =>
      (diagnosis.write(play, obstacles, remedy, narrower, options.hire), Exit.impossible)
  }

  io.with_stdout(add => add(report)) catch e {
    fail Failure { exit: :output_lost, message: "the output is incomplete: {e}" }
  }

  exit
}

fn main() -> u8 {
  options = cli.read<Options>("doubling") catch e { return cli.report(e) }
  exit = run(options) catch failure {
    return io.report(failure.exit.code, "doubling: {system.unquoted_line(failure.message)}")
  }

  exit.code
}
