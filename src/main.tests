// Helpers for the tests in command/, which run the real main on a simulated machine.
import server/scenarios { CommandResult, run_command }

const gate_file: [u8] = embed "../examples/gate.play"
const gate_sheets_file: [u8] = embed "../test/gate.out"
const rushed_report_file: [u8] = embed "../test/rushed.out"

pub const gate: Text = gate_file.utf8_lossy()
pub const gate_sheets: Text = gate_sheets_file.utf8_lossy()

// This is what's printed if the Queen enters at 5:04, a second too soon.
pub const rushed_report: Text = rushed_report_file.utf8_lossy()

pub fn gate_with_queen_at(entrance: Str) -> Text { gate.replace("5:10", entrance) }

pub fn with_tool(scene: fn()) { scenarios.run(main, autostart: false, scene) }

pub fn run_play(play: Str, options: Str = "") -> CommandResult {
  run_command("{options} -", input: play)
}

// Puts the first six lines of gate.play above these. Crossing takes 0:30, and changing from the
// coat to the gown takes 1:50 alone and 0:35 with help.
pub fn run_at_gate(lines: Str, options: Str = "") -> CommandResult {
  run_play("{gate.cut_text("character Guard").0}{lines}", options)
}

// The exit code is 0 for a plan, and 1 for a refusal.
pub fn printed(exit_code: u8, lines: Str) -> CommandResult {
  CommandResult { exit_code, stdout: "{lines}\n" }
}

pub fn mistake(message: Str) -> CommandResult {
  CommandResult { exit_code: 2, stderr: "doubling: {message}\n" }
}
