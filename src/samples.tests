// Plays for the tests of several modules.
import ./parser
import ./play { Play }

// Changing between a coat and a gown takes 1:00 alone and 0:20 with help, and crossing takes 0:30.
const stage = """
  sides left, right
  walk left to right: 0:30
  costume coat: on 0:40 off 0:20, with dresser on 0:15 off 0:05
  costume gown: on 0:40 off 0:20, with dresser on 0:15 off 0:05
  """

pub fn on_stage(lines: Str) -> Play { parser.parse("{stage}\n{lines}") }

const ringbahn_file: [u8] = embed "../examples/ringbahn.play"
const farce_file: [u8] = embed "../test/farce.play"

pub const ringbahn_script: Text = ringbahn_file.utf8_lossy()

// This is a play of the spec's size, with thirty-one characters and six actors.
pub fn ringbahn() -> Play { parser.parse(ringbahn_script) }

// This one is hard enough that a search may give up on it.
pub fn farce() -> Play { parser.parse(farce_file.utf8_lossy()) }
