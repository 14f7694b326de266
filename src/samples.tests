// Small plays for the tests of several modules.
import ./parser
import ./play { Play }

// Changing between a coat and a gown takes 1:00 alone and 0:20 with help, and crossing takes 0:30.
pub const stage = """
  sides left, right
  walk left to right: 0:30
  costume coat: on 0:40 off 0:20, with dresser on 0:15 off 0:05
  costume gown: on 0:40 off 0:20, with dresser on 0:15 off 0:05
  """

pub fn on_stage(lines: Str) -> Play { parser.parse("{stage}\n{lines}") }
