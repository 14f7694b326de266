import ./clock { show }
import ./model { Company }

const sample = """
  sides left, right  # as the audience sees them
  walk left to right: 0:40
  costume uniform: on 1:00 off 0:30, with dresser on 0:20 off 0:10
  costume old cloak: on 0:05 off 0:04
  character Guard: uniform
  character Jürgen the Thief: old cloak
  actor Anke: guard, JÜRGEN THE THIEF
  actor Bo: anyone
  actor Cem: anyone but Guard

  scene 1: The gate, at night
    Guard: 1:00 left to 4:30 right
    Jürgen the Thief: 0:10 right to 2:00 right, in uniform
  """

test "reads every kind of line, and puts the appearances in order" {
  cloak = Pace { on: 5, off: 4 }
  expect parse(sample) == Play {
    sides: ["left", "right"],
    walks: [[0, 40], [40, 0]],
    costumes: [
      Costume {
        name: "uniform",
        alone: Pace { on: 60, off: 30 },
        helped: Pace { on: 20, off: 10 },
      },
      Costume { name: "old cloak", alone: cloak, helped: cloak },
    ],
    characters: ["Guard", "Jürgen the Thief"],
    actors: [
      Actor { name: "Anke", willing: :only([0, 1]) },
      Actor { name: "Bo", willing: :anyone_but([]) },
      Actor { name: "Cem", willing: :anyone_but([0]) },
    ],
    scenes: ["1: The gate, at night"],
    appearances: [
      Appearance {
        character: 1,
        scene: 0,
        costume: 0,
        entrance: Cue { at: 10, side: 1 },
        exit: Cue { at: 120, side: 1 },
      },
      Appearance {
        character: 0,
        scene: 0,
        costume: 0,
        entrance: Cue { at: 60, side: 0 },
        exit: Cue { at: 270, side: 1 },
      },
    ],
  }
}

fn willing_text(play: Play, willing: Willing) -> Text {
  match willing {
    :only(wanted) => wanted.map(role => play.characters[role]).join(", ")
    :anyone_but(refused) if refused.is_empty() => "anyone"
    :anyone_but(refused) => "anyone but " + refused.map(role => play.characters[role]).join(", ")
  }
}

// Writes a play's file. Each character usually wears the costume whose turn it is.
fn file_for(play: Play) -> Text {
  var text = "sides {play.sides.join(", ")}\n"
  for to, second in play.sides {
    for from, first in play.sides[..to] {
      text += "walk {first} to {second}: {show(play.walks[from][to])}\n"
    }
  }

  if play.margin > 0 { text += "margin {show(play.margin)}\n" }
  for costume in play.costumes {
    text += "costume {costume.name}: on {show(costume.alone.on)} off {show(costume.alone.off)}, "
      + "with dresser on {show(costume.helped.on)} off {show(costume.helped.off)}\n"
  }

  for id, name in play.characters {
    text += "character {name}: {play.costumes[id % play.costumes.size].name}\n"
  }

  for actor in play.actors {
    text += "actor {actor.name}: {willing_text(play, actor.willing)}\n"
  }

  for role, actor in play.fixed {
    text += "cast {play.actors[actor].name}: {play.characters[role]}\n"
  }

  for scene, name in play.scenes {
    text += "scene {name}\n"
    for each in play.appearances.filter(appearance => appearance.scene == scene) {
      is_usual = each.costume == each.character % play.costumes.size
      text += "  {play.characters[each.character]}: "
        + "{show(each.entrance.at)} {play.sides[each.entrance.side]} to "
        + "{show(each.exit.at)} {play.sides[each.exit.side]}"
        + if is_usual { "\n" } else { ", in {play.costumes[each.costume].name}\n" }
    }
  }

  text
}

test "a play reads back as it was written" (company: Company, seed: Int) {
  play = company.play(seed)
  expect parse(file_for(play)) == play
}

test "a character may come back the second that they leave, whichever is written first" {
  expect parse("{sample}\n  Guard: {each("0:30 left to 1:00", "4:30 left to 5:00")} left") succeeds
  expect_refusal("  Guard: 0:30 left to 1:01 left", "Guard is already on stage at 1:00")
}

test "tabs, no-break spaces, CR LF and a byte-order mark make no difference" {
  indent = each("\n\t", "\n\u{a0}")
  expect parse("\u{feff}" + sample.replace("\n  ", indent).replace("\n", "\r\n")) == parse(sample)
}

fn expect_refusal(line: Str, message: Str) {
  expect parse("{sample}\n{line}") fails Mistake { line: 14, message }
}

test "however two lines are parted, and whatever comments they have, neither is lost" {
  line_end = each("\n", "\r\n", "\r", "\u{b}", "\u{c}", "\u{85}", "\u{2028}", "\u{2029}")
  comment = each("", "#", "  # asleep # or not")
  lines = "\n{sample}".lines()
  at = each(1..lines.size)
  text = "{lines[..at].join("\n")}{comment}{line_end}{lines[at..].join("\n")}"
  read = parse(text) catch mistake {
    expect not line_end.has('\n')
    expect mistake == Mistake { line: at, message: "this line has a control character" }
    return
  }

  expect read == parse(sample)
}

test "a comment may have any character but one that could end a line" {
  (before, after) = each(("", " more"), ("margin 0:00 ", ""))
  for code in List.filled_by(0x2100, n => n) + [0xfeff, 0x1f3ad, 0x10ffff] {
    if code == '\n' { continue }
    line = "{before}# {try Char.of(u32(code))}{after}"
    if code is 0xb | 0xc | 0xd | 0x85 | 0x2028 | 0x2029 {
      expect_refusal(line, "this line has a control character")
    } else {
      expect parse("{sample}\n{line}") == parse(sample)
    }
  }
}

test "a wrong declaration is refused with its line" {
  expect_refusal("sides Left", `the side "Left" is declared twice`)
  expect_refusal(
    "sides up center",
    "a side's name is one word, as in: sides left, right, up-center",
  )
  expect_refusal("walk right to left: 0:10", "the walk between right and left is given twice")
  expect_refusal("walk left to left: 0:10", "a walk joins two different sides")
  expect_refusal("walk left right 0:10", "expected something like: walk left to right: 0:40")
  expect_refusal(
    "costume hat: on 5 off 0:05",
    `"5" isn't a time from 0:00 to 999:59:59, such as 4:05`,
  )
  expect_refusal(
    "costume hat: on 0:05 off 0:05, with dresser on 0:01 off 0:06",
    "a costume can't take longer with the dresser than without",
  )
  expect_refusal("character Cook: apron", `no costume called "apron" is declared above`)
  expect_refusal(
    "character A, B: uniform",
    `a character's name can't have a comma, or begin with "anyone"`,
  )
  expect_refusal("actor Dana: Gaurd", `no character called "Gaurd" is declared above`)
  expect_refusal("actor bo: anyone", `the actor "bo" is declared twice`)
  expect_refusal("scene", "this scene needs a name")
}

test "the margin may be given anywhere, even in the middle of a scene" {
  lines = sample.lines().map(line => "{line}")
  at = each(0..=lines.size)
  text = (lines[..at] + ["margin  1:02:03  # for the zips"] + lines[at..]).join("\n")
  expect parse(text) == Play { ..parse(sample), margin: 3723 }
}

test "a second margin is refused, even if it's the same" {
  line = each("margin 0:00", "margin 0:20")
  expect parse("{sample}\n{line}\n{line}") fails Mistake {
    line: 15,
    message: "the margin is given twice",
  }
}

test "a margin that isn't a time is refused by name" {
  value = each("", "20", "most", "-0:20", "0:20 0:30", "1000:00:00")
  expect_refusal(
    "margin {value}",
    "the margin \"{value}\" isn't a time from 0:00 to 999:59:59, such as 4:05",
  )
}

test "a cast line may go anywhere below its names, even in the middle of a scene" {
  lines = sample.lines().map(line => "{line}")
  at = each(0..=lines.size)
  text =
    (lines[..at] + ["cast  BO : jürgen the thief ,GUARD  # since March"] + lines[at..]).join("\n")
  if at < 8 {
    expect parse(text) fails Mistake {
      line: at + 1,
      message: `no actor called "BO" is declared above`,
    }
  } else {
    expect parse(text) == Play { ..parse(sample), fixed: Map.of_pairs([(0, 1), (1, 1)]) }
  }
}

test "a wrong cast line is refused with its line, and the name if there is one" {
  example = "cast Bo: Thief, Queen"
  expect_refusal(each("cast", "cast :", "cast : Guard"), "expected something like: {example}")
  expect_refusal(
    each("cast Cem", "cast Cem:", "cast Cem: \u{a0} # Guard"),
    "\"Cem\" needs a role to be cast in, as in: {example}",
  )
  expect_refusal("cast Hire 1: Guard", `no actor called "Hire 1" is declared above`)
  expect_refusal("cast Bo: anyone", `no character called "anyone" is declared above`)
  expect_refusal("cast Bo: Guard,", `no character called "" is declared above`)
  expect_refusal(
    "cast Bo: Cook\ncharacter Cook: uniform",
    `no character called "Cook" is declared above`,
  )
}

test "a role that's fixed twice is refused, even to the same actor" {
  message = "Bo is already cast as Guard"
  expect_refusal("cast Bo: Guard, guard", message)
  expect parse("{sample}\ncast Bo: Guard\ncast {each("Anke", "Bo")}: GUARD") fails Mistake {
    line: 15,
    message,
  }
}

test "a character can't be taken for the word anyone, in any case" {
  expect_refusal(
    "character {each("anyone", "Anyone", "ANYONE but Guard")}: uniform",
    `a character's name can't have a comma, or begin with "anyone"`,
  )
}

test "a wrong appearance is refused with its line" {
  expect_refusal("  Guard: 5:00 left to 5:00 left", "the exit has to come after the entrance")
  expect_refusal("  Guard: 4:29 left to 5:00 left", "Guard is already on stage at 4:29")
  expect_refusal("  Guard: 5:00 up to 6:00 left", `no side called "up" is declared above`)
  expect_refusal("  Guard: 5:00 to 6:00", "expected something like: Guard: 1:00 left to 4:30 right")
  expect_refusal(
    "Guard: 5:00 left to 6:00 left",
    "expected sides, walk, margin, costume, character, actor, cast, scene or an indented appearance",
  )
  expect parse("  Guard: 5:00 left to 6:00 left") fails Mistake { line: 1, .. }
}

test "what the file leaves out is refused" {
  expect parse("") fails Mistake { line: none, message: "nobody ever comes on stage" }
  expect parse("{sample}\nsides pit") fails Mistake {
    line: none,
    message: "the walk from left to pit is missing",
  }

  expect parse("{sample}\ncharacter Godot: uniform") fails Mistake {
    line: none,
    message: "Godot never comes on stage",
  }
}

test "walks that contradict each other are refused" {
  with_pit = "{sample}\nsides pit\nwalk left to pit: 0:20\nwalk pit to right:"
  expect parse("{with_pit} 0:20").walks == [[0, 40, 20], [40, 0, 20], [20, 20, 0]]
  expect parse("{with_pit} 0:19") fails Mistake {
    line: none,
    message: "the walk from left to right is given as 0:40, but only takes 0:39 by way of pit",
  }
}

test "a damaged file never causes a panic" (position: u16, new_byte: u8?) {
  var input = copy sample.bytes
  index = Int(position) % input.size
  if new_byte is some(byte) { input[index] = byte } else { input.truncate(index) }
  _ = parse(input.utf8_lossy()) catch mistake { expect not mistake.message.is_empty() }
}

test "each walk is refused just when it's slower than the other two together" {
  (a, b, c) = (each(0..4), each(0..4), each(0..4))
  text = sample.replace("0:40", "0:0{a}")
    + "\nsides pit\nwalk left to pit: 0:0{b}\nwalk pit to right: 0:0{c}"
  if 2 * max(a, max(b, c)) <= a + b + c {
    expect parse(text).walks == [[0, a, b], [a, 0, c], [b, c, 0]]
  } else {
    expect parse(text) fails Mistake { line: none, .. }
  }
}
