// Reads a play file, whose format is in README.md.
import unicode
import ./clock { Seconds }
import ./play {
  Actor, ActorId, Appearance, CharacterId, Costume, CostumeId, Cue, Pace, Play, SideId, Walks,
  Willing,
}

// A mistake in the file. It has no line if it's something that the whole file lacks.
pub data Mistake { line: Int?, message: Text }

type Invalid { message: Text }

// The names of one kind of thing, in the order that they were declared.
type Names { kind: Text, spellings: List<Text> = [], ids: Map<Text, Size> = Map() }

fn Names.declare(edit self, text: Str) -> ignorable Text {
  name = unicode.trim(text)
  if name.is_empty() { fail Invalid { message: "this {@kind} needs a name" } }
  key = unicode.name_key(name)
  if @ids.has(key) {
    fail Invalid { message: "the {@kind} \"{name}\" is declared twice" }
  }

  @ids[key] = @spellings.size
  @spellings.push(name)
  name
}

fn Names.find(self, name: Str) -> Size {
  @ids.get(unicode.name_key(name))
    else fail Invalid { message: "no {@kind} called \"{unicode.trim(name)}\" is declared above" }
}

type Parser {
  sides: Names = Names { kind: "side" },
  costume_names: Names = Names { kind: "costume" },
  characters: Names = Names { kind: "character" },
  actor_names: Names = Names { kind: "actor" },
  scenes: Names = Names { kind: "scene" },
  walks: Map<(SideId, SideId), Seconds> = Map(),
  costumes: List<Costume> = [],
  usual_costumes: List<CostumeId> = [],  // There's one for each character.
  actors: List<Actor> = [],
  appearances: List<Appearance> = [],
  margin: Seconds? = none,
  fixed: Map<CharacterId, ActorId> = Map(),
}

pub fn parse(text: Str) -> Play {
  var parser = Parser {}
  for index, line in text.trim_prefix("\u{feff}").lines() {
    parser.read_line(without_comment(line).replace("\t", " ")) catch e {
      fail Mistake { line: index + 1, message: e.message }
    }
  }

  parser.finish() catch e { fail Mistake { line: none, message: e.message } }
}

const control_character = "this line has a control character"

// An editor may show any of these as the end of a line, so what follows wouldn't look like a
// comment.
fn is_line_break(c: Char) -> Bool {
  c is '\r' | '\u{b}' | '\u{c}' | '\u{85}' | '\u{2028}' | '\u{2029}'
}

fn without_comment(line: Str) -> Str {
  (content, comment) = line.cut('#')
  if comment is some(text) and text.chars.any(c => is_line_break(c)) {
    fail Invalid { message: control_character }
  }

  content
}

fn expected(example: Str) -> Invalid { Invalid { message: "expected something like: {example}" } }

fn read_time(text: Str) -> Seconds {
  clock.parse(text)
    else fail Invalid { message: "\"{text}\" isn't a time from 0:00 to 999:59:59, such as 4:05" }
}

fn Parser.read_line(edit self, line: Str) {
  content = unicode.trim(line)
  if content.is_empty() { return }
  if line.chars.any(c => c.is_unsafe_to_print()) { fail Invalid { message: control_character } }

  if not line.starts_with(content) { return @read_appearance(content) }
  (keyword, after) = content.cut(' ')
  rest = after else ""
  match keyword {
    "sides" => for name in rest.split(',') { @read_side(name) }
    "walk" => @read_walk(rest)
    "margin" => @read_margin(rest)
    "costume" => @read_costume(rest)
    "character" => @read_character(rest)
    "actor" => @read_actor(rest)
    "cast" => @read_cast(rest)
    "scene" => @scenes.declare(rest)
    else => fail Invalid {
      message: "expected sides, walk, margin, costume, character, actor, cast, scene "
        + "or an indented appearance",
    }
  }
}

fn Parser.read_side(edit self, name: Str) {
  if name.words().count() > 1 or name.has(':') {
    fail Invalid { message: "a side's name is one word, as in: sides left, right, up-center" }
  }

  @sides.declare(name)
}

fn Parser.read_walk(edit self, text: Str) {
  example = "walk left to right: 0:40"
  (route, some(time)) = text.cut(':') else fail expected(example)
  [first, "to", second] = route.words().list() else fail expected(example)
  from = @sides.find(first)
  to = @sides.find(second)
  if from == to { fail Invalid { message: "a walk joins two different sides" } }
  if @walks.has((from, to)) {
    fail Invalid { message: "the walk between {first} and {second} is given twice" }
  }

  seconds = read_time(time.trim())
  @walks[(from, to)] = seconds
  @walks[(to, from)] = seconds
}

fn Parser.read_margin(edit self, text: Str) {
  if @margin is not none { fail Invalid { message: "the margin is given twice" } }
  @margin = read_time(text.trim()) catch e { fail Invalid { message: "the margin {e.message}" } }
}

const costume_example = "costume uniform: on 1:00 off 0:30, with dresser on 0:20 off 0:10"

fn read_pace(text: Str) -> Pace {
  ["on", on, "off", off] = text.words().list() else fail expected(costume_example)
  Pace { on: read_time(on), off: read_time(off) }
}

fn Parser.read_costume(edit self, text: Str) {
  (name, some(paces)) = text.cut(':') else fail expected(costume_example)
  (first, second) = paces.cut(',')
  alone = read_pace(first)
  helped = if second is some(clause) {
    read_pace(clause.trim().strip_prefix("with dresser ") else fail expected(costume_example))
  } else {
    alone
  }

  if helped.on > alone.on or helped.off > alone.off {
    fail Invalid { message: "a costume can't take longer with the dresser than without" }
  }

  @costumes.push(Costume { name: @costume_names.declare(name), alone, helped })
}

fn Parser.read_character(edit self, text: Str) {
  (before, some(costume)) = text.cut(':') else fail expected("character Guard: uniform")
  name = @characters.declare(before)

  // An actor's list couldn't name such a character.
  if name.has(',') or unicode.name_key(name).words().first() == "anyone" {
    fail Invalid { message: "a character's name can't have a comma, or begin with \"anyone\"" }
  }

  @usual_costumes.push(@costume_names.find(costume))
}

fn Parser.read_willing(self, text: Str) -> Willing {
  if text == "anyone" { return :anyone_but([]) }
  if text.strip_prefix("anyone but ") is some(refused) {
    return :anyone_but(refused.split(',').map(name => @characters.find(name)))
  }

  :only(text.split(',').map(name => @characters.find(name)))
}

fn Parser.read_actor(edit self, text: Str) {
  (name, some(roles)) = text.cut(':') else fail expected("actor Anke: Guard, Thief")
  willing = @read_willing(roles.trim())
  @actors.push(Actor { name: @actor_names.declare(name), willing })
}

fn Parser.read_cast(edit self, text: Str) {
  example = "cast Bo: Thief, Queen"
  (before, after) = text.cut(':')
  name = unicode.trim(before)
  roles = after else ""
  if name.is_empty() { fail expected(example) }
  if roles.is_empty() {
    fail Invalid { message: "\"{name}\" needs a role to be cast in, as in: {example}" }
  }

  actor = @actor_names.find(name)
  for role_name in roles.split(',') {
    role = @characters.find(role_name)
    if @fixed.get(role) is some(earlier) {
      fail Invalid {
        message: "{@actors[earlier].name} is already cast as {@characters.spellings[role]}",
      }
    }

    @fixed[role] = actor
  }
}

fn Parser.read_appearance(edit self, text: Str) {
  scene = Size.of(@scenes.spellings.size - 1)
    else fail Invalid { message: "an indented line is an appearance, and needs a scene above it" }
  example = "Guard: 1:00 left to 4:30 right"
  (name, some(rest)) = text.cut(':') else fail expected(example)
  (cues, wearing) = rest.cut(',')
  [enters, from, "to", exits, to] = cues.words().list() else fail expected(example)

  character = @characters.find(name)
  entrance = Cue { at: read_time(enters), side: @sides.find(from) }
  exit = Cue { at: read_time(exits), side: @sides.find(to) }
  costume = if wearing is some(clause) {
    @costume_names.find(clause.trim().strip_prefix("in ") else fail expected("{example}, in cloak"))
  } else {
    @usual_costumes[character]
  }

  if exit.at <= entrance.at {
    fail Invalid { message: "the exit has to come after the entrance" }
  }

  for other in @appearances {
    if other.character == character
        and other.entrance.at < exit.at
        and entrance.at < other.exit.at {
      time = clock.show(max(entrance.at, other.entrance.at))
      fail Invalid { message: "{@characters.spellings[character]} is already on stage at {time}" }
    }
  }

  @appearances.push(Appearance { character, scene, costume, entrance, exit })
}

// A walk that's left out is never taken to be instant, since that would hide an impossible cross.
fn Parser.all_walks(self) -> Walks {
  names = @sides.spellings
  var walks = List<List<Seconds>>()
  for from, first in names {
    var row = List<Seconds>()
    for to, second in names {
      seconds: Seconds? = if from == to { 0 } else { @walks.get((from, to)) }
      row.push(seconds
        else fail Invalid { message: "the walk from {first} to {second} is missing" })
    }

    walks.push(row)
  }

  refuse_shortcuts(walks, names)
  walks
}

fn refuse_shortcuts(walks: [List<Seconds>], names: [Text]) {
  require walks.size == names.size, every row in walks { row.size == walks.size }
  claim succeeds == play.has_no_shortcut(walks)

  for from, first in names {
    invariant every a in 0..from {
      every b in 0..walks.size {
        every c in 0..walks.size { walks[a][b] <= walks[a][c] + walks[c][b] }
      }
    }

    for to, second in names {
      for via, third in names {
        detour = walks[from][via] + walks[via][to]
        if detour >= walks[from][to] { continue }
        fail Invalid {
          message: "the walk from {first} to {second} is given as {clock.show(walks[from][to])}, "
            + "but only takes {clock.show(detour)} by way of {third}",
        }
      }
    }
  }
}

fn Parser.finish(self) -> Play {
  if @appearances.is_empty() { fail Invalid { message: "nobody ever comes on stage" } }
  seen = Set.of(@appearances.map(appearance => appearance.character))
  for character, name in @characters.spellings {
    if not seen.has(character) { fail Invalid { message: "{name} never comes on stage" } }
  }

  if not @fixed.is_empty()
      and @characters.spellings.first_where(each => each.ends_with("*")) is some(name) {
    fail Invalid {
      message: "the character \"{name}\" can't end in * in a play with cast lines, "
        + "since that marks a fixed role",
    }
  }

  Play {
    sides: @sides.spellings,
    walks: @all_walks(),
    costumes: @costumes,
    characters: @characters.spellings,
    actors: @actors,
    scenes: @scenes.spellings,
    appearances: @appearances.sorted_by(appearance => appearance.entrance.at),
    margin: @margin else 0,
    fixed: @fixed,
  }
}
