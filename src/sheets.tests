// The proofs stop at the plan. These tests follow the printed sheets with a stopwatch, as the
// company would.
import ./hiring
import ./model { Company }
import ./planner
import ./samples

fn seconds(text: Str) -> Int {
  clock.parse(text.trim_chars(ascii_set("()"))) else panic("a time")
}

fn cells(line: Str) -> List<Str> {
  line.split_text("  ").map(cell => cell.trim()).filter(cell => not cell.is_empty())
}

// Returns a sheet's lines, after its column headings.
fn sheet(printed: Str, name: Str) -> List<Str> {
  from printed

  (_, some(rest)) = printed.cut_text("== {name} ==\n") else panic("everyone has a sheet")
  copy rest.cut_text("\n\n").0.lines()[1..]
}

fn walk(play: Play, from: Str, to: Str) -> Int {
  play.walks[play.sides.find(from) else panic("a side")][play.sides.find(to) else panic("a side")]
}

fn change_time(play: Play, worn: Str, next: Str, is_helped: Bool) -> Int {
  if worn == next { return 0 }
  off = play.costumes.first_where(costume => costume.name == worn) else panic("a costume")
  on = play.costumes.first_where(costume => costume.name == next) else panic("a costume")
  if is_helped { off.helped.off + on.helped.on } else { off.alone.off + on.alone.on }
}

// Takes each step of a gap in turn, and notes any meeting with the dresser.
fn follow_gap(play: Play, lines: [Str], actor: Str, edit meetings: List<Text>) {
  [_, _, exit, exit_side, role, worn, _] = cells(lines[0]) else panic("an appearance")
  [entrance, entrance_side, _, _, next_role, next, _] = cells(lines[2]) else panic("an appearance")
  var now = seconds(exit), side = exit_side, costume = worn, meeting: Text? = none
  for step in lines[1].trim().trim_prefix(">").split(',') {
    match step.words().list() {
      ["walk", "to", to, length] => {
        expect seconds(length) == walk(play, side, to)
        (now, side) = (now + seconds(length), to)
      }
      ["change", length] => {
        expect seconds(length) == change_time(play, worn, next, false)
        (now, costume) = (now + seconds(length), next)
      }
      ["change", "WITH", "THE", "DRESSER", "at", place, start, "to", end] => {
        expect place == side and now <= seconds(start)
        expect seconds(end) - seconds(start) == change_time(play, worn, next, true)
        expect meeting is none and worn != next
        meeting = "{show(seconds(start))} {show(seconds(end))} {side} {actor} {worn} to {next}"
        (now, costume) = (seconds(end), next)
      }
      [spare, "to", "spare"] => {
        needs = walk(play, exit_side, entrance_side) + change_time(play, worn, next, false)
        late = seconds(exit) + needs - seconds(entrance)
        alone = if late > 0 { "{show(late)} late" } else { "{show(-late)} to spare" }
        if meeting is some(call) { meetings.push("{call} {spare} {alone}") }
        if seconds(spare) < play.margin {
          least = walk(play, exit_side, entrance_side) + change_time(play, worn, next, true)
          expect role == next_role and seconds(exit) + least + seconds(spare) == seconds(entrance)
        }

        now += seconds(spare)
      }
      else => panic("a step")
    }
  }

  expect now == seconds(entrance) and side == entrance_side and costume == next
}

// Works out the margin's section from the actors' own sheets.
fn check_margin(play: Play, printed: Str) {
  if play.margin == 0 {
    expect not printed.contains("margin")
    return
  }

  var tight = List<Text>()
  for appearance in play.appearances {
    (name, entrance) = (play.characters[appearance.character], show(appearance.entrance.at))
    for actor in play.actors {
      lines = sheet(printed, actor.name)
      for at in 2..lines.size by 2 {
        (before, after) = (cells(lines[at - 2]), cells(lines[at]))
        steps = lines[at - 1].words().list()
        spare = steps[steps.size - 3]
        is_busy = steps.has("change") or steps.has("walk")
        if after[0] == entrance and after[4] == name and is_busy and seconds(spare) < play.margin {
          tight.push("{before[2]} {entrance} {name} {spare}")
        }
      }
    }
  }

  expect printed.contains("\n\n== The margin ==\nThe margin is {show(play.margin)}.\n")
  heading: List<Text> = ["The script leaves less for these:", "Exit Enter As To spare"]
  expect sheet(printed, "The margin").map(line => cells(line).join(" "))
    == if tight.is_empty() { tight } else { heading + tight }
}

fn follow_sheets(play: Play, printed: Str) {
  check_margin(play, printed)
  var played = List<Text>(), meetings = List<Text>(), owners = Map<Text, Text>()
  var cast = List<Text>()
  for id, actor in play.actors {
    lines = sheet(printed, actor.name)
    var on_stage = 0, roles = List<Text>()
    for at in 0..lines.size by 2 {
      row = cells(lines[at])
      played.push(row.join(" "))
      on_stage += seconds(row[2]) - seconds(row[0])
      role = play.characters.find(row[4]) else panic("a character")
      roles.push_unique(if play.fixed.has(role) { "{row[4]}*" } else { "{row[4]}" })
      expect model.may_play(play, id, role)
      expect owners.get_or_insert(row[4], actor.name) == actor.name
      if at > 0 {
        follow_gap(play, lines[at - 2..=at], actor.name, edit meetings)
      }
    }

    cast.push("{actor.name} {show(on_stage)} {roles.join(", ")}".trim())
  }

  if play.fixed.size > 0 { cast.push("* Fixed by a cast line.") }
  expect sheet(printed, "The cast").map(line => cells(line).join(" ")) == cast

  written = play.appearances.map(each => {
    "{show(each.entrance.at)} {play.sides[each.entrance.side]} "
      + "{show(each.exit.at)} {play.sides[each.exit.side]} "
      + "{play.characters[each.character]} {play.costumes[each.costume].name} "
      + play.scenes[each.scene]
  })

  expect played.sorted() == written.sorted()

  rows = sheet(printed, "The dresser").map(line => cells(line))
  for i in 1..rows.size {
    expect seconds(rows[i - 1][1]) + walk(play, rows[i - 1][2], rows[i][2]) <= seconds(rows[i][0])
  }

  expect rows.map(row => row.join(" ")).sorted() == meetings.sorted()
}

test "the sheets for small plays can be followed to the second" {
  company = each(Company.all)
  var followed = 0
  for seed in 0..500 {
    play = hiring.with_hires(company.play(seed), 1)
    :cast(plan, is_most_even, _) = planner.decide(play, 1_000_000) else continue
    follow_sheets(play, write(plan, is_most_even))
    followed += 1
  }

  expect followed > 200
}

test "the sheets for thirty-one characters and six actors can be followed to the second" {
  play = samples.ringbahn()
  expect play.characters.size == 31 and play.actors.size == 6
  :cast(plan, is_most_even, _) = planner.decide(play, 10_000_000) else panic("it can be cast")
  follow_sheets(play, write(plan, is_most_even))
}

test "Ringbahn's sheets can be followed to the second with a margin" {
  play = Play { ..samples.ringbahn(), margin: 45 }
  :cast(plan, is_most_even, _) = planner.decide(play, 10_000_000) else panic("it can be cast")
  follow_sheets(play, write(plan, is_most_even))
}

test "a casting is only called the most even if that's known" {
  :cast(plan, _, _) = planner.decide(samples.ringbahn(), 10_000_000) else panic("it can be cast")
  sure = "No casting that works shares the stage time more evenly."
  doubtful = "This is the most even casting found. A larger --effort might improve on it."
  expect write(plan, true).lines().has(sure)
  expect write(plan, false) == write(plan, true).replace(sure, doubtful)
}

test "a margin is only called the widest if that's known" {
  play = Play { ..samples.ringbahn(), margin: 20 }
  :cast(plan, _, _) = planner.decide(play, 10_000_000) else panic("it can be cast")
  (is_certain, line) = each(
    (true, "The margin is 0:20, the widest that works."),
    (false, "The margin is 0:20. A larger --effort might widen it."),
  )
  expect write(plan, true, Widest { margin: 20, is_certain })
    == write(plan, true).replace("The margin is 0:20.", line)
}

test "a reader can tell from the cast table just which roles are fixed, whatever their names" {
  marks: List<Text> = ["", "*", "x", " ", "\u{a0}"]
  name = "Frau" + marks[each(0..5)] + marks[each(0..5)] + marks[each(0..5)]
  (early, late) =
    each(("", ""), ("cast Bo: Thief", ""), ("", "cast Bo: Thief"), ("", "cast Anke: {name}"))
  play = samples.on_stage("""
    character Thief: coat
    actor Bo: Thief
    {early}
    character {name}: coat
    actor Anke: anyone but Thief
    scene One
      Thief: 0:00 left to 1:00 left
      {name}: 0:00 left to 1:00 left
    {late}
    """) catch mistake {
    expect early + late != "" and unicode.trim(name).ends_with("*")
    expect mistake.message.contains("\"{unicode.trim(name)}\"")
    return
  }

  :cast(plan, is_most_even, _) = planner.decide(play, 1_000_000) else panic("it can be cast")
  printed = write(plan, is_most_even)
  has_footnote = printed.contains("* Fixed by a cast line.")
  for role, actor in plan.casting {
    expect (has_footnote and sheet(printed, "The cast")[actor].ends_with("*"))
      == play.fixed.has(role)
  }
}
