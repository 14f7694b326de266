import random
import ./model { Company }
import ./obstacles
import ./planner
import ./play { Actor, Appearance, Cue }
import ./samples
import ./timing { Timing }

// Returns the last paragraph of a diagnosis, for a company that has already hired three.
fn advice_for(remedy: Remedy, narrower: Widest? = none) -> Text {
  play = samples.on_stage("""
    character Guard: coat
    scene One
      Guard: 0:00 left to 1:00 left
    """)
  paragraphs =
    write(play, [[0]], remedy, narrower, 3).split_text("\n\n").map(paragraph => "{paragraph}")
  paragraphs[paragraphs.size - 1]
}

test "the advice is no surer than the search was" {
  expect advice_for(:hire(:exactly(2)))
    == "You need 2 more actors. Run again with --hire 5 for the plan.\n"
  expect advice_for(:hire(:at_most(2)))
    == "You need at most 2 more actors. Run again with --hire 5 for the plan,\n"
      + "or with a larger --effort to see whether fewer would do.\n"
  expect advice_for(:hire(:unknown))
    == "It isn't known yet whether more actors would help. Try a larger --effort.\n"
  expect advice_for(:restage)
    == "No number of actors would help, since these are characters' own changes and walks.\n"
      + "Give them more time or quicker costumes, and run again to check the rest of the play.\n"
}

test "a narrower margin comes last, and is no surer than the search was" {
  remedy =
    each(Remedy.hire(:exactly(2)), :hire(:at_most(2)), :hire(:unknown), :recast([]), :restage)
  expect advice_for(remedy, Widest { margin: 0, is_certain: true })
    == advice_for(remedy) + "Or run with --margin 0:00, the widest that works.\n"
  expect advice_for(remedy, Widest { margin: 5, is_certain: false })
    == advice_for(remedy) + "Or run with --margin 0:05. A larger --effort might widen it.\n"
}

fn fails_with_an_actor_each(play: Play) -> Bool {
  actors = play.characters.map(name => Actor { name, willing: :anyone_but([]) })
  casting = List.filled_by(actors.size, role => Size(role))
  not model.works(Play { ..play, fixed: Map(), actors }, casting)
}

test "own changes and walks only get all the blame if an actor for each character would fail too" {
  var own = 0, miscast = 0
  for seed in 0..1000 {
    play = Company.rehearsed.play(seed)
    :impossible(blamed, remedy, _) = planner.decide(play, 1_000_000) else continue
    if remedy is not (:restage | :recast(_)) { continue }
    printed = write(play, blamed, remedy, none, 0)
    if printed.contains("since these are characters' own") {
      expect blamed.all(obstacle => fails_with_an_actor_each(model.excerpt(play, obstacle)))
      own += 1
    } else {
      expect printed.contains(" is cast as ")
      miscast += 1
    }
  }

  expect own > 20 and miscast > 20
}

// Makes a play in which someone exits, and is back two seconds later at any side. A runner crosses
// in between, who may be the only way to get there. Up to two roles are fixed.
fn play_with_runner(seed: Int) -> Play {
  var rng = random.new(seed)
  play = model.small_play(rng.below(1 << 32))
  first = play.appearances[rng.below(play.appearances.size)]
  (runner, side) = (play.characters.size, rng.below(3))
  cue = List.filled_by(4, later => Cue { at: first.exit.at + later, side })
  crossing = Appearance { ..first, character: runner, entrance: first.exit, exit: cue[1] }
  back = Appearance { ..first, entrance: cue[2], exit: cue[3] }

  var fixed = Map<Size, Size>()
  for role in rng.sample([first.character, runner, rng.below(runner)], rng.below(3)) {
    fixed[role] = rng.below(play.actors.size)
  }

  Play {
    ..play,
    fixed,
    characters: play.characters + ["runner"],
    appearances: (play.appearances + [crossing, back]).sorted_by(each => each.entrance.at),
  }
}

fn works_without_cast_lines(section: Play) -> Bool {
  model.fewest_hires(Play { ..section, fixed: Map() }) is not none
}

fn has_doubled_or_unwilling_actor(section: Play) -> Bool {
  section.fixed.any((role, actor) => {
    section.fixed.values().count(other => other == actor) > 1
      or not model.is_willing(section.actors[actor], role)
  })
}

test "whenever the effort runs out, a scene that works without cast lines isn't sent to be retimed" {
  steps = each(3000, 10_000, 30_000, 1_000_000)
  var own = 0, kept_apart = 0
  for seed in 0..600 {
    play = play_with_runner(seed)
    verdict = planner.decide(play, steps) catch _ { continue }
    :impossible(blamed, remedy, _) = verdict else continue
    printed = write(play, blamed, remedy, none, 0)
    if not printed.contains("No number of actors would help") { continue }

    sections = blamed.map(obstacle => model.excerpt(play, obstacle))
    could_work = sections.any(section => works_without_cast_lines(section))
    is_plainly_miscast = sections.any(section => has_doubled_or_unwilling_actor(section))
    if printed.contains("Change the cast lines") {
      expect could_work or is_plainly_miscast or (steps < 1_000_000 and not play.fixed.is_empty())
      kept_apart += Int(could_work and not is_plainly_miscast)
    } else {
      expect not could_work and not is_plainly_miscast
      own += 1
    }
  }

  expect own > 20 and kept_apart > 10
}

// The rest of this file works out each line of a diagnosis afresh, from the play alone.

fn listed(names: [Text]) -> Text {
  var text = ""
  for i, name in names {
    if i > 0 {
      text += if i == names.size - 1 { " and " } else { ", " }
    }

    text += name
  }

  text
}

fn without_repeats(names: [Text]) -> List<Text> {
  var firsts = List<Text>()
  for name in names { firsts.push_unique(name) }
  firsts
}

fn expected_table(play: Play, blamed: [Appearance]) -> List<Text> {
  scenes = without_repeats(blamed.map(each => play.scenes[each.scene]))
  var lines: List<Text> = ["== {scenes.join(" + ")} ==", "Enter From Exit To As In Scene"]
  for each in blamed {
    lines.push(
      "{show(each.entrance.at)} {play.sides[each.entrance.side]} "
        + "{show(each.exit.at)} {play.sides[each.exit.side]} "
        + "{play.characters[each.character]} {play.costumes[each.costume].name} "
        + play.scenes[each.scene]
    )
  }

  lines
}

// Watches the stage a second at a time. A crowd is at its fullest when someone is about to leave,
// and it's dated from when the last of them came on. The count is of everyone, blamed or not.
fn expected_crowds(play: Play, blamed: [Appearance]) -> List<Text> {
  var lines = List<Text>()
  last_exit = blamed.map(each => each.exit.at).max() else return lines
  var grew_at: Int? = none
  for now in 0..last_exit {
    present = blamed.filter(each => each.entrance.at <= now < each.exit.at)
    if present.any(each => each.entrance.at == now) { grew_at = now }
    if not present.any(each => each.exit.at == now + 1) { continue }

    if grew_at.take() is some(since) and present.size > 1 {
      names = listed(present.map(each => play.characters[each.character]))
      count = play.appearances.count(each => each.entrance.at <= since < each.exit.at)
      link = if count == present.size { ":" } else { ", including" }
      lines.push("At {show(since)}, {count} characters are on stage together{link} {names}.")
    }
  }

  lines
}

fn expected_cast_lines(play: Play, blamed: [Appearance]) -> List<Text> {
  var lines = List<Text>()
  for id, actor in play.actors {
    own = blamed.filter(
      each => play.fixed.any((role, named) => role == each.character and named == id)
    )
    roles = listed(without_repeats(own.map(each => play.characters[each.character])))
    if roles != "" { lines.push("{actor.name} is cast as {roles}.") }
  }

  lines
}

fn willing_names(play: Play, appearance: Appearance) -> List<Text> {
  play.actors.filter(actor => model.is_willing(actor, appearance.character)).map(each => each.name)
}

fn expected_offers(play: Play, blamed: [Appearance]) -> List<Text> {
  var lines = List<Text>()
  open = blamed.filter(each => not play.fixed.has(each.character))
  for appearance in open {
    willing = willing_names(play, appearance)
    alike = open.filter(other => willing_names(play, other) == willing)
    roles = listed(without_repeats(alike.map(each => play.characters[each.character])))
    if willing.is_empty() {
      lines.push_unique("Nobody is willing to play {roles}.")
    } else if play.actors.any(actor => not willing.has(actor.name)) {
      lines.push_unique("Only {listed(willing)} will play {roles}.")
    }
  }

  lines
}

fn expected_changes(play: Play, blamed: [Appearance]) -> List<Text> {
  var lines = List<Text>()
  for before in blamed {
    for after in blamed.filter(each => each.entrance.at >= before.exit.at) {
      time = after.entrance.at - before.exit.at
      var alone: Int = play.walks[before.exit.side][after.entrance.side]
      var helped = alone
      if before.costume != after.costume {
        alone += play.costumes[before.costume].alone.off + play.costumes[after.costume].alone.on
        helped += play.costumes[before.costume].helped.off + play.costumes[after.costume].helped.on
      }

      owed = model.owed(play, before, after)
      if alone + owed <= time { continue }
      short = helped + owed - time
      lines.push(
        "{play.characters[before.character]} to {play.characters[after.character]} "
          + "{show(before.exit.at)} {show(time)} {show(alone)} {show(helped)} "
          + if short <= 0 { "needs the dresser" } else { "{show(short)} short" }
      )
    }
  }

  if not lines.is_empty() { lines.insert(0, "Change and walk At Gap Alone With dresser") }
  lines
}

// Compares all but the advice, which is tested above, and the spacing.
fn check_diagnosis(play: Play, blamed: [Obstacle]) -> Text {
  var company = if play.actors.size == 1 { "1 actor" } else { "{play.actors.size} actors" }
  if play.margin != 0 { company += " and a margin of {show(play.margin)}" }
  var expected: List<Text> = ["The play can't be cast with {company}. These scenes are why."]
  for obstacle in blamed {
    appearances = obstacle.map(id => play.appearances[id])
    expected += expected_table(play, appearances) + expected_crowds(play, appearances)
    expected += expected_cast_lines(play, appearances)
    expected += expected_offers(play, appearances) + expected_changes(play, appearances)
  }

  printed = write(play, blamed, :hire(:unknown), none, 0)
  lines = printed.lines().filter(line => line != "").map(line => line.words().list().join(" "))
  expect lines[..lines.size - 1] == expected
  printed
}

test "every figure and sentence of a diagnosis is true of the play, and none is missing" {
  company = each(Company.all)
  var printed = ""
  for seed in 0..500 {
    play = company.play(seed)
    if model.can_be_cast(play) { continue }
    printed += check_diagnosis(play, obstacles.find(play, Timing(play), 1_000_000))
  }

  for kind in [
    "together:", "including", "Nobody is", "Only", "needs the dresser", "0:01 short", " + ",
  ] {
    expect printed.count(kind) > 10
  }

  expect printed.count("is cast as") > 10 or company != :rehearsed
}

test "a diagnosis is true and whole even if there was too little effort to pare the scenes down" {
  company = each(Company.all)
  for seed in 0..300 {
    var rng = random.new(seed)
    play = company.play(seed)
    whole = play.all_appearances()
    _ = check_diagnosis(play, [whole, rng.sample(whole, 1 + rng.below(whole.size)).sorted()])
  }
}
