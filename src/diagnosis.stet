// Explains why a play can't be cast.
import unicode
import ./clock { show }
import ./gap { Gap }
import ./margins { Widest }
import ./obstacles { Obstacle }
import ./play { ActorId, AppearanceId, CharacterId, Play }
import ./remedies { FixedRole, Remedy }
import ./sheets

// `hired` is how many of the play's actors came from --hire.
pub fn write(
  play: Play,
  obstacles: [Obstacle],
  remedy: Remedy,
  narrower: Widest?,
  hired: Size,
) -> Text {
  company = play.actors.size.with_noun("actor", "actors")
  margin = if play.margin > 0 { " and a margin of {show(play.margin)}" } else { "" }
  var report = "The play can't be cast with {company}{margin}. These scenes are why.\n"
  for obstacle in obstacles { report += "\n{explain(play, obstacle)}" }
  report += "\n{advice(play, remedy, hired)}\n"
  if narrower is some(widest) {
    report += "Or run with --margin {sheets.widest_margin(widest)}\n"
  }

  report
}

fn advice(play: Play, remedy: Remedy, hired: Size) -> Text {
  match remedy {
    :hire(:exactly(count)) =>
      "You need {more_actors(count)}. Run again with --hire {hired + count} for the plan."
    :hire(:at_most(count)) =>
      "You need at most {more_actors(count)}. Run again with --hire {hired + count} for the plan,\n"
        + "or with a larger --effort to see whether fewer would do."
    :hire(:unknown) => "It isn't known yet whether more actors would help. Try a larger --effort."
    :recast(unwilling) => "{unwilling_lines(play, unwilling)}No number of actors would help, "
      + "since these are fixed roles, or characters' own changes and walks.\n"
      + "Change the cast lines or the timings, and run again to check the rest of the play."
    :restage =>
      "No number of actors would help, since these are characters' own changes and walks.\n"
        + "Give them more time or quicker costumes, and run again to check the rest of the play."
  }
}

// The sections don't say who will play a fixed role, so nothing else would show this.
fn unwilling_lines(play: Play, unwilling: [FixedRole]) -> Text {
  var lines = ""
  for fixed in unwilling {
    actor = play.actors[fixed.actor]
    lines += "{actor.name} isn't willing to play {play.characters[fixed.role]}.\n"
  }

  lines
}

fn more_actors(count: Size) -> Text { count.with_noun("more actor", "more actors") }

fn explain(play: Play, obstacle: [AppearanceId]) -> Text {
  scenes = Set.of(obstacle.map(id => play.scenes[play.appearances[id].scene])).keys()
  paragraphs = [
    "== {scenes.join(" + ")} ==\n{sheets.appearance_table(play, obstacle)}",
    crowds(play, obstacle) + cast_lines(play, obstacle) + offers(play, obstacle),
    quick_changes(play, obstacle),
  ]
  paragraphs.filter(paragraph => not paragraph.is_empty()).join("\n")
}

fn in_words(names: [Text]) -> Text {
  last = names.last() else return ""
  if names.size == 1 { last } else { "{names[..names.size - 1].join(", ")} and {last}" }
}

// Says which of the blamed are on stage together, each time that they're at their most, and how
// many characters are on stage in all.
fn crowds(play: Play, obstacle: [AppearanceId]) -> Text {
  appearances = obstacle.map(id => play.appearances[id])
  var lines = ""
  for i, newcomer in appearances {
    now = newcomer.entrance.at
    present = appearances[..=i].filter(each => each.exit.at > now)
    will_grow =
      appearances.get(i + 1) is some(next) and present.all(each => each.exit.at > next.entrance.at)
    if present.size < 2 or will_grow { continue }

    names = present.map(each => play.characters[each.character])
    count = play.appearances.count(each => each.entrance.at <= now < each.exit.at)
    link = if count > names.size { ", including" } else { ":" }
    lines += "At {show(now)}, {count} characters are on stage together{link} {in_words(names)}.\n"
  }

  lines
}

// Returns the obstacle's roles that are fixed to an actor, in the order of its table.
fn fixed_roles(play: Play, obstacle: [AppearanceId], actor: ActorId) -> List<CharacterId> {
  roles = obstacle.map(id => play.appearances[id].character)
  Set.of(roles.filter(role => play.fixed.get(role) == actor)).keys()
}

fn cast_lines(play: Play, obstacle: [AppearanceId]) -> Text {
  var lines = ""
  for id, actor in play.actors {
    names = fixed_roles(play, obstacle, id).map(role => play.characters[role])
    if not names.is_empty() { lines += "{actor.name} is cast as {in_words(names)}.\n" }
  }

  lines
}

// Says who is willing, for the characters that aren't fixed and that not everyone would play.
fn offers(play: Play, obstacle: [AppearanceId]) -> Text {
  var roles_by_willing = Map<List<Text>, List<Text>>()
  for role in Set.of(obstacle.map(id => play.appearances[id].character)) {
    if play.fixed.has(role) { continue }
    willing = play.actors.filter(actor => actor.will_play(role)).map(actor => actor.name)
    roles_by_willing.get_or_insert(willing, []).push(play.characters[role])
  }

  var lines = ""
  for willing, roles in roles_by_willing {
    if willing.is_empty() {
      lines += "Nobody is willing to play {in_words(roles)}.\n"
    } else if willing.size < play.actors.size {
      lines += "Only {in_words(willing)} will play {in_words(roles)}.\n"
    }
  }

  lines
}

// Lists the doublings that can't have what they're owed alone, with what each would take.
fn quick_changes(play: Play, obstacle: [AppearanceId]) -> Text {
  var rows: List<List<Text>> = [["Change and walk", "At", "Gap", "Alone", "With dresser"]]
  for i, from in obstacle {
    for to in obstacle[i + 1..] {
      gap = Gap.between(play, from, to)
      if gap.length() < 0 or gap.need() == :nobody { continue }

      names = [from, to].map(id => play.characters[play.appearances[id].character])
      rows.push([
        names.join(" to "),
        show(gap.exit.at),
        show(gap.length()),
        show(gap.walk + gap.change_alone),
        show(gap.walk + gap.change_helped),
        if gap.need() == :dresser {
          "needs the dresser"
        } else {
          "{show(gap.owed - gap.spare_helped())} short"
        },
      ])
    }
  }

  if rows.size == 1 {
    ""
  } else {
    unicode.format_table(rows, [:left, :right, :right, :right, :right])
  }
}
