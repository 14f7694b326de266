// Writes a plan as the sheets to pin up backstage: the cast, each actor's evening and the
// dresser's.
import unicode
import ./clock { show }
import ./gap { Gap }
import ./margins { Widest }
import ./plan { Plan }
import ./play { ActorId, AppearanceId, Play }

// `widest` is given if the plan's margin is all that a search could get.
pub fn write(plan: Plan, is_most_even: Bool, widest: Widest? = none) -> Text {
  var sheets: List<Text> = [cast_list(plan), evenness(is_most_even)]
  if plan.play.margin > 0 or widest is not none { sheets.push(margin_sheet(plan, widest)) }
  for actor in 0..plan.play.actors.size { sheets.push(evening(plan, actor)) }
  sheets.push(dressers_evening(plan))
  sheets.join("\n")
}

table evenness(is_most_even: Bool) -> Str {
  true  => "No casting that works shares the stage time more evenly.\n"
  false => "This is the most even casting found. A larger --effort might improve on it.\n"
}

fn track(plan: Plan, actor: ActorId) -> List<AppearanceId> {
  plan.play.appearances_where(appearance => plan.casting[appearance.character] == actor)
}

fn cast_list(plan: Plan) -> Text {
  play = plan.play
  var rows: List<List<Text>> = [["Actor", "On stage", "Roles"]]
  for id, actor in play.actors {
    appearances = track(plan, id).map(each => play.appearances[each])
    roles = Set.of(appearances.map(each => each.character)).keys().map(role => {
      play.characters[role] + if play.fixed.has(role) { "*" } else { "" }
    })

    stage_time = appearances.sum(each => each.exit.at - each.entrance.at)
    rows.push([actor.name, show(stage_time), roles.join(", ")])
  }

  footnote = if play.fixed.is_empty() { "" } else { "* Fixed by a cast line.\n" }
  "== The cast ==\n{unicode.format_table(rows, [:left, :right])}{footnote}"
}

fn margin_sheet(plan: Plan, widest: Widest?) -> Text {
  margin = if widest is some(found) { widest_margin(found) } else { "{show(plan.play.margin)}." }
  "== The margin ==\nThe margin is {margin}\n{tight_returns(plan)}"
}

// Ends a sentence with the margin, and how sure it is that none is wider.
pub fn widest_margin(widest: Widest) -> Text {
  show(widest.margin)
    + if widest.is_certain {
      ", the widest that works."
    } else {
      ". A larger --effort might widen it."
    }
}

// Lists the own returns that have less than the margin, if they have a change or a walk.
fn tight_returns(plan: Plan) -> Text {
  play = plan.play
  var rows: List<List<Text>> = [["Exit", "Enter", "As", "To spare"]]
  for each in gap.of_casting(play, plan.casting) {
    before = play.appearances[each.from]
    after = play.appearances[each.to]
    is_idle = before.costume == after.costume and each.exit.side == each.entrance.side
    if each.owed == play.margin or is_idle { continue }

    // Such a gap is owed all that it could have, so that's just what it has.
    name = play.characters[after.character]
    rows.push([show(each.exit.at), show(each.entrance.at), name, show(each.owed)])
  }

  if rows.size == 1 { return "" }
  "The script leaves less for these:\n{unicode.format_table(rows, [:right, :right, :left, :right])}"
}

pub fn appearance_table(play: Play, ids: [AppearanceId]) -> Text {
  var rows: List<List<Text>> = [["Enter", "From", "Exit", "To", "As", "In", "Scene"]]
  for id in ids {
    appearance = play.appearances[id]
    rows.push([
      show(appearance.entrance.at),
      play.sides[appearance.entrance.side],
      show(appearance.exit.at),
      play.sides[appearance.exit.side],
      play.characters[appearance.character],
      play.costumes[appearance.costume].name,
      play.scenes[appearance.scene],
    ])
  }

  unicode.format_table(rows, [:right, :left, :right])
}

fn evening(plan: Plan, actor: ActorId) -> Text {
  play = plan.play
  heading = "== {play.actors[actor].name} =="
  ids = track(plan, actor)
  if ids.is_empty() { return "{heading}\nNo role tonight.\n" }

  // The backstage lines go in afterward, so that they don't widen the columns.
  aligned = appearance_table(play, ids)
  lines = aligned.lines()
  var sheet = "{heading}\n{lines[0]}\n"
  for i, id in ids {
    if i > 0 {
      sheet += "         > {backstage(plan, Gap.between(play, ids[i - 1], id))}\n"
    }

    sheet += "{lines[i + 1]}\n"
  }

  sheet
}

// Says what the actor does in a gap, in the order that they do it.
fn backstage(plan: Plan, gap: Gap) -> Text {
  play = plan.play
  costume = play.appearances[gap.to].costume
  help = plan.calls.first_where(call => call.to == gap.to)
  var steps = List<Text>(), spare = gap.spare_alone()
  if help is some(call) {
    steps.push(
      "change WITH THE DRESSER at {play.sides[call.side]} ({show(call.start)} to {show(call.end)})"
    )
    spare = gap.spare_after(call)
  } else if costume != play.appearances[gap.from].costume {
    steps.push("change ({show(gap.change_alone)})")
  }

  if gap.exit.side != gap.entrance.side {
    walks_first = help is some(call) and call.side == gap.entrance.side
    walk = "walk to {play.sides[gap.entrance.side]} ({show(gap.walk)})"
    if walks_first { steps.insert(0, walk) } else { steps.push(walk) }
  }

  steps.push("{show(spare)} to spare")
  steps.join(", ")
}

fn dressers_evening(plan: Plan) -> Text {
  play = plan.play
  heading = "== The dresser =="
  if plan.calls.is_empty() { return "{heading}\nNobody needs help tonight.\n" }

  var rows: List<List<Text>> = [["From", "Until", "Side", "Actor", "Change", "To spare", "Alone"]]
  for call in plan.calls {
    gap = Gap.between(play, call.from, call.to)
    before = play.appearances[call.from]
    after = play.appearances[call.to]
    alone = gap.spare_alone()
    rows.push([
      show(call.start),
      show(call.end),
      play.sides[call.side],
      play.actors[plan.casting[after.character]].name,
      "{play.costumes[before.costume].name} to {play.costumes[after.costume].name}",
      show(gap.spare_after(call)),
      if alone < 0 { "{show(-alone)} late" } else { "{show(alone)} to spare" },
    ])
  }

  "{heading}\n{unicode.format_table(rows, [:right, :right, :left, :left, :left, :right])}"
}
