// Makes plays of the spec's size, which are too large to try every casting. Each is written around
// a plan, so it's known that it can be cast.
import random { Rng }
import ./model
import ./plan { Call, Plan }
import ./play { Actor, Appearance, Costume, Cue, Play, Walks }

const actor_count = 6
const character_count = 31
const appearance_count = 45

type Playwright {
  rng: Rng,
  walks: Walks,
  costumes: List<Costume>,
  casting: List<Size>,
  appearances: List<Appearance> = [],
  calls: List<Call> = [],
}

// Returns the soonest that the actor who left in `from` could be back, in a new costume and at a
// new side. Half of the changes get the dresser, who serves them in the order that they're written.
fn Playwright.soonest_return(edit self, from: Size, costume: Size, side: Size) -> Int {
  before = @appearances[from]
  if before.costume == costume { return before.exit.at + @walks[before.exit.side][side] }

  (worn, next) = (@costumes[before.costume], @costumes[costume])
  if @rng.chance(0.5) {
    return before.exit.at + @walks[before.exit.side][side] + worn.alone.off + next.alone.on
  }

  place = if @rng.chance(0.5) { before.exit.side } else { side }
  var start: Int = before.exit.at + @walks[before.exit.side][place]
  if @calls.last() is some(last) { start = max(start, last.end + @walks[last.side][place]) }
  end = start + worn.helped.off + next.helped.on
  @calls.push(Call { from, to: @appearances.size, side: place, start, end })
  end + @walks[place][side]
}

fn Playwright.last_seen(self, actor: Size) -> Size? {
  @appearances.find_last_where(each => @casting[each.character] == actor)
}

// Brings a character on, mostly without a second to spare.
fn Playwright.bring_on(edit self, character: Size) {
  (costume, side) = (@rng.below(@costumes.size), @rng.below(3))
  var at: Int = @appearances.last()?.entrance.at else 0
  if @last_seen(@casting[character]) is some(from) {
    at = max(at, @soonest_return(from, costume, side))
  }

  exit = Cue { at: at + @rng.between(5, 40), side: @rng.below(3) }
  scene = @appearances.size / 5
  @appearances.push(Appearance { character, scene, costume, entrance: Cue { at, side }, exit })
}

pub fn plan(seed: Int) -> Plan {
  var rng = random.new(seed)
  walks = model.random_walks(edit rng)
  costumes = model.random_costumes(edit rng)
  var roles = List.filled_by(character_count, role => Size(role))
  rng.shuffle(edit roles)
  casting = roles.map(place => Size(place % actor_count))
  actors = List.filled_by(actor_count, id => {
    openness = rng.float()
    wanted = roles.filter(role => casting[role] == id or rng.chance(openness))
    Actor { name: "actor {id}", willing: :only(wanted) }
  })

  var writer = Playwright { rng, walks, costumes, casting }
  for turn in 0..appearance_count {
    writer.bring_on(roles.find(turn % character_count) else panic("a role"))
  }

  play = Play {
    sides: ["left", "right", "back"],
    walks,
    costumes,
    characters: List.filled_by(character_count, id => "character {id}"),
    actors,
    scenes: List.filled_by(appearance_count / 5, id => "scene {id}"),
    appearances: writer.appearances,
  }

  Plan.checked(play, casting, writer.calls) else panic("the planted plan works")
}
