// A play as the company describes it: the stage, the wardrobe, the people and the running order.
import ./clock { Seconds }

// Each of these is a position in one of a Play's lists.
pub type SideId = Size
pub type CostumeId = Size
pub type CharacterId = Size
pub type ActorId = Size
pub type SceneId = Size
pub type AppearanceId = Size

// The backstage walk from each side to each side. The search relies on there being no shortcut: it
// takes for granted that one more call never makes the dresser's round easier.
pub type Walks = List<List<Seconds>>
  where every side, row in it { row.size == it.size and row[side] == 0 }, has_no_shortcut(it)

// Going round by a third side is never quicker than the walk itself.
pub fn has_no_shortcut(walks: [List<Seconds>]) -> Bool {
  require every row in walks { row.size == walks.size }

  every from in 0..walks.size {
    every to in 0..walks.size {
      every via in 0..walks.size { walks[from][to] <= walks[from][via] + walks[via][to] }
    }
  }
}

// How long a costume takes to put on and to take off.
pub data Pace { on: Seconds, off: Seconds }

pub data Costume { name: Text, alone: Pace, helped: Pace }
  where helped.on <= alone.on and helped.off <= alone.off

pub type Willing = only(List<CharacterId>) | anyone_but(List<CharacterId>)

pub data Actor { name: Text, willing: Willing }

pub fn Actor.will_play(self, character: CharacterId) -> Bool {
  match @willing {
    :only(wanted) => wanted.has(character)
    :anyone_but(refused) => not refused.has(character)
  }
}

pub data Cue { at: Seconds, side: SideId }

// One stretch on stage, from an entrance to an exit.
pub data Appearance {
  character: CharacterId,
  scene: SceneId,
  costume: CostumeId,
  entrance: Cue,
  exit: Cue,
} where entrance.at < exit.at

pub data Play {
  sides: List<Text>,
  walks: Walks,
  costumes: List<Costume>,
  characters: List<Text>,
  actors: List<Actor>,
  scenes: List<Text>,
  appearances: List<Appearance>,
  margin: Seconds = 0,                       // The company wants this much to spare in every gap.
  fixed: Map<CharacterId, ActorId> = Map(),  // These are the roles that cast lines give out.
}
  where walks.size == sides.size,
    every role, actor in fixed { role < characters.size and actor < actors.size },
    every i in 1..appearances.size { appearances[i - 1].entrance.at <= appearances[i].entrance.at },
    every appearance in appearances {
      appearance.character < characters.size
        and appearance.scene < scenes.size
        and appearance.costume < costumes.size
        and appearance.entrance.side < sides.size
        and appearance.exit.side < sides.size
    }

// A cast line keeps everyone else from a role, but doesn't make its own actor willing.
pub fn Play.may_cast(self, role: CharacterId, actor: ActorId) -> Bool {
  if @fixed.get(role) is some(named) and named != actor { return false }
  @actors[actor].will_play(role)
}

pub fn Play.all_appearances(self) -> List<AppearanceId> {
  List.filled_by(@appearances.size, id => id)
}

pub fn Play.appearances_where(self, is_wanted: fn(Appearance) -> Bool) -> List<AppearanceId> {
  var ids = List<AppearanceId>()
  for id, appearance in @appearances {
    if is_wanted(appearance) { ids.push(id) }
  }

  ids
}

// Returns each character's time on stage.
pub fn Play.stage_times(self) -> List<Int> {
  var times = List.filled(@characters.size, 0)
  for appearance in @appearances {
    times[appearance.character] += appearance.exit.at - appearance.entrance.at
  }

  times
}
