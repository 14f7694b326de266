// Narrows a play that can't be cast down to the moments that are to blame.
import ./play { AppearanceId, Play, SceneId }
import ./puzzle { Puzzle }
import ./search { Answer }
import ./timing { Timing }

// Appearances that the company couldn't cover, even if the rest of the play asked nothing of them.
pub type Obstacle = List<AppearanceId>

// Goes through a play that's known not to be castable, and finds an obstacle for each scene that
// can't be added to those before it. `steps` is the effort for each search along the way.
pub fn find(play: Play, timing: Timing, steps: Int) -> List<Obstacle> {
  // Something is blamed, and it's either the whole play or a part that a search has ruled out.
  claim not result.is_empty()
  claim every obstacle in result {
    obstacle == range_list(0, play.appearances.size)
      or Judge { play, timing, steps }.answer(obstacle) == :impossible
  }

  judge = Judge { play, timing, steps }
  var obstacles = List<Obstacle>(), scenes = List<SceneId>()
  for scene in 0..play.scenes.size {
    scenes.push(scene)
    if not judge.rules_out(appearances_in(play, scenes)) { continue }

    blamed = pare_down(copy scenes, rest => judge.rules_out(appearances_in(play, rest)))
    obstacles.push(pare_down(appearances_in(play, blamed), rest => judge.rules_out(rest)))
    scenes.pop()
  }

  // If every search gave up, all that's known is that the play as a whole can't be cast.
  if obstacles.is_empty() { obstacles.push(play.all_appearances()) }
  obstacles
}

type Judge { play: read Play, timing: read Timing, steps: Int }

fn Judge.answer(self, appearances: [AppearanceId]) -> Answer {
  search.answer(Puzzle.part(@play, @timing, appearances), @steps)
}

// A search that gives up rules nothing out, so nothing is blamed on a guess.
fn Judge.rules_out(self, appearances: [AppearanceId]) -> Bool {
  @answer(appearances) == :impossible
}

fn appearances_in(play: Play, scenes: [SceneId]) -> List<AppearanceId> {
  wanted = Set.of(scenes)
  play.appearances_where(appearance => wanted.has(appearance.scene))
}

// Drops each item that the trouble doesn't depend on. It starts with long runs of them, since the
// trouble is usually in a few.
fn pare_down(take items: List<Size>, is_still_trouble: fn([Size]) -> Bool) -> List<Size> {
  claim if is_still_trouble(old items) { is_still_trouble(result) }

  var run = items.size
  while run > 1 {
    run = run.ceil_div(2)
    var at = 0
    while at < items.size {
      rest = items[..at] + items[min(at + run, items.size)..]
      if is_still_trouble(rest) { items = rest } else { at += run }
    }
  }

  items
}
