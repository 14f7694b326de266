// Spots the commonest reason that a play can't be cast, which is too many people at about the same
// time. The search would only learn that by trying every way to seat them.
import bitset { BitSet }
import graph { Network }
import ./play { CharacterId }
import ./puzzle { Puzzle }

// Returns true if it finds roles that are all rivals, and can't each have an actor who may play
// them. It doesn't look at every such crowd, so false says nothing.
pub fn outnumbers_actors(puzzle: Puzzle) -> Bool {
  crowds = Set.of(List.filled_by(puzzle.appearances.size, position => crowd_at(puzzle, position)))
  crowds.any(crowd => not has_actor_for_each(puzzle, crowd))
}

// Gathers the character who makes an entrance, all who are on stage then, and as many as it can of
// those who left before.
fn crowd_at(puzzle: Puzzle, position: Size) -> List<CharacterId> {
  so_far = puzzle.appearances[..=position].map(id => puzzle.play.appearances[id])
  var crowd = List<CharacterId>()
  for appearance in so_far.sorted_by(each => -each.exit.at) {
    rivals = puzzle.rivals[appearance.character]
    if crowd.all(member => rivals.has(member)) { crowd.push_unique(appearance.character) }
  }

  crowd.sorted()
}

fn has_actor_for_each(puzzle: Puzzle, crowd: [CharacterId]) -> Bool {
  actors = puzzle.play.actors
  var offers = List<(Int, Int)>()
  for member, role in crowd {
    busy = cast_as_rivals(puzzle, role)
    for actor in 0..actors.size {
      if puzzle.play.may_cast(role, actor) and not busy.has(actor) {
        offers.push((member, crowd.size + actor))
      }
    }
  }

  network = Network.undirected(crowd.size + actors.size, offers)
    else panic("every offer joins a role to an actor")
  network.maximum_matching()[..crowd.size].all(actor => actor is not none)
}

// Returns the actors who can't take the role, because a cast line gives them one of its rivals.
fn cast_as_rivals(puzzle: Puzzle, role: CharacterId) -> BitSet {
  var actors = BitSet.new()
  for rival, actor in puzzle.play.fixed {
    if puzzle.rivals[role].has(rival) { actors.add(actor) }
  }

  actors
}
