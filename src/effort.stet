// A budget for a search. It counts steps and not time, so a play always gets the same answer.

pub data Effort { steps_left: Int }
pub data OutOfEffort {}

pub fn Effort.new(steps: Int) -> Effort { Effort { steps_left: steps } }

pub fn Effort.spend(edit self, steps: Size) {
  if steps > @steps_left { fail OutOfEffort {} }
  @steps_left -= steps
}
