// A search stops by itself after this many more solutions or steps, until it's asked to go on.
import ./search { Search }

const solutions_per_turn = 500
const steps_per_turn = 10_000

pub type Pause { solutions: Int, steps: Int }

pub fn Pause.next(search: Search) -> Pause {
  Pause { solutions: search.found.size + solutions_per_turn, steps: search.steps + steps_per_turn }
}

pub fn Pause.is_due(self, search: Search) -> Bool {
  search.found.size >= @solutions or search.steps >= @steps
}
