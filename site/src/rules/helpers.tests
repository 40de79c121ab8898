// What the tests of the rules share. The slow solvers are in model.tests, and use none of this.
import ./narrowing { Pins }
import ./puzzle { Puzzle }
import ./search { Search }

// Pins each phrase to a translation, in this order.
pub fn pairs(entries: [(Int, Int)]) -> Pins {
  Pins { translation_of: Map.of(entries, entry => entry) }
}

// Repeated rows can make for hundreds of solutions, at two steps each.
pub fn finished(puzzle: Puzzle, pins: Pins = Pins {}) -> Search {
  var search = Search(puzzle, pins: pins)
  search.run(100_000)
  expect search.is_finished()
  search
}
