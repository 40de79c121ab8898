import ../writing/numbering { number }
import ../writing/samples { drafted, long_refutation }

fn run_to_pause(edit search: Search) {
  pause = Pause.next(search)
  while not search.is_finished() and not pause.is_due(search) { search.step() }
}

test "a search that finds nothing pauses after exactly 10,000 steps, and can go on to the end" {
  (phrases, translations) = long_refutation()
  puzzle = number(drafted(phrases, translations)).puzzle
  var search = Search(puzzle)
  run_to_pause(edit search)
  expect search.steps == 10_000 and search.verdict_on(puzzle) == :undecided
  run_to_pause(edit search)
  expect search.steps > 10_000 and search.verdict_on(puzzle) == :impossible
}

test "each turn has 10,000 steps of its own" {
  (phrases, translations) = long_refutation()
  var search = Search(number(drafted(phrases, translations)).puzzle)
  search.run(7)
  run_to_pause(edit search)
  expect search.steps == 10_007
}
