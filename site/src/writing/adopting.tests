import ../rules/search { Search }
import ./examples { Example }

fn solutions_keeping_pins(draft: Draft) -> List<Solution> {
  numbered = number(draft)
  var search = Search(numbered.puzzle, pins: numbered.pins)
  search.run(100)
  expect search.is_finished()
  search.found
}

test "adopting replaces her pairs and meanings, and chooses only the meanings that the pairs leave open" {
  var draft = Example.kesh.draft()
  draft.order_translations([5, 3, 1])
  draft.remove_phrase(0)
  _ = draft.add_phrase("hama")
  solutions = solutions_keeping_pins(draft)
  expect solutions.size == 2

  draft.pair(0, 0)
  draft.choose_meaning("hama", "moon")
  for solution in solutions {
    adopt(edit draft, solution)
    expect solutions_keeping_pins(draft) == [solution]
    expect draft.chosen_meanings.map(choice => choice.piece) == ["ek", "sa"]
  }
}
