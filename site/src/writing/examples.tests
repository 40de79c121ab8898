import ../rules/search { Search, Verdict }
import ./numbering

fn verdict(example: Example) -> Verdict {
  puzzle = numbering.number(example.draft()).puzzle
  var search = Search(puzzle)
  search.run(100)
  search.verdict_on(puzzle)
}

test "each example does what its summary says" {
  expect verdict(:tavuli) == :ambiguous(2)
  expect verdict(:swahili) == :unambiguous
  expect verdict(:orrem) == :unambiguous
  expect verdict(:kesh) == :ambiguous(2)
  expect verdict(:hanu) == :unambiguous
  expect verdict(:babel) is :ambiguous_so_far(_)
}
