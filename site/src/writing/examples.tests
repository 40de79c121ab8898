import ../rules/search { Search, Verdict }
import ./numbering

fn short_search(example: Example) -> Search {
  var search = Search(numbering.number(example.draft()).puzzle)
  search.run(100)
  search
}

fn verdict(example: Example) -> Verdict {
  short_search(example).verdict_on(numbering.number(example.draft()).puzzle)
}

test "each example does what its summary says" {
  expect verdict(:tavuli) == :ambiguous(2)
  expect verdict(:swahili) == :unambiguous
  expect verdict(:orrem) == :unambiguous
  expect verdict(:kesh) == :ambiguous(2)
  expect verdict(:hanu) == :unambiguous
  expect verdict(:babel) == :undecided and short_search(:babel).found.size > 1
}
