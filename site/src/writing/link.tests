test "a draft comes back from its link" (title: Text, phrase: Text, tags: List<Text>) {
  var draft = Draft()
  draft.title = title
  draft.pair(draft.add_phrase(phrase) else 0, draft.add_translation(phrase, tags) else 0)
  expect from_fragment(to_fragment(draft)) == draft
}

test "a link that's been cut short is refused" {
  expect from_fragment(to_fragment(Draft()).first_bytes(30)) is none
  expect from_fragment("puzzle-") is none
}
