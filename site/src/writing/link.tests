test "a draft comes back from its link" (title: Text, phrase: Text, tags: List<Text>) {
  var draft = Draft()
  draft.title = title
  draft.pair(draft.add_phrase(phrase) else 0, draft.add_translation(phrase, tags) else 0)
  expect from_fragment(to_fragment(draft)) == if draft.is_too_large() { none } else { draft }
}

test "a link that's been cut short is refused" {
  expect from_fragment(to_fragment(Draft()).first_bytes(30)) is none
  expect from_fragment("puzzle-") is none
}

test "a link can't bring in a puzzle that's too large" {
  var draft = Draft()
  _ = draft.add_phrase("ka-".repeat(25))
  expect from_fragment(to_fragment(draft)) is none
}
