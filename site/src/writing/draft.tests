fn two_by_two() -> Draft {
  var draft = Draft()
  for text in ["mula", "toko"] { _ = draft.add_phrase(text) }
  for text in ["house", "boat"] { _ = draft.add_translation(text, [text]) }
  draft
}

test "a new pair replaces those that its phrase and its translation were in" {
  var draft = two_by_two()
  draft.pair(0, 0)
  draft.pair(1, 1)
  draft.pair(0, 1)
  expect draft.pairs == [Pair { phrase: 0, translation: 1 }]
}

test "a new row doesn't inherit the pair of one that was removed" {
  var draft = two_by_two()
  draft.pair(0, 0)
  draft.pair(1, 1)
  draft.remove_phrase(0)
  draft.remove_translation(1)
  expect draft.add_phrase("sefi") == 0 and draft.add_translation("bird", []) == 1
  expect draft.pairs.is_empty()
}

test "a full list takes no more rows" {
  var draft = Draft()
  for _ in 0..26 {
    expect draft.add_phrase("a") is not none and draft.add_translation("b", []) is not none
  }

  expect draft.add_phrase("a") is none and draft.add_translation("b", []) is none
}

test "tags are tidied, and may be repeated" {
  var draft = two_by_two()
  draft.retag(1, [" Boat", "", "plural", "PLURAL"])
  expect draft.translations[1].tags == ["boat", "plural", "plural"]
}

test "a draft reads back from JSON, unless it pairs a phrase twice" {
  var draft = two_by_two()
  draft.pair(0, 0)
  draft.pair(1, 1)
  text = json.encode(draft)
  expect json.try_decode<Draft>(text) == draft
  expect json.try_decode<Draft>(text.replace(`"phrase":1`, `"phrase":0`)) is none
}

test "a draft may have 24 pieces in a row, and 150 different ones" {
  var draft = Draft()
  for row in 0..15 {
    _ = draft.add_translation("", List.filled_by(10, at => "m{row}.{at}"))
  }

  _ = draft.add_phrase("ka-".repeat(24))
  expect not draft.is_too_large()
  _ = draft.add_translation("", ["one more"])
  expect draft.is_too_large()
}
