import ./examples { Example }

test "a piece has one number wherever it occurs" {
  numbered = number(Example.tavuli.draft())
  expect numbered.pieces == ["na", "mula", "sefi", "ri", "ki", "toko", "zan", "wenu", "sh", "obe"]
  expect numbered.puzzle.phrases[11] == [4, 7, 3, 8]
  expect numbered.puzzle.translations[2].map(tag => numbered.meanings[tag])
    == ["my", "bird", "plural"]
}

test "a pin follows its rows when they move, and a gloss goes when its piece does" {
  var draft = Example.tavuli.draft()
  draft.pair(1, 8)
  draft.gloss("sefi", "bird")
  draft.gloss("obe", "blue")
  draft.gloss("gone", "bird")
  draft.remove_phrase(0)
  draft.order_translations([8])
  pins = number(draft).pins(draft)
  expect pins.translation_of == Map.of([(0, 0)], pin => pin)
  expect pins.meaning_of == Map.of([(0, 0)], pin => pin)
}
