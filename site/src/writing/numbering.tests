import ./examples { Example }
import ./samples { drafted }

test "a piece has one number wherever it occurs" {
  numbered = number(Example.tavuli.draft())
  expect numbered.pieces == ["na", "mula", "sefi", "ri", "ki", "toko", "zan", "wenu", "sh", "obe"]
  expect numbered.puzzle.phrases[11] == [4, 7, 3, 8]
  expect numbered.puzzle.translations[2].map(tag => numbered.meanings[tag])
    == ["my", "bird", "plural"]
}

test "a pin follows its rows when they move, and a chosen meaning goes when its piece does" {
  var draft = Example.tavuli.draft()
  draft.pair(1, 8)
  draft.choose_meaning("sefi", "bird")
  draft.choose_meaning("obe", "blue")
  draft.choose_meaning("gone", "bird")
  draft.remove_phrase(0)
  draft.order_translations([8])
  pins = number(draft).pins
  expect pins.translation_of == Map.of([(0, 0)], pin => pin)
  expect pins.meaning_of == Map.of([(0, 0)], pin => pin)
}

// A draft that came by an older link may have been saved like this.
test "capitals don't make a second tag, or hide a chosen meaning" {
  var draft = drafted("a-b\na", "Dog x\ndog")
  draft.choose_meaning("B", "X")
  numbered = number(draft)
  expect numbered.puzzle.translations == [[0, 1], [0]]
  expect numbered.pins.meaning_of == Map.of([(1, 1)], pin => pin)
  draft.choose_meaning("b", none)
  expect draft.chosen_meanings.is_empty()
}

test "a capital sigma is the same piece as either of the small ones" {
  numbered = number(drafted("ΟΣ-Α\nοσ-α\nα-ος", ""))
  expect numbered.puzzle.phrases == [[0, 1], [0, 1], [1, 0]] and numbered.pieces == ["ος", "α"]
  expect numbered.words("οσ-α Α") == [[0, 1], [1]]
}

test "accents and letters that only sound alike do make another piece" {
  expect number(drafted("ke ké ß ss", "")).puzzle.phrases == [[0, 1, 2, 3]]
}
