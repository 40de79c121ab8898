import ./examples { Example }

test "a shuffle keeps every translation, and leaves none beside its phrase" (seed: Int) {
  original = Example.kesh.draft()
  answer = Solution { translation_of: [2, 1, 4, 3, 0, 5], meaning_of: [] }
  expect count_beside(answer) == 3

  var draft = copy original
  shuffle(edit draft, answer, seed)
  expect draft.translations.sorted_by(translation => translation.id) == original.translations
  for phrase, translation in answer.translation_of {
    expect draft.translations[phrase] != original.translations[translation]
  }
}

test "shuffling again goes by where the rows are now" (first: Int, second: Int) {
  var draft = Example.kesh.draft()
  shuffle(edit draft, none, first)
  before = copy draft.translations
  shuffle(edit draft, none, second)
  for at, translation in draft.translations { expect translation != before[at] }
}

test "a blank draft can be shuffled" {
  var draft = Draft()
  shuffle(edit draft, none, 0)
  expect draft == Draft()
}
