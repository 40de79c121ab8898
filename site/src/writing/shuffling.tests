import ../rules/answers { answer_from }
import ../rules/search { Search }
import ./examples { Example }
import ./samples { by_name, drafted, ordinary, ordinary_sentences }

test "a shuffle keeps every translation, and leaves none beside its phrase" (seed: Int) {
  original = Example.kesh.draft()
  answer = Solution { translation_of: [2, 1, 4, 3, 0, 5], meaning_of: [] }
  expect count_beside(answer) == 3

  var draft = copy original
  shuffle(edit draft, answer, seed)
  expect draft.translations.sorted_by(translation => translation.id) == original.translations
  for phrase, translation in answer.translation_of {
    expect draft.translations[phrase] != original.translations[translation]
  }
}

test "shuffling again goes by where the rows are now" (first: Int, second: Int) {
  var draft = Example.kesh.draft()
  shuffle(edit draft, none, first)
  before = copy draft.translations
  shuffle(edit draft, none, second)
  for at, translation in draft.translations { expect translation != before[at] }
}

test "a blank draft can be shuffled" {
  var draft = Draft()
  shuffle(edit draft, none, 0)
  expect draft == Draft()
}

type Place = Int where 0 <= it <= 5

test "with no answer, none ends up beside the phrase that she paired it with" (
  phrases: Place,
  translations: Place,
  pairs: List<(Place, Place)>,
  seed: Int,
) {
  var draft = drafted("ka\n".repeat(phrases + 1), "dog\n".repeat(translations + 2))
  for (phrase, translation) in pairs {
    draft.pair(phrase % draft.phrases.size, translation % draft.translations.size)
  }

  // Ids and places differ after this, as they do once rows have been moved.
  draft.order_phrases([phrases])
  draft.order_translations([translations])
  before = copy draft
  shuffle(edit draft, none, seed)
  expect draft.pairs == before.pairs
  expect draft.translations.sorted_by(it => it.id) == before.translations.sorted_by(it => it.id)
  for pair in draft.pairs {
    expect draft.phrase_at(pair.phrase) != draft.translation_at(pair.translation)
  }
}

// The key as the page works it out, once each search has had this many steps.
fn key_of(draft: Draft, steps: Int) -> Solution? {
  numbered = number(draft)
  var pinned = Search(numbered.puzzle, pins: numbered.pins), unaided = Search(numbered.puzzle)
  pinned.run(steps)
  unaided.run(steps)
  answer_from(pinned, unaided)
}

test "after any shuffles the key says the same, and has no translation beside its phrase" (
  seed: Int,
) {
  // So few rows leave most puzzles ambiguous. Her pair may belong to no solution.
  var rng = random.new(seed)
  var draft = match rng.below(5) {
    0 => Example.babel.draft()
    1 | 2 => ordinary(seed, rows: 6)
    else => ordinary_sentences(seed, rows: 4)
  }

  if rng.chance(0.5) { draft.pair(rng.below(4), rng.below(4)) }
  (first, steps) = (copy draft, rng.between(10, 60))
  var key = key_of(draft, steps) else return
  said = by_name(key, number(draft))
  for _ in 0..3 {
    shuffle(edit draft, key, rng.below(1000))
    key = key_of(draft, steps) else panic("the key has gone")
    expect by_name(key, number(draft)) == said and count_beside(key) == 0
    expect draft.pairs == first.pairs and draft.chosen_meanings == first.chosen_meanings
  }
}
