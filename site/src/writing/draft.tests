import ./numbering { number }

fn two_by_two() -> Draft {
  var draft = Draft()
  for text in ["mula", "toko"] { _ = draft.add_phrase(text) }
  for text in ["house", "boat"] { _ = draft.add_translation(text, [text]) }
  draft
}

test "a new pair replaces those that its phrase and its translation were in" {
  var draft = two_by_two()
  draft.pair(0, 0)
  draft.pair(1, 1)
  draft.pair(0, 1)
  expect draft.pairs == [Pair { phrase: 0, translation: 1 }]
}

test "a new row doesn't inherit the pair of one that was removed" {
  var draft = two_by_two()
  draft.pair(0, 0)
  draft.pair(1, 1)
  draft.remove_phrase(0)
  draft.remove_translation(1)
  expect draft.add_phrase("sefi") == 0 and draft.add_translation("bird", []) == 1
  expect draft.pairs.is_empty()
}

test "a full list takes no more rows" {
  var draft = Draft()
  for _ in 0..26 {
    expect draft.add_phrase("a") is not none and draft.add_translation("b", []) is not none
  }

  expect draft.add_phrase("a") is none and draft.add_translation("b", []) is none
}

test "a draft reads back from JSON, unless it pairs a phrase twice" {
  var draft = two_by_two()
  draft.pair(0, 0)
  draft.pair(1, 1)
  text = json.encode(draft)
  expect json.try_decode<Draft>(text) == draft
  expect json.try_decode<Draft>(text.replace(`"phrase":1`, `"phrase":0`)) is none
}

type Place = Int where 0 <= it <= 3
type Side = phrases | translations

type Edit =
  | add(Side)
  | rewrite(Side, Place)
  | remove(Side, Place)
  | move_to_top(Side, Place)
  | pair(Place, Place)
  | unpair(Place)

// The model has no ids. Each row has a text of its own, and a pair is marked on both of its rows.
data Row { text: Text, mark: Int? = none }

fn apply_to_draft(change: Edit, text: Str, edit draft: Draft) {
  match change {
    :add(:phrases) => _ = draft.add_phrase(text)
    :add(:translations) => _ = draft.add_translation(text, [text])
    :rewrite(:phrases, at) => draft.respell(draft.phrases[at].id, text)
    :rewrite(:translations, at) => {
      draft.reword(draft.translations[at].id, text)
      draft.correct_tag(draft.translations[at].id, copy draft.translations[at].tags()[0], [text])
    }
    :remove(:phrases, at) => draft.remove_phrase(draft.phrases[at].id)
    :remove(:translations, at) => draft.remove_translation(draft.translations[at].id)
    :move_to_top(:phrases, at) => draft.order_phrases([draft.phrases[at].id])
    :move_to_top(:translations, at) => draft.order_translations([draft.translations[at].id])
    :pair(phrase, at) => draft.pair(draft.phrases[phrase].id, draft.translations[at].id)
    :unpair(phrase) => draft.unpair(draft.phrases[phrase].id)
  }
}

fn apply_to_model(change: Edit, text: Str, mark: Int, edit lists: [List<Row>]) {
  match change {
    :add(side) => if lists[Int(side)].size < 26 { lists[Int(side)].push(Row { text }) }
    :rewrite(side, at) => lists[Int(side)][at].text = text
    :remove(side, at) => _ = lists[Int(side)].remove(at)
    :move_to_top(side, at) => {
      row = lists[Int(side)].remove(at)
      lists[Int(side)].insert(0, row)
    }
    :pair(phrase, at) => {
      lists[0][phrase].mark = mark
      lists[1][at].mark = mark
    }
    :unpair(phrase) => lists[0][phrase].mark = none
  }
}

test "each edit changes the row that it names, and a pair stays with its rows" (edits: List<Edit>) {
  var draft = Draft(), lists = List.filled(2, List<Row>()), count = 0
  for change in edits {
    // Every place that the edit could name has to have a row.
    var steps = List<Edit>()
    for side in Side.all {
      steps.append(List.filled(Size(max(4 - lists[Int(side)].size, 0)), Edit.add(side)))
    }

    for step in steps + [change] {
      count += 1
      apply_to_draft(step, "row{count}", edit draft)
      apply_to_model(step, "row{count}", count, edit lists)
    }

    expect draft.phrases.map(it => it.text) == lists[0].map(row => row.text)
    expect draft.translations.map(it => it.text) == lists[1].map(row => row.text)
    expect draft.translations.all(it => it.tags() == [it.text])
    pins = number(draft).pins
    for at, phrase in lists[0] {
      partner = lists[1].find_where(row => row.mark is not none and row.mark == phrase.mark)
      expect pins.translation_of.get(at) == partner
    }
  }
}
