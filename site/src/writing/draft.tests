import ./gaps { first_gap }
import ./link
import ./numbering { number }
import ./samples { drafted, with_roles }
import ./size_limits { max_pieces_in_row }

fn two_by_two() -> Draft {
  var draft = Draft()
  for text in ["mula", "toko"] { _ = draft.add_phrase(text) }
  for text in ["house", "boat"] { _ = draft.add_translation(text, [text]) }
  draft
}

test "a new pair replaces those that its phrase and its translation were in" {
  var draft = two_by_two()
  draft.pair(0, 0)
  draft.pair(1, 1)
  draft.pair(0, 1)
  expect draft.pairs == [Pair { phrase: 0, translation: 1 }]
}

test "a new row doesn't inherit the pair of one that was removed" {
  var draft = two_by_two()
  draft.pair(0, 0)
  draft.pair(1, 1)
  draft.remove_phrase(0)
  draft.remove_translation(1)
  expect draft.add_phrase("sefi") == 0 and draft.add_translation("bird", []) == 1
  expect draft.pairs.is_empty()
}

test "a full list takes no more rows" {
  var draft = Draft()
  for _ in 0..26 {
    expect draft.add_phrase("a") is not none and draft.add_translation("b", []) is not none
  }

  expect draft.add_phrase("a") is none and draft.add_translation("b", []) is none
}

test "tags are tidied, and may be repeated" {
  var draft = two_by_two()
  draft.correct_tag(1, "boat", [" Boat", "", "plural", "PLURAL"])
  expect draft.translations[1].tags == ["boat", "plural", "plural"]
}

test "a tag that the row has is spelled as it is there" {
  var draft = drafted("", "οδός way")
  draft.add_tags(0, ["οδόσ"])
  draft.correct_tag(0, "way", ["οδόσ"])
  expect draft.translations[0].tags == ["οδός", "οδός", "οδός"]
}

test "a draft reads back from JSON, unless it pairs a phrase twice" {
  var draft = two_by_two()
  draft.pair(0, 0)
  draft.pair(1, 1)
  text = json.encode(draft)
  expect json.try_decode<Draft>(text) == draft
  expect json.try_decode<Draft>(text.replace(`"phrase":1`, `"phrase":0`)) is none
}

type Place = Int where 0 <= it <= 3
type Side = phrases | translations

type Edit =
  | add(Side)
  | rewrite(Side, Place)
  | remove(Side, Place)
  | move_to_top(Side, Place)
  | pair(Place, Place)
  | unpair(Place)

// The model has no ids. Each row has a text of its own, and a pair is marked on both of its rows.
data Row { text: Text, mark: Int? = none }

fn apply_to_draft(change: Edit, text: Str, edit draft: Draft) {
  match change {
    :add(:phrases) => _ = draft.add_phrase(text)
    :add(:translations) => _ = draft.add_translation(text, [text])
    :rewrite(:phrases, at) => draft.respell(draft.phrases[at].id, text)
    :rewrite(:translations, at) => {
      draft.reword(draft.translations[at].id, text)
      draft.correct_tag(draft.translations[at].id, copy draft.translations[at].tags[0], [text])
    }
    :remove(:phrases, at) => draft.remove_phrase(draft.phrases[at].id)
    :remove(:translations, at) => draft.remove_translation(draft.translations[at].id)
    :move_to_top(:phrases, at) => draft.order_phrases([draft.phrases[at].id])
    :move_to_top(:translations, at) => draft.order_translations([draft.translations[at].id])
    :pair(phrase, at) => draft.pair(draft.phrases[phrase].id, draft.translations[at].id)
    :unpair(phrase) => draft.unpair(draft.phrases[phrase].id)
  }
}

fn apply_to_model(change: Edit, text: Str, mark: Int, edit lists: [List<Row>]) {
  match change {
    :add(side) => if lists[Int(side)].size < 26 { lists[Int(side)].push(Row { text }) }
    :rewrite(side, at) => lists[Int(side)][at].text = text
    :remove(side, at) => _ = lists[Int(side)].remove(at)
    :move_to_top(side, at) => {
      row = lists[Int(side)].remove(at)
      lists[Int(side)].insert(0, row)
    }
    :pair(phrase, at) => {
      lists[0][phrase].mark = mark
      lists[1][at].mark = mark
    }
    :unpair(phrase) => lists[0][phrase].mark = none
  }
}

test "each edit changes the row that it names, and a pair stays with its rows" (edits: List<Edit>) {
  var draft = Draft(), lists = List.filled(2, List<Row>()), count = 0
  for change in edits {
    // Every place that the edit could name has to have a row.
    var steps = List<Edit>()
    for side in Side.all {
      steps.append(List.filled(Size(max(4 - lists[Int(side)].size, 0)), Edit.add(side)))
    }

    for step in steps + [change] {
      count += 1
      apply_to_draft(step, "row{count}", edit draft)
      apply_to_model(step, "row{count}", count, edit lists)
    }

    expect draft.phrases.map(it => it.text) == lists[0].map(row => row.text)
    expect draft.translations.map(it => it.text) == lists[1].map(row => row.text)
    expect draft.translations.all(it => it.tags == [it.text])
    pins = number(draft).pins
    for at, phrase in lists[0] {
      partner = lists[1].find_where(row => row.mark is not none and row.mark == phrase.mark)
      expect pins.translation_of.get(at) == partner
    }
  }
}

// Each inner list has one wording, or one tag, written in different ways.
const wordings: List<List<Text>> = [
  ["a dog", " A \u{a0}DOG "],
  ["the dog", "The dog"],
  ["adog", "Adog "],
  ["οδός", "ΟΔΌΣ"],
]

const taggings: List<List<Text>> = [
  ["dog", " DOG"],
  ["big", "Big "],
  ["dogs", "Dogs"],
  ["οδός", "οδόσ"],
]

// A correction is of the row's first tag, which is `tag` in the model.
type Revision = reword(Place) | add_tag(Place) | add_blank | correct(Place) | confirm | send_by_link
data Wording { words: Int = 0, tag: Int = 0, tagged_words: Int = 0 }

test "a draft is ready just when each translation has the words that it was tagged for" (
  revisions: List<(Revision, Bool, Bool)>,
) {
  var draft = Draft(), model = List.filled(2, Wording {})
  for _ in model { _ = draft.add_translation(wordings[0][0], [taggings[0][0]]) }
  for (revision, is_second_row, is_written_otherwise) in revisions {
    (id, way) = (if is_second_row { 1 } else { 0 }, if is_written_otherwise { 1 } else { 0 })
    match revision {
      :reword(words) => {
        draft.reword(id, wordings[words][way])
        model[id].words = words
      }
      :add_tag(tag) => {
        if draft.translations[id].tags.size == max_pieces_in_row { continue }
        draft.add_tags(id, [taggings[tag][way]])
        model[id].tagged_words = model[id].words
      }
      :add_blank => draft.add_tags(id, [" "])
      :correct(tag) => {
        draft.correct_tag(id, copy draft.translations[id].tags[0], [taggings[tag][way], ""])
        if tag != model[id].tag { model[id].tagged_words = model[id].words }
        model[id].tag = tag
      }
      :confirm => {
        draft.confirm_tags(id)
        model[id].tagged_words = model[id].words
      }
      :send_by_link => draft = link.from_fragment(link.to_fragment(draft)) else panic("it opens")
    }

    expect (first_gap(draft) is none) == model.all(row => row.words == row.tagged_words)
    expect draft.translations.map(row => row.needs_checking())
      == model.map(row => row.words != row.tagged_words)
  }
}

// The first row, as in "dog:subject big".
fn roles_shown(draft: Draft) -> Text {
  row = draft.translations[0]
  List
    .filled_by(
      row.tags.size,
      at => row.tags[at] + (row.role_of(at).map(it => ":{it.name}") else ""),
    )
    .join(" ")
}

test "the first verb makes a guess at the other roles, and no other role does" {
  var draft = drafted("", "big dog sees cat")
  draft.give_role(0, 2, :verb)
  expect roles_shown(draft) == "big:subject dog:subject sees:verb cat:object"
  draft.give_role(0, 0, :verb)
  expect roles_shown(draft) == "big:verb dog:subject sees:verb cat:object"
  draft.clear_roles(0)
  expect draft == drafted("", "big dog sees cat")

  draft.give_role(0, 1, :subject)
  draft.give_role(0, 2, :verb)
  expect roles_shown(draft) == "big dog:subject sees:verb cat"
  for tag in [1, 2] { draft.give_role(0, tag, none) }
  expect draft == drafted("", "big dog sees cat")
}

test "each use of a tag keeps its own role as tags come, go and are corrected" {
  var draft = with_roles("", "dog plurl / see / cat plurl")
  draft.add_tags(0, ["big"])
  expect roles_shown(draft) == "dog:subject plurl:subject see:verb cat:object plurl:object big"
  draft.correct_tag(0, "plurl", ["plural"])
  expect roles_shown(draft) == "dog:subject plural:subject see:verb cat:object plural:object big"
  for tag in ["dog", "plural", "see"] { draft.correct_tag(0, tag, []) }
  draft.add_tags(0, ["Cat"])
  expect roles_shown(draft) == "cat:object big cat"
  draft.correct_tag(0, "cat", ["big", "hen"])
  expect roles_shown(draft) == "big:object hen:object big big hen"
  draft.correct_tag(0, "hen", [])
  draft.add_tags(0, ["red"])
  draft.correct_tag(0, "big", [])
  expect draft.translations[0].roles.is_empty()
}

test "a tag with no role is the last gap to be named, and its row is searched without roles" {
  var draft = with_roles("ka lo\nka sa\ntu sa", "dog / sees\ndog sleeps\ncat sleeps")
  for id in [2, 1] { draft.give_role(id, 0, :subject) }
  expect first_gap(draft) == :tag_without_role(1)
  expect number(draft).puzzle.grammar?.parts.map(parts => parts.subject.size) == some([1, 0, 0])
  draft.reword(2, "a cat naps")
  expect first_gap(draft) == :reworded_translation(2)
}

test "a change of role checks a reworded row, and giving a tag the role that it has doesn't" {
  var draft = with_roles("", "dog / sleeps")
  draft.reword(0, "a dog naps")
  draft.give_role(0, 1, :verb)
  expect draft.translations[0].needs_checking()
  if each(false, true) { draft.give_role(0, 0, :object) } else { draft.clear_roles(0) }
  expect not draft.translations[0].needs_checking()

  draft.clear_roles(0)
  draft.reword(0, "a dog dozes")
  draft.clear_roles(0)
  expect draft.translations[0].needs_checking()
}
