import ./draft { Draft }
import ./gaps { first_gap }
import ./link
import ./numbering { number }
import ./samples { drafted, with_roles }
import ./size_limits { max_pieces_in_row }

test "tags are tidied, and may be repeated" {
  var draft = drafted("", "house\nboat")
  draft.correct_tag(1, "boat", [" Boat", "", "plural", "PLURAL"])
  expect draft.translations[1].tags() == ["boat", "plural", "plural"]
}

test "a tag that the row has is spelled as it is there" {
  var draft = drafted("", "οδός way")
  draft.add_tags(0, ["οδόσ"])
  draft.correct_tag(0, "way", ["οδόσ"])
  expect draft.translations[0].tags() == ["οδός", "οδός", "οδός"]
}

type Place = Int where 0 <= it <= 3

// Each inner list has one wording, or one tag, written in different ways.
const wordings: List<List<Text>> = [
  ["a dog", " A \u{a0}DOG "],
  ["the dog", "The dog"],
  ["adog", "Adog "],
  ["οδός", "ΟΔΌΣ"],
]

const taggings: List<List<Text>> = [
  ["dog", " DOG"],
  ["big", "Big "],
  ["dogs", "Dogs"],
  ["οδός", "οδόσ"],
]

// A correction is of the row's first tag, which is `tag` in the model.
type Revision = reword(Place) | add_tag(Place) | add_blank | correct(Place) | confirm | send_by_link
data Wording { words: Int = 0, tag: Int = 0, tagged_words: Int = 0 }

test "a draft is ready just when each translation has the words that it was tagged for" (
  revisions: List<(Revision, Bool, Bool)>,
) {
  var draft = Draft(), model = List.filled(2, Wording {})
  for _ in model { _ = draft.add_translation(wordings[0][0], [taggings[0][0]]) }
  for (revision, is_second_row, is_written_otherwise) in revisions {
    (id, way) = (if is_second_row { 1 } else { 0 }, if is_written_otherwise { 1 } else { 0 })
    match revision {
      :reword(words) => {
        draft.reword(id, wordings[words][way])
        model[id].words = words
      }
      :add_tag(tag) => {
        if draft.translations[id].tags().size == max_pieces_in_row { continue }
        draft.add_tags(id, [taggings[tag][way]])
        model[id].tagged_words = model[id].words
      }
      :add_blank => draft.add_tags(id, [" "])
      :correct(tag) => {
        draft.correct_tag(id, copy draft.translations[id].tags()[0], [taggings[tag][way], ""])
        if tag != model[id].tag { model[id].tagged_words = model[id].words }
        model[id].tag = tag
      }
      :confirm => {
        draft.confirm_tags(id)
        model[id].tagged_words = model[id].words
      }
      :send_by_link => draft = link.from_fragment(link.to_fragment(draft)) else panic("it opens")
    }

    expect (first_gap(draft) is none) == model.all(row => row.words == row.tagged_words)
    expect draft.translations.map(row => row.needs_checking())
      == model.map(row => row.words != row.tagged_words)
  }
}

// The first row, as in "dog:subject big".
fn roles_shown(draft: Draft) -> Text {
  draft.translations[0].uses
    .map(use => use.tag + (use.role.map(it => ":{it.name}") else ""))
    .join(" ")
}

test "the first verb makes a guess at the other roles, and no other role does" {
  var draft = drafted("", "big dog sees cat")
  draft.give_role(0, 2, :verb)
  expect roles_shown(draft) == "big:subject dog:subject sees:verb cat:object"
  draft.give_role(0, 0, :verb)
  expect roles_shown(draft) == "big:verb dog:subject sees:verb cat:object"
  draft.clear_roles(0)
  expect draft == drafted("", "big dog sees cat")

  draft.give_role(0, 1, :subject)
  draft.give_role(0, 2, :verb)
  expect roles_shown(draft) == "big dog:subject sees:verb cat"
  for tag in [1, 2] { draft.give_role(0, tag, none) }
  expect draft == drafted("", "big dog sees cat")
}

test "each use of a tag keeps its own role as tags come, go and are corrected" {
  var draft = with_roles("", "dog plurl / see / cat plurl")
  draft.add_tags(0, ["big"])
  expect roles_shown(draft) == "dog:subject plurl:subject see:verb cat:object plurl:object big"
  draft.correct_tag(0, "plurl", ["plural"])
  expect roles_shown(draft) == "dog:subject plural:subject see:verb cat:object plural:object big"
  for tag in ["dog", "plural", "see"] { draft.correct_tag(0, tag, []) }
  draft.add_tags(0, ["Cat"])
  expect roles_shown(draft) == "cat:object big cat"
  draft.correct_tag(0, "cat", ["big", "hen"])
  expect roles_shown(draft) == "big:object hen:object big big hen"
  draft.correct_tag(0, "hen", [])
  draft.add_tags(0, ["red"])
  draft.correct_tag(0, "big", [])
  expect not draft.translations[0].has_any_role()
}

test "a tag with no role is the last gap to be named, and its row is searched without roles" {
  var draft = with_roles("ka lo\nka sa\ntu sa", "dog / sees\ndog sleeps\ncat sleeps")
  for id in [2, 1] { draft.give_role(id, 0, :subject) }
  expect first_gap(draft) == :tag_without_role(1)
  expect number(draft).puzzle.grammar?.parts.map(parts => parts.subject.size) == some([1, 0, 0])
  draft.reword(2, "a cat naps")
  expect first_gap(draft) == :reworded_translation(2)
}

test "a change of role checks a reworded row, and giving a tag the role that it has doesn't" {
  var draft = with_roles("", "dog / sleeps")
  draft.reword(0, "a dog naps")
  draft.give_role(0, 1, :verb)
  expect draft.translations[0].needs_checking()
  if each(false, true) { draft.give_role(0, 0, :object) } else { draft.clear_roles(0) }
  expect not draft.translations[0].needs_checking()

  draft.clear_roles(0)
  draft.reword(0, "a dog dozes")
  draft.clear_roles(0)
  expect draft.translations[0].needs_checking()
}
