import ../rules/roles { Role }
import ./gaps { first_gap }
import ./samples { drafted, with_roles }
import ./size_limits { is_too_large }

test "a draft comes back from its link" (title: Text, phrase: Text, tags: List<Text>) {
  var draft = Draft()
  draft.title = title
  draft.pair(draft.add_phrase(phrase) else 0, draft.add_translation(phrase, []) else 0)
  draft.add_tags(0, tags)
  expect from_fragment(to_fragment(draft)) == if is_too_large(draft) { none } else { draft }
}

test "a link that's been cut short is refused" {
  expect from_fragment(to_fragment(Draft()).first_bytes(30)) is none
  expect from_fragment("puzzle-") is none
}

test "a link can't bring in a puzzle that's too large" {
  var draft = Draft()
  _ = draft.add_phrase("ka-".repeat(25))
  expect from_fragment(to_fragment(draft)) is none
}

test "a link's tags are tidied, as typed ones are" (tags: List<Text>) {
  var sent = Draft(), typed = Draft()
  _ = sent.add_translation("", tags)
  typed.add_tags(typed.add_translation("", []) else 0, tags)
  expect from_fragment(to_fragment(sent)) == if is_too_large(typed) { none } else { typed }
}

test "a link's blank tag doesn't count as a tag" {
  var draft = Draft()
  _ = draft.add_translation("", [" ", ""])
  expect first_gap(from_fragment(to_fragment(draft)) else panic("it opens"))
    == :untagged_translation(0)
}

test "a link can't bring in a pair for a row that has yet to be written" {
  var draft = Draft()
  for text in ["ka", "mu"] {
    _ = draft.add_phrase(text)
    _ = draft.add_translation(text, [text])
  }

  draft.pair(0, 0)
  expected = copy draft
  draft.pair(1, 2)
  draft.pair(2, 1)
  expect from_fragment(to_fragment(draft)) == expected
}

test "roles and the switch come back from a link" (roles: List<Role?>, has_free_order: Bool) {
  var draft = drafted("", "a b c d")
  draft.has_free_order = has_free_order
  for at, role in roles { draft.give_role(0, at % 4, role) }
  expect from_fragment(to_fragment(draft)) == draft
}

fn opened_roles(tags: Str, roles: Str) -> List<Role?>? {
  text = "\{\"translations\":[\{\"id\":0,\"text\":\"t\",\"tags\":{tags},\"roles\":{roles}}]}"
  from_fragment(prefix + codec.base64_url(text))?.translations[0].roles()
}

test "a link's roles stay with their tags as those are tidied, and each tag gets an entry" {
  expect opened_roles(`["a"," ","b"]`, `["subject","other","verb","object"]`)
    == some([:subject, :verb])
  expect opened_roles(`["a","b"]`, `["verb"]`) == some([:verb, none])
  expect opened_roles(`["a",""]`, `[null,"verb"]`) == some([none])
}

test "a draft is written and read with the very fields that saved puzzles and links have" {
  var draft = with_roles("ka lo\nka", "dog / sleep\ndog\ncat cat")
  draft.title = "Ka"
  draft.has_free_order = true
  draft.pair(1, 1)
  draft.choose_meaning("lo", "sleep")
  draft.reword(1, "a dog")
  draft.give_role(2, 1, :other)
  text = `{"title":"Ka","allows_synonyms":false,"has_free_order":true,`
    + `"phrases":[{"id":0,"text":"ka lo"},{"id":1,"text":"ka"}],"translations":[`
    + `{"id":0,"text":"dog sleep","tags":["dog","sleep"],"roles":["subject","verb"]},`
    + `{"id":1,"text":"a dog","tags":["dog"],"reworded_from":"dog","roles":[]},`
    + `{"id":2,"text":"cat cat","tags":["cat","cat"],"roles":[null,"other"]}],`
    + `"pairs":[{"phrase":1,"translation":1}],"glosses":[{"piece":"lo","meaning":"sleep"}]}`
  expect json.encode(draft) == text
  expect from_fragment(prefix + codec.base64_url(text)) == draft
}
