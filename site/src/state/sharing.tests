import test_tabs { css, open_tab }
import ../reading { drawn, open_example, pair, verdict }
import ../writing/draft { Draft }
import ../writing/link

with test_tabs

test "a link carries a puzzle and its pairs to another browser, beside what's saved there" {
  tab = open_tab("/")
  open_example(tab, "Kesh")
  pair(tab, "1. hama", "C. a wolf")
  tab.click("Copy link")

  friend = open_tab("/#{tab.copied()?.cut('#').1 else ""}", browser: "friend")
  expect drawn(friend, "paired") == ["1–C"] and friend.address() == "/"
  friend.click("Puzzles")
  expect friend.is_visible("Tavuli (12 phrases)") and friend.is_visible("Kesh (6 phrases)")
}

test "a damaged link says so, and changes nothing" {
  tab = open_tab("/#puzzle-eyJ0aXRsZSI6")
  expect tab.is_visible("That link is damaged, so its puzzle couldn't be opened.")
  expect tab.count(css(".phrases li")) == 12
}

test "tags that differ only by capitals are one meaning, even in a link" {
  var draft = Draft()
  for phrase in ["a-b", "a"] { _ = draft.add_phrase(phrase) }
  _ = draft.add_translation("a dog's x", ["Dog", "x"])
  _ = draft.add_translation("a dog", ["dog"])

  tab = open_tab("/#{link.to_fragment(draft)}")
  expect verdict(tab)[0] == "Unambiguous"
  expect tab.texts(css(".translations .tag")) == ["dog", "x", "dog"]
}
