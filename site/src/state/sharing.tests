import test_tabs { BrowserTab, css, open_blank_tab, open_tab }
import ../acting { copy_link, link_to, open_draft, open_example, open_saved, pair }
import ../reading { drawn, verdict }
import ../writing/draft { Draft }
import ../writing/samples { drafted, older_shelf }

with test_tabs

test "a link carries a puzzle and its pairs to another browser, beside what's saved there" {
  tab = open_tab("/")
  open_example(tab, "Kesh")
  pair(tab, "1. hama", "C. a wolf")

  friend = open_tab(copy_link(tab), browser: "friend")
  expect drawn(friend, "paired") == ["1–C"] and friend.address() == "/"
  friend.click("Puzzles")
  expect friend.is_visible("Tavuli (12 phrases)") and friend.is_visible("Kesh (6 phrases)")
}

test "a damaged link says so, and changes nothing" {
  tab = open_tab("/#puzzle-eyJ0aXRsZSI6")
  expect tab.is_visible("That link is damaged, so its puzzle couldn't be opened.")
  expect tab.count(css(".phrases li")) == 12
}

test "tags that differ only by capitals are one meaning, even in a link" {
  var draft = Draft()
  for phrase in ["a-b", "a"] { _ = draft.add_phrase(phrase) }
  _ = draft.add_translation("a dog's x", ["Dog", "x"])
  _ = draft.add_translation("a dog", ["dog"])

  tab = open_draft(draft)
  expect verdict(tab)[0] == "Unambiguous"
  expect tab.texts(css(".translations .tag")) == ["dog", "x", "dog"]
}

type Way = link | saved | saved_but_not_open | other_tab

// Returns a tab that has the draft open.
fn bring_in(draft: Draft, way: Way) -> BrowserTab {
  if way == :link { return open_draft(draft) }

  tab = if way == :other_tab { open_tab("/") } else { open_blank_tab() }
  others: List<Draft> = if way == :saved_but_not_open { [Draft()] } else { [] }
  tab.store(:local, "shelf", older_shelf([draft] + others))
  if way != :other_tab { tab.visit("/") }
  if way == :saved_but_not_open { open_saved(tab, "Untitled (2 phrases)") }

  tab
}

test "however a puzzle gets in, it's just as if it had been typed" {
  var untidy = Draft(), typed = drafted("a-b\na", "d\u{f6}g x\nd\u{f6}g")
  for phrase in typed.phrases { _ = untidy.add_phrase(phrase.text) }
  _ = untidy.add_translation("d\u{f6}g x", ["D\u{d6}G", "", " x "])
  _ = untidy.add_translation("d\u{f6}g", [" ", "do\u{308}g"])
  for (phrase, translation) in [(1, 1), (0, 2), (2, 0)] { untidy.pair(phrase, translation) }
  typed.pair(1, 1)

  // The link that it gives out shows all of the open draft.
  tab = bring_in(untidy, Way.all[each(0..Way.all.size)])
  expect copy_link(tab) == link_to(typed)
}

test "however a puzzle gets in, its pasted hyphens divide it" {
  tab = bring_in(drafted("ka\u{2212}mi\nka", "my dog\ndog"), Way.all[each(0..Way.all.size)])
  expect tab.texts(css(".phrases .piece")) == ["ka", "mi", "ka"]
  expect verdict(tab)[0] == "Unambiguous"
}
