import test_tabs { css, open_tab, role, wait }
import ../acting { enter, enter_tag, open_example, pair, write }
import ../reading { drawn, verdict }
import ../writing/spelling

with test_tabs

test "a puzzle is written, divided and tagged until it has one solution" {
  tab = open_tab("/")
  write(tab, "mula\n\nmulari\ntoko-ri", "boats\na boat\nhouses")
  expect verdict(tab)[0] == "No solution"
  tab.click("Cut mulari after mula")
  expect tab.value("Phrase 2") == "mula-ri"

  for (letter, tags) in [("A", "boat, plural"), ("C", "house, plural")] {
    tab.press_in("Tags of {letter}", "backspace")
    enter_tag(tab, letter, tags)
  }

  expect verdict(tab)[0] == "Unambiguous"
  tab.click("Pair")
  tab.click("Look ahead")
  expect drawn(tab, "forced") == ["1–B", "2–A", "3–C"]
}

test "Enter adds a row, and lines that find no room stay in the field" {
  tab = open_tab("/")
  tab.click("New puzzle")
  enter(tab, "New phrase", List.filled_by(28, number => "w{number}").join("\n"))
  expect tab.value("Phrase 26") == "w25" and tab.value("New phrase") == "w26\nw27"
  expect tab.is_visible("A puzzle holds at most 26 phrases.") and tab.is_disabled("Add phrase")
}

test "a phrase with too many pieces is refused, and isn't lost" {
  tab = open_tab("/")
  tab.click("Write")
  long = "ka-".repeat(25)
  enter(tab, "New phrase", long)
  expect tab.has_text(css(".toast"), "That would be too much.")
  expect tab.value("New phrase") == long and not tab.is_visible("Phrase 13")

  enter(tab, "New phrase", "ka")
  expect tab.value("Phrase 13") == "ka" and tab.value("New phrase") == ""

  // A row's field can't be left showing more than the puzzle holds.
  tab.type("Phrase 1", long)
  tab.focus("Phrase 2")
  expect spelling.pieces(tab.value("Phrase 1")).size
    == tab.count(css(".lists li:first-child .gap[aria-pressed=true]")) + 1
}

test "removing a row takes its pair, and leaves the others tied to the same rows" {
  tab = open_tab("/")
  pair(tab, "1. namula", "H. my boat")
  pair(tab, "7. natoko", "E. my house")
  tab.click("Write")
  tab.click("Remove phrase 1")
  tab.click("Remove translation A")
  tab.click("Pair")
  expect drawn(tab, "paired") == ["6–D"]
}

test "Orrem's two plurals need pieces to share a meaning" {
  tab = open_tab("/")
  open_example(tab, "Orrem")
  expect verdict(tab)[0] == "Unambiguous"
  tab.click("Write")
  tab.click("Pieces may share a meaning")
  expect verdict(tab)[1].starts_with("The puzzle has 7 different pieces but only 6 different tags.")
}

test "a row that's added to a long list comes into view" {
  tab = open_tab("/")
  tab.resize(1280, 700)
  tab.click("Write")
  enter(tab, "New phrase", "sefi zan")
  wait(1s)
  expect tab.bounding_box("Phrase 13").y < tab.bounding_box("New phrase").y
}

test "a row can be moved by the keys, and its pair goes with it" {
  tab = open_tab("/")
  pair(tab, "6. kisefi", "A. your bird")
  tab.click("Write")
  tab.focus("Move your bird")
  for key in ["space", "down", "space"] { tab.press(key) }
  tab.click("Pair")
  expect tab.is_visible("B. your bird") and drawn(tab, "paired") == ["6–B"]
}

test "once rows have moved, pairing, unpairing and editing still go by what's on the screen" {
  tab = open_tab("/")
  write(tab, "ka\nmu\nri", "dog\ncat\nhen")
  for (row, key) in [("ka", "down"), ("hen", "up")] {
    tab.focus("Move {row}")
    for each_key in ["space", key, "space"] { tab.press(each_key) }
  }

  tab.type("Phrase 1", "mo")
  tab.type("Translation B", "a hen")
  tab.click("Repeat hen in B")
  tab.click("Remove phrase 3")
  tab.click("Pair")
  expect tab.texts(css(".phrases .piece")) == ["mo", "ka"]
  expect tab.texts(css(".translations .tag")) == ["dog", "hen", "hen", "cat"]

  pair(tab, "1. mo", "C. cat")
  pair(tab, "2. ka", "A. dog")
  expect drawn(tab, "paired") == ["1–C", "2–A"] and tab.is_visible("B. a hen")
  pair(tab, "1. mo", "C. cat")
  expect drawn(tab, "paired") == ["2–A"]
}

test "lines that haven't been added yet are still there after a look at the board" {
  tab = open_tab("/")
  tab.click("Write")
  tab.type("New phrase", "ka\nmu")
  tab.click("Pair")
  tab.click("Write")
  expect tab.value("New phrase") == "ka\nmu"
}

test "the tip about sharing a meaning can be read with the keyboard" {
  tab = open_tab("/")
  tab.click("Write")
  tab.focus("Language")
  tab.press("tab")
  wait(1s)
  expect tab.texts(role(:tooltip)) == ["As when a suffix has two spellings"]
}
