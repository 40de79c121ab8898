import test_tabs { BrowserTab, css, open_tab, wait }
import ../acting { open_example, pair, write }
import ../reading { drawn, glosses, prompt, verdict }

with test_tabs

fn table(tab: BrowserTab) -> Text { tab.texts(css(".rival th, .rival td")).join(" ") }

test "the rival is the solution that the writer didn't pair" {
  tab = open_tab("/")
  pair(tab, "1. namula", "H. my boat")
  expect table(tab)
    == "Piece Yours Rival mula boat house toko house boat zan red small obe small red"
  expect tab.is_visible("The rival changes 6 pairs, to 1–E, 3–G, 5–B, 7–H, 9–J, 11–L.")

  tab.click("I mean the rival")
  expect table(tab)
    == "Piece Yours Rival mula house boat toko boat house zan small red obe red small"
  expect drawn(tab, "paired").size == 12 and drawn(tab, "paired")[0] == "1–E"
}

test "the board draws both solutions, until the writer goes back to pairing" {
  tab = open_tab("/")
  pair(tab, "1. namula", "H. my boat")
  tab.click("Compare on the board")
  expect drawn(tab, "answer") == ["1–H", "3–J", "5–L", "7–E", "9–G", "11–B"]
  expect drawn(tab, "rival") == ["1–E", "3–G", "5–B", "7–H", "9–J", "11–L"]
  expect drawn(tab, "shared") == ["2–I", "4–K", "6–A", "8–D", "10–C", "12–F"]
  expect glosses(tab, 1) == ["my", "boat/house"]
  expect tab.texts(css(".translations .knot-rival")) == ["5", "1", "3", "7", "9", "11"]

  tab.click("2. sefiri")
  expect drawn(tab, "rival").is_empty() and drawn(tab, "paired") == ["1–H"]
  expect prompt(tab) == "Now pick the translation of sefiri."
}

test "a rival may make the same pairs, and choosing it chooses its meanings" {
  tab = open_tab("/")
  open_example(tab, "Kesh")
  expect tab.is_visible("The rival makes the same pairs, but reads the pieces differently.")
  expect table(tab) == "Piece First Rival ek rise slowly sa slowly rise"
  tab.click("I mean the rival")
  expect table(tab) == "Piece Yours Rival ek slowly rise sa rise slowly"
  expect glosses(tab, 5) == ["moon", "slowly", "rise"]
}

test "a rival that only swaps translations with the same tags has no table of meanings" {
  tab = open_tab("/")
  write(tab, "ka\nka mu\nmu ka", "dog\nbig dog\ndog big")
  expect verdict(tab) == ["Ambiguous", "The search finished, and found 2 solutions."]
  expect table(tab) == ""
    and tab.texts(css(".rival p")) == [
      "Every piece keeps its meaning, but some translations have the same tags.",
      "The rival changes 2 pairs, to 2–C, 3–B.",
    ]
}

test "rivals can be leafed through, and an unambiguous puzzle has none" {
  tab = open_tab("/")
  open_example(tab, "Babel")
  wait(5s)
  first = table(tab)
  tab.click("Previous rival")
  expect tab.is_visible("Rival 499 of 499") and table(tab) != first
  tab.click("Next rival")
  expect tab.is_visible("Rival 1 of 499") and table(tab) == first
  open_example(tab, "Swahili")
  expect tab.count(css(".rival")) == 0
}

test "an answer isn't called the writer's while her pairs still allow two" {
  tab = open_tab("/")
  tab.click("Accept forced pairs")
  expect table(tab).starts_with("Piece First Rival")
  tab.click("I mean the first")
  expect table(tab).starts_with("Piece Yours Rival mula house boat")
}

test "an edit ends the comparison, and goes back to the first rival" {
  tab = open_tab("/")
  write(tab, "ka\nmu\nri\nto", "dog\ncat\nhen\nfox")
  wait(1s)
  tab.click("Next rival")
  tab.click("Compare on the board")
  expect tab.is_visible("Rival 2 of 23") and not drawn(tab, "rival").is_empty()
  tab.click("I mean the rival")
  wait(1s)
  expect tab.is_visible("Rival 1 of 23") and drawn(tab, "rival").is_empty()
}

test "a half-written puzzle has no rivals and no suggestion" {
  tab = open_tab("/")
  write(tab, "ka\nmu\n-", "dog\ncat\nthe")
  expect tab.count(css(".rival, .suggestion")) == 0
  tab.click("Remove phrase 3")
  tab.click("Remove translation C")
  expect tab.count(css(".rival, .suggestion")) == 2
}
