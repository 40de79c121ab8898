import test_tabs { open_tab, wait }
import ../acting { open_draft, open_example, pair, write }
import ../reading { drawn, glosses, prompt }
import ../writing/samples { drafted }

with test_tabs

test "accepting what's forced gets as far as the puzzle's real choice" {
  tab = open_tab("/")
  expect prompt(tab).starts_with("Forced: 12–F.")
  for _ in 0..3 { tab.click("Accept forced pairs") }
  expect drawn(tab, "paired") == ["2–I", "4–K", "6–A", "8–D", "10–C", "12–F"]
  expect prompt(tab) == "No pair is forced yet. Pick a phrase, and then its translation."

  pair(tab, "1. namula", "H. my boat")
  expect prompt(tab).starts_with("Forced: 3–J, 5–L, 7–E, 9–G, 11–B.")
  tab.click("Accept forced pairs")
  expect prompt(tab) == "Every phrase is paired, and every piece can keep one meaning throughout."
  tab.click("Clear pairs")
  expect drawn(tab, "paired").is_empty() and tab.is_disabled("Clear pairs")
}

test "looking ahead shows everything that both solutions agree on" {
  tab = open_tab("/")
  tab.click("Look ahead")
  expect drawn(tab, "forced") == ["2–I", "4–K", "6–A", "8–D", "10–C", "12–F"]
  expect glosses(tab, 3) == ["your", "house/boat", "small/red"]
}

test "looking ahead in an interrupted search forces nothing that it merely hasn't got to" {
  tab = open_tab("/")
  open_example(tab, "Babel")
  tab.click("Look ahead")
  wait(5s)
  expect drawn(tab, "forced").is_empty() and glosses(tab, 1) == ["?"]
  expect tab.is_visible("Look further")

  // Three pairs leave 120 solutions, which is few enough to finish.
  for (phrase, translation) in [
    ("1. ash", "A. water"), ("2. belu", "B. stone"), ("3. dim", "C. fire"),
  ] {
    pair(tab, phrase, translation)
  }

  wait(5s)
  expect not tab.is_visible("Look further") and glosses(tab, 4) == ["1 of 5"]
}

test "a pair that looks fine but belongs to no solution is a dead end" {
  tab = open_tab("/")
  pair(tab, "2. sefiri", "D. baskets")
  expect prompt(tab) == "A dead end: no solution has all of your pairs."
  tab.click("D. baskets")
  expect prompt(tab) == "Now pick the phrase that means baskets."
  tab.click("Unpair 2–D")
  expect prompt(tab).starts_with("Forced: 12–F.")
}

test "a half-written puzzle with no solution doesn't blame the writer's pairs" {
  tab = open_tab("/")
  write(tab, "ka\nmu", "dog\nthe")
  tab.click("Pair")
  pair(tab, "1. ka", "A. dog")
  expect prompt(tab).starts_with("The puzzle has no solution as it stands")
}

test "Stop interrupts the look ahead too, which says so" {
  tab = open_tab("/")
  open_example(tab, "Babel")
  tab.click("Look ahead")
  expect not tab.is_visible("Look further")
  tab.click("Stop")
  expect tab.is_visible("Look further")
}

// The search takes a step for each of the 48 pieces, so it can be stopped before it has any answer.
test "with every phrase paired, the meanings aren't said to fit until some have been found" {
  rows = List.filled_by(2, row => List.filled_by(24, at => "w{row}.{at}").join(" ")).join("\n")
  var draft = drafted(rows, rows)
  for row in 0..2 { draft.pair(row, row) }

  tab = open_draft(draft)
  tab.click("Stop")
  expect prompt(tab) == "Every phrase is paired. The search hasn't yet found meanings that fit."
  tab.click("Keep searching")
  wait(50ms)
  expect prompt(tab) == "Every phrase is paired, and every piece can keep one meaning throughout."
}
