// Which of her pairs the board draws as clashes, and the reasons that the prompt gives.
import test_tabs { BrowserTab, css, open_tab }
import ../acting {
  correct_tag, give_role, give_verbs, open_draft, open_example, pair, write, write_sentences,
}
import ../reading { drawn, prompt, verdict }
import ../writing/samples { with_roles }

with test_tabs

// Makes a pair such as "4I".
fn pair_rows(tab: BrowserTab, rows: Str) {
  pair(tab, css(".slip[aria-label^='{rows[..1]}.']"), css(".slip[aria-label^='{rows[1..]}.']"))
}

test "a pair that can't be right is drawn as a clash, explained, and can be taken back" {
  tab = open_tab("/")
  pair(tab, "1. namula", "L. red boats")
  expect drawn(tab, "clashing") == ["1–L"] and drawn(tab, "forced").is_empty()
  expect prompt(tab)
    == "1–L can't be right: the phrase has 2 pieces, and the translation has 3 tags."
  tab.click("Unpair 1–L")

  pair(tab, "1. namula", "H. my boat")
  pair(tab, "7. natoko", "I. birds")
  expect drawn(tab, "paired") == ["1–H"] and drawn(tab, "clashing") == ["7–I"]
  expect prompt(tab) == "7–I clashes: it leaves no meaning for “na”."
}

test "a wrong tag makes a pair clash, though each of its pieces has a meaning left" {
  tab = open_tab("/")
  open_example(tab, "Orrem")
  tab.click("Write")
  correct_tag(tab, "I", "plural", "my")
  tab.click("Pair")
  expect verdict(tab)[0] == "No solution"

  (made, blamed) =
    each(("1D 2G 3B 4I 5A 6E 7C 8F 9H", "5–A"), ("1D 2G 3B 5A 6E 7C 8F 9H 4I", "4–I"))
  for rows in made.words() { pair_rows(tab, rows) }
  for reasoning in ["Step by step", "Look ahead"] {
    tab.click(reasoning)
    expect drawn(tab, "clashing") == [blamed] and drawn(tab, "paired").size == 8
    expect prompt(tab).starts_with("{blamed} clashes")
  }

  tab.click("Write")
  correct_tag(tab, "I", "my", "plural")
  tab.click("Pair")
  expect drawn(tab, "paired").size == 9 and verdict(tab)[0] == "Unambiguous"
}

test "two pieces can't both supply the one tag that their translations share" {
  tab = open_tab("/")
  write(tab, "ka mi lo\nka mi su", "my big dog\nmy red cat")
  if each(false, true) { tab.click("Pieces may share a meaning") }
  tab.click("Pair")
  pair_rows(tab, "1A")
  expect drawn(tab, "paired") == ["1–A"]
  pair_rows(tab, "2B")
  expect drawn(tab, "clashing") == ["2–B"]
  expect prompt(tab) == "2–B clashes: no meanings suit it and your earlier pairs."
  tab.click("Write")
  correct_tag(tab, "B", "red", "big")
  tab.click("Pair")
  expect drawn(tab, "paired") == ["1–A", "2–B"]
}

test "one word can't say both a subject and an object, so that pair clashes" {
  tab = open_tab("/")
  write_sentences(tab)
  give_verbs(tab, "sees sees sees sleeps")
  tab.type("Phrase 3", "Sa ka.")
  tab.click("Word order is free")
  tab.type("Phrase 4", "Ka-mi lo.")
  expect verdict(tab)[0] == "No solution"
  tab.click("Pair")
  pair(tab, "4. Kami lo.", "B. The dog sees the bird.")
  expect drawn(tab, "clashing") == ["4–B"]
  expect prompt(tab)
    == "4–B clashes because of roles: the phrase's words can't say the translation's parts."
}

test "the pair that leaves no one word order is blamed" {
  tab = open_tab("/")
  write_sentences(tab)
  give_verbs(tab, "sees sees sees sleeps")
  tab.type("Phrase 3", "Sa ka.")
  tab.click("Pair")
  pair(tab, "1. Ka tu lo.", "C. The dog sees the cat.")
  pair(tab, "4. Ka mi lo.", "B. The dog sees the bird.")
  expect drawn(tab, "clashing").is_empty()
  pair(tab, "3. Sa ka.", "D. The dog sleeps.")
  expect drawn(tab, "clashing") == ["3–D"]
  expect prompt(tab)
    == "3–D clashes because of roles: no one word order suits it and your earlier pairs."
}

test "a pair that's wrong whatever its roles isn't blamed on them" {
  tab = open_draft(with_roles("ka ka lo", "dog / sees / cat"))
  pair(tab, "1. ka ka lo", "A. dog sees cat")
  expect prompt(tab) == "1–A clashes: it leaves no meaning for “ka”."
}

test "with free word order, the pair that leaves a part no words to say it is blamed on roles" {
  tab = open_tab("/")
  write(tab, "ka\nlo\nka-lo mi", "dog\nsleep\nbig dog sleep")
  give_role(tab, "C", "sleep", "verb")
  for step in ["Word order is free", "Pair"] { tab.click(step) }
  (made, blamed) = each(("1A 2B 3C", "3–C"), ("3C 1A 2B", "2–B"))
  for rows in made.words() { pair_rows(tab, rows) }
  expect drawn(tab, "clashing") == [blamed] and drawn(tab, "paired").size == 2
  expect prompt(tab)
    == "{blamed} clashes because of roles: with your earlier pairs, some part has no words to say it."

  tab.click("Write")
  tab.type("Phrase 3", "ka-mi lo")
  tab.click("Pair")
  expect drawn(tab, "paired") == ["1–A", "2–B", "3–C"] and verdict(tab)[0] == "Unambiguous"
}

test "a lone pair leaves a piece no meaning, or else can't supply its tags if pieces may share" {
  tab = open_tab("/")
  write(tab, "ka ka mi mi lo lo", "dog dog dog big big big")
  tab.click("Pair")
  pair_rows(tab, "1A")
  expect prompt(tab) == "1–A clashes: it leaves no meaning for “ka”."
  for step in ["Write", "Pieces may share a meaning", "Pair"] { tab.click(step) }
  expect prompt(tab)
    == "1–A clashes: no meanings let the phrase's pieces supply the translation's tags."
}
