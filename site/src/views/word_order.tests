// Puzzles of whole sentences, from writing them to their keys.
import test_tabs { BrowserTab, css, open_tab, wait }
import ../acting {
  copy_link, enter_tag, give_role, give_verbs, open_draft, open_example, open_key, pair, write,
  write_sentences,
}
import ../reading { Key, drawn, key, roles, verdict }
import ../writing/samples { chain_of_sentences, with_roles }

with test_tabs

fn found(count: Int) -> List<Text> {
  ["Ambiguous", "The search finished, and found {count} solutions."]
}

fn four_sentences() -> BrowserTab {
  tab = open_tab("/")
  write_sentences(tab)
  expect verdict(tab) == found(2)
  give_verbs(tab, "sees sees sees sleeps")
  tab
}

test "roles settle the four sentences, after a reload and by a link too" {
  tab = four_sentences()
  tab.reload()
  for each_tab in [tab, open_tab(copy_link(tab), browser: "friend")] {
    expect verdict(each_tab)[0] == "Unambiguous"
    expect open_key(each_tab) == Key {
      heading: "The answer",
      pairs: ["1–C", "2–A", "3–D", "4–B"],
      pieces: ["ka dog", "tu cat", "lo sees", "sa sleeps", "mi bird"],
      order: "Word order: subject, object, verb.",
    }
  }
}

test "clearing a row's roles can be undone, and a tag with no role holds back the verdict" {
  tab = four_sentences()
  tab.click("Clear roles of B")
  expect verdict(tab) == found(2)
  tab.click("Undo")
  expect verdict(tab)[0] == "Unambiguous"
  enter_tag(tab, "C", "big")
  expect verdict(tab) == ["Not ready to check", "Translation C has a tag with no role."]
  expect open_key(tab).heading == "A possible answer"
}

test "all phrases have one word order, unless the switch is on, which is saved and follows Undo" {
  tab = four_sentences()
  tab.type("Phrase 3", "Sa ka.")
  expect verdict(tab)[0] == "No solution" and verdict(tab)[1].contains("keeps the roles")
  tab.click("Word order is free")
  expect verdict(tab) == found(2)
  expect verdict(open_tab(copy_link(tab), browser: "friend")) == found(2)
  tab.click("Undo")
  expect verdict(tab)[0] == "No solution" and not tab.is_checked("Word order is free")
  tab.click("Redo")
  tab.reload()
  expect verdict(tab) == found(2)
}

test "changing its roles checks a reworded sentence, and changes the answer" {
  tab = four_sentences()
  tab.type("Translation B", "The bird sees the dog.")
  expect verdict(tab)[1] == "Translation B was reworded. Check its tags."
  give_role(tab, "B", "bird", "subject")
  give_role(tab, "B", "dog", "object")
  expect verdict(tab)[0] == "Unambiguous" and tab.count(css(".reworded")) == 0
  expect open_key(tab).pairs == ["1–A", "2–C", "3–D", "4–B"]
  expect key(tab).order == "Word order: object, subject, verb."
}

test "a case ending says who does what when word order is free" {
  tab = open_tab("/")
  write(
    tab,
    "Ka tu-m lo.\nKa-m lo tu.\nSa ka.",
    "The cat sees the dog.\nThe dog sleeps.\nThe dog sees the cat.",
  )
  for letter in ["A", "C"] { enter_tag(tab, letter, "acc") }

  wait(1s)
  expect verdict(tab) == found(12)
  give_verbs(tab, "sees sleeps sees")
  expect roles(tab, "A") == "subject verb object object" and verdict(tab)[0] == "No solution"
  tab.click("Word order is free")
  expect verdict(tab)[0] == "Unambiguous"
  expect open_key(tab) == Key {
    heading: "The answer",
    pairs: ["1–C", "2–A", "3–B"],
    pieces: ["ka dog", "tu cat", "m acc", "lo sees", "sa sleeps"],
    order: "Word order is free.",
  }
}

test "a plural belongs to its own part" {
  tab = open_draft(
    with_roles(
      "Ka-ri tu lo.\nKa tu-ri lo.\nKa-ri tu-ri lo.\nKa sa.",
      "dog / see / cat plural\ndog plural / see / cat plural\ndog / sleep\ndog plural / see / cat",
    )
  )
  expect verdict(tab)[0] == "Unambiguous" and open_key(tab).pairs == ["1–D", "2–A", "3–B", "4–C"]
  tab.click("Write")
  for letter in ["A", "B", "C", "D"] { tab.click("Clear roles of {letter}") }
  expect verdict(tab) == found(4) and open_key(tab).order is none
}

test "the search of 26 mirrored sentences finishes without a pause" {
  set_time_limit(120s)
  tab = open_draft(chain_of_sentences())
  wait(1s)
  expect verdict(tab) == found(4)
}

test "several orders that fit one solution don't make more, and the key says it isn't settled" {
  tab = open_draft(
    with_roles("ka sa\nka\ntu lo\ntu\nka ka", "dog / sleeps\ndog\n/ eat / fish\n/ / fish\ndog dog")
  )
  expect verdict(tab)[0] == "Unambiguous" and open_key(tab).order == "Word order isn't settled."
  tab.click("Write")
  for letter in ["C", "D"] { tab.click("Clear roles of {letter}") }
  expect open_key(tab).order == "Word order: subject, verb."
}

test "each side of a comparison has its word order" {
  tab = open_tab("/")
  write_sentences(tab, last_phrase: "Mi sa.", b: "The bird sleeps.")
  give_verbs(tab, "sees sleeps sees sleeps")
  expect verdict(tab) == found(2)
  tab.click("Pair")
  pair(tab, "1. Ka tu lo.", "C. The dog sees the cat.")
  (ours, theirs) = ("Word order: subject, object, verb.", "Word order: object, subject, verb.")
  expect tab.texts(css(".orders > *")) == ["Yours", ours, "Rival", theirs]
  tab.click("Compare on the board")
  expect drawn(tab, "rival") == ["1–A", "2–C"]
  expect tab.texts(css(".legend > span")) == ["Your answer {ours}", "Rival {theirs}", "Both"]
  tab.click("I mean the rival")
  expect tab.texts(css(".orders dd")) == [theirs, ours] and open_key(tab).order == theirs
}

test "roles survive a shuffle and show on the board, but not on the solver's sheet" {
  tab = four_sentences()
  tab.click("Shuffle translations")
  expect verdict(tab)[0] == "Unambiguous"
    and open_key(tab).order == "Word order: subject, object, verb."
  tab.click("Pair")
  expect tab.texts(css("[aria-label$='The cat sees the dog.'] .tag"))
    == ["cat subject", "sees verb", "dog object"]
  tab.click("Look ahead")
  expect drawn(tab, "forced").size == 4
  for step in ["Print", "Show the pieces"] { tab.click(step) }
  for word in ["subject", "verb", "Word order"] { expect not tab.has_text(css(".sheet"), word) }
}

test "Hanu has one answer, and only because of its roles" {
  tab = open_tab("/")
  open_example(tab, "Hanu")
  expect verdict(tab)[0] == "Unambiguous"
  expect open_key(tab).pairs.join(" ") == "1–E 2–J 3–I 4–H 5–L 6–C 7–K 8–A 9–G 10–B 11–D 12–F"
  expect key(tab).pieces.join(", ")
    == "sava see, mesi cat, tolu dog, nuri sleep, paru bird, n plural, kela chase, bo big, ena child"
  expect key(tab).order == "Word order: verb, object, subject."

  for step in ["Write", "Word order is free"] { tab.click(step) }
  expect verdict(tab) == found(2)
}
