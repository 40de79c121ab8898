import test_tabs { css, open_tab, wait }
import ../acting { give_role, give_verbs, open_draft, open_example, pair, write, write_sentences }
import ../reading { drawn, roles, verdict }
import ../writing/samples { drafted, with_roles }

with test_tabs

test "the suggested phrase is glossed by the writer's answer, and adding it leaves only that" {
  tab = open_tab("/")
  expect tab.is_visible("This supposes that you mean the first solution.")
  pair(tab, "1. namula", "H. my boat")
  expect not tab.is_visible("This supposes that you mean the first solution.")
  expect tab.texts(css(".specimen .piece, .specimen .gloss")) == ["ki", "your", "mula", "boat"]
  expect tab.value("Its translation") == "your boat"
  expect tab.texts(css(".effect"))
    == ["It rules out the rival. With it added, a finished search finds exactly one solution."]

  tab.type("Its translation", " ")
  expect tab.is_disabled("Add this phrase")
  tab.type("Its translation", "thy boat")
  tab.click("Add this phrase")
  expect verdict(tab)[0] == "Unambiguous" and tab.count(css(".suggestion")) == 0
  expect tab.is_visible("13. kimula") and tab.is_visible("G. thy boat")
  expect drawn(tab, "paired") == ["1–I", "13–G"] and drawn(tab, "clashing").is_empty()
}

test "another suggestion comes with its own translation" {
  tab = open_tab("/")
  pair(tab, "1. namula", "H. my boat")
  tab.type("Its translation", "half typed")
  tab.click("Try another")
  expect tab.texts(css(".specimen .piece")) == ["mula", "ri"]
  expect tab.value("Its translation") == "boats"
}

test "after an interrupted search, a suggestion speaks only of the rivals that were found" {
  tab = open_tab("/")
  open_example(tab, "Babel")
  wait(5s)
  expect tab.texts(css(".effect"))[0]
    .ends_with("of the 499 rivals found so far. Add it to see what's left.")
}

test "translations with the same tags are named, since no phrase can part them" {
  tab = open_tab("/")
  write(tab, "ka\nka mu\nmu ka", "dog\nbig dog\ndog big")
  expect tab.texts(css(".suggestion p"))[0]
    .starts_with("No extra phrase can help while translations B and C have the same tags")
}

test "a suggestion that's not enough by itself says how much is left" {
  // The three nouns can trade meanings in six ways, and singling one out leaves two.
  tab = open_tab("/")
  write(tab, "ka-ri\nmu-ri\nto-ri", "my dog\nmy cat\nmy hen")
  expect tab.texts(css(".effect"))
    == ["It rules out 4 of the 5 rivals. With it added, there would be 2 solutions."]
  tab.click("Add this phrase")
  expect verdict(tab)[1] == "The search finished, and found 2 solutions."
  tab.click("Add this phrase")
  expect verdict(tab)[0] == "Unambiguous"
}

// A line with the word once, then one with it twice, and so on.
fn staircase(word: Str) -> Text {
  List.filled_by(24, at => List.filled(at + 1, Text(word)).join(" ")).join("\n")
}

test "a full puzzle gets a suggestion, which can be added once she has made room" {
  set_time_limit(120s)
  tab = open_tab("/")
  write(tab, "{staircase("ka")}\nka mi\nka lo", "{staircase("dog")}\ndog big\ndog red")
  expect verdict(tab) == ["Ambiguous", "The search finished, and found 2 solutions."]
  expect tab.texts(css(".specimen .piece")) == ["mi"] and tab.value("Its translation") == "big"
  expect tab.is_visible("It follows no pattern in your other phrases, so check its grammar.")
  full = "The puzzle is full. Remove a phrase to make room."
  expect tab.is_visible(full) and tab.is_disabled("Add this phrase")

  for step in ["Remove phrase 24", "Remove translation X"] { tab.click(step) }
  expect not tab.is_visible(full)
  tab.click("Add this phrase")
  expect tab.value("Phrase 26") == "mi" and verdict(tab)[0] == "Unambiguous"
}

test "her wording of a suggestion outlasts a shuffle, and is what gets added" {
  tab = open_tab("/")
  pair(tab, "1. namula", "H. my boat")
  tab.type("Its translation", "thy boat")
  for step in ["Print", "Shuffle translations", "Add this phrase"] { tab.click(step) }
  expect tab.texts(css(".sheet-lists i")).has("thy boat")
}

test "a suggested sentence tells apart rivals that differ only in who does what" {
  tab = open_tab("/")
  write_sentences(tab, last_phrase: "Mi sa.", b: "The bird sleeps.")
  give_verbs(tab, "sees sleeps sees sleeps")
  tab.click("Pair")
  is_subject_first = each(true, false)
  pair(
    tab,
    "1. Ka tu lo.",
    if is_subject_first { "C. The dog sees the cat." } else { "A. The cat sees the dog." },
  )
  (subject, object) = if is_subject_first { ("bird", "cat") } else { ("cat", "bird") }
  expect tab.texts(css(".specimen .piece, .specimen .mark")) == ["Mi", "tu", "lo", "."]
  expect tab.value("Its translation") == "The {subject} sees the {object}."
  expect tab.texts(css(".offered-roles"))
    == ["Its tags: {subject} (subject), sees (verb), {object} (object)."]
  expect tab.texts(css(".effect"))[0].starts_with("It rules out the rival.")

  for step in ["Add this phrase", "Write"] { tab.click(step) }
  expect tab.value("Phrase 5") == "Mi tu lo." and roles(tab, "C") == "subject verb object"
  expect tab.value("Translation C") == "The {subject} sees the {object}."
  expect verdict(tab)[0] == "Unambiguous"
}

test "with free word order, no sentence can part two that have the same tags" {
  tab = open_tab("/")
  write_sentences(tab)
  give_verbs(tab, "sees sees sees sleeps")
  tab.click("Word order is free")
  expect tab.texts(css(".suggestion p")) == [
    "No extra phrase can help while translations A and C have the same tags, since word order is free. Change one of them.",
  ]
}

test "a suggestion that replaces a tag that's used twice is worded as its tags" {
  var draft = drafted("mo sa mo-n\nmo-n ke\nmo ke\ntu ke\nli ke", "")
  for row, (text, tags) in [
    ("the child sees the children", "child see child plural"),
    ("the children sleep", "child plural sleep"),
    ("the child sleeps", "child sleep"),
    ("the dog sleeps", "dog sleep"),
    ("the cat sleeps", "cat sleep"),
  ] {
    _ = draft.add_translation(text, tags.words().list().map(tag => Text(tag)))
    draft.pair(row, row)
  }

  tab = open_draft(draft)
  expect verdict(tab)[1] == "The search finished, and found 2 solutions."
  expect tab.texts(css(".specimen .piece")) == ["tu", "sa", "tu", "n"]
  expect tab.value("Its translation") == "dog see dog plural"
  expect tab.is_visible("The English is a guess, so check it.")

  tab.type("Its translation", "the dog sees the dogs")
  for step in ["Add this phrase", "Write"] { tab.click(step) }
  expect verdict(tab)[0] == "Unambiguous" and tab.count(css(".reworded")) == 0

  for step in ["Undo", "Try another"] { tab.click(step) }
  expect tab.texts(css(".specimen .piece")) == ["li", "sa", "li", "n"]
  expect tab.value("Its translation") == "cat see cat plural"
  expect tab.is_visible("The English is a guess, so check it.")
}

const give_roles = "the order of the pieces isn't evidence without roles. Give their tags roles, or change one of them."

test "two rows with the same tags and no roles are told to get some, though other rows have them" {
  tab = open_tab("/")
  open_example(tab, "Hanu")
  for step in ["Write", "Clear roles of E", "Clear roles of K"] { tab.click(step) }
  expect verdict(tab)[1] == "The search finished, and found 2 solutions."
  expect tab.texts(css(".suggestion p")) == [
    "No extra phrase can help while translations E and K have the same tags, since {give_roles}",
  ]
  give_role(tab, "E", "see", "verb")
  expect verdict(tab)[0] == "Unambiguous"

  open_example(tab, "Hanu")
  tab.click("Word order is free")
  expect tab.texts(css(".suggestion p"))[0]
    .ends_with("since word order is free. Change one of them.")
}

test "the advice about two rows with the same tags goes by their own roles, whatever the rest have" {
  (first, second, other) = (each(true, false), each(true, false), each(true, false))
  rows = [("big dog / runs", first), ("dog big / runs", second), ("dog / runs", other)].map(
    ((row, has_roles)) => if has_roles { Text(row) } else { row.replace("/", "") }
  )
  var draft = with_roles("ri ka lo\nka ri lo\nka lo\nka", "{rows.join("\n")}\ndog")
  draft.has_free_order = each(true, false)

  advice = match (first and second, draft.has_free_order) {
    (false, _) => give_roles
    (true, true) => "word order is free. Change one of them."
    (true, false) => "their roles don't tell them apart. Change one of them."
  }

  expect open_draft(draft).texts(css(".suggestion p"))
    == ["No extra phrase can help while translations A and B have the same tags, since {advice}"]
}
