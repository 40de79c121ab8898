import test_tabs { BrowserTab, css, in_row, open_tab, wait }
import ../acting { open_draft, open_example, open_key, pair, write }
import ../reading { drawn, prompt, verdict }
import ../rules/model { solve_by_backtracking }
import ../writing/numbering { number }
import ../writing/samples { frucht, long_refutation, one_ring, ordinary, two_triangles }

with test_tabs

// The key's heading, and whether Print warns that there may not be exactly one solution.
fn in_print(tab: BrowserTab) -> (Text, Bool) {
  heading = open_key(tab).heading
  warning = "This puzzle hasn't been shown to have exactly one solution."
  (heading, tab.texts(css(".handout .alert")).any(text => text.contains(warning)))
}

test "the verdict follows the puzzle, and the writer's own pairs don't make it unambiguous" {
  tab = open_tab("/")
  expect verdict(tab) == ["Ambiguous", "The search finished, and found 2 solutions."]
  pair(tab, "1. namula", "H. my boat")
  expect verdict(tab) == ["Ambiguous", "The search finished, and found 2 solutions."]
  open_example(tab, "Swahili")
  expect verdict(tab) == ["Unambiguous", "The search finished, and found exactly one solution."]
  expect not tab.is_visible("Keep searching") and not tab.is_visible("Stop")
}

test "a long search pauses by itself, says so, and can go on" {
  tab = open_tab("/")
  open_example(tab, "Babel")
  expect verdict(tab)[0] == "Searching…"
  wait(5s)
  more = "The puzzle is ambiguous, and there may be more."
  expect verdict(tab) == ["Search interrupted", "It paused after 500 solutions. {more}"]
  tab.click("Keep searching")
  wait(5s)
  expect verdict(tab) == ["Search interrupted", "It paused after 1,000 solutions. {more}"]
}

test "a search that pauses at its limit of steps says so, and doesn't say that there's no solution" {
  set_time_limit(120s)
  tab = open_tab("/")
  (phrases, translations) = long_refutation()
  write(tab, phrases, translations)
  tab.click("Pair")
  tab.click("Look ahead")
  wait(1m)
  expect verdict(tab) == [
    "Search interrupted",
    "It paused before it found a solution. There may be none, one or many.",
  ]
  expect tab.is_visible("Look further") and prompt(tab).starts_with("No pair is forced yet.")
  expect in_print(tab) == ("A possible answer", true)

  tab.click("Pair")
  tab.click("Keep searching")
  wait(1m)
  expect verdict(tab)[0] == "No solution" and not tab.is_visible("Look further")
  expect prompt(tab).starts_with("The puzzle has no solution as it stands")
}

test "a search that's stopped stays stopped, and doesn't hold up the next puzzle" {
  tab = open_tab("/")
  open_example(tab, "Babel")
  tab.click("Stop")
  stopped = verdict(tab)
  expect stopped[0] == "Search interrupted" and stopped[1].starts_with("You stopped it after ")
  wait(5s)
  expect verdict(tab) == stopped
  open_example(tab, "Kesh")
  expect verdict(tab) == ["Ambiguous", "The search finished, and found 2 solutions."]
}

fn explanation(phrases: Str, translations: Str) -> Text {
  tab = open_tab("/")
  write(tab, phrases, translations)
  wait(1s)
  verdict(tab).join(": ")
}

test "a half-written puzzle gets no verdict" {
  expect explanation("ka\n-", "dog\ncat") == "Not ready to check: Phrase 2 is blank."
  expect explanation("ka\nmu", "dog\nthe") == "Not ready to check: Translation B has no tags yet."
}

test "a puzzle with no solution is told what's wrong with it" {
  expect explanation("ka\nmu", "dog") == "No solution: The puzzle has 2 phrases but 1 translation."
  expect explanation("ka-mu\nka-ri", "my dog\nmy big dog")
    == "No solution: The puzzle has 2 phrases of 2 pieces but 1 translation with 2 tags. Each piece needs one tag."
  expect explanation("ka-mu\nmu-ka", "my dog\nmy cat")
    .starts_with("No solution: The puzzle has 3 different tags but only 2 different pieces.")
  expect explanation("ka-mu\nka-ri\nka-mu", "my dog\nmy big\nbig dog")
    == "No solution: The piece “ka” occurs 3 times, and no tag is used exactly that often."

  expect explanation(two_triangles, one_ring)
    .starts_with("No solution: The search finished, and no pairing")
}

test "a piece that occurs more often than any tag leaves no solution, even if pieces may share" {
  tab = open_tab("/")
  write(tab, "ka ka\nka mi", "dog big\ndog big")
  tab.click("Pieces may share a meaning")
  expect verdict(tab)
    == ["No solution", "The piece “ka” occurs 3 times, and no tag is used that often."]
  expect open_key(tab).heading == "A possible answer"
  expect tab.texts(css(".key p, .key li")) == ["No solution has been found."]
}

test "a search that's stopped before any solution doesn't say that there's none" {
  tab = open_tab("/")
  write(tab, two_triangles, one_ring)
  tab.click("Stop")
  expect verdict(tab) == [
    "Search interrupted",
    "You stopped it before it found a solution. There may be none, one or many.",
  ]
  tab.click("Keep searching")
  wait(1s)
  expect verdict(tab)[0] == "No solution"
}

test "a puzzle with one solution isn't called unambiguous until the search has finished" {
  tab = open_tab("/")
  write(tab, frucht("p"), frucht("m"))
  tab.click("Stop")
  expect verdict(tab) == [
    "Search interrupted",
    "You stopped it after 1 solution, so it isn't known whether there's a second.",
  ]
  expect in_print(tab) == ("A possible answer", true)
  tab.click("Keep searching")
  wait(5s)
  expect verdict(tab)[0] == "Unambiguous"
}

test "while its search is running, a puzzle isn't called unambiguous by the verdict or in print" {
  tab = open_tab("/")
  write(tab, frucht("p"), frucht("m"))
  expect verdict(tab) == ["Searching…", "1 solution so far."]
  expect in_print(tab) == ("A possible answer", true)
  expect verdict(tab) == ["Searching…", "1 solution so far."]
  wait(5s)
  expect verdict(tab)[0] == "Unambiguous" and in_print(tab) == ("The answer", false)
}

// With the two tests above and the one of a pause at 10,000 steps, these are all the standings that
// have a handout, but for a pause after exactly one solution. That's left to the claims.
table Situation      | heading: Str         | detail: Str {
  blank_phrase       | "Not ready to check" | "Phrase 1 is blank"
  untagged           | "Not ready to check" | "has no tags"
  blank_translation  | "Not ready to check" | "Translation A is blank"
  reworded           | "Not ready to check" | "was reworded"
  searching_for_any  | "Searching…"         | "0 solutions so far"
  searching_for_more | "Searching…"         | "solutions so far"
  stopped_with_none  | "Search interrupted" | "You stopped it before"
  stopped_with_many  | "Search interrupted" | "there may be more"
  paused_with_many   | "Search interrupted" | "It paused after 500"
  impossible         | "No solution"        | "1 phrase but 2 translations"
  like_phrases       | "Ambiguous on paper" | "phrases 2 and 4"
  like_translations  | "Ambiguous on paper" | "translations A and B"
  ambiguous          | "Ambiguous"          | "found 2 solutions"
}

fn arrange(situation: Situation, tab: BrowserTab) {
  match situation {
    :blank_phrase => write(tab, "-", "dog")
    :untagged => write(tab, "ka", "the")
    :blank_translation | :reworded => {
      write(tab, "ka", "dog")
      tab.type("Translation A", if situation == :reworded { "cat" } else { "" })
    }
    :searching_for_any | :stopped_with_none => write(tab, two_triangles, one_ring)
    :searching_for_more | :stopped_with_many | :paused_with_many => open_example(tab, "Babel")
    :impossible => write(tab, "ka", "dog\ncat")
    :like_phrases =>
      write(tab, "ka\nka-ri\nkar\nkar-i\nka ka", "dog\nmy dog\ncat\nbig cat\ndog dog")
    :like_translations => {
      write(tab, "ka\nka-ka", "dog\ndog")
      tab.click("Repeat dog in B")
    }
    :ambiguous => open_example(tab, "Kesh")
  }

  if situation is :stopped_with_none | :stopped_with_many { tab.click("Stop") }
  if situation == :paused_with_many { wait(5s) }
}

test "in every standing but Unambiguous, Print warns her and the key is only a possible answer" {
  set_time_limit(120s)
  (tab, situation) = (open_tab("/"), Situation.all[each(0..Situation.all.size)])
  arrange(situation, tab)
  expect in_print(tab) == ("A possible answer", true)
  expect verdict(tab)[0] == situation.heading and verdict(tab)[1].contains(situation.detail)
}

test "on ordinary puzzles, the verdict and the forced pairs are those of a slow solver" {
  draft = ordinary(each(0..16))
  solutions = solve_by_backtracking(number(draft).puzzle)
  tab = open_draft(draft)
  tab.click("Look ahead")
  wait(1s)
  match solutions.size {
    0 => expect verdict(tab)[0] == "No solution"
    1 => expect verdict(tab)[0] == "Unambiguous"
    count =>
      expect verdict(tab) == ["Ambiguous", "The search finished, and found {count} solutions."]
  }

  var forced = List<Text>()
  for phrase in 0..12 {
    if Set.of(solutions.map(it => it.translation_of[phrase])).keys() is [only] {
      forced.push("{phrase + 1}–{Char(u8(65 + only))}")
    }
  }

  expect drawn(tab, "forced") == forced
}

test "a translation whose words were deleted is a blank row, though it still has its tags" {
  tab = open_tab("/")
  open_example(tab, "Swahili")
  tab.click("Write")
  tab.type("Translation C", each("", " \u{a0}"))
  expect verdict(tab) == ["Not ready to check", "Translation C is blank."]
  tab.type("Translation C", "I cooked")
  expect verdict(tab)[0] == "Unambiguous"
}

test "two translations that read the same could be swapped, whatever their tags" {
  tab = open_tab("/")
  write(tab, "u-imba\nm-imba\nimba\nu", "you.sg sing\nyou.pl sing\nsing\nyou.sg")
  expect verdict(tab)[0] == "Unambiguous"
  tab.type("Translation A", "you sing")
  tab.type("Translation B", each("you sing", " You  sing"))
  for letter in ["A", "B"] {
    tab.click(in_row("{letter} was reworded.", "Tags are right"))
  }

  expect verdict(tab) == [
    "Ambiguous on paper",
    "The pieces and tags allow one solution, but translations A and B read the same, so a solver could swap them.",
  ]

  expect in_print(tab) == ("A possible answer", true)
}

test "two phrases that differ only in where they're cut could be swapped" {
  tab = open_tab("/")
  write(tab, "ka\nka-ri\nkar\nkar-i\nka ka", "dog\nmy dog\ncat\nbig cat\ndog dog")
  expect verdict(tab) == [
    "Ambiguous on paper",
    "The pieces and tags allow one solution, but phrases 2 and 4 read the same, so a solver could swap them.",
  ]

  tab.type("Phrase 4", "kar i")
  expect verdict(tab)[0] == "Unambiguous"
}
