import test_tabs { BrowserTab, css, open_tab }
import ../acting { open_draft, open_example, open_key, pair, write }
import ../reading { drawn, key, prompt, verdict }
import ../writing/samples { drafted, one_ring, two_triangles }

with test_tabs

test "the handout hides the pieces and the answer until they're asked for" {
  tab = open_tab("/")
  open_example(tab, "Kesh")
  tab.click("Print")
  expect tab.texts(css(".sheet-lists b"))[3..] == ["orro tiv", "lun eksa", "orro eksa"]
  expect tab.texts(css(".sheet-lists i"))[..2] == ["the moon rises slowly", "the wolf sleeps"]
  expect tab.count(css(".key")) == 0
  tab.click("Show the pieces")
  expect tab.texts(css(".sheet-lists b"))[4] == "lun ek-sa"
}

test "the key is the writer's answer, and is only called the answer if there's no other" {
  tab = open_tab("/")
  pair(tab, "1. namula", "H. my boat")
  expect open_key(tab).heading == "A possible answer"
  expect key(tab).pairs.join(" ") == "1–H 2–I 3–J 4–K 5–L 6–A 7–E 8–D 9–G 10–C 11–B 12–F"
  expect key(tab).pieces[..3] == ["na my", "mula boat", "sefi bird"]
  expect tab.texts(css(".alert")) == ["This puzzle hasn't been shown to have exactly one solution."]

  tab.click("Add this phrase")
  expect key(tab).heading == "The answer"
}

test "translations that were typed in order are pointed out, and shuffling keeps the pairs" {
  tab = open_tab("/")
  write(tab, "ka\nka-mu", "dog\nmy dog")
  tab.click("Pair")
  pair(tab, "1. ka", "A. dog")
  tab.click("Print")
  expect tab.texts(css(".alert")) == ["2 translations are beside the right phrase."]
  tab.click("Shuffle translations")
  expect tab.count(css(".alert")) == 0 and tab.texts(css(".sheet-lists i")) == ["my dog", "dog"]
  tab.click("Pair")
  expect drawn(tab, "paired") == ["1–B"]
}

test "a key that contradicts the writer's pairs says so" {
  tab = open_tab("/")
  open_example(tab, "Swahili")
  pair(tab, "1. ninacheza", "A. you will sing")
  tab.click("Print")
  expect tab.has_text(css(".alert"), "The answer key disagrees with your own pairs.")
}

test "a printout has the puzzle, and none of the findings that would give it away" {
  tab = open_tab("/")
  tab.click("Print")
  expect tab.is_visible("A rival solution")
  tab.set_printing(true)
  expect tab.is_visible("namula") and not tab.is_visible("A rival solution")
  expect not tab.is_visible("Print this")
}

test "the key of a half-written puzzle isn't called the answer" {
  tab = open_tab("/")
  write(tab, "a-b\na\n-", "dog x\ndog\nthe")
  expect open_key(tab).heading == "A possible answer"
  expect verdict(tab) == ["Not ready to check", "Phrase 3 is blank."]
  expect tab.has_text(css(".alert"), "This puzzle hasn't been shown to have exactly one solution.")

  for step in ["Write", "Remove phrase 3", "Remove translation C"] { tab.click(step) }
  expect open_key(tab).heading == "The answer"
}

// p is in each phrase of the triangles, and q in each of the ring's. It takes a search some time to
// find that they can't trade meanings.
test "a key says that it contradicts the writer even before her choice is known to be a dead end" {
  rows = (two_triangles.lines().map(it => "{it} p") + one_ring.lines().map(it => "{it} q")).join(
    "\n"
  ) + "\nka".repeat(4)
  var draft = drafted(rows, rows)
  draft.choose_meaning("p", "q")

  tab = open_draft(draft)
  tab.click("Stop")
  expect open_key(tab).pieces.has("p p")
  expect tab.has_text(css(".alert"), "The answer key disagrees with your own pairs.")
}

test "however often the page shuffles, no translation is beside its own phrase" {
  tab = open_tab("/")
  open_example(tab, "Swahili")
  tab.click("Print")
  for _ in 0..10 {
    tab.click("Shuffle translations")
    expect tab.count(css(".alert")) == 0
  }

  // The key goes by the new order. Phrase 1 is "ninacheza".
  tab.click("Answer key")
  at = tab.texts(css(".sheet-lists i")).find("I am playing") else panic("it's on the sheet")
  expect key(tab).pairs[0] == "1–{Char(u8(65 + at))}"
}

test "a shuffle goes by the writer's pairs while the puzzle has no solution" {
  tab = open_tab("/")
  write(tab, "ka\nmu-ri", "cats\ndog")
  tab.click("Pair")
  pair(tab, "1. ka", "B. dog")
  pair(tab, "2. muri", "A. cats")
  for step in ["Write", "Shuffle translations", "Print"] { tab.click(step) }
  expect verdict(tab)[0] == "No solution"
  expect tab.texts(css(".sheet-lists i")) == ["cats", "dog"]
}

test "pasted hyphens divide a word, and the handout doesn't give those cuts away" {
  tab = open_tab("/")
  write(tab, "ka\u{2011}mi\nka\ntu\u{2013}mi", "my dog\na dog\nmy cat")
  expect verdict(tab)[0] == "Unambiguous"
  tab.click("Print")
  expect tab.texts(css(".sheet-lists b")) == ["kami", "ka", "tumi"]
  for step in ["Show the pieces", "Answer key"] { tab.click(step) }
  expect tab.texts(css(".sheet-lists b")) == ["ka-mi", "ka", "tu-mi"]
  expect key(tab).pieces == ["ka dog", "mi my", "tu cat"]
}

test "punctuation makes no piece, is kept through a cut, and is printed" {
  tab = open_tab("/")
  write(tab, "Ka-mi.\nKa!\nTu-mi?", "My dog.\nA dog!\nMy cat?")
  expect verdict(tab)[0] == "Unambiguous" and tab.texts(css(".cutter .mark")) == [".", "!", "?"]
  for text in ["Kami.", "Ka-mi."] {
    tab.click("Cut Kami after Ka")
    expect tab.value("Phrase 1") == text
  }

  tab.click("Pair")
  tab.click("2. Ka!")
  expect tab.texts(css(".phrases .mark")) == [".", "!", "?"]
  expect prompt(tab) == "Now pick the translation of Ka!"

  tab.click("Print")
  expect tab.texts(css(".sheet-lists b")) == ["Kami.", "Ka!", "Tumi?"]
  for step in ["Show the pieces", "Answer key"] { tab.click(step) }
  expect tab.texts(css(".sheet-lists b")) == ["Ka-mi.", "Ka!", "Tu-mi?"]
  expect key(tab).pieces == ["ka dog", "mi my", "tu cat"]
  expect not tab.has_text(css(".key"), "Word order")
}

test "phrases that differ only by punctuation read the same" {
  tab = open_tab("/")
  write(
    tab,
    "Ka-mi tu.\nka\n{each("Kami, tu?", "Kami tu !")}\ntu",
    "my dog runs\ndog\ncat runs\nruns",
  )
  expect verdict(tab)[0] == "Ambiguous on paper"
  expect verdict(tab)[1].contains("phrases 1 and 3 read the same")
}

// The translation that the key gives each phrase, and then each piece with its meaning.
fn key_in_words(tab: BrowserTab) -> List<Text> {
  shown = open_key(tab)
  translations = tab.texts(css(".sheet-lists i"))
  shown.pairs.map(it => translations[it[it.size - 1] - 'A']) + shown.pieces
}

test "shuffling an ambiguous puzzle keeps its key, with no translation beside its phrase" {
  set_time_limit(120s)
  tab = open_tab("/")
  if each(true, false) { write(tab, "ka mi\nka lo\nka", "big dog\nsmall dog\ndog") }
  first = key_in_words(tab)
  for turn in 0..=20 {
    if turn < 20 { tab.click("Shuffle translations") } else { tab.reload() }
    expect open_key(tab).heading == "A possible answer" and key_in_words(tab) == first
    expect tab.texts(css(".alert")) == [not_shown]
  }

  tab.click("Pair")
  expect tab.is_disabled("Clear pairs")
}
