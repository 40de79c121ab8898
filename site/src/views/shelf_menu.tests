import test_tabs { BrowserTab, css, open_tab, role, wait }
import ../acting { delete_puzzle, open_example, open_saved, open_shelf, pair, write }
import ../reading { drawn, verdict }
import ../writing/draft { Draft }
import ../writing/samples { drafted, frucht, long_refutation }

with test_tabs

// Each saved puzzle's name and size, and then its line.
fn entries(tab: BrowserTab) -> List<Text> { tab.texts(role(:menuitemradio)) }

// Opens the menu, and reads it after a moment.
fn look(tab: BrowserTab) -> List<Text> {
  tab.click("Puzzles")
  wait(1s)
  entries(tab)
}

fn ticked(tab: BrowserTab) -> List<Text> { tab.texts(css(".shelf-menu [aria-checked=true]")) }

fn ticked_after_look(tab: BrowserTab) -> List<Text> {
  _ = look(tab)
  open = ticked(tab)
  tab.press("escape")
  open
}

const tavuli = "Tavuli (12 phrases) Ambiguous, 2 solutions"
const swahili = "Swahili (10 phrases) Unambiguous"
const kesh = "Kesh (6 phrases) Ambiguous, 2 solutions"

test "each saved puzzle has its verdict, also after a reload, and a deletion leaves the others'" {
  tab = open_tab("/")
  for title in ["Swahili", "Kesh"] { open_example(tab, title) }
  expect look(tab) == [tavuli, swahili, kesh] and ticked(tab) == [kesh]
  tab.reload()
  expect look(tab) == [tavuli, swahili, kesh] and ticked(tab) == [kesh]

  // That's the entry's whole label, which is what a screen reader reads.
  tab.click(role(:menuitemradio, swahili))
  delete_puzzle(tab)
  expect look(tab) == [tavuli, kesh]
}

test "each puzzle that an older page saved has its verdict" {
  tab = open_shelf([Example.tavuli.draft(), Example.swahili.draft(), Example.kesh.draft()])
  expect look(tab) == [tavuli, swahili, kesh] and ticked(tab) == [kesh]
}

test "the line follows an edit and its Undo, and looking leaves Redo as it was" {
  tab = open_tab("/")
  tab.click("Add this phrase")
  expect look(tab) == ["Tavuli (13 phrases) Unambiguous"]
  tab.press("escape")
  tab.click("Undo")
  expect look(tab) == [tavuli]
  tab.press("escape")
  tab.click("Redo")
  expect look(tab) == ["Tavuli (13 phrases) Unambiguous"]
}

test "a puzzle with no solution says so, and a blank one isn't ready" {
  tab = open_tab("/")
  open_example(tab, "Swahili")
  for step in ["Write", css("li:nth-child(2) [aria-label='Remove: i']"), "New puzzle"] {
    tab.click(step)
  }

  if each(false, true) { tab.reload() }
  expect look(tab)
    == [tavuli, "Swahili (10 phrases) No solution", "Untitled (0 phrases) Not ready to check"]
}

test "a puzzle whose translations read the same is ambiguous on paper" {
  tab = open_tab("/")
  write(tab, "ka\nka mi", "dog\nbig dog")
  tab.type("Translation B", "dog")
  tab.click("Tags are right")
  open_example(tab, "Hanu")
  if each(false, true) { tab.reload() }
  expect look(tab)
    == [tavuli, "Untitled (2 phrases) Ambiguous on paper", "Hanu (12 phrases) Unambiguous"]
}

test "two puzzles with one name each have their own verdict" {
  tab = open_tab("/")
  open_example(tab, "Hanu")
  for step in ["Write", "Word order is free"] { tab.click(step) }
  open_example(tab, "Hanu")
  if each(false, true) { tab.reload() }
  (free, fixed) = ("Hanu (12 phrases) Ambiguous, 2 solutions", "Hanu (12 phrases) Unambiguous")
  expect look(tab) == [tavuli, free, fixed] and ticked(tab) == [fixed]
}

test "on a phone, each line is below its name and within the screen, however long the name is" {
  var long = Example.kesh.draft()
  long.title = "Kesh".repeat(20)
  tab = open_shelf([long, Example.tavuli.draft()])
  tab.resize(320, 640)
  expect look(tab) == ["{long.title} (6 phrases) Ambiguous, 2 solutions", tavuli]
  names = tab.bounding_boxes(css(".saved > span"))
  for at, line in tab.bounding_boxes(css(".verdict-line")) {
    expect line.y >= names[at].y + names[at].height - 1.0
    for box in [line, names[at]] { expect box.x >= 0.0 and box.x + box.width <= 320.0 }
  }

  expect not tab.overflows_horizontally(css("html"))
}

// What's drawn for a verdict: its tone, and then its icon's strokes.
fn dress(tab: BrowserTab, place: Str) -> (List<Text>, Text?) {
  tones = ["waiting", "good", "rival", "bad"]
  (
    tones.filter(tone => tab.count(css("{place}.verdict-{tone}")) == 1).map(tone => Text(tone)),
    tab.attribute(css("{place} svg path:first-of-type"), "d"),
  )
}

test "a line has the words, icon and color that its puzzle's heading has once it's opened" {
  drafts = [
    Draft(),
    drafted("ka", "dog"),
    drafted("ka\nmu", "dog"),
    drafted("ka\nka-ri\nkar\nkar-i\nka ka", "dog\nmy dog\ncat\nbig cat\ndog dog"),
    Example.babel.draft(),
  ]
  tab = open_shelf([drafts[each(0..5)], Example.kesh.draft()])
  _ = look(tab)
  line = "[role=menuitemradio][aria-checked=false] .verdict-line"
  (words, dressed) = (tab.texts(css(line)), dress(tab, line))
  tab.click(css(line))
  wait(5s)
  expect words == [verdict(tab)[0]] and dressed == dress(tab, ".verdict")
  expect dressed.0.size == 1 and dressed.1 is not none
}

test "the open puzzle's line follows Stop, and looking doesn't start its search again" {
  tab = open_tab("/")
  open_example(tab, "Babel")
  tab.click("Puzzles")
  expect ticked(tab) == ["Babel (8 phrases) Searching…"]
  tab.press("escape")
  tab.click("Stop")
  stopped = verdict(tab)
  expect look(tab) == [tavuli, "Babel (8 phrases) Search interrupted"] and verdict(tab) == stopped
}

test "a search that's stopped after its one solution is interrupted in the menu, until it finishes" {
  tab = open_tab("/")
  write(tab, frucht("p"), frucht("m"))
  tab.click("Stop")
  expect verdict(tab)[1].starts_with("You stopped it after 1 solution")
  expect ticked_after_look(tab) == ["Untitled (18 phrases) Search interrupted"]
  tab.click("Keep searching")
  wait(5s)
  expect ticked_after_look(tab) == ["Untitled (18 phrases) Unambiguous"]
}

test "a long search rests while the menu is closed, goes on from there, and pauses at its limit" {
  set_time_limit(120s)
  (phrases, translations) = long_refutation()
  tab = open_shelf([drafted(phrases, translations), Example.swahili.draft(), Example.kesh.draft()])
  expect look(tab) == ["Untitled (15 phrases) Searching…", swahili, kesh]
  tab.press("escape")
  wait(1m)

  // The search needs over five of these looks.
  expect look(tab)[0] == "Untitled (15 phrases) Searching…"
  for _ in 0..5 {
    tab.press("escape")
    _ = look(tab)
  }

  expect entries(tab) == ["Untitled (15 phrases) Search interrupted", swahili, kesh]
}

test "a verdict that she searched further for stays when she opens another puzzle" {
  set_time_limit(120s)
  (phrases, translations) = long_refutation()
  tab = open_shelf([drafted(phrases, translations)])
  wait(1m)
  tab.click("Keep searching")
  wait(1m)
  open_example(tab, "Kesh")
  expect look(tab) == ["Untitled (15 phrases) No solution", kesh]
}

test "an open menu follows another tab's edit, and never shows the verdict from before it" {
  (first, second) = (open_tab("/"), open_tab("/"))
  open_example(first, "Kesh")
  expect look(first) == [tavuli, kesh]
  always(
    () => not entries(first).has("Tavuli (13 phrases) Ambiguous, 2 solutions"),
    () => {
      second.click("Add this phrase")
      wait(1s)
    },
  )

  expect entries(first) == ["Tavuli (13 phrases) Unambiguous", kesh]
  expect look(second) == entries(first)
}

test "a puzzle can be changed or deleted in another tab in the middle of its search" {
  first = open_shelf([Example.kesh.draft(), Example.babel.draft()])
  second = open_tab("/")
  open_saved(first, "Kesh (6 phrases)")
  first.click("Puzzles")
  wait(Duration.from_ms(each(0, 15, 45)))
  expect entries(first) == [kesh, "Babel (8 phrases) Searching…"]
  if each(false, true) {
    delete_puzzle(second)
    wait(1s)
    expect entries(first) == [kesh]
  } else {
    second.click("Write")
    second.type("Phrase 1", "a-sh")
    wait(1s)
    expect entries(first) == [kesh, "Babel (8 phrases) No solution"]
  }
}

fn all_stored(tab: BrowserTab) -> List<(Text, Text?)> {
  tab.stored_keys(:local).map(key => (key, tab.stored(:local, key)))
    + tab.stored_keys(:session).map(key => (key, tab.stored(:session, key)))
}

test "looking at the menu changes nothing that's stored or shown, nor what Undo and Redo do" {
  tab = open_shelf([Example.babel.draft(), Example.swahili.draft(), Example.tavuli.draft()])
  open_example(tab, "Kesh")
  for step in ["Add this phrase", "Undo"] { tab.click(step) }
  (stored, screen) = (all_stored(tab), tab.screen())
  expect look(tab) == ["Babel (8 phrases) Search interrupted", swahili, tavuli, kesh]
  tab.press("escape")
  expect all_stored(tab) == stored and tab.screen() == screen

  tab.click("Redo")
  expect ticked_after_look(tab) == ["Kesh (7 phrases) Unambiguous"] and tab.is_disabled("Redo")
  for _ in 0..2 { tab.click("Undo") }
  expect ticked_after_look(tab) == [tavuli] and tab.is_disabled("Undo")
}

test "deleting the only puzzle leaves a blank one, and it can be brought back" {
  tab = open_tab("/")
  pair(tab, "1. namula", "H. my boat")
  delete_puzzle(tab)
  expect verdict(tab)[0] == "Not ready to check"
  tab.click("Bring it back")
  expect drawn(tab, "paired") == ["1–H"]
}

test "deleting a puzzle leaves the others" {
  tab = open_tab("/")
  for title in ["Kesh", "Orrem", "Kesh"] { open_example(tab, title) }
  delete_puzzle(tab)
  tab.click("Puzzles")
  expect tab.texts(css(".saved > span")) == ["Tavuli (12 phrases)", "Orrem (9 phrases)"]
}
