import test_tabs { BrowserTab, css, in_row, open_blank_tab, open_tab, role, wait }
import ../reading { open_example, open_saved, verdict, write }
import ../writing/samples { older_shelf }
import ../writing/draft { Draft }

with test_tabs

// Each saved puzzle's name and size, and then its line.
fn entries(tab: BrowserTab) -> List<Text> { tab.texts(role(:menuitemradio)) }

// Opens the menu, and reads it after a moment.
fn look(tab: BrowserTab) -> List<Text> {
  tab.click("Puzzles")
  wait(1s)
  entries(tab)
}

fn ticked(tab: BrowserTab) -> List<Text> { tab.texts(css(".shelf-menu [aria-checked=true]")) }

// The last of the puzzles is open.
fn open_shelf(drafts: [Draft]) -> BrowserTab {
  tab = open_blank_tab()
  tab.store(:local, "shelf", older_shelf(drafts))
  tab.visit("/")
  tab
}

const tavuli = "Tavuli (12 phrases) Ambiguous, 2 solutions"
const swahili = "Swahili (10 phrases) Unambiguous"
const kesh = "Kesh (6 phrases) Ambiguous, 2 solutions"

test "each saved puzzle has its verdict, also after a reload, and a deletion leaves the others'" {
  tab = open_tab("/")
  for title in ["Swahili", "Kesh"] { open_example(tab, title) }
  expect look(tab) == [tavuli, swahili, kesh] and ticked(tab) == [kesh]
  tab.reload()
  expect look(tab) == [tavuli, swahili, kesh] and ticked(tab) == [kesh]

  // That's the entry's whole label, which is what a screen reader reads.
  tab.click(role(:menuitemradio, swahili))
  for step in ["Puzzles", "Delete this puzzle"] { tab.click(step) }
  expect look(tab) == [tavuli, kesh]
}

test "so do puzzles that an older page saved" {
  tab = open_shelf([Example.tavuli.draft(), Example.swahili.draft(), Example.kesh.draft()])
  expect look(tab) == [tavuli, swahili, kesh] and ticked(tab) == [kesh]
}

test "the line follows an edit and its Undo, and looking leaves Redo as it was" {
  tab = open_tab("/")
  tab.click("Add this phrase")
  expect look(tab) == ["Tavuli (13 phrases) Unambiguous"]
  tab.press("escape")
  tab.click("Undo")
  expect look(tab) == [tavuli]
  tab.press("escape")
  tab.click("Redo")
  expect look(tab) == ["Tavuli (13 phrases) Unambiguous"]
}

test "a puzzle with no solution says so, and a blank one isn't ready" {
  tab = open_tab("/")
  open_example(tab, "Swahili")
  for step in ["Write", css("li:nth-child(2) [aria-label='Remove: i']"), "New puzzle"] {
    tab.click(step)
  }

  if each(false, true) { tab.reload() }
  expect look(tab)
    == [tavuli, "Swahili (10 phrases) No solution", "Untitled (0 phrases) Not ready to check"]
}

test "a puzzle whose translations read the same is ambiguous on paper" {
  tab = open_tab("/")
  write(tab, "ka\nka mi", "dog\nbig dog")
  tab.type("Translation B", "dog")
  tab.click("Tags are right")
  open_example(tab, "Hanu")
  if each(false, true) { tab.reload() }
  expect look(tab)
    == [tavuli, "Untitled (2 phrases) Ambiguous on paper", "Hanu (12 phrases) Unambiguous"]
}

test "two puzzles with one name each have their own verdict" {
  tab = open_tab("/")
  open_example(tab, "Hanu")
  for step in ["Write", "Word order is free"] { tab.click(step) }
  open_example(tab, "Hanu")
  if each(false, true) { tab.reload() }
  (free, fixed) = ("Hanu (12 phrases) Ambiguous, 2 solutions", "Hanu (12 phrases) Unambiguous")
  expect look(tab) == [tavuli, free, fixed] and ticked(tab) == [fixed]
}

test "on a phone, each line is below its name and within the screen, however long the name is" {
  var long = Example.kesh.draft()
  long.title = "Kesh".repeat(20)
  tab = open_shelf([long, Example.tavuli.draft()])
  tab.resize(320, 640)
  expect look(tab) == ["{long.title} (6 phrases) Ambiguous, 2 solutions", tavuli]
  names = tab.bounding_boxes(css(".saved > span"))
  for at, line in tab.bounding_boxes(css(".verdict-line")) {
    expect line.y >= names[at].y + names[at].height - 1.0
    for box in [line, names[at]] { expect box.x >= 0.0 and box.x + box.width <= 320.0 }
  }

  expect not tab.overflows_horizontally(css("html"))
}
