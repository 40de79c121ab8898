// Ctrl+Z and Ctrl+Shift+Z, at the Write stage.
import random
import test_tabs { BrowserTab, css, open_tab }
import ../acting { enter, enter_tag, move_to_chromium, open_chip }
import ../reading { chips }

with test_tabs

// Tavuli, with "n" typed at the end of phrase 1.
fn after_typing() -> BrowserTab {
  tab = open_tab("/")

  // The simulated browser has no undo of its own to do harm with.
  move_to_chromium(tab)
  tab.click("Write")
  tab.press_in("Phrase 1", "end")
  tab.press("n")
  tab
}

const remove_bird = "#tagger-A [aria-label='Remove: bird']"

test "Ctrl+Z brings back a removed tag, and leaves the typing before it" {
  tab = after_typing()
  tab.click(css(remove_bird))
  tab.press("control+z")
  expect (chips(tab, "A"), tab.value("Phrase 1")) == (["your", "bird"], "na-mulan")
  tab.press("control+shift+z")
  expect chips(tab, "A") == ["your"]
  for _ in 0..2 { tab.press("control+z") }
  expect (chips(tab, "A"), tab.value("Phrase 1")) == (["your", "bird"], "na-mula")
  expect tab.is_enabled("Redo")
}

test "Ctrl+Z takes back a new phrase and then a tag, and nothing while a tag is half typed" {
  tab = after_typing()
  enter_tag(tab, "A", "red")
  enter(tab, "New phrase", "ka")
  expect tab.count(css(".cutter")) == 13
  tab.press("control+z")
  expect tab.count(css(".cutter")) == 12
  tab.press("control+z")
  expect (chips(tab, "A"), tab.value("Phrase 1")) == (["your", "bird"], "na-mulan")

  tab.type("Tags of A", "plu")
  tab.press("control+z")
  expect (chips(tab, "A"), tab.value("Phrase 1")) == (["your", "bird"], "na-mulan")
}

// The saved puzzles, and whether Undo and Redo can be pressed.
fn state(tab: BrowserTab) -> (Text?, Bool, Bool) {
  (tab.stored(:local, "shelf"), tab.is_enabled("Undo"), tab.is_enabled("Redo"))
}

fn expect_same_as_button(tab: BrowserTab, button: Str) {
  (keys, opposite) = if button == "Undo" {
    ("control+z", "Redo")
  } else {
    ("control+shift+z", "Undo")
  }

  (before, is_enabled) = (state(tab), tab.is_enabled(button))
  tab.press(keys)
  by_key = state(tab)
  if is_enabled { tab.click(opposite) }
  expect state(tab) == before
  if is_enabled { tab.click(button) }
  expect state(tab) == by_key
}

// One of each kind of place where the focus can be, with no text that's yet to be entered.
const places: List<Text> = [
  "Language",
  "Word order is free",
  "Phrase 2",
  "Remove phrase 2",
  "New phrase",
  "Translation B",
  "Tags of B",
  "Role of small in B",
  "Repeat small in B",
  "New translation",
  "Shuffle translations",
]

test "after any edits, and wherever the focus is, the undo keys do just what the buttons do" {
  set_time_limit(120s)
  var rng = random.new(each(0..2)), order = copy places
  rng.shuffle(edit order)
  tab = after_typing()
  for turn, place in order {
    match rng.below(4) {
      0 => tab.type(rng.choice(["Language", "Phrase 2", "Translation B"]) else "", "w{turn}")
      1 => enter(tab, rng.choice(["Tags of B", "New phrase", "New translation"]) else "", "w{turn}")
      2 => tab.click("Pieces may share a meaning")
      else => tab.click("Repeat your in A")
    }

    for button in ["Undo", if rng.chance(0.5) { "Undo" } else { "Redo" }] {
      tab.focus(place)
      expect_same_as_button(tab, button)
    }
  }
}

test "Ctrl+Z and Ctrl+Shift+Z work in an open menu" {
  tab = after_typing()
  tab.click(css(remove_bird))
  for button in ["Undo", "Redo"] {
    tab.click(each("Role of small in B", "Puzzles"))
    tab.press(if button == "Undo" { "control+z" } else { "control+shift+z" })
    tab.press("escape")
    expect chips(tab, "A").has("bird") == (button == "Undo") and tab.value("Phrase 1") == "na-mulan"
  }
}

const waiting_fields: List<Text> = ["New phrase", "New translation", "Its translation", "Tags of A"]

test "in text that's yet to be entered, the undo keys take back its typing and change nothing else" {
  set_time_limit(120s)
  field = waiting_fields[each(0..waiting_fields.size)]
  others = waiting_fields.filter(other => other != field)
  tab = after_typing()

  // Only a puzzle that has solutions gets a suggestion.
  tab.press("backspace")
  for waiting in waiting_fields[..3] { tab.type(waiting, "ab") }
  tab.type("Language", "Tavu")
  tab.press_in(field, "end")
  tab.press("c")
  (before, typed, texts) = (state(tab), tab.value(field), others.map(other => tab.value(other)))

  tab.press("control+z")
  expect "{tab.value(field)}c" == typed
  for keys in ["control+z", "control+z", "control+shift+z", "control+shift+z"] {
    if tab.value(field).is_empty() { break }
    tab.press(keys)
    expect tab.is_focused(field) and state(tab) == before
    expect others.map(other => tab.value(other)) == texts
  }
}

test "a correction is yet to be entered even when it's empty, and a comma that's put back ends no tag" {
  tab = after_typing()
  enter(tab, "New translation", "1,000")
  before = state(tab)
  open_chip(tab, "M", "1,000")
  for key in ["control+a", "delete", "control+z"] { tab.press(key) }
  expect (tab.value("Tags of M"), state(tab)) == ("1,000", before)
}

test "Ctrl+Z changes nothing behind a dialog" {
  tab = after_typing()
  before = state(tab)
  tab.click("How it works")
  for key in ["control+z", "escape"] { tab.press(key) }
  expect state(tab) == before
}
