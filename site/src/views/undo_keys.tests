// Ctrl+Z and Ctrl+Shift+Z, at the Write stage.
import test_tabs { BrowserTab, css, open_tab }
import ../reading { chips }

with test_tabs

// Tavuli, with "n" typed at the end of phrase 1.
fn after_typing(browser: Str = "tab") -> BrowserTab {
  tab = open_tab("/", browser: browser)

  // This moves the test to Chromium. The simulated browser has no undo of its own to do harm with.
  _ = tab.bounding_box("Write")
  tab.click("Write")
  tab.press_in("Phrase 1", "end")
  tab.press("n")
  tab
}

fn enter(tab: BrowserTab, field: Str, text: Str) {
  tab.type(field, text)
  tab.press("enter")
}

const remove_bird = "#tagger-A [aria-label='Remove: bird']"

test "Ctrl+Z brings back a removed tag, and leaves the typing before it" {
  tab = after_typing()
  tab.click(css(remove_bird))
  tab.press("control+z")
  expect (chips(tab, 1), tab.value("Phrase 1")) == (["your", "bird"], "na-mulan")
  tab.press("control+shift+z")
  expect chips(tab, 1) == ["your"]
  for _ in 0..2 { tab.press("control+z") }
  expect (chips(tab, 1), tab.value("Phrase 1")) == (["your", "bird"], "na-mula")
  expect tab.is_enabled("Redo")
}

test "Ctrl+Z takes back a new phrase and then a tag, and nothing while a tag is half typed" {
  tab = after_typing()
  enter(tab, "Tags of A", "red")
  enter(tab, "New phrase", "ka")
  expect tab.count(css(".cutter")) == 13
  tab.press("control+z")
  expect tab.count(css(".cutter")) == 12
  tab.press("control+z")
  expect (chips(tab, 1), tab.value("Phrase 1")) == (["your", "bird"], "na-mulan")

  tab.type("Tags of A", "plu")
  tab.press("control+z")
  expect (chips(tab, 1), tab.value("Phrase 1")) == (["your", "bird"], "na-mulan")
}
