import test_tabs { open_tab }
import ../reading { verdict }

with test_tabs

test "adding a suggestion can be undone and redone, by button or by key" {
  tab = open_tab("/")
  expect tab.is_disabled("Undo")
  tab.click("Add this phrase")
  tab.click("Undo")
  expect verdict(tab)[0] == "Ambiguous" and tab.is_disabled("Undo")
  tab.press("control+shift+z")
  expect verdict(tab)[0] == "Unambiguous" and tab.is_disabled("Redo")
  tab.press("control+z")
  expect verdict(tab)[0] == "Ambiguous"
}

test "a new puzzle has nothing to print, and leads back to the Write stage" {
  tab = open_tab("/")
  for step in ["New puzzle", "Print"] { tab.click(step) }
  hint = "Type a phrase and press Enter, or paste several lines at once."
  expect tab.is_visible("This puzzle has no phrases yet.") and not tab.is_visible(hint)
  tab.click("Write some")
  expect tab.is_visible(hint)
}
