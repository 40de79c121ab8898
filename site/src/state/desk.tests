import test_tabs { BrowserTab, css, open_tab, wait }
import ../reading { open_example }
import ../writing/examples { Example }
import ../writing/link

with test_tabs

fn open_link(draft: Draft) -> BrowserTab { open_tab("/#{link.to_fragment(draft)}") }

fn title(tab: BrowserTab) -> Text { tab.texts(css(".stage-bar h2")).join(" ") }

// The open puzzle's title and its first phrase. It leaves the tab at the Write stage.
fn shown(tab: BrowserTab) -> Text {
  tab.click("Write")
  "{title(tab)}: {tab.value("Phrase 1")}"
}

fn respell(tab: BrowserTab, text: Str) {
  tab.click("Write")
  tab.type("Phrase 1", text)
}

fn delete_puzzle(tab: BrowserTab) {
  for step in ["Puzzles", "Delete this puzzle"] { tab.click(step) }
}

fn says_deleted(tab: BrowserTab) -> Bool { tab.has_text(css("body"), "deleted in another tab") }

test "each tab keeps its own puzzle and its own Undo" {
  first = open_tab("/")
  open_example(first, "Swahili")
  respell(first, "ni-na-imba")
  second = open_link(Example.kesh.draft())
  respell(second, "homa")
  expect shown(first) == "Swahili: ni-na-imba"
  first.click("Undo")
  expect shown(first) == "Swahili: ni-na-cheza"

  for tab in [first, second] { tab.reload() }
  expect shown(first) == "Swahili: ni-na-cheza" and shown(second) == "Kesh: homa"
}

test "two tabs on one puzzle share its edits, and one says so when the other deletes it" {
  first = open_tab("/")
  open_example(first, "Kesh")
  second = open_tab("/")
  respell(first, "homa")
  expect shown(second) == "Kesh: homa"

  delete_puzzle(second)
  wait(1m)
  expect says_deleted(first) and not says_deleted(second)
  expect shown(first) == "Tavuli: na-mula" and first.is_disabled("Undo")
}

test "lines that she hasn't added aren't erased by writing another puzzle in another tab" {
  first = open_tab("/")
  first.click("Write")
  first.type("New phrase", "ka")
  second = open_link(Example.kesh.draft())
  second.click("Write")
  second.type("New phrase", "mu")
  second.click("Add phrase")
  expect first.value("New phrase") == "ka"
}
