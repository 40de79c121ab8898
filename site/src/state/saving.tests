// What's kept in the browser's storage, and what the page does when that's full or damaged.
import json
import test_tabs { css, open_tab, role, wait }
import ../acting { open_example, pair }
import ../reading { drawn, verdict }
import ../writing/samples { drafted }
import ../writing/shelf { Shelf }

with test_tabs

test "pairs outlast a reload, and a visit to another puzzle" {
  tab = open_tab("/")
  pair(tab, "1. namula", "H. my boat")
  open_example(tab, "Kesh")
  tab.reload()
  expect tab.is_visible("1. hama") and drawn(tab, "paired").is_empty()

  open_example(tab, "Kesh")
  tab.click("Puzzles")
  expect tab.texts(css(".saved > span")) == ["Tavuli (12 phrases)", "Kesh (6 phrases)"]
  tab.click(css(".saved > span", text: "Tavuli (12 phrases)"))
  expect drawn(tab, "paired") == ["1–H"]
}

test "the page goes on working when the browser can't save" {
  tab = open_tab("/")
  tab.set_storage_full(true)
  pair(tab, "1. namula", "H. my boat")
  pair(tab, "7. natoko", "E. my house")
  expect drawn(tab, "paired") == ["1–H", "7–E"]
}

test "rows can be typed and added when the browser can't save" {
  tab = open_tab("/")
  tab.set_storage_full(true)
  tab.click("Write")
  tab.type("New phrase", "ka")
  tab.type("New translation", "dog")
  tab.click("Add phrase")
  expect tab.value("Phrase 13") == "ka" and tab.value("New phrase") == ""
  expect tab.value("New translation") == "dog"
}

test "a saved puzzle's blank tag isn't a tag, and a new row doesn't inherit a stray pair" {
  var draft = drafted("ka", "")
  draft.pair(1, draft.add_translation("dog", [" "]) else panic("there's room"))
  tab = open_tab("/")
  tab.store(:local, "shelf", json.encode(Shelf(draft)))
  tab.reload()
  expect verdict(tab) == ["Not ready to check", "Translation A has no tags yet."]

  tab.click("Write")
  tab.type("New phrase", "mu")
  for step in ["Add phrase", "Pair"] { tab.click(step) }
  expect tab.is_visible("2. mu") and drawn(tab, "paired").is_empty()
}

test "a shelf that can't be read gives way to the example" {
  tab = open_tab("/")
  tab.store(:local, "shelf", `{"drafts":[],"open_at":0}`)
  tab.reload()
  expect tab.count(css(".phrases li")) == 12
}

const unreadable = "Your saved puzzles couldn't be read, so this is an example."

test "the writer is told when her puzzles can't be read, and their text is kept" {
  tab = open_tab("/")
  open_example(tab, "Kesh")
  tab.reload()
  expect not tab.has_text(css("body"), unreadable)

  damaged = (tab.stored(:local, "shelf") else "").replace(`"open_at":1`, `"open_at":2`)
  tab.store(:local, "shelf", damaged)
  tab.reload()
  wait(1m)
  expect tab.has_text(css("body"), unreadable)
  pair(tab, "1. namula", "H. my boat")
  expect tab.stored(:local, "shelf.unread") == damaged
}

test "wherever the saved text is damaged, her puzzle is still listed or she's told" {
  set_time_limit(120s)
  var shelf = Shelf(drafted("ka\nmu", "dog\ncat"))
  expect shelf.apply(shelf.opening(drafted("ri", "hen"), 0, 1))
  text = json.encode(shelf)
  at = text.size * each(0..12) / 12
  tab = open_tab("/")
  tab.store(:local, "shelf", "{text[..at].utf8_lossy()}7{text[at + 1..].utf8_lossy()}")
  if each(false, true) { tab.reload() }
  tab.click("Puzzles")
  is_listed = tab.count(role(:menuitemradio)) == 2
  expect tab.has_text(css("body"), unreadable) == not is_listed
}
