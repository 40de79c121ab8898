// Things that a writer does on the page, which the page tests share.
import test_tabs { BrowserTab, css, open_blank_tab, open_tab }
import ./reading { Key, key }
import ./writing/draft { Draft }
import ./writing/link
import ./writing/samples { older_shelf }

// The rest of the test runs in Chromium, since the simulated browser can't answer a question about
// layout.
pub fn move_to_chromium(tab: BrowserTab) { expect not tab.overflows_horizontally(css("html")) }

pub fn link_to(draft: Draft) -> Text { "/#{link.to_fragment(draft)}" }

// Opens it by its link, in a new tab.
pub fn open_draft(draft: Draft) -> BrowserTab { open_tab(link_to(draft)) }

// A new tab in a browser where an older page saved these puzzles. The last of them is open.
pub fn open_shelf(drafts: [Draft]) -> BrowserTab {
  tab = open_blank_tab()
  tab.store(:local, "shelf", older_shelf(drafts))
  tab.visit("/")
  tab
}

// The address of the link that the page gives out.
pub fn copy_link(tab: BrowserTab) -> Text {
  tab.click("Copy link")
  "/#{tab.copied()?.cut('#').1 else panic("no link was copied")}"
}

pub fn open_example(tab: BrowserTab, title: Str) {
  tab.click("Puzzles")
  tab.click("Example: {title}")
}

// Presses an entry of the Puzzles menu, given its name and size.
pub fn open_saved(tab: BrowserTab, name: Str) {
  tab.click("Puzzles")
  tab.click(css(".saved > span", text: name))
}

pub fn delete_puzzle(tab: BrowserTab) {
  tab.click("Puzzles")
  tab.click("Delete this puzzle")
}

// Starts a new puzzle, and enters one phrase or translation for each line.
pub fn write(tab: BrowserTab, phrases: Str, translations: Str) {
  tab.click("New puzzle")
  tab.type("New phrase", phrases)
  tab.click("Add phrase")
  tab.type("New translation", translations)
  tab.click("Add translation")
}

// Four sentences with no roles yet, of which A and C have the same tags.
pub fn write_sentences(
  tab: BrowserTab,
  last_phrase: Str = "Ka mi lo.",
  b: Str = "The dog sees the bird.",
) {
  write(
    tab,
    "Ka tu lo.\nTu ka lo.\nKa sa.\n{last_phrase}",
    "The cat sees the dog.\n{b}\nThe dog sees the cat.\nThe dog sleeps.",
  )
}

// Types in a field, and presses Enter.
pub fn enter(tab: BrowserTab, field: Str, text: Str) {
  tab.type(field, text)
  tab.press("enter")
}

pub fn enter_tag(tab: BrowserTab, letter: Str, tag: Str) { enter(tab, "Tags of {letter}", tag) }

// Puts a tag back in its field to be corrected.
pub fn open_chip(tab: BrowserTab, letter: Str, chip: Str) {
  tab.click(css("#tagger-{letter} .tag-name", text: chip))
}

pub fn correct_tag(tab: BrowserTab, letter: Str, chip: Str, tag: Str) {
  open_chip(tab, letter, chip)
  enter_tag(tab, letter, tag)
}

pub fn give_role(tab: BrowserTab, letter: Str, tag: Str, role: Str) {
  tab.click("Role of {tag} in {letter}")
  tab.click(test_tabs.role(:menuitemradio, role))
}

// Gives "verb" to one tag of each translation in turn.
pub fn give_verbs(tab: BrowserTab, verbs: Str) {
  for at, verb in verbs.words().list() { give_role(tab, "{Char(u8(65 + at))}", verb, "verb") }
}

pub fn pair(tab: BrowserTab, first: Str, second: Str) {
  tab.click(first)
  tab.click(second)
}

// Goes to the Print stage, and reads the answer key, which it leaves showing.
pub fn open_key(tab: BrowserTab) -> Key {
  tab.click("Print")
  if not tab.is_checked("Answer key") { tab.click("Answer key") }
  key(tab)
}
