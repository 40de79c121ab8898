// Ways to read the page back, which the page tests share.
import test_tabs { BrowserTab, css }

// The pairs that are drawn with one kind of thread, such as "2–I", read from the lines' own ends.
pub fn drawn(tab: BrowserTab, kind: Str) -> List<Text> {
  var pairs = List<Text>()
  for row in 0..26 {
    thread = css(".thread-{kind}[d^='M 0 {row * 100 + 50} ']")
    if tab.count(thread) == 0 { continue }
    end = tab.attribute(thread, "d")?.cut_last(' ').1?.to_int() else panic("a thread has no end")
    pairs.push("{row + 1}–{Char(u8(65 + end / 100))}")
  }

  pairs
}

// What's written under each piece of a phrase, which is counted from 1.
pub fn glosses(tab: BrowserTab, phrase: Int) -> List<Text> {
  tab.texts(css(".phrases li:nth-child({phrase}) .gloss"))
}

pub fn pair(tab: BrowserTab, first: Str, second: Str) {
  tab.click(first)
  tab.click(second)
}

pub fn open_example(tab: BrowserTab, title: Str) {
  tab.click("Puzzles")
  tab.click("Example: {title}")
}

// Presses an entry of the Puzzles menu, given its name and size.
pub fn open_saved(tab: BrowserTab, name: Str) {
  tab.click("Puzzles")
  tab.click(css(".saved > span", text: name))
}

// The verdict's heading and then its explanation.
pub fn verdict(tab: BrowserTab) -> List<Text> { tab.texts(css(".verdict h2, .verdict p")) }

// Goes to the Print stage, and leaves the key showing.
pub fn key_heading(tab: BrowserTab) -> Text {
  tab.click("Print")
  if not tab.is_checked("Answer key") { tab.click("Answer key") }
  tab.texts(css(".key h2")).join(" ")
}

// The address of the link that the page gives out.
pub fn copy_link(tab: BrowserTab) -> Text {
  tab.click("Copy link")
  "/#{tab.copied()?.cut('#').1 else panic("no link was copied")}"
}

pub fn prompt(tab: BrowserTab) -> Text { tab.texts(css(".prompt p")).join(" ") }

// Starts a new puzzle, and enters one phrase or translation for each line.
pub fn write(tab: BrowserTab, phrases: Str, translations: Str) {
  tab.click("New puzzle")
  tab.type("New phrase", phrases)
  tab.click("Add phrase")
  tab.type("New translation", translations)
  tab.click("Add translation")
}

pub fn give_role(tab: BrowserTab, letter: Str, tag: Str, role: Str) {
  tab.click("Role of {tag} in {letter}")
  tab.click(test_tabs.role(:menuitemradio, role))
}

// What each role's button says in a translation, which is counted from 1.
pub fn roles(tab: BrowserTab, row: Int) -> Text {
  tab.texts(css("li:nth-child({row}) .role-picker")).join(" ")
}

// The ticket's four sentences, before they're given roles.
pub fn write_sentences(
  tab: BrowserTab,
  last_phrase: Str = "Ka mi lo.",
  b: Str = "The dog sees the bird.",
) {
  write(
    tab,
    "Ka tu lo.\nTu ka lo.\nKa sa.\n{last_phrase}",
    "The cat sees the dog.\n{b}\nThe dog sees the cat.\nThe dog sleeps.",
  )
}

// Gives "verb" to one tag of each translation in turn.
pub fn give_verbs(tab: BrowserTab, verbs: Str) {
  for at, verb in verbs.words().list() { give_role(tab, "{Char(u8(65 + at))}", verb, "verb") }
}

// What each tag's chip says in a translation, which is counted from 1.
pub fn chips(tab: BrowserTab, row: Int) -> List<Text> {
  tab.texts(css("li:nth-child({row}) .tag-name"))
}

// Puts a tag back in its field to be corrected.
pub fn open_chip(tab: BrowserTab, row: Int, chip: Str) {
  tab.click(css("li:nth-child({row}) .tag-name", text: chip))
}
