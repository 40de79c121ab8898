// Ways to read the page back, which the page tests share. None of them changes it.
import test_tabs { BrowserTab, css }

// The pairs that are drawn with one kind of thread, such as "2–I", read from the lines' own ends.
pub fn drawn(tab: BrowserTab, kind: Str) -> List<Text> {
  var pairs = List<Text>()
  for row in 0..26 {
    thread = css(".thread-{kind}[d^='M 0 {row * 100 + 50} ']")
    if tab.count(thread) == 0 { continue }
    end = tab.attribute(thread, "d")?.cut_last(' ').1?.to_int() else panic("a thread has no end")
    pairs.push("{row + 1}–{Char(u8(65 + end / 100))}")
  }

  pairs
}

// What's written under each piece of a phrase, which is counted from 1.
pub fn glosses(tab: BrowserTab, phrase: Int) -> List<Text> {
  tab.texts(css(".phrases li:nth-child({phrase}) .gloss"))
}

// The verdict's heading and then its explanation.
pub fn verdict(tab: BrowserTab) -> List<Text> { tab.texts(css(".verdict h2, .verdict p")) }

pub fn prompt(tab: BrowserTab) -> Text { tab.texts(css(".prompt p")).join(" ") }

// What each tag's chip says in a translation.
pub fn chips(tab: BrowserTab, letter: Str) -> List<Text> {
  tab.texts(css("#tagger-{letter} .tag-name"))
}

// What each role's button says in a translation.
pub fn roles(tab: BrowserTab, letter: Str) -> Text {
  tab.texts(css("#tagger-{letter} .role-picker")).join(" ")
}

// A pair is as in "1–C", and a piece comes with its meaning, as in "ka dog".
pub data Key { heading: Text, pairs: List<Text>, pieces: List<Text>, order: Text? }

// The answer key has to be showing.
pub fn key(tab: BrowserTab) -> Key {
  Key {
    heading: tab.texts(css(".key h2")).join(" "),
    pairs: tab.texts(css(".key-pairs li")),
    pieces: tab.texts(css(".key-pieces li")),
    order: tab.texts(css(".key-order")).first(),
  }
}
