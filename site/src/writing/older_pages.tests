import codec
import test_tabs { css, open_blank_tab }
import ../acting { open_draft, open_shelf }
import ../reading { drawn, verdict }
import ./link
import ./samples { drafted }

with test_tabs

test "puzzles that an older page saved open with their rows, tags and pairs, and need no checking" {
  older = `{"title":"Old","allows_synonyms":false,"phrases":[{"id":0,"text":"ka-mi"},{"id":3,"text":"ka"}],"translations":[{"id":0,"text":"a cat","tags":["dog"]},{"id":1,"text":"my cat","tags":["my","dog"]}],"pairs":[{"phrase":3,"translation":0}],"glosses":[]}`
  tab = open_blank_tab()
  if each(true, false) {
    tab.store(:local, "shelf", `{"drafts":[{"title":"Tavuli"},` + older + `],"open_at":1}`)
    tab.visit("/")
  } else {
    tab.visit("/#puzzle-{codec.base64_url(older)}")
  }

  expect verdict(tab)[0] == "Unambiguous" and drawn(tab, "paired") == ["2–A"]
  expect tab.texts(css(".translations .tag")) == ["dog", "my", "dog"]
  tab.click("Write")
  expect tab.texts(css(".stage-bar h2")) == ["Old"] and tab.value("Phrase 1") == "ka-mi"
  tab.click("Puzzles")
  expect tab.texts(css(".saved > span")).map(it => Text(it.cut(' ').0)) == ["Tavuli", "Old"]
}

test "a meaning that an older page chose for a piece and its mark goes to the piece" {
  var draft = Draft()
  _ = draft.add_phrase("Lo. ka! ka tu.-mi tu.")
  for piece in ["lo.", "ka!", "ka", "tu."] { draft.choose_meaning(piece, "for {piece}") }
  opened = link.from_fragment(link.to_fragment(draft)) else panic("it opens")
  expect opened.chosen_meanings.map(choice => "{choice.piece} {choice.meaning}")
    == ["lo for lo.", "ka! for ka!", "ka for ka", "tu. for tu."]
}

test "an older puzzle that its pasted hyphens put past the limits opens, and can't grow" {
  long = "ka\u{2011}".repeat(25)
  draft = drafted("{long}\n{long}", "dog\ncat")
  tab = if each(true, false) { open_draft(draft) } else { open_shelf([draft]) }
  tab.click("Write")
  expect tab.value("Phrase 1") == long and tab.value("Translation B") == "cat"
  tab.type("Phrase 1", "mu")
  expect tab.count(css(".toast")) == 0

  tab.click("Cut {"ka".repeat(25)} after k")
  expect tab.has_text(css(".toast"), "That would be too much.")
  tab.reload()
  tab.click("Write")
  expect tab.value("Phrase 1") == "mu" and tab.value("Phrase 2") == long
}
