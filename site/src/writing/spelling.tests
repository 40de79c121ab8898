test "spaces and hyphens both divide a phrase, however many there are" {
  expect words(" na--mula-  - zan ") == [["na", "mula"], ["zan"]]
  expect undivided("Na-mula  zan") == "Namula zan"
  expect pieces(" - ").is_empty()
}

test "capitals and the way that an accent was typed don't make a different piece" {
  expect pieces("Ké-ta") == pieces("ke\u{301} TA")
  expect pieces("ké") != pieces("ke")
}

test "a cut can be made and taken away" {
  expect toggle_cut("namula zan", 0, 2) == "na-mula zan"
  expect toggle_cut("na-mula zan", 1, 1) == "na-mula z-an"
  expect toggle_cut("na-mula zan", 0, 2) == "namula zan"
  expect toggle_cut("e\u{301}ta", 0, 1) == "e\u{301}-ta"
}

test "a cut never changes what a solver sees" (phrase: Text, word: u8, letter: u8) {
  if words(phrase).is_empty() { return }
  expect undivided(toggle_cut(phrase, Int(word) % words(phrase).size, letter)) == undivided(phrase)
}

test "tags are guessed from a translation's words" {
  expect guess_tags("In the red boat!", []) == ["in", "red", "boat"]
  expect guess_tags("my boats", ["boat"]) == ["my", "boats"]
  expect guess_tags("my boats", ["boat", "plural"]) == ["my", "boat", "plural"]
  expect guess_tags("foxes", ["fox", "plural"]) == ["fox", "plural"]
}
