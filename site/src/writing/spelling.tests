test "spaces and hyphens both divide a phrase, however many there are" {
  expect words(" na--mula-  - zan ") == [["na", "mula"], ["zan"]]
  expect undivided("Na-mula  zan") == "Namula zan"
  expect pieces(" - ").is_empty()
}

test "capitals and the way that an accent was typed don't make a different piece" {
  expect pieces("Ké-ta") == pieces("ke\u{301} TA")
  expect pieces("ké") != pieces("ke")
}

test "a cut can be made and taken away" {
  expect toggle_cut("namula zan", 0, 2) == "na-mula zan"
  expect toggle_cut("na-mula zan", 1, 1) == "na-mula z-an"
  expect toggle_cut("na-mula zan", 0, 2) == "namula zan"
  expect toggle_cut("e\u{301}ta", 0, 1) == "e\u{301}-ta"
}

test "a cut never changes what a solver sees" (phrase: Text, word: u8, letter: u8) {
  if words(phrase).is_empty() { return }
  expect undivided(toggle_cut(phrase, Int(word) % words(phrase).size, letter)) == undivided(phrase)
}

test "tags are guessed from a translation's words" {
  expect guess_tags("In the red boat!", []) == ["in", "red", "boat"]
  expect guess_tags("my boats", ["boat"]) == ["my", "boats"]
  expect guess_tags("my boats", ["boat", "plural"]) == ["my", "boat", "plural"]
  expect guess_tags("foxes", ["fox", "plural"]) == ["fox", "plural"]
}

type Mark = Int where 0 <= it <= 6

test "a phrase is its pieces, whichever hyphens are between them" (cuts: List<(Mark, Bool)>) {
  marks = ["-", "\u{2010}", "\u{2011}", "\u{2012}", "\u{2013}", "\u{2014}", "\u{2212}"]
  var phrase = "ka", expected: List<Text> = ["ka"]
  for at, (mark, has_piece) in cuts {
    phrase.add(marks[mark])
    if has_piece {
      phrase.add("p{at}")
      expected.push("p{at}")
    }
  }

  expect words(phrase) == [expected] and pieces(phrase) == expected
  expect undivided(phrase) == expected.join("")
  expect toggle_cut(phrase, 0, 1) == (["k", "a"] + expected[1..].list()).join("-")
}

test "the characters next to the hyphens in Unicode are letters like any other" {
  phrase = "ka{each("\u{200f}", "\u{2015}", "\u{2211}", "\u{2213}")}mi"
  expect words(phrase) == [[phrase]]
}

test "a run of marks at the end of a word is no part of a piece, and is printed" {
  mark = each(".", ",", ";", "?", "!", "?!", "...")
  phrase = "Ka-mi{mark} tu{mark}"
  expect pieces(phrase) == ["ka", "mi", "tu"] and undivided(phrase) == "Kami{mark} tu{mark}"
  expect toggle_cut(phrase, 0, 2) == "Kami{mark} tu{mark}"
  expect toggle_cut(phrase, 1, 1) == "Ka-mi{mark} t-u{mark}"
}

test "a mark by itself, or among stray hyphens, is kept and makes no piece" {
  expect words("... ka-. mi.-! tu ?") == [["ka"], ["mi"], ["tu"]] and pieces("?!").is_empty()
  expect toggle_cut("... ka-. mi.-! tu ?", 3, 1) == "... ka. mi.! t-u ?"
}

test "other signs, and marks inside a word, are letters like any other" {
  expect pieces("ka: !xo a.b c.-d tu'") == ["ka:", "!xo", "a.b", "c.", "d", "tu'"]
}

test "no cut loses a mark, or changes how a phrase reads" (keys: List<Mark>, word: u8, letter: u8) {
  phrase = keys.map(key => Text(["k", "a", "-", " ", ".", "!", ","][key])).join("")
  count = written_words(phrase).size
  if count == 0 { return }
  cut = toggle_cut(phrase, Int(word) % count, Int(letter) % 4)
  expect undivided(cut) == unicode.words(phrase.replace("-", "")).join(" ")
  expect words(cut).map(it => it.join("")) == words(phrase).map(it => it.join(""))
}
