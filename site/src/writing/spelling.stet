// A phrase is typed with spaces between its words and hyphens between their pieces, as in
// "na-mula zan".
import unicode

// What a word processor may put in place of the keyboard's hyphen.
const pasted_hyphens: List<Text> = [
  "\u{2010}",
  "\u{2011}",
  "\u{2012}",
  "\u{2013}",
  "\u{2014}",
  "\u{2212}",
]

pub fn replace_pasted_hyphens(phrase: Str, by: Str) -> Text {
  var replaced = Text(phrase)
  for hyphen in pasted_hyphens { replaced = replaced.replace(hyphen, by) }
  replaced
}

const marks_and_hyphen = ascii_set(".,;?!-")

// `mark` is the punctuation at its end. A mark that stands by itself is a word with no pieces.
pub data Word { pieces: List<Text>, mark: Text = "" }

pub fn written_words(phrase: Str) -> List<Word> {
  typed = replace_pasted_hyphens(phrase, "-")
  unicode.words(typed)
    .map(word => read_word(word))
    .filter(word => not word.pieces.is_empty() or not word.mark.is_empty())
}

// A stray hyphen among the marks divides nothing, so they're still at the word's end.
fn read_word(word: Str) -> Word {
  stem = word.trim_end_chars(marks_and_hyphen)
  Word {
    pieces: stem.split('-').list().filter_map(piece => unless_empty(piece)),
    mark: word.trim_prefix(stem).replace("-", ""),
  }
}

// Each word's pieces, as they're spelled.
pub fn words(phrase: Str) -> List<List<Text>> {
  written_words(phrase).map(word => word.pieces).filter(word => not word.is_empty())
}

fn unless_empty(piece: Str) -> Text? {
  if piece.is_empty() { none } else { Text(piece) }
}

// The names of a phrase's pieces, in order.
pub fn pieces(phrase: Str) -> List<Text> { words(phrase).flatten().map(piece => name(piece)) }

// How a piece or a tag is shown when it's by itself.
pub fn name(spelling: Str) -> Text { unicode.nfc(unicode.lower(unicode.trim(spelling))) }

// Two pieces, or two tags, are the same if their keys are, which is when they differ only by
// capitals or by how an accent was typed. Names won't do, since Σ has two small forms.
pub fn key(spelling: Str) -> Text { unicode.fold_simple(name(spelling)) }

// Two lines read the same if they differ only by capitals or extra spaces.
pub fn reading(line: Str) -> Text { key(unicode.words(line).join(" ")) }

// Two printed phrases also read the same if they differ only by punctuation.
pub fn phrase_reading(printed: Str) -> Text { reading(words(printed).flatten().join(" ")) }

pub fn divided(words: [Word]) -> Text { written_out(words, "-") }

// The phrase as a solver sees it.
pub fn undivided(phrase: Str) -> Text { written_out(written_words(phrase), "") }

fn written_out(words: [Word], cut: Str) -> Text {
  words.map(word => word.pieces.join(cut) + word.mark).join(" ")
}

pub fn closing_mark(line: Str) -> Text { written_words(line).last()?.mark else "" }

// A piece such as the "k." of "k.-a" would lose its mark at the end of a word.
pub fn can_end_word(piece: Str) -> Bool { closing_mark(piece).is_empty() }

// Gives a line the opening capital and the closing mark of another.
pub fn styled_like(model: Str, line: Str) -> Text {
  opening = words(model).flatten().first()?.char_list().first()
  has_capital = opening is some(first) and unicode.lower_char(first) != first
  bare = line.trim_end_chars(marks_and_hyphen)
  (if has_capital { capitalized(bare) } else { Text(bare) }) + closing_mark(model)
}

// It's left as it is where the capital would be another letter's, as with Turkish ı and I.
fn capitalized(line: Str) -> Text {
  first = line.char_list().first() else return line
  capital = "{unicode.title_char(first)}{line.trim_prefix("{first}")}"
  if key(capital) == key(line) { capital } else { line }
}

pub data Letter { text: Text, piece: Text, starts_piece: Bool }

// A letter keeps its accents, so that no cut can come between them.
pub fn letters(word: [Text]) -> List<Letter> {
  var letters = List<Letter>()
  for piece in word {
    var starts_piece = true
    for text in unicode.graphemes(piece) {
      letters.push(Letter { text, piece, starts_piece })
      starts_piece = false
    }
  }

  letters
}

// Cuts a written word before one of its letters, or joins it if it's already cut there.
pub fn toggle_cut(phrase: Str, word: Int, letter: Int) -> Text {
  var all_words = written_words(phrase), pieces = List<Text>()
  for at, each in letters(all_words[word].pieces) {
    if at == 0 or each.starts_piece != (at == letter) { pieces.push("") }
    pieces[pieces.size - 1].add(each.text)
  }

  all_words[word].pieces = pieces
  divided(all_words)
}

const articles: List<Text> = ["a", "an", "the"]

// A first try at a translation's tags, which the writer then corrects. It's the words without the
// articles. Once she has used the tags "dog" and "plural", "dogs" becomes those two.
pub fn guess_tags(translation: Str, known: [Text]) -> List<Text> {
  var tags = List<Text>()
  for word in unicode.words(translation) {
    tag = name(unicode.trim_where(word, unicode.is_punctuation_or_symbol))
    if tag.is_empty() or articles.has(tag) { continue }
    singular = known.first_where(other => tag == "{other}s" or tag == "{other}es")
    if singular is some(noun) and known.has("plural") and not known.has(tag) {
      tags.extend([noun, "plural"])
    } else {
      tags.push(tag)
    }
  }

  tags
}
