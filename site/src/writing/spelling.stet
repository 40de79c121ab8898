// A phrase is typed with spaces between its words and hyphens between their pieces, as in
// "na-mula zan".
import unicode

// What a word processor may put in place of the keyboard's hyphen.
const pasted_hyphens: List<Text> = [
  "\u{2010}",
  "\u{2011}",
  "\u{2012}",
  "\u{2013}",
  "\u{2014}",
  "\u{2212}",
]

pub fn replace_pasted_hyphens(phrase: Str, by: Str) -> Text {
  var replaced = Text(phrase)
  for hyphen in pasted_hyphens { replaced = replaced.replace(hyphen, by) }
  replaced
}

// Each word's pieces, as they're spelled.
pub fn words(phrase: Str) -> List<List<Text>> {
  typed = replace_pasted_hyphens(phrase, "-")
  unicode.words(typed)
    .map(word => word.split('-').list().filter_map(piece => unless_empty(piece)))
    .filter(word => not word.is_empty())
}

fn unless_empty(piece: Str) -> Text? {
  if piece.is_empty() { none } else { Text(piece) }
}

// The names of a phrase's pieces, in order.
pub fn pieces(phrase: Str) -> List<Text> { words(phrase).flatten().map(piece => name(piece)) }

// How a piece or a tag is shown when it's by itself.
pub fn name(spelling: Str) -> Text { unicode.nfc(unicode.lower(unicode.trim(spelling))) }

// Two pieces, or two tags, are the same if their keys are, which is when they differ only by
// capitals or by how an accent was typed. Names won't do, since Σ has two small forms.
pub fn key(spelling: Str) -> Text { unicode.fold_simple(name(spelling)) }

// Two lines read the same if they differ only by capitals or extra spaces.
pub fn reading(line: Str) -> Text { key(unicode.words(line).join(" ")) }

pub fn divided(words: [List<Text>]) -> Text { words.map(word => word.join("-")).join(" ") }

// The phrase as a solver sees it.
pub fn undivided(phrase: Str) -> Text { words(phrase).map(word => word.join("")).join(" ") }

pub data Letter { text: Text, piece: Text, starts_piece: Bool }

// A letter keeps its accents, so that no cut can come between them.
pub fn letters(word: [Text]) -> List<Letter> {
  var letters = List<Letter>()
  for piece in word {
    var starts_piece = true
    for text in unicode.graphemes(piece) {
      letters.push(Letter { text, piece, starts_piece })
      starts_piece = false
    }
  }

  letters
}

// Cuts a word before one of its letters, or joins it if it's already cut there.
pub fn toggle_cut(phrase: Str, word: Int, letter: Int) -> Text {
  var all_words = words(phrase), pieces = List<Text>()
  for at, each in letters(all_words[word]) {
    if at == 0 or each.starts_piece != (at == letter) { pieces.push("") }
    pieces[pieces.size - 1].add(each.text)
  }

  all_words[word] = pieces
  divided(all_words)
}

const articles: List<Text> = ["a", "an", "the"]

// A first try at a translation's tags, which the writer then corrects. It's the words without the
// articles. Once she has used the tags "dog" and "plural", "dogs" becomes those two.
pub fn guess_tags(translation: Str, known: [Text]) -> List<Text> {
  var tags = List<Text>()
  for word in unicode.words(translation) {
    tag = name(unicode.trim_where(word, unicode.is_punctuation_or_symbol))
    if tag.is_empty() or articles.has(tag) { continue }
    singular = known.first_where(other => tag == "{other}s" or tag == "{other}es")
    if singular is some(noun) and known.has("plural") and not known.has(tag) {
      tags.extend([noun, "plural"])
    } else {
      tags.push(tag)
    }
  }

  tags
}
