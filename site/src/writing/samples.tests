// Drafts that several tests share.
import json
import random
import ./draft { Draft }

// There's a row for each line. A translation's tags are its words, just as they're written.
pub fn drafted(phrases: Str, translations: Str) -> Draft {
  var draft = Draft()
  for line in phrases.lines() { _ = draft.add_phrase(line) }
  for line in translations.lines() {
    _ = draft.add_translation(line, line.words().list().map(tag => Text(tag)))
  }

  draft
}

// Every count agrees, but these phrases make two triangles and the translations one ring.
pub const two_triangles = "a b\nb c\nc a\nd e\ne f\nf d"
pub const one_ring = "u v\nv w\nw x\nx y\ny z\nz u"

// The phrases and translations of a puzzle with no solution, which takes 11,519 steps to show. The
// search tries to fit the triangles to the ring for each of the 480 ways to pair the repeated rows.
pub fn long_refutation() -> (Text, Text) {
  (
    "ka\n".repeat(5) + "mu mu\n".repeat(2) + "ri ri ri\n".repeat(2) + two_triangles,
    "dog\n".repeat(5) + "big big\n".repeat(2) + "red red red\n".repeat(2) + one_ring,
  )
}

// A puzzle like those that people write, with a dozen phrases and ten pieces. A phrase has one of
// four roots, and may have one of three prefixes and one of three suffixes. Now and then two pieces
// share a meaning, a root is doubled, a row is repeated, or a slip puts two tags in the wrong rows.
pub fn ordinary(seed: Int, rows: Int = 12) -> Draft {
  var rng = random.new(seed), phrases = List<List<Int>>()
  while Set.of(phrases.flatten()).size < 10 {
    phrases.clear()
    while phrases.size < rows {
      phrase = ordinary_phrase(edit rng)
      if not phrases.has(phrase) or rng.chance(0.1) { phrases.push(phrase) }
    }
  }

  var meanings = List.filled_by(10, meaning => meaning)
  allows_synonyms = rng.chance(0.3)
  if allows_synonyms { meanings[rng.below(10)] = rng.below(10) }
  var translations = phrases.map(phrase => phrase.map(piece => meanings[piece]))
  rng.shuffle(edit translations)
  for edit tags in translations { rng.shuffle(edit tags) }
  if rng.chance(0.2) {
    (first, second) = (translations[0][0], translations[1][0])
    translations[0][0] = second
    translations[1][0] = first
  }

  var draft = drafted(
    phrases.map(phrase => phrase.map(piece => "p{piece}").join("-")).join("\n"),
    translations.map(tags => tags.map(tag => "m{tag}").join(" ")).join("\n"),
  )
  draft.allows_synonyms = allows_synonyms
  draft
}

fn ordinary_phrase(edit rng: random.Rng) -> List<Int> {
  var pieces = List<Int>()
  if rng.chance(0.5) { pieces.push(rng.between(4, 6)) }
  root = rng.below(4)
  pieces.push(root)
  if rng.chance(0.03) { pieces.push(root) }
  if rng.chance(0.5) { pieces.push(rng.between(7, 9)) }
  pieces
}

// A shelf as the page saved it before puzzles had ids, with the last of them open.
pub fn older_shelf(drafts: [Draft]) -> Text {
  "\{\"drafts\":{json.encode(drafts.list())},\"open_at\":{drafts.size - 1}}"
}
