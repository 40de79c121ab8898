// Drafts that several tests share, and a way to compare their solutions.
import json
import random
import ../rules/puzzle { Solution }
import ../rules/roles { Role }
import ./draft { Draft }
import ./numbering { Numbered }

// There's a row for each line. A translation's tags are its words, just as they're written.
pub fn drafted(phrases: Str, translations: Str) -> Draft {
  var draft = Draft()
  for line in phrases.lines() { _ = draft.add_phrase(line) }
  for line in translations.lines() {
    _ = draft.add_translation(line, line.words().list().map(tag => Text(tag)))
  }

  draft
}

// The same, but slashes divide a translation's tags into its subject, verb, object and other.
pub fn with_roles(phrases: Str, translations: Str) -> Draft {
  var draft = drafted(phrases, "")
  for line in translations.lines() {
    parts = line.split('/').list().map(part => part.words().list().map(tag => Text(tag)))
    roles = List.filled_by(parts.size, at => List.filled(parts[at].size, Role.all[at])).flatten()
    tags = parts.flatten()
    _ = draft.add_translation(tags.join(" "), tags, roles: if line.has('/') { roles } else { [] })
  }

  draft
}

// 26 sentences, in which each noun sees the next and is seen by it.
pub fn chain_of_sentences() -> Draft {
  pairs = List.filled_by(13, at => [(at, at + 1), (at + 1, at)].list()).flatten()
  with_roles(
    pairs.map(((a, b)) => "p{a} p{b} lo").join("\n"),
    pairs.map(((a, b)) => "m{a} / sees / m{b}").join("\n"),
  )
}

// A dozen sentences from four nouns, two verbs, a plural and an adverb. Some are mirror images of
// the one before. Now and then a row has no roles, its own order, or two parts in one word.
pub fn ordinary_sentences(seed: Int, rows: Int = 12) -> Draft {
  var rng = random.new(seed)
  var order: List<Int> = [0, 1, 2, 3]
  var meanings = List.filled_by(8, at => at)
  rng.shuffle(edit order)
  (has_free_order, allows_synonyms) = (rng.chance(0.25), rng.chance(0.25))
  if allows_synonyms { meanings[rng.below(4)] = rng.below(4) }

  var sentences = List<List<List<Int>>>(), phrases = List<Text>(), translations = List<Text>()
  while sentences.size < rows {
    var parts = ordinary_parts(edit rng)
    if sentences.last() is some(last) and not last[2].is_empty() and rng.chance(0.5) {
      parts = [last[2], last[1], last[0], last[3]]
    }

    if sentences.has(parts) { continue }
    var own_order = copy order
    if rng.chance(if has_free_order { 0.5 } else { 0.01 }) { rng.shuffle(edit own_order) }
    said =
      own_order.map(role => parts[role].map(piece => "p{piece}")).filter(it => not it.is_empty())
    within = if rng.chance(0.5) { "-" } else { " " }
    phrases.push(said.map(it => it.join(within)).join(if rng.chance(0.01) { "-" } else { " " }))
    tags = parts.map(part => part.map(piece => "m{meanings[piece]}").join(" "))
    translations.push(tags.join(if rng.chance(0.15) { " " } else { " / " }))
    sentences.push(parts)
  }

  rng.shuffle(edit translations)
  var draft = with_roles(phrases.join("\n"), translations.join("\n"))
  draft.has_free_order = has_free_order
  draft.allows_synonyms = allows_synonyms
  draft
}

fn ordinary_parts(edit rng: random.Rng) -> List<List<Int>> {
  var parts: List<List<Int>> = [[rng.below(4)], [5], [], []]
  if rng.chance(0.7) {
    parts[1] = [4]
    parts[2] = [rng.below(4)]
  }

  for role in [0, 2] {
    if not parts[role].is_empty() and rng.chance(0.15) { parts[role].push(6) }
  }

  if rng.chance(0.1) { parts[3] = [7] }
  parts
}

// Every count agrees, but these phrases make two triangles and the translations one ring.
pub const two_triangles = "a b\nb c\nc a\nd e\ne f\nf d"
pub const one_ring = "u v\nv w\nw x\nx y\ny z\nz u"

// The phrases and translations of a puzzle with no solution, which takes 11,519 steps to show. The
// search tries to fit the triangles to the ring for each of the 480 ways to pair the repeated rows.
pub fn long_refutation() -> (Text, Text) {
  (
    "ka\n".repeat(5) + "mu mu\n".repeat(2) + "ri ri ri\n".repeat(2) + two_triangles,
    "dog\n".repeat(5) + "big big\n".repeat(2) + "red red red\n".repeat(2) + one_ring,
  )
}

// The edges of the Frucht graph, which has no symmetry. Every piece occurs three times, so counting
// is no help, and the search has to go on long after it has found the one solution.
pub fn frucht(letter: Str) -> Text {
  var edges = List<Text>()
  for at, chord in [-5, -2, -4, 2, 5, -2, 2, 5, -2, -5, 4, 2] {
    edges.push("{letter}{at} {letter}{(at + 1) % 12}")
    across = (at + chord).floor_mod(12)
    if at < across { edges.push("{letter}{at} {letter}{across}") }
  }

  edges.join("\n")
}

// A puzzle like those that people write, with a dozen phrases and ten pieces. A phrase has one of
// four roots, and may have one of three prefixes and one of three suffixes. Now and then two pieces
// share a meaning, a root is doubled, a row is repeated, or a slip puts two tags in the wrong rows.
pub fn ordinary(seed: Int, rows: Int = 12) -> Draft {
  var rng = random.new(seed), phrases = List<List<Int>>()
  while Set.of(phrases.flatten()).size < 10 {
    phrases.clear()
    while phrases.size < rows {
      phrase = ordinary_phrase(edit rng)
      if not phrases.has(phrase) or rng.chance(0.1) { phrases.push(phrase) }
    }
  }

  var meanings = List.filled_by(10, meaning => meaning)
  allows_synonyms = rng.chance(0.3)
  if allows_synonyms { meanings[rng.below(10)] = rng.below(10) }
  var translations = phrases.map(phrase => phrase.map(piece => meanings[piece]))
  rng.shuffle(edit translations)
  for edit tags in translations { rng.shuffle(edit tags) }
  if rng.chance(0.2) {
    (first, second) = (translations[0][0], translations[1][0])
    translations[0][0] = second
    translations[1][0] = first
  }

  var draft = drafted(
    phrases.map(phrase => phrase.map(piece => "p{piece}").join("-")).join("\n"),
    translations.map(tags => tags.map(tag => "m{tag}").join(" ")).join("\n"),
  )
  draft.allows_synonyms = allows_synonyms
  draft
}

fn ordinary_phrase(edit rng: random.Rng) -> List<Int> {
  var pieces = List<Int>()
  if rng.chance(0.5) { pieces.push(rng.between(4, 6)) }
  root = rng.below(4)
  pieces.push(root)
  if rng.chance(0.03) { pieces.push(root) }
  if rng.chance(0.5) { pieces.push(rng.between(7, 9)) }
  pieces
}

// A shelf as the page saved it before puzzles had ids, with the last of them open.
pub fn older_shelf(drafts: [Draft]) -> Text {
  "\{\"drafts\":{json.encode(drafts.list())},\"open_at\":{drafts.size - 1}}"
}

// A solution's pairs by the translations' ids, and its meanings by name. Adding or moving a row
// changes neither.
pub fn by_name(solution: Solution, names: Numbered) -> (List<Int>, List<Text>) {
  (
    solution.translation_of.map(at => names.draft.translations[at].id),
    solution.meaning_of.map(meaning => names.meanings[meaning]),
  )
}
