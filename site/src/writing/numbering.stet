// Turns a draft's words into the numbers that the rules work with, and back. Phrases and
// translations are numbered by their places in the draft.
import ../rules/choices { Fixed }
import ../rules/narrowing { Pins }
import ../rules/puzzle { Puzzle, numbers_below }
import ../rules/roles { Grammar, Parts, Role }
import ./draft { Draft, ChosenMeaning, Pair }
import ./spelling
import ./translation { Translation }

// A draft, together with the puzzle that it stands for and what its writer has decided. `pieces`
// and `meanings` have the name of each number.
pub type Numbered {
  pub readonly draft: Draft,
  pub readonly puzzle: Puzzle,
  pub readonly pins: Pins,
  pub readonly pieces: List<Text>,
  pub readonly meanings: List<Text>,
}
  // The puzzle has the draft's rows, in their order, and its switch.
  claim is_numbering(@puzzle.phrases, @draft.phrases.map(it => spelling.pieces(it.text)), @pieces)
  claim is_numbering(
    @puzzle.translations,
    @draft.translations.map(it => it.uses.map(use => use.tag)),
    @meanings,
  )
  claim @puzzle.piece_count == @pieces.size and @puzzle.meaning_count == @meanings.size
  claim @puzzle.allows_synonyms == @draft.allows_synonyms
  // It has the draft's roles, words and other switch, if any row has a role on each of its tags.
  claim match @puzzle.grammar {
    none => every row in @draft.translations { not row.has_all_roles() }
    some(grammar) => @draft.translations.any(row => row.has_all_roles())
      and is_grammar_of(grammar, @draft, @puzzle.translations)
  }
  // The pins are her pairs and chosen meanings, and no others.
  claim pins_pairs(@pins.translation_of, @draft)
  claim pins_meanings(@pins.meaning_of, @draft.chosen_meanings, @pieces, @meanings)

// The rows are the lists, with each name replaced by its number. No two numbers have the same name,
// so a piece has one number wherever it occurs, which is what gives it one meaning throughout. And
// no number is spare, since a spare piece or meaning would make for false rivals.
spec fn is_numbering(rows: [List<Int>], lists: [List<Text>], names: [Text]) -> Bool {
  rows.size == lists.size
    and (every row, list in lists {
      rows[row].size == list.size
        and every at, name in list { is_number_of(rows[row][at], name, names) }
    })
    and are_different(names)
    and every name in names {
      any list in lists { list.has(name) }
    }
}

spec fn is_number_of(number: Int, name: Str, names: [Text]) -> Bool {
  0 <= number < names.size and spelling.key(names[number]) == spelling.key(name)
}

spec fn are_different(names: [Text]) -> Bool {
  every a in 0..names.size {
    every b in 0..names.size { a == b or spelling.key(names[a]) != spelling.key(names[b]) }
  }
}

spec fn is_grammar_of(grammar: Grammar, draft: Draft, translations: [List<Int>]) -> Bool {
  grammar.has_free_order == draft.has_free_order
    and grammar.starts_word == draft.phrases.map(it => word_starts(spelling.words(it.text)))
    and every at, row in draft.translations {
      every role: Role {
        is_part(grammar.parts[at].of(role), role, row, translations[at])
      }
    }
}

// A part is just the row's tags that have its role.
spec fn is_part(part: [Int], role: Role, row: Translation, tags: [Int]) -> Bool {
  places =
    range_list(0, tags.size).filter(at => row.has_all_roles() and row.uses.get(at)?.role == role)
  part == places.map(at => tags[at])
}

// A phrase is pinned to a translation exactly when she has paired the rows in those places.
spec fn pins_pairs(fixed: Fixed, draft: Draft) -> Bool {
  every phrase: Int {
    every translation: Int {
      (fixed.get(phrase) == translation) == is_among(draft.pairs, phrase, translation, draft)
    }
  }
}

spec fn is_among(pairs: [Pair], phrase: Int, translation: Int, draft: Draft) -> Bool {
  0 <= phrase < draft.phrases.size
    and 0 <= translation < draft.translations.size
    and any pair in pairs {
      pair.phrase == draft.phrases[phrase].id
        and pair.translation == draft.translations[translation].id
    }
}

// A piece is pinned only to a meaning that she chose for it, and is pinned if she chose one. A
// choice whose piece or meaning has since been edited away counts for nothing.
spec fn pins_meanings(
  fixed: Fixed,
  chosen: [ChosenMeaning],
  pieces: [Text],
  meanings: [Text],
) -> Bool {
  (every piece, meaning in fixed {
    any choice in chosen {
      is_number_of(piece, choice.piece, pieces) and is_number_of(meaning, choice.meaning, meanings)
    }
  })
    and every choice in chosen {
      every piece in 0..pieces.size {
        if is_number_of(piece, choice.piece, pieces) and is_listed(choice.meaning, meanings) {
          fixed.has(piece)
        }
      }
    }
}

spec fn is_listed(name: Str, names: [Text]) -> Bool {
  any other in names { spelling.key(other) == spelling.key(name) }
}

pub fn number(draft: Draft) -> Numbered {
  claim result.draft == draft
  claim never panics

  (pieces, phrases) = number_names(draft.phrases.map(phrase => spelling.pieces(phrase.text)))
  (meanings, translations) = number_names(draft.translations.map(translation => translation.tags()))
  puzzle = Puzzle {
    phrases,
    translations,
    piece_count: pieces.size,
    meaning_count: meanings.size,
    allows_synonyms: draft.allows_synonyms,
    grammar: number_roles(draft, translations),
    search_order: numbers_below(translations.size).sorted_by(at => draft.translations[at].id),
  }

  pins = Pins {
    translation_of: number_pairs(draft),
    meaning_of: number_meanings(draft.chosen_meanings, pieces, meanings),
  }

  Numbered { draft, puzzle, pins, pieces, meanings }
}

fn number_roles(draft: Draft, translations: [List<Int>]) -> Grammar? {
  if not draft.translations.any(row => row.has_all_roles()) { return none }
  Grammar {
    starts_word: draft.phrases.map(phrase => word_starts(spelling.words(phrase.text))),
    parts: List.filled_by(translations.size, at => {
      row = draft.translations[at]
      if row.has_all_roles() { parts_of(translations[at], row.roles()) } else { Parts {} }
    }),
    has_free_order: draft.has_free_order,
  }
}

// For each piece, whether a word begins with it.
pub fn word_starts<T>(words: [List<T>]) -> List<Bool> {
  words.flat_map(word => List.filled_by(word.size, at => at == 0))
}

pub fn parts_of(tags: [Int], roles: [Role?]) -> Parts {
  Parts {
    subject: tags_with(:subject, tags, roles),
    verb: tags_with(:verb, tags, roles),
    object: tags_with(:object, tags, roles),
    other: tags_with(:other, tags, roles),
  }
}

fn tags_with(role: Role, tags: [Int], roles: [Role?]) -> List<Int> {
  numbers_below(tags.size).filter(at => roles.get(at) == some(some(role))).map(at => tags[at])
}

// Lists the names once each, and replaces each with its place in that list.
fn number_names(lists: [List<Text>]) -> (List<Text>, List<List<Int>>) {
  claim is_numbering(result.1, lists, result.0)

  names = first_spellings(lists.flatten())
  numbers = lists.map(list => list.map(name => number_of(name, names) else panic("it's listed")))
  (names, numbers)
}

fn first_spellings(names: [Text]) -> List<Text> {
  claim are_different(result) and every name in result { names.has(name) }
  claim every name in names { is_listed(name, result) }

  var kept = List<Text>(), keys = Set<Text>()
  for name in names {
    invariant are_different(kept) and every other in kept { keys.has(spelling.key(other)) }
    invariant every key in keys {
      any other in kept { spelling.key(other) == key }
    }

    if keys.add(spelling.key(name)) { kept.push(name) }
  }

  kept
}

// Keys take far longer to work out than names do to compare, and are seldom needed.
fn number_of(name: Str, names: [Text]) -> Int? {
  names.find(name) else names.find_where(other => spelling.key(other) == spelling.key(name))
}

fn number_pairs(draft: Draft) -> Fixed {
  claim pins_pairs(result, draft)

  var fixed = Map<Int, Int>()
  for pair in draft.pairs {
    phrase = draft.phrase_at(pair.phrase) else continue
    fixed[phrase] = draft.translation_at(pair.translation) else continue
  }

  fixed
}

fn number_meanings(chosen: [ChosenMeaning], pieces: [Text], meanings: [Text]) -> Fixed {
  proved require are_different(pieces)
  claim pins_meanings(result, chosen, pieces, meanings)

  var fixed = Map<Int, Int>()
  for choice in chosen {
    piece = number_of(choice.piece, pieces) else continue
    fixed[piece] = number_of(choice.meaning, meanings) else continue
  }

  fixed
}

// The number of a piece, however it's spelled.
pub fn Numbered.piece(self, spelled: Str) -> Int? { number_of(spelling.name(spelled), @pieces) }

// The pieces of one of the draft's phrases, word by word.
pub fn Numbered.words(self, phrase: Str) -> List<List<Int>> {
  spelling.words(phrase)
    .map(word => word.map(piece => @piece(piece) else panic("it's the draft's")))
}
