// New phrases that might belong to the writer's language. The page doesn't know its grammar, so it
// makes a small change to a phrase that she wrote, and judges that by the patterns in the others.

// A phrase as its words, each of which is a list of pieces.
pub type Words = List<List<Int>>

pub type Change = swap(piece: Int, other: Int) | drop(piece: Int) | isolate | lengthen

// From the likeliest to be grammatical to the least.
pub type Likelihood = follows_a_pattern | plausible | doubtful

// `source` is the place of the phrase that was changed.
pub data Variation { words: Words, source: Int, change: Change, likelihood: Likelihood }

// Where a piece stands. A neighbor is none at the edge of the phrase.
data Slot { before: Int?, after: Int?, starts_word: Bool, ends_word: Bool }

// None has the same pieces as a phrase that's there already, or as another variation.
pub fn variations(phrases: [Words], piece_count: Size) -> List<Variation> {
  var seen = Set.of(phrases.map(words => words.flatten().sorted()))
  var found = swaps(phrases, piece_count) + drops(phrases) + last_resorts(phrases, piece_count)
  found.sort_by(variation => Int(variation.likelihood))
  found.retain(
    variation => not variation.words.is_empty() and seen.add(variation.words.flatten().sorted())
  )
  found
}

fn swaps(phrases: [Words], piece_count: Size) -> List<Variation> {
  slots = slots_of_pieces(phrases, piece_count)
  var found = List<Variation>()
  for source, words in phrases {
    for piece in Set.of(words.flatten()) {
      company = Set.of(phrases.map(it => it.flatten()).filter(it => it.has(piece)).flatten())
      for other in 0..piece_count {
        // Pieces that occur together, such as a noun and its plural, do different jobs.
        if company.has(other) { continue }
        found.push(Variation {
          words: words.map(word => word.map(each => if each == piece { other } else { each })),
          source,
          change: :swap(piece, other),
          likelihood: likeness(slots[piece], slots[other]) else continue,
        })
      }
    }
  }

  found
}

// Two pieces probably do the same job if they've been seen beside the same neighbor.
fn likeness(ours: [Slot], theirs: [Slot]) -> Likelihood? {
  if ours.any(a => theirs.any(b => share_neighbor(a, b))) { return :follows_a_pattern }
  if ours.any(a => theirs.any(b => share_place_in_word(a, b))) { :plausible } else { none }
}

fn share_neighbor(a: Slot, b: Slot) -> Bool {
  share_place_in_word(a, b)
    and a.before == b.before
    and a.after == b.after
    and (a.before is not none or a.after is not none)
}

fn share_place_in_word(a: Slot, b: Slot) -> Bool {
  a.starts_word == b.starts_word and a.ends_word == b.ends_word
}

fn slots_of_pieces(phrases: [Words], piece_count: Size) -> List<List<Slot>> {
  var slots = List.filled(piece_count, List<Slot>())
  for words in phrases {
    pieces = words.flatten()
    var at = 0
    for word in words {
      for place, piece in word {
        slots[piece].push(Slot {
          before: pieces.get(at - 1),
          after: pieces.get(at + 1),
          starts_word: place == 0,
          ends_word: place == word.size - 1,
        })

        at += 1
      }
    }
  }

  slots
}

fn drops(phrases: [Words]) -> List<Variation> {
  var found = List<Variation>()
  for source, words in phrases {
    for piece in Set.of(words.flatten()) {
      var likelihood = Likelihood.doubtful
      if words.any(word => word.size > 1 and word.last() == piece) { likelihood = :plausible }
      if is_optional(piece, phrases) { likelihood = :follows_a_pattern }
      found.push(Variation {
        words: without(words, piece),
        source,
        change: :drop(piece),
        likelihood,
      })
    }
  }

  found
}

// A piece by itself gives its meaning away. One that's a whole phrase already gets a second word.
fn last_resorts(phrases: [Words], piece_count: Size) -> List<Variation> {
  var found = List<Variation>()
  for source, words in phrases {
    pieces = words.flatten()
    for piece in pieces {
      found.push(Variation { words: [[piece]], source, change: :isolate, likelihood: :doubtful })
    }

    if pieces.size != 1 { continue }
    for other in 0..piece_count {
      found.push(Variation {
        words: [pieces, [other]],
        source,
        change: :lengthen,
        likelihood: :doubtful,
      })
    }
  }

  found
}

// Whether some phrase occurs both with this piece and without it.
fn is_optional(piece: Int, phrases: [Words]) -> Bool {
  phrases.any(words => words.flatten().has(piece) and phrases.has(without(words, piece)))
}

fn without(words: Words, piece: Int) -> Words {
  words.map(word => word.filter(each => each != piece)).filter(word => not word.is_empty())
}
