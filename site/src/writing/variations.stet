// New phrases that might belong to the writer's language. The page doesn't know its grammar, so it
// makes a small change to a phrase that she wrote, and judges that by the patterns in the others.
import ../rules/puzzle { numbers_below }
import ../rules/roles { Role }

// A phrase as its words, each of which is a list of pieces.
pub type NumberedPhrase = List<List<Int>>

pub type Change = swap(piece: Int, other: Int) | drop(piece: Int) | isolate | lengthen

// From the likeliest to be grammatical to the least.
pub type Likelihood = follows_a_pattern | plausible | doubtful

// `source` is the place of the phrase that was changed. If that has roles, there's one for each
// piece.
pub data Variation {
  words: NumberedPhrase,
  roles: List<Role>,
  source: Int,
  change: Change,
  likelihood: Likelihood,
}

// Where a piece stands. A neighbor is none at the edge of the phrase, and a job is none without
// roles.
data Slot { before: Int?, after: Int?, starts_word: Bool, ends_word: Bool, job: Job? }

// What a subject can have, so can an object. But "sleeps" can't stand in for "sees".
type Job = in_noun | in_verb(has_object: Bool) | in_other

table job_of(role: Role, has_object: Bool) -> Job {
  :subject or :object | _ => :in_noun
  :verb               | _ => :in_verb(has_object)
  :other              | _ => :in_other
}

// None has the same pieces in the same roles as a phrase that's there already, or as another
// variation. `roles` has a list for each phrase.
pub fn variations(
  phrases: [NumberedPhrase],
  roles: [List<Role>],
  piece_count: Size,
) -> List<Variation> {
  var seen = Set.of(List.filled_by(phrases.size, at => contents(phrases[at], roles[at])))
  var found = swaps(phrases, roles, piece_count)
    + drops(phrases, roles)
    + last_resorts(phrases, roles, piece_count)
  found.sort_by(variation => Int(variation.likelihood))
  found.retain(it => not it.words.is_empty() and seen.add(contents(it.words, it.roles)))
  found
}

// A number for each piece in its role.
fn contents(words: NumberedPhrase, roles: [Role]) -> List<Int> {
  var numbers = words.flatten()
  for at, role in roles { numbers[at] = -1 - numbers[at] * Role.all.size - Int(role) }
  numbers.sorted()
}

fn swaps(phrases: [NumberedPhrase], roles: [List<Role>], piece_count: Size) -> List<Variation> {
  slots = slots_of_pieces(phrases, roles, piece_count)
  var found = List<Variation>()
  for source, words in phrases {
    for piece in Set.of(words.flatten()) {
      company = Set.of(phrases.map(it => it.flatten()).filter(it => it.has(piece)).flatten())
      for other in 0..piece_count {
        // Pieces that occur together, such as a noun and its plural, do different jobs.
        if company.has(other) { continue }
        found.push(Variation {
          words: words.map(word => word.map(each => if each == piece { other } else { each })),
          roles: roles[source],
          source,
          change: :swap(piece, other),
          likelihood: likeness(slots[piece], slots[other]) else continue,
        })
      }
    }
  }

  found
}

// Two pieces probably do the same job if they've been seen beside the same neighbor.
fn likeness(ours: [Slot], theirs: [Slot]) -> Likelihood? {
  if not ours.any(a => theirs.any(b => share_place_in_word(a, b))) { return none }
  if have_different_jobs(ours, theirs) { return :doubtful }
  if ours.any(a => theirs.any(b => share_neighbor(a, b))) { :follows_a_pattern } else { :plausible }
}

fn have_different_jobs(ours: [Slot], theirs: [Slot]) -> Bool {
  ours.any(a => a.job is not none)
    and theirs.any(b => b.job is not none)
    and not ours.any(a => a.job is not none and theirs.any(b => a.job == b.job))
}

fn share_neighbor(a: Slot, b: Slot) -> Bool {
  share_place_in_word(a, b)
    and a.before == b.before
    and a.after == b.after
    and (a.before is not none or a.after is not none)
}

fn share_place_in_word(a: Slot, b: Slot) -> Bool {
  a.starts_word == b.starts_word and a.ends_word == b.ends_word
}

fn slots_of_pieces(
  phrases: [NumberedPhrase],
  roles: [List<Role>],
  piece_count: Size,
) -> List<List<Slot>> {
  var slots = List.filled(piece_count, List<Slot>())
  for source, words in phrases {
    pieces = words.flatten()
    var at = 0
    for word in words {
      for place, piece in word {
        slots[piece].push(Slot {
          before: pieces.get(at - 1),
          after: pieces.get(at + 1),
          starts_word: place == 0,
          ends_word: place == word.size - 1,
          job: roles[source].get(at).map(role => job_of(role, roles[source].has(:object))),
        })

        at += 1
      }
    }
  }

  slots
}

fn drops(phrases: [NumberedPhrase], roles: [List<Role>]) -> List<Variation> {
  var found = List<Variation>()
  for source, words in phrases {
    pieces = words.flatten()
    for piece in Set.of(pieces) {
      var likelihood = Likelihood.doubtful
      if words.any(word => word.size > 1 and word.last() == piece) { likelihood = :plausible }
      if is_optional(piece, phrases) { likelihood = :follows_a_pattern }
      found.push(Variation {
        words: without(words, piece),
        roles: numbers_below(roles[source].size)
          .filter(at => pieces[at] != piece)
          .map(at => roles[source][at]),
        source,
        change: :drop(piece),
        likelihood,
      })
    }
  }

  found
}

// A piece by itself gives its meaning away. One that's a whole phrase already gets a second word.
fn last_resorts(
  phrases: [NumberedPhrase],
  roles: [List<Role>],
  piece_count: Size,
) -> List<Variation> {
  var found = List<Variation>()
  for source, words in phrases {
    pieces = words.flatten()
    for at, piece in pieces {
      own: List<Role> = if roles[source].is_empty() { [] } else { [roles[source][at]] }
      found.push(Variation {
        words: [[piece]],
        roles: own,
        source,
        change: :isolate,
        likelihood: :doubtful,
      })
    }

    if pieces.size != 1 { continue }
    for other in 0..piece_count {
      found.push(Variation {
        words: [pieces, [other]],
        roles: roles[source].repeat(2),
        source,
        change: :lengthen,
        likelihood: :doubtful,
      })
    }
  }

  found
}

// Whether some phrase occurs both with this piece and without it.
fn is_optional(piece: Int, phrases: [NumberedPhrase]) -> Bool {
  phrases.any(words => words.flatten().has(piece) and phrases.has(without(words, piece)))
}

fn without(words: NumberedPhrase, piece: Int) -> NumberedPhrase {
  words.map(word => word.filter(each => each != piece)).filter(word => not word.is_empty())
}
