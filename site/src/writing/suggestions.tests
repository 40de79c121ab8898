import random
import ../rules/model { Recipe, all_solutions }
import ../rules/puzzle { numbers_below }
import ./examples { Example }
import ./samples { chain_of_sentences, drafted, with_roles }

fn suggestions_for(draft: Draft) -> List<Suggestion> {
  var search = Search(numbering.number(draft).puzzle)
  search.run(200)
  suggest(draft, search.found[0], search.found[1..])
}

test "the best suggestion follows the language's patterns, and settles the puzzle" {
  expect suggestions_for(Example.tavuli.draft())[0] == Suggestion {
    phrase: "ki-mula",
    translation: "your house",
    tags: ["your", "house"],
    is_doubtful: false,
    rivals_ruled_out: 1,
    outcome: :unambiguous,
  }
}

test "pieces that are never seen apart are parted" {
  best = suggestions_for(Example.kesh.draft())[0]
  expect best.phrase == "lun ek" and best.translation == "the moon rises"
  expect best.outcome == :unambiguous
}

test "a list of single words gets a longer phrase, with no promise that it's enough" {
  var draft = Example.babel.draft()
  best = suggestions_for(draft)[0]
  expect best.tags.size == 2 and best.is_doubtful and best.outcome == :undecided

  expect best.add_to(edit draft)
  var search = Search(numbering.number(draft).puzzle)
  search.run(trial_steps)
  expect search.found.size > 1
}

test "nothing is suggested against a rival with the very same meanings" {
  var draft = Draft()
  for phrase in ["a b", "b a"] {
    _ = draft.add_phrase(phrase)
    _ = draft.add_translation("x y", ["x", "y"])
  }

  answer = Solution { translation_of: [0, 1], meaning_of: [0, 1] }
  expect suggest(draft, answer, [Solution { ..answer, translation_of: [1, 0] }]).is_empty()
}

fn written_out(recipe: Recipe) -> Draft {
  puzzle = recipe.puzzle()
  var draft = Draft()
  draft.allows_synonyms = puzzle.allows_synonyms
  for phrase in puzzle.phrases {
    _ = draft.add_phrase(phrase.map(piece => "p{piece}").join("-"))
  }

  for tags in puzzle.translations { _ = draft.add_translation("", tags.map(tag => "m{tag}")) }
  draft
}

// Each solution's meanings by name, since adding a phrase may renumber them.
fn dictionaries(draft: Draft) -> List<List<Text>> {
  numbered = numbering.number(draft)
  all_solutions(numbered.puzzle).map(it => it.meaning_of.map(meaning => numbered.meanings[meaning]))
}

test "a suggestion keeps the answer, and does all that it says" (recipe: Recipe) {
  draft = written_out(recipe)
  solutions = all_solutions(numbering.number(draft).puzzle)
  if solutions.size < 2 { return }

  before = dictionaries(draft)
  suggestion = suggest(draft, solutions[0], solutions[1..]).first() else return
  var longer = draft
  expect suggestion.add_to(edit longer)
  after = dictionaries(longer)
  expect after.has(before[0])
  expect before.count(dictionary => not after.has(dictionary)) == suggestion.rivals_ruled_out
  if suggestion.outcome is :unambiguous | :ambiguous(_) {
    expect solutions_left(suggestion.outcome) == after.size
  }
}

test "an added suggestion is paired with its own translation, whatever the rows' ids" {
  var draft = Example.kesh.draft()
  draft.remove_phrase(1)
  draft.remove_translation(4)
  suggestion = Suggestion {
    phrase: "lun",
    translation: "the moon",
    tags: ["moon"],
    is_doubtful: false,
    rivals_ruled_out: 1,
  }

  expect suggestion.add_to(edit draft)
  expect draft.phrases[5].text == "lun" and draft.translations[2].text == "the moon"
  expect numbering.number(draft).pins.translation_of == Map.of([(5, 2)], pin => pin)
}

// Any two pieces of a row can trade meanings, and there are 17,000 ways to vary these phrases.
test "long phrases with hundreds of rivals get suggestions, within a test's limit on work" {
  rows = List.filled_by(6, row => List.filled_by(24, at => "w{row}.{at}").join(" ")).join("\n")
  draft = drafted(rows, rows)
  numbered = numbering.number(draft)
  answer = Solution { translation_of: numbers_below(6), meaning_of: numbers_below(144) }
  var rivals = List<Solution>()
  for piece in 0..48 {
    for other in piece / 24 * 24..piece {
      var rival = copy answer
      rival.meaning_of.swap(piece, other)
      rivals.push(rival)
    }
  }

  expect rivals.size == 552 and rivals.all(rival => numbered.puzzle.is_solved_by(rival))
  offers = suggest(draft, answer, rivals)
  expect not offers.is_empty()

  // A phrase rules out the swaps between a piece that it has and one that it lacks.
  for offer in offers {
    kept = [0, 1].map(row => offer.tags.count(tag => tag.starts_with("w{row}.")))
    expect offer.rivals_ruled_out == kept.sum(count => count * (24 - count))
    expect offer.rivals_ruled_out > 0
  }
}

test "a sample isn't spent on rivals that no phrase could rule out" {
  puzzle = numbering.number(drafted("a b\nb a", "x y\nx y")).puzzle
  solution = Solution { translation_of: [0, 1], meaning_of: [0, 1] }
  answer = Language.of(solution, puzzle)
  twin = Language.of(Solution { ..solution, translation_of: [1, 0] }, puzzle)
  other = Language.of(Solution { ..solution, meaning_of: [1, 0] }, puzzle)
  expect sample_of([twin, other], answer, []) == [other]
}

test "a suggestion has the capital and the closing mark of the row that it was made from" {
  var draft = drafted("Ka-ri, lo?!\nmu-ri lo\nKa-to.", "")
  for text in ["My dog, run?!", "my cat run", "Your dog."] {
    _ = draft.add_translation(text, spelling.guess_tags(text, []))
  }

  answer = Solution { translation_of: [0, 1, 2], meaning_of: [1, 0, 2, 3, 4] }
  offers = suggest(draft, answer, [Solution { ..answer, meaning_of: [1, 2, 0, 3, 4] }])
  lines = offers.map(offer => "{offer.phrase} = {offer.translation}")
  expect lines.has("Ka-to lo?! = Your dog, run?!") and lines.has("mu-to lo = your cat run")
  expect lines.has("Ka-ri. = My dog.") and lines.has("Ka lo?! = Dog, run?!")
}

test "a suggestion brings in no new piece, by its capital or by a mark inside a word" {
  draft =
    drafted(each("Ka-ri\nmu-ri\n\u{131}l-ri", "k.-ri\nm.-ri\nt.-ri"), "my dog\nmy cat\nmy hen")
  pieces = numbering.number(draft).pieces
  var search = Search(numbering.number(draft).puzzle)
  search.run(200)
  for offer in suggest(draft, search.found[0], search.found[1..]) {
    expect spelling.pieces(offer.phrase).all(piece => pieces.has(piece))
  }

  expect spelling.styled_like("Ka.", "\u{131}l") == "\u{131}l."
}

test "one sentence can rule out rivals that differ in meanings and in who does what" {
  // A full puzzle would have no room to try it out.
  var draft = chain_of_sentences()
  for id in [24, 25] {
    draft.remove_phrase(id)
    draft.remove_translation(id)
  }

  best = suggestions_for(draft)[0]
  expect best.roles == [:subject, :verb, :object] and best.tags[1] == "sees"
  expect best.rivals_ruled_out == 3 and best.outcome == :unambiguous
}

test "a noun is swapped for a noun, and a row with no roles doesn't hide the same swap in one that has" {
  draft = with_roles(
    "mi ri lo\nka tu lo\ntu ka lo\nka sa\nmi sa\nri\ntu",
    "bird sees hen\ndog / sees / cat\ncat / sees / dog\ndog / sleeps\nbird / sleeps\nhen\ncat",
  )
  likely = suggestions_for(draft).filter(offer => not offer.is_doubtful)
  expect likely.all(offer => offer.tags[1] == "sees" and not offer.tags.has("sleeps"))
  expect likely.all(offer => offer.outcome == :unambiguous)
  expect likely.any(offer => offer.phrase == "ka ri lo")
}

// Each noun's second word is one that no ending explains.
const nouns: List<(Text, Text)> = [("child", "children"), ("mouse", "mice"), ("man", "men")]

fn tag_for(word: Str) -> Text { nouns.first_where(noun => noun.1 == word)?.0 else word }

// Rows of nouns, in which a tag often comes twice. The fourth piece may mean "child" too.
fn irregular_rows(edit rng: random.Rng) -> Draft {
  var draft = Draft()
  draft.allows_synonyms = rng.chance(0.3)
  for _ in 0..3 {
    pieces = List.filled_by(rng.between(2, 3), _ => rng.below(4))
    words = pieces.map(piece => {
      if piece == 3 and not draft.allows_synonyms { return Text("hen") }
      if rng.chance(0.5) { nouns[piece % 3].0 } else { nouns[piece % 3].1 }
    })

    _ = draft.add_phrase(pieces.map(piece => "p{piece}").join(" "))
    _ = draft.add_translation(words.join(" "), words.map(word => tag_for(word)))
  }

  draft
}

test "a suggestion's English says just its tags, however its row words each use of one" (
  seed: Int,
) {
  var rng = random.new(seed)
  for _ in 0..10 {
    draft = irregular_rows(edit rng)
    solutions = all_solutions(numbering.number(draft).puzzle)
    for offer in suggest(draft, solutions[0], solutions[1..]) {
      said = offer.translation.words().list().map(word => tag_for(word))
      expect (offer.translation, said.sorted()) == (offer.translation, offer.tags.sorted())
    }
  }
}
