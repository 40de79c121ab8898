// Compares the search, and all that's built on it, with a slow solver on puzzles of the usual size.
import random
import ../rules/helpers { finished }
import ../rules/model { in_order, solve_by_backtracking }
import ../rules/narrowing { Pins }
import ../rules/outlook { Outlook }
import ../rules/pausing { Pause }
import ../rules/puzzle { Puzzle, Solution }
import ../rules/search { Search, Verdict }
import ./adopting { adopt }
import ./draft { Draft }
import ./examples { Example }
import ./gaps { first_gap }
import ./numbering { number }
import ./samples { by_name, chain_of_sentences, ordinary, ordinary_sentences }
import ./suggestions { suggest }

fn slowly_solved(draft: Draft) -> List<Solution> { solve_by_backtracking(number(draft).puzzle) }

table verdict_for(solutions: Int) -> Verdict {
  0    => :impossible
  1    => :unambiguous
  else => :ambiguous(solutions)
}

fn expect_same_solutions(draft: Draft) {
  (puzzle, expected) = (number(draft).puzzle, slowly_solved(draft))
  search = finished(puzzle)
  expect in_order(search.found) == in_order(expected)
  expect search.verdict_on(puzzle) == verdict_for(expected.size)
}

test "the generated puzzles have 10 pieces, 12 phrases and every kind of verdict" {
  puzzles = List.filled_by(100, seed => number(ordinary(seed)).puzzle)
  expect puzzles.all(puzzle => puzzle.piece_count == 10 and puzzle.phrases.size == 12)
  for allows_synonyms in [false, true] {
    counts = puzzles
      .filter(puzzle => puzzle.allows_synonyms == allows_synonyms)
      .map(puzzle => min(solve_by_backtracking(puzzle).size, 2))
    expect [0, 1, 2].all(count => counts.has(count))
  }
}

test "the search finishes, and finds what the slow solver does" (seed: Int) {
  expect_same_solutions(ordinary(seed))
}

test "with 26 rows, the search finds what the slow solver does" (seed: Int) {
  expect_same_solutions(ordinary(seed, rows: 26))
}

test "in the examples that have few enough solutions, the search finds what the slow solver does" {
  expect_same_solutions(each(Example.tavuli, Example.swahili, Example.orrem, Example.kesh).draft())
}

test "in sentences with roles, the search finds what the slow solver does" (seed: Int) {
  expect_same_solutions(ordinary_sentences(seed))
}

test "the generated sentences have every kind of verdict, and their roles often decide it" {
  puzzles = List.filled_by(40, seed => number(ordinary_sentences(seed)).puzzle)
  counts = puzzles.map(puzzle => finished(puzzle).found.size)
  without = puzzles.map(puzzle => finished(Puzzle { ..puzzle, grammar: none }).found.size)
  expect counts.has(0) and counts.has(1) and counts.any(count => count > 1)
  expect List.filled_by(40, at => counts[at] < without[at]).count(is_fewer => is_fewer) > 20
}

// Each solution's pairs and meanings by name, since the tags' order decides their numbers.
fn named_solutions(draft: Draft) -> List<Text> {
  names = number(draft)
  finished(names.puzzle).found
    .map(
      it => (
        it.translation_of.map(at => "{at}") + it.meaning_of.map(at => names.meanings[at])
      ).join(" ")
    )
    .sorted()
}

test "the order in which tags are listed is no evidence" (seed: Int) {
  draft = ordinary_sentences(seed)
  var relisted = copy draft, rng = random.new(seed)
  for row in draft.translations {
    var uses = copy row.uses
    rng.shuffle(edit uses)
    relisted.remove_translation(row.id)
    roles = uses.filter_map(use => use.role)
    _ = relisted.add_translation(row.text, uses.map(use => use.tag), roles: roles)
  }

  expect named_solutions(relisted) == named_solutions(draft)
}

test "26 sentences that mirror each other have 4 solutions, which are found long before a pause" {
  puzzle = number(chain_of_sentences()).puzzle
  pause = Pause.next(Search(puzzle))
  search = finished(puzzle)
  expect search.verdict_on(puzzle) == :ambiguous(4) and not pause.is_due(search)
  expect search.steps < 20
}

test "with a pair and a meaning chosen, looking ahead leaves just what the solutions use" (
  seed: Int,
) {
  var draft = ordinary(seed), rng = random.new(seed)
  (names, all) = (number(draft), slowly_solved(draft))

  // The pair and the meaning may come from different solutions, and so be a dead end.
  (phrase, piece) = (rng.below(12), rng.below(10))
  translation = rng.choice(all).map(it => it.translation_of[phrase]) else 0
  meaning = rng.choice(all).map(it => it.meaning_of[piece]) else 0
  draft.pair(draft.phrases[phrase].id, draft.translations[translation].id)
  draft.choose_meaning(names.pieces[piece], names.meanings[meaning])
  kept =
    all.filter(it => it.translation_of[phrase] == translation and it.meaning_of[piece] == meaning)

  search = finished(names.puzzle, pins: number(draft).pins)
  ahead = Outlook.of(search, :look_ahead)
  expect in_order(search.found) == in_order(kept) and ahead.is_dead_end == kept.is_empty()
  if ahead.is_dead_end { return }

  for at, meanings in ahead.options.meanings.rows {
    expect Set.of(meanings) == Set.of(kept.map(solution => solution.meaning_of[at]))
  }

  for at, translations in ahead.options.translations.rows {
    expect Set.of(translations) == Set.of(kept.map(solution => solution.translation_of[at]))
  }
}

// Each solution's meanings by name, since adding a phrase may renumber them.
fn dictionaries(draft: Draft) -> List<List<Text>> {
  names = number(draft).meanings
  slowly_solved(draft).map(solution => solution.meaning_of.map(meaning => names[meaning]))
}

test "every suggestion keeps the answer that she adopted, and does all that it says" (seed: Int) {
  var draft = ordinary(seed)
  solutions = slowly_solved(draft)
  if solutions.size < 2 { return }

  before = dictionaries(draft)
  adopt(edit draft, solutions[0])
  for suggestion in suggest(draft, solutions[0], solutions[1..]) {
    var longer = copy draft
    expect suggestion.add_to(edit longer)
    after = dictionaries(longer)
    expect suggestion.rivals_ruled_out > 0
    expect suggestion.rivals_ruled_out == before.count(dictionary => not after.has(dictionary))
    expect suggestion.outcome == :undecided or suggestion.outcome == verdict_for(after.size)

    numbered = number(longer)
    hers = finished(numbered.puzzle, pins: numbered.pins).found
    expect hers.map(it => it.meaning_of.map(meaning => numbered.meanings[meaning])) == [before[0]]
  }
}

test "a suggested sentence keeps her answer, and rules out just the rivals that stop being solutions" (
  seed: Int,
) {
  var draft = ordinary_sentences(seed, rows: 7)
  (names, solutions) = (number(draft), slowly_solved(draft))
  if solutions.size < 2 { return }

  for suggestion in suggest(draft, solutions[0], solutions[1..]) {
    var longer = copy draft
    expect suggestion.add_to(edit longer) and first_gap(longer) is none
    longer_names = number(longer)
    after = slowly_solved(longer).map(solution => by_name(solution, longer_names))
    is_kept = solutions.map(solution => {
      (pairs, meanings) = by_name(solution, names)
      after.has((pairs + [longer.pairs[0].translation], meanings))
    })

    expect is_kept[0] and suggestion.rivals_ruled_out > 0
    expect suggestion.rivals_ruled_out == is_kept.count(it => not it)
    if suggestion.outcome is :unambiguous | :ambiguous(_) | :impossible {
      expect suggestion.outcome == verdict_for(after.size)
    }
  }
}
