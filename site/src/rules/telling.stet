// Whether an extra phrase tells the writer's answer from a rival.
import ./counting { reordering_keeps_sum }
import ./puzzle { Puzzle, Solution, occurrences, reads_as, says, solves }

// The tags that a phrase has in a solution.
pub fn tags_in(solution: Solution, phrase: [Int]) -> List<Int> {
  phrase.map(piece => solution.meaning_of[piece])
}

// Whether the rival would read this phrase in another way than its tags say.
pub fn rules_out(phrase: [Int], tags: [Int], rival: Solution) -> Bool {
  claim result == not says(phrase, rival.meaning_of, tags)

  not reads_as(phrase, rival.meaning_of, tags)
}

// The extra translation is shuffled in with the rest, so a rival might hope to give it to some
// other phrase. It can't: no pairing of the longer puzzle works with the rival's meanings.
pub proof fn ruled_out_for_good(
  puzzle: Puzzle,
  rival: Solution,
  phrase: List<Int>,
  tags: List<Int>,
  longer: Puzzle,
  attempt: Solution,
) {
  require solves(rival, puzzle) and phrase.size == tags.size
  require longer.phrases == puzzle.phrases + [phrase]
  require longer.translations == puzzle.translations + [tags]
  require solves(attempt, longer) and attempt.meaning_of == rival.meaning_of
  claim not rules_out(phrase, tags, rival)

  prove every meaning: Int {
    times_said(phrase, rival.meaning_of, meaning) == occurrences(tags, meaning)
  } by {
    said_as_often_as_tagged(puzzle, rival, meaning)
    said_as_often_as_tagged(longer, attempt, meaning)
  }

  prove every piece in phrase { tags.has(rival.meaning_of[piece]) } by {
    prove times_said(phrase, rival.meaning_of, rival.meaning_of[piece]) > 0
  }
}

spec fn times_said(phrase: [Int], meaning_of: [Int], meaning: Int) -> Int {
  phrase.count(piece => meaning_of.get(piece) == meaning)
}

proof fn said_as_often_as_tagged(puzzle: Puzzle, solution: Solution, meaning: Int) {
  require solves(solution, puzzle)
  claim puzzle.phrases.sum(phrase => times_said(phrase, solution.meaning_of, meaning))
    == puzzle.translations.sum(tags => occurrences(tags, meaning))

  spec said = puzzle.phrases.map(phrase => times_said(phrase, solution.meaning_of, meaning))
  spec tagged = puzzle.translations.map(tags => occurrences(tags, meaning))
  reordering_keeps_sum(tagged, solution.translation_of)
  prove solution.translation_of.map(at => tagged.get(at) else 0) == said
}
