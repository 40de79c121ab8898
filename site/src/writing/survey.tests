import ../rules/model { solve_by_backtracking }
import ./examples { Example }
import ./samples { drafted, long_refutation, older_shelf, ordinary, ordinary_sentences }

// Each puzzle's id is its place.
fn shelf_of(drafts: [Draft]) -> Shelf { Shelf.read(older_shelf(drafts)) else panic("it's a shelf") }

// Takes turns until none is left. It returns the puzzles' ids and standings as they were settled.
fn settle(drafts: [Draft], open_id: Int = -1) -> List<(Int, Standing)> {
  shelf = shelf_of(drafts)
  var survey = Survey(), findings = Findings(), settled = List<(Int, Standing)>()
  while findings.next(shelf, open_id) is some(id) {
    findings.record(id, survey.take_turn(id, drafts[id]))
    standing = findings.standing(id, drafts[id])
    if standing is not :searching(_) { settled.push((id, standing)) }
  }

  expect survey.checks.is_empty()
  settled
}

test "every puzzle gets its standing, but for the open one" {
  drafts = Example.all.map(example => example.draft()) + [Draft(), drafted("ka\nmu", "dog")]
  expect settle(drafts, open_id: 2).sorted_by(it => it.0) == [
    (0, :ambiguous(2)),
    (1, :unambiguous),
    (3, :ambiguous(2)),
    (4, :unambiguous),
    (5, :interrupted(:by_limit, 500)),
    (6, :not_ready(:no_rows)),
    (7, :impossible),
  ]
}

test "searches that take turns find as many solutions as a slow solver does" {
  drafts =
    List.filled_by(12, seed => if seed < 8 { ordinary(seed) } else { ordinary_sentences(seed) })
  settled = settle(drafts)
  expect settled.size == drafts.size
  for (id, standing) in settled {
    match solve_by_backtracking(number(drafts[id]).puzzle).size {
      0 => expect standing == :impossible
      1 => expect standing is :unambiguous | :ambiguous_on_paper(_)
      count => expect standing == :ambiguous(count)
    }
  }
}

test "her pairs don't make a puzzle unambiguous" {
  var draft = drafted("ka\nmu", "dog\ncat")
  draft.pair(0, 0)
  expect settle([draft]) == [(0, :ambiguous(2))]
}

test "a long search pauses at its limit, and doesn't hold up a larger puzzle's short one" {
  (phrases, translations) = long_refutation()
  (long, short) = (drafted(phrases, translations), Example.hanu.draft())
  expect size_of(long) < size_of(short)
  expect settle([long, short]) == [(1, :unambiguous), (0, :interrupted(:by_limit, 0))]
}

test "a puzzle that's changed loses its finding, and its search starts again" {
  (before, after) = (Example.babel.draft(), drafted("ka", "dog"))
  var survey = Survey(), findings = Findings()
  for _ in 0..2 { findings.record(0, survey.take_turn(0, before)) }
  expect findings.standing(0, before) is :searching(count) and count > 0
  expect findings.standing(0, after) == :searching(0)

  for _ in 0..2 { findings.record(0, survey.take_turn(0, after)) }
  expect findings.standing(0, after) == :unambiguous and findings.next(shelf_of([after]), 1) is none
  expect findings.standing(0, before) == :searching(0) and findings.next(shelf_of([before]), 1) == 0
}
