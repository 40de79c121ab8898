// Works out how the saved puzzles stand without opening them. Their searches take turns.
import ../rules/pausing { Pause }
import ../rules/puzzle { Solution, solves }
import ../rules/search { Search, is_all_solutions }
import ./draft { Draft }
import ./gaps { first_gap }
import ./look_alikes { find_look_alikes }
import ./numbering { Numbered, number }
import ./shelf { Shelf }
import ./standing { Interruption, Standing }

// How one version of a puzzle stands, after its search has had this many turns.
pub type Finding { numbered: Numbered, standing: Standing, turns: Int }
  claim is_true_of(@standing, @numbered)

spec fn is_true_of(standing: Standing, numbered: Numbered) -> Bool {
  draft = numbered.draft
  match standing {
    :not_ready(gap) => first_gap(draft) == gap
    :searching(_) | :interrupted(_, _) => true
    :impossible => is_ready_with(0, numbered)
    :unambiguous => is_ready_with(1, numbered) and find_look_alikes(draft) is none
    :ambiguous_on_paper(rows) => is_ready_with(1, numbered) and find_look_alikes(draft) == rows
    :ambiguous(count) => is_ready_with(count, numbered) and count > 1
  }
}

// The draft has no gap, and exactly this many solutions.
spec fn is_ready_with(count: Int, numbered: Numbered) -> Bool {
  first_gap(numbered.draft) is none and any all: List<Solution> {
    all.size == count and all.all_distinct(it => it) and is_all_solutions(all, numbered.puzzle)
  }
}

pub fn Finding.of(
  numbered: Numbered,
  search: Search,
  interruption: Interruption? = none,
  turns: Int = 0,
) -> Finding {
  Finding { numbered, standing: Standing.of(numbered, search, interruption), turns }
}

// The latest finding for each puzzle, by its id.
pub type Findings { latest: Map<Int, Finding> }

pub fn Findings.new() -> Findings { Findings { latest: Map() } }

pub fn Findings.record(edit self, id: Int, take finding: Finding) { @latest[id] = finding }

// A finding says nothing once its puzzle has been changed.
fn Findings.about(self, id: Int, draft: Draft) -> read Finding? {
  finding = try @latest.get(id)
  if finding.numbered.draft == draft { finding } else { none }
}

pub fn Findings.standing(self, id: Int, draft: Draft) -> Standing {
  // The harm would be to give a puzzle another's verdict, or the one that it had before an edit.
  claim result is :searching(_)
    or (@latest.get(id) is some(it)
      and it.numbered.draft == draft
      and is_true_of(result, it.numbered))

  @about(id, draft)?.standing else :searching(0)
}

// The puzzle whose turn is next, which is the one that has cost the least so far. A large puzzle's
// turn takes far longer than a small one's. The open puzzle has a search of its own.
pub fn Findings.next(self, shelf: Shelf, open_id: Int) -> Int? {
  // The turns don't end while any other puzzle is still waiting for its verdict.
  claim if result is none {
    every at, draft in shelf.drafts {
      shelf.id_at(at) == open_id or @standing(shelf.id_at(at), draft) is not :searching(_)
    }
  }

  var waiting = List<(Int, Int, Int)>()
  for at, draft in shelf.drafts {
    id = shelf.id_at(at)
    if id == open_id or @standing(id, draft) is not :searching(_) { continue }
    (turns, size) = (@about(id, draft)?.turns else 0, size_of(draft))
    waiting.push((turns * size * size, size, id))
  }

  (try waiting.min()).2
}

fn size_of(draft: Draft) -> Int { draft.translations.sum(row => row.uses.size) }

// A turn has one step for the largest puzzles, and about twenty for an ordinary one.
fn steps_in_turn(draft: Draft) -> Int { 1 + 500 / max(size_of(draft), 1) }

// The searches that are under way, by their puzzles' ids.
pub type Survey { checks: Map<Int, Check> }

type Check { numbered: Numbered, search: Search, pause: Pause, turns: Int = 0 }

fn Check.new(draft: Draft) -> Check {
  numbered = number(draft)
  search = Search(numbered.puzzle)
  Check { numbered, pause: Pause.next(search), search }
}

// A first turn takes no steps, so that what needs no search is known before any long one begins.
fn Check.take_turn(edit self) -> Finding {
  for _ in 0..(if @turns == 0 { 0 } else { steps_in_turn(@numbered.draft) }) {
    if @search.is_finished() or @pause.is_due(@search) { break }
    @search.step()
  }

  @turns += 1
  interruption: Interruption? = if @pause.is_due(@search) { :by_limit } else { none }
  Finding.of(@numbered, @search, interruption: interruption, turns: @turns)
}

pub fn Survey.new() -> Survey { Survey { checks: Map() } }

// Goes on with a puzzle's search, or starts again if the puzzle has changed.
pub fn Survey.take_turn(edit self, id: Int, draft: Draft) -> Finding {
  claim result.numbered.draft == draft

  var check = match @checks.swap_remove(id) {
    some(begun) if begun.numbered.draft == draft => begun
    else => Check(draft)
  }

  finding = check.take_turn()
  if finding.standing is :searching(_) { @checks[id] = check }
  finding
}
