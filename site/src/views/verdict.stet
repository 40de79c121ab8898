// Says how many solutions the puzzle has, or that this isn't known.
import icons { Icon }
import ../rules/flaws { Flaw, count_of_size, find_flaw }
import ../rules/puzzle { occurrences }
import ../state/desk
import ../state/searches
import ../writing/gaps { Gap }
import ../writing/look_alikes { LookAlikes }
import ../writing/standing { Interruption, Standing }
import ./labels

type Tone = waiting | good | rival | bad
data Heading { tone: Tone, words: Text }

fn heading_for(standing: Standing) -> Heading {
  // No other standing is called unambiguous, or gets its green badge.
  claim (result.words == "Unambiguous") == (standing == :unambiguous)
  claim (result.tone == :good) == (standing == :unambiguous)

  (tone, words): (Tone, Text) = match standing {
    :not_ready(_) => (:waiting, "Not ready to check")
    :searching(_) => (:waiting, "Searching…")
    :interrupted(_, count) => (if count > 1 { :rival } else { :waiting }, "Search interrupted")
    :unambiguous => (:good, "Unambiguous")
    :ambiguous_on_paper(_) => (:rival, "Ambiguous on paper")
    :ambiguous(_) => (:rival, "Ambiguous")
    :impossible => (:bad, "No solution")
  }

  Heading { tone, words }
}

// The standing has to be the open puzzle's.
fn explain(standing: Standing) -> Text {
  match standing {
    :not_ready(gap) => explain_gap(gap)
    :searching(count) => "{solutions(count)} so far."
    :interrupted(cause, count) => explain_interruption(cause, count)
    :unambiguous => "The search finished, and found exactly one solution."
    :ambiguous_on_paper(rows) => explain_look_alikes(rows)
    :ambiguous(count) => "The search finished, and found {solutions(count)}."
    :impossible => explain_flaw(find_flaw(desk.puzzle))
  }
}

fn explain_interruption(cause: Interruption, count: Int) -> Text {
  stopped = match cause {
    :by_writer => "You stopped it"
    :by_limit => "It paused"
  }

  known = match count {
    0 => "before it found a solution. There may be none, one or many."
    1 => "after 1 solution, so it isn't known whether there's a second."
    else => "after {solutions(count)}. The puzzle is ambiguous, and there may be more."
  }

  "{stopped} {known}"
}

fn solutions(count: Int) -> Text { count.with_noun("solution", "solutions") }

fn explain_gap(gap: Gap) -> Text {
  match gap {
    :no_rows => "Add some phrases and their translations. The search runs as you write."
    :blank_phrase(at) => "Phrase {labels.number(at)} is blank."
    :untagged_translation(at) => "Translation {labels.letter(at)} has no tags yet."
    :blank_translation(at) => "Translation {labels.letter(at)} is blank."
    :reworded_translation(at) => "Translation {labels.letter(at)} was reworded. Check its tags."
    :tag_without_role(at) => "Translation {labels.letter(at)} has a tag with no role."
  }
}

fn explain_look_alikes(rows: LookAlikes) -> Text {
  named = match rows {
    :phrases(a, b) => "phrases {labels.number(a)} and {labels.number(b)}"
    :translations(a, b) => "translations {labels.letter(a)} and {labels.letter(b)}"
  }

  "The pieces and tags allow one solution, but {named} read the same, so a solver could swap them."
}

fn explain_flaw(flaw: Flaw?) -> Text {
  puzzle = desk.puzzle
  pieces = puzzle.piece_count.with_noun("different piece", "different pieces")
  meanings = puzzle.meaning_count.with_noun("different tag", "different tags")
  match flaw {
    none if puzzle.grammar is not none => {
      "The search finished, and no pairing keeps the roles and gives every piece one meaning. Make the pairs that you intended, and see which clashes."
    }
    none => "The search finished, and no pairing gives every piece one meaning. Make the pairs that you intended, and see which clashes."
    some(:unequal_lists) => {
      "The puzzle has {phrases(puzzle.phrases.size)} but {translations(puzzle.translations.size)}."
    }
    some(:unequal_sizes(size)) => {
      said = "{phrases(count_of_size(puzzle.phrases, size))} of {size.with_noun("piece", "pieces")}"
      tagged = translations(count_of_size(puzzle.translations, size))
      "The puzzle has {said} but {tagged} with {size.with_noun("tag", "tags")}. Each piece needs one tag."
    }
    some(:too_many_pieces) => {
      "The puzzle has {pieces} but only {meanings}. Look for a misspelling, or let pieces share a meaning."
    }
    some(:too_many_meanings) => {
      "The puzzle has {meanings} but only {pieces}. Look for a tag that's written in two ways."
    }
    some(:unmatched_piece(piece)) => {
      times = occurrences(puzzle.phrases.flatten(), piece).with_noun("time", "times")
      often = if puzzle.allows_synonyms { "that often" } else { "exactly that often" }
      "The piece “{desk.numbered.pieces[piece]}” occurs {times}, and no tag is used {often}."
    }
  }
}

fn phrases(count: Int) -> Text { count.with_noun("phrase", "phrases") }

fn translations(count: Int) -> Text { count.with_noun("translation", "translations") }

table icon(tone: Tone) -> icons.Drawing {
  :waiting => icons.hourglass
  :good    => icons.badge_check
  :rival   => icons.split
  :bad     => icons.circle_slash
}

// The heading alone, for a list of puzzles.
pub view VerdictLine(standing: Standing) {
  live heading = heading_for(standing)

  <small class="verdict-line verdict-{@heading.tone.name}">
    <Icon name={icon(@heading.tone)}/>
    if standing is :ambiguous(count) {
      "{@heading.words}, {solutions(count)}"
    } else {
      {@heading.words}
    }
  </small>
}

pub view VerdictCard() {
  live heading = heading_for(searches.standing)
  live is_running = searches.unaided.is_running

  <section class="panel verdict verdict-{@heading.tone.name}" aria-label="Verdict">
    <div role="status" aria-busy={@is_running}>
      <h2><Icon name={icon(@heading.tone)}/>{@heading.words}</h2>
      <p>{explain(searches.standing)}</p>
    </div>
    if searches.standing is :searching(_) | :interrupted(_, _) {
      <button
        class="small"
        on.click={if @is_running { searches.stop_all() } else { searches.resume_all() }}
      >
        if @is_running { "Stop" } else { "Keep searching" }
      </button>
    }
    if searches.standing is not :not_ready(_) {
      <small>"Judged without your pairs, as a solver would."</small>
    }
  </section>
}
