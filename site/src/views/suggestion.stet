// Offers an extra phrase that tells the writer's answer from its rivals.
import icons { Icon }
import ../rules/puzzle { Solution }
import ../state/desk
import ../state/rivals
import ../state/searches
import ../state/unadded
import ../writing/draft { max_rows }
import ../writing/suggestions { Suggestion, suggest }
import ./labels
import ./slips { GlossedPhrase }

pub view SuggestionCard() {
  answer = rivals.answer else return

  if not rivals.rivals.is_empty() {
    <Offers answer={answer} key={(desk.puzzle, desk.numbered.pieces, desk.numbered.meanings)}/>
  }
}

view Offers(answer: Solution) {
  live offers = suggest(desk.draft, answer, rivals.rivals)
  var turns = 0

  <section class="panel suggestion" aria-label="Suggested phrase">
    <header>
      <h2><Icon name={icons.lightbulb}/>"Tell them apart"</h2>
      if @offers.size > 1 {
        <button class="small ghost" on.click={@turns += 1}>"Try another"</button>
      }
    </header>
    if @offers.get(@turns % max(@offers.size, 1)) is some(offer) {
      <Offer offer={offer} answer={answer} key={offer}/>
    } else {
      <p>{explain_no_offer(answer)}</p>
    }
  </section>
}

view Offer(offer: Suggestion, answer: Solution) {
  // Her wording belongs to this phrase with these tags, whenever it's offered.
  live field = "{offer.phrase} = {offer.tags.join(" ")}"
  live translation = unadded.text_in(@field) else offer.translation
  live is_full = desk.draft.phrases.size >= max_rows

  fn add() {
    chosen = Suggestion { ..offer, translation: @translation.trim() }
    desk.change(draft => _ = chosen.add_to(edit draft))
  }

  <form on.submit={add()}>
    <div class="specimen">
      <GlossedPhrase text={offer.phrase}>
        view gloss(piece) { <b>{desk.numbered.meanings[answer.meaning_of[piece]]}</b> }
      </GlossedPhrase>
      <input
        class="english"
        class.unentered={not @translation.is_empty()}
        aria-label="Its translation"
        value={@translation}
        on.input={unadded.keep(@field, value)}
      />
    </div>
    if not offer.roles.is_empty() {
      <small class="offered-roles">{describe_roles(offer)}</small>
    }
    <p class="effect">{describe_effect(offer)}</p>
    <small>"The English is a guess, so check it."</small>
    if offer.is_doubtful {
      <small>"It follows no pattern in your other phrases, so check its grammar."</small>
    }
    if not rivals.is_answer_chosen {
      <small>"This supposes that you mean the first solution."</small>
    }
    if @is_full {
      <small>"The puzzle is full. Remove a phrase to make room."</small>
    }
    <button class="primary" disabled={@is_full or @translation.is_blank()}>
      "Add this phrase"
    </button>
  </form>
}

fn describe_roles(offer: Suggestion) -> Text {
  roles = List.filled_by(offer.tags.size, at => "{offer.tags[at]} ({offer.roles[at].name})")
  "Its tags: {roles.join(", ")}."
}

fn describe_effect(offer: Suggestion) -> Text {
  found = if searches.unaided.search.is_finished() { "" } else { " found so far" }
  ruled_out = match rivals.rivals.size {
    1 => "It rules out the rival{found}."
    count => "It rules out {offer.rivals_ruled_out.with_commas()} of the {count.with_commas()} rivals{found}."
  }

  match offer.outcome {
    :unambiguous => "{ruled_out} With it added, a finished search finds exactly one solution."
    :ambiguous(count) => "{ruled_out} With it added, there would be {count} solutions."
    else => "{ruled_out} Add it to see what's left."
  }
}

fn explain_no_offer(answer: Solution) -> Text {
  (first, second) = find_twins(answer)
    else return "No small change to one of your phrases would do it. Try writing a longer one."

  mend = if not [first, second].all(at => desk.draft.translations[at].has_all_roles()) {
    "the order of the pieces isn't evidence without roles. Give their tags roles, or change one of them"
  } else if desk.draft.has_free_order {
    "word order is free. Change one of them"
  } else {
    "their roles don't tell them apart. Change one of them"
  }

  "No extra phrase can help while translations {labels.letter(first)} and {labels.letter(second)} have the same tags, since {mend}."
}

// A rival with the very same meanings can only have swapped translations whose tags are the same.
// If it allows every word order that the answer does, it would accept any phrase of hers.
fn find_twins(answer: Solution) -> (Int, Int)? {
  orders = desk.puzzle.orders_open_to(answer)
  rival = try rivals.rivals.first_where(rival => {
    if rival.meaning_of != answer.meaning_of { return false }
    theirs = desk.puzzle.orders_open_to(rival)
    orders.all(order => theirs.has(order))
  })

  for phrase, ours in answer.translation_of {
    theirs = rival.translation_of[phrase]
    if ours != theirs { return (min(ours, theirs), max(ours, theirs)) }
  }

  none
}
