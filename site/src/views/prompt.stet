// The line above the board, which says what follows from the last move and what to do next.
import ../rules/clashes { Clash }
import ../rules/puzzle { Solution }
import ../state/desk
import ../state/focus
import ../state/rivals
import ../state/searches
import ../writing/spelling
import ./board { Pick }
import ./labels
import ./objections { sizes }
import ./threads { Thread }
import ./word_order { describe_order }

live forced = board.threads.filter(thread => thread.kind == :forced)

pub view Prompt() {
  <div
    class="prompt"
    class.wrong={board.picked is none and focus.outlook.is_dead_end}
    role="status"
  >
    if rivals.compared is some((answer, rival)) {
      <Legend answer={answer} rival={rival}/>
    } else if board.picked is some(pick) {
      <Picking pick={pick}/>
    } else if board.clashes.first() is some(clash) {
      <p>{explain_clash(clash)}</p>
      <Unpair phrase={clash.phrase}/>
    } else if focus.outlook.is_dead_end {
      <DeadEnd/>
    } else if not @forced.is_empty() {
      <p>
        <b>"Forced: {@forced.map(it => labels.pair(it.phrase, it.translation)).join(", ")}. "</b>
        "Accept, or pair any phrase with a translation."
      </p>
      <button class="small" on.click={accept(@forced)}>"Accept forced pairs"</button>
    } else if desk.pins.translation_of.size < desk.draft.phrases.size {
      <p>"No pair is forced yet. Pick a phrase, and then its translation."</p>
    } else if searches.pinned.search.found.is_empty() {
      <p>"Every phrase is paired. The search hasn't yet found meanings that fit."</p>
    } else {
      <p>"Every phrase is paired, and every piece can keep one meaning throughout."</p>
    }
  </div>
}

// Looking ahead shows all that's forced only once the search behind it has finished.
pub view LookAheadNotice() {
  if focus.reasoning == :look_ahead and searches.pinned.interruption is not none {
    <p class="alert look-ahead" role="status">
      "The look ahead was interrupted, so more may be forced than is shown."
      <button class="link" on.click={searches.pinned.resume()}>"Look further"</button>
    </p>
  }
}

fn accept(threads: [Thread]) {
  desk.pair_all(threads.map(thread => (thread.phrase, thread.translation)))
}

view Legend(answer: Solution, rival: Solution) {
  <p class="legend">
    <span class="ours">
      if rivals.is_answer_chosen { "Your answer" } else { "First solution" }
      if describe_order(answer) is some(order) { <small>" {order}"</small> }
    </span>
    <span class="theirs">
      "Rival"
      if describe_order(rival) is some(order) { <small>" {order}"</small> }
    </span>
    <span>"Both"</span>
  </p>
  <button class="small" on.click={rivals.compare(false)}>"Back to my pairs"</button>
}

view Picking(pick: Pick) {
  match pick {
    :phrase(at) => {
      phrase = desk.draft.phrases.get(at) else return
      <p>"Now pick the translation of " <Closing text={spelling.undivided(phrase.text)}/></p>
      <Unpair phrase={at}/>
    }
    :translation(at) => {
      translation = desk.draft.translations.get(at) else return
      <p>"Now pick the phrase that means " <Closing text={translation.text}/></p>
      if board.threads.first_where(thread => thread.translation == at) is some(thread) {
        <Unpair phrase={thread.phrase}/>
      }
    }
  }
}

// A row's text at the end of a sentence, which needs no second full stop.
view Closing(text: Str) {
  <b>{text}</b>
  if spelling.closing_mark(text).is_empty() { "." }
}

// Draws nothing if the phrase isn't paired.
view Unpair(phrase: Int) {
  if desk.pins.translation_of.get(phrase) is some(translation) {
    <button class="small" on.click={desk.unpair(phrase)}>
      "Unpair {labels.pair(phrase, translation)}"
    </button>
  }
}

view DeadEnd() {
  if searches.has_no_solution or desk.pins.is_empty() {
    <p>
      "The puzzle has no solution as it stands, so your pairs are only compared with each other."
    </p>
  } else if desk.pins.meaning_of.is_empty() {
    <p>"A dead end: no solution has all of your pairs."</p>
    <Unpair phrase={desk.pins.translation_of.keys().last() else 0}/>
  } else {
    <p>"A dead end: no solution has all of your pairs and chosen meanings."</p>
    <button class="small" on.click={desk.change(draft => draft.clear_meanings())}>
      "Clear chosen meanings"
    </button>
  }
}

fn explain_clash(clash: Clash) -> Text {
  pair = labels.pair(clash.phrase, clash.translation)
  match clash.cause {
    :different_sizes => "{pair} can't be right: {sizes(clash.phrase, clash.translation)}."
    :own_roles =>
      "{pair} clashes because of roles: the phrase's words can't say the translation's parts."
    :roles_with_earlier if desk.puzzle.has_one_order() =>
      "{pair} clashes because of roles: no one word order suits it and your earlier pairs."
    :roles_with_earlier =>
      "{pair} clashes because of roles: with your earlier pairs, some part has no words to say it."
    :no_meaning_for(piece) =>
      "{pair} clashes: it leaves no meaning for “{desk.numbered.pieces[piece]}”."
    :own_tags =>
      "{pair} clashes: no meanings let the phrase's pieces supply the translation's tags."
    :tags_with_earlier => "{pair} clashes: no meanings suit it and your earlier pairs."
  }
}

pub view BoardTools() {
  <div class="row">
    <div class="segmented" role="group" aria-label="Reasoning">
      <button
        class="small"
        data-tip="Show what follows in one step from your own pairs"
        aria-pressed={focus.reasoning == :step_by_step}
        on.click={focus.reason(:step_by_step)}
      >
        "Step by step"
      </button>
      <button
        class="small"
        data-tip="Use the search, and show all that your pairs imply"
        aria-pressed={focus.reasoning == :look_ahead}
        on.click={focus.reason(:look_ahead)}
      >
        "Look ahead"
      </button>
    </div>
    <button
      class="small ghost"
      disabled={desk.pins.is_empty()}
      on.click={desk.change(draft => draft.clear_answer())}
    >
      "Clear pairs"
    </button>
  </div>
}
