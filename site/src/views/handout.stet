// The puzzle as a solver gets it, ready to print.
import icons { Icon }
import ../rules/answers { agrees_with }
import ../rules/puzzle { Solution }
import ../state/desk
import ../state/rivals
import ../state/searches
import ../writing/shuffling { count_beside, shuffle }
import ../writing/spelling
import ../writing/standing { Standing }
import ./labels
import ./word_order { describe_order }

pub view ShuffleButton() {
  fn reorder() {
    (answer, seed) = (copy rivals.answer, Random.below(1 << 32))
    desk.change(draft => shuffle(edit draft, answer, seed))
  }

  <button disabled={desk.draft.translations.size < 2} on.click={reorder()}>
    <Icon name={icons.shuffle}/>
    "Shuffle translations"
  </button>
}

const not_shown = "This puzzle hasn't been shown to have exactly one solution."

live warnings = find_warnings(searches.standing)

fn find_warnings(standing: Standing) -> List<Text> {
  claim standing == :unambiguous or result.first() == not_shown

  var found = List<Text>()
  if standing != :unambiguous { found.push(not_shown) }

  answer = rivals.answer else return found
  if not agrees_with(answer, desk.pins) {
    found.push("The answer key disagrees with your own pairs.")
  }

  beside = count_beside(answer)
  if beside > 0 and answer.translation_of.size > 1 {
    found.push("{beside.with_noun("translation is", "translations are")} beside the right phrase.")
  }

  found
}

pub view Handout() {
  var shows_cuts = false
  var shows_key = false

  <div class="handout">
    <div class="row settings">
      <button class="primary" on.click={Window.print()}>
        <Icon name={icons.printer}/>"Print this"
      </button>
      <ShuffleButton/>
      <label><input type="checkbox" checked={edit @shows_cuts}/>"Show the pieces"</label>
      <label><input type="checkbox" checked={edit @shows_key}/>"Answer key"</label>
    </div>
    if not @warnings.is_empty() { <p class="alert warning">{@warnings.join(" ")}</p> }
    <Sheet shows_cuts={@shows_cuts}/>
    if @shows_key { <Key answer={rivals.answer}/> }
  </div>
}

view Sheet(shows_cuts: Bool) {
  <article class="sheet light">
    <h2>{desk.draft.name()}</h2>
    <p>
      "Here are some phrases in an unfamiliar language, and their translations out of order. "
      "Match each phrase with its translation, and work out what each piece means."
    </p>
    <div class="sheet-lists">
      <ol>
        for phrase in desk.draft.phrases {
          shown = if shows_cuts {
            spelling.divided(spelling.written_words(phrase.text))
          } else {
            spelling.undivided(phrase.text)
          }
          <li><b>{shown}</b></li>
        }
      </ol>
      <ol class="lettered">
        for translation in desk.draft.translations { <li><i>{translation.text}</i></li> }
      </ol>
    </div>
  </article>
}

fn key_heading(standing: Standing) -> Text {
  claim (result == "The answer") == (standing == :unambiguous)

  if standing == :unambiguous { "The answer" } else { "A possible answer" }
}

view Key(answer: Solution?) {
  <article class="sheet key light">
    <h2>{key_heading(searches.standing)}</h2>
    if answer is some(solution) {
      <ul class="key-pairs">
        for phrase, translation in solution.translation_of key phrase {
          <li>{labels.pair(phrase, translation)}</li>
        }
      </ul>
      <ul class="key-pieces">
        for piece, meaning in solution.meaning_of key piece {
          <li><b>{desk.numbered.pieces[piece]}</b>" " <i>{desk.numbered.meanings[meaning]}</i></li>
        }
      </ul>
      if describe_order(solution) is some(order) { <p class="key-order">{order}</p> }
    } else {
      <p>"No solution has been found."</p>
    }
  </article>
}
