// Where the writer enters her phrases and divides their words.
import icons { Icon }
import extra/sortable { Sortable }
import ../state/desk
import ../writing/draft { Phrase }
import ../writing/spelling
import ./labels
import ./row_adder { RowAdder }
import ./slips { Mark }

pub view PhraseEditor() {
  <section aria-label="Phrases">
    <h2>"Phrases"</h2>
    <p>"Divide each word into pieces. Type hyphens, or press between two letters."</p>
    <Sortable
      items={desk.draft.phrases}
      id={phrase => phrase.id}
      name={phrase => phrase.text}
      label="Phrases"
      by_handle_only={true}
      on.move={reorder(value)}
    >
      view row(phrase) { <PhraseRow phrase={phrase}/> }
    </Sortable>
    <RowAdder
      noun="phrase"
      example="na-mula zan"
      rows={desk.draft.phrases.size}
      add_row={(draft, line) => _ = draft.add_phrase(line)}
    />
  </section>
}

fn reorder(move: sortable.Move<Int>) {
  var ids = desk.draft.phrases.map(phrase => phrase.id)
  move.apply(edit ids, id => id)
  desk.change(draft => draft.order_phrases(ids))
}

view PhraseRow(phrase: Phrase) {
  number = labels.number(desk.draft.phrase_at(phrase.id) else return)

  <div class="entry">
    <span class="label">{number}</span>
    <input
      aria-label="Phrase {number}"
      autocapitalize="none"
      spellcheck="false"
      value={phrase.text}
      on.input={desk.change(draft => draft.respell(phrase.id, value), field: "phrase {phrase.id}")}
    />
    <button
      class="small ghost icon"
      aria-label="Remove phrase {number}"
      on.click={desk.change(draft => draft.remove_phrase(phrase.id))}
    >
      <Icon name={icons.x}/>
    </button>
    <Cutter phrase={phrase}/>
  </div>
}

// The gaps are left out of the tab order, since a hyphen does the same from the keyboard.
view Cutter(phrase: Phrase) {
  fn toggle(word: Int, letter: Int) {
    text = spelling.toggle_cut(phrase.text, word, letter)
    desk.change(draft => draft.respell(phrase.id, text))
  }

  <div class="cutter">
    for word, written in spelling.written_words(phrase.text) key word {
      letters = spelling.letters(written.pieces)
      <span class="cut-word">
        for at, letter in letters key at {
          piece = desk.numbered.piece(letter.piece) else 0
          if at > 0 {
            before = letters[..at].map(each => each.text).join("")
            <button
              class="plain gap"
              tabindex="-1"
              aria-label="Cut {written.pieces.join("")} after {before}"
              aria-pressed={letter.starts_piece}
              style.--hue={labels.hue(piece)}
              on.click={toggle(word, at)}
            ></button>
          }
          <span class="letter" style.--hue={labels.hue(piece)}>{letter.text}</span>
        }
        <Mark text={written.mark}/>
      </span>
    }
  </div>
}
