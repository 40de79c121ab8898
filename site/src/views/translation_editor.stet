// Where the writer enters her translations and tags them.
import icons { Icon }
import extra/sortable { Sortable }
import ../state/desk
import ../writing/draft { Draft }
import ../writing/spelling
import ../writing/translation { Translation }
import ./labels
import ./row_adder { RowAdder }
import ./tag_field { TagField }

pub view TranslationEditor() {
  <section aria-label="Translations">
    <h2>"Translations"</h2>
    <p>
      "Give each one a tag for every piece of its phrase. The page makes a first guess. In a sentence, give each tag a role too, starting with the verb."
    </p>
    <Sortable
      items={desk.draft.translations}
      id={translation => translation.id}
      name={translation => translation.text}
      label="Translations"
      by_handle_only={true}
      on.move={reorder(value)}
    >
      view row(translation) { <TranslationRow translation={translation}/> }
    </Sortable>
    <RowAdder
      noun="translation"
      example="my red boat"
      rows={desk.draft.translations.size}
      add_row={add_with_guessed_tags}
    />
  </section>
}

fn add_with_guessed_tags(edit draft: Draft, line: Str) {
  known = draft.translations.flat_map(translation => translation.tags())
  _ = draft.add_translation(line, spelling.guess_tags(line, known))
}

fn reorder(move: sortable.Move<Int>) {
  var ids = desk.draft.translations.map(translation => translation.id)
  move.apply(edit ids, id => id)
  desk.change(draft => draft.order_translations(ids))
}

view TranslationRow(translation: Translation) {
  letter = labels.letter(desk.draft.translation_at(translation.id) else return)

  <div class="entry" tabindex="-1">
    <span class="label">{letter}</span>
    <input
      class="english"
      aria-label="Translation {letter}"
      value={translation.text}
      on.input={desk.change(
        draft => draft.reword(translation.id, value),
        field: "translation {translation.id}",
      )}
    />
    <button
      class="small ghost icon"
      aria-label="Remove translation {letter}"
      on.click={desk.change(draft => draft.remove_translation(translation.id))}
    >
      <Icon name={icons.x}/>
    </button>
    <TagField translation={translation} letter={letter}/>
    if translation.has_any_role() {
      <button
        class="link clear-roles"
        aria-label="Clear roles of {letter}"
        on.click={desk.change(draft => draft.clear_roles(translation.id))}
      >
        "Clear roles"
      </button>
    }
    if translation.needs_checking() {
      <div class="reworded">
        <span id="reworded-{letter}">"{letter} was reworded."</span>
        <button
          class="small"
          aria-describedby="reworded-{letter}"
          on.click={desk.change(draft => draft.confirm_tags(translation.id))}
        >
          "Tags are right"
        </button>
      </div>
    }
  </div>
}
