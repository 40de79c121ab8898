// Where the writer enters her translations and tags them.
import icons { Icon }
import extra/sortable { Sortable }
import widgets/combobox { MultiSelect, Option }
import ../state/desk
import ../writing/draft { Translation }
import ../writing/numbering { distinct }
import ../writing/spelling
import ./labels
import ./row_adder { RowAdder }

pub view TranslationEditor() {
  <section aria-label="Translations">
    <h2>"Translations"</h2>
    <p>"Give each one a tag for every piece of its phrase. The page makes a first guess."</p>
    <Sortable
      items={desk.draft.translations}
      id={translation => translation.id}
      name={translation => translation.text}
      label="Translations"
      by_handle_only={true}
      on.move={reorder(value)}
    >
      view row(translation) { <TranslationRow translation={translation}/> }
    </Sortable>
    <RowAdder
      noun="translation"
      example="my red boat"
      rows={desk.draft.translations.size}
      on.add={add(value)}
    />
  </section>
}

fn add(lines: [Text]) {
  desk.change(draft => {
    for line in lines {
      known = draft.translations.flat_map(translation => translation.tags)
      _ = draft.add_translation(line, spelling.guess_tags(line, known))
    }
  })
}

fn reorder(move: sortable.Move<Int>) {
  var ids = desk.draft.translations.map(translation => translation.id)
  move.apply(edit ids, id => id)
  desk.change(draft => draft.order_translations(ids))
}

view TranslationRow(translation: Translation) {
  letter = labels.letter(desk.draft.translation_at(translation.id) else return)

  <div class="entry" tabindex="-1">
    <span class="label">{letter}</span>
    <input
      class="english"
      aria-label="Translation {letter}"
      value={translation.text}
      on.input={desk.change(
        draft => draft.reword(translation.id, value),
        field: "translation {translation.id}",
      )}
    />
    <button
      class="small ghost icon"
      aria-label="Remove translation {letter}"
      on.click={desk.change(draft => draft.remove_translation(translation.id))}
    >
      <Icon name={icons.x}/>
    </button>
    <TagField translation={translation} letter={letter}/>
    if translation.needs_checking() {
      <div class="reworded">
        <span id="reworded-{letter}">"{letter} was reworded."</span>
        <button
          class="small"
          aria-describedby="reworded-{letter}"
          on.click={desk.change(draft => draft.confirm_tags(translation.id))}
        >
          "Tags are right"
        </button>
      </div>
    }
  </div>
}

// The field holds each tag once. One that's needed twice, as "plural" is in "dogs see cats", has a
// count on its chip.
view TagField(translation: Translation, letter: Str) {
  var typed = ""
  live known = desk.numbered.meanings.filter(meaning => meaning.contains(spelling.name(@typed)))

  fn times(tag: Str) -> Int { translation.tags.count(other => other == tag) }

  fn retag(tags: [Text]) { desk.change(draft => draft.retag(translation.id, tags)) }

  fn choose(options: [Option]) {
    names = distinct(options.map(option => spelling.name(option.value)))

    // Tags that come as another goes are its correction, and take its count.
    gone = translation.tags.first_where(tag => not names.has(tag))
    times_if_new = gone.map(tag => times(tag)) else 1
    retag(names.flat_map(tag => {
      List.filled(if translation.tags.has(tag) { times(tag) } else { times_if_new }, tag)
    }))
  }

  <div class="tagger">
    <MultiSelect
      aria-label="Tags of {letter}"
      placeholder="Add a tag"
      autocapitalize="none"
      allows_custom={true}
      chosen={as_options(distinct(translation.tags))}
      options={as_options(@known)}
      on.search={@typed = value}
      on.change={choose(value)}
    >
      view chip(tag) {
        <span class="tag-name">
          if times(tag.value) > 1 { "{times(tag.value)} × " } {tag.label}
        </span>
      }
      view buttons(tag) {
        <button
          type="button"
          class="plain repeat"
          aria-label="Repeat {tag.label} in {letter}"
          data-tip="Use this tag once more"
          on.click={retag(translation.tags + [tag.value])}
        >
          <Icon name={icons.plus}/>
        </button>
      }
    </MultiSelect>
  </div>
}

fn as_options(tags: [Text]) -> List<Option> { tags.map(tag => Option { value: tag, label: tag }) }
