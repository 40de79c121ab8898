// Where the writer enters her translations and tags them.
import icons { Icon }
import extra/sortable { Sortable }
import widgets/combobox { MultiSelect, Option }
import ../state/desk
import ../writing/draft { Translation }
import ../writing/numbering { distinct }
import ../writing/spelling
import ./labels
import ./role_picker { RolePickers }
import ./row_adder { RowAdder }

pub view TranslationEditor() {
  <section aria-label="Translations">
    <h2>"Translations"</h2>
    <p>
      "Give each one a tag for every piece of its phrase. The page makes a first guess. In a sentence, give each tag a role too, starting with the verb."
    </p>
    <Sortable
      items={desk.draft.translations}
      id={translation => translation.id}
      name={translation => translation.text}
      label="Translations"
      by_handle_only={true}
      on.move={reorder(value)}
    >
      view row(translation) { <TranslationRow translation={translation}/> }
    </Sortable>
    <RowAdder
      noun="translation"
      example="my red boat"
      rows={desk.draft.translations.size}
      on.add={add(value)}
    />
  </section>
}

fn add(lines: [Text]) {
  desk.change(draft => {
    for line in lines {
      known = draft.translations.flat_map(translation => translation.tags)
      _ = draft.add_translation(line, spelling.guess_tags(line, known))
    }
  })
}

fn reorder(move: sortable.Move<Int>) {
  var ids = desk.draft.translations.map(translation => translation.id)
  move.apply(edit ids, id => id)
  desk.change(draft => draft.order_translations(ids))
}

view TranslationRow(translation: Translation) {
  letter = labels.letter(desk.draft.translation_at(translation.id) else return)

  <div class="entry" tabindex="-1">
    <span class="label">{letter}</span>
    <input
      class="english"
      aria-label="Translation {letter}"
      value={translation.text}
      on.input={desk.change(
        draft => draft.reword(translation.id, value),
        field: "translation {translation.id}",
      )}
    />
    <button
      class="small ghost icon"
      aria-label="Remove translation {letter}"
      on.click={desk.change(draft => draft.remove_translation(translation.id))}
    >
      <Icon name={icons.x}/>
    </button>
    <TagField translation={translation} letter={letter}/>
    if not translation.roles.is_empty() {
      <button
        class="link clear-roles"
        aria-label="Clear roles of {letter}"
        on.click={desk.change(draft => draft.clear_roles(translation.id))}
      >
        "Clear roles"
      </button>
    }
    if translation.needs_checking() {
      <div class="reworded">
        <span id="reworded-{letter}">"{letter} was reworded."</span>
        <button
          class="small"
          aria-describedby="reworded-{letter}"
          on.click={desk.change(draft => draft.confirm_tags(translation.id))}
        >
          "Tags are right"
        </button>
      </div>
    }
  </div>
}

// The field holds each tag once. One that's needed twice, as "plural" is in "dogs see cats", has a
// count on its chip, and a role for each use.
view TagField(translation: Translation, letter: Str) {
  var typed = ""
  live known = offered_for(spelling.name(@typed))

  fn times(tag: Str) -> Int { translation.tags.count(other => other == tag) }

  fn retag(tags: [Text]) { desk.change(draft => draft.retag(translation.id, tags)) }

  fn choose(options: [Option]) {
    names = distinct(options.map(option => spelling.name(option.value)))

    // Tags that come as another goes are its correction, and take each of its places. The others
    // stay where they are, since the guess at their roles goes by that.
    gone = translation.tags.first_where(tag => not names.has(tag))
    new = names.filter(tag => not translation.tags.has(tag))
    kept = translation.tags.flat_map(tag => {
      if names.has(tag) { [tag] } else if tag == gone { new } else { [] }
    })

    retag(if gone is none { kept + new } else { kept })
  }

  <div class="tagger">
    <MultiSelect
      aria-label="Tags of {letter}"
      placeholder="Add a tag"
      autocapitalize="none"
      allows_custom={true}
      chosen={as_options(distinct(translation.tags))}
      options={as_options(@known)}
      on.search={@typed = value}
      on.change={choose(value)}
    >
      view chip(tag) {
        <span class="tag-name">
          if times(tag.value) > 1 { "{times(tag.value)} × " } {tag.label}
        </span>
      }
      view buttons(tag) {
        <RolePickers translation={translation} tag={tag.value} letter={letter}/>
        <button
          type="button"
          class="plain repeat"
          aria-label="Repeat {tag.label} in {letter}"
          data-tip="Use this tag once more"
          on.click={retag(translation.tags + [tag.value])}
        >
          <Icon name={icons.plus}/>
        </button>
      }
    </MultiSelect>
  </div>
}

// Enter takes the first of these. Sentences are guessed to have tags such as "sees" and "cats", and
// she has to be able to correct those to "see" and "cat".
fn offered_for(typed: Text) -> List<Text> {
  known = desk.numbered.meanings.filter(meaning => meaning.contains(typed))
  is_stem = not typed.is_empty() and (known.has("{typed}s") or known.has("{typed}es"))
  if is_stem { distinct([typed] + known) } else { known }
}

fn as_options(tags: [Text]) -> List<Option> { tags.map(tag => Option { value: tag, label: tag }) }
