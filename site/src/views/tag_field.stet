// A translation's tags, as chips, and the field in which they're added and corrected.
import icons { Icon }
import widgets/combobox
import widgets/list_keys
import ../state/desk
import ../writing/entries
import ../writing/numbering { distinct }
import ../writing/spelling
import ../writing/translation { Translation }
import ./role_picker { RolePickers }
import ./undo_keys
import ./unentered

pub view TagField(translation: Translation, letter: Str) {
  var typed = ""

  // The tag that's been put back in the field. The row keeps it until its correction is entered.
  var correcting: Text? = none

  // What a screen reader is told of the latest change.
  var news = ""

  live chips = distinct(translation.tags()).filter(tag => tag != @correcting)
  live wanted = spelling.name(@typed)
  live offered = desk.numbered.meanings.filter(tag => tag.contains(@wanted))
  live list = combobox.choices(@offered, mode: :suggest, on.pick: enter([value]))

  // An option that she had moved to was for other text, so Enter mustn't take it now.
  fn fill(text: Str, corrected: Text? = none) {
    @list.close()
    @typed = text
    @correcting = corrected
  }

  // Every way of ending a tag comes here.
  fn enter(texts: [Text]) {
    tags = texts.map(text => spelling.name(text)).filter(tag => not tag.is_empty())
    corrected = copy @correcting
    fill("")
    change(corrected, tags)
  }

  fn change(corrected: Text?, tags: [Text]) {
    if corrected is none and tags.is_empty() { return }
    is_changed = desk.change(draft => {
      match corrected {
        none => draft.add_tags(translation.id, tags)
        some(tag) => draft.correct_tag(translation.id, tag, tags)
      }
    })

    if not is_changed { return }
    @news = if tags.is_empty() {
      "Removed: {corrected else ""}"
    } else {
      "Added: {tags.join(", ")}"
    }
  }

  // A separator that an undo puts back ends no tag, or that would change the puzzle.
  fn type_in(text: Str, input: TextEvent) {
    parts = if undo_keys.is_undo_or_redo(input) { [Text(text)] } else { entries.cut(@typed, text) }
    for part in parts[..parts.size - 1] { enter([part]) }
    @typed = parts[parts.size - 1]
    @list.start_over()
  }

  fn paste(pasted: TextEvent) {
    (from, to) = pasted.selection else return
    (before, after) = (Text(@typed[..from]), Text(@typed[to..]))
    parts = entries.cut(before + after, before + pasted.text + after)
    if parts.size == 1 { return }
    pasted.prevent_default()
    enter(parts)
  }

  fn open(tag: Text) {
    enter([@typed])
    fill(tag, corrected: tag)
    @news = "Editing: {tag}"
    Window.focus("tags-{letter}")
    Window.place_caret("tags-{letter}", tag)
  }

  fn repeat(tag: Text) {
    if is_typing_a_tag() { Window.focus("tags-{letter}") }
    enter([@typed])
    change(none, [tag])
  }

  fn remove(tag: Text) {
    enter([@typed])
    change(tag, [])
    Window.focus("tags-{letter}")
  }

  // The field is the place after the last chip.
  fn move_focus(move: list_keys.Move, from: Size) {
    to = list_keys.item_after(move, from, @chips.size + 1, :stop, _ => true) else return
    Window.focus_match("#tagger-{letter} .chip-remove, #tags-{letter}", to)
  }

  fn press_in_field(key: KeyEvent) {
    if @list.press(key) { return }
    match key.key {
      "Enter" => enter([@typed])
      "Escape" if @correcting is not none => fill("")
      "Backspace" if @typed.is_empty() and not key.repeat => {
        if @correcting is none { open(copy (@chips.last() else return)) } else { enter([]) }
      }
      "ArrowLeft" if @typed.is_empty() => move_focus(:previous, @chips.size)
      else => return
    }

    key.prevent_default()
  }

  fn press_on_chip(key: KeyEvent, tag: Text) {
    at = @chips.find(tag) else return
    match key.key {
      "Backspace" => open(tag)
      "Delete" | "Enter" | " " => remove(tag)
      else => move_focus(list_keys.move_for(key.key, :row) else return, at)
    }

    key.prevent_default()
  }

  <div class="tagger" id="tagger-{letter}">
    <div
      class="multi-select"
      on.click={
        if not event.target_is_self { return }
        Window.focus("tags-{letter}")
        @list.open()
      }
    >
      for tag in @chips {
        <Chip
          translation={translation}
          tag={tag}
          letter={letter}
          on.open={open(tag)}
          on.mousedown={if is_typing_a_tag() { event.prevent_default() }}
          on.repeat={repeat(tag)}
          on.remove={remove(tag)}
          on.press={press_on_chip(value, tag)}
        />
      }
      <input
        id="tags-{letter}"
        class.unentered={not @typed.is_empty() or @correcting is not none}
        type="text"
        role="combobox"
        aria-label="Tags of {letter}"
        aria-autocomplete="list"
        aria-expanded={@list.is_showing}
        aria-controls={@list.id}
        aria-activedescendant={@list.active_id}
        placeholder="Add a tag"
        autocapitalize="none"
        autocomplete="off"
        value={@typed}
        on.click={@list.open()}
        on.input={type_in(value, event)}
        on.paste={paste(event)}
        on.keydown={press_in_field(event)}
        on.blur={enter([@typed])}
      />
      <combobox.Listbox list={@list}>
        view row(tag) { {tag} }
      </combobox.Listbox>
      <span class="sr-only" role="status">{@news}</span>
    </div>
  </div>
}

// To leave a field enters its text, which could move a chip from under the pointer. So a chip, in
// any row, leaves the focus there until its press is over.
fn is_typing_a_tag() -> Bool {
  unentered.has_focus(among: ".tagger :not(:placeholder-shown)")
}

// A tag that's needed twice, as "plural" is in "dogs see cats", has a count, and a role for each
// use.
view Chip(
  translation: Translation,
  tag: Str,
  letter: Str,
  on.open,
  on.repeat,
  on.remove,
  on.press: KeyEvent,
  ...span,
) {
  times = translation.uses.count(use => use.tag == tag)

  <span class="chip" ...>
    <span
      class="tag-name"
      role="button"
      tabindex="-1"
      on.click={on.open()}
      on.keydown.enter={on.open()}
    >
      if times > 1 { "{times} × " } {tag}
    </span>
    <RolePickers translation={translation} tag={tag} letter={letter}/>
    <button
      type="button"
      class="plain repeat"
      aria-label="Repeat {tag} in {letter}"
      data-tip="Use this tag once more"
      on.click={on.repeat()}
    >
      <Icon name={icons.plus}/>
    </button>
    <span
      class="chip-remove"
      role="button"
      tabindex="-1"
      aria-label="Remove: {tag}"
      on.click={on.remove()}
      on.keydown={on.press(event)}
    >
      "×"
    </span>
  </span>
}
