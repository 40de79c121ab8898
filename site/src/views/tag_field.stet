// A translation's tags, as chips, and the field in which they're added and corrected.
import icons { Icon }
import widgets/combobox
import widgets/list_keys
import ../writing/entries
import ../writing/translation { Translation }
import ./role_picker { RolePickers }
import ./tag_entry { tag_entry }
import ./undo_keys
import ./unentered

pub view TagField(translation: Translation, letter: Str) {
  live entry = tag_entry(translation)

  // A separator that an undo puts back ends no tag, or that would change the puzzle.
  fn type_in(text: Str, input: TextEvent) {
    parts = if undo_keys.is_undo_or_redo(input) {
      [Text(text)]
    } else {
      entries.cut(@entry.typed, text)
    }

    for part in parts[..parts.size - 1] { @entry.enter([part]) }
    @entry.keep_typing(parts[parts.size - 1])
  }

  fn paste(pasted: TextEvent) {
    (from, to) = pasted.selection else return
    (before, after) = (Text(@entry.typed[..from]), Text(@entry.typed[to..]))
    parts = entries.cut(before + after, before + pasted.text + after)
    if parts.size == 1 { return }
    pasted.prevent_default()
    @entry.enter(parts)
  }

  fn press(key: KeyEvent) {
    if @entry.list.press(key) { return }
    is_empty = @entry.typed.is_empty()
    match key.key {
      "Enter" => @entry.enter_typed()
      "Escape" if @entry.correcting is not none => @entry.stop_correcting()
      "Backspace" if is_empty and not key.repeat => match @entry.correcting {
        none => open_tag(@entry, letter, copy (@entry.chips.last() else return))
        some(_) => @entry.enter_typed()
      }
      "ArrowLeft" if is_empty => move_focus(@entry, letter, :previous, @entry.chips.size)
      else => return
    }

    key.prevent_default()
  }

  <div class="tagger" id="tagger-{letter}">
    <div
      class="multi-select"
      on.click={
        if not event.target_is_self { return }
        focus_input(letter)
        @entry.list.open()
      }
    >
      <Chips entry={@entry} translation={translation} letter={letter}/>
      <input
        id="tags-{letter}"
        class.unentered={not @entry.typed.is_empty() or @entry.correcting is not none}
        type="text"
        role="combobox"
        aria-label="Tags of {letter}"
        aria-autocomplete="list"
        aria-expanded={@entry.list.is_showing}
        aria-controls={@entry.list.id}
        aria-activedescendant={@entry.list.active_id}
        placeholder="Add a tag"
        autocapitalize="none"
        autocomplete="off"
        value={@entry.typed}
        on.click={@entry.list.open()}
        on.input={type_in(value, event)}
        on.paste={paste(event)}
        on.keydown={press(event)}
        on.blur={@entry.enter_typed()}
      />
      <combobox.Listbox list={@entry.list}>
        view row(tag) { {tag} }
      </combobox.Listbox>
      <span class="sr-only" role="status">{@entry.news}</span>
    </div>
  </div>
}

fn focus_input(letter: Str) { Window.focus("tags-{letter}") }

// The input is the place after the last chip.
fn move_focus(entry: tag_entry, letter: Str, move: list_keys.Move, from: Size) {
  to = list_keys.item_after(move, from, entry.chips.size + 1, :stop, _ => true) else return
  Window.focus_match("#tagger-{letter} .chip-remove, #tags-{letter}", to)
}

fn open_tag(entry: tag_entry, letter: Str, tag: Text) {
  entry.start_correcting(tag)
  focus_input(letter)
  Window.place_caret("tags-{letter}", tag)
}

view Chips(entry: tag_entry, translation: Translation, letter: Str) {
  fn repeat(tag: Text) {
    if is_typing_a_tag() { focus_input(letter) }
    entry.repeat(tag)
  }

  fn remove(tag: Text) {
    entry.remove(tag)
    focus_input(letter)
  }

  fn press(key: KeyEvent, tag: Text) {
    at = entry.chips.find(tag) else return
    match key.key {
      "Backspace" => open_tag(entry, letter, tag)
      "Delete" | "Enter" | " " => remove(tag)
      else => move_focus(entry, letter, list_keys.move_for(key.key, :row) else return, at)
    }

    key.prevent_default()
  }

  for tag in entry.chips {
    <Chip
      translation={translation}
      tag={tag}
      letter={letter}
      on.open={open_tag(entry, letter, tag)}
      on.mousedown={if is_typing_a_tag() { event.prevent_default() }}
      on.repeat={repeat(tag)}
      on.remove={remove(tag)}
      on.press={press(value, tag)}
    />
  }
}

// To leave a field enters its text, which could move a chip from under the pointer. So a chip, in
// any row, leaves the focus there until its press is over.
fn is_typing_a_tag() -> Bool {
  unentered.has_focus(among: ".tagger :not(:placeholder-shown)")
}

// A tag that's needed twice, as "plural" is in "dogs see cats", has a count, and a role for each
// use.
view Chip(
  translation: Translation,
  tag: Str,
  letter: Str,
  on.open,
  on.repeat,
  on.remove,
  on.press: KeyEvent,
  ...span,
) {
  times = translation.uses.count(use => use.tag == tag)

  <span class="chip" ...>
    <span
      class="tag-name"
      role="button"
      tabindex="-1"
      on.click={on.open()}
      on.keydown.enter={on.open()}
    >
      if times > 1 { "{times} × " } {tag}
    </span>
    <RolePickers translation={translation} tag={tag} letter={letter}/>
    <button
      type="button"
      class="plain repeat"
      aria-label="Repeat {tag} in {letter}"
      data-tip="Use this tag once more"
      on.click={on.repeat()}
    >
      <Icon name={icons.plus}/>
    </button>
    <span
      class="chip-remove"
      role="button"
      tabindex="-1"
      aria-label="Remove: {tag}"
      on.click={on.remove()}
      on.keydown={on.press(event)}
    >
      "×"
    </span>
  </span>
}
