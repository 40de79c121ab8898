// Keeps the browser's own undo, which goes back through every field that she has typed in, to text
// that's yet to be entered.
import browser
import ./unentered

// The shortcuts' listener leaves Ctrl+Z to the browser if the event says that it's from a text
// field. Most fields here save each key as an edit, and there it has to be the page's Undo. So the
// listener gets a copy of the event, in which only a field with unentered text is a text field.
pub fn as_shortcut(key: KeyEvent) -> KeyEvent {
  KeyEvent { ..key, in_text_field: unentered.has_focus() }
}

pub fn is_undo_or_redo(change: TextEvent) -> Bool {
  change.input_type is "historyUndo" | "historyRedo"
}

// Once it has no more to take back in the field that has the focus, it would go on to another.
pub fn keep_to_focus(change: TextEvent) {
  if not is_undo_or_redo(change) { return }
  field = browser.event_of(change.handle)?.target?.as<Element>()
  if field?.matches(":focus") != true { change.prevent_default() }
}
