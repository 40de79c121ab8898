// Keeps the browser's own undo, which goes back through every field that she has typed in, to text
// that's yet to be entered. A field has the class "unentered" while it holds such text.
import browser

// The shortcuts leave Ctrl+Z to the browser in any text field, so they're told only of those.
pub fn as_shortcut(key: KeyEvent) -> KeyEvent {
  KeyEvent { ..key, in_text_field: not Window.find(".unentered:focus", "id").is_empty() }
}

pub fn is_undo_or_redo(change: TextEvent) -> Bool {
  change.input_type is "historyUndo" | "historyRedo"
}

// Once it has no more to take back in the field that has the focus, it would go on to another.
pub fn keep_to_focus(change: TextEvent) {
  if not is_undo_or_redo(change) { return }
  field = browser.event_of(change.handle)?.target?.as<Element>()
  if field?.matches(":focus") != true { change.prevent_default() }
}
