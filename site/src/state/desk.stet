// The draft that's open, and the shelf that it's saved on. Every change goes through here, so every
// change is saved and can be undone.
import storage
import extra/undo
import widgets/toasts
import ../writing/draft { Draft, max_different_pieces, max_pieces_in_row }
import ../writing/examples { Example }
import ../writing/numbering
import ../writing/shelf { Shelf }

const too_large = "That would be too much. A row holds {max_pieces_in_row} pieces or tags, and a puzzle {max_different_pieces} different ones."

// Undoing past another tab's change would erase it.
live saved = storage.slot(
  "shelf",
  Shelf(Example.tavuli.draft()),
  from_text: Shelf.read,
  on.outside_change: @history.clear(),
)

// The slot copies the text to that key before it saves anything over it.
task report_unreadable {
  run while @saved.is_unreadable

  toasts.show(
    "Your saved puzzles couldn't be read, so this is an example. Their text will stay in this browser's storage, under “shelf.unread”.",
    kind: :error,
    duration: 0s,
  )
}

var history = undo.History<Shelf>.new(max_steps: 200)

// The field that made the latest change, so that a run of typing is undone as one.
var typing_in: Text? = none

pub live shelf = @saved.value
pub live draft = @shelf.current()
pub live numbered = numbering.number(@draft)
pub live puzzle = @numbered.puzzle
pub live pins = @numbered.pins

pub live can_undo = @history.can_undo()
pub live can_redo = @history.can_redo()

pub fn change(make_change: fn(edit Draft), field: Text? = none) {
  var changed = copy @draft
  make_change(edit changed)

  // A puzzle from an older page may start out too large, and she has to be able to cut it down.
  if changed.is_too_large() and changed.excess() > @draft.excess() {
    toasts.show(too_large, kind: :error)
    return
  }

  change_shelf(shelf => shelf.replace_current(changed), field: field)
}

fn change_shelf(make_change: fn(edit Shelf), field: Text? = none) {
  var changed = copy @shelf
  make_change(edit changed)
  if changed == @shelf { return }
  if field is none or field != @typing_in or not @can_undo { @history.record(@shelf) }
  @typing_in = field
  @saved.set(changed)
}

pub fn undo() {
  var earlier = copy @shelf
  if @history.undo(edit earlier) { @saved.set(earlier) }
  @typing_in = none
}

pub fn redo() {
  var later = copy @shelf
  if @history.redo(edit later) { @saved.set(later) }
  @typing_in = none
}

pub fn open(wanted: Draft) { change_shelf(shelf => shelf.open(wanted)) }

pub fn switch_to(at: Int) { change_shelf(shelf => shelf.switch_to(at)) }

pub fn delete() { change_shelf(shelf => shelf.remove_current()) }

// These take places in the lists.
pub fn pair(phrase: Int, translation: Int) { pair_all([(phrase, translation)]) }

pub fn pair_all(pairs: [(Int, Int)]) {
  change(draft => {
    for (phrase, translation) in pairs {
      draft.pair(draft.phrases[phrase].id, draft.translations[translation].id)
    }
  })
}

pub fn unpair(phrase: Int) { change(draft => draft.unpair(draft.phrases[phrase].id)) }
