// The draft that's open in this tab, and the shelf that all tabs save on. Every change goes through
// here, so every change is saved and can be undone.
import storage
import widgets/toasts
import ../writing/draft { Draft }
import ../writing/examples { Example }
import ../writing/numbering
import ../writing/older_pages { is_too_large_to_keep }
import ../writing/shelf { Shelf }
import ../writing/size_limits { max_different_pieces, max_pieces_in_row }
import ../writing/steps { End, Step }

const too_large = "That would be too much. A row holds {max_pieces_in_row} pieces or tags, and a puzzle {max_different_pieces} different ones."

const overtaken = "Another tab changed this puzzle just then, so that wasn't done."
const max_undos = 200

live saved = storage.slot("shelf", Shelf(Example.tavuli.draft()), from_text: Shelf.read)

// The id of this tab's own open puzzle.
live chosen = storage.slot("open", 0, area: :session, shows_notice: false)

// The slot copies the text to that key before it saves anything over it.
task report_unreadable {
  run while @saved.is_unreadable

  toasts.show(
    "Your saved puzzles couldn't be read, so this is an example. Their text will stay in this browser's storage, under “shelf.unread”.",
    kind: :error,
    duration: 0s,
  )
}

// A new tab starts on the puzzle that was last opened, and so does one whose puzzle has gone.
task choose_puzzle {
  run while @chosen.found != @open_id

  if @chosen.found is not none and not @saved.is_unreadable {
    toasts.show(
      "The puzzle that you had open was deleted in another tab, so this is “{@draft.name()}”.",
      kind: :warning,
      duration: 0s,
    )
  }

  @chosen.set(@open_id)
}

// The steps that Undo and Redo would take, with the next one last.
var undos = List<Step>()
var redos = List<Step>()

// The field that made the latest change, so that a run of typing is undone as one.
var typing_in: Text? = none

pub live shelf = @saved.value

pub live open_id = if @chosen.found is some(id) and @shelf.has(id) {
  id
} else {
  @shelf.last_opened()
}

pub live draft = @shelf.get(@open_id) else panic("the open puzzle is on the shelf")
pub live numbered = numbering.number(@draft)
pub live puzzle = @numbered.puzzle
pub live pins = @numbered.pins

pub live can_undo = @undos.last() is some(step) and @shelf.allows(step)
pub live can_redo = @redos.last() is some(step) and @shelf.allows(step)

// Returns whether the draft was changed.
pub fn change(make_change: fn(edit Draft), field: Text? = none) -> ignorable Bool {
  var changed = copy @draft
  make_change(edit changed)
  if changed == @draft { return false }
  if is_too_large_to_keep(changed, @draft) {
    toasts.show(too_large, kind: :error)
    return false
  }

  perform(:rewrite(@open_id, @draft, changed), field: field)
}

// Takes a new step, and records it for Undo.
fn perform(take step: Step, field: Text? = none) -> ignorable Bool {
  is_same_run = field is not none and field == @typing_in
  if not save(step) { return false }
  back = step.reversed()
  joined = if is_same_run and @undos.last() is some(last) { back.joined_with(last) } else { none }
  if joined is not none { _ = @undos.pop() }
  @undos.push(joined else back)
  if @undos.size > max_undos { _ = @undos.remove(0) }
  @redos.clear()
  @typing_in = field
  true
}

// The step goes onto the newest shelf, which may have changes that this tab hasn't heard of yet.
fn save(step: Step) -> Bool {
  if not @saved.change(newest => newest.apply(step)) {
    toasts.show(overtaken, kind: :error)
    return false
  }

  @chosen.set(step.destination())
  true
}

pub fn undo() {
  if @can_undo and @undos.pop() is some(step) and save(step) { @redos.push(step.reversed()) }
  @typing_in = none
}

pub fn redo() {
  if @can_redo and @redos.pop() is some(step) and save(step) { @undos.push(step.reversed()) }
  @typing_in = none
}

pub fn open(wanted: Draft) { go(@shelf.opening(wanted, @open_id, new_id())) }

pub fn switch_to(id: Int) { go(:move(End { id: @open_id }, End { id })) }

// To open the puzzle that's open already only makes it the last opened, so there's nothing to undo.
fn go(take step: Step) {
  if step.destination() == @open_id { _ = save(step) } else { perform(step) }
}

pub fn delete() -> Bool { perform(@shelf.deleting(@open_id, new_id())) }

// It's random, so that no id is ever another tab's, or that of a puzzle that was deleted.
fn new_id() -> Int { Random.below(1 << 52) }

// These take places in the lists.
pub fn pair(phrase: Int, translation: Int) { pair_all([(phrase, translation)]) }

pub fn pair_all(pairs: [(Int, Int)]) {
  change(draft => {
    for (phrase, translation) in pairs {
      draft.pair(draft.phrases[phrase].id, draft.translations[translation].id)
    }
  })
}

pub fn unpair(phrase: Int) { change(draft => draft.unpair(draft.phrases[phrase].id)) }
