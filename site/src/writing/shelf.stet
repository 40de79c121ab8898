// All of the writer's puzzles, one of which is open.
import json { Json }
import ./draft { Draft }

pub type Shelf { pub readonly drafts: List<Draft>, pub readonly open_at: Int }
  claim 0 <= @open_at < @drafts.size

pub Shelf is Json

pub fn Shelf.new(first: Draft) -> Shelf { Shelf { drafts: [first], open_at: 0 } }

// Reads what the browser has saved. Like a link, that may not be in the form that the editor keeps.
pub fn Shelf.read(text: Str) -> Shelf? {
  var shelf = try json.try_decode<Shelf>(text)
  for edit draft in shelf.drafts { draft.tidy() }
  shelf
}

pub fn Shelf.current(self) -> Draft { @drafts[@open_at] }

pub fn Shelf.replace_current(edit self, draft: Draft) {
  claim @current() == draft and @open_at == old @open_at and @drafts.size == old @drafts.size
  claim every at, other in old @drafts { at == @open_at or @drafts[at] == other }

  @drafts[@open_at] = draft
}

pub fn Shelf.switch_to(edit self, at: Int) {
  require 0 <= at < @drafts.size

  @open_at = at
}

// Opens a draft, and first puts it on the shelf unless it's there already.
pub fn Shelf.open(edit self, draft: Draft) {
  claim @current() == draft

  // Opening an example or a link never costs the writer a puzzle of her own.
  claim every other in old @drafts { @drafts.has(other) }

  if @drafts.find(draft) is some(at) {
    @open_at = at
  } else {
    @drafts.push(draft)
    @open_at = @drafts.size - 1
  }
}

// If it was the only one, a blank draft takes its place.
pub fn Shelf.remove_current(edit self) {
  claim if old @drafts.size == 1 {
    @drafts.size == 1 and @current().is_empty()
  } else {
    @drafts == (old @drafts)[..old @open_at] + (old @drafts)[old @open_at + 1..]
  }

  _ = @drafts.remove(@open_at)
  if @drafts.is_empty() { @drafts.push(Draft()) }
  @open_at = max(@open_at - 1, 0)
}
