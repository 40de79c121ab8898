// All of the writer's puzzles, which her tabs share. Each has an id, since its place in the list
// changes when another is deleted.
import json { Json }
import ./draft { Draft }
import ./older_pages
import ./steps { End, Step }

// `open_at` is the place of the one that was last opened. `ids` may be empty, so it's read
// through `all_ids`.
pub type Shelf { pub readonly drafts: List<Draft>, open_at: Int, ids: List<Int> = [] }
  claim 0 <= @open_at < @drafts.size
  claim @ids.is_empty() or @ids.size == @drafts.size
  // allow(slow-guard): She adds puzzles one at a time, and no link can bring in a shelf.
  claim every later, id in @ids {
    every earlier in 0..later { @ids[earlier] != id }
  }

pub Shelf is Json

pub fn Shelf.new(first: Draft) -> Shelf { Shelf { drafts: [first], open_at: 0 } }

// Reads what the browser has saved. Like a link, that may not be in the form that the editor keeps.
pub fn Shelf.read(text: Str) -> Shelf? {
  var shelf = try json.try_decode<Shelf>(text)
  for edit draft in shelf.drafts { draft.tidy() }
  shelf
}

fn Shelf.all_ids(self) -> List<Int> { older_pages.puzzle_ids(@ids, @drafts.size) }

pub fn Shelf.id_at(self, at: Int) -> Int { @all_ids()[at] }

fn Shelf.place_of(self, id: Int) -> Int { @all_ids().find(id) else panic("it's on the shelf") }

pub fn Shelf.has(self, id: Int) -> Bool { @all_ids().has(id) }

pub fn Shelf.get(self, id: Int) -> Draft? { @drafts[try @all_ids().find(id)] }

pub fn Shelf.last_opened(self) -> Int { @id_at(@open_at) }

// The step that opens a draft, and puts it on the shelf unless it's there already.
pub fn Shelf.opening(self, draft: Draft, open_id: Int, new_id: Int) -> Step {
  claim result.leaves(result.destination()) == draft or @get(result.destination()) == draft
  claim @has(new_id) or @allows(result)

  // Opening an example or a link never costs the writer a puzzle of her own.
  claim every id: Int { result.takes(id) is none }

  :move(End { id: open_id }, match @drafts.find(draft) {
    some(at) => End { id: @id_at(at) }
    none => End { id: new_id, at: @drafts.size, draft }
  })
}

// The step that deletes a puzzle and opens its neighbor. If it has none, a blank takes its place.
pub fn Shelf.deleting(self, id: Int, new_id: Int) -> Step {
  claim every other: Int {
    result.takes(other) == if other == id { @get(id) } else { none }
  }

  claim every other: Int {
    if result.leaves(other) is some(added) { @drafts.size == 1 and added.is_empty() }
  }

  claim @has(new_id) or @allows(result)

  at = @place_of(id)
  :move(
    End { id, at, draft: @drafts[at] },
    if @drafts.size == 1 {
      End { id: new_id, draft: Draft() }
    } else {
      End { id: @id_at(if at == 0 { 1 } else { at - 1 }) }
    },
  )
}

// It's false once another tab has changed a puzzle that the step would, or deleted the one that it
// would open.
pub fn Shelf.allows(self, step: Step) -> Bool {
  match step {
    :rewrite(id, before, _) => @get(id) == before
    :move(from, to) => (from.draft is none or (@get(from.id) == from.draft and from.id != to.id))
      and @has(to.id) == (to.draft is none)
  }
}

// This is the only way to change a shelf.
pub fn Shelf.apply(edit self, step: Step) -> Bool {
  claim result == old @allows(step)
  claim if result { @has(step.destination()) } else { identical(self, old self) }
  claim every id: Int {
    is_named = step.takes(id) is not none or step.leaves(id) is not none
    @get(id) == if result and is_named { step.leaves(id) } else { (old self).get(id) }
  }

  // An edit keeps the list's order and the puzzle last opened, and a deletion closes the gap.
  claim if result {
    match step {
      :rewrite(_, _, _) => @open_at == old @open_at and @all_ids() == old @all_ids()
      :move(from, to) => @last_opened() == to.id
        and if from.draft is not none
            and to.draft is none
            and old @all_ids().find(from.id) is some(at) {
              @drafts == (old @drafts)[..at] + (old @drafts)[at + 1..]
            }
    }
  }

  // The harm would be to erase work that the step's tab never saw.
  claim every id: Int {
    @get(id) == (old self).get(id) or (old self).get(id) == step.takes(id)
  }

  if not @allows(step) { return false }
  match step {
    :rewrite(id, _, after) => @drafts[@place_of(id)] = after
    :move(from, to) => {
      var ids = @all_ids()
      if from.draft is not none {
        at = @place_of(from.id)
        _ = ids.remove(at)
        _ = @drafts.remove(at)
      }

      if to.draft is some(draft) {
        // Other tabs may have shortened the list.
        at = to.at.clamp(0, ids.size)
        ids.insert(at, to.id)
        @drafts.insert(at, draft)
      }

      @open_at = ids.find(to.id) else panic("it was there, or has been added")
      @ids = ids
    }
  }

  true
}
