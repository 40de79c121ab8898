// What one tab does to the shelf. A step names its puzzles by id, and carries them as that tab saw
// them, so it can be taken or taken back while other tabs work on the rest.
import ./draft { Draft }

pub type Step = rewrite(id: Int, before: Draft, after: Draft) | move(from: End, to: End)

// The puzzle that's open at one end of a move. It has a `draft` if it's on the shelf at this end
// only, so that the move deletes or adds it. `at` is its place in the list.
pub data End { id: Int, at: Int = 0, draft: Draft? = none }

pub fn Step.reversed(self) -> Step {
  claim every id: Int {
    result.takes(id) == @leaves(id) and result.leaves(id) == @takes(id)
  }

  match self {
    :rewrite(id, before, after) => :rewrite(id, after, before)
    :move(from, to) => :move(to, from)
  }
}

// This rewrite and the next as one, if the next takes up just where this leaves off.
pub fn Step.joined_with(self, next: Step) -> Step? {
  match (self, next) {
    (:rewrite(id, before, left), :rewrite(next_id, taken, after))
      if id == next_id and left == taken => :rewrite(id, before, after)
    else => none
  }
}

// The puzzle that's open afterwards.
pub fn Step.destination(self) -> Int {
  match self {
    :rewrite(id, _, _) => id
    :move(_, to) => to.id
  }
}

// The version of a puzzle that the step replaces or deletes, if it does.
pub spec fn Step.takes(self, puzzle: Int) -> Draft? {
  match self {
    :rewrite(id, before, _) => if id == puzzle { before } else { none }
    :move(from, _) => if from.id == puzzle { from.draft } else { none }
  }
}

// The version that it saves, if it does.
pub spec fn Step.leaves(self, puzzle: Int) -> Draft? {
  match self {
    :rewrite(id, _, after) => if id == puzzle { after } else { none }
    :move(_, to) => if to.id == puzzle { to.draft } else { none }
  }
}
