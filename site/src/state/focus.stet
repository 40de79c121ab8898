// What the writer is looking at. None of this is saved.
import ../rules/outlook { Outlook, Reasoning }
import ./searches

pub table Stage | label: Str {
  write         | "Write"
  pair          | "Pair"
  print         | "Print"
}

pub var stage = Stage.pair

pub var reasoning = Reasoning.step_by_step
pub live outlook = Outlook.of(searches.pinned.search, @reasoning)

// The piece that the pointer is on, which is lit up wherever it occurs.
pub var lit_piece: Int? = none

pub fn go_to(next: Stage) { @stage = next }

pub fn reason(way: Reasoning) { @reasoning = way }

pub fn light(piece: Int?) { @lit_piece = piece }
