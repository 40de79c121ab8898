// Drafts that several tests share.
import ./draft { Draft }

// There's a row for each line. A translation's tags are its words, just as they're written.
pub fn drafted(phrases: Str, translations: Str) -> Draft {
  var draft = Draft()
  for line in phrases.lines() { _ = draft.add_phrase(line) }
  for line in translations.lines() {
    _ = draft.add_translation(line, line.words().list().map(tag => Text(tag)))
  }

  draft
}

// Every count agrees, but these phrases make two triangles and the translations one ring.
pub const two_triangles = "a b\nb c\nc a\nd e\ne f\nf d"
pub const one_ring = "u v\nv w\nw x\nx y\ny z\nz u"

// The phrases and translations of a puzzle with no solution, which takes 11,519 steps to show. The
// search tries to fit the triangles to the ring for each of the 480 ways to pair the repeated rows.
pub fn long_refutation() -> (Text, Text) {
  (
    "ka\n".repeat(5) + "mu mu\n".repeat(2) + "ri ri ri\n".repeat(2) + two_triangles,
    "dog\n".repeat(5) + "big big\n".repeat(2) + "red red red\n".repeat(2) + one_ring,
  )
}
