// The lines between the phrases and their translations.

// The last three are for a comparison of two solutions.
pub type Kind = paired | forced | clashing | shared | answer | rival
pub data Thread { phrase: Int, translation: Int, kind: Kind }

// The drawing is stretched over both lists, whose rows are all 100 units high.
pub view Threads(threads: [Thread], rows: Int) {
  <svg class="threads" viewBox="0 0 100 {rows * 100}" preserveAspectRatio="none" aria-hidden="true">
    for thread in threads key (thread.phrase, thread.translation, thread.kind) {
      (from, to) = (thread.phrase * 100 + 50, thread.translation * 100 + 50)
      <path class="thread-{thread.kind.name}" d="M 0 {from} C 50 {from} 50 {to} 100 {to}"/>
    }
  </svg>
}
