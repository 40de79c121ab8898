// A field has the class "unentered" while it holds text that's yet to be entered: a new row, a tag,
// a correction or a suggestion's English.

// Whether such a field has the focus. `among` is a selector for the fields that count.
pub fn has_focus(among: Str = "*") -> Bool {
  not Window.find("{among}.unentered:focus", "id").is_empty()
}
