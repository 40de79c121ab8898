// What's in a translation's tag field, and the edits that it makes to the row. The keys and the
// focus are left to tag_field.stet.
import widgets/combobox
import ../state/desk
import ../writing/spelling
import ../writing/translation { Translation, tidy_tags }

pub helper tag_entry(translation: Translation) {
  pub var typed = ""

  // The tag that's been put back in the field. The row keeps it until its correction is entered.
  pub var correcting: Text? = none

  // What a screen reader is told of the latest change.
  pub var news = ""

  pub live chips = distinct(translation.tags()).filter(tag => tag != @correcting)

  live wanted = spelling.name(@typed)
  live offered = desk.numbered.meanings.filter(tag => tag.contains(@wanted))
  pub live list = combobox.choices(@offered, mode: :suggest, on.pick: enter([value]))

  pub fn keep_typing(text: Str) {
    @typed = text
    @list.start_over()
  }

  // Every way of ending a tag comes here.
  pub fn enter(texts: [Text]) {
    (corrected, tags) = (copy @correcting, tidy_tags(texts))
    fill("")
    change(corrected, tags)
  }

  pub fn enter_typed() { enter([@typed]) }

  pub fn start_correcting(tag: Text) {
    enter_typed()
    fill(tag, corrected: tag)
    @news = "Editing: {tag}"
  }

  pub fn stop_correcting() { fill("") }

  pub fn repeat(tag: Text) {
    enter_typed()
    change(none, [tag])
  }

  pub fn remove(tag: Text) {
    enter_typed()
    change(tag, [])
  }

  // An option that she had moved to was for other text, so Enter mustn't take it now.
  fn fill(text: Str, corrected: Text? = none) {
    @list.close()
    @typed = text
    @correcting = corrected
  }

  // It adds the tags, or puts them in the place of the one that's corrected.
  fn change(corrected: Text?, tags: [Text]) {
    if corrected is none and tags.is_empty() { return }
    is_changed = desk.change(draft => {
      match corrected {
        none => draft.add_tags(translation.id, tags)
        some(tag) => draft.correct_tag(translation.id, tag, tags)
      }
    })

    if not is_changed { return }
    @news = if tags.is_empty() {
      "Removed: {corrected else ""}"
    } else {
      "Added: {tags.join(", ")}"
    }
  }
}

fn distinct<T: Equal + Copy>(items: [T]) -> List<T> {
  claim result.all_distinct(item => item)

  var kept = List<T>()
  for item in items {
    if not kept.has(item) { kept.push(item) }
  }

  kept
}
