// What the writer has typed and not yet added to a puzzle. It's saved, since a field's own view
// goes whenever she looks at something else.
import json { Json }
import storage

data Unadded { by_field: Map<Text, Text> = Map() }
Unadded is Json

// Each tab has its own text, and a new one starts with what was last typed in each field.
live latest = storage.slot("unadded", Unadded {})
live own = storage.slot("own-unadded", Unadded {}, area: :session, shows_notice: false)

task start_from_latest {
  if @own.found is none { @own.set(@latest.value) }
}

pub fn text_in(field: Str) -> Text? { @own.value.by_field.get(field) }

pub fn keep(field: Str, text: Str) {
  @own.change(unadded => unadded.by_field[field] = text)
  @latest.change(unadded => unadded.by_field[field] = text)
}
