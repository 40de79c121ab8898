// What the writer has typed and not yet added to a puzzle. It's saved, since a field's own view
// goes whenever she looks at something else.
import json { Json }
import storage

data Unadded { by_field: Map<Text, Text> = Map() }
Unadded is Json

live saved = storage.slot("unadded", Unadded {})

pub fn text_in(field: Str) -> Text? { @saved.value.by_field.get(field) }

pub fn keep(field: Str, text: Str) { @saved.change(unadded => unadded.by_field[field] = text) }
