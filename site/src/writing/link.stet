// A draft as text that can go after the # of an address, where no server sees it.
import codec
import json
import ./draft { Draft }
import ./size_limits { is_too_large }
import ./spelling

const prefix = "puzzle-"

pub fn to_fragment(draft: Draft) -> Text { prefix + codec.base64_url(json.encode(draft)) }

pub fn is_link(fragment: Str) -> Bool { fragment.starts_with(prefix) }

pub fn from_fragment(fragment: Str) -> Draft? {
  bytes = try codec.from_base64(try fragment.strip_prefix(prefix))
  var draft = try json.try_decode<Draft>(try bytes.utf8())
  draft.tidy()
  if is_too_large(draft) and is_too_large(as_older_pages_cut(draft)) { none } else { draft }
}

// They took a pasted hyphen for a letter, and the links that they made still have to open.
fn as_older_pages_cut(draft: Draft) -> Draft {
  var older = draft
  for phrase in draft.phrases {
    older.respell(phrase.id, spelling.replace_pasted_hyphens(phrase.text, "_"))
  }

  older
}
