// A draft as text that can go after the # of an address, where no server sees it.
import codec
import json
import ./draft { Draft }
import ./older_pages

const prefix = "puzzle-"

pub fn to_fragment(draft: Draft) -> Text { prefix + codec.base64_url(json.encode(draft)) }

pub fn is_link(fragment: Str) -> Bool { fragment.starts_with(prefix) }

pub fn from_fragment(fragment: Str) -> Draft? {
  bytes = try codec.from_base64(try fragment.strip_prefix(prefix))
  var draft = try json.try_decode<Draft>(try bytes.utf8())
  draft.tidy()
  if older_pages.is_too_large_to_open(draft) { none } else { draft }
}
