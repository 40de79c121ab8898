// Where one tag ends and the next begins, in what's typed or pasted into a tag field.

// Cuts a field's text at each separator that an edit has just put in. The last part is the one that
// nothing has ended yet. Older separators are left, since a guessed tag may be "1,000".
pub fn cut(before_edit: Str, text: Str) -> List<Text> {
  start = text.bytes.common_prefix(before_edit).size
  kept_end = text.bytes[start..].reversed().common_prefix(before_edit.bytes[start..].reversed())
  var parts = List<Text>(), from = 0, is_quoted = false
  for at, byte in text.bytes[..text.size - kept_end.size] {
    // A quote inside a word, as in 6" or צה"ל, opens nothing.
    if byte == '"' {
      is_quoted = not is_quoted and (at == from or text[at - 1] == ' ')
    }

    if at >= start and (byte is '\n' | '\r' or (byte is ',' | ';' | '\t' and not is_quoted)) {
      parts.push(text[from..at])
      from = at + 1
      is_quoted = false
    }
  }

  parts + [text[from..]]
}

expect cut("dog", "dog,") == ["dog", ""]
expect cut("", "é;b\tc\nd") == ["é", "b", "c", "d"]
expect cut("bigdog", "big,dog") == ["big", "dog"]
expect cut("1,000", "2,000") == ["2,000"]
expect cut("1,000", "1,000,") == ["1,000", ""]
expect cut("1,000", "my,1,000") == ["my", "1,000"]
expect cut("", `"a,b",say "c;d",6",e`) == [`"a,b"`, `say "c;d"`, `6"`, "e"]
expect cut("", "\"a\nb,c") == [`"a`, "b", "c"]

test "a comma ends any text that has no quote, and leaves it whole" (drawn: Text) {
  text = drawn.replace(`"`, "")
  expect cut(text, "{text},") == [text, ""]
}
