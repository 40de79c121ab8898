import ./samples { drafted }

test "a draft may have 24 pieces in a row, and 150 different ones" {
  var draft = Draft()
  for row in 0..15 {
    _ = draft.add_translation("", List.filled_by(10, at => "m{row}.{at}"))
  }

  _ = draft.add_phrase("ka-".repeat(24))
  expect not is_too_large(draft)
  _ = draft.add_translation("", ["one more"])
  expect is_too_large(draft)
}

test "the limits are the same for pieces and for tags" {
  fullest = List.filled_by(15, row => List.filled_by(10, at => "w{row}.{at}").join(" ")).join("\n")
  for (fits, too_much) in [("ka ".repeat(24), "ka ".repeat(25)), (fullest, "{fullest} more")] {
    expect not is_too_large(drafted(fits, fits))
    expect is_too_large(drafted(too_much, fits)) and is_too_large(drafted(fits, too_much))
  }
}
