import ./samples

expect other_strand("AACGtgN-x") == "x-NcaCGTT".bytes

test "the bases are A, C, G and T, in either case" {
  for letter in 0..256 {
    expect is_base(u8(letter)) == "ACGTacgt".bytes.has(u8(letter))
  }
}

test "a difference is found wherever it is, and case is no difference" {
  text = "ACGTNACGTTGCAACGTNAC".bytes
  expect common_size(text, text.lower_ascii()) == 20 and common_size(text, text[..11]) == 11
  expect samples.common_size_at_end(text, text[3..].lower_ascii()) == 17
  for at in 0..text.size {
    var changed = text.lower_ascii()
    changed[at] = 'x'
    expect common_size(text, changed) == at and samples.common_size_at_end(text, changed) == 19 - at
  }
}
