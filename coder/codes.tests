import ./samples

fn packed(text: [u8]) -> List<u8> {
  var codes = List.filled(text.size.ceil_div(4), u8(0xff))
  pack(text, edit codes)
  codes
}

expect packed("ACTGc") == [0b11_10_01_00, 0b01] and packed("") == []

test "any letters get their codes" (text: List<u8>) {
  codes = packed(text)
  for at, letter in text { expect Int(window(codes, at) & 3) == letters.code(letter) }
}

test "bases come back from any start, and in any number" {
  text = samples.bases(1, 150)
  codes = packed(text)
  for start in 0..9 {
    for end in start..=text.size {
      var out = List.filled(end - start, u8(0))
      unpack(codes, start, 0, edit out)
      expect out == text[start..end]
      unpack(codes, start, letters.case_bit, edit out)
      expect out == text[start..end].lower_ascii()
    }
  }
}
