import ./samples

fn packed(text: [u8]) -> List<u8> {
  var codes = List.filled(text.size.ceil_div(4), u8(0xff))
  pack(text, edit codes)
  codes
}

expect packed("ACTGc") == [0b11_10_01_00, 0b01] and packed("") == []

test "any letters get their codes" (text: List<u8>) {
  codes = packed(text)
  for at, letter in text { expect Int(window(codes, at) & 3) == letters.code(letter) }
}

test "bases come back from any start, and in any number" {
  text = samples.bases(1, 150)
  codes = packed(text)
  for start in 0..9 {
    for end in start..=text.size {
      var out = List.filled(end - start, u8(0))
      unpack(codes, start, 0, edit out)
      expect out == text[start..end]
      unpack(codes, start, letters.case_bit, edit out)
      expect out == text[start..end].lower_ascii()
    }
  }
}

test "a difference is found wherever it is, within the limit" {
  text = samples.bases(1, 70)
  shift = each(0..4)
  for at in 0..text.size {
    var changed = copy text
    changed[at] = letters.complement(changed[at])
    (a, b) = (packed(text), packed(text[..shift] + changed))
    for limit in [0, 28, 30, 70] {
      expect common_size(a, 0, b, shift, limit) == min(at, limit)
      expect common_size_before(a, 70, b, shift + 70, limit) == min(69 - at, limit)
    }
  }
}
