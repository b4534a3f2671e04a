// Lemmas about the quick ways to read phrases.
part of phrases

// What `read_varint` finds in a word is the varint of up to three bytes that it starts with.
proof fn short_varint(bytes: [u8], word: u32) {
  spec ends = ~word & 0x80_8080

  require bytes.size >= 4, ends != 0
  require u8.wrap(word) == bytes[0], u8.wrap(word >> 8) == bytes[1], u8.wrap(word >> 16) == bytes[2]

  spec own = word & (ends ^ (ends -% 1))
  claim leb128.end(bytes, 0) == ends.trailing_zeros() / 8 + 1
  claim leb128.first(bytes) == u64((own & 0x7f) | ((own >> 1) & 0x3f80) | ((own >> 2) & 0x1f_c000))

  unfold leb128.end(bytes, 0) 4
  unfold leb128.value(bytes, 3) 4
  cases bytes[0] < 128, bytes[1] < 128
}

proof fn kind_is_in_first_byte(bytes: [u8], size: Int) {
  require 0 < size <= min(bytes.size, 10)
  claim leb128.value(bytes, size) & 7 == bytes[0] & 7

  if size > 1 { kind_is_in_first_byte(bytes, size - 1) }
}

pub proof fn first_byte_tells(bytes: [u8]) {
  claim if meaning.first_step(bytes) is some(step) {
    is_substitution(bytes[0]) == (step.base is not none)
  }

  unfold meaning.first_step(bytes)
  if leb128.end(bytes, 0) > 0 {
    kind_is_in_first_byte(bytes, leb128.end(bytes, 0))
    unfold meaning.first_change(Int(leb128.first(bytes)) % 8, bytes[leb128.end(bytes, 0)..])
  }
}
