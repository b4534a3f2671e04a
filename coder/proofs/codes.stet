// Lemmas about where a code's two bits are.
part of codes

// The byte that holds four letters' codes.
spec fn gathered(a: u8, b: u8, c: u8, d: u8) -> u8 {
  ((a >> 1) & 3) | (((b >> 1) & 3) <<% 2) | (((c >> 1) & 3) <<% 4) | (((d >> 1) & 3) <<% 6)
}

spec fn byte_for(text: [u8], number: Int) -> u8 {
  at = 4 * number
  gathered(
    text.get(at) else 0,
    text.get(at + 1) else 0,
    text.get(at + 2) else 0,
    text.get(at + 3) else 0,
  )
}

proof fn byte_has_code(text: [u8], codes: [u8], at: Int) {
  require 0 <= at < text.size, at / 4 < codes.size, codes[at / 4] == byte_for(text, at / 4)
  claim code_at(codes, at) == letters.code(text[at])
}

proof fn word_has_code(codes: [u8], word: u64, at: Size, next: Int) {
  require 0 <= next < window_size
  require every byte in 0..8 { byte_of(word, byte) == (codes.get(at / 4 + byte) else 0) }
  claim code_in(word >> (2 * (at & 3)), next) == code_at(codes, at + next)

  shifted_code(word, at % 4, next)
}

proof fn shifted_code(word: u64, skipped: Int, next: Int) {
  require 0 <= skipped < 4, 0 <= next < window_size
  claim code_in(word >> (2 * skipped), next)
    == Int((byte_of(word, (skipped + next) / 4) >> (2 * ((skipped + next) % 4))) & 3) by bits
}

pub proof fn part_has_codes(codes: [u8], part: [u8], first_byte: Int) {
  require appears_at(codes, part, first_byte)
  claim every at in 0..4 * part.size { code_at(part, at) == code_at(codes, 4 * first_byte + at) }
}

proof fn low_code_is_same(a: u64, b: u64, at: Int) {
  require 0 <= at < window_size, at < (a ^ b).trailing_zeros() / 2
  claim code_in(a, at) == code_in(b, at) by bits
}

// Only the first `count` codes are compared.
proof fn high_code_is_same(a: u64, b: u64, count: Int, at: Int) {
  require 0 <= at < count <= window_size,
    count - at <= ((a ^ b) <<% (64 - 2 * count)).leading_zeros() / 2
  claim code_in(a, at) == code_in(b, at) by bits
}
