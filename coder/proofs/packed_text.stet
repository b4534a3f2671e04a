// What a code and a case bit stand for, and lemmas about where they are.
part of packed_text

spec fn cased(base: u8, is_lowercase: Bool) -> u8 {
  if is_lowercase { base | letters.case_bit } else { base }
}

spec fn is_lower(cases: [u8], at: Int) -> Bool { has_bit(cases.get(at / 8) else 0, at % 8) }

// The letter at a position, if it's a base.
spec fn packed_at(all_codes: [u8], cases: [u8], at: Int) -> u8 {
  opaque

  cased(codes.base_at(all_codes, at), is_lower(cases, at))
}

// The same, from just the two bytes that it's in, so that it plainly outlasts a write to others.
spec fn unpacked(code_byte: u8, case_byte: u8, bit: Int) -> u8 {
  opaque

  require 0 <= bit < 8

  cased(letters.bases[(code_byte >> (2 * (bit % 4))) & 3], has_bit(case_byte, bit))
}

proof fn packed_in_bytes(all_codes: [u8], cases: [u8]) {
  require all_codes.size == 2 * cases.size
  claim every at in 0..8 * cases.size {
    packed_at(all_codes, cases, at) == unpacked(all_codes[at / 4], cases[at / 8], at % 8)
  }
}

proof fn part_is_packed(
  all_codes: [u8],
  cases: [u8],
  own_codes: [u8],
  own_cases: [u8],
  start: Int,
) {
  require start % 8 == 0, own_codes.size == 2 * own_cases.size
  require appears_at(all_codes, own_codes, start / 4), appears_at(cases, own_cases, start / 8)
  claim every at in 0..8 * own_cases.size {
    packed_at(own_codes, own_cases, at) == packed_at(all_codes, cases, start + at)
  }
}

proof fn base_comes_back(all_codes: [u8], cases: [u8], at: Int, base: u8) {
  require all_codes.size == 2 * cases.size, 0 <= at < 8 * cases.size, letters.is_base(base)
  require codes.code_at(all_codes, at) == letters.code(base)
  require has_bit(cases[at / 8], at % 8) == (base & letters.case_bit != 0)
  claim unpacked(all_codes[at / 4], cases[at / 8], at % 8) == base
}

proof fn bit_is_in_byte(word: u64, bit: Int) {
  require 0 <= bit < 64
  claim has_bit(word, bit) == has_bit(byte_of(word, bit / 8), bit % 8)
}

proof fn lane_is_packed(all_codes: [u8], cases: [u8], number: Size, lane: Int, case: Case) {
  require 0 <= lane < row_size, 8 * number + 8 <= cases.size

  spec at = number * row_size + lane
  claim case.apply(packed_at(all_codes, cases, at))
    == codes.base_at(all_codes, at)
      | (if has_bit(cases.load_le64(8 * number), lane) {
        case.apply(letters.case_bit)
      } else {
        case.apply(0)
      })

  bit_is_in_byte(cases.load_le64(8 * number), lane)
  prove has_bit(cases.load_le64(8 * number), lane) == is_lower(cases, at)
}

// Whether the packed letters from `start` on give the first `size` of `wanted`, in the mask's bits.
spec fn PackedText.has_bases(
  self,
  start: Int,
  case: Case,
  wanted: [u8],
  mask: u8,
  size: Int,
) -> Bool {
  size <= wanted.size and every at in 0..size {
    wanted[at] & mask == case.apply(packed_at(@codes, @cases, start + at))
  }
}

proof fn low_bits_are_clear(word: u64) {
  claim every bit in 0..64 { bit >= word.trailing_zeros() or (word >> bit) & 1 == 0 }
  claim (word & 1 == 1) == (word.trailing_zeros() == 0)
  claim (word == 0) == (word.trailing_zeros() == 64)
}

proof fn low_bytes_agree(a: u64, mask: u8, b: u64) {
  claim if byte_of(a, 0) & mask == byte_of(b, 0) {
    ((a & repeated(mask)) ^ b).trailing_zeros() >= 8
  }

  claim every at in 0..8 {
    at >= ((a & repeated(mask)) ^ b).trailing_zeros() / 8 or byte_of(a, at) & mask == byte_of(b, at)
  }
}
