// Bases as two-bit codes, packed four to a byte with the first one lowest.
part proofs/codes

import cpu/simd512
import ./letters

// Vector code works on this many letters at a time.
pub const row_size = 64

pub type Row = [u8; row_size]

// How many codes a `window` is sure to hold.
pub const window_size = 28

// The code at a position, which is 0 outside the bytes.
pub spec fn code_at(codes: [u8], at: Int) -> Int {
  opaque

  claim 0 <= result < 4

  if 0 <= at < 4 * codes.size { Int((codes[at / 4] >> (2 * (at % 4))) & 3) } else { 0 }
}

// The uppercase base that the code at a position stands for.
pub spec fn base_at(codes: [u8], at: Int) -> u8 { letters.bases[code_at(codes, at)] }

// One of a word's codes, counting from the lowest.
pub spec fn code_in(word: u64, at: Int) -> Int {
  require 0 <= at < 32
  claim 0 <= result < 4

  Int((word >> (2 * at)) & 3)
}

// Writes the code of each letter. Any bits that are left over in the last byte are 0.
pub simd fn pack(text: [u8], edit codes: [u8]) {
  require codes.size == (text.size + 3) / 4
  claim every at in 0..text.size { code_at(codes, at) == letters.code(text[at]) }

  simd512.enable()
  whole = text.size / 4
  for at in 0..whole {
    invariant every done in 0..at { codes[done] == byte_for(text, done) }

    codes[at] = code_byte(text.load_le32(4 * at))
  }

  if whole < codes.size {
    codes[whole] = code_byte(u32(text[4 * whole..].load_le64_padded()))
  }

  prove every at in 0..codes.size { codes[at] == byte_for(text, at) }
  prove every at in 0..text.size { code_at(codes, at) == letters.code(text[at]) } by {
    byte_has_code(text, codes, at)
  }
}

// The product gathers the four codes in its top byte.
inline fn code_byte(four: u32) -> u8 {
  claim result
    == gathered(u8.wrap(four), u8.wrap(four >> 8), u8.wrap(four >> 16), u8.wrap(four >> 24))

  u8((((four >> 1) & 0x0303_0303) *% 0x0104_1040) >> 24)
}

// The codes from position `at` on, with the first one lowest. Those past the end are 0.
pub inline fn window(codes: [u8], at: Size) -> u64 {
  claim every next in 0..window_size { code_in(result, next) == code_at(codes, at + next) }

  word = codes.le64(at >> 2) else codes[at >> 2..].load_le64_padded()

  prove every next in 0..window_size {
    code_in(word >> (2 * (at & 3)), next) == code_at(codes, at + next)
  } by {
    word_has_code(codes, word, at, next)
  }

  word >> (2 * (at & 3))
}

pub spec fn are_same(a: [u8], a_start: Int, b: [u8], b_start: Int, size: Int) -> Bool {
  every at in b_start..b_start + size { code_at(b, at) == code_at(a, at - b_start + a_start) }
}

// Returns how many codes are the same from the two positions on, up to `limit`.
pub fn common_size(a: [u8], a_start: Size, b: [u8], b_start: Size, limit: Size) -> Size {
  require a_start + limit <= 4 * a.size, b_start + limit <= 4 * b.size
  claim result <= limit and are_same(a, a_start, b, b_start, result)

  for size in 0..limit by window_size {
    (own, other) = (window(a, a_start + size), window(b, b_start + size))
    same = (own ^ other).trailing_zeros() / 2
    prove every at in b_start + size..b_start + size + min(same, window_size) {
      code_at(b, at) == code_at(a, at - b_start + a_start)
    } by {
      low_code_is_same(own, other, at - b_start - size)
    }

    if same < window_size { return min(size + same, limit) }
  }

  limit
}

// Returns how many codes are the same just before the two positions, up to `limit`.
pub fn common_size_before(a: [u8], a_end: Size, b: [u8], b_end: Size, limit: Size) -> Size {
  require limit <= a_end <= 4 * a.size, limit <= b_end <= 4 * b.size
  claim result <= limit and are_same(a, a_end - result, b, b_end - result, result)

  for size in 0..limit by window_size {
    step = min(limit - size, window_size)
    (own, other) = (window(a, a_end - size - step), window(b, b_end - size - step))
    same = ((own ^ other) <<% (64 - 2 * step)).leading_zeros() / 2
    prove every at in b_end - size - min(same, step)..b_end - size {
      code_at(b, at) == code_at(a, at - b_end + a_end)
    } by {
      high_code_is_same(own, other, step, at - (b_end - size - step))
    }

    if same < step { return size + same }
  }

  limit
}

// The uppercase base for a window's first code.
pub inline fn first_base(window: u64) -> u8 { letters.bases[Int(window & 3)] }

// The uppercase bases for a window's first eight codes, with the first one lowest.
pub inline fn first_eight(window: u64) -> u64 {
  claim every at in 0..8 { byte_of(result, at) == letters.bases[code_in(window, at)] }

  u64(fours[Int(window & 0xff)]) | (u64(fours[Int((window >> 8) & 0xff)]) << 32)
}

const fours: [u32; 256] = all_fours()

fn all_fours() -> [u32; 256] {
  var all = [u32(0); 256]
  for byte in 0..256 {
    for at in 0..4 {
      all[byte] |= u32(letters.bases[(byte >> (2 * at)) & 3]) << (8 * at)
    }
  }

  all
}

// The uppercase bases for 16 bytes of codes. Each lane keeps only its own two bits of its byte, in
// the low four, so a code is looked up either as it is or times 4.
pub inline fn row(codes: [u8]) -> Row {
  require codes.size == row_size / 4
  claim every lane in 0..row_size { result[lane] == base_at(codes, lane) }

  var lanes = [u8(0); row_size]
  for lane in 0..row_size { lanes[lane] = codes[lane / 4] }
  for lane in 0..row_size {
    lanes[lane] = if lane % 4 < 2 { lanes[lane] } else { lanes[lane] >> 4 }
  }

  for lane in 0..row_size {
    lanes[lane] = row_bases[lanes[lane] & (if lane % 2 == 0 { u8(3) } else { 12 })]
  }

  lanes
}

const row_bases: [u8; 16] = ['A', 'C', 'T', 'G', 'C', 0, 0, 0, 'T', 0, 0, 0, 'G', 0, 0, 0]

// The byte in each of a word's eight places.
pub inline fn repeated(byte: u8) -> u64 { u64(byte) * 0x0101_0101_0101_0101 }

// Fills `out` with the letters from `start` on, as the three functions give them for a position.
// `write_rows` is only asked for whole rows, from a multiple of 8. The rows and eights overlap at
// the ends, which is quicker than finishing a letter at a time. `wanted` tells a proof which
// letters those are.
pub inline fn spell_with(
  start: Size,
  edit out: [u8],
  wanted: ProofOnly<List<u8>>,
  letter_at: fn(Size) -> u8,
  eight_at: fn(Size) -> u64,
  write_rows: fn(Size, edit [u8]),
) {
  proved require wanted.size == out.size and start + out.size <= 1 << 56
  proved require every at in 0..out.size - 7 {
    if eight_at(start + at) returns eight {
      every next in 0..8 { byte_of(eight, next) == wanted[at + next] }
    }
  }

  if out.size < 8 {
    for at in 0..out.size { out[at] = letter_at(start + at) }
    return
  }

  if out.size < row_size + 8 {
    for at in 0..out.size - 8 by 8 {
      invariant every done in 0..at { out[done] == wanted[done] }

      store_eight(eight_at(start + at), at, edit out)
    }
  } else {
    store_eight(eight_at(start), 0, edit out)
    first = -start & 7
    last = first + ((out.size - first - row_size) & ~7)
    write_rows(start + first, edit out[first..first + ((out.size - first) & -row_size)])
    write_rows(start + last, edit out[last..last + row_size])
  }

  store_eight(eight_at(start + out.size - 8), out.size - 8, edit out)
}

pub inline fn store_eight(eight: u64, start: Int, edit out: [u8]) {
  claim every at in 0..out.size {
    out[at] == if start <= at < start + 8 { byte_of(eight, at - start) } else { (old out)[at] }
  }

  out.store_le64(start, eight)
}

pub inline fn store(lanes: Row, edit out: [u8]) {
  require out.size == row_size
  claim every lane in 0..row_size { out[lane] == lanes[lane] }

  for lane in 0..row_size { out[lane] = lanes[lane] }
}

// Fills `out` with the bases from position `start` on. `case_bit` is 0 for uppercase.
pub simd fn unpack(codes: [u8], start: Size, case_bit: u8, edit out: [u8]) {
  require start + out.size <= 4 * codes.size
  claim every at in 0..out.size { out[at] == base_at(codes, start + at) | case_bit }

  simd512.enable()
  spell_with(
    start,
    edit out,
    proof_only(range_list(0, out.size).map(at => base_at(codes, start + at) | case_bit)),
    at => first_base(window(codes, at)) | case_bit,
    at => eight_bases(codes, at, case_bit),
    (at, edit rows) => unpack_rows(codes, at, case_bit, edit rows),
  )
}

inline fn eight_bases(codes: [u8], start: Size, case_bit: u8) -> u64 {
  claim every at in 0..8 { byte_of(result, at) == base_at(codes, start + at) | case_bit }

  with_bits(first_eight(window(codes, start)), case_bit)
}

// Sets the bits in each of the word's bytes.
pub inline fn with_bits(word: u64, bits: u8) -> u64 {
  claim every at in 0..8 { byte_of(result, at) == byte_of(word, at) | bits }

  word | repeated(bits)
}

inline fn unpack_rows(codes: [u8], start: Size, case_bit: u8, edit rows: [u8]) {
  claim if start % 8 == 0 and rows.size % row_size == 0 {
    every at in 0..rows.size { rows[at] == base_at(codes, start + at) | case_bit }
  }

  for number in 0..rows.size / row_size {
    own = codes[start >> 2..].chunk(number, row_size / 4)
    proof part_has_codes(codes, own, start / 4 + number * (row_size / 4))
    var lanes = row(own)
    for lane in 0..row_size { lanes[lane] |= case_bit }

    store(lanes, edit rows.chunk(number, row_size))
  }
}
