// Bases as two-bit codes, packed four to a byte with the first one lowest.
import cpu/simd512
import ./letters

// Vector code works on this many letters at a time.
pub const row_size = 64

pub type Row = [u8; row_size]

// How many codes a `window` is sure to hold.
pub const window_size = 28

// Writes the code of each letter. Any bits that are left over in the last byte are 0.
pub simd fn pack(text: [u8], edit codes: [u8]) {
  require codes.size == (text.size + 3) / 4

  simd512.enable()
  whole = text.size / 4
  for at in 0..whole { codes[at] = code_byte(text.load_le32(4 * at)) }
  if whole < codes.size {
    codes[whole] = code_byte(u32(text[4 * whole..].load_le64_padded()))
  }
}

// The product gathers the four codes in its top byte.
inline fn code_byte(four: u32) -> u8 { u8((((four >> 1) & 0x0303_0303) *% 0x0104_1040) >> 24) }

// The codes from position `at` on, with the first one lowest. Those past the end are 0.
pub inline fn window(codes: [u8], at: Size) -> u64 {
  (codes.le64(at >> 2) else codes[at >> 2..].load_le64_padded()) >> (2 * (at & 3))
}

// Returns how many codes are the same from the two positions on, up to `limit`.
pub fn common_size(a: [u8], a_start: Size, b: [u8], b_start: Size, limit: Size) -> Size {
  require a_start + limit <= 4 * a.size, b_start + limit <= 4 * b.size

  for size in 0..limit by window_size {
    same = (window(a, a_start + size) ^ window(b, b_start + size)).trailing_zeros() / 2
    if same < window_size { return min(size + same, limit) }
  }

  limit
}

// Returns how many codes are the same just before the two positions, up to `limit`.
pub fn common_size_before(a: [u8], a_end: Size, b: [u8], b_end: Size, limit: Size) -> Size {
  require limit <= a_end <= 4 * a.size, limit <= b_end <= 4 * b.size

  for size in 0..limit by window_size {
    step = min(limit - size, window_size)
    difference = window(a, a_end - size - step) ^ window(b, b_end - size - step)
    same = (difference <<% (64 - 2 * step)).leading_zeros() / 2
    if same < step { return size + same }
  }

  limit
}

// The uppercase base for a window's first code.
pub inline fn first_base(window: u64) -> u8 { letters.bases[Int(window & 3)] }

// The uppercase bases for a window's first eight codes, with the first one lowest.
pub inline fn first_eight(window: u64) -> u64 {
  u64(fours[Int(window & 0xff)]) | (u64(fours[Int((window >> 8) & 0xff)]) << 32)
}

const fours: [u32; 256] = all_fours()

fn all_fours() -> [u32; 256] {
  var all = [u32(0); 256]
  for byte in 0..256 {
    for at in 0..4 {
      all[byte] |= u32(letters.bases[(byte >> (2 * at)) & 3]) << (8 * at)
    }
  }

  all
}

// The uppercase bases for 16 bytes of codes. Each lane keeps only its own two bits of its byte, in
// the low four, so a code is looked up either as it is or times 4.
pub inline fn row(codes: [u8]) -> Row {
  require codes.size == row_size / 4

  var lanes = [u8(0); row_size]
  for lane in 0..row_size { lanes[lane] = codes[lane / 4] }
  for lane in 0..row_size {
    lanes[lane] = if lane % 4 < 2 { lanes[lane] } else { lanes[lane] >> 4 }
  }

  for lane in 0..row_size {
    lanes[lane] = row_bases[lanes[lane] & (if lane % 2 == 0 { u8(3) } else { 12 })]
  }

  lanes
}

const row_bases: [u8; 16] = ['A', 'C', 'T', 'G', 'C', 0, 0, 0, 'T', 0, 0, 0, 'G', 0, 0, 0]

// The byte in each of a word's eight places.
pub inline fn repeated(byte: u8) -> u64 { u64(byte) * 0x0101_0101_0101_0101 }

// Fills `out` with the letters from `start` on, as the three functions give them for a position.
// `write_rows` is only asked for whole rows, from a multiple of 8. The rows and eights overlap at
// the ends, which is quicker than finishing a letter at a time.
pub inline fn spell_with(
  start: Size,
  edit out: [u8],
  letter_at: fn(Size) -> u8,
  eight_at: fn(Size) -> u64,
  write_rows: fn(Size, edit [u8]),
) {
  if out.size < 8 {
    for at in 0..out.size { out[at] = letter_at(start + at) }
    return
  }

  if out.size < row_size + 8 {
    for at in 0..out.size - 8 by 8 { out.store_le64(at, eight_at(start + at)) }
  } else {
    out.store_le64(0, eight_at(start))
    first = -start & 7
    last = first + ((out.size - first - row_size) & ~7)
    write_rows(start + first, edit out[first..first + ((out.size - first) & -row_size)])
    write_rows(start + last, edit out[last..last + row_size])
  }

  out.store_le64(out.size - 8, eight_at(start + out.size - 8))
}

pub inline fn store(lanes: Row, edit out: [u8]) {
  require out.size == row_size

  for lane in 0..row_size { out[lane] = lanes[lane] }
}

// Fills `out` with the bases from position `start` on. `case_bit` is 0 for uppercase.
pub simd fn unpack(codes: [u8], start: Size, case_bit: u8, edit out: [u8]) {
  require start + out.size <= 4 * codes.size

  simd512.enable()
  spell_with(
    start,
    edit out,
    at => first_base(window(codes, at)) | case_bit,
    at => first_eight(window(codes, at)) | repeated(case_bit),
    (at, edit rows) => {
      for number in 0..rows.size / row_size {
        var lanes = row(codes[at >> 2..].chunk(number, row_size / 4))
        for lane in 0..row_size { lanes[lane] |= case_bit }
        store(lanes, edit rows.chunk(number, row_size))
      }
    },
  )
}
