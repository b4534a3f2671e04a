// What the coder knows about letters. A "base" is A, C, G or T in either case, and every other byte
// is an unknown letter.

// The bit that ASCII sets in a lowercase letter. The coder calls it the case of any byte, which
// lets it compare letters many at a time, and loses nothing as long as the bit is stored.
pub const case_bit: u8 = 0x20

// The uppercase bases, in the order of their two-bit codes.
pub const bases: [u8; 4] = ['A', 'C', 'T', 'G']

// The bases in either case, for searching a text.
pub const base_letters = ascii_set("ACGTacgt")

pub inline fn upper(letter: u8) -> u8 { letter & ~case_bit }

pub inline fn is_base(letter: u8) -> Bool {
  claim result == (letter is 'A' | 'C' | 'G' | 'T' | 'a' | 'c' | 'g' | 't')

  bases[(letter >> 1) & 3] == upper(letter)
}

// A base's two-bit code. It means nothing for an unknown letter.
pub inline fn code(base: u8) -> Int { Int((base >> 1) & 3) }

// The letter on the other strand, in the same case. An unknown letter stays as it is.
pub inline fn complement(letter: u8) -> u8 {
  claim result == match letter {
    'A' => u8('T')
    'C' => 'G'
    'G' => 'C'
    'T' => 'A'
    'a' => 't'
    'c' => 'g'
    'g' => 'c'
    't' => 'a'
    else => letter
  }

  flip = if letter & 2 == 0 { u8('A') ^ 'T' } else { u8('C') ^ 'G' }
  if is_base(letter) { letter ^ flip } else { letter }
}

// The letters as they read on the other strand.
pub spec fn flipped(letters: [u8]) -> [u8] {
  opaque

  claim result.size == letters.size
  claim every at in 0..result.size { result[at] == complement(letters[letters.size - 1 - at]) }

  letters.reversed().map(letter => complement(letter))
}

// Returns the letters as they read on the other strand.
pub fn other_strand(letters: [u8]) -> List<u8> {
  claim result == flipped(letters)

  var out = List.filled(letters.size, u8(0))
  write_other_strand(letters, edit out)
  out
}

pub simd fn write_other_strand(letters: [u8], edit out: [u8]) {
  require out.size == letters.size
  claim out == flipped(letters)

  for at in 0..out.size { out[at] = complement(letters[letters.size - 1 - at]) }
}

pub spec fn has_part(whole: [u8], part: [u8]) -> Bool {
  any start in 0..whole.size + 1 { appears_at(whole, part, start) }
}

// Returns how many letters the two have in common at their starts, ignoring case.
pub inline fn common_size(a: [u8], b: [u8]) -> Size {
  claim result <= min(a.size, b.size) and (result == 0 or upper(a[0]) == upper(b[0]))

  size = min(a.size, b.size)
  var at: Size = 0
  while at + 8 <= size {
    difference = (a.load_le64(at) ^ b.load_le64(at)) & 0xdfdf_dfdf_dfdf_dfdf
    if difference != 0 { return at + difference.trailing_zeros() / 8 }
    at += 8
  }

  while at < size and upper(a[at]) == upper(b[at]) { at += 1 }
  at
}
