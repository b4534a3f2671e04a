// Helpers that the tests share.
import random
import ./letters

// A small number of carriers, for a test to draw.
pub type Few = Int where 1 <= it <= 4

pub fn random_bases(edit rng: random.Rng, size: Size) -> List<u8> {
  List.filled_by(size, _ => "ACGT".bytes[rng.below(4)])
}

// The same bases each time for a seed, and unrelated ones for another.
pub fn bases(seed: Int, size: Size) -> List<u8> {
  var rng = random.new(seed)
  random_bases(edit rng, size)
}

pub fn other_base(edit rng: random.Rng, base: u8) -> u8 {
  "ACGT".bytes.filter(each => each != base)[rng.below(3)]
}

// A plain version of reading the other strand.
pub fn flipped(text: [u8]) -> List<u8> {
  text.reversed().map(letter => {
    if "ACGTacgt".bytes.find(letter) is some(at) { "TGCAtgca".bytes[at] } else { letter }
  })
}

// How many of the sequences have the stretch, on either strand and in any case.
pub fn carrier_count(sequences: [List<u8>], stretch: [u8]) -> Int {
  sequences.map(sequence => sequence.upper_ascii()).count(sequence => {
    sequence.contains(stretch) or sequence.contains(flipped(stretch))
  })
}

// Returns some part of the text, which may be empty.
pub fn random_part(edit rng: random.Rng, text: [u8], max_size: Size) -> List<u8> {
  start = rng.between(0, text.size)
  copy text[start..rng.between(start, min(start + max_size, text.size))]
}

// Bases with all that makes an index work hard: repeats, runs, unknown letters and lowercase.
pub fn awkward_text(edit rng: random.Rng, size: Size) -> List<u8> {
  var text = List<u8>()
  while text.size < size {
    piece = match rng.below(6) {
      0 => random_part(edit rng, text, 90)
      1 => random_part(edit rng, text, 90).lower_ascii()
      2 => List.filled(rng.below(40), "AGNn-".bytes[rng.below(5)])
      else => random_bases(edit rng, rng.below(60))
    }

    text.append(piece)
  }

  text.truncate(size)
  text
}

// Returns the text with some changes of every kind: small and large, of case, and of strand.
pub fn mutated(edit rng: random.Rng, text: [u8], change_count: Size) -> List<u8> {
  var changed = copy text
  for _ in 0..change_count {
    start = rng.between(0, changed.size)
    longest = [1, 3, 20, 150][rng.below(4)]
    end = rng.between(start, min(start + longest, changed.size))
    part = copy changed[start..end]
    replacement = match rng.below(9) {
      0 => random_bases(edit rng, part.size)
      1 => random_bases(edit rng, rng.between(0, longest))
      2 => List.filled(part.size, u8('N'))
      3 => part.lower_ascii()
      4 => part.upper_ascii()
      5 => flipped(part)
      6 => part + random_part(edit rng, text, longest)
      7 => rng.bytes(rng.below(4))
      else => List<u8>()
    }

    changed.replace_range(start, end, replacement)
  }

  changed
}

// Returns how many letters the two have in common at their ends, ignoring case.
pub fn common_size_at_end(a: [u8], b: [u8]) -> Size {
  var size: Size = 0
  while size < min(a.size, b.size)
      and letters.upper(a[a.size - 1 - size]) == letters.upper(b[b.size - 1 - size]) {
    size += 1
  }

  size
}
