// What it takes for a place to be true of a sequence, in plain terms that only claims use.
import ./differences { Difference }
import ./places { Place }

// The letter on the other strand, in the same case.
pub spec fn complement(letter: u8) -> u8 {
  if 'a' <= letter <= 'z' { upper_complement(letter - 32) + 32 } else { upper_complement(letter) }
}

spec fn upper_complement(letter: u8) -> u8 {
  match letter {
    'A' => u8('T')
    'T' => 'A'
    'C' => 'G'
    'G' => 'C'
    'R' => 'Y'
    'Y' => 'R'
    'K' => 'M'
    'M' => 'K'
    'B' => 'V'
    'V' => 'B'
    'D' => 'H'
    'H' => 'D'
    else => letter
  }
}

pub spec fn turned(letters: [u8]) -> [u8] {
  opaque

  claim result.size == letters.size
  claim every at in 0..result.size { result[at] == complement(letters[letters.size - 1 - at]) }

  letters.reversed().map(letter => complement(letter))
}

// The reference's letters from `start` up to `end`, with the differences made. It's none unless
// those are inside that part, in order, and don't overlap.
pub spec fn made(original: [u8], start: Int, end: Int, differences: [Difference]) -> [u8]? {
  decreases differences.size

  last = differences.last() else return original.slice(start, end)
  if last.start > last.end { return none }
  before = try made(original, start, last.start, differences[..differences.size - 1])
  before + last.letters + (try original.slice(last.end, end))
}

// Whether making the differences gives those letters, apart from case.
pub spec fn gives(
  original: [u8],
  start: Int,
  end: Int,
  differences: [Difference],
  letters: [u8],
) -> Bool {
  made(original, start, end, differences) is some(whole)
    and whole.size == letters.size
    and every at in 0..letters.size { whole[at].upper_ascii() == letters[at].upper_ascii() }
}

pub spec fn is_true_of(place: Place, sequence: [u8], original: [u8]) -> Bool {
  sequence.slice(place.start, place.end) is some(region)
    and place.letters == (if place.strand == :same { region } else { turned(region) })
    and gives(
      original, place.reference_start, place.reference_end, place.differences, place.letters,
    )
}
