// What it means for a sequence to have had a stretch. Only claims use this.
import ./codes
import ./letters { flipped, has_part }

part proofs/carriers

// Whether the sequence has all of the stretch in one place, on either strand and in any case.
pub spec fn carries(sequence: [u8], stretch: [u8]) -> Bool {
  opaque

  has_part(uppercase(sequence), stretch) or has_part(uppercase(sequence), flipped(stretch))
}

pub spec fn count(sequences: [List<u8>], stretch: [u8]) -> Int {
  sequences.count(sequence => carries(sequence, stretch))
}

pub spec fn uppercase(text: [u8]) -> [u8] {
  opaque

  claim result.size == text.size
  claim every at in 0..text.size { result[at] == letters.upper(text[at]) }

  text.map(letter => letters.upper(letter))
}

// The bases that some codes stand for.
pub spec fn bases_in(all: [u8], start: Int, end: Int) -> [u8] {
  opaque

  claim result.size == max(end - start, 0)
  claim every at in 0..end - start { result[at] == codes.base_at(all, start + at) }

  range_list(start, end).map(at => codes.base_at(all, at))
}

pub spec fn carries_codes(sequence: [u8], all: [u8], start: Int, end: Int) -> Bool {
  carries(sequence, bases_in(all, start, end))
}
