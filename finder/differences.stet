// Lists how some letters differ from the part of the reference that they're aligned with.
import ./blocks { Block }
import ./meaning { gives }

// The letters stand in place of the reference's from `start` up to `end`. An insertion starts where
// it ends, and a deletion has no letters.
pub data Difference { start: Size, end: Size, letters: List<u8> } where start <= end

// The blocks pair some of the letters with the reference, in order, from the first letter to the
// last. What's between two blocks is one difference.
pub fn between(original: [u8], letters: [u8], blocks: [Block]) -> List<Difference> {
  require not blocks.is_empty()
  require blocks[blocks.size - 1].end() - blocks[0].position == letters.size
  require blocks.all(block => 0 <= block.cursor <= block.cursor_end() <= original.size)
  claim gives(original, blocks[0].cursor, blocks[blocks.size - 1].cursor_end(), result, letters)

  first = blocks[0]
  var differences = List<Difference>(), at = 0, cursor = first.cursor
  for block in blocks {
    invariant 0 <= at <= letters.size
      and gives(original, first.cursor, cursor, differences, letters[..at])

    start = block.position - first.position
    if start != at or block.cursor != cursor {
      unpaired = Difference { start: cursor, end: block.cursor, letters: letters[at..start] }
      differences.push(unpaired)
    }

    (at, cursor) = (start + block.size, block.cursor_end())
    add_unequal_runs(
      original,
      proof_only(first.cursor),
      block.cursor,
      letters[..at],
      start,
      edit differences,
    )
  }

  differences
}

// Pairs the letters from `start` on with the reference's from `cursor` on.
fn add_unequal_runs(
  original: [u8],
  first_cursor: ProofOnly<Int>,
  cursor: Size,
  letters: [u8],
  start: Size,
  edit differences: List<Difference>,
) {
  require start <= letters.size, cursor + letters.size - start <= original.size
  proved require gives(original, first_cursor, cursor, differences, letters[..start])
  claim gives(original, first_cursor, cursor + letters.size - start, differences, letters)

  origin = cursor - start
  var at: Int = start
  while at < letters.size {
    var end = at
    while end < letters.size and not is_alike(letters[end], original[origin + end]) { end += 1 }
    if end == at {
      proof one_more_match(original, first_cursor, origin + at, differences, letters, at)
      at += 1
    } else {
      run = Difference { start: origin + at, end: origin + end, letters: letters[at..end] }
      differences.push(run)
      at = end
    }
  }
}

pub inline fn is_alike(a: u8, b: u8) -> Bool { a.upper_ascii() == b.upper_ascii() }

proof fn one_more_match(
  original: [u8],
  start: Int,
  end: Int,
  differences: [Difference],
  letters: [u8],
  at: Int,
) {
  require 0 <= at < letters.size, 0 <= end < original.size, is_alike(letters[at], original[end])
  require gives(original, start, end, differences, letters[..at])
  claim gives(original, start, end + 1, differences, letters[..at + 1])
}
