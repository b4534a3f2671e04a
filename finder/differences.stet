// Lists how some letters differ from the part of the reference that they're aligned with.
import ./blocks { Block }

// The letters stand in place of the reference's from `start` up to `end`. An insertion starts where
// it ends, and a deletion has no letters.
pub data Difference { start: Size, end: Size, letters: List<u8> }

// The blocks pair some of the letters with the reference, in order, and `first_position` is where
// the letters start in the blocks' sequence. What's between two blocks is one difference.
pub fn between(
  original: [u8],
  letters: [u8],
  first_position: Int,
  blocks: [Block],
) -> List<Difference> {
  var differences = List<Difference>(), at = 0, cursor = blocks[0].cursor
  for block in blocks {
    start = block.position - first_position
    if start > at or block.cursor > cursor {
      differences.push(Difference { start: cursor, end: block.cursor, letters: letters[at..start] })
    }

    (at, cursor) = (start + block.size, block.cursor_end())
    add_unequal_runs(original, block.cursor, letters[start..at], edit differences)
  }

  differences
}

// Pairs the letters with the reference's from `cursor` on.
fn add_unequal_runs(
  original: [u8],
  cursor: Size,
  paired: [u8],
  edit differences: List<Difference>,
) {
  var at = 0
  while at < paired.size {
    start = at
    while at < paired.size and not is_alike(paired[at], original[cursor + at]) { at += 1 }
    if at == start {
      at += 1
    } else {
      differences.push(Difference {
        start: cursor + start,
        end: cursor + at,
        letters: paired[start..at],
      })
    }
  }
}

pub inline fn is_alike(a: u8, b: u8) -> Bool { a.upper_ascii() == b.upper_ascii() }
