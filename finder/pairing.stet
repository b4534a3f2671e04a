// Pairs a sequence's letters with the reference's.
//
// The coded copies show nearly all of that already. But the parser only had to be brief, and not
// right about where each letter came from, so they're corrected by comparing some letters.
import ./blocks { Block }
import ./reading { Reading }
import ./repeats
import ./scores

// Returns the blocks in the sequence's order.
pub fn blocks_of(reading: Reading) -> List<Block> {
  forward = repeats.moved_on(reading, sure_blocks(reading))
  var backward = repeats.moved_on(reading.turned(), reading.turn(forward))
  grow_last(reading.turned(), edit backward)
  var paired = reading.turn(backward)
  grow_last(reading, edit paired)
  with_inversions(reading, paired)
}

// The copies from the original reference, without the segments that could be chance.
fn sure_blocks(reading: Reading) -> List<Block> {
  copied = blocks.copied_blocks(reading.record.coded, reading.original.size)
  var sure = List<Block>()
  for segment in blocks.segments(copied) {
    (first, last) = (segment[0], segment[segment.size - 1])
    span = first.part(0, max(last.cursor_end() - first.cursor, first.size))
    if reading.is_evidence(span) { sure.extend(segment) }
  }

  sure
}

// Pairs the sequence's last letters if they're as many as the reference's, or else as far as they
// mostly match or are unknown.
fn grow_last(reading: Reading, edit paired: [Block]) {
  edit last = paired.last() else return
  rest = last.following(reading.room_after(last))
  ends_both = rest.end() == reading.size() and rest.cursor_end() == reading.original.size
  last.size += if ends_both {
    rest.size
  } else {
    scores.compare(reading, rest, rest.following(0)).best_size
  }
}

// Adds the inversions that are too short for the parser to find. Each can only be in one position,
// so it takes fewer letters to rule out chance.
fn with_inversions(reading: Reading, paired: [Block]) -> List<Block> {
  var all = List<Block>()
  for block in paired {
    if all.last() is some(last) and last.is_in_step(block) and not last.is_near(block) {
      gap = last.following(block.position - last.end())
      inverted = Block { ..reading.turn_block(gap), position: gap.position }
      if scores.matching_after(reading, inverted.part(0, 0), gap.size) == gap.size
          and scores.matching_after(reading, last, gap.size) < gap.size {
        all.push(inverted)
      }
    }

    all.push(block)
  }

  all
}
