// Pairs a sequence's letters with the reference's.
//
// The coded copies show nearly all of that already. But the parser only had to be brief, and not
// right about where each letter came from, so they're corrected by comparing some letters.
import ./blocks { Block }
import ./ends
import ./reading { Reading }
import ./repeats
import ./scores

// Returns the blocks in the sequence's order.
//
// Moving a repeat only looks at the block before it, and only a sequence's last letters are paired
// again. But both strands have to give the same answer, so each step is also taken on the turned
// reading, where it looks at the block after and pairs the first letters. Those two are taken in a
// row, so that the blocks are only turned there and back once.
pub fn blocks_of(reading: Reading) -> List<Block> {
  var paired = repeats.moved_on(reading, sure_blocks(reading))

  turned = reading.turned()
  backward = repeats.moved_on(turned, reading.turn(paired))
  paired = turned.turn(ends.with_last_paired(turned, backward))

  with_inversions(reading, ends.with_last_paired(reading, paired))
}

// The copies from the original reference, without the segments that could be chance.
fn sure_blocks(reading: Reading) -> List<Block> {
  copied = blocks.copied_blocks(reading.record.coded, reading.original.size)
  var sure = List<Block>()
  for segment in blocks.segments(copied) {
    if reading.is_evidence(blocks.span(segment)) { sure.extend(segment) }
  }

  sure
}

// Adds the inversions that are too short for the parser to find. Each can only be in one position,
// so it takes fewer letters to rule out chance.
fn with_inversions(reading: Reading, paired: [Block]) -> List<Block> {
  var all = List<Block>()
  for block in paired {
    if all.last() is some(last) and last.is_in_step(block) and not last.is_near(block) {
      between = last.following(block.position - last.end())
      inverted = Block { ..reading.turn_block(between), position: between.position }
      if scores.matching_after(reading, inverted.part(0, 0), between.size) == between.size
          and scores.matching_after(reading, last, between.size) < between.size {
        all.push(inverted)
      }
    }

    all.push(block)
  }

  all
}
