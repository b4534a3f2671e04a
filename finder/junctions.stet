// Decides exactly where each insertion and deletion of a chain is.
//
// The parser copies for as long as it can, so it puts a change as late in the sequence as possible,
// and in a repeat it may even take a few wrong turns first. So each block grows over its neighbors
// for as long as it explains their letters as well: first upward in the reference, which clears
// away the wrong turns, and then downward, which leaves each change at its lowest position.
import ../coder/phrases { max_small_change }
import ./blocks { Block }
import ./reading { Reading }
import ./scores

// Being rid of a block saves an insertion or a deletion, which is worth two substitutions.
const junction_cost = 8

// A shorter block may be one of the parser's wrong turns.
const min_firm_size = 64

// Letters have resumed after a small change if the first few of them score this much. Unrelated
// ones do that about once in a million tries.
pub const resume_gain = 10
const resume_size = 64

// Returns the chain's pairs from `start` up to `end` in the reference. The chain is on the
// reference's strand, and in order in both the sequence and the reference.
//
// It's divided at the middles of its firm blocks, and each group between two of those is settled by
// itself. So only the groups near the region take any time, and they're the same for any region.
pub fn settled(reading: Reading, chain: [Block], start: Size, end: Size) -> List<Block> {
  claim every block in result { block.is_inside(start, end) }

  var first = max(chain.partition_point(block => block.halves().1.cursor <= start) - 1, 0)
  while first > 0 and not is_firm(reading, chain, first) { first -= 1 }

  var blocks = List<Block>()
  var group = [if first == 0 { chain[0] } else { chain[first].halves().1 }].list()
  for number in first + 1..chain.size {
    if is_firm(reading, chain, number) {
      (lower, upper) = chain[number].halves()
      settle(reading, group + [lower], edit blocks)
      group = [upper]
      if upper.cursor >= end { break }
    } else {
      group.push(chain[number])
    }
  }

  settle(reading, group, edit blocks)
  blocks.filter_map(block => block.within(start, end))
}

// Whether the block is between others, and none would grow as far as its middle. A short neighbor
// may be a wrong turn, so the block beyond that is tried too.
fn is_firm(reading: Reading, chain: [Block], number: Int) -> Bool {
  if not (0 < number < chain.size - 1) or chain[number].size < min_firm_size { return false }
  keeps_half(reading, chain[..number + 1].last_items(3))
    and keeps_half(reading.turned(), reading.turn(chain[number..].first_items(3)))
}

// Whether the last block keeps some of its first half.
fn keeps_half(reading: Reading, blocks: [Block]) -> Bool {
  half = blocks[blocks.size - 1].halves().0
  for earlier in reverse blocks[..blocks.size - 1] {
    if half.after(grown(reading, earlier, half)) is none { return false }
    if earlier.size >= min_firm_size { break }
  }

  true
}

fn settle(reading: Reading, group: [Block], edit blocks: List<Block>) {
  upward = all_grown(reading, group)
  downward = all_grown(reading.turned(), reading.turn(upward))
  for block in reading.turn(downward) { block.join(edit blocks) }
}

// Grows each block in turn over the ones after it.
fn all_grown(reading: Reading, group: [Block]) -> List<Block> {
  var blocks = List<Block>()
  for next in group {
    while edit blocks.last() is some(last) and not last.is_in_step(next) {
      last = grown(reading, last, next)
      blocks.push(resumed(reading, last, next) else break)
    }

    next.join(edit blocks)
  }

  blocks
}

// Grows the block over the letters before the next one, and on over that one's.
fn grown(reading: Reading, block: Block, next: Block) -> Block {
  room = min(next.end() - block.end(), next.cursor_end() - block.cursor_end())
  comparison = scores.compare(reading, block.following(room), next)
  takes_all = comparison.whole_gain is some(gain) and gain + junction_cost >= comparison.best_gain
  block.part(0, block.size + if takes_all { room } else { comparison.best_size })
}

// Looks for a small insertion or deletion after which the letters before the next block mostly
// match. Where changes are dense, the parser spells those out.
pub fn resumed(reading: Reading, block: Block, next: Block) -> Block? {
  var best: Block? = none, best_gain = resume_gain - 1
  for shift in -max_small_change..=max_small_change {
    (position, cursor) = (block.end() + max(shift, 0), block.cursor_end() + max(-shift, 0))
    size = min(min(next.position - position, next.cursor - cursor), resume_size)
    if shift == 0 or size < resume_gain { continue }
    tried = Block { position, strand: block.strand, cursor, size }
    comparison = scores.compare(reading, tried, tried.following(0))
    if comparison.best_gain > best_gain {
      (best, best_gain) = (tried.part(0, comparison.best_size), comparison.best_gain)
    }
  }

  best
}
