// Moves the blocks that the parser took from the wrong copy of a repeat.
//
// Any copy will do for coding, and the parser takes one wherever it has to search: after a large
// change, and at the start of each part. The right one is the copy that carries on from a neighbor.
import ./blocks { Block, max_small_change }
import ./reading { Reading }
import ./scores

// How far on the right copy is looked for, if the parser's is out of order.
const max_distance = 10_000

// A block may have a few letters at either end that only match by chance.
const max_margin = 8

// The right copy is found by a block's first letters. There are several tries, as one may have a
// substitution.
const probe_size = 16
const probe_count = 3

// Moves each block to just after the one before it, if its letters fit as well there.
pub fn moved_on(reading: Reading, copied: [Block]) -> List<Block> {
  var moved = copy copied
  for number in 1..moved.size {
    (last, block) = (moved[number - 1], moved[number])
    if last.is_near(block) or last.is_in_step(block) { continue }
    moved[number] = better_copy(reading, last, block) else continue
  }

  moved
}

fn better_copy(reading: Reading, last: Block, block: Block) -> Block? {
  in_step = Block { ..block, strand: last.strand, cursor: block.position - last.lead() }
  if fits_as_well(reading, in_step, block) { return in_step }

  // A block that's in order already is only moved if that saves a deletion.
  is_in_order = last.gap_to(block) is some(gap) and gap.deleted >= -max_small_change
  reach = min(block.position - last.end(), max_distance)
    + (if is_in_order { max_small_change } else { max_distance })

  core = core_of(block)
  probes = reading.letters(core.position, core.position + min(core.size, probe_count * probe_size))
  start = max(last.cursor_end() - max_small_change, 0)
  end = min(last.cursor_end() + reach + max_margin + probes.size, reading.original.size)
  window = reading.reference(last.strand, start, end).upper_ascii()
  for at in 0..probes.size by probe_size {
    found = window.find_bytes(probes[at..].first_items(probe_size).upper_ascii()) else continue
    other = Block { ..in_step, cursor: start + found - at - (core.position - block.position) }
    if other != block and fits_as_well(reading, other, block) { return other }
  }

  none
}

fn fits_as_well(reading: Reading, other: Block, block: Block) -> Bool {
  0 <= other.cursor
    and other.cursor_end() <= reading.original.size
    and scores.compare(reading, core_of(other), core_of(block)).whole_gain is some(gain)
    and gain >= 0
}

fn core_of(block: Block) -> Block {
  margin = min(block.size / 8, max_margin)
  block.part(margin, block.size - margin)
}
