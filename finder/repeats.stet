// Moves the blocks that the parser took from the wrong copy of a repeat.
//
// Any copy will do for coding, and the parser takes one wherever it has to search: after a large
// change, and at the start of each part. The right one is the copy that carries on from a neighbor,
// or else the nearest.
import ../coder/phrases { max_small_change }
import ./blocks { Block }
import ./reading { Reading, min_evidence }
import ./scores
import ./strands { Strand, turned }

// How far from a neighbor a copy is looked for, and the most letters that are moved there at once.
const max_distance = 10_000

// A copy is found by a block's first letters. There are several tries, as one may have a
// substitution.
const probe_size = 16
const probe_count = 3

// More letters than this match by chance only once in 250,000 tries.
const max_chance_size = 8

// Moves blocks toward the ones before them, wherever their letters fit as well.
pub fn moved_on(reading: Reading, copied: [Block]) -> List<Block> {
  var moved = copied.first_items(1).list()
  for segment in blocks.segments(copied[moved.size..]) {
    nearer = nearer_copy(reading, moved[moved.size - 1], segment)
    for block in nearer else segment.list() {
      moved.push(adjoining_copy(reading, moved[moved.size - 1], block) else block)
    }
  }

  moved
}

// A copy of the whole segment, on either strand, that starts nearer to the last block's end.
fn nearer_copy(reading: Reading, last: Block, segment: [Block]) -> List<Block>? {
  first = segment[0]
  size = segment[segment.size - 1].end() - first.position
  radius = min(distance(reading, last, first) - 1, max_distance)
  if last.is_in_step(first) or size > max_distance or radius < max_small_change { return none }

  found = try copies_near(reading, last, first, radius).first_where(other => {
    segment.all(block => fits_as_well(reading, moved_like(block, first, other), block))
  })

  segment.map(block => moved_like(block, first, found))
}

fn moved_like(block: Block, from: Block, to: Block) -> Block {
  Block { ..block, strand: to.strand, cursor: block.cursor + to.cursor - from.cursor }
}

// A copy of the block that follows the last one with no more than a small deletion.
fn adjoining_copy(reading: Reading, last: Block, block: Block) -> Block? {
  if last.is_near(block) or last.is_in_step(block) { return none }
  in_step = Block { ..block, strand: last.strand, cursor: block.position - last.lead() }
  if fitting_part(reading, in_step, block) is some(part) { return part }

  radius = min(block.position - last.end(), max_distance) + max_small_change
  if distance(reading, last, block) <= radius and block.strand == last.strand { return none }
  copies_near(reading, last, block, radius).first_where(other => {
    other.strand == last.strand and fits_as_well(reading, other, block)
  })
}

// Returns some likely copies of the block that start within `radius` of the last one's end, nearest
// first.
fn copies_near(reading: Reading, last: Block, block: Block, radius: Int) -> List<Block> {
  letters =
    reading.letters(block.position, block.position + min(block.size, probe_count * probe_size))
  middle = reading.in_reference(last.strand, last.cursor_end())
  reach = radius + letters.size
  start = max(middle - reach, 0)
  window = reading.original[start..min(middle + reach, reading.original.size)].upper_ascii()
  var copies = List<Block>()
  for at in 0..letters.size by probe_size {
    probe = letters[at..].first_items(probe_size).upper_ascii()
    for strand in Strand.all {
      starts = if strand == :same {
        all_positions(window, probe)
      } else {
        all_positions(window, turned(probe)).map(position => position + probe.size)
      }

      found = starts.map(position => {
        Block { ..block, strand, cursor: reading.in_reference(strand, start + position) - at }
      })

      nearest = found.min_by(other => distance(reading, last, other)) else continue
      if distance(reading, last, nearest) <= radius { copies.push_unique(nearest) }
    }
  }

  copies.sorted_by(other => distance(reading, last, other))
}

fn all_positions(text: [u8], wanted: [u8]) -> List<Int> {
  var positions = List<Int>(), start = 0
  while text[start..].find_bytes(wanted) is some(at) {
    positions.push(start + at)
    start += at + 1
  }

  positions
}

// How far the next block starts from where the last one ends, in the reference.
fn distance(reading: Reading, last: Block, next: Block) -> Int {
  end = reading.in_reference(last.strand, last.cursor_end())
  (reading.in_reference(next.strand, next.cursor) - end).abs()
}

fn fits_as_well(reading: Reading, other: Block, block: Block) -> Bool {
  fitting_part(reading, other, block) == other
}

// All of the other block if it fits as well, or else all but a few last letters, which may match
// the wrong copy by chance.
fn fitting_part(reading: Reading, other: Block, block: Block) -> Block? {
  if other.cursor < 0 or other.cursor_end() > reading.original.size { return none }
  comparison = scores.compare(reading, other, block)
  if comparison.whole_gain is some(gain) and gain >= 0 { return other }
  size = comparison.best_size
  if size >= max(block.size - max_chance_size, min_evidence) { other.part(0, size) } else { none }
}
