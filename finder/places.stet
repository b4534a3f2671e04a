// Finds where a sequence has a region of the original reference.
import ./blocks { Block }
import ./differences { Difference }
import ./junctions
import ./reading { Reading }
import ./strands { Strand }

// The sequence's letters from `start` up to `end` stand for the reference's from `reference_start`
// up to `reference_end`. The letters and the differences read in the reference's direction.
pub data Place {
  start: Size,
  end: Size,
  strand: Strand,
  reference_start: Size,
  reference_end: Size,
  letters: List<u8>,
  differences: List<Difference>,
}

// Returns the places in the sequence's order.
pub fn find(reading: Reading, start: Size, end: Size) -> List<Place> {
  var places = List<Place>()
  copied = blocks.copied_blocks(reading.record.coded, reading.original.size)
  for segment in blocks.segments(copied) {
    if not is_evidence(reading.original, segment) { continue }
    is_same = segment[0].strand == :same
    var chain = List<Block>()
    for block in segment { block.join(edit chain) }
    if not is_same { chain = reading.turn(chain) }
    own = if is_same { reading } else { reading.turned() }
    inside = junctions.settled(own, chain, start, end)
    if not inside.is_empty() { places.push(place_of(own, inside)) }
  }

  places
}

// The parser finds any match of this many bases. By chance, a run of so many is in the longest
// human chromosome once in 36 million.
const min_evidence = 27

// Whether the segment has too many bases to be chance. Unknown letters match any other gap's.
fn is_evidence(original: [u8], segment: [Block]) -> Bool {
  (first, last) = (segment[0], segment[segment.size - 1])
  covered = if first.strand == :same {
    original[first.cursor..last.cursor_end()]
  } else {
    original[original.size - last.cursor_end()..original.size - first.cursor]
  }

  var at = 0
  for _ in 0..min(min_evidence, original.size) {
    at += 1 + (covered[at..].find_in(bases) else return false)
  }

  true
}

const bases = ascii_set("ACGTacgt")

// The blocks are on the reference's strand, as the reading sees them.
fn place_of(reading: Reading, blocks: [Block]) -> Place {
  (first, last) = (blocks[0], blocks[blocks.size - 1])
  letters = reading.letters(first.position, last.end())
  start = if reading.strand == :same { first.position } else { reading.size() - last.end() }
  Place {
    start,
    end: start + letters.size,
    strand: reading.strand,
    reference_start: first.cursor,
    reference_end: last.cursor_end(),
    differences: differences.between(reading.original, letters, first.position, blocks),
    letters,
  }
}
