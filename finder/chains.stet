// Joins a sequence's blocks into chains. A chain is on one strand, and in order in both the
// sequence and the reference. Each of its places is a part of it.
import ./blocks { Block }
import ./coverage { Coverage }
import ./links { Link }
import ./reading { Reading }

// A second copy of more letters than this makes a place of its own.
const max_inserted_copy = 100

pub fn of(reading: Reading, copied: [Block]) -> List<List<Block>> {
  segments = blocks.segments(copied)
  firsts = segments.map(segment => segment[0])
  coverage = Coverage.of(copied)
  var chains = List<List<Block>>(), chain_of = List<Size>()
  for number, link in links.choose(segments) {
    if link is some(it)
        and not goes_back(reading, it, firsts[number])
        and not spans_inversion(reading, it, firsts, coverage) {
      chain_of.push(chain_of[it.from])
    } else {
      chain_of.push(chains.size)
      chains.push([])
    }

    for block in segments[number] { block.join(edit chains[chain_of[number]]) }
  }

  chains
}

// Whether the link leads to a second copy that's too long to be an insertion. A gap of unknown
// letters that has grown is no copy.
fn goes_back(reading: Reading, link: Link, next: Block) -> Bool {
  overlap = -link.gap.deleted
  overlap > max_inserted_copy and reading.is_evidence(next.part(0, overlap))
}

// Whether the link has a segment of the other strand in it, and skips letters that are on that
// strand.
fn spans_inversion(reading: Reading, link: Link, firsts: [Block], coverage: Coverage) -> Bool {
  next = firsts[link.to]
  link.gap.deleted > blocks.max_small_change
    and firsts[link.from + 1..link.to].any(nested => nested.strand != next.strand)
    and coverage.overlaps(reading.turn_block(next.part(-link.gap.deleted, 0)))
}
