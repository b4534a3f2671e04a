// Joins a sequence's blocks into chains. A chain is on one strand, and in order in both the
// sequence and the reference. Each of its places is a part of it.
import ./blocks { Block }
import ./coverage { Coverage }
import ./links { Link, max_inserted_copy }
import ./reading { Reading, min_evidence }
import ./scores

pub fn of(reading: Reading, copied: [Block]) -> List<List<Block>> {
  segments = blocks.segments(copied)
  firsts = segments.map(segment => segment[0])
  coverage = Coverage.of(copied)
  var chains = List<Chain>(), chain_of = List<Size>()
  for number, link in links.choose(segments) {
    var own = chains.size, first = copy firsts[number]
    if link is some(it) {
      is_copy = goes_back(reading, it, first)
      if inverted_by(reading, it, firsts, coverage) is some(inverted) {
        for nested in it.from + 1..number {
          if firsts[nested].overlaps(inverted) { chains[chain_of[nested]].is_inversion = true }
        }
      } else if not is_copy {
        own = chain_of[it.from]
      }

      if it.is_insertion() and it.jump.inserted - it.jump.deleted <= max_inserted_copy {
        for nested in it.from + 1..number { chains[chain_of[nested]].is_short = true }
      }

      // The parser gave the letters that could be on either side of a break to the earlier one.
      // That would let a nested copy cover them by chance, and put a break elsewhere on the other
      // strand.
      if it.from + 1 < number or (is_copy and first.strand == :same) {
        take_back(reading, edit first, edit chains[chain_of[number - 1]].blocks)
      }
    }

    if own == chains.size { chains.push(Chain {}) }
    chain_of.push(own)
    first.join(edit chains[own].blocks)
    for block in segments[number][1..] { block.join(edit chains[own].blocks) }
  }

  without_short_copies(reading, chains)
}

// A chain is short if it's inside a short insertion. In a tandem repeat, its letters may still go
// on matching far beyond that.
data Chain { blocks: List<Block> = [], is_inversion: Bool = false, is_short: Bool = false }

// Grows the block backward while its letters match, and takes them from the end of the other chain.
fn take_back(reading: Reading, edit block: Block, edit other: [Block]) {
  edit last = other[other.size - 1]
  size = scores.matching_before(reading, block, block.position - last.position - 1)
  block = block.part(-size, block.size)
  last.size = min(last.size, block.position - last.position)
}

// Leaves out each short piece whose letters of the reference a long one has too. The pieces of a
// chain are between its large deletions.
fn without_short_copies(reading: Reading, chains: [Chain]) -> List<List<Block>> {
  long = chains.flat_map(chain => chain.pieces_where(piece => chain.is_long(reading, piece)))
  coverage = Coverage.of(long)
  kept = chains.map(chain => chain.pieces_where(piece => {
    middle = piece[piece.size / 2].halves().1.part(0, 1)
    is_copy = coverage.overlaps(middle) or coverage.overlaps(reading.turn_block(middle))
    chain.is_inversion or not is_copy or chain.is_long(reading, piece)
  }))

  kept.filter(chain => not chain.is_empty())
}

fn Chain.pieces_where(self, is_kept: fn([Block]) -> Bool) -> List<Block> {
  var kept = List<Block>()
  for piece in blocks.divided(@blocks, (a, b) => a.lead() - b.lead() <= max_inserted_copy) {
    if is_kept(piece) { kept.extend(piece) }
  }

  kept
}

// This also counts the letters at either end that match, but that a neighbor has.
fn Chain.is_long(self, reading: Reading, piece: [Block]) -> Bool {
  size = piece.sum(block => block.size)
  if @is_short or size < min_evidence { return false }
  if size > max_inserted_copy { return true }
  before = scores.matching_before(reading, piece[0], max_inserted_copy)
  after = scores.matching_after(reading, piece[piece.size - 1], max_inserted_copy)
  before + size + after > max_inserted_copy
}

// Whether the link leads to a second copy that's too long to be an insertion. A gap of unknown
// letters that has grown is no copy.
fn goes_back(reading: Reading, link: Link, next: Block) -> Bool {
  overlap = -link.jump.deleted
  overlap > max_inserted_copy and reading.is_evidence(next.part(0, overlap))
}

// Returns the part of the reference that the link skips, on the other strand, if the sequence has
// some of it there and changes strand inside the link.
fn inverted_by(reading: Reading, link: Link, firsts: [Block], coverage: Coverage) -> Block? {
  if link.is_insertion() or link.jump.deleted < 0 { return none }
  skipped = reading.turn_block(firsts[link.to].part(-link.jump.deleted, 0))
  changes_strand = firsts[link.from + 1..link.to].any(nested => nested.strand == skipped.strand)
  if changes_strand and coverage.overlaps(skipped) { skipped } else { none }
}
