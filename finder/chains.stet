// Joins a sequence's blocks into chains. A chain is on one strand, and in order in both the
// sequence and the reference. Each of its places is a part of it.
import ./blocks { Block }
import ./coverage { Coverage }
import ./links { Link, max_inserted_copy }
import ./reading { Reading, min_evidence }
import ./scores

pub fn of(reading: Reading, paired: [Block]) -> List<List<Block>> {
  segments = blocks.segments(paired)
  changes = large_changes(reading, segments, Coverage.of(paired))
  chain_of = chain_numbers(changes)
  var chains = joined(reading, segments, changes, chain_of)
  mark_inversions(segments, changes, chain_of, edit chains)
  mark_short_insertions(changes, chain_of, edit chains)
  without_short_copies(reading, chains)
}

// What the link to a segment means. The segment carries on a chain after an insertion, a deletion
// or a replacement. It starts one if it's a second copy, or follows an inversion of that block.
data LargeChange { link: Link, kind: Kind }
type Kind = in_chain | second_copy | inversion(Block)

data Chain {
  blocks: List<Block> = [],
  is_inversion: Bool = false,
  is_in_short_insertion: Bool = false,
}

// Returns the change that leads to each segment, if one does.
fn large_changes(reading: Reading, segments: [[Block]], coverage: Coverage) -> List<LargeChange?> {
  links.choose(segments).map(each => {
    link = try each
    LargeChange { link, kind: kind_of(reading, link, segments, coverage) }
  })
}

fn kind_of(reading: Reading, link: Link, segments: [[Block]], coverage: Coverage) -> Kind {
  if goes_back(reading, link, segments[link.to][0]) { return :second_copy }
  inverted = inverted_by(reading, link, segments, coverage) else return :in_chain
  :inversion(inverted)
}

// Whether the link leads to a second copy that's too long to be an insertion. A gap of unknown
// letters that has grown is no copy.
fn goes_back(reading: Reading, link: Link, next: Block) -> Bool {
  overlap = -link.jump.deleted
  overlap > max_inserted_copy and reading.is_evidence(next.part(0, overlap))
}

// Returns the part of the reference that the link skips, on the other strand, if the sequence has
// some of it there and changes strand inside the link.
fn inverted_by(reading: Reading, link: Link, segments: [[Block]], coverage: Coverage) -> Block? {
  if link.is_insertion() or link.jump.deleted < 0 { return none }
  skipped = reading.turn_block(segments[link.to][0].part(-link.jump.deleted, 0))
  changes_strand =
    segments[link.from + 1..link.to].any(nested => nested[0].strand == skipped.strand)
  if changes_strand and coverage.overlaps(skipped) { skipped } else { none }
}

// Returns the number of each segment's chain. They're numbered in the order that they start.
fn chain_numbers(changes: [LargeChange?]) -> List<Size> {
  var chain_of = List<Size>(), count: Size = 0
  for each in changes {
    if each is some(change) and change.kind is :in_chain {
      chain_of.push(chain_of[change.link.from])
    } else {
      chain_of.push(count)
      count += 1
    }
  }

  chain_of
}

// Puts each segment's blocks in its chain.
fn joined(
  reading: Reading,
  segments: [[Block]],
  changes: [LargeChange?],
  chain_of: [Size],
) -> List<Chain> {
  var chains = List<Chain>()
  for number, segment in segments {
    var first = copy segment[0]
    if changes[number] is some(change) and moves_break(change, first) {
      take_back(reading, edit first, edit chains[chain_of[number - 1]].blocks)
    }

    if chain_of[number] == chains.size { chains.push(Chain {}) }
    edit own = chains[chain_of[number]].blocks
    first.join(edit own)
    for block in segment[1..] { block.join(edit own) }
  }

  chains
}

// The parser gave the letters that could be on either side of a break to the earlier one. That
// would let a nested copy cover them by chance, and put a break elsewhere on the other strand.
fn moves_break(change: LargeChange, next: Block) -> Bool {
  change.link.nests_others() or (change.kind is :second_copy and next.strand == :same)
}

// Grows the block backward while its letters match, and takes them from the end of the other chain.
fn take_back(reading: Reading, edit block: Block, edit other: [Block]) {
  edit last = other[other.size - 1]
  size = scores.matching_before(reading, block, block.position - last.position - 1)
  block = block.part(-size, block.size)
  last.size = min(last.size, block.position - last.position)
}

fn mark_inversions(
  segments: [[Block]],
  changes: [LargeChange?],
  chain_of: [Size],
  edit chains: [Chain],
) {
  for each in changes {
    LargeChange { link, kind: :inversion(inverted) } = each else continue
    for nested in link.from + 1..link.to {
      if segments[nested][0].overlaps(inverted) { chains[chain_of[nested]].is_inversion = true }
    }
  }
}

fn mark_short_insertions(changes: [LargeChange?], chain_of: [Size], edit chains: [Chain]) {
  for each in changes {
    link = each?.link else continue
    if link.is_insertion() and link.jump.inserted - link.jump.deleted <= max_inserted_copy {
      for nested in link.from + 1..link.to { chains[chain_of[nested]].is_in_short_insertion = true }
    }
  }
}

// Leaves out each short piece whose letters of the reference a long one has too. The pieces of a
// chain are between its large deletions.
fn without_short_copies(reading: Reading, chains: [Chain]) -> List<List<Block>> {
  long = chains.flat_map(chain => chain.pieces_where(piece => chain.counts_as_long(reading, piece)))
  coverage = Coverage.of(long)
  kept = chains.map(chain => chain.pieces_where(piece => {
    middle = piece[piece.size / 2].halves().1.part(0, 1)
    is_copy = coverage.overlaps(middle) or coverage.overlaps(reading.turn_block(middle))
    chain.is_inversion or not is_copy or chain.counts_as_long(reading, piece)
  }))

  kept.filter(chain => not chain.is_empty())
}

fn Chain.pieces_where(self, is_kept: fn([Block]) -> Bool) -> List<Block> {
  var kept = List<Block>()
  for piece in blocks.divided(@blocks, (a, b) => a.lead() - b.lead() <= max_inserted_copy) {
    if is_kept(piece) { kept.extend(piece) }
  }

  kept
}

// No piece of a short insertion is long, though in a tandem repeat its letters may go on matching
// far beyond that.
fn Chain.counts_as_long(self, reading: Reading, piece: [Block]) -> Bool {
  not @is_in_short_insertion and is_long(reading, piece)
}

// This also counts the letters at either end that match, but that a neighbor has.
fn is_long(reading: Reading, piece: [Block]) -> Bool {
  size = piece.sum(block => block.size)
  if size < min_evidence { return false }
  if size > max_inserted_copy { return true }
  before = scores.matching_before(reading, piece[0], max_inserted_copy)
  after = scores.matching_after(reading, piece[piece.size - 1], max_inserted_copy)
  before + size + after > max_inserted_copy
}
