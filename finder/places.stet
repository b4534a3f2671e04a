// Finds where a sequence has a region of the original reference.
//
// These are the stages from its coded bytes to its places:
//
// 1. blocks.stet reads its copies from the original reference as "blocks" of paired letters. Blocks
//    with only small changes between them make a "segment".
// 2. pairing.stet drops the segments that could be chance, and corrects the rest. repeats.stet
//    moves a block to the right copy of a repeat, and ends.stet pairs the first and last letters.
// 3. links.stet decides which segment carries on from which, across the large changes.
// 4. chains.stet joins those into "chains", and leaves out the short second copies.
// 5. junctions.stet settles exactly where a chain's insertions and deletions are, and cuts it to
//    the region. This is the first stage that depends on the region.
// 6. Here, a chain is divided into places at its long insertions, and differences.stet lists how
//    each one differs from the reference.
//
// The stages see the sequence through reading.stet, and weigh letters with scores.stet.
import ./blocks { Block }
import ./chains
import ./differences { Difference }
import ./junctions
import ./meaning
import ./pairing
import ./reading { Reading }
import ./strands { Strand }

// The sequence's letters from `start` up to `end` stand for the reference's from `reference_start`
// up to `reference_end`. The letters and the differences read in the reference's direction.
pub data Place {
  start: Size,
  end: Size,
  strand: Strand,
  reference_start: Size,
  reference_end: Size,
  letters: List<u8>,
  differences: List<Difference>,
}

// Two places are the same if they have the same letters of the sequence for those of the reference.
fn key_of(place: Place) -> (Size, Size, Strand, Size, Size) {
  (place.start, place.end, place.strand, place.reference_start, place.reference_end)
}

// A place ends at an insertion of more letters than this.
const max_insertion = 10_000

// Returns the places in the sequence's order.
pub fn find(reading: Reading, start: Size, end: Size) -> List<Place> {
  claim are_true(result, reading, start, end) and result.is_sorted_by(place => place.start)
  claim result.all_distinct(place => key_of(place))

  var places = List<Place>()
  for chain in chains.of(reading, pairing.blocks_of(reading)) {
    if chain[0].strand == :same {
      add_places(reading, chain, start, end, edit places)
    } else {
      add_places(reading.turned(), reading.turn(chain), start, end, edit places)
    }
  }

  places.sort_by(place => place.start)
  once_each(places)
}

// A chain can pair some letters just as one that's nested in it does.
fn once_each(take sorted: List<Place>) -> List<Place> {
  claim every place in result { (old sorted).has(place) }
  claim if (old sorted).is_sorted_by(place => place.start) {
    result.is_sorted_by(place => place.start)
  }

  claim result.all_distinct(place => key_of(place))

  var seen = Set<(Size, Size, Strand, Size, Size)>(), kept = List<Place>()
  for place in take sorted {
    invariant every each in kept { seen.has(key_of(each)) }

    if seen.add(key_of(place)) { kept.push(place) }
  }

  kept
}

spec fn are_true(places: [Place], reading: Reading, start: Int, end: Int) -> Bool {
  every place in places {
    meaning.is_true_of(place, reading.sequence(), reading.original)
      and start <= place.reference_start
      and place.reference_end <= end
  }
}

// The chain is on the reference's strand, as the reading sees it.
fn add_places(reading: Reading, chain: [Block], start: Size, end: Size, edit places: List<Place>) {
  claim if are_true(old places, reading, start, end) { are_true(places, reading, start, end) }

  if chain[0].cursor >= end or chain[chain.size - 1].cursor_end() <= start { return }
  inside = junctions.settled(reading, chain, start, end)
  for part in blocks.divided(inside, (a, b) => b.lead() - a.lead() <= max_insertion) {
    places.push(place_of(reading, part))
  }
}

fn place_of(reading: Reading, blocks: [Block]) -> Place {
  claim meaning.is_true_of(result, reading.sequence(), reading.original)

  (first, last) = (blocks[0], blocks[blocks.size - 1])
  letters = reading.letters(first.position, last.end())
  start = if reading.strand == :same { first.position } else { reading.size() - last.end() }
  Place {
    start,
    end: start + letters.size,
    strand: reading.strand,
    reference_start: first.cursor,
    reference_end: last.cursor_end(),
    differences: differences.between(reading.original, letters, blocks),
    letters,
  }
}
