// Remembers the stretches that the reference lacks, and which sequences have had which parts of
// them.
//
// The same stretch seldom comes out of the parser twice with just the same ends, and one carrier
// may have a substitution in it or have it on the other strand. So stretches are matched piecewise
// against the first one of their kind, its "candidate", and not compared whole.
import parallel
import ./anchor_table { AnchorTable }
import ./codes
import ./packed_text { PackedText }
import ./record { Record, Span }
import ./shelf { Shelf }
import ./sightings { Growth, Sighting, StretchSize }
import ./stretches { Anchor, Stretch, anchor_size }

// Catching up gets this many sequences ready at a time, side by side.
const records_per_batch = 16

// Where its bases are in the pool's codes, and the sightings of those parts that haven't been added
// yet, which count from its start.
type Candidate { start: Size, end: Size, sightings: List<Sighting> }

// Letters that a stretch shares with a candidate: their span in the stretch, and their start in the
// pool's codes.
data Overlap { own: Span, candidate: Size, start: Size }

pub type Pool {
  pub readonly growth: Growth,

  // How many sequences have been observed, which is also the number of the next.
  sequence_count: Size = 0,
  codes: List<u8> = [],
  candidates: List<Candidate> = [],
  anchors: AnchorTable = AnchorTable.new(),
}

pub fn Pool.new(growth: Growth) -> Pool { Pool { growth } }

// A bank that was loaded has an empty pool, which first has to see the earlier sequences again.
// What recurred among those is in the reference already.
pub fn Pool.catch_up(edit self, shelf: Shelf, reference: PackedText) {
  min_size = @growth.min_size
  for first in @sequence_count..shelf.entries.size by records_per_batch {
    batch = parallel.filled_by(min(records_per_batch, shelf.entries.size - first), number => {
      uncopied_in(shelf.record(first + number), reference, min_size)
    })

    for uncopied in batch { _ = @observe(uncopied) }
  }
}

// Takes the next sequence, and returns the stretches that the reference should gain.
pub fn Pool.observe_record(edit self, record: Record, reference: PackedText) -> List<List<u8>> {
  proved require record.is_valid()

  @observe(uncopied_in(record, reference, @growth.min_size))
}

fn uncopied_in(record: Record, reference: PackedText, min_size: StretchSize) -> List<Stretch> {
  proved require record.is_valid()

  var all = List<Stretch>()
  parts = record.uncopied(reference, min_size)
  for found in take parallel.map(parts, part => stretches.in_text(part, min_size)) {
    all.append(found)
  }

  all
}

// Takes all the stretches of one sequence that couldn't be copied. Returns those that have now
// recurred often enough, in uppercase, and forgets their sightings.
fn Pool.observe(edit self, uncopied: [Stretch]) -> List<List<u8>> {
  var touched = Set<Size>()
  for stretch in uncopied {
    for anchor in stretch.anchors { @anchors.prefetch(anchor.key) }
    for new in @record_sightings(stretch, edit touched) {
      _ = touched.add(@candidates.size)
      @add_candidate(stretch, new)
    }
  }

  @sequence_count += 1
  var recurred = List<List<u8>>()
  for number in touched {
    edit candidate = @candidates[number]
    spans = sightings.recurring(candidate.sightings, @growth)
    for span in spans {
      var bases = List.filled(span.end - span.start, u8(0))
      codes.unpack(@codes, candidate.start + span.start, 0, edit bases)
      recurred.push(bases)
    }

    if not spans.is_empty() {
      candidate.sightings = sightings.outside(candidate.sightings, spans, @growth)
    }
  }

  recurred
}

// Records a sighting for each part of the stretch that a candidate has. Returns the spans between
// those parts that are long enough to matter.
fn Pool.record_sightings(edit self, stretch: Stretch, edit touched: Set<Size>) -> List<Span> {
  var unmatched = List<Span>(), matched_end: Size = 0
  for anchor in stretch.anchors {
    if anchor.position < matched_end { continue }
    overlap = @longest_overlap(stretch, anchor) else continue
    edit candidate = @candidates[overlap.candidate]
    start = overlap.start - candidate.start
    end = start + overlap.own.size()
    candidate.sightings.push(Sighting { sequence: @sequence_count, start, end })

    _ = touched.add(overlap.candidate)
    unmatched.push(Span { start: matched_end, end: overlap.own.start })
    matched_end = overlap.own.end
  }

  unmatched.push(Span { start: matched_end, end: stretch.size })
  unmatched.filter(span => span.size() >= @growth.min_size)
}

// Tries the anchor's places on both strands, and returns none if no overlap is long enough to
// matter. Of equal ones it takes the first in the pool, so that all carriers count in one place.
inline fn Pool.longest_overlap(self, stretch: Stretch, anchor: Anchor) -> Overlap? {
  var longest: Overlap? = none
  @anchors.each_end(anchor.key, end => {
    for overlap in @overlaps(stretch, anchor.position, end - anchor_size) {
      if overlap.own.size() >= @growth.min_size and overlap.beats(longest) { longest = overlap }
    }
  })

  longest
}

fn Overlap.beats(self, rival: Overlap?) -> Bool {
  other = rival else return true
  (@own.size(), other.start) > (other.own.size(), @start)
}

// Lines the anchor at `position` in the stretch up with the one at `at` in the pool, each way
// round.
fn Pool.overlaps(self, stretch: Stretch, position: Size, at: Size) -> [Overlap; 2] {
  number = @candidates.partition_point(each => each.start <= at) - 1
  own = @overlap(stretch.codes, stretch.size, position, number, at)
  mirrored = stretch.size - anchor_size - position
  other = @overlap(stretch.flipped_codes, stretch.size, mirrored, number, at)
  span = Span { start: stretch.size - other.own.end, end: stretch.size - other.own.start }
  [own, Overlap { ..other, own: span }]
}

fn Pool.overlap(self, strand: [u8], size: Size, position: Size, number: Size, at: Size) -> Overlap {
  candidate = @candidates[number]
  after = codes.common_size(strand, position, @codes, at, min(size - position, candidate.end - at))
  before = if after < anchor_size {
    0  // It's on the other strand, or only the keys are the same.
  } else {
    codes.common_size_before(strand, position, @codes, at, min(position, at - candidate.start))
  }

  own = Span { start: position - before, end: position + after }
  Overlap { own, candidate: number, start: at - before }
}

fn Pool.add_candidate(edit self, stretch: Stretch, span: Span) {
  start = 4 * @codes.size + span.start % 4
  @codes.extend(stretch.codes[span.start / 4..span.end.ceil_div(4)])
  first_anchor = stretch.anchors.partition_point(anchor => anchor.position < span.start)
  for anchor in stretch.anchors[first_anchor..] {
    end = anchor.position + anchor_size
    if end > span.end { break }
    @anchors.add(anchor.key, start + end - span.start, start)
  }

  first = Sighting { sequence: @sequence_count, start: 0, end: span.size() }
  @candidates.push(Candidate { start, end: start + span.size(), sightings: [first] })
}
