// Remembers the stretches that the reference lacks, and which sequences have had which parts of
// them.
//
// The same stretch seldom comes out of the parser twice with just the same ends, and one carrier
// may have a substitution in it or have it on the other strand. So stretches are matched piecewise
// against the first one of their kind, its "candidate", and not compared whole.
import ./anchor_table { AnchorTable }
import ./carriers { carries_codes }
import ./codes
import ./sightings { Growth, SequenceCount, Sighting, Tally }
import ./spans { Span }
import ./stretches { Anchor, Stretch, anchor_size }

part proofs/pool

// Where its bases are in the pool's codes, and the sightings of those parts that haven't been added
// yet, which count from its start. Every part needs at least `shortfall` more carriers, so its
// sightings aren't counted again until that many more sequences have had some of it. Its
// bases were taken from the sequence whose id is `source`, which is none once it has been dropped.
type Candidate {
  source: Size?,
  start: Size,
  end: Size,
  sightings: List<Sighting>,
  shortfall: SequenceCount,
}

// Letters that a stretch shares with a candidate: their span in the stretch, and their start in the
// pool's codes.
data Overlap { own: Span, candidate: Size, start: Size }

pub type Pool {
  pub readonly growth: Growth,

  // The sequences that have been observed. A sighting has the id of one of them, and new ones get
  // `current_id`.
  current_id: Size = 0,
  pub readonly sequences: ProofOnly<List<List<u8>>> = proof_only([]),
  codes: List<u8> = [],
  candidates: List<Candidate> = [],
  anchors: AnchorTable = AnchorTable.new(),

  // For each sequence, the numbers of the candidates that it has had a sighting in.
  sighted: List<List<Size>> = [],
}
  claim @sighted.size == @sequences.size
  claim every numbers in @sighted {
    every number in numbers { number < @candidates.size }
  }
  claim every number, candidate in @candidates {
    every each in candidate.sightings {
      @sighted.get(each.sequence) is some(numbers) and numbers.has(number)
    }
  }
  // Every sighting is true.
  claim every candidate in @candidates { candidate.is_true(@codes, @sequences) }
  claim every number, candidate in @candidates {
    every earlier in 0..number { @candidates[earlier].end <= candidate.start }
  }
  claim every end: Size {
    if @anchors.has_end(end) { hold_anchor(@candidates, end) }
  }
  claim every method { @growth == old @growth }

pub fn Pool.new(growth: Growth) -> Pool { Pool { growth } }

// How many sequences it has.
pub fn Pool.count(self) -> Size {
  claim result == @sequences.size

  @sighted.size
}

// How many letters it holds, including those of dropped candidates.
pub fn Pool.letter_count(self) -> Int { 4 * @codes.size }

// Gives the next id to a sequence, which has yet to be observed.
pub fn Pool.enroll(edit self, sequence: ProofOnly<List<u8>>) {
  claim @sequences == old @sequences + [sequence]

  @sighted.push([])
  @sequences = proof_only(@sequences + [sequence])
}

// The mistakes in an old version's candidates would divide the stretches that are matched against
// them, and may have divided their carriers' own candidates. So this drops both, and returns the
// other sequences that had any of them, in order.
pub fn Pool.drop_old_version(edit self, id: Size) -> List<Size> {
  proved require id < @sequences.size
  claim @sequences == old @sequences
  claim every other in result { other < @sequences.size }

  var carriers = Set<Size>()
  @drop_candidates(id, edit carriers)
  for carrier in carriers.keys() { @drop_candidates(carrier, edit carriers) }
  carriers.keys().filter(other => other != id).sorted()
}

// Drops the candidates that were taken from the sequence, and notes their carriers.
fn Pool.drop_candidates(edit self, id: Size, edit carriers: Set<Size>) {
  proved require id < @sequences.size and every each in carriers { each < @sequences.size }
  claim @sequences == old @sequences
  claim every each in carriers { each < @sequences.size }

  for number in @sighted[id] {
    edit candidate = @candidates[number]
    if candidate.source != id { continue }
    for each in candidate.sightings { _ = carriers.add(each.sequence) }
    (candidate.source, candidate.sightings) = (none, [])
  }
}

// Drops a sequence's sightings, so that it can be observed with those letters. Each `shortfall` is
// still the least that its candidate needs.
pub fn Pool.forget(edit self, id: Size, letters: ProofOnly<List<u8>>) {
  proved require id < @sequences.size
  claim @sequences == old @sequences.with_item_at(id, letters)

  for done, number in @sighted[id] {
    invariant every other, candidate in @candidates {
      every each in candidate.sightings {
        old @candidates[other].sightings.has(each)
          and (each.sequence != id or @sighted[id][done..].has(other))
      }
    }

    @candidates[number].sightings.retain(each => each.sequence != id)
  }

  @sighted[id].clear()
  @sequences = proof_only(@sequences.with_item_at(id, letters))
}

// Takes all the stretches of one sequence that couldn't be copied. Returns those that have now
// recurred often enough, in uppercase, and forgets their sightings.
pub fn Pool.observe(edit self, id: Size, uncopied: [Stretch]) -> List<List<u8>> {
  proved require id < @sequences.size
    and every stretch in uncopied { stretch.is_in(@sequences[id]) }
  claim @sequences == old @sequences
  claim every stretch in result { @growth.allows(stretch, @sequences) }

  @current_id = id
  var touched = Set<Size>()
  for stretch in uncopied {
    invariant every number in touched { number < @candidates.size }

    for anchor in stretch.anchors { @anchors.prefetch(anchor.key) }
    for new in @record_sightings(stretch, edit touched) {
      _ = touched.add(@candidates.size)
      @add_candidate(stretch, new)
    }
  }

  var recurred = List<List<u8>>()
  for number in touched { recurred.append(@take_recurred(number)) }

  recurred
}

// The sequence that's being observed.
spec fn Pool.current(self) -> [u8] { @sequences.get(@current_id) else [] }

fn Pool.take_recurred(edit self, number: Size) -> List<List<u8>> {
  require number < @candidates.size
  claim never panics
  claim @candidates.size == old @candidates.size
  claim @sequences == old @sequences
  claim every stretch in result { @growth.allows(stretch, @sequences) }

  candidate = @candidates[number]
  if candidate.shortfall > 1 {
    @set_shortfall(number, candidate.shortfall - 1)
    return []
  }

  Tally { spans, most_carriers } = sightings.tally(candidate.sightings, @growth)
  if spans.is_empty() {
    @set_shortfall(number, max(@growth.min_sequences - most_carriers, 1))
    return []
  }

  var recurred = List<List<u8>>()
  for span in spans {
    var bases = List.filled(span.end - span.start, u8(0))
    codes.unpack(@codes, candidate.start + span.start, 0, edit bases)

    // The letters that are handed on are the ones that the carriers were counted for.
    prove bases
      == carriers.bases_in(@codes, candidate.start + span.start, candidate.start + span.end)
    proof recurred_has_carriers(candidate, @codes, @sequences, span, @growth.min_sequences)
    recurred.push(bases)
  }

  left = Candidate {
    source: candidate.source,
    start: candidate.start,
    end: candidate.end,
    sightings: sightings.outside(candidate.sightings, spans, @growth),
    shortfall: 1,
  }

  prove every part in left.sightings {
    is_true(part, left.start, left.end, @codes, @sequences)
  } by {
    had_is_carried(candidate, @codes, @sequences, part)
  }

  @candidates[number] = left
  recurred
}

inline fn Pool.set_shortfall(edit self, number: Size, shortfall: SequenceCount) {
  require number < @candidates.size
  claim @candidates.size == old @candidates.size and @sequences == old @sequences

  @candidates[number].shortfall = shortfall
}

// Records a sighting for each part of the stretch that a candidate has. Returns the spans between
// those parts that are long enough to matter.
fn Pool.record_sightings(edit self, stretch: Stretch, edit touched: Set<Size>) -> List<Span> {
  proved require every number in touched { number < @candidates.size }
  proved require @current_id < @sequences.size and stretch.is_in(@current())
  claim @sequences == old @sequences
  claim every span in result { span.start <= span.end <= stretch.size }
  claim @candidates.size == old @candidates.size
  claim every number in touched { number < @candidates.size }
  claim never panics

  // A part that lies inside another is left out, and of equal ones the first in the pool is taken.
  overlaps = @overlaps(stretch).sorted_by(each => (each.own.start, -each.own.end, each.start))
  var unmatched = List<Span>(), matched_end: Size = 0
  for overlap in overlaps {
    invariant every span in unmatched { span.end <= stretch.size }

    if overlap.own.end <= matched_end { continue }
    @add_sighting(overlap)
    _ = touched.add(overlap.candidate)
    unmatched.push(Span { start: matched_end, end: overlap.own.start })
    matched_end = overlap.own.end
  }

  unmatched.push(Span { start: matched_end, end: stretch.size })
  unmatched.filter(span => span.size() >= @growth.min_size)
}

inline fn Pool.add_sighting(edit self, overlap: Overlap) {
  proved require @current_id < @sequences.size and @is_real(overlap, @current())
  claim @sequences == old @sequences

  edit candidate = @candidates[overlap.candidate]
  start = overlap.start - candidate.start
  end = start + overlap.own.size()
  candidate.sightings.push(Sighting { sequence: @current_id, start, end })
  @sighted[@current_id].push(overlap.candidate)
}

// Each strand is matched from its own start, as the candidates were read. The table has only the
// first anchors of a tandem repeat, so a match from the far end would gain a few letters at a time.
fn Pool.overlaps(self, stretch: Stretch) -> List<Overlap> {
  proved require stretch.is_in(@current())
  claim every found in result {
    @is_real(found, @current()) and found.own.end <= stretch.size
  }

  size = stretch.size
  var all = @overlaps_on(stretch.codes, size, stretch.anchors)
  for found in @overlaps_on(stretch.flipped_codes, size, stretch.flipped_anchors) {
    all.push(Overlap {
      ..found,
      own: Span { start: size - found.own.end, end: size - found.own.start },
    })
  }

  all
}

fn Pool.overlaps_on(self, strand: [u8], size: Size, anchors: [Anchor]) -> List<Overlap> {
  proved require carries_codes(@current(), strand, 0, size) and size <= 4 * strand.size
  proved require every anchor in anchors { anchor.position + anchor_size <= size }
  claim every found in result {
    @is_real(found, @current()) and found.own.start <= found.own.end <= size
  }

  var all = List<Overlap>(), matched_end: Size = 0
  for anchor in anchors {
    if anchor.position < matched_end { continue }
    found = @longest_overlap(strand, size, anchor) else continue
    all.push(found)
    matched_end = found.own.end
  }

  all
}

// Tries the anchor's places, and returns none if no overlap is long enough to matter. Of equal ones
// it takes the first in the pool, so that all carriers count in one place.
inline fn Pool.longest_overlap(self, strand: [u8], size: Size, anchor: Anchor) -> Overlap? {
  proved require carries_codes(@current(), strand, 0, size)
    and anchor.position + anchor_size <= size
  claim if result is some(found) {
    @is_real(found, @current()) and found.own.start <= found.own.end <= size
  }

  var longest: Overlap? = none
  @anchors.each_end(anchor.key, end => {
    overlap = @overlap(strand, size, anchor.position, end - anchor_size) else return
    if overlap.own.size() >= @growth.min_size and overlap.beats(longest) { longest = overlap }
  })

  longest
}

fn Overlap.beats(self, rival: Overlap?) -> Bool {
  other = rival else return true
  (@own.size(), other.start) > (other.own.size(), @start)
}

// Lines the anchor at `position` in the strand up with the one at `at` in the pool, unless that was
// dropped.
fn Pool.overlap(self, strand: [u8], size: Size, position: Size, at: Size) -> Overlap? {
  claim if result is some(found) { found.own.start <= found.own.end <= size }
  claim if result is some(found) and carries_codes(@current(), strand, 0, size) {
    @is_real(found, @current())
  }

  number = @candidates.partition_point(each => each.start <= at) - 1
  candidate = @candidates[number]
  if candidate.source is none { return none }
  after = codes.common_size(strand, position, @codes, at, min(size - position, candidate.end - at))
  before = if after < anchor_size {
    0  // It's on the other strand, or only the keys are the same.
  } else {
    codes.common_size_before(strand, position, @codes, at, min(position, at - candidate.start))
  }

  own = Span { start: position - before, end: position + after }
  proof if carries_codes(@current(), strand, 0, size) {
    carriers.carries_same_codes(
      @current(),
      strand,
      0,
      size,
      own.start,
      @codes,
      at - before,
      at + after,
    )
  }

  Overlap { own, candidate: number, start: at - before }
}

fn Pool.add_candidate(edit self, stretch: Stretch, span: Span) {
  proved require @current_id < @sequences.size
    and stretch.is_in(@current())
    and span.start <= span.end <= stretch.size
  claim @sequences == old @sequences
  claim @candidates.size == old @candidates.size + 1
  claim never panics

  start = @add_codes(stretch.codes, span)
  proof carriers.carries_same_codes(
    @current(),
    stretch.codes,
    0,
    stretch.size,
    span.start,
    @codes,
    start,
    start + span.size(),
  )
  first_anchor = stretch.anchors.partition_point(anchor => anchor.position < span.start)
  for anchor in stretch.anchors[first_anchor..] {
    end = anchor.position + anchor_size
    if end > span.end { break }
    @anchors.add(anchor.key, start + end - span.start, start)
  }

  first = Sighting { sequence: @current_id, start: 0, end: span.size() }
  candidate = Candidate {
    source: @current_id,
    start,
    end: start + span.size(),
    sightings: [first],
    shortfall: @growth.min_sequences,
  }

  @sighted[@current_id].push(@candidates.size)
  @candidates.push(candidate)
}

// Copies a span of the codes by whole bytes, and returns where it starts in the pool's.
fn Pool.add_codes(edit self, own: [u8], span: Span) -> Size {
  claim @sequences == old @sequences and result + span.size() <= 4 * @codes.size
  claim result >= 4 * old @codes.size
  claim codes.are_same(own, span.start, @codes, result, span.size())

  start = 4 * @codes.size + span.start % 4
  bytes = own[span.start / 4..span.end.ceil_div(4)]
  @codes.extend(bytes)

  prove every candidate in @candidates { candidate.is_true(@codes, @sequences) } by {
    stays_true(candidate, old @codes, @codes, @sequences, @sequences)
  }

  start
}
