// Keeps the stretches that the reference lacks, and matches later ones against them.
//
// The same stretch seldom comes out of the parser twice with just the same ends, and one carrier
// may have a substitution in it or have it on the other strand. So stretches are matched piecewise
// against the first one of their kind, its "candidate", and not compared whole.
import ./anchor_table { AnchorTable }
import ./carriers { bases_in, carries, carries_codes }
import ./codes
import ./sightings { StretchSize }
import ./spans { Span }
import ./stretches { Anchor, Stretch, anchor_size }

// Where its bases are among all the codes. Once it's dropped, nothing matches it.
data Candidate { start: Size, end: Size, is_dropped: Bool = false }

// They're numbered in the order that they were added. A match has at least `min_size` letters.
pub type Candidates {
  min_size: StretchSize,
  all: List<Candidate> = [],
  codes: List<u8> = [],
  anchors: AnchorTable = AnchorTable.new(),

  // Each one's letters, by its number.
  pub readonly bases: ProofOnly<List<List<u8>>> = proof_only([]),
}
  claim @bases.size == @all.size
  claim every number, candidate in @all {
    candidate.start <= candidate.end <= 4 * @codes.size
      and @bases[number] == bases_in(@codes, candidate.start, candidate.end)
  }
  claim every number, candidate in @all {
    every earlier in 0..number { @all[earlier].end <= candidate.start }
  }
  claim every end: Size {
    if @anchors.has_end(end) { hold_anchor(@all, end) }
  }

// Whether a candidate has all of the anchor that ends there.
spec fn hold_anchor(all: [Candidate], end: Int) -> Bool {
  any number in 0..all.size { all[number].start + anchor_size <= end <= all[number].end }
}

// Some of a candidate's letters, counting from its start.
pub data Part { candidate: Size, start: Size, end: Size }

// Whether the part is inside its candidate, and the sequence has had it.
pub spec fn Candidates.is_carried(self, part: Part, sequence: [u8]) -> Bool {
  @bases.get(part.candidate) is some(whole)
    and part.start <= part.end <= whole.size
    and carries(sequence, whole[part.start..part.end])
}

// The parts of candidates that a stretch has, and the spans of it between those that are long
// enough to matter.
pub data Matching { parts: List<Part>, unmatched: List<Span> }

// Letters that a stretch shares with a candidate: their span in the stretch, and their start among
// all the codes.
data Overlap { own: Span, candidate: Size, start: Size }

// The same as `is_carried`, by the codes.
spec fn Candidates.is_real(self, overlap: Overlap, sequence: [u8]) -> Bool {
  end = overlap.start + overlap.own.end - overlap.own.start
  @all.get(overlap.candidate) is some(candidate)
    and candidate.start <= overlap.start <= end <= candidate.end
    and carries_codes(sequence, @codes, overlap.start, end)
}

pub fn Candidates.new(min_size: StretchSize) -> Candidates {
  claim result.bases.is_empty()

  Candidates { min_size }
}

// How many letters they take up, including the dropped ones.
pub fn Candidates.letter_count(self) -> Int { 4 * @codes.size }

// Returns some of a candidate's letters.
pub fn Candidates.letters(self, number: Size, span: Span) -> List<u8> {
  proved require number < @bases.size and span.start <= span.end <= @bases[number].size
  claim result == @bases[number][span.start..span.end]
  claim every letter in result { letter is 'A' | 'C' | 'G' | 'T' }
  claim never panics

  var bases = List.filled(span.size(), u8(0))
  codes.unpack(@codes, @all[number].start + span.start, 0, edit bases)
  bases
}

// Finds which candidates have which parts of one of the sequence's stretches.
pub fn Candidates.matching(self, stretch: Stretch, sequence: ProofOnly<List<u8>>) -> Matching {
  proved require stretch.is_in(sequence)
  claim every part in result.parts { @is_carried(part, sequence) }
  claim every span in result.unmatched { span.start <= span.end <= stretch.size }
  claim never panics

  for anchor in stretch.anchors { @anchors.prefetch(anchor.key) }

  // A part that lies inside another is left out, and of equal ones the oldest is taken.
  overlaps =
    @overlaps(stretch, sequence).sorted_by(each => (each.own.start, -each.own.end, each.start))
  var parts = List<Part>(), between = List<Span>(), matched_end: Size = 0
  for overlap in overlaps {
    invariant every span in between { span.end <= stretch.size }

    if overlap.own.end <= matched_end { continue }
    parts.push(@part_of(overlap, sequence))
    between.push(Span { start: matched_end, end: overlap.own.start })
    matched_end = overlap.own.end
  }

  between.push(Span { start: matched_end, end: stretch.size })
  Matching { parts, unmatched: between.filter(span => span.size() >= @min_size) }
}

inline fn Candidates.part_of(self, overlap: Overlap, sequence: ProofOnly<List<u8>>) -> Part {
  proved require @is_real(overlap, sequence)
  claim @is_carried(result, sequence)

  start = overlap.start - @all[overlap.candidate].start
  end = start + overlap.own.size()
  Part { candidate: overlap.candidate, start, end }
}

// Each strand is matched from its own start, as the candidates were read. The table has only the
// first anchors of a tandem repeat, so a match from the far end would gain a few letters at a time.
fn Candidates.overlaps(self, stretch: Stretch, sequence: ProofOnly<List<u8>>) -> List<Overlap> {
  proved require stretch.is_in(sequence)
  claim every found in result { @is_real(found, sequence) and found.own.end <= stretch.size }

  size = stretch.size
  var all = @overlaps_on(stretch.codes, size, stretch.anchors, sequence)
  for found in @overlaps_on(stretch.flipped_codes, size, stretch.flipped_anchors, sequence) {
    all.push(Overlap {
      ..found,
      own: Span { start: size - found.own.end, end: size - found.own.start },
    })
  }

  all
}

fn Candidates.overlaps_on(
  self,
  strand: [u8],
  size: Size,
  anchors: [Anchor],
  sequence: ProofOnly<List<u8>>,
) -> List<Overlap> {
  proved require carries_codes(sequence, strand, 0, size) and size <= 4 * strand.size
  proved require every anchor in anchors { anchor.position + anchor_size <= size }
  claim every found in result {
    @is_real(found, sequence) and found.own.start <= found.own.end <= size
  }

  var all = List<Overlap>(), matched_end: Size = 0
  for anchor in anchors {
    if anchor.position < matched_end { continue }
    found = @longest_overlap(strand, size, anchor, sequence) else continue
    all.push(found)
    matched_end = found.own.end
  }

  all
}

// Tries the anchor's positions, and returns none if no overlap is long enough to matter. Of equal
// ones it takes the oldest, so that all carriers count in one place.
inline fn Candidates.longest_overlap(
  self,
  strand: [u8],
  size: Size,
  anchor: Anchor,
  sequence: ProofOnly<List<u8>>,
) -> Overlap? {
  proved require carries_codes(sequence, strand, 0, size) and anchor.position + anchor_size <= size
  claim if result is some(found) {
    @is_real(found, sequence) and found.own.start <= found.own.end <= size
  }

  var longest: Overlap? = none
  @anchors.each_end(anchor.key, end => {
    overlap = @overlap(strand, size, anchor.position, end - anchor_size, sequence) else return
    if overlap.own.size() >= @min_size and overlap.beats(longest) { longest = overlap }
  })

  longest
}

fn Overlap.beats(self, rival: Overlap?) -> Bool {
  other = rival else return true
  (@own.size(), other.start) > (other.own.size(), @start)
}

// Lines the anchor at `position` in the strand up with the one at `at` among all the codes, unless
// that was dropped.
fn Candidates.overlap(
  self,
  strand: [u8],
  size: Size,
  position: Size,
  at: Size,
  sequence: ProofOnly<List<u8>>,
) -> Overlap? {
  claim if result is some(found) { found.own.start <= found.own.end <= size }
  claim if result is some(found) and carries_codes(sequence, strand, 0, size) {
    @is_real(found, sequence)
  }

  number = @all.partition_point(each => each.start <= at) - 1
  candidate = @all[number]
  if candidate.is_dropped { return none }
  after = codes.common_size(strand, position, @codes, at, min(size - position, candidate.end - at))
  before = if after < anchor_size {
    0  // It's on the other strand, or only the keys are the same.
  } else {
    codes.common_size_before(strand, position, @codes, at, min(position, at - candidate.start))
  }

  own = Span { start: position - before, end: position + after }
  proof if carries_codes(sequence, strand, 0, size) {
    carriers.carries_same_codes(
      sequence,
      strand,
      0,
      size,
      own.start,
      @codes,
      at - before,
      at + after,
    )
  }

  Overlap { own, candidate: number, start: at - before }
}

// Makes a span of one of the sequence's stretches the next candidate.
pub fn Candidates.add(edit self, stretch: Stretch, span: Span, sequence: ProofOnly<List<u8>>) {
  spec number = old @bases.size

  proved require stretch.is_in(sequence) and span.start <= span.end <= stretch.size
  claim @bases.size == number + 1 and @bases[..number] == old @bases
  claim @is_carried(Part { candidate: number, start: 0, end: span.size() }, sequence)
  claim never panics

  start = @add_codes(stretch.codes, span)
  proof carriers.carries_same_codes(
    sequence,
    stretch.codes,
    0,
    stretch.size,
    span.start,
    @codes,
    start,
    start + span.size(),
  )
  first_anchor = stretch.anchors.partition_point(anchor => anchor.position < span.start)
  for anchor in stretch.anchors[first_anchor..] {
    end = anchor.position + anchor_size
    if end > span.end { break }
    @anchors.add(anchor.key, start + end - span.start, start)
  }

  @all.push(Candidate { start, end: start + span.size() })
  @bases = proof_only(@bases + [bases_in(@codes, start, start + span.size())])
}

// Copies a span of the codes by whole bytes, and returns where it starts among them all.
fn Candidates.add_codes(edit self, own: [u8], span: Span) -> Size {
  claim @bases == old @bases and result + span.size() <= 4 * @codes.size
  claim result >= 4 * old @codes.size
  claim codes.are_same(own, span.start, @codes, result, span.size())

  start = 4 * @codes.size + span.start % 4
  @codes.extend(own[span.start / 4..span.end.ceil_div(4)])
  start
}

// The candidate keeps its number and its memory.
pub fn Candidates.drop(edit self, number: Size) {
  proved require number < @bases.size
  claim @bases == old @bases

  @all[number].is_dropped = true
}
