// The pool as it was before it was tuned, which looks up every position of a stretch.
import ./letters
import ./samples
import ./sightings { Growth, Sighting }
import ./spans { Span }

// A match starts from this many bases, whose codes make a key of 48 bits.
const anchor_size = 24

// Uppercase bases, and the sightings of those parts that haven't been added yet.
type Candidate { bases: List<u8>, sightings: List<Sighting> }

// Only this many of the newest anchors with a key are tried, which bounds the work for a key such
// as a run of A. A candidate that's hidden that way is still found by any of its other anchors.
const max_anchors_tried = 16

// Where a key's bases are, and the number of the anchor before it that has the same key.
data Anchor { candidate: Size, position: Size, previous: Size? }

// How far a stretch and a candidate agree on each side of an anchor's start.
data Overlap { anchor: Anchor, before: Size, after: Size }

pub type PlainPool {
  growth: Growth,

  // How many sequences have been observed, which is also the number of the next.
  sequence_count: Size = 0,
  candidates: List<Candidate> = [],
  anchors: List<Anchor> = [],
  newest_anchors: Map<u64, Size> = Map(),
}

pub fn PlainPool.new(growth: Growth) -> PlainPool { PlainPool { growth } }

// Takes all the parts of one sequence that couldn't be copied. Returns the stretches that have now
// recurred often enough, in uppercase, and forgets their sightings.
pub fn PlainPool.observe(edit self, uncopied: [List<u8>]) -> List<List<u8>> {
  var touched = Set<Size>()
  for part in uncopied {
    for stretch in part.split_where(letter => not letters.is_base(letter)) {
      if stretch.size >= @growth.min_size { @observe_stretch(stretch.upper_ascii(), edit touched) }
    }
  }

  @sequence_count += 1
  var recurred = List<List<u8>>()
  for number in touched {
    edit candidate = @candidates[number]
    spans = sightings.tally(candidate.sightings, @growth).spans
    for span in spans { recurred.push(copy candidate.bases[span.start..span.end]) }
    candidate.sightings = sightings.outside(candidate.sightings, spans, @growth)
  }

  recurred
}

fn PlainPool.observe_stretch(edit self, stretch: [u8], edit touched: Set<Size>) {
  for unmatched in @record_sightings(stretch, edit touched) {
    flipped = letters.other_strand(stretch[unmatched.start..unmatched.end])
    for new in @record_sightings(flipped, edit touched) {
      _ = touched.add(@candidates.size)
      @add_candidate(letters.other_strand(flipped[new.start..new.end]))
    }
  }
}

// Records a sighting for each part of the stretch that a candidate has on the same strand. Returns
// the spans between those parts that are long enough to matter.
fn PlainPool.record_sightings(edit self, stretch: [u8], edit touched: Set<Size>) -> List<Span> {
  var unmatched = List<Span>(), matched_end: Size = 0, key = u64(0)
  for at, base in stretch {
    key = next_key(key, base)
    start = at + 1 - anchor_size
    if start < matched_end { continue }
    newest = @newest_anchors.get(key) else continue
    Overlap { anchor, before, after } = @longest_overlap(stretch, start, newest) else continue
    @candidates[anchor.candidate].sightings.push(Sighting {
      sequence: @sequence_count,
      start: anchor.position - before,
      end: anchor.position + after,
    })

    _ = touched.add(anchor.candidate)
    unmatched.push(Span { start: matched_end, end: start - before })
    matched_end = start + after
  }

  unmatched.push(Span { start: matched_end, end: stretch.size })
  unmatched.filter(span => span.end - span.start >= @growth.min_size)
}

// Tries the anchors from `newest` back, and returns none if no overlap is long enough to matter.
fn PlainPool.longest_overlap(self, stretch: [u8], start: Size, newest: Size) -> Overlap? {
  var longest: Overlap? = none, size_to_beat = @growth.min_size - 1, anchor = @anchors[newest]
  for _ in 0..max_anchors_tried {
    bases = @candidates[anchor.candidate].bases[..]
    before = samples.common_size_at_end(stretch[..start], bases[..anchor.position])
    after = letters.common_size(stretch[start..], bases[anchor.position..])
    if before + after > size_to_beat {
      longest = Overlap { anchor, before, after }
      size_to_beat = before + after
    }

    anchor = @anchors[anchor.previous else break]
  }

  longest
}

fn PlainPool.add_candidate(edit self, take bases: List<u8>) {
  // Any `min_size` letters of the candidate hold a whole anchor. They're added last to first, so
  // that in a tandem repeat the one with the most letters after it is tried first.
  spacing = @growth.min_size - anchor_size + 1
  for number in reverse 0..=(bases.size - anchor_size) / spacing {
    position = number * spacing
    var key = u64(0)
    for base in bases[position..position + anchor_size] { key = next_key(key, base) }
    @anchors.push(Anchor {
      candidate: @candidates.size,
      position,
      previous: @newest_anchors.get(key),
    })

    @newest_anchors[key] = @anchors.size - 1
  }

  first = Sighting { sequence: @sequence_count, start: 0, end: bases.size }
  @candidates.push(Candidate { bases, sightings: [first] })
}

// Drops a key's first base, and appends another.
fn next_key(key: u64, base: u8) -> u64 {
  ((key << 2) | u64(letters.code(base))) & ((1 << (2 * anchor_size)) - 1)
}
