// Decides which parts of a stretch have been seen often enough to join the reference.
import ./record { Span }

// A part of a stretch is added once `min_sequences` different sequences have had all of it, if it
// has at least `min_size` letters.
pub data Growth { min_sequences: SequenceCount = 3, min_size: StretchSize = 64 }

pub type SequenceCount = Size where it >= 1

// The parser might not find a much shorter stretch once it was in the reference.
pub type StretchSize = Size where it >= 32

// One sequence had the stretch's letters from `start` up to `end`.
pub data Sighting { sequence: Size, start: Size, end: Size }

// Returns the spans that have recurred, in order and with no overlaps.
pub fn recurring(sightings: [Sighting], growth: Growth) -> List<Span> {
  var spans = List<Span>(), start: Size = 0

  // For each sequence that has enough letters from `start` on, where those letters end.
  var ends = Map<Size, Size>()
  for sighting in sightings.sorted_by(each => each.start) {
    start = max(start, sighting.start)
    ends[sighting.sequence] = max(sighting.end, ends.get(sighting.sequence) else 0)
    ends.retain((_, end) => end - start >= growth.min_size)
    if ends.size >= growth.min_sequences and ends.values().min() is some(end) {
      spans.push(Span { start, end })
      start = end
    }
  }

  spans
}

// Returns what's left of the sightings outside the spans, which are in order, apart from scraps
// that are too short ever to be added.
pub fn outside(sightings: [Sighting], spans: [Span], growth: Growth) -> List<Sighting> {
  var parts = List<Sighting>()
  for sighting in sightings {
    var start = sighting.start
    for span in spans[spans.partition_point(each => each.end <= start)..] {
      if span.start >= sighting.end { break }
      parts.push(Sighting { ..sighting, start, end: span.start })
      start = span.end
    }

    parts.push(Sighting { ..sighting, start })
  }

  parts.filter(part => part.end - part.start >= growth.min_size)
}
