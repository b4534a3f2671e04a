// Decides which parts of a stretch have been seen often enough to join the reference.
import ./carriers
import ./spans { Span }

// A part of a stretch is added once `min_sequences` different sequences have had all of it, if it
// has at least `min_size` letters.
pub data Growth { min_sequences: SequenceCount = 3, min_size: StretchSize = 64 }

// Whether the stretch may be added to the reference of a bank with those sequences.
pub spec fn Growth.allows(self, stretch: [u8], sequences: [List<u8>]) -> Bool {
  carriers.count(sequences, stretch) >= @min_sequences
    and stretch.size >= @min_size
    and every letter in stretch { letter is 'A' | 'C' | 'G' | 'T' }
}

pub type SequenceCount = Size where it >= 1

// The parser might not find a much shorter stretch once it was in the reference.
pub const min_stretch_size = 32

pub type StretchSize = Size where it >= min_stretch_size

// One sequence had the stretch's letters from `start` up to `end`.
pub data Sighting { sequence: Size, start: Size, end: Size }

// Whether one sighting of the sequence covers all from `start` up to `end`.
pub spec fn has_had(sightings: [Sighting], sequence: Int, start: Int, end: Int) -> Bool {
  any each in sightings {
    each.sequence == sequence and each.start <= start and end <= each.end
  }
}

pub spec fn are_carriers(sequences: [Size], sightings: [Sighting], span: Span) -> Bool {
  sequences.all_distinct(sequence => sequence)
    and every sequence in sequences { has_had(sightings, sequence, span.start, span.end) }
}

// Whether at least `count` different sequences have each had the whole span.
pub spec fn has_recurred(sightings: [Sighting], span: Span, count: Int) -> Bool {
  any sequences: List<Size> {
    sequences.size >= count and are_carriers(sequences, sightings, span)
  }
}

// The spans that have recurred, in order and with no overlaps, and the most sequences that have had
// any `min_size` letters.
pub data Tally { spans: List<Span>, most_carriers: Size }

pub fn tally(sightings: [Sighting], growth: Growth) -> Tally {
  claim every span in result.spans { has_recurred(sightings, span, growth.min_sequences) }
  claim every span in result.spans { span.end - span.start >= growth.min_size }
  claim never panics
  claim terminates

  var by_start = copy sightings, by_end = copy sightings
  by_start.sort_by_int(each => each.start)
  by_end.sort_by_int(each => each.end)
  var spans = List<Span>(), most_carriers: Size = 0
  var start: Size = 0, begun_count = 0, ended_count = 0

  // For each sequence that has enough letters from `start` on, where those letters end.
  var ends = Map<Size, Size>()
  loop {
    invariant every span in spans { has_recurred(sightings, span, growth.min_sequences) }
    invariant every sequence, end in ends { has_had(sightings, sequence, start, end) }
    decreases Size.largest() - start

    while by_end.get(ended_count) is some(ended) and ended.end - start < growth.min_size {
      invariant every sequence, end in ends { has_had(sightings, sequence, start, end) }

      if ends.get(ended.sequence) == ended.end { _ = ends.swap_remove(ended.sequence) }
      ended_count += 1
    }

    // All that have begun are counted before a span is chosen, or it could end too soon.
    while by_start.get(begun_count) is some(begun) and begun.start <= start {
      invariant every sequence, end in ends { has_had(sightings, sequence, start, end) }

      prove has_had(sightings, begun.sequence, start, begun.end)
      if begun.end - start >= growth.min_size {
        ends[begun.sequence] = max(begun.end, ends.get(begun.sequence) else 0)
      }

      begun_count += 1
    }

    most_carriers = max(most_carriers, ends.size)
    if ends.size >= growth.min_sequences
        and ends.values().min() is some(end)
        and end - start >= growth.min_size {
      prove every sequence, each in ends {
        end <= each and has_had(sightings, sequence, start, end)
      }

      prove are_carriers(ends.keys(), sightings, Span { start, end })
      spans.push(Span { start, end })
      start = end
    } else {
      start = by_start.get(begun_count)?.start else break
    }
  }

  Tally { spans, most_carriers }
}

// Returns what's left of the sightings outside the spans, which are in order, apart from scraps
// that are too short ever to be added.
pub fn outside(sightings: [Sighting], spans: [Span], growth: Growth) -> List<Sighting> {
  claim every part in result {
    part.start <= part.end and has_had(sightings, part.sequence, part.start, part.end)
  }

  var parts = List<Sighting>()
  for sighting in sightings {
    invariant every part in parts { has_had(sightings, part.sequence, part.start, part.end) }

    var start = sighting.start
    for span in spans[spans.partition_point(each => each.end <= start)..] {
      if span.start >= sighting.end { break }
      parts.push(Sighting { ..sighting, start, end: span.start })
      start = max(start, span.end)
    }

    parts.push(Sighting { ..sighting, start })
  }

  parts.filter(part => part.end - part.start >= growth.min_size)
}
