// What makes a sighting true, and why true sightings show that a stretch has its carriers.
part of pool

// `start` is where the sighting's candidate starts.
spec fn is_true(
  sighting: Sighting,
  start: Int,
  end: Int,
  all: [u8],
  sequences: [List<u8>],
) -> Bool {
  sighting.sequence < sequences.size
    and sighting.start <= sighting.end <= end - start
    and carries_codes(
      sequences[sighting.sequence],
      all,
      start + sighting.start,
      start + sighting.end,
    )
}

spec fn Candidate.is_true(self, all: [u8], sequences: [List<u8>]) -> Bool {
  opaque

  claim if result { @start <= @end <= 4 * all.size }

  @start <= @end <= 4 * all.size
    and every sighting in @sightings { is_true(sighting, @start, @end, all, sequences) }
}

// Whether the overlap is inside its candidate, and the sequence has had it.
spec fn Pool.is_real(self, overlap: Overlap, sequence: [u8]) -> Bool {
  end = overlap.start + overlap.own.end - overlap.own.start
  @candidates.get(overlap.candidate) is some(candidate)
    and candidate.start <= overlap.start <= end <= candidate.end
    and carries_codes(sequence, @codes, overlap.start, end)
}

// Whether a candidate has all of the anchor that ends there.
spec fn hold_anchor(candidates: [Candidate], end: Int) -> Bool {
  any number in 0..candidates.size {
    candidates[number].start + anchor_size <= end <= candidates[number].end
  }
}

proof fn stays_true(
  candidate: Candidate,
  all: [u8],
  more: [u8],
  sequences: [List<u8>],
  later: [List<u8>],
) {
  require candidate.is_true(all, sequences), appears_at(more, all, 0)
  require sequences.size <= later.size, every id, sequence in sequences { later[id] == sequence }
  claim candidate.is_true(more, later)

  unfold candidate.is_true(all, sequences)
}

proof fn had_is_carried(candidate: Candidate, all: [u8], sequences: [List<u8>], part: Sighting) {
  require candidate.is_true(all, sequences), part.start <= part.end
  require sightings.has_had(candidate.sightings, part.sequence, part.start, part.end)
  claim is_true(part, candidate.start, candidate.end, all, sequences)

  first = candidate.start
  if candidate.sightings.first_where(
    each => each.sequence == part.sequence and each.start <= part.start and part.end <= each.end
  ) is some(whole) {
    carriers.carries_same_codes(
      sequences[part.sequence],
      all,
      first + whole.start,
      first + whole.end,
      first + part.start,
      all,
      first + part.start,
      first + part.end,
    )
  }
}

proof fn carriers_are_counted(
  candidate: Candidate,
  all: [u8],
  sequences: [List<u8>],
  span: Span,
  numbers: [Size],
) {
  spec stretch = carriers.bases_in(all, candidate.start + span.start, candidate.start + span.end)

  require candidate.is_true(all, sequences), span.start <= span.end
  require sightings.are_carriers(numbers, candidate.sightings, span)

  claim carriers.count(sequences, stretch) >= numbers.size
  claim numbers.is_empty() or candidate.start + span.end <= candidate.end

  prove every sequence in numbers {
    sequence < sequences.size and carriers.carries(sequences[sequence], stretch)
  } by {
    had_is_carried(candidate, all, sequences, Sighting {
      sequence,
      start: span.start,
      end: span.end,
    })
  }

  carriers.each_is_counted(sequences, stretch, numbers)
}

proof fn recurred_has_carriers(
  candidate: Candidate,
  all: [u8],
  sequences: [List<u8>],
  span: Span,
  count: Int,
) {
  spec stretch = carriers.bases_in(all, candidate.start + span.start, candidate.start + span.end)

  require candidate.is_true(all, sequences), span.start <= span.end
  require sightings.has_recurred(candidate.sightings, span, count)

  claim carriers.count(sequences, stretch) >= count
  claim count <= 0 or candidate.start + span.end <= candidate.end

  prove every numbers: List<Size> {
    if sightings.are_carriers(numbers, candidate.sightings, span) {
      carriers.count(sequences, stretch) >= numbers.size
        and (numbers.is_empty() or candidate.start + span.end <= candidate.end)
    }
  } by {
    carriers_are_counted(candidate, all, sequences, span, numbers)
  }
}
