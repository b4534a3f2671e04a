// What makes a sighting true, and why true sightings show that a stretch has its carriers.
part of pool

// `bases` are those of the sighting's candidate.
spec fn is_true(sighting: Sighting, bases: [u8], sequences: [List<u8>]) -> Bool {
  sighting.sequence < sequences.size
    and sighting.start <= sighting.end <= bases.size
    and carriers.carries(sequences[sighting.sequence], bases[sighting.start..sighting.end])
}

proof fn had_is_carried(all: [Sighting], bases: [u8], sequences: [List<u8>], part: Sighting) {
  require every each in all { is_true(each, bases, sequences) }
  require part.start <= part.end, sightings.has_had(all, part.sequence, part.start, part.end)
  claim is_true(part, bases, sequences)

  if all.first_where(
    each => each.sequence == part.sequence and each.start <= part.start and part.end <= each.end
  ) is some(whole) {
    carriers.carries_part(
      sequences[part.sequence],
      bases[whole.start..whole.end],
      bases[part.start..part.end],
      part.start - whole.start,
    )
  }
}

proof fn carriers_are_counted(
  all: [Sighting],
  bases: [u8],
  sequences: [List<u8>],
  span: Span,
  numbers: [Size],
) {
  require every each in all { is_true(each, bases, sequences) }
  require span.start <= span.end, not numbers.is_empty(), sightings.are_carriers(numbers, all, span)

  claim span.end <= bases.size
    and carriers.count(sequences, bases[span.start..span.end]) >= numbers.size

  stretch = bases[span.start..span.end]
  prove every sequence in numbers {
    sequence < sequences.size and carriers.carries(sequences[sequence], stretch)
  } by {
    had_is_carried(all, bases, sequences, Sighting { sequence, start: span.start, end: span.end })
  }

  carriers.each_is_counted(sequences, stretch, numbers)
}

proof fn recurred_has_carriers(
  all: [Sighting],
  bases: [u8],
  sequences: [List<u8>],
  span: Span,
  count: SequenceCount,
) {
  spec is_counted =
    span.end <= bases.size and carriers.count(sequences, bases[span.start..span.end]) >= count

  require every each in all { is_true(each, bases, sequences) }
  require span.start <= span.end, sightings.has_recurred(all, span, count)

  claim is_counted

  prove every numbers: List<Size> {
    if numbers.size >= count and sightings.are_carriers(numbers, all, span) { is_counted }
  } by {
    carriers_are_counted(all, bases, sequences, span, numbers)
  }
}
