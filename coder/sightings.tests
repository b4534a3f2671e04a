fn seen(sequence: Size, start: Size, end: Size) -> Sighting { Sighting { sequence, start, end } }

fn recurring(sightings: [Sighting], growth: Growth) -> List<Span> { tally(sightings, growth).spans }

const three = Growth { min_sequences: 3, min_size: 32 }

test "only the part that all three have had recurs" {
  sightings = [seen(0, 0, 500), seen(1, 100, 500), seen(2, 0, 300)]
  expect recurring(sightings, three) == [Span { start: 100, end: 300 }]
  expect recurring(sightings[..2], three) == [] and recurring([], three) == []
}

test "one sequence counts once, however often it has the stretch" {
  expect recurring([seen(0, 0, 99), seen(1, 0, 99), seen(0, 0, 99), seen(1, 5, 99)], three) == []
}

test "halves from different sequences aren't joined into a whole that fewer have had" {
  sightings = [seen(0, 0, 200), seen(1, 0, 200), seen(2, 0, 100), seen(3, 100, 200)]
  expect recurring(sightings, three) == [Span { start: 0, end: 100 }, Span { start: 100, end: 200 }]
}

test "an overlap has to have the minimum size" {
  expect recurring([seen(0, 0, 99), seen(1, 0, 99), seen(2, 67, 99)], three).size == 1
  expect recurring([seen(0, 0, 99), seen(1, 0, 99), seen(2, 68, 99)], three) == []
}

test "sightings are cut around what was added" {
  spans = [Span { start: 10, end: 50 }, Span { start: 100, end: 150 }]
  expect outside([seen(0, 0, 200), seen(1, 50, 90), seen(2, 20, 45)], spans, three)
    == [seen(0, 50, 100), seen(0, 150, 200), seen(1, 50, 90)]
}

type Few = Int where 0 <= it < 4

fn plain_count(sightings: [Sighting], start: Int, end: Int) -> Int {
  [0, 1, 2, 3].count(sequence => {
    sightings.any(each => each.sequence == sequence and each.start <= start and end <= each.end)
  })
}

test "all that's added has recurred, and nothing that's left has" (
  picks: List<(Few, u8, u8)>,
  others_needed: Few,
) {
  growth = Growth { min_sequences: others_needed + 1, min_size: 32 }
  sightings = picks.map(((sequence, a, b)) => seen(sequence, min(a, b), max(a, b)))
  spans = recurring(sightings, growth)
  for at, span in spans {
    expect plain_count(sightings, span.start, span.end) > others_needed
    expect span.end - span.start >= 32 and (at == 0 or spans[at - 1].end <= span.start)
  }

  left = outside(sightings, spans, growth)
  counts = List.filled_by(256 - 32, start => plain_count(left, start, start + 32))
  expect tally(left, growth).most_carriers == counts.max()
  for start, count in counts {
    is_clear = spans.all(span => span.end <= start or start + 32 <= span.start)
    expect count <= others_needed
    expect count == if is_clear { plain_count(sightings, start, start + 32) } else { 0 }
  }
}

// The positions are multiples of 20, so that many are tied. No more sequences are seen than are
// needed, as in a pool, which adds a span as soon as it has that many.
test "a span goes on as far as its carriers have had it" (
  picks: List<(u8, u8, u8)>,
  others_needed: Few,
) {
  needed = others_needed + 1
  sightings = picks.map(((sequence, a, b)) => {
    seen(Int(sequence) % needed, 20 * min(a % 8, b % 8), 20 * max(a % 8, b % 8))
  })

  for span in recurring(sightings, Growth { min_sequences: needed, min_size: 32 }) {
    expect plain_count(sightings, span.start, span.end + 1) < needed
  }
}
