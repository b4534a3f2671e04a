// The places in a reference that has the same letters more than once.
import random { Rng }
import ../genobank { Difference }
import ../coder/samples
import ../fixtures { genome, reloaded }
import ./asking { bank_with, places_in, shown }

// The genome's 1,000..4,000 are also at 20,000, and on the other strand at 40,000.
const with_copies = concat([
  genome[..20_000],
  genome[1000..4000],
  genome[23_000..40_000],
  turned(genome[1000..4000]),
  genome[43_000..],
])

test "changes inside an exact repeat belong to the copy that's around them" {
  at = each(1000, 20_000, 40_000)
  sequence = concat([
    with_copies[..at + 300],
    "N".repeat(60),
    with_copies[at + 360..at + 600],
    "R",
    with_copies[at + 601..at + 900],
    with_copies[at + 1200..at + 1500],
    "R",
    with_copies[at + 1501..at + 1800],
    "Y".repeat(40),
    with_copies[at + 1800..at + 2100],
    "R",
    with_copies[at + 2101..],
  ])

  [place] = places_in(sequence, 0, 50_000, with_copies) else panic("not one place")
  expect place.differences.map(each => (each.end - each.start, Int(each.letters.size)))
    == [(60, 60), (1, 1), (300, 0), (1, 1), (0, 40), (1, 1)]
}

test "an inversion inside an exact repeat is of the copy that it's in" {
  at = each(1300, 20_300)
  inverted = turned(with_copies[at..at + 400])
  sequence = concat([with_copies[..at], inverted, with_copies[at + 400..]])
  expect shown(places_in(sequence, 0, 50_000, with_copies)) == [
    "0..{at} for 0..{at}",
    "{at}..{at + 400} other for {at}..{at + 400}",
    "{at + 400}..50000 for {at + 400}..50000",
  ]
}

test "a deletion from one copy of a repeat to a slightly different one is a single change" {
  unlike = concat([genome[1000..1200], "GG", genome[1200..1400], "T", genome[1401..1540]])
    + concat([genome[1543..1700], "G", genome[1701..1800], "TTT", genome[1800..2000]])
  original = concat([genome[..8000], unlike, genome[8000..12_000]])
  sequence = concat([genome[..1500], original[8502..]])
  expect shown(places_in(sequence, 0, 12_000, original))
    == ["0..4998 for 0..12000, 1401..8403 deleted"]
}

test "a sequence that starts or ends inside a repeat has the copy that it goes on from" {
  at = each(1000, 20_000, 40_000)
  sequence = concat([with_copies[at + 500..at + 900], "R", with_copies[at + 901..at + 5000]])
  expect shown(places_in(sequence, 0, 50_000, with_copies))
    == ["0..4500 for {at + 500}..{at + 5000}, {at + 900}..{at + 901} is R"]
}

test "a sequence that's parsed in parts has no breaks where they start in a repeat" {
  set_time_limit(120s)
  var rng = random.new(1), original = List<u8>()
  while original.size < 800_000 {
    original.append(concat([samples.random_bases(edit rng, 100), genome[..8000]]))
  }

  var sequence = copy original
  for at in 500..sequence.size by 1000 { sequence[at] = 'R' }
  bank = bank_with(each(sequence, turned(sequence)), original)
  places = bank.places(0, 0, original.size)
  expect places.map(place => place.letters) == [sequence]
  expect places[0].differences.size == (sequence.size + 499) / 1000
  expect reloaded(bank).places(0, 0, original.size) == places
}

fn with_repeat(count: Size) -> List<u8> {
  concat([genome[..1000], "G", "CA".repeat(count), "T", genome[1000..3000]])
}

test "a change in a long tandem repeat is at its start, whatever region is asked for" {
  (original, longer, shorter) = (with_repeat(3000), with_repeat(3002), with_repeat(2997))
  expect shown(places_in(longer, 900, 1010, original))
    == ["900..1014 for 900..1010, 1001..1001 is CACA"]
  expect shown(places_in(longer, 1001, 8000, original)) == ["1005..8004 for 1001..8000"]

  expect shown(places_in(shorter, 900, 1010, original))
    == ["900..1004 for 900..1010, 1001..1007 deleted"]
  expect places_in(shorter, 1002, 1004, original) == []
  expect shown(places_in(shorter, 6990, 7010, original)) == ["6984..7004 for 6990..7010"]
}

const imperfect_repeat = concat([
  "ATAAGGGATTGAGGGGTGAGTGTGCGGGTATTCACTTCAGATGTTGTATAGCCTCGATGTAGCAAGTACACTGGGCTTTG",
  "ACTTCGCGGATGTACGGGCATGACACCCCGACTCGACCAGTAGGCTGTCATGCCGGAAGGATCCAGACTCGCCCAGTACG",
  "CTGTCATGCCGGATGCATCCAGACTCGACCAGTAGGCTGTCATGCCGGATGGATCCAGTCTTGTCCGCAACCAGCCCCAA",
  "TAAATACATCGTATGTATTGTTGCCTAGCGGAATGGAGCGTCAAGCGGCGGTCTTATCTACTTAACATATCGCCTGTCCG",
  "ACTTCGTT",
])

test "a short doubling in an imperfect tandem repeat has no place of its own" {
  original = imperfect_repeat
  sequence = concat([original[..158], original[124..]])
  places = places_in(sequence, 0, 328, original)
  expect shown(places) == ["0..362 for 0..328, 124..124 is 34 letters"]
  expect places[0].differences[0].letters == original[124..158]
  expect shown(places_in(sequence, 125, 126, original)) == ["159..160 for 125..126"]
}

const repeat_of_nine = concat([
  "TGGTTGTTTCCTAGTTGAACAGCTACCCAAATACCATAATAAGACAACACGCCCAGTTAGTCTAACCTGAGGTCGCGTAA",
  "AAGCTCACCACAAGGAGTGGACCTGTGTACGAAGTAGCGGAAGTAGCGGAAATAGCGGAAGTAGCGGAGGTAGCGGAAGT",
  "AGGGGAAGTAGCGGAAGTAGCGGAAGTAGCGGAAGTAGCGGAAGTAGCGGAAGTAGCGGAAGTCGCGGAAGTAGCGGAAG",
  "TAGCGGAAGTAGCGGAAGCGGCGTAAGTAGCGGAAGTAGCGGAAGTAGCGGAGGGTGTGTGCTAGATCACCCTCAAACGG",
  "GAGAATAGCCGGGGTCTCGGCGAAGACAACGCGGAGGCTTCAGAACACCTTATACTGACTGATCCCGCACTTGGGGTCCT",
])

test "a short doubling is one insertion, though the parser took it in two steps" {
  sequence = concat([repeat_of_nine[..185], repeat_of_nine[153..]])
  expect shown(places_in(sequence, 0, 400, repeat_of_nine))
    == ["0..432 for 0..400, 153..153 is 32 letters"]
}

const repeat_of_71 = concat([
  "GGTCACCACATGAACACCCTGTATCCTGACGTTTCTTAAAGCACATCGGTAAAGCACGACGAAGGATCGTGATTCCCTAA",
  "TTCGTTAAAGTATCCGACGCCGTATAAGATTAATTAAGTTGCGCTGTTCTACTACAGTTGCCTGGTGCATGGCCCGCTTC",
  "CTAATTAAGTTGCGCTGTTCTACTACAATTGCCTGGTCCATGGCCCGCTTCCTAATTAAGTTGCGCTGTTCTACTACAGT",
  "TGCCTGGTGCATGGCCCGCTTCCTAATTAAGTTGCGCTGTTATACTACAGTTCCCTGGTGCATGGCCCGCTTGCTAATTA",
  "AGTTGCGCTGTTCTACTACAGTTGCCTGGTGCATGGCCCGCTTCCAGAGGGATCCATAGTCGTGGCGGGCTTGTCCACTT",
  "AGAACGTTCGGTTAACGTTCAAAATGGTAGCTGGTGCGCTTGGGTTATTGGTATTGCGGGAGCCAAAGGTCGCCG",
])

test "new letters at an imperfect tandem repeat are one insertion" {
  inserted = "ATAACTTTTGCTAGTCTTGCAGTCAAAGATCAACATGCGC"
  sequence = concat([repeat_of_71[..110], inserted, repeat_of_71[110..]])
  expect shown(places_in(sequence, 0, 475, repeat_of_71))
    == ["0..515 for 0..475, 110..110 is 40 letters"]
}

// Returns 150 random bases on each side of some units that have one letter in 25 changed.
fn with_imperfect_repeat(edit rng: Rng) -> List<u8> {
  unit = samples.random_bases(edit rng, rng.between(5, 100))
  repeat = unit.repeat(rng.between(3, 12)).map(letter => {
    if rng.below(25) == 0 { samples.other_base(edit rng, letter) } else { letter }
  })

  concat([samples.random_bases(edit rng, 150), repeat, samples.random_bases(edit rng, 150)])
}

test "one short change in an imperfect tandem repeat is one difference of one place" (seed: u32) {
  var rng = random.new(seed)
  for _ in 0..30 {
    original = with_imperfect_repeat(edit rng)
    (at, size) = (rng.between(150, original.size - 150), rng.between(1, 100))
    (inserted, deleted) = match rng.below(4) {
      0 => (samples.random_bases(edit rng, size), 0)
      1 => (List<u8>(), size)
      else => (copy original[at - size..at], 0)
    }

    sequence = concat([original[..at - deleted], inserted, original[at..]])
    lowest = min(original.size, sequence.size) - samples.common_size_at_end(original, sequence)
    letters = copy sequence[lowest..][..inserted.size]
    places = places_in(sequence, 0, original.size, original)
    expect places.map(place => (place.letters, place.differences))
      == [(sequence, [Difference { start: lowest, end: lowest + deleted, letters }].list())]
  }
}
