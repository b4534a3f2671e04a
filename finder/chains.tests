// The places of inversions, second copies and parts that came from elsewhere.
import random
import ../coder/samples
import ../fixtures { genome, replaced }
import ./asking { bank_with, has_deletion, paired_place, places_in, shown }
import ./plain_places { Descendant }
import ./strands { turned }

test "a place ends where the region changes strand" {
  bank = bank_with(replaced(1300, 1700, turned(genome[1300..1700])))
  expect shown(bank.places(0, 1000, 2000))
    == ["1000..1300 for 1000..1300", "1300..1700 other for 1300..1700", "1700..2000 for 1700..2000"]
  expect shown(bank.places(0, 1400, 1450)) == ["1550..1600 other for 1400..1450"]
}

test "an inversion of more than 16 letters has a place, and a shorter one is paired" {
  long = replaced(1523, 1540, turned(genome[1523..1540]))
  expect shown(places_in(long, 1000, 2000))
    == ["1000..1523 for 1000..1523", "1523..1540 other for 1523..1540", "1540..2000 for 1540..2000"]
  short = replaced(1524, 1540, turned(genome[1524..1540]))
  expect places_in(short, 1000, 2000).map(place => place.letters.size) == [1000]
}

test "a short inversion has its place, even if another copy isn't inverted" {
  sequence = replaced(1500, 1540, turned(genome[1500..1540])) + genome[..3000]
  expect shown(places_in(sequence, 1510, 1530))
    == ["1510..1530 other for 1510..1530", "51510..51530 for 1510..1530"]
}

test "a long second copy has its own place, and a short one beside the first is an insertion" {
  expect shown(places_in(replaced(800, 800, genome[800..2200]), 1000, 2000))
    == ["1000..2000 for 1000..2000", "2400..3400 for 1000..2000"]

  places = places_in(replaced(1500, 1500, genome[1500..1540]), 1000, 2000)
  expect shown(places) == ["1000..2040 for 1000..2000, 1500..1500 is 40 letters"]
  expect places[0].differences[0].letters == genome[1500..1540]

  expect shown(places_in(replaced(1500, 1500, genome[1500..1600]), 0, 2000))
    == ["0..2100 for 0..2000, 1500..1500 is 100 letters"]
  expect shown(places_in(replaced(1500, 1500, genome[1500..1601]), 0, 2000))
    == ["0..1601 for 0..1601", "1601..2101 for 1500..2000"]
}

test "any number of short copies in a row are one insertion, and each long one has a place" {
  short = replaced(1500, 1500, genome[1500..1540].repeat(250))
  expect shown(places_in(short, 0, 2000)) == ["0..12000 for 0..2000, 1500..1500 is 10000 letters"]
  long = replaced(1500, 1500, genome[1500..1700].repeat(2))
  expect shown(places_in(long, 0, 2000))
    == ["0..1700 for 0..1700", "1700..1900 for 1500..1700", "1900..2400 for 1500..2000"]
}

test "a break that could be at several positions is at the same one on either strand" {
  doubled = replaced(1102, 1102, genome[801..1102])
  expect shown(places_in(doubled, 0, 2000)) == ["0..1100 for 0..1100", "1100..2301 for 799..2000"]

  inverted = replaced(1300, 1700, turned(genome[1300..1700]))
  original = concat([genome[..1298], "AC", genome[1300..1700], "GT", genome[1702..]])
  sequence = concat([original[..1300], inverted[1300..1700], original[1700..]])
  expect shown(places_in(sequence, 1000, 2000, original))
    == ["1000..1300 for 1000..1300", "1300..1700 other for 1300..1700", "1700..2000 for 1700..2000"]
}

test "a large deletion in either copy of a doubled region is a difference" {
  in_second = concat([genome[..12_000], genome[10_000..10_500], genome[11_500..]])
  expect shown(places_in(in_second, 10_200, 11_800))
    == ["10200..11800 for 10200..11800", "12200..12800 for 10200..11800, 10500..11500 deleted"]

  in_first = concat([genome[..10_500], genome[11_500..12_000], genome[10_000..]])
  expect shown(places_in(in_first, 10_200, 11_800))
    == ["10200..10800 for 10200..11800, 10500..11500 deleted", "11200..12800 for 10200..11800"]
}

test "a deletion of any part of one copy is that copy's one difference" (seed: u32) {
  var rng = random.new(seed)
  size = rng.between(1, 3000)
  (start, end) = (10_000 - rng.between(120, 1000), 10_000 + size + rng.between(120, 1000))
  (whole, shortened) =
    (copy genome[start..end], concat([genome[start..10_000], genome[10_000 + size..end]]))
  copies = if each(false, true) { [whole, shortened] } else { [shortened, whole] }
  sequence = concat([genome[..start], copies[0], copies[1], genome[end..]])
  places = places_in(sequence, 0, 50_000)
  expect places.map(place => place.differences.map(each => (each.end - each.start, each.letters)))
    == copies.map(each => List.filled(Int(each != whole), (size, List<u8>())))
}

test "an inserted copy also has a place of its own" {
  expect shown(bank_with(replaced(1500, 1500, genome[30_000..30_300])).places(0, 30_100, 30_200))
    == ["1600..1700 for 30100..30200", "30400..30500 for 30100..30200"]
}

test "a copy from elsewhere has its own place only if it's long, or is the only one" {
  long = replaced(1500, 1500, genome[30_000..30_101])
  expect shown(places_in(long, 30_020, 30_080))
    == ["1520..1580 for 30020..30080", "30121..30181 for 30020..30080"]

  short = replaced(1500, 1500, genome[30_000..30_100])
  expect shown(places_in(short, 30_020, 30_080)) == ["30120..30180 for 30020..30080"]
  expect shown(places_in(short[..9000], 30_020, 30_080)) == ["1520..1580 for 30020..30080"]
}

test "short copies from several places don't add up to a long one" {
  pieces = concat([genome[20_000..20_040], genome[30_000..30_150], genome[40_000..40_040]])
  sequence = replaced(1500, 1500, pieces)

  // A letter between two of the copies fits both, and each strand gives it to another one.
  bank = bank_with(each(sequence, turned(sequence)))
  expect bank.places(0, 20_000, 20_040).size == 1 and bank.places(0, 40_000, 40_040).size == 1
  expect bank.places(0, 30_000, 30_150).size == 2
}

test "a copy doesn't cover the letters after it that match by chance" {
  original = replaced(30_300, 30_303, genome[1500..1503])
  sequence = concat([original[..1500], original[30_000..30_300], original[1500..]])
  expect shown(places_in(sequence, 30_300, 30_400, original)) == ["30600..30700 for 30300..30400"]
}

test "a copy from far away is no deletion, though some letters are doubled beside it" {
  sequence = concat([genome[..10_200], genome[40_000..41_000], genome[10_000..]])
  expect not has_deletion(places_in(sequence, 0, 50_000))
}

test "letters that moved have a place, and are deleted from where they were" {
  sequence =
    concat([genome[..10_000], genome[20_000..22_000], genome[10_000..20_000], genome[22_000..]])
  expect shown(places_in(sequence, 20_500, 21_500)) == ["10500..11500 for 20500..21500"]
  expect shown(places_in(sequence, 19_000, 23_000))
    == ["10000..12000 for 20000..22000", "21000..23000 for 19000..23000, 20000..22000 deleted"]
}

test "a circular genome that was cut inside a region has it at both ends" {
  expect shown(places_in(genome[20_000..] + genome[..20_000], 19_000, 21_000))
    == ["0..1000 for 20000..21000", "49000..50000 for 19000..20000"]
}

// Two nearby parts of a gene have the letters of another copy, which is 30,000 letters further on.
fn converted(original: [u8]) -> List<u8> {
  concat([
    original[..10_000],
    original[40_000..41_000],
    original[11_000..11_500],
    original[41_500..42_500],
    original[12_500..],
  ])
}

test "two parts that are replaced from one other copy are each paired" {
  sequence = converted(genome)
  for (start, end) in [(9000, 13_000), (10_200, 10_800)] {
    expect places_in(sequence, start, end) == [paired_place(sequence, genome, start, end)]
  }

  expect shown(places_in(sequence, 40_200, 40_800))
    == ["10200..10800 for 40200..40800", "40200..40800 for 40200..40800"]
  expect not has_deletion(places_in(sequence, 0, 50_000))
}

test "so are two parts that a gene takes from its pseudogene" {
  var rng = random.new(each(0..5)), original = copy genome
  for at in 0..5000 {
    letter = original[9000 + at]
    original[39_000 + at] = if rng.chance(0.1) {
      samples.other_base(edit rng, letter)
    } else {
      letter
    }
  }

  sequence = converted(original)
  for (start, end) in [(9000, 13_000), (10_200, 10_800)] {
    expect places_in(sequence, start, end, original)
      == [paired_place(sequence, original, start, end)]
  }
}

test "two nearby insertions from one source are both insertions" {
  (first, second) = (genome[40_000..41_000], genome[41_000..42_000])
  sequence = concat([genome[..10_000], first, genome[10_000..10_500], second, genome[10_500..]])
  places = places_in(sequence, 9000, 13_000)
  expect shown(places)
    == ["9000..15000 for 9000..13000, 10000..10000 is 1000 letters, 10500..10500 is 1000 letters"]
  expect places[0].differences.map(each => each.letters[..]) == [first, second]
  expect not has_deletion(places_in(sequence, 0, 50_000))
}

test "any number of nearby parts from one source are found exactly" (seed: u32) {
  var rng = random.new(seed)
  original = samples.random_bases(edit rng, 12_000)
  descendant = Descendant.with_borrowed_parts(edit rng, original)
  places = bank_with(descendant.letters, original).places(0, 0, original.size)
  expected = descendant.places(original, 0, original.size)
  expect shown(places) == shown(expected)
  expect places == expected
}
