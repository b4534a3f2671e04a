// The places at a sequence's first and last letters.
import random { Rng }
import ../genobank { Place }
import ../coder/samples
import ../fixtures { genome }
import ./asking { has_deletion, paired_place, places_in, shown }

test "a sequence's ends are paired if they mostly match, are unknown or end with the reference" {
  fragment = concat(["NNNNN", genome[1005..1490], genome[1490..1500], "T", genome[1501..1506]])
  expect shown(places_in(fragment, 0, 2000))
    == ["0..506 for 1000..1506, 1000..1005 is NNNNN, 1500..1501 is T"]

  whole = concat([samples.bases(8, 200), genome[200..49_800], samples.bases(9, 200)])
  expect places_in(whole, 0, 50_000).map(each => each.letters) == [whole]
}

test "a tail of A isn't paired with the letters after a fragment" {
  original = "GATTACAGGCTTACGATCCGTAGAAAACTGCATGGTCAGTTCGAGGATCCATTGCAACGTCTAGCA".bytes
  sequence = concat([original[..40], "A".repeat(12)])
  expect shown(places_in(sequence, 0, 66, original)) == ["0..40 for 0..40"]
  expect places_in(sequence, 42, 48, original) == []
}

// Other bases than each of the letters.
fn unlike(edit rng: Rng, letters: [u8]) -> List<u8> {
  letters.map(letter => samples.other_base(edit rng, letter))
}

test "unrelated letters at both ends are in no place" {
  size = each(1, 3, 8, 12, 16)
  var rng = random.new(size)
  head = unlike(edit rng, genome[1000 - size..1000])
  sequence = concat([head, genome[1000..2000], unlike(edit rng, genome[2000..2000 + size])])
  expect shown(places_in(sequence, 0, 50_000)) == ["{size}..{size + 1000} for 1000..2000"]
}

test "substitutions near an end are found" {
  var rng = random.new(1), changed = copy genome
  (start, end, first, last) = each((1000, 2000, 1009, 1990), (0, 50_000, 0, 49_999))
  for at in [first, last] { changed[at] = samples.other_base(edit rng, genome[at]) }
  expect places_in(changed[start..end], 0, 50_000)
    == [Place { ..paired_place(changed, genome, start, end), start: 0, end: end - start }]
}

test "unknown letters at an end don't show a deletion by matching the reference's last gap" {
  read_size = each(600, 780)
  original = concat([genome[..800], "N".repeat(each(24, 36, 58))])
  sequence = concat([genome[..read_size], "N".repeat(810 - read_size)])
  expect not has_deletion(places_in(sequence, 0, original.size, original))
}

test "a sequence that ends with the reference has substitutions there, also in a tandem repeat" {
  original = concat([genome[..800], "TTAGGG".repeat(10)])
  sequence = concat([original[..842], "CCCCC", original[847..]])
  expect shown(places_in(sequence, 0, 860, original)) == ["0..860 for 0..860, 842..847 is CCCCC"]
}

// Changes some of the letters, which go outward from a fragment. Also returns how many README.md's
// rule pairs: they end where matches are furthest ahead of three for each mismatch.
fn frayed(edit rng: Rng, outward: [u8]) -> (List<u8>, Int) {
  chance = [0.1, 0.3, 0.75, 1.0][rng.below(4)]
  var letters = copy outward, paired_count = 0, lead = 0, best_lead = 0
  for at, edit letter in letters {
    if rng.chance(0.1) {
      letter = 'N'
    } else if rng.chance(chance) {
      (letter, lead) = (samples.other_base(edit rng, letter), lead - 3)
    } else {
      lead += 1
    }

    if lead >= best_lead { (paired_count, best_lead) = (at + 1, lead) }
  }

  (letters, paired_count)
}

test "both ends of a fragment are paired while three in four match, on either strand" (seed: u32) {
  var rng = random.new(seed)
  original = samples.random_bases(edit rng, 300)
  (start, end) = (rng.between(1, 100), rng.between(200, 299))
  (head, head_count) = frayed(edit rng, original[1..start].reversed().first_items(rng.below(25)))
  (tail, tail_count) = frayed(edit rng, original[end..299].first_items(rng.below(25)))
  sequence = concat([head.reversed(), original[start..end], tail])
  in_step = concat([original[..start - head.size], sequence])
  expected = Place {
    ..paired_place(in_step, original, start - head_count, end + tail_count),
    start: head.size - head_count,
    end: sequence.size - tail.size + tail_count,
  }

  expect places_in(sequence, 0, original.size, original) == [expected]
}

test "an insertion or a deletion is found 20 letters from either end, on either strand" (
  seed: u32,
) {
  var rng = random.new(seed)
  (start, size) = (rng.below(40_000), rng.between(1, 16))
  (inserted, deleted) = if rng.chance(0.5) { (size, 0) } else { (0, size) }
  (at, end) = (start + each(20, 180), start + 200 + deleted)
  sequence = concat([genome[start..at], "R".repeat(inserted), genome[at + deleted..end]])
  [place] = places_in(sequence, 0, 50_000) else panic("not one place")
  expect place.letters == sequence and (place.reference_start, place.reference_end) == (start, end)
  expect place.differences.map(each => (each.letters.size, each.end - each.start))
    == [(inserted, deleted)]
}
