// The places of substitutions, insertions and deletions, and the rules that hold for any sequence.
// chains.tests, ends.tests, gaps.tests and repeats.tests have the other kinds of places.
import random { Rng }
import ../genobank { Bank, Growth }
import ../coder/samples
import ../fixtures { genome, new_bases, reloaded, replaced }
import ./asking { bank_with, places_in, shown }
import ./plain_places { Descendant, are_sound }
import ./strands { turned }

test "a bad id or region fails, and an empty region has no places" {
  bank = bank_with(genome)
  expect bank.places(1, 0, 10) fails :no_sequence(1)
  expect bank.places(-1, 0, 10) fails :no_sequence(-1)
  expect bank.places(0, -1, 10) fails :outside_reference(-1, 10, 50_000)
  expect bank.places(0, 2000, 1000) fails :outside_reference(2000, 1000, 50_000)
  expect bank.places(0, 49_999, 50_001) fails :outside_reference(49_999, 50_001, 50_000)
  expect bank.places(0, 1000, 1000) == [] and bank.places(0, 50_000, 50_000) == []
  expect bank_with("ACGT", "").places(0, 0, 0) == []
}

test "no letters, or a few that match by chance, make no place" {
  expect bank_with("").places(0, 0, 50_000) == []
  expect bank_with(genome[..3] + samples.bases(2, 1000)).places(0, 0, 50_000) == []
  expect bank_with(genome[..26]).places(0, 0, 50_000) == []
  expect shown(bank_with(genome[700..727]).places(0, 0, 50_000)) == ["0..27 for 700..727"]
}

test "a tiny reference is found if a sequence spans it" {
  bank = bank_with("GATTACAGATTNNNcattagGATCCA", "GATTACAGATTACACATTAGGATCCA")
  expect shown(bank.places(0, 10, 16)) == ["10..16 for 10..16, 11..14 is NNN"]
}

test "a tiny reference is found whichever of its letters are unknown" {
  var original = copy genome[..each(1, 12, 26)]
  original[each(0..original.size)] = each(u8('N'), 'R')
  expect shown(bank_with(original, original).places(0, 0, original.size))
    == ["0..{original.size} for 0..{original.size}"]
}

test "a substitution is a difference, and a region may be just that letter" {
  bank = bank_with(concat([genome[100..1500], "T", genome[1501..]]))
  expect shown(bank.places(0, 1000, 2000)) == ["900..1900 for 1000..2000, 1500..1501 is T"]
  expect shown(bank.places(0, 1500, 1501)) == ["1400..1401 for 1500..1501, 1500..1501 is T"]
}

test "on the other strand, the letters are turned in their own case" {
  gene = concat([genome[1000..1200], genome[1200..1300].lower_ascii(), genome[1300..1600], "Y"])
  bank = bank_with(turned(concat([genome[..1000], gene, genome[1601..]])))
  places = bank.places(0, 1000, 1601)
  expect shown(places) == ["48399..49000 other for 1000..1601, 1600..1601 is Y"]
  expect places[0].letters == gene and bank.region(0, 48_399, 48_400) == "R".bytes
}

test "an ambiguous letter of the reference is matched by its complement on the other strand" {
  original = concat([genome[..1500], "R", genome[1501..]])
  expect shown(bank_with(turned(original), original).places(0, 1000, 2000))
    == ["48000..49000 other for 1000..2000"]
  expect shown(bank_with(samples.flipped(original), original).places(0, 1000, 2000))
    == ["48000..49000 other for 1000..2000, 1500..1501 is Y"]
}

// It has five letters inserted before the gene at 1,000..2,000. In the gene, it lacks one of four A
// in a row, and has a substitution.
const with_small_changes = concat([
  genome[..500],
  samples.bases(3, 5),
  genome[500..1102],
  genome[1103..1500],
  "T",
  genome[1501..],
])

test "small changes shift a gene, and a deletion is at its lowest position" {
  bank = bank_with(with_small_changes)
  expect shown(bank.places(0, 1000, 2000))
    == ["1005..2004 for 1000..2000, 1100..1101 deleted, 1500..1501 is T"]
  expect bank.places(0, 1000, 2000)[0].letters == with_small_changes[1005..2004]
  expect shown(bank.places(0, 1500, 1501)) == ["1504..1505 for 1500..1501, 1500..1501 is T"]
  expect shown(bank.places(0, 1101, 1110)) == ["1105..1114 for 1101..1110"]
  expect shown(bank.places(0, 1100, 1110)) == ["1105..1114 for 1101..1110"]
  expect bank.places(0, 1100, 1101) == []
}

test "the other strand has the same letters and differences" {
  bank = bank_with(turned(with_small_changes))
  expect shown(bank.places(0, 1000, 2000))
    == ["48000..48999 other for 1000..2000, 1100..1101 deleted, 1500..1501 is T"]
  expect bank.places(0, 1000, 2000)[0].letters == with_small_changes[1005..2004]
  expect bank.places(0, 1100, 1101) == []
}

test "a replacement of any size is paired, whatever its letters are" {
  letters =
    each(List.filled(12_000, u8('N')), samples.bases(5, 12_000), copy genome[30_000..42_000])
  sequence = replaced(1500, 13_500, letters)
  [place] = places_in(sequence, 1000, 14_000) else panic("not one place")
  expect place.letters.size == 13_000
  expect place.differences.all(each => each.letters.size == each.end - each.start)
  expect places_in(sequence, 7000, 7100).map(each => each.letters) == [copy letters[5500..5600]]
}

test "an insertion is the same before and after the reference grows, and after a load" {
  inserted = each(new_bases(4, 300), copy genome[30_000..30_300])
  var bank = Bank.new(genome)
  for _ in 0..5 { _ = bank.add(replaced(1500, 1500, inserted)) }
  expect bank.added_stretches().size == Int(inserted == new_bases(4, 300))
  if each(false, true) { bank = reloaded(bank) }
  for id in 0..5 {
    places = bank.places(id, 1000, 2000)
    expect shown(places) == ["1000..2300 for 1000..2000, 1500..1500 is 300 letters"]
    expect places[0].differences[0].letters == inserted
    expect shown(bank.places(id, 1000, 1500)) == ["1000..1500 for 1000..1500"]
    expect shown(bank.places(id, 1500, 2000)) == ["1800..2300 for 1500..2000"]
  }

  expect bank.places(5, 1000, 2000) fails :no_sequence(5)
  expect bank.places(4, 49_999, 50_001) fails :outside_reference(49_999, 50_001, 50_000)
}

test "a place runs on through an insertion of 10,000 letters, and no more" {
  expect shown(places_in(replaced(1500, 1500, new_bases(4, 10_000)), 1000, 2000))
    == ["1000..12000 for 1000..2000, 1500..1500 is 10000 letters"]
  expect shown(places_in(replaced(1500, 1500, new_bases(4, 10_001)), 1000, 2000))
    == ["1000..1500 for 1000..1500", "11501..12001 for 1500..2000"]
  expect shown(places_in(replaced(1500, 1500, genome[30_000..45_000]), 0, 50_000))
    == ["0..1500 for 0..1500", "1500..16500 for 30000..45000", "16500..65000 for 1500..50000"]
}

test "a deletion is a difference inside a region, and shortens it at an end" {
  expect shown(places_in(replaced(1300, 1700, ""), 1000, 2000))
    == ["1000..1600 for 1000..2000, 1300..1700 deleted"]
  expect shown(places_in(replaced(900, 1200, ""), 1000, 2000)) == ["900..1700 for 1200..2000"]
  expect places_in(replaced(900, 2100, ""), 1000, 2000) == []
  expect shown(places_in(replaced(1500, 30_000, ""), 0, 50_000))
    == ["0..21500 for 0..50000, 1500..30000 deleted"]
}

test "letters that replace a different number are one difference, and aren't paired" {
  sequence = replaced(1300, 1700, new_bases(4, 90, edge: "G"))
  expect shown(places_in(sequence, 1000, 2000))
    == ["1000..1690 for 1000..2000, 1300..1700 is 90 letters"]
  expect shown(places_in(sequence, 1350, 2000)) == ["1390..1690 for 1700..2000"]
  expect places_in(sequence, 1300, 1700) == []
}

test "insertions and deletions are found among dense substitutions" {
  var gene = copy genome[1000..2000]
  for at in 5..1000 by 10 { gene[at] = 'R' }
  for at in 5..1000 by 20 { gene[at] = turned(genome[1000 + at..][..1])[0] }
  dense = concat([gene[..300], gene[303..600], "YY", gene[600..800], gene[801..]])
  sequence = replaced(1000, 2000, dense)
  expect places_in(sequence, 1400, 1500).map(place => place.letters) == [copy gene[400..500]]
  expect places_in(sequence, 1000, 2000).map(place => place.differences.size) == [103]
}

fn on_strand(is_turned: Bool, sequence: [u8]) -> List<u8> {
  if is_turned { turned(sequence) } else { copy sequence }
}

// A region that often starts or ends at the edge of one of the places or their differences.
fn any_region(edit rng: Rng, places: [Place], size: Size) -> (Int, Int) {
  edges = places.flat_map(place => {
    place.differences.flat_map(each => [each.start, each.end])
      + [place.reference_start, place.reference_end]
  })

  edge = ((rng.choice(edges) else 0) + rng.between(-1, 1)).clamp(0, size)
  other = (edge + rng.between(-1, 1) * rng.between(0, [3, 200, 5000][rng.below(3)])).clamp(0, size)
  (min(edge, other), max(edge, other))
}

test "changes that are apart are found exactly, whether or not the reference has grown" (
  seed: u32,
) {
  var rng = random.new(seed)
  original = samples.random_bases(edit rng, 12_000)
  descendant = Descendant.new(edit rng, original, [10, 300, 2000][rng.below(3)])
  var bank = Bank.new(original, Growth { min_sequences: 1, min_size: 32 })
  for _ in 0..2 { _ = bank.add(descendant.letters) }
  all = descendant.places(original, 0, original.size)
  for id in 0..2 {
    expect shown(bank.places(id, 0, original.size)) == shown(all)
  }

  for _ in 0..10 {
    (start, end) = any_region(edit rng, all, original.size)
    expect bank.places(rng.below(2), start, end) == descendant.places(original, start, end)
  }
}

test "any sequence's places are sound, and outlast growth, a save and a load" (seed: u32) {
  var rng = random.new(seed)
  original = samples.awkward_text(edit rng, rng.below(3000))
  var bank = Bank.new(original, Growth { min_sequences: rng.between(1, 2), min_size: 32 })
  var parent = copy original, answers = List<(Int, Int, List<Place>)>()
  for id in 0..5 {
    parent = on_strand(rng.chance(0.3), samples.mutated(edit rng, parent, rng.below(30)))
    _ = bank.add(parent)
    (start, end) = if rng.chance(0.5) {
      (0, original.size)
    } else {
      any_region(edit rng, bank.places(id, 0, original.size), original.size)
    }

    answers.push((start, end, bank.places(id, start, end)))
    expect are_sound(answers[id].2, bank, id, start, end)
    if rng.chance(0.3) { bank = reloaded(bank) }
    for earlier, (from, to, places) in answers { expect bank.places(earlier, from, to) == places }
  }
}

// Each letter of the region that a place has, and where that is in the sequence.
fn pairs_in(places: [Place], start: Int, end: Int) -> List<(Int, Int)> {
  var pairs = List<(Int, Int)>()
  for place in places {
    var at = 0, cursor: Int = place.reference_start
    unpaired = place.differences.filter(each => each.letters.size != each.end - each.start)
    last = Difference { start: place.reference_end, end: place.reference_end, letters: [] }
    for each in unpaired + [last] {
      for source in max(cursor, start)..min(each.start, end) {
        offset = at + source - cursor
        pairs.push(
          (
            source,
            if place.strand == :same { place.start + offset } else { place.end - 1 - offset },
          )
        )
      }

      (at, cursor) = (at + each.start - cursor + each.letters.size, each.end)
    }
  }

  pairs.sorted()
}

test "a letter is paired with the same one, whatever region is asked for" (seed: u32) {
  var rng = random.new(seed), original = List<u8>()
  for _ in 0..20 {
    original.append(samples.awkward_text(edit rng, rng.below(200)))
    original.append(samples.random_bases(edit rng, rng.between(1, 6)).repeat(rng.below(50)))
  }

  sequence = on_strand(rng.chance(0.5), samples.mutated(edit rng, original, rng.below(60)))
  bank = bank_with(sequence, original)
  all = bank.places(0, 0, original.size)
  for _ in 0..10 {
    (start, end) = any_region(edit rng, all, original.size)
    expect pairs_in(bank.places(0, start, end), start, end) == pairs_in(all, start, end)
  }
}
