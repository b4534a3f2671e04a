import random { Rng }
import ../genobank { Bank, Growth }
import ../coder/samples
import ../fixtures { genome, new_bases, replaced }
import ./asking { bank_with, has_deletion, paired_place, places_in, shown }
import ./plain_places { Descendant, are_sound }
import ./strands { turned }

test "a substitution is a difference, and a region may be just that letter" {
  bank = bank_with(concat([genome[100..1500], "T", genome[1501..]]))
  expect shown(bank.places(0, 1000, 2000)) == ["900..1900 for 1000..2000, 1500..1501 is T"]
  expect shown(bank.places(0, 1500, 1501)) == ["1400..1401 for 1500..1501, 1500..1501 is T"]
}

test "on the other strand, the letters are turned in their own case" {
  gene = concat([genome[1000..1200], genome[1200..1300].lower_ascii(), genome[1300..1600], "Y"])
  bank = bank_with(turned(concat([genome[..1000], gene, genome[1601..]])))
  places = bank.places(0, 1000, 1601)
  expect shown(places) == ["48399..49000 other for 1000..1601, 1600..1601 is Y"]
  expect places[0].letters == gene and bank.region(0, 48_399, 48_400) == "R".bytes
}

test "an ambiguous letter of the reference is matched by its complement on the other strand" {
  original = concat([genome[..1500], "R", genome[1501..]])
  expect shown(bank_with(turned(original), original).places(0, 1000, 2000))
    == ["48000..49000 other for 1000..2000"]
  expect shown(bank_with(samples.flipped(original), original).places(0, 1000, 2000))
    == ["48000..49000 other for 1000..2000, 1500..1501 is Y"]
}

test "a bad id or region fails, and an empty region has no places" {
  bank = bank_with(genome)
  expect bank.places(1, 0, 10) fails :no_sequence(1)
  expect bank.places(-1, 0, 10) fails :no_sequence(-1)
  expect bank.places(0, -1, 10) fails :outside_reference(-1, 10, 50_000)
  expect bank.places(0, 2000, 1000) fails :outside_reference(2000, 1000, 50_000)
  expect bank.places(0, 49_999, 50_001) fails :outside_reference(49_999, 50_001, 50_000)
  expect bank.places(0, 1000, 1000) == [] and bank.places(0, 50_000, 50_000) == []
  expect bank_with("ACGT", "").places(0, 0, 0) == []
}

test "no letters, or a few that match by chance, make no place" {
  expect bank_with("").places(0, 0, 50_000) == []
  expect bank_with(genome[..3] + samples.bases(2, 1000)).places(0, 0, 50_000) == []
  expect bank_with(genome[..26]).places(0, 0, 50_000) == []
  expect shown(bank_with(genome[700..727]).places(0, 0, 50_000)) == ["0..27 for 700..727"]
}

test "unknown letters don't show where a sequence is from" {
  original = concat(["N".repeat(500), genome[..3000]])
  expect bank_with("N".repeat(500), original).places(0, 0, 3500) == []
}

// It has five letters inserted before the gene at 1,000..2,000. In the gene, it lacks one of four A
// in a row, and has a substitution.
const with_small_changes = concat([
  genome[..500],
  samples.bases(3, 5),
  genome[500..1102],
  genome[1103..1500],
  "T",
  genome[1501..],
])

test "small changes shift a gene, and a deletion is at its lowest position" {
  bank = bank_with(with_small_changes)
  expect shown(bank.places(0, 1000, 2000))
    == ["1005..2004 for 1000..2000, 1100..1101 deleted, 1500..1501 is T"]
  expect bank.places(0, 1000, 2000)[0].letters == with_small_changes[1005..2004]
  expect shown(bank.places(0, 1500, 1501)) == ["1504..1505 for 1500..1501, 1500..1501 is T"]
  expect shown(bank.places(0, 1101, 1110)) == ["1105..1114 for 1101..1110"]
  expect shown(bank.places(0, 1100, 1110)) == ["1105..1114 for 1101..1110"]
  expect bank.places(0, 1100, 1101) == []
}

test "the other strand has the same letters and differences" {
  bank = bank_with(turned(with_small_changes))
  expect shown(bank.places(0, 1000, 2000))
    == ["48000..48999 other for 1000..2000, 1100..1101 deleted, 1500..1501 is T"]
  expect bank.places(0, 1000, 2000)[0].letters == with_small_changes[1005..2004]
  expect bank.places(0, 1100, 1101) == []
}

fn with_repeat(count: Size) -> List<u8> {
  concat([genome[..1000], "G", "CA".repeat(count), "T", genome[1000..3000]])
}

test "a change in a long tandem repeat is at its start, whatever region is asked for" {
  (original, longer, shorter) = (with_repeat(3000), with_repeat(3002), with_repeat(2997))
  expect shown(places_in(longer, 900, 1010, original))
    == ["900..1014 for 900..1010, 1001..1001 is CACA"]
  expect shown(places_in(longer, 1001, 8000, original)) == ["1005..8004 for 1001..8000"]

  expect shown(places_in(shorter, 900, 1010, original))
    == ["900..1004 for 900..1010, 1001..1007 deleted"]
  expect places_in(shorter, 1002, 1004, original) == []
  expect shown(places_in(shorter, 6990, 7010, original)) == ["6984..7004 for 6990..7010"]
}

test "unknown letters are paired, so a region can be among them" {
  gene = concat([
    genome[1000..1200],
    genome[1200..1300].lower_ascii(),
    genome[1300..1400],
    "N".repeat(50),
    genome[1450..1600],
    "Y",
    genome[1601..2000],
  ])

  bank = bank_with(turned(replaced(1000, 2000, gene)))
  places = bank.places(0, 1000, 2000)
  expect shown(places)
    == ["48000..49000 other for 1000..2000, 1400..1450 is 50 letters, 1600..1601 is Y"]
  expect places[0].letters == gene and places[0].differences[0].letters == "N".repeat(50).bytes
  expect shown(bank.places(0, 1420, 1430))
    == ["48570..48580 other for 1420..1430, 1420..1430 is NNNNNNNNNN"]
}

test "a replacement of any size is paired, whatever its letters are" {
  letters =
    each(List.filled(12_000, u8('N')), samples.bases(5, 12_000), copy genome[30_000..42_000])
  sequence = replaced(1500, 13_500, letters)
  [place] = places_in(sequence, 1000, 14_000) else panic("not one place")
  expect place.letters.size == 13_000
  expect place.differences.all(each => each.letters.size == each.end - each.start)
  expect places_in(sequence, 7000, 7100).map(each => each.letters) == [copy letters[5500..5600]]
}

test "an insertion is the same before and after the reference grows, and after a load" {
  inserted = each(new_bases(4, 300), copy genome[30_000..30_300])
  var bank = Bank.new(genome)
  for _ in 0..5 { _ = bank.add(replaced(1500, 1500, inserted)) }
  expect bank.added_stretches().size == Int(inserted == new_bases(4, 300))
  if each(false, true) { bank = Bank.from_bytes(bank.to_bytes()) }
  for id in 0..5 {
    places = bank.places(id, 1000, 2000)
    expect shown(places) == ["1000..2300 for 1000..2000, 1500..1500 is 300 letters"]
    expect places[0].differences[0].letters == inserted
    expect shown(bank.places(id, 1000, 1500)) == ["1000..1500 for 1000..1500"]
    expect shown(bank.places(id, 1500, 2000)) == ["1800..2300 for 1500..2000"]
  }

  expect bank.places(5, 1000, 2000) fails :no_sequence(5)
  expect bank.places(4, 49_999, 50_001) fails :outside_reference(49_999, 50_001, 50_000)
}

test "an inserted copy also has a place of its own" {
  expect shown(bank_with(replaced(1500, 1500, genome[30_000..30_300])).places(0, 30_100, 30_200))
    == ["1600..1700 for 30100..30200", "30400..30500 for 30100..30200"]
}

test "a place runs on through an insertion of 10,000 letters, and no more" {
  expect shown(places_in(replaced(1500, 1500, new_bases(4, 10_000)), 1000, 2000))
    == ["1000..12000 for 1000..2000, 1500..1500 is 10000 letters"]
  expect shown(places_in(replaced(1500, 1500, new_bases(4, 10_001)), 1000, 2000))
    == ["1000..1500 for 1000..1500", "11501..12001 for 1500..2000"]
  expect shown(places_in(replaced(1500, 1500, genome[30_000..45_000]), 0, 50_000))
    == ["0..1500 for 0..1500", "1500..16500 for 30000..45000", "16500..65000 for 1500..50000"]
}

test "a deletion is a difference inside a region, and shortens it at an end" {
  expect shown(places_in(replaced(1300, 1700, ""), 1000, 2000))
    == ["1000..1600 for 1000..2000, 1300..1700 deleted"]
  expect shown(places_in(replaced(900, 1200, ""), 1000, 2000)) == ["900..1700 for 1200..2000"]
  expect places_in(replaced(900, 2100, ""), 1000, 2000) == []
  expect shown(places_in(replaced(1500, 30_000, ""), 0, 50_000))
    == ["0..21500 for 0..50000, 1500..30000 deleted"]
}

test "letters that replace a different number are one difference, and aren't paired" {
  sequence = replaced(1300, 1700, new_bases(4, 90, edge: "G"))
  expect shown(places_in(sequence, 1000, 2000))
    == ["1000..1690 for 1000..2000, 1300..1700 is 90 letters"]
  expect shown(places_in(sequence, 1350, 2000)) == ["1390..1690 for 1700..2000"]
  expect places_in(sequence, 1300, 1700) == []
}

test "insertions and deletions are found among dense substitutions" {
  var gene = copy genome[1000..2000]
  for at in 5..1000 by 10 { gene[at] = 'R' }
  for at in 5..1000 by 20 { gene[at] = turned(genome[1000 + at..][..1])[0] }
  dense = concat([gene[..300], gene[303..600], "YY", gene[600..800], gene[801..]])
  sequence = replaced(1000, 2000, dense)
  expect places_in(sequence, 1400, 1500).map(place => place.letters) == [copy gene[400..500]]
  expect places_in(sequence, 1000, 2000).map(place => place.differences.size) == [103]
}

test "a place ends where the region changes strand" {
  bank = bank_with(replaced(1300, 1700, turned(genome[1300..1700])))
  expect shown(bank.places(0, 1000, 2000))
    == ["1000..1300 for 1000..1300", "1300..1700 other for 1300..1700", "1700..2000 for 1700..2000"]
  expect shown(bank.places(0, 1400, 1450)) == ["1550..1600 other for 1400..1450"]
}

test "an inversion of more than 16 letters has a place, and a shorter one is paired" {
  long = replaced(1523, 1540, turned(genome[1523..1540]))
  expect shown(places_in(long, 1000, 2000))
    == ["1000..1523 for 1000..1523", "1523..1540 other for 1523..1540", "1540..2000 for 1540..2000"]
  short = replaced(1524, 1540, turned(genome[1524..1540]))
  expect places_in(short, 1000, 2000).map(place => place.letters.size) == [1000]
}

test "a long second copy has its own place, and a short one beside the first is an insertion" {
  expect shown(places_in(replaced(800, 800, genome[800..2200]), 1000, 2000))
    == ["1000..2000 for 1000..2000", "2400..3400 for 1000..2000"]

  places = places_in(replaced(1500, 1500, genome[1500..1540]), 1000, 2000)
  expect shown(places) == ["1000..2040 for 1000..2000, 1500..1500 is 40 letters"]
  expect places[0].differences[0].letters == genome[1500..1540]

  expect shown(places_in(replaced(1500, 1500, genome[1500..1600]), 0, 2000))
    == ["0..2100 for 0..2000, 1500..1500 is 100 letters"]
  expect shown(places_in(replaced(1500, 1500, genome[1500..1601]), 0, 2000))
    == ["0..1601 for 0..1601", "1601..2101 for 1500..2000"]
}

test "any number of short copies in a row are one insertion, and each long one has a place" {
  short = replaced(1500, 1500, genome[1500..1540].repeat(250))
  expect shown(places_in(short, 0, 2000)) == ["0..12000 for 0..2000, 1500..1500 is 10000 letters"]
  long = replaced(1500, 1500, genome[1500..1700].repeat(2))
  expect shown(places_in(long, 0, 2000))
    == ["0..1700 for 0..1700", "1700..1900 for 1500..1700", "1900..2400 for 1500..2000"]
}

fn with_gap(size: Size) -> List<u8> {
  concat([genome[..1000], "N".repeat(size), genome[1000..3000]])
}

test "a gap of the reference that has grown has an insertion" {
  expect shown(places_in(with_gap(900), 0, 3500, with_gap(500)))
    == ["0..3900 for 0..3500, 1000..1000 is 400 letters"]
}

test "a copy from elsewhere has its own place only if it's long, or is the only one" {
  long = replaced(1500, 1500, genome[30_000..30_101])
  expect shown(places_in(long, 30_020, 30_080))
    == ["1520..1580 for 30020..30080", "30121..30181 for 30020..30080"]

  short = replaced(1500, 1500, genome[30_000..30_100])
  expect shown(places_in(short, 30_020, 30_080)) == ["30120..30180 for 30020..30080"]
  expect shown(places_in(short[..9000], 30_020, 30_080)) == ["1520..1580 for 30020..30080"]
}

test "short copies from several places don't add up to a long one" {
  pieces = concat([genome[20_000..20_040], genome[30_000..30_150], genome[40_000..40_040]])
  sequence = replaced(1500, 1500, pieces)

  // A letter between two of the copies fits both, and each strand gives it to another one.
  bank = bank_with(each(sequence, turned(sequence)))
  expect bank.places(0, 20_000, 20_040).size == 1 and bank.places(0, 40_000, 40_040).size == 1
  expect bank.places(0, 30_000, 30_150).size == 2
}

test "a short inversion has its place, even if another copy isn't inverted" {
  sequence = replaced(1500, 1540, turned(genome[1500..1540])) + genome[..3000]
  expect shown(places_in(sequence, 1510, 1530))
    == ["1510..1530 other for 1510..1530", "51510..51530 for 1510..1530"]
}

test "a copy doesn't cover the letters after it that match by chance" {
  original = replaced(30_300, 30_303, genome[1500..1503])
  sequence = concat([original[..1500], original[30_000..30_300], original[1500..]])
  expect shown(places_in(sequence, 30_300, 30_400, original)) == ["30600..30700 for 30300..30400"]
}

test "a break that could be at several positions is at the same one on either strand" {
  doubled = replaced(1102, 1102, genome[801..1102])
  expect shown(places_in(doubled, 0, 2000)) == ["0..1100 for 0..1100", "1100..2301 for 799..2000"]

  inverted = replaced(1300, 1700, turned(genome[1300..1700]))
  original = concat([genome[..1298], "AC", genome[1300..1700], "GT", genome[1702..]])
  sequence = concat([original[..1300], inverted[1300..1700], original[1700..]])
  expect shown(places_in(sequence, 1000, 2000, original))
    == ["1000..1300 for 1000..1300", "1300..1700 other for 1300..1700", "1700..2000 for 1700..2000"]
}

// The genome's 1,000..4,000 are also at 20,000, and on the other strand at 40,000.
const with_copies = concat([
  genome[..20_000],
  genome[1000..4000],
  genome[23_000..40_000],
  turned(genome[1000..4000]),
  genome[43_000..],
])

test "changes inside an exact repeat belong to the copy that's around them" {
  at = each(1000, 20_000, 40_000)
  sequence = concat([
    with_copies[..at + 300],
    "N".repeat(60),
    with_copies[at + 360..at + 600],
    "R",
    with_copies[at + 601..at + 900],
    with_copies[at + 1200..at + 1500],
    "R",
    with_copies[at + 1501..at + 1800],
    "Y".repeat(40),
    with_copies[at + 1800..at + 2100],
    "R",
    with_copies[at + 2101..],
  ])

  [place] = places_in(sequence, 0, 50_000, with_copies) else panic("not one place")
  expect place.differences.map(each => (each.end - each.start, Int(each.letters.size)))
    == [(60, 60), (1, 1), (300, 0), (1, 1), (0, 40), (1, 1)]
}

test "an inversion inside an exact repeat is of the copy that it's in" {
  at = each(1300, 20_300)
  inverted = turned(with_copies[at..at + 400])
  sequence = concat([with_copies[..at], inverted, with_copies[at + 400..]])
  expect shown(places_in(sequence, 0, 50_000, with_copies)) == [
    "0..{at} for 0..{at}",
    "{at}..{at + 400} other for {at}..{at + 400}",
    "{at + 400}..50000 for {at + 400}..50000",
  ]
}

test "a deletion from one copy of a repeat to a slightly different one is a single change" {
  unlike = concat([genome[1000..1200], "GG", genome[1200..1400], "T", genome[1401..1540]])
    + concat([genome[1543..1700], "G", genome[1701..1800], "TTT", genome[1800..2000]])
  original = concat([genome[..8000], unlike, genome[8000..12_000]])
  sequence = concat([genome[..1500], original[8502..]])
  expect shown(places_in(sequence, 0, 12_000, original))
    == ["0..4998 for 0..12000, 1401..8403 deleted"]
}

test "a sequence that starts or ends inside a repeat has the copy that it goes on from" {
  at = each(1000, 20_000, 40_000)
  sequence = concat([with_copies[at + 500..at + 900], "R", with_copies[at + 901..at + 5000]])
  expect shown(places_in(sequence, 0, 50_000, with_copies))
    == ["0..4500 for {at + 500}..{at + 5000}, {at + 900}..{at + 901} is R"]
}

test "a sequence's ends are paired if they mostly match, are unknown or end with the reference" {
  fragment = concat(["NNNNN", genome[1005..1490], genome[1490..1500], "T", genome[1501..1506]])
  expect shown(places_in(fragment, 0, 2000))
    == ["0..506 for 1000..1506, 1000..1005 is NNNNN, 1500..1501 is T"]

  whole = concat([samples.bases(8, 200), genome[200..49_800], samples.bases(9, 200)])
  expect places_in(whole, 0, 50_000).map(each => each.letters) == [whole]
}

test "a tiny reference is found if a sequence spans it" {
  bank = bank_with("GATTACAGATTNNNcattagGATCCA", "GATTACAGATTACACATTAGGATCCA")
  expect shown(bank.places(0, 10, 16)) == ["10..16 for 10..16, 11..14 is NNN"]
}

test "a tiny reference is found whichever of its letters are unknown" {
  var original = copy genome[..each(1, 12, 26)]
  original[each(0..original.size)] = each(u8('N'), 'R')
  expect shown(bank_with(original, original).places(0, 0, original.size))
    == ["0..{original.size} for 0..{original.size}"]
}

// Two nearby parts of a gene have the letters of another copy, which is 30,000 letters further on.
fn converted(original: [u8]) -> List<u8> {
  concat([
    original[..10_000],
    original[40_000..41_000],
    original[11_000..11_500],
    original[41_500..42_500],
    original[12_500..],
  ])
}

test "two parts that are replaced from one other copy are each paired" {
  sequence = converted(genome)
  for (start, end) in [(9000, 13_000), (10_200, 10_800)] {
    expect places_in(sequence, start, end) == [paired_place(sequence, genome, start, end)]
  }

  expect shown(places_in(sequence, 40_200, 40_800))
    == ["10200..10800 for 40200..40800", "40200..40800 for 40200..40800"]
  expect not has_deletion(places_in(sequence, 0, 50_000))
}

test "so are two parts that a gene takes from its pseudogene" {
  var rng = random.new(each(0..5)), original = copy genome
  for at in 0..5000 {
    letter = original[9000 + at]
    original[39_000 + at] = if rng.chance(0.1) {
      samples.other_base(edit rng, letter)
    } else {
      letter
    }
  }

  sequence = converted(original)
  for (start, end) in [(9000, 13_000), (10_200, 10_800)] {
    expect places_in(sequence, start, end, original)
      == [paired_place(sequence, original, start, end)]
  }
}

test "two nearby insertions from one source are both insertions" {
  (first, second) = (genome[40_000..41_000], genome[41_000..42_000])
  sequence = concat([genome[..10_000], first, genome[10_000..10_500], second, genome[10_500..]])
  places = places_in(sequence, 9000, 13_000)
  expect shown(places)
    == ["9000..15000 for 9000..13000, 10000..10000 is 1000 letters, 10500..10500 is 1000 letters"]
  expect places[0].differences.map(each => each.letters[..]) == [first, second]
  expect not has_deletion(places_in(sequence, 0, 50_000))
}

test "a tail of A isn't paired with the letters after a fragment" {
  original = "GATTACAGGCTTACGATCCGTAGAAAACTGCATGGTCAGTTCGAGGATCCATTGCAACGTCTAGCA".bytes
  sequence = concat([original[..40], "A".repeat(12)])
  expect shown(places_in(sequence, 0, 66, original)) == ["0..40 for 0..40"]
  expect places_in(sequence, 42, 48, original) == []
}

// Other bases than each of the letters.
fn unlike(edit rng: Rng, letters: [u8]) -> List<u8> {
  letters.map(letter => samples.other_base(edit rng, letter))
}

test "unrelated letters at both ends are in no place" {
  size = each(1, 3, 8, 12, 16)
  var rng = random.new(size)
  head = unlike(edit rng, genome[1000 - size..1000])
  sequence = concat([head, genome[1000..2000], unlike(edit rng, genome[2000..2000 + size])])
  expect shown(places_in(sequence, 0, 50_000)) == ["{size}..{size + 1000} for 1000..2000"]
}

test "substitutions near an end are found" {
  var rng = random.new(1), changed = copy genome
  (start, end, first, last) = each((1000, 2000, 1009, 1990), (0, 50_000, 0, 49_999))
  for at in [first, last] { changed[at] = samples.other_base(edit rng, genome[at]) }
  expect places_in(changed[start..end], 0, 50_000)
    == [Place { ..paired_place(changed, genome, start, end), start: 0, end: end - start }]
}

const imperfect_repeat = concat([
  "ATAAGGGATTGAGGGGTGAGTGTGCGGGTATTCACTTCAGATGTTGTATAGCCTCGATGTAGCAAGTACACTGGGCTTTG",
  "ACTTCGCGGATGTACGGGCATGACACCCCGACTCGACCAGTAGGCTGTCATGCCGGAAGGATCCAGACTCGCCCAGTACG",
  "CTGTCATGCCGGATGCATCCAGACTCGACCAGTAGGCTGTCATGCCGGATGGATCCAGTCTTGTCCGCAACCAGCCCCAA",
  "TAAATACATCGTATGTATTGTTGCCTAGCGGAATGGAGCGTCAAGCGGCGGTCTTATCTACTTAACATATCGCCTGTCCG",
  "ACTTCGTT",
])

test "a short doubling in an imperfect tandem repeat has no place of its own" {
  original = imperfect_repeat
  sequence = concat([original[..158], original[124..]])
  places = places_in(sequence, 0, 328, original)
  expect shown(places) == ["0..362 for 0..328, 124..124 is 34 letters"]
  expect places[0].differences[0].letters == original[124..158]
  expect shown(places_in(sequence, 125, 126, original)) == ["159..160 for 125..126"]
}

const repeat_of_nine = concat([
  "TGGTTGTTTCCTAGTTGAACAGCTACCCAAATACCATAATAAGACAACACGCCCAGTTAGTCTAACCTGAGGTCGCGTAA",
  "AAGCTCACCACAAGGAGTGGACCTGTGTACGAAGTAGCGGAAGTAGCGGAAATAGCGGAAGTAGCGGAGGTAGCGGAAGT",
  "AGGGGAAGTAGCGGAAGTAGCGGAAGTAGCGGAAGTAGCGGAAGTAGCGGAAGTAGCGGAAGTCGCGGAAGTAGCGGAAG",
  "TAGCGGAAGTAGCGGAAGCGGCGTAAGTAGCGGAAGTAGCGGAAGTAGCGGAGGGTGTGTGCTAGATCACCCTCAAACGG",
  "GAGAATAGCCGGGGTCTCGGCGAAGACAACGCGGAGGCTTCAGAACACCTTATACTGACTGATCCCGCACTTGGGGTCCT",
])

test "a short doubling is one insertion, though the parser took it in two steps" {
  sequence = concat([repeat_of_nine[..185], repeat_of_nine[153..]])
  expect shown(places_in(sequence, 0, 400, repeat_of_nine))
    == ["0..432 for 0..400, 153..153 is 32 letters"]
}

const repeat_of_71 = concat([
  "GGTCACCACATGAACACCCTGTATCCTGACGTTTCTTAAAGCACATCGGTAAAGCACGACGAAGGATCGTGATTCCCTAA",
  "TTCGTTAAAGTATCCGACGCCGTATAAGATTAATTAAGTTGCGCTGTTCTACTACAGTTGCCTGGTGCATGGCCCGCTTC",
  "CTAATTAAGTTGCGCTGTTCTACTACAATTGCCTGGTCCATGGCCCGCTTCCTAATTAAGTTGCGCTGTTCTACTACAGT",
  "TGCCTGGTGCATGGCCCGCTTCCTAATTAAGTTGCGCTGTTATACTACAGTTCCCTGGTGCATGGCCCGCTTGCTAATTA",
  "AGTTGCGCTGTTCTACTACAGTTGCCTGGTGCATGGCCCGCTTCCAGAGGGATCCATAGTCGTGGCGGGCTTGTCCACTT",
  "AGAACGTTCGGTTAACGTTCAAAATGGTAGCTGGTGCGCTTGGGTTATTGGTATTGCGGGAGCCAAAGGTCGCCG",
])

test "new letters at an imperfect tandem repeat are one insertion" {
  inserted = "ATAACTTTTGCTAGTCTTGCAGTCAAAGATCAACATGCGC"
  sequence = concat([repeat_of_71[..110], inserted, repeat_of_71[110..]])
  expect shown(places_in(sequence, 0, 475, repeat_of_71))
    == ["0..515 for 0..475, 110..110 is 40 letters"]
}

test "a large deletion in either copy of a doubled region is a difference" {
  in_second = concat([genome[..12_000], genome[10_000..10_500], genome[11_500..]])
  expect shown(places_in(in_second, 10_200, 11_800))
    == ["10200..11800 for 10200..11800", "12200..12800 for 10200..11800, 10500..11500 deleted"]

  in_first = concat([genome[..10_500], genome[11_500..12_000], genome[10_000..]])
  expect shown(places_in(in_first, 10_200, 11_800))
    == ["10200..10800 for 10200..11800, 10500..11500 deleted", "11200..12800 for 10200..11800"]
}

test "a copy from far away is no deletion, though some letters are doubled beside it" {
  sequence = concat([genome[..10_200], genome[40_000..41_000], genome[10_000..]])
  expect not has_deletion(places_in(sequence, 0, 50_000))
}

test "a long gap at a sequence's end is paired, and one that has grown shifts a gene" {
  partly_read = concat([genome[..20_000], "N".repeat(29_990)])
  expect shown(places_in(partly_read, 10_000, 12_000)) == ["10000..12000 for 10000..12000"]
  expect shown(places_in(partly_read, 30_000, 30_010))
    == ["30000..30010 for 30000..30010, 30000..30010 is NNNNNNNNNN"]

  original = concat(["N".repeat(30_000), genome[..20_000]])
  expect shown(places_in(concat(["NNNNN", original]), 40_000, 42_000, original))
    == ["40005..42005 for 40000..42000"]
}

test "unknown letters at an end don't show a deletion by matching the reference's last gap" {
  read_size = each(600, 780)
  original = concat([genome[..800], "N".repeat(each(24, 36, 58))])
  sequence = concat([genome[..read_size], "N".repeat(810 - read_size)])
  expect not has_deletion(places_in(sequence, 0, original.size, original))
}

test "a sequence that ends with the reference has substitutions there, also in a tandem repeat" {
  original = concat([genome[..800], "TTAGGG".repeat(10)])
  sequence = concat([original[..842], "CCCCC", original[847..]])
  expect shown(places_in(sequence, 0, 860, original)) == ["0..860 for 0..860, 842..847 is CCCCC"]
}

fn on_strand(is_turned: Bool, sequence: [u8]) -> List<u8> {
  if is_turned { turned(sequence) } else { copy sequence }
}

// A region that often starts or ends at the edge of one of the places or their differences.
fn any_region(edit rng: Rng, places: [Place], size: Size) -> (Int, Int) {
  edges = places.flat_map(place => {
    place.differences.flat_map(each => [each.start, each.end])
      + [place.reference_start, place.reference_end]
  })

  edge = ((rng.choice(edges) else 0) + rng.between(-1, 1)).clamp(0, size)
  other = (edge + rng.between(-1, 1) * rng.between(0, [3, 200, 5000][rng.below(3)])).clamp(0, size)
  (min(edge, other), max(edge, other))
}

test "changes that are apart are found exactly, whether or not the reference has grown" (
  seed: u32,
) {
  var rng = random.new(seed)
  original = samples.random_bases(edit rng, 12_000)
  descendant = Descendant.new(edit rng, original, [10, 300, 2000][rng.below(3)])
  var bank = Bank.new(original, Growth { min_sequences: 1, min_size: 32 })
  for _ in 0..2 { _ = bank.add(descendant.letters) }
  all = descendant.places(original, 0, original.size)
  for id in 0..2 {
    expect shown(bank.places(id, 0, original.size)) == shown(all)
  }

  for _ in 0..10 {
    (start, end) = any_region(edit rng, all, original.size)
    expect bank.places(rng.below(2), start, end) == descendant.places(original, start, end)
  }
}

test "any number of nearby parts from one source are found exactly" (seed: u32) {
  var rng = random.new(seed)
  original = samples.random_bases(edit rng, 12_000)
  descendant = Descendant.with_borrowed_parts(edit rng, original)
  places = bank_with(descendant.letters, original).places(0, 0, original.size)
  expected = descendant.places(original, 0, original.size)
  expect shown(places) == shown(expected)
  expect places == expected
}

// Changes some of the letters, which go outward from a fragment. Also returns how many README.md's
// rule pairs: they end where matches are furthest ahead of three for each mismatch.
fn frayed(edit rng: Rng, outward: [u8]) -> (List<u8>, Int) {
  chance = [0.1, 0.3, 0.75, 1.0][rng.below(4)]
  var letters = copy outward, paired_count = 0, lead = 0, best_lead = 0
  for at, edit letter in letters {
    if rng.chance(0.1) {
      letter = 'N'
    } else if rng.chance(chance) {
      (letter, lead) = (samples.other_base(edit rng, letter), lead - 3)
    } else {
      lead += 1
    }

    if lead >= best_lead { (paired_count, best_lead) = (at + 1, lead) }
  }

  (letters, paired_count)
}

test "both ends of a fragment are paired while three in four match, on either strand" (seed: u32) {
  var rng = random.new(seed)
  original = samples.random_bases(edit rng, 300)
  (start, end) = (rng.between(1, 100), rng.between(200, 299))
  (head, head_count) = frayed(edit rng, original[1..start].reversed().first_items(rng.below(25)))
  (tail, tail_count) = frayed(edit rng, original[end..299].first_items(rng.below(25)))
  sequence = concat([head.reversed(), original[start..end], tail])
  in_step = concat([original[..start - head.size], sequence])
  expected = Place {
    ..paired_place(in_step, original, start - head_count, end + tail_count),
    start: head.size - head_count,
    end: sequence.size - tail.size + tail_count,
  }

  expect places_in(sequence, 0, original.size, original) == [expected]
}

test "an insertion or a deletion is found 20 letters from either end, on either strand" (
  seed: u32,
) {
  var rng = random.new(seed)
  (start, size) = (rng.below(40_000), rng.between(1, 16))
  (inserted, deleted) = if rng.chance(0.5) { (size, 0) } else { (0, size) }
  (at, end) = (start + each(20, 180), start + 200 + deleted)
  sequence = concat([genome[start..at], "R".repeat(inserted), genome[at + deleted..end]])
  [place] = places_in(sequence, 0, 50_000) else panic("not one place")
  expect place.letters == sequence and (place.reference_start, place.reference_end) == (start, end)
  expect place.differences.map(each => (each.letters.size, each.end - each.start))
    == [(inserted, deleted)]
}

// Returns 150 random bases on each side of some units that have one letter in 25 changed.
fn with_imperfect_repeat(edit rng: Rng) -> List<u8> {
  unit = samples.random_bases(edit rng, rng.between(5, 100))
  repeat = unit.repeat(rng.between(3, 12)).map(letter => {
    if rng.below(25) == 0 { samples.other_base(edit rng, letter) } else { letter }
  })

  concat([samples.random_bases(edit rng, 150), repeat, samples.random_bases(edit rng, 150)])
}

test "one short change in an imperfect tandem repeat is one difference of one place" (seed: u32) {
  var rng = random.new(seed)
  for _ in 0..30 {
    original = with_imperfect_repeat(edit rng)
    (at, size) = (rng.between(150, original.size - 150), rng.between(1, 100))
    (inserted, deleted) = match rng.below(4) {
      0 => (samples.random_bases(edit rng, size), 0)
      1 => (List<u8>(), size)
      else => (copy original[at - size..at], 0)
    }

    sequence = concat([original[..at - deleted], inserted, original[at..]])
    lowest = min(original.size, sequence.size) - samples.common_size_at_end(original, sequence)
    letters = copy sequence[lowest..][..inserted.size]
    places = places_in(sequence, 0, original.size, original)
    expect places.map(place => (place.letters, place.differences))
      == [(sequence, [Difference { start: lowest, end: lowest + deleted, letters }].list())]
  }
}

test "a deletion of any part of one copy is that copy's one difference" (seed: u32) {
  var rng = random.new(seed)
  size = rng.between(1, 3000)
  (start, end) = (10_000 - rng.between(120, 1000), 10_000 + size + rng.between(120, 1000))
  (whole, shortened) =
    (copy genome[start..end], concat([genome[start..10_000], genome[10_000 + size..end]]))
  copies = if each(false, true) { [whole, shortened] } else { [shortened, whole] }
  sequence = concat([genome[..start], copies[0], copies[1], genome[end..]])
  places = places_in(sequence, 0, 50_000)
  expect places.map(place => place.differences.map(each => (each.end - each.start, each.letters)))
    == copies.map(each => List.filled(Int(each != whole), (size, List<u8>())))
}

test "any sequence's places are sound, and outlast growth, a save and a load" (seed: u32) {
  var rng = random.new(seed)
  original = samples.awkward_text(edit rng, rng.below(3000))
  var bank = Bank.new(original, Growth { min_sequences: rng.between(1, 2), min_size: 32 })
  var parent = copy original, answers = List<(Int, Int, List<Place>)>()
  for id in 0..5 {
    parent = on_strand(rng.chance(0.3), samples.mutated(edit rng, parent, rng.below(30)))
    _ = bank.add(parent)
    (start, end) = if rng.chance(0.5) {
      (0, original.size)
    } else {
      any_region(edit rng, bank.places(id, 0, original.size), original.size)
    }

    answers.push((start, end, bank.places(id, start, end)))
    expect are_sound(answers[id].2, bank, id, start, end)
    if rng.chance(0.3) { bank = Bank.from_bytes(bank.to_bytes()) }
    for earlier, (from, to, places) in answers { expect bank.places(earlier, from, to) == places }
  }
}

// Each letter of the region that a place has, and where that is in the sequence.
fn pairs_in(places: [Place], start: Int, end: Int) -> List<(Int, Int)> {
  var pairs = List<(Int, Int)>()
  for place in places {
    var at = 0, cursor: Int = place.reference_start
    unpaired = place.differences.filter(each => each.letters.size != each.end - each.start)
    last = Difference { start: place.reference_end, end: place.reference_end, letters: [] }
    for each in unpaired + [last] {
      for source in max(cursor, start)..min(each.start, end) {
        offset = at + source - cursor
        pairs.push(
          (
            source,
            if place.strand == :same { place.start + offset } else { place.end - 1 - offset },
          )
        )
      }

      (at, cursor) = (at + each.start - cursor + each.letters.size, each.end)
    }
  }

  pairs.sorted()
}

test "a letter is paired with the same one, whatever region is asked for" (seed: u32) {
  var rng = random.new(seed), original = List<u8>()
  for _ in 0..20 {
    original.append(samples.awkward_text(edit rng, rng.below(200)))
    original.append(samples.random_bases(edit rng, rng.between(1, 6)).repeat(rng.below(50)))
  }

  sequence = on_strand(rng.chance(0.5), samples.mutated(edit rng, original, rng.below(60)))
  bank = bank_with(sequence, original)
  all = bank.places(0, 0, original.size)
  for _ in 0..10 {
    (start, end) = any_region(edit rng, all, original.size)
    expect pairs_in(bank.places(0, start, end), start, end) == pairs_in(all, start, end)
  }
}

test "a sequence that's parsed in parts has no breaks where they start in a repeat" {
  set_time_limit(120s)
  var rng = random.new(1), original = List<u8>()
  while original.size < 800_000 {
    original.append(concat([samples.random_bases(edit rng, 100), genome[..8000]]))
  }

  var sequence = copy original
  for at in 500..sequence.size by 1000 { sequence[at] = 'R' }
  bank = bank_with(each(sequence, turned(sequence)), original)
  places = bank.places(0, 0, original.size)
  expect places.map(place => place.letters) == [sequence]
  expect places[0].differences.size == (sequence.size + 499) / 1000
  expect Bank.from_bytes(bank.to_bytes()).places(0, 0, original.size) == places
}
