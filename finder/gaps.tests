// Finding the gaps of N, and the places in and beside them.
import random
import ../coder/samples
import ../fixtures { genome, replaced }
import ./asking { bank_with, places_in, shown }
import ./strands { turned }

test "a reference's gaps are its runs of N, in whichever blocks they are" (seed: u32) {
  var rng = random.new(seed), text = PackedText.new()
  var original = samples.random_bases(edit rng, rng.between(1, 6 * block_size))
  for _ in 0..rng.below(6) {
    start = rng.below(original.size)
    original[start..min(start + [1, 100, 5000][rng.below(3)], original.size)].fill(
      "NnR".bytes[rng.below(3)]
    )
  }

  var expected = List<Span>()
  for at, letter in original {
    if letter is not 'N' | 'n' { continue }
    if edit expected.last() is some(last) and last.end == at {
      last.end += 1
    } else {
      expected.push(Span { start: at, end: at + 1 })
    }
  }

  text.append_strands(original)
  expect Gaps.of(original, text).spans == expected
}

test "unknown letters don't show where a sequence is from" {
  original = concat(["N".repeat(500), genome[..3000]])
  expect bank_with("N".repeat(500), original).places(0, 0, 3500) == []
}

test "unknown letters are paired, so a region can be among them" {
  gene = concat([
    genome[1000..1200],
    genome[1200..1300].lower_ascii(),
    genome[1300..1400],
    "N".repeat(50),
    genome[1450..1600],
    "Y",
    genome[1601..2000],
  ])

  bank = bank_with(turned(replaced(1000, 2000, gene)))
  places = bank.places(0, 1000, 2000)
  expect shown(places)
    == ["48000..49000 other for 1000..2000, 1400..1450 is 50 letters, 1600..1601 is Y"]
  expect places[0].letters == gene and places[0].differences[0].letters == "N".repeat(50).bytes
  expect shown(bank.places(0, 1420, 1430))
    == ["48570..48580 other for 1420..1430, 1420..1430 is NNNNNNNNNN"]
}

test "a gap that stands for more letters than it has is also a deletion" {
  sequence = replaced(10_000, 15_000, "N".repeat(100))
  places = places_in(sequence, 9000, 16_000)
  expect shown(places)
    == ["9000..11100 for 9000..16000, 10000..14900 deleted, 14900..15000 is 100 letters"]
  expect places[0].differences[1].letters == "N".repeat(100).bytes
  expect places_in(sequence, 11_000, 12_000) == []
}

fn with_gap(size: Size) -> List<u8> {
  concat([genome[..1000], "N".repeat(size), genome[1000..3000]])
}

test "a gap of the reference that has grown has an insertion" {
  expect shown(places_in(with_gap(900), 0, 3500, with_gap(500)))
    == ["0..3900 for 0..3500, 1000..1000 is 400 letters"]
}

test "a long gap at a sequence's end is paired, and one that has grown shifts a gene" {
  partly_read = concat([genome[..20_000], "N".repeat(29_990)])
  expect shown(places_in(partly_read, 10_000, 12_000)) == ["10000..12000 for 10000..12000"]
  expect shown(places_in(partly_read, 30_000, 30_010))
    == ["30000..30010 for 30000..30010, 30000..30010 is NNNNNNNNNN"]

  original = concat(["N".repeat(30_000), genome[..20_000]])
  expect shown(places_in(concat(["NNNNN", original]), 40_000, 42_000, original))
    == ["40005..42005 for 40000..42000"]
}
