// The cases of the ticket that asked for places, and others like them.
import ../genobank { Bank }
import ../coder/samples
import ./strands { turned }

// Random bases, with the letters that the cases name. No change in them matches its neighbors by
// chance, apart from the four A.
fn make_genome() -> List<u8> {
  var letters = samples.bases(7, 50_000)
  letters[1099..1105].copy_from("GAAAAC")
  for (at, base) in [(1500, u8('A')), (1600, 'C')] { letters[at] = base }
  letters
}

const genome = make_genome()

fn bank_of(sequence: [u8], original: [u8] = genome) -> Bank {
  var bank = Bank.new(original)
  _ = bank.add(sequence)
  bank
}

// Describes each place by its positions, what it covers and its differences.
fn shown(places: [Place]) -> List<Text> {
  places.map(place => {
    strand = if place.strand == :other { " other" } else { "" }
    var text =
      "{place.start}..{place.end}{strand} for {place.reference_start}..{place.reference_end}"
    for each in place.differences {
      text.add(", {each.start}..{each.end} {shown_letters(each.letters)}")
    }

    text
  })
}

fn shown_letters(letters: [u8]) -> Text {
  if letters.is_empty() { return "deleted" }
  if letters.size > 10 { "is {letters.size} letters" } else { "is {letters.utf8_lossy()}" }
}

test "a substitution is a difference, and a region may be just that letter" {
  bank = bank_of(concat([genome[100..1500], "T", genome[1501..]]))
  expect shown(bank.places(0, 1000, 2000)) == ["900..1900 for 1000..2000, 1500..1501 is T"]
  expect shown(bank.places(0, 1500, 1501)) == ["1400..1401 for 1500..1501, 1500..1501 is T"]
}

test "on the other strand, the letters are turned in their own case" {
  gene = concat([genome[1000..1200], genome[1200..1300].lower_ascii(), genome[1300..1600], "Y"])
  bank = bank_of(turned(concat([genome[..1000], gene, genome[1601..]])))
  places = bank.places(0, 1000, 1601)
  expect shown(places) == ["48399..49000 other for 1000..1601, 1600..1601 is Y"]
  expect places[0].letters == gene and bank.region(0, 48_399, 48_400) == "R".bytes
}

test "an ambiguous letter of the reference is matched by its complement on the other strand" {
  original = concat([genome[..1500], "R", genome[1501..]])
  expect shown(bank_of(turned(original), original).places(0, 1000, 2000))
    == ["48000..49000 other for 1000..2000"]
  expect shown(bank_of(samples.flipped(original), original).places(0, 1000, 2000))
    == ["48000..49000 other for 1000..2000, 1500..1501 is Y"]
}

test "a bad id or region fails, and an empty region has no places" {
  bank = bank_of(genome)
  expect bank.places(1, 0, 10) fails :no_sequence(1)
  expect bank.places(-1, 0, 10) fails :no_sequence(-1)
  expect bank.places(0, -1, 10) fails :outside_reference(-1, 10, 50_000)
  expect bank.places(0, 2000, 1000) fails :outside_reference(2000, 1000, 50_000)
  expect bank.places(0, 49_999, 50_001) fails :outside_reference(49_999, 50_001, 50_000)
  expect bank.places(0, 1000, 1000) == [] and bank.places(0, 50_000, 50_000) == []
  expect bank_of("ACGT", "").places(0, 0, 0) == []
}

test "no letters, or a few that match by chance, make no place" {
  expect bank_of("").places(0, 0, 50_000) == []
  expect bank_of(genome[..3] + samples.bases(2, 1000)).places(0, 0, 50_000) == []
  expect bank_of(genome[..26]).places(0, 0, 50_000) == []
  expect shown(bank_of(genome[700..727]).places(0, 0, 50_000)) == ["0..27 for 700..727"]
}

test "unknown letters don't show where a sequence is from" {
  original = concat(["N".repeat(500), genome[..3000]])
  expect bank_of("N".repeat(500), original).places(0, 0, 3500) == []
}
