import crc
import random
import ./coder/samples { Few }
import ./finder/plain_places { are_sound }
import ./fixtures {
  bank_of, carrier, first_part, first_version_bank, genome, new_bases, novel, reloaded, second_part,
  small_bank, small_stretch, with_parts_around,
}

test "sequences and regions come back" {
  var bank = Bank.new("GATTACAGATTACACATTAGGATCCA")
  expect bank.add("GATTACAGATTNNNcattagGATCCA") == 0 and bank.add("") == 1
  expect bank.count() == 2 and bank.size_of(0) == 26 and bank.coded_size_of(1) == 0
  expect bank.sequence(0) == "GATTACAGATTNNNcattagGATCCA".bytes and bank.sequence(1) == []
  expect bank.region(0, 10, 16) == "TNNNca".bytes and bank.region(0, 26, 26) == []
}

test "a gene is found by the reference's positions, as in README.md" {
  var bank = Bank.new("GATTACAGGCTTACGATCCGTAGAAAACTGCATGGTCAGTTCGAGGATCCATTGCAACGTCTAGCA")
  id = bank.add("TGCTAGACGTTGCAATGGATCCTCGAAGTGACCATGCAGTTTCTACGGATCGTAAGCCTGTAATC")
  expect bank.places(id, 20, 44) == [
    Place {
      start: 22,
      end: 45,
      strand: :other,
      reference_start: 20,
      reference_end: 44,
      letters: "TAGAAACTGCATGGTCACTTCGA".bytes,
      differences: [
        Difference { start: 23, end: 24, letters: [] },
        Difference { start: 38, end: 39, letters: "C".bytes },
      ],
    },
  ]
}

test "a bad id or region is refused, and nothing is appended" {
  var bank = Bank.new(""), out = copy ">".bytes
  id = bank.add("ACGT")
  expect bank.sequence(1) fails :no_sequence(1)
  expect bank.size_of(-1) fails :no_sequence(-1)
  expect bank.region(id, -1, 2) fails :outside_sequence(-1, 2, 4)
  expect bank.region(id, 3, 2) fails :outside_sequence(3, 2, 4)
  expect bank.append_region(id, 0, 5, edit out) fails :outside_sequence(0, 5, 4)
  bank.append_region(id, 1, 3, edit out)
  expect out == ">CG".bytes
}

test "a stretch is added with its third carrier, and later ones copy it" {
  var bank = Bank.new(genome)
  for sequence in [carrier, genome, samples.flipped(carrier)] { _ = bank.add(sequence) }
  expect bank.added_stretches() == []
  third = bank.add(carrier.lower_ascii())
  expect bank.added_stretches() == [novel[..]] and bank.original() == genome

  later = bank.add(each(carrier, samples.flipped(carrier)))
  expect bank.coded_size_of(third) > novel.size / 4 and bank.coded_size_of(later) < 20
  for _ in 0..3 { _ = bank.add(carrier) }
  expect bank.added_stretches().size == 1
  expect bank.sequence(0) == carrier and bank.sequence(third) == carrier.lower_ascii()
}

test "a tandem repeat is added once and whole, though its last carrier is on the other strand" {
  telomere = "TTAGGG".repeat(500)
  var bank = Bank.new(genome)
  for sequence in [copy telomere.bytes, copy telomere.bytes, samples.flipped(telomere)] {
    _ = bank.add(sequence)
  }

  expect bank.added_stretches().size == 1 and bank.added_stretches()[0] == telomere.bytes
}

test "a stretch is added whole, though its last carrier has a truncated copy first" {
  var bank = Bank.new(genome)
  for sequence in [novel, novel, concat([novel[..350], "NNNNNNNN", novel])] {
    _ = bank.add(sequence)
  }

  expect bank.added_stretches() == [novel[..]]
}

test "many copies in one sequence don't grow the reference" {
  var bank = Bank.new(genome, Growth { min_sequences: 2 })
  _ = bank.add(carrier.repeat(5))
  expect bank.added_stretches() == []
}

// These two stretches are in one sequence, and the second is a letter short of `min_size`.
const long_enough = new_bases(1, 100)
const too_short = new_bases(2, 99)
const choosy = Growth { min_sequences: 2, min_size: 100 }

const with_both =
  concat([genome[..1500], long_enough, genome[1500..3000], too_short, genome[3000..]])

test "a loaded bank keeps to its growth settings, and adds no stretch under min_size" {
  var bank = reloaded(bank_of([with_both], choosy))
  expect bank.added_stretches() == []
  for _ in 0..4 {
    _ = bank.add(with_both)
    expect bank.added_stretches() == [long_enough[..]]
  }
}

test "the parts that carriers share are added, and never the letter between them" {
  var bank = bank_of([with_parts_around("A"), with_parts_around("G")])
  expect bank.added_stretches() == []
  for _ in 0..11 {
    _ = bank.add(with_parts_around("A"))
    expect bank.added_stretches() == [first_part[..], second_part[..]]
  }
}

test "an unknown letter ends a stretch, and the carriers that were counted still spell it out" {
  sequence = with_parts_around("N")
  var bank = bank_of([sequence])
  spelled_size = bank.coded_size_of(0)
  for _ in 0..2 { _ = bank.add(sequence) }
  expect bank.added_stretches() == [first_part[..], second_part[..]] and spelled_size > 75
  for id in 0..3 { expect bank.coded_size_of(id) == spelled_size }
}

test "scattered substitutions are coded as changes, however many sequences have them" {
  var sequence = copy genome
  for at in 30_000..35_000 by 50 { sequence[at] = samples.flipped([genome[at]])[0] }
  bank = bank_of(List.filled(5, sequence))
  expect bank.added_stretches() == [] and bank.coded_size_of(0) < 220
  for id in 0..5 { expect bank.coded_size_of(id) == bank.coded_size_of(0) }
}

test "a fixed reference never grows" {
  var bank = Bank.new(genome, growth: none)
  for _ in 0..5 { _ = bank.add(carrier) }
  expect bank.added_stretches() == []
}

test "a bank can start with no reference, and learn one" {
  var bank = Bank.new("", Growth { min_sequences: 1 })
  first = genome[..2000]
  _ = bank.add(first)
  expect bank.added_stretches() == [first] and bank.coded_size_of(bank.add(first)) == 3
}

test "a loaded bank remembers who has had a stretch, and what it has added" {
  var bank = Bank.new(genome)
  for count in 1..=7 {
    bank = reloaded(bank)
    _ = bank.add(carrier)
    expect bank.added_stretches().size == if count < 3 { 0 } else { 1 }
  }
}

test "a fixed reference stays fixed once it's loaded" {
  var bank = Bank.from_bytes(Bank.new(genome, growth: none).to_bytes())
  for _ in 0..5 { _ = bank.add(carrier) }
  expect bank.added_stretches() == []
}

test "a saved bank that's cut short, extended or has any bit flipped is refused" {
  saved = small_bank().to_bytes()
  expect Bank.from_bytes(saved).sequence(1) == samples.flipped(small_stretch)
  expect Bank.from_bytes(">chr1\nACGT\n") fails :not_a_bank
  expect Bank.from_bytes(saved + [0]) fails :damaged
  for size in 8..saved.size { expect Bank.from_bytes(saved[..size]) fails :damaged }
  for bit in 0..8 * saved.size {
    var damaged = copy saved
    damaged[bit / 8] ^= u8(1) << (bit % 8)
    if bit < 64 {
      expect Bank.from_bytes(damaged) fails :not_a_bank
    } else {
      expect Bank.from_bytes(damaged) fails :damaged
    }
  }
}

test "a forged bank with the right checksum is refused, or else works" {
  saved = small_bank().to_bytes()
  end = saved.size - 4
  longer = concat([small_stretch, "CGGTATACACCCCGGT"])
  var loaded_count = 0
  for bit in 64..8 * end {
    var forged = copy saved[..end]
    forged[bit / 8] ^= u8(1) << (bit % 8)
    forged.put_le32(crc.crc32(0, forged))
    var bank = Bank.from_bytes(forged, max_reference_size: 1000) catch _ { continue }
    loaded_count += 1
    for id in 0..bank.count() {
      size = bank.original().size
      expect bank.sequence(id).size == bank.size_of(id)
      expect are_sound(bank.places(id, 0, size), bank, id, 0, size)
    }

    id = bank.add(longer)
    expect bank.sequence(id) == longer
  }

  expect loaded_count > 100
}

test "a bank that was saved earlier still loads" {
  bank = first_version_bank()
  expect bank.count() == 2 and bank.added_stretches() == [small_stretch[..]]
  for id in 0..2 { expect bank.sequence(id) == small_bank().sequence(id) }

  [place] = bank.places(0, 10, 30) else panic("not one place")
  expect (place.start, place.end) == (10, 30) and place.letters == bank.region(0, 10, 30)
  expect bank.places(1, 0, 76) == []
}

test "a caller can limit the reference that's loaded" {
  original = genome[..2000]
  saved = Bank.new(original).to_bytes()
  expect saved.size < original.size / 4 + 100
  expect Bank.from_bytes(saved, max_reference_size: 2000).original() == original
  expect Bank.from_bytes(saved, max_reference_size: 1999) fails :reference_too_large(1999)
}

test "the limit counts the added stretches too" {
  var bank = reloaded(bank_of([with_both], choosy))
  for _ in 0..4 { _ = bank.add(with_both) }
  saved = bank.to_bytes()
  expect Bank.from_bytes(saved, max_reference_size: 50_100).count() == 5
  expect Bank.from_bytes(saved, max_reference_size: 50_099) fails :reference_too_large(50_099)
}

test "a growing bank agrees with a plain list of sequences" (seed: u32, min_sequences: Few) {
  var rng = random.new(seed)
  original = samples.awkward_text(edit rng, rng.below(1000))
  var bank = Bank.new(original, Growth { min_sequences, min_size: 32 }), model = List<List<u8>>()
  for _ in 0..7 {
    // Most sequences descend from an earlier one, so that their changes recur.
    parent = if rng.chance(0.9) { rng.choice(model) else original } else { original }
    model.push(samples.mutated(edit rng, parent, rng.below(30)))
    if rng.chance(0.3) { bank = reloaded(bank) }
    known = bank.added_stretches().size
    expect bank.add(model[model.size - 1]) == model.size - 1
    for stretch in bank.added_stretches()[known..] {
      expect stretch.size >= 32 and samples.carrier_count(model, stretch) >= min_sequences
    }

    for id, sequence in model {
      start = rng.between(0, sequence.size)
      end = rng.between(start, sequence.size)
      expect bank.sequence(id) == sequence and bank.region(id, start, end) == sequence[start..end]

      var out = copy ">".bytes
      bank.append_region(id, start, end, edit out)
      expect out == concat([">", sequence[start..end]])
    }
  }
}

test "a sequence that's parsed in parts has regions that are decoded in parts" {
  set_time_limit(120s)
  var rng = random.new(1)
  original = samples.bases(3, 50_000)
  sequence = concat([samples.mutated(edit rng, original, 20), novel]).repeat(22)
  var bank = Bank.new(original, Growth { min_sequences: 1 }), out = copy ">".bytes
  id = bank.add(sequence)
  expect sequence.size > (1 << 20) + 10 and not bank.added_stretches().is_empty()
  expect bank.sequence(id) == sequence

  reloaded(bank).append_region(id, 7, sequence.size - 3, edit out)
  expect out == concat([">", sequence[7..sequence.size - 3]])
}

test "a failure's message says what was wrong" {
  expect "{LookupError.no_sequence(7)}" == "the bank has no sequence 7"
  expect "{LookupError.outside_sequence(2, 9, 4)}" == "2..9 isn't a region of 4 letters"
  expect "{LookupError.outside_reference(2, 9, 4)}"
    == "2..9 isn't a region of the original reference's 4 letters"
  expect "{LoadError.not_a_bank}" == "the bytes aren't a saved bank"
  expect "{LoadError.damaged}" == "the saved bank is damaged"
  expect "{LoadError.reference_too_large(5)}"
    == "the reference has more letters than max_reference_size, 5"
}
