// The tests of `Bank.correct`.
import random { Rng }
import ./genobank { Bank, Difference, Growth, Place }
import ./coder/letters { complement }
import ./coder/samples { Few }
import ./fixtures {
  bank_of, carrier, first_part, first_version_bank, genome, new_bases, novel, reloaded, replaced,
  second_part, small_bank, with_parts_around,
}

fn gene_of(bank: Bank, id: Int) -> List<Place> { bank.places(id, 1000, 2000) }

fn with_letter(at: Int, letter: u8) -> List<u8> {
  var letters = copy genome
  letters[at] = letter
  letters
}

test "a sequence is corrected as in README.md" {
  var bank = Bank.new("GATTACAGATTACACATTAGGATCCA")
  id = bank.add("GATTACAGATTNNNcattagGATCCA")
  bank.correct(id, "GATTACAGATTACGcattagGATCCA")
  expect bank.region(id, 10, 16) == "TACGca".bytes and bank.count() == 1
}

test "a correction changes one sequence, and no id" {
  var bank = bank_of([genome, with_letter(1500, 'T'), concat([genome[..1300], genome[1700..]])])
  before = copy bank
  bank.correct(1, with_letter(1600, 'G'))
  expect bank.region(1, 1500, 1501) == "A".bytes and bank.region(1, 1600, 1601) == "G".bytes

  [place] = gene_of(bank, 1) else panic("not one place")
  expect (place.start, place.end) == (1000, 2000)
  expect place.differences == [Difference { start: 1600, end: 1601, letters: "G".bytes }]
  for id in [0, 2] {
    expect bank.sequence(id) == before.sequence(id) and gene_of(bank, id) == gene_of(before, id)
  }

  expect bank.count() == 3 and bank.add(genome) == 3
}

test "a sequence can be corrected to no letters, to any bytes and to the other strand" {
  var bank = bank_of([genome, genome])
  bank.correct(0, "")
  expect bank.size_of(0) == 0 and gene_of(bank, 0) == [] and bank.sequence(1) == genome
  expect bank.region(0, 0, 1) fails :outside_sequence(0, 1, 0)

  bank.correct(0, "acgtNNRY-")
  expect bank.size_of(0) == 9 and bank.region(0, 3, 7) == "tNNR".bytes
  expect bank.sequence(1) == genome

  bank.correct(0, samples.flipped(genome))
  [place] = gene_of(bank, 0) else panic("not one place")
  expect (place.start, place.end) == (48_000, 49_000) and place.strand == :other
  expect place.differences == [] and bank.sequence(1) == genome
}

test "correcting a bad id fails, and changes nothing" {
  var bank = bank_of([genome, carrier, carrier]), empty = bank_of([])
  saved = bank.to_bytes()
  expect bank.correct(-1, carrier) fails :no_sequence(-1)
  expect bank.correct(3, carrier) fails :no_sequence(3)
  expect bank.to_bytes() == saved
  expect empty.correct(0, genome) fails :no_sequence(0)
}

test "a bank that was saved earlier can be corrected" {
  var bank = first_version_bank()
  bank.correct(0, "GATTACA")
  loaded = reloaded(bank)
  expect loaded.sequence(0) == "GATTACA".bytes and loaded.sequence(1) == small_bank().sequence(1)
}

test "a correction that's parsed in parts moves the sequences after it, and back again" {
  set_time_limit(120s)
  var rng = random.new(1)
  original = samples.bases(3, 50_000)
  short = samples.mutated(edit rng, original, 20)
  long = short.repeat(22)
  var bank = Bank.new(original)
  for _ in 0..3 { _ = bank.add(original + carrier) }
  for sequence in [long, short] {
    bank.correct(1, sequence)
    expect bank.sequence(1) == sequence and bank.sequence(2) == original + carrier
  }
}

test "a correction can complete a stretch's count, also just after a load" {
  var bank = bank_of([genome, carrier, carrier])
  if each(false, true) { bank = reloaded(bank) }
  expect bank.added_stretches() == []
  bank.correct(0, carrier)
  expect bank.added_stretches() == [novel[..]]
}

test "a correction doesn't grow a fixed reference" {
  var bank = bank_of([genome, carrier, carrier], growth: none)
  bank.correct(0, carrier)
  expect bank.added_stretches() == [] and bank.sequence(0) == carrier
}

test "a correction copies from a stretch that was added after the sequence" {
  var bank = bank_of([genome, carrier, carrier, carrier])
  expect bank.added_stretches() == [novel[..]]
  bank.correct(0, bank.sequence(1))
  if each(false, true) { bank = reloaded(bank) }
  expect bank.coded_size_of(0) < 100
  for id in 0..4 {
    [place] = gene_of(bank, id) else panic("not one place")
    expect bank.sequence(id) == carrier and (place.start, place.end) == (1000, 7000)
    expect place.differences == [Difference { start: 1500, end: 1500, letters: novel }]
  }
}

test "a correction to the same letters codes just that sequence again" {
  sequence = with_parts_around("N")
  var bank = bank_of([sequence, sequence, sequence])
  spelled_size = bank.coded_size_of(1)
  bank.correct(0, sequence)
  expect bank.sequence(0) == sequence and bank.coded_size_of(0) < 40
  expect bank.coded_size_of(1) == spelled_size
  expect bank.added_stretches() == [first_part[..], second_part[..]]
}

fn with_50_substitutions(edit rng: Rng) -> List<u8> {
  var letters = copy genome
  for start in 0..genome.size by 1000 {
    at = start + rng.below(1000)
    letters[at] = complement(letters[at])
  }

  letters
}

test "a saved bank doesn't keep old versions" {
  set_time_limit(120s)
  var rng = random.new(1)
  sequences = List.filled_by(3, _ => with_50_substitutions(edit rng))
  var bank = bank_of(sequences)
  saved = bank.to_bytes()
  for _ in 0..1000 { bank.correct(1, with_50_substitutions(edit rng)) }
  bank.correct(1, sequences[1])
  expect bank.to_bytes() == saved
}

test "a sequence counts once, however often it's corrected" {
  var bank = bank_of([carrier, carrier, genome])
  id = each(0, 1)
  for _ in 0..5 { bank.correct(id, carrier) }
  expect bank.added_stretches() == []
  _ = bank.add(carrier)
  expect bank.added_stretches() == [novel[..]]
}

test "an old version no longer counts" {
  var bank = bank_of([carrier, carrier])
  if each(false, true) { bank = reloaded(bank) }
  bank.correct(each(0, 1), genome)
  if each(false, true) { bank = reloaded(bank) }
  _ = bank.add(carrier)
  expect bank.added_stretches() == []
  _ = bank.add(carrier)
  expect bank.added_stretches() == [novel[..]]
}

test "a mistake that was corrected doesn't divide a stretch" {
  var mistaken = copy carrier
  mistaken[4000] = complement(mistaken[4000])
  id = each(0, 1)
  var bank = bank_of(if id == 0 { [mistaken, carrier] } else { [carrier, mistaken] })
  bank.correct(id, carrier)
  _ = bank.add(carrier)
  expect bank.added_stretches() == [novel[..]]
}

test "a stretch stays in the reference when no sequence has it any more" {
  var bank = bank_of([carrier, carrier, carrier])
  for id in 0..3 { bank.correct(id, genome) }
  if each(false, true) { bank = reloaded(bank) }
  for _ in 0..3 { expect bank.coded_size_of(bank.add(carrier)) < 100 }
  expect bank.added_stretches() == [novel[..]]
}

// Replaces a few parts of the new stretch, with N or with other bases.
fn mistaken_carrier(edit rng: Rng) -> List<u8> {
  var letters = copy carrier
  for _ in 0..rng.below(4) {
    (start, size) = (rng.between(1600, 6000), [1, 30, 300][rng.below(3)])
    wrong = if rng.chance(0.5) {
      List.filled(size, u8('N'))
    } else {
      samples.random_bases(edit rng, size)
    }

    letters[start..start + size].copy_from(wrong)
  }

  letters
}

test "no mistakes divide a stretch once they've all been corrected, in any order" (seed: u32) {
  var rng = random.stream(seed, 1)  // It mustn't draw the genome's bases again.
  count = rng.between(1, 4)

  // The first sequence has so many letters of its own that the old versions are few beside them.
  var bank = bank_of([samples.bases(9, 50_000)], Growth { min_sequences: count + 1 })
  var ids = List.filled_by(count, _ => bank.add(mistaken_carrier(edit rng)))
  rng.shuffle(edit ids)
  for id in ids { bank.correct(id, carrier) }
  expect bank.added_stretches() == []
  _ = bank.add(carrier)
  expect bank.added_stretches() == [novel[..]]
}

test "a stretch's other carriers still count when its first is corrected" {
  var bank = bank_of([carrier, genome, genome, genome, samples.bases(9, 50_000)])
  bank.correct(1, carrier)
  bank.correct(0, genome)
  bank.correct(2, carrier)
  expect bank.added_stretches() == []
  bank.correct(3, carrier)
  expect bank.added_stretches() == [novel[..]]
}

test "a sample's own letters are still counted once a whole batch has been corrected" {
  set_time_limit(120s)
  owns = List.filled_by(400, id => new_bases(100 + id, 50_000))
  var bank = bank_of(owns.map(own => replaced(1500, 1500, own)))
  for id in 0..owns.size {
    var sequence = bank.sequence(id)
    sequence[1000] = 'N'
    bank.correct(id, sequence)
  }

  // The first sample's letters go to others, and are added once three have them at a time.
  first = bank.sequence(0)
  bank.correct(1, first)
  bank.correct(0, genome)
  bank.correct(2, first)
  expect bank.added_stretches() == []
  bank.correct(3, first)
  expect bank.added_stretches() == [owns[0][..]]
}

// Stores the letters in the bank and in a plain list, as a new sequence or as a correction.
fn add_or_correct(
  edit rng: Rng,
  edit bank: Bank,
  edit model: List<List<u8>>,
  letters: [u8],
) -> Int {
  if rng.chance(0.15) { bank = reloaded(bank) }
  if model.is_empty() or rng.chance(0.35) {
    model.push(copy letters)
    return bank.add(letters)
  }

  id = rng.below(model.size)
  model[id] = copy letters
  bank.correct(id, letters)
  id
}

test "a corrected bank agrees with a plain list, and the others' places never change" (
  seed: u32,
  min_sequences: Few,
) {
  var rng = random.new(seed)
  original = samples.awkward_text(edit rng, rng.below(1000))
  var bank = Bank.new(original, Growth { min_sequences, min_size: 32 }), model = List<List<u8>>()
  var places = Map<Int, List<Place>>()
  for _ in 0..12 {
    // Most sequences descend from an earlier one, so that their changes recur.
    parent = if rng.chance(0.8) { rng.choice(model) else original } else { original }
    letters = samples.mutated(edit rng, parent, rng.below(30))
    before = copy bank
    changed = add_or_correct(edit rng, edit bank, edit model, letters)
    expect bank.count() == model.size and bank.original() == original
    expect bank.added_stretches().starts_with(before.added_stretches())
    for stretch in bank.added_stretches()[before.added_stretches().size..] {
      expect stretch.size >= 32 and samples.carrier_count(model, stretch) >= min_sequences
    }

    // The new letters have the places that they'd have under a new id.
    var twin = copy before
    places[changed] = twin.places(twin.add(letters), 0, original.size)
    for id, sequence in model {
      start = rng.between(0, sequence.size)
      end = rng.between(start, sequence.size)
      expect bank.sequence(id) == sequence and bank.region(id, start, end) == sequence[start..end]
      expect bank.places(id, 0, original.size) == places[id]
    }
  }
}

test "a stretch is added just when enough sequences have it at once" (
  seed: u32,
  min_sequences: Few,
) {
  var rng = random.new(seed), model = List<List<u8>>(), expected = Set<List<u8>>()
  var bank = Bank.new("N", Growth { min_sequences })
  catalog = List.filled_by(4, _ => samples.random_bases(edit rng, rng.between(64, 200)))
  for _ in 0..20 {
    letters = List.filled_by(rng.below(4), _ => catalog[rng.below(4)] + "N".bytes).flatten()
    _ = add_or_correct(edit rng, edit bank, edit model, letters)
    for stretch in catalog {
      if samples.carrier_count(model, stretch) >= min_sequences { _ = expected.add(stretch) }
    }

    expect bank.added_stretches().map(stretch => copy stretch).sorted() == expected.keys().sorted()
  }
}
