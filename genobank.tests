import random
import ./coder/samples

test "sequences and regions come back" {
  var bank = Bank.new("GATTACAGATTACACATTAGGATCCA")
  expect bank.add("GATTACAGATTNNNcattagGATCCA") == 0 and bank.add("") == 1
  expect bank.count() == 2 and bank.size_of(0) == 26 and bank.coded_size_of(1) == 0
  expect bank.sequence(0) == "GATTACAGATTNNNcattagGATCCA".bytes and bank.sequence(1) == []
  expect bank.region(0, 10, 16) == "TNNNca".bytes and bank.region(0, 26, 26) == []
}

test "a bad id or region is refused, and nothing is appended" {
  var bank = Bank.new(""), out = copy ">".bytes
  id = bank.add("ACGT")
  expect bank.sequence(1) fails :no_sequence(1)
  expect bank.size_of(-1) fails :no_sequence(-1)
  expect bank.region(id, -1, 2) fails :outside_sequence(-1, 2, 4)
  expect bank.region(id, 3, 2) fails :outside_sequence(3, 2, 4)
  expect bank.append_region(id, 0, 5, edit out) fails :outside_sequence(0, 5, 4)
  bank.append_region(id, 1, 3, edit out)
  expect out == ">CG".bytes
}

const genome = samples.bases(1, 2000)

// No copy can run on into it, since it starts and ends with other letters than those beside it.
const novel = concat([
  samples.flipped(genome[900..901]),
  samples.bases(2, 398),
  samples.flipped(genome[899..900]),
])

const carrier = concat([genome[..900], novel, genome[900..]])

test "a stretch is added with its third carrier, and later ones copy it" {
  var bank = Bank.new(genome)
  for sequence in [carrier, genome, samples.flipped(carrier)] { _ = bank.add(sequence) }
  expect bank.added_stretches() == []
  third = bank.add(carrier.lower_ascii())
  expect bank.added_stretches() == [novel[..]] and bank.original() == genome

  later = bank.add(each(carrier, samples.flipped(carrier)))
  expect bank.coded_size_of(third) > 100 and bank.coded_size_of(later) < 20
  for _ in 0..3 { _ = bank.add(carrier) }
  expect bank.added_stretches().size == 1
  expect bank.sequence(0) == carrier and bank.sequence(third) == carrier.lower_ascii()
}

test "many copies in one sequence don't grow the reference" {
  var bank = Bank.new(genome, Growth { min_sequences: 2 })
  _ = bank.add(carrier.repeat(5))
  expect bank.added_stretches() == []
}

test "a fixed reference never grows" {
  var bank = Bank.new(genome, growth: none)
  for _ in 0..5 { _ = bank.add(carrier) }
  expect bank.added_stretches() == []
}

test "a bank can start with no reference, and learn one" {
  var bank = Bank.new("", Growth { min_sequences: 1 })
  _ = bank.add(genome)
  expect bank.added_stretches() == [genome[..]] and bank.coded_size_of(bank.add(genome)) == 3
}

fn plain_carrier_count(sequences: [List<u8>], stretch: [u8]) -> Int {
  sequences.map(sequence => sequence.upper_ascii()).count(sequence => {
    sequence.contains(stretch) or sequence.contains(samples.flipped(stretch))
  })
}

type Few = Int where 1 <= it <= 4

test "a growing bank agrees with a plain list of sequences" (seed: u32, min_sequences: Few) {
  var rng = random.new(seed)
  original = samples.awkward_text(edit rng, rng.below(1000))
  var bank = Bank.new(original, Growth { min_sequences, min_size: 32 }), model = List<List<u8>>()
  for _ in 0..7 {
    // Most sequences descend from an earlier one, so that their changes recur.
    parent = if rng.chance(0.9) { rng.choice(model) else original } else { original }
    model.push(samples.mutated(edit rng, parent, rng.below(30)))
    known = bank.added_stretches().size
    expect bank.add(model[model.size - 1]) == model.size - 1
    for stretch in bank.added_stretches()[known..] {
      expect stretch.size >= 32 and plain_carrier_count(model, stretch) >= min_sequences
    }

    for id, sequence in model {
      start = rng.between(0, sequence.size)
      end = rng.between(start, sequence.size)
      expect bank.sequence(id) == sequence and bank.region(id, start, end) == sequence[start..end]
    }
  }
}
