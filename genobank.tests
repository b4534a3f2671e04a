import random
import ./coder/samples

test "sequences and regions come back" {
  var bank = Bank.new("GATTACAGATTACACATTAGGATCCA")
  expect bank.add("GATTACAGATTNNNcattagGATCCA") == 0 and bank.add("") == 1
  expect bank.count() == 2 and bank.size_of(0) == 26 and bank.coded_size_of(1) == 0
  expect bank.sequence(0) == "GATTACAGATTNNNcattagGATCCA".bytes and bank.sequence(1) == []
  expect bank.region(0, 10, 16) == "TNNNca".bytes and bank.region(0, 26, 26) == []
}

test "a bad id or region is refused, and nothing is appended" {
  var bank = Bank.new(""), out = copy ">".bytes
  id = bank.add("ACGT")
  expect bank.sequence(1) fails :no_sequence(1)
  expect bank.size_of(-1) fails :no_sequence(-1)
  expect bank.region(id, -1, 2) fails :outside_sequence(-1, 2, 4)
  expect bank.region(id, 3, 2) fails :outside_sequence(3, 2, 4)
  expect bank.append_region(id, 0, 5, edit out) fails :outside_sequence(0, 5, 4)
  bank.append_region(id, 1, 3, edit out)
  expect out == ">CG".bytes
}

test "a bank agrees with a plain list of sequences" (seed: u32) {
  var rng = random.new(seed)
  original = samples.awkward_text(edit rng, rng.below(1500))
  var bank = Bank.new(original), model = List<List<u8>>()
  for _ in 0..6 {
    // Most sequences descend from an earlier one, so that their changes recur.
    parent = if rng.chance(0.8) { rng.choice(model) else original } else { original }
    model.push(samples.mutated(edit rng, parent, rng.below(25)))
    expect bank.add(model[model.size - 1]) == model.size - 1
    for id, sequence in model {
      start = rng.between(0, sequence.size)
      end = rng.between(start, sequence.size)
      expect bank.sequence(id) == sequence and bank.region(id, start, end) == sequence[start..end]
    }
  }
}
