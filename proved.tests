import random
import ./genobank { Growth }
import ./coder/samples

test "a sequence outlasts growth that packs its end of the reference again" (seed: u32) {
  var rng = random.new(seed)
  original = samples.random_bases(edit rng, rng.between(1900, 2100))
    + samples.awkward_text(edit rng, rng.below(2) * 50)
  var bank = Bank.new(original, Growth { min_sequences: 1 })
  id = bank.add(samples.mutated(edit rng, samples.flipped(original), 5))
  size = bank.size_of(id)
  later = List.filled_by(3, _ => samples.random_bases(edit rng, 100))
  expect region_outlasts_growth(edit bank, id, 0, size, later)
  expect bank.added_stretches().size >= 3
}

test "a region comes back after growth, a save and a load" {
  var bank = Bank.new("GATTACA", Growth { min_sequences: 1 })
  expect region_comes_back(edit bank, "GATTNNaca", [samples.bases(1, 100)], 2, 8)
  expect bank.added_stretches().size == 1
}

test "a correction comes back after growth, a save and a load" {
  var bank = Bank.new("GATTACA", Growth { min_sequences: 1 })
  for sequence in ["GATTNNaca", "TACA"] { _ = bank.add(sequence) }
  expect correction_comes_back(edit bank, 0, samples.bases(1, 100), 1, [samples.bases(2, 100)])
  expect bank.added_stretches().size == 2
}
