import random

test "every seed that was added gets through" (seeds: List<u32>, room: u8) {
  var filter = SeedFilter.new(room)
  for seed in seeds { filter.add(seed) }
  expect seeds.all(seed => filter.may_have(seed))
}

test "few others do" {
  var rng = random.new(1), filter = SeedFilter.new(4000)
  for _ in 0..4000 { filter.add(u32(rng.below(1 << 32))) }
  expect List.filled_by(10_000, _ => u32(rng.below(1 << 32))).count(seed => filter.may_have(seed))
    < 100
}
