import ./genobank { Bank }

test "a seed and a member's number decide the sequence" {
  population = Population.new(5000, seed: 1)
  expect population.reference.size == 5000
  expect population.sequence(3) == Population.new(5000, seed: 1).sequence(3)
  expect population.sequence(3) != population.sequence(4)
  expect population.reference != Population.new(5000, seed: 2).reference
}

test "a population can be tiny" (size: u8, seed: Int, member: Size) {
  population = Population.new(size, seed)
  expect population.reference.size == size
  expect population.sequence(member).all(letter => "ACGTNacgt".bytes.has(letter))
}

test "sequences are nearly identical to the reference" {
  population = Population.new(20_000, seed: 3)
  var bank = Bank.new(population.reference)
  for member in 0..10 {
    id = bank.add(population.sequence(member))
    expect bank.sequence(id) == population.sequence(member)
    expect 10 <= bank.coded_size_of(id) <= 200
  }
}

test "blemishes are gaps, lowercase stretches and ambiguous letters" {
  var rng = random.new(1), sequence = List.filled(20_000, u8('A'))
  for _ in 0..12 { add_blemish(edit rng, edit sequence) }
  expect sequence.contains("NNNNNNNNNN") and sequence.contains("aaaaaaaaaa")
  expect sequence.any(letter => "RYKMSW".bytes.has(letter))
}
