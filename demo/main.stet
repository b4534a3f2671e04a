// Stores 200 made-up genomes, shows the reference learning what they share, and reads a region
// back.
import genobank { Bank, Growth }
import ../synthetic { Population }

fn main() {
  population = Population.new(2_000_000, seed: 7)
  var bank = Bank.new(population.reference, Growth { min_sequences: 3 })
  var letter_count = 0

  Console.print("sequence  coded bytes  stretches added so far")
  for member in 0..200 {
    id = bank.add(population.sequence(member))
    letter_count += bank.size_of(id)
    if id < 6 or id % 50 == 49 {
      row = [
        "{id}".pad_start(8),
        "{bank.coded_size_of(id)}".pad_start(11),
        "{bank.added_stretches().size}",
      ]
      Console.print(row.join("  "))
    }
  }

  saved = bank.to_bytes()
  Console.print(
    "{letter_count.with_commas()} letters are saved in {saved.size.with_commas()} bytes."
  )

  region = Bank.from_bytes(saved).region(123, 1_000_000, 1_000_060)
  Console.print("Sequence 123, from letter 1,000,000: {region.utf8_lossy()}")
}
