// Checks a bank against a plain list, with sequences that are long enough for all the work that's
// shared among cores. It prints checksums of all that the bank decides, which test/cores.sh
// compares between runs.
import crc
import genobank { Bank, Growth }
import random { Rng }
import ../bench/harness { Mismatch, random_bases }
import ../synthetic { Population }

const reference_size = 12_000_000

// These are around the sizes at which a region is first decoded in parts, and at which those parts
// stop growing.
const region_sizes = [(1 << 20) - 1, 1 << 20, (1 << 20) + 3, (1 << 23) - 1, 1 << 23, (1 << 23) + 5]

// A load surveys 64 sequences at a time, so the last one here has two batches.
const sequence_count = 70

fn main() {
  population = Population.new(reference_size, seed: 7)
  var rng = random.new(1), model = List<List<u8>>()
  var bank = Bank.new(population.reference, Growth { min_sequences: 2 })
  for member in 0..sequence_count {
    var sequence = population.sequence(member)
    if member % 5 != 0 { sequence.truncate(rng.between(1 << 18, 1 << 21)) }
    disturb_cuts(edit rng, edit sequence)
    if member % 22 == 0 { bank = Bank.from_bytes(bank.to_bytes()) }
    id = bank.add(sequence)
    model.push(sequence)
    Console.print("{id} coded in {bank.coded_size_of(id)} bytes")
  }

  for id, sequence in model { check(bank, id, sequence, edit rng) }
  for stretch in bank.added_stretches() { Console.print("added {crc.crc32(0, stretch)}") }

  // The saved bytes end with their own checksum, so one of them all would always be the same.
  saved = bank.to_bytes()
  Console.print("all exact, and saved as {crc.crc32(0, saved[..saved.size - 4])}")
}

// Changes some letters at each position where the parser will look for a cut between two parts.
fn disturb_cuts(edit rng: Rng, edit sequence: [u8]) {
  part_count = (sequence.size >> 18).clamp(1, 32)
  for number in 1..part_count {
    cut = number * (sequence.size / part_count)
    reach = [10, 300, 40_000][rng.below(3)]
    edit part = sequence[cut - rng.below(reach)..cut + rng.below(reach)]
    match rng.below(5) {
      0 => part.fill('N')
      1 => for edit letter in part { letter = letter.lower_ascii() }
      2 => part.copy_from(random_bases(edit rng, part.size))
      3 => part.copy_from(rng.bytes(part.size))
      else => {}
    }
  }
}

fn check(bank: Bank, id: Int, sequence: [u8], edit rng: Rng) {
  if bank.sequence(id) != sequence { fail Mismatch { id } }
  for size in region_sizes.filter(size => size <= sequence.size) {
    start = rng.between(0, sequence.size - size)
    end = start + size
    var out = copy ">".bytes
    bank.append_region(id, start, end, edit out)
    if bank.region(id, start, end) != sequence[start..end]
        or out != concat([">", sequence[start..end]]) {
      fail Mismatch { id }
    }
  }
}
