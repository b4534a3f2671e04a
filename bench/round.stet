// Times a biobank's round of work on one chromosome, and checks the letters that come back.
//
//     round [LETTERS SEQUENCES REGIONS]
//
// Four fifths of the sequences are added, the bank is saved and loaded, the rest are added, and
// it's saved and loaded again. Then each sequence is extracted whole, and so are random regions.
// Making the sequences up and checking them aren't timed.
import crc
import genobank { Bank }
import random { Rng }
import ../synthetic { Population }
import ./harness { Mismatch, Stopwatch, changed, print_time, random_bases }

// Besides the population's variants, a sequence has one new letter of its own for this many of the
// reference's, and as many from a catalog of stretches that it shares with others.
const letters_per_new_letter = 1000
const catalog_size = 1000
const letters_per_substitution = 1000

// A stopwatch for each kind of work, by its name.
type Watches { by_name: Map<Text, Stopwatch> = Map() }

fn Watches.time<T, E>(edit self, name: Str, work: fn() -> T fails E) -> T fails E {
  @by_name.get_or_insert(name, Stopwatch()).time(work)
}

fn main() -> u8 {
  var numbers = Env.args().map(arg => arg.to_int() else 0)
  if numbers.is_empty() { numbers = [50_000_000, 500, 2_000_000] }
  [size, count, region_count] = numbers else return usage()
  if size < 100_000 or count < 5 { return usage() }

  population = Population.new(size)
  var rng = random.new(1), watches = Watches {}, checksums = List<u32>()
  catalog = List.filled_by(catalog_size, _ => new_stretch(edit rng))
  var bank = watches.time("new", () => Bank.new(population.reference))
  for batch in [count * 4 / 5, count - count * 4 / 5] {
    for number in 0..batch {
      sequence = with_new_letters(edit rng, population.sequence(bank.count()), catalog)
      checksums.push(crc.crc32(0, sequence))
      _ = watches.time(
        if number == 0 { "first adds" } else { "other adds" },
        () => bank.add(sequence),
      )
    }

    saved = watches.time("save", () => bank.to_bytes())
    watches.time("load", () => { bank = Bank.from_bytes(saved) })
    added = bank.added_stretches().sum(stretch => stretch.size)
    Console.print("saved {saved.size} bytes, with {added} letters added to the reference")
  }

  extract_all(bank, checksums, edit watches)
  letter_sum = watches.time("regions", () => extract_regions(bank, region_count))
  Console.print("all exact, and the regions' ends add up to {letter_sum}")
  for name, watch in watches.by_name { print_time(name, watch.total) }
  print_time("total", watches.by_name.values().map(watch => watch.total).sum())
  0
}

fn usage() -> u8 {
  Log.line("usage: round [LETTERS SEQUENCES REGIONS], with at least 100000 letters and 5 sequences")
  2
}

fn new_stretch(edit rng: Rng) -> List<u8> {
  size = rng.between(300, 5000)
  random_bases(edit rng, size)
}

fn shared_stretch(edit rng: Rng, catalog: [List<u8>]) -> List<u8> {
  stretch = catalog[rng.below(catalog.size)]
  changed(edit rng, stretch, letters_per_substitution)
}

fn with_new_letters(edit rng: Rng, member: [u8], catalog: [List<u8>]) -> List<u8> {
  var stretches = List<List<u8>>(), letter_count = 0
  while letter_count < 2 * member.size / letters_per_new_letter {
    stretch = if stretches.size % 2 == 0 {
      new_stretch(edit rng)
    } else {
      shared_stretch(edit rng, catalog)
    }

    letter_count += stretch.size
    stretches.push(stretch)
  }

  var sequence = List<u8>(), done = 0
  sequence.reserve(member.size + letter_count)
  for number, at in stretches.map(_ => rng.below(member.size)).sorted() {
    sequence.extend(member[done..at])
    sequence.extend(stretches[number])
    done = at
  }

  sequence.extend(member[done..])
  sequence
}

fn extract_all(bank: Bank, checksums: [u32], edit watches: Watches) {
  var rng = random.new(2)
  for id, checksum in checksums {
    var whole = watches.time("sequences", () => bank.sequence(id))
    if crc.crc32(0, whole) != checksum { fail Mismatch { id } }
    for _ in 0..100 {
      (start, end) = random_region(edit rng, whole.size)
      if bank.region(id, start, end) != whole[start..end] { fail Mismatch { id } }
    }

    watches.time("sequences", () => { whole = [] })
  }
}

fn random_region(edit rng: Rng, sequence_size: Size) -> (Int, Int) {
  size = rng.between(100, 10_000)
  start = rng.below(sequence_size - size)
  (start, start + size)
}

fn extract_regions(bank: Bank, count: Int) -> Int {
  var rng = random.new(3), letter_sum = 0
  for _ in 0..count {
    id = rng.below(bank.count())
    (start, end) = random_region(edit rng, bank.size_of(id))
    region = bank.region(id, start, end)
    letter_sum += Int(region[0]) + region[region.size - 1]
  }

  letter_sum
}
