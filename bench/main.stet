// Times each call on a made-up biobank, and checks every letter that comes back.
//
//     bench LETTERS SEQUENCES
import genobank { Bank }
import random
import ../synthetic { Population }
import ./harness { Mismatch, Stopwatch }

const region_count = 1_000_000
const region_size = 100
const gene_size = 2000
const correction_count = 20

fn main() -> u8 {
  numbers = Env.args().map(arg => arg.to_int() else 0)
  [size, count] = numbers else return usage()
  if size < 100_000 or count < 2 { return usage() }

  population = Population.new(size)
  bank = build(population, count)
  var saving = Stopwatch(), loading = Stopwatch()
  saved = saving.time(() => bank.to_bytes())
  Console.print("save      {saved.size.with_commas()} bytes in {saving.total.ms()} ms")

  loaded = loading.time(() => Bank.from_bytes(saved))
  Console.print("load      {loading.total.ms()} ms")
  check_all(loaded, population)
  time_regions(loaded)
  time_places(loaded, bank)
  time_corrections(loaded, bank, population)
  0
}

fn usage() -> u8 {
  Log.line("usage: bench LETTERS SEQUENCES, with at least 100000 letters and 2 sequences")
  2
}

fn speed(letter_count: Int, time: Duration) -> Text {
  billions = F64(letter_count) / time.float_seconds() / 1e9
  "{letter_count.with_commas()} letters in {time.ms()} ms, {billions.to_fixed(2)} billion a second"
}

fn build(population: Population, count: Int) -> Bank {
  var bank = Bank.new(population.reference), watch = Stopwatch(), letter_count = 0
  first = population.sequence(0)
  _ = watch.time(() => bank.add(first))
  Console.print("index     {watch.total.ms()} ms, with the first sequence")

  watch = Stopwatch()
  for member in 1..count {
    sequence = population.sequence(member)
    _ = watch.time(() => bank.add(sequence))
    letter_count += sequence.size
  }

  Console.print("add       {speed(letter_count, watch.total)}")
  stretches = bank.added_stretches()
  Console.print("growth    {stretches.size} stretches, {stretches.sum(each => each.size)} letters")
  bank
}

fn check_all(bank: Bank, population: Population) {
  var rng = random.new(1), out = List<u8>(), watch = Stopwatch(), letter_count = 0
  for id in 0..bank.count() {
    expected = population.sequence(id)
    out.clear()
    watch.time(() => bank.append_region(id, 0, bank.size_of(id), edit out))
    letter_count += out.size
    if out != expected { fail Mismatch { id } }
    for _ in 0..100 {
      start = rng.below(expected.size)
      end = min(start + rng.below(5000), expected.size)
      if bank.region(id, start, end) != expected[start..end] { fail Mismatch { id } }
    }
  }

  Console.print("extract   {speed(letter_count, watch.total)}, all exact")
}

fn time_regions(bank: Bank) {
  var rng = random.new(2), out = List<u8>(), watch = Stopwatch()
  watch.time(() => {
    for _ in 0..region_count {
      id = rng.below(bank.count())
      start = rng.below(bank.size_of(id) - region_size)
      out.clear()
      bank.append_region(id, start, start + region_size, edit out)
    }
  })

  Console.print(
    "region    {watch.total.micros() * 1000 / region_count} ns for {region_size} letters"
  )
}

// Asks every sequence for the same gene, which the bank that was saved has to answer alike.
fn time_places(loaded: Bank, bank: Bank) {
  start = bank.original().size / 5 * 3
  var watch = Stopwatch(), whole_count = 0
  for id in 0..bank.count() {
    places = watch.time(() => loaded.places(id, start, start + gene_size))
    if places != bank.places(id, start, start + gene_size) { fail Mismatch { id } }
    if places is [place] and place.reference_end - place.reference_start == gene_size {
      whole_count += 1
    }
  }

  Console.print(
    "places    {watch.total.ms()} ms for a gene, which {whole_count} sequences have in one place"
  )
}

// Corrects some sequences from the first on to new members' letters, and compares all of them with
// the bank that was saved. The first correction after a load also builds the index.
fn time_corrections(take loaded: Bank, bank: Bank, population: Population) {
  var times = List<Duration>(), members = Map<Int, Int>()
  for id in 0..bank.count() by bank.count().ceil_div(correction_count) {
    members[id] = bank.count() + id
    sequence = population.sequence(members[id])
    var watch = Stopwatch()
    watch.time(() => loaded.correct(id, sequence))
    times.push(watch.total)
  }

  corrected = Bank.from_bytes(loaded.to_bytes())
  for id in 0..bank.count() {
    expected = if members.get(id) is some(member) {
      population.sequence(member)
    } else {
      bank.sequence(id)
    }

    if loaded.sequence(id) != expected or corrected.sequence(id) != expected {
      fail Mismatch { id }
    }
  }

  times.sort()
  (slowest, median) = (times[times.size - 1], times[times.size / 2])
  Console.print("correct   {slowest.ms()} ms at most, and usually {median.micros()} µs")
}
