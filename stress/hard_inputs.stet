// Times inputs that are nothing like a biobank's, and checks that they come back. At two million
// letters, any of them would take hours if the time grew with the square of the size.
import genobank { Bank, Growth }
import random { Rng }
import ../bench/harness { Mismatch, Stopwatch, changed, random_bases }
import ../coder/letters { other_strand }

const size = 2_000_000

const carrier_count = 15_000
const corrected_count = 2000

// The slowest run takes about three seconds, and most take a tenth of one.
const time_limit = 20s

fn main() {
  var rng = random.new(1)
  genome = random_bases(edit rng, size)
  satellite = random_bases(edit rng, 171).repeat(size / 171)
  short_repeat = copy "ATTCC".repeat(size / 5).bytes
  poly_a = List.filled(size, u8('A'))
  gap = List.filled(size, u8('N'))
  flickering = genome.map(base => if rng.chance(0.5) { base.lower_ascii() } else { base })

  run("unrelated", genome, random_bases(edit rng, size))
  run("one base in 20 changed", genome, changed(edit rng, genome, 20))
  run("one base in 4 changed", genome, changed(edit rng, genome, 4))
  run("random case", genome, flickering)
  run("random bytes", genome, rng.bytes(size))
  run("all unknown", genome, gap)
  run("unknown reference", gap, poly_a)
  run("one base, changed", poly_a, changed(edit rng, poly_a, 10))
  run("new run of one base", genome, changed(edit rng, poly_a, 60))
  run("tandem repeat", satellite, changed(edit rng, satellite, 50))
  run("new tandem repeat", genome, changed(edit rng, satellite, 50))
  run("many short new stretches", genome, interleaved(edit rng, genome))
  run("shuffled short pieces", genome, shuffled(edit rng, genome, 40))
  run("shuffled tandem repeat", satellite, shuffled(edit rng, satellite, 200))
  run(
    "shuffled short repeat",
    short_repeat,
    changed(edit rng, shuffled(edit rng, short_repeat, 200), 50),
  )
  run("new exact run of one base", genome, poly_a)
  run("new exact short repeat", genome, short_repeat)
  run("new exact tandem repeat", genome, satellite)
  check_load_is_quick_when_a_carrier_short(random_bases(edit rng, 64))

  insertion = random_bases(edit rng, 5000)
  check_corrections_dont_recount_all_carriers(insertion)
  check_adds_dont_recount_all_carriers(
    "carriers that differ",
    insertion,
    () => changed(edit rng, insertion, 1000),
  )
  check_adds_dont_recount_all_carriers(
    "carriers of any part",
    insertion,
    () => any_part(edit rng, insertion),
  )
  check_adds_dont_recount_all_carriers("carriers of many parts", insertion, () => {
    List.filled_by(3, _ => any_part(edit rng, insertion).first_items(2000) + "N".bytes).flatten()
  })
}

// Returns at least a quarter of the text, from anywhere in it and on either strand.
fn any_part(edit rng: Rng, text: [u8]) -> List<u8> {
  part_size = rng.between(text.size / 4, text.size)
  part = text[rng.between(0, text.size - part_size)..][..part_size]
  if rng.chance(0.5) { other_strand(part) } else { copy part }
}

fn interleaved(edit rng: Rng, genome: [u8]) -> List<u8> {
  var sequence = List<u8>()
  for chunk in genome[..size / 2].chunks(100) {
    sequence.append(chunk + random_bases(edit rng, 100))
  }

  sequence
}

// Puts the text's pieces in any order, and on either strand.
fn shuffled(edit rng: Rng, text: [u8], piece_size: Size) -> List<u8> {
  var pieces = text.chunks(piece_size).list()
  rng.shuffle(edit pieces)
  pieces.flat_map(piece => if rng.chance(0.5) { other_strand(piece) } else { copy piece })
}

// Adds four variations of the sequence, which is enough for the reference to grow and be used.
// Another bank gets the sequence unchanged, on both strands.
fn run(name: Str, reference: [u8], sequence: [u8]) {
  var rng = random.new(2)
  add_all(name, reference, List.filled_by(4, _ => changed(edit rng, sequence, 5000)))
  flipped = other_strand(sequence)
  add_all("  on both strands", reference, [copy sequence, flipped, flipped, copy sequence])
}

fn add_all(name: Str, reference: [u8], sequences: [List<u8>]) {
  var bank = Bank.new(reference), watch = Stopwatch()
  for sequence in sequences { _ = watch.time(() => bank.add(sequence)) }
  watch.check(name, time_limit)
  loaded = Bank.from_bytes(bank.to_bytes())
  for id, sequence in sequences {
    if loaded.sequence(id) != sequence { fail Mismatch { id } }
  }

  Console.print(
    "    coded in {List.filled_by(sequences.size, id => loaded.coded_size_of(id))} bytes"
  )
  find_places(loaded, sequences.size - 1)
  correct_first(loaded, sequences[1])
}

// The bank was just loaded, so this also builds the index and counts the others' stretches.
fn correct_first(take bank: Bank, sequence: [u8]) {
  var watch = Stopwatch()
  watch.time(() => bank.correct(0, sequence))
  if bank.sequence(0) != sequence or bank.sequence(1) != sequence { fail Mismatch { id: 0 } }
  watch.check("    a correction", time_limit)
}

// Asks for the whole reference, which is the most work.
fn find_places(bank: Bank, id: Int) {
  var watch = Stopwatch()
  places = watch.time(() => bank.places(id, 0, bank.original().size))
  watch.check("    {places.size} places", time_limit)
}

// A small bank in which one stretch is always a carrier short, as a forger might send. The first
// add after a load counts them all again. The first sequence has the stretch many times, so there
// are enough sightings from the start.
fn check_load_is_quick_when_a_carrier_short(stretch: [u8]) {
  var bank = Bank.new("", Growth { min_sequences: carrier_count }), watch = Stopwatch()
  _ = bank.add(concat([stretch, "N"]).repeat(carrier_count))
  while bank.count() < carrier_count - 1 { _ = bank.add(stretch) }
  if not bank.added_stretches().is_empty() { fail Mismatch { id: bank.count() - 1 } }

  id = watch.time(() => {
    bank = Bank.from_bytes(bank.to_bytes())
    bank.add(stretch)
  })

  if bank.added_stretches() != [stretch] { fail Mismatch { id } }
  watch.check("many carriers", time_limit)
}

// Corrects each carrier of a stretch that's always one short. The pool's copy of it comes from
// one of the first two, so the others mustn't make it count them all again.
fn check_corrections_dont_recount_all_carriers(stretch: [u8]) {
  var bank = Bank.new("", Growth { min_sequences: corrected_count + 1 }), watch = Stopwatch()
  for _ in 0..corrected_count { _ = bank.add(stretch) }
  for id in 0..corrected_count { watch.time(() => bank.correct(id, other_strand(stretch))) }
  if not bank.added_stretches().is_empty() { fail Mismatch { id: corrected_count - 1 } }
  id = bank.add(stretch)
  if bank.added_stretches() != [other_strand(stretch)[..]] { fail Mismatch { id } }
  watch.check("corrected carriers", time_limit)
}

// Adds the stretch, and then twice as many carriers as are needed, which each have other parts of
// it. It's far too slow if each add counts them all again, or each step of the replay after a load.
fn check_adds_dont_recount_all_carriers(name: Str, stretch: [u8], next_carrier: fn() -> List<u8>) {
  var bank = Bank.new("", Growth { min_sequences: carrier_count }), watch = Stopwatch()
  sequences = List.filled_by(2 * carrier_count, _ => next_carrier())
  id = watch.time(() => {
    _ = bank.add(stretch)
    for sequence in sequences { _ = bank.add(sequence) }
    bank = Bank.from_bytes(bank.to_bytes())
    bank.add(stretch)
  })

  if bank.added_stretches().is_empty() { fail Mismatch { id } }
  watch.check(name, time_limit)
}
