// Times inputs that are nothing like a biobank's, and checks that they come back. At two million
// letters, any of them would take hours if the time grew with the square of the size.
import genobank { Bank, Growth }
import random { Rng }
import ../coder/letters { other_strand }

const size = 2_000_000

const carrier_count = 15_000
const corrected_count = 2000

// The slowest run takes about three seconds, and most take a tenth of one.
const time_limit = 20s

data Mismatch { id: Int }
data TooSlow { time: Duration }

fn main() {
  var rng = random.new(1)
  genome = bases(edit rng, size)
  satellite = bases(edit rng, 171).repeat(size / 171)
  short_repeat = copy "ATTCC".repeat(size / 5).bytes
  poly_a = List.filled(size, u8('A'))
  gap = List.filled(size, u8('N'))
  flickering = genome.map(base => if rng.chance(0.5) { base.lower_ascii() } else { base })

  run("unrelated", genome, bases(edit rng, size))
  run("one base in 20 changed", genome, changed(edit rng, genome, 20))
  run("one base in 4 changed", genome, changed(edit rng, genome, 4))
  run("random case", genome, flickering)
  run("random bytes", genome, rng.bytes(size))
  run("all unknown", genome, gap)
  run("unknown reference", gap, poly_a)
  run("one base, changed", poly_a, changed(edit rng, poly_a, 10))
  run("new run of one base", genome, changed(edit rng, poly_a, 60))
  run("tandem repeat", satellite, changed(edit rng, satellite, 50))
  run("new tandem repeat", genome, changed(edit rng, satellite, 50))
  run("many short new stretches", genome, interleaved(edit rng, genome))
  run("shuffled short pieces", genome, shuffled(edit rng, genome, 40))
  run("shuffled tandem repeat", satellite, shuffled(edit rng, satellite, 200))
  run(
    "shuffled short repeat",
    short_repeat,
    changed(edit rng, shuffled(edit rng, short_repeat, 200), 50),
  )
  run("new exact run of one base", genome, poly_a)
  run("new exact short repeat", genome, short_repeat)
  run("new exact tandem repeat", genome, satellite)
  run_carriers(bases(edit rng, 64))

  insertion = bases(edit rng, 5000)
  correct_carriers(insertion)
  count_carriers("carriers that differ", insertion, () => changed(edit rng, insertion, 1000))
  count_carriers("carriers of any part", insertion, () => any_part(edit rng, insertion))
  count_carriers("carriers of many parts", insertion, () => {
    List.filled_by(3, _ => any_part(edit rng, insertion).first_items(2000) + "N".bytes).flatten()
  })
}

fn bases(edit rng: Rng, count: Size) -> List<u8> {
  rng.bytes(count).map(byte => "ACGT".bytes[byte & 3])
}

fn changed(edit rng: Rng, text: [u8], one_in: Int) -> List<u8> {
  text.map(base => if rng.below(one_in) > 0 { base } else if base == 'C' { u8('G') } else { 'C' })
}

// Returns at least a quarter of the text, from anywhere in it and on either strand.
fn any_part(edit rng: Rng, text: [u8]) -> List<u8> {
  part_size = rng.between(text.size / 4, text.size)
  part = text[rng.between(0, text.size - part_size)..][..part_size]
  if rng.chance(0.5) { other_strand(part) } else { copy part }
}

fn interleaved(edit rng: Rng, genome: [u8]) -> List<u8> {
  var sequence = List<u8>()
  for chunk in genome[..size / 2].chunks(100) { sequence.append(chunk + bases(edit rng, 100)) }
  sequence
}

// Puts the text's pieces in any order, and on either strand.
fn shuffled(edit rng: Rng, text: [u8], piece_size: Size) -> List<u8> {
  var pieces = text.chunks(piece_size).list()
  rng.shuffle(edit pieces)
  pieces.flat_map(piece => if rng.chance(0.5) { other_strand(piece) } else { copy piece })
}

// Adds four variations of the sequence, which is enough for the reference to grow and be used.
// Another bank gets the sequence unchanged, on both strands.
fn run(name: Str, reference: [u8], sequence: [u8]) {
  var rng = random.new(2)
  add_all(name, reference, List.filled_by(4, _ => changed(edit rng, sequence, 5000)))
  flipped = other_strand(sequence)
  add_all("  on both strands", reference, [copy sequence, flipped, flipped, copy sequence])
}

fn add_all(name: Str, reference: [u8], sequences: [List<u8>]) {
  var bank = Bank.new(reference)
  start = Clock.monotonic()
  for sequence in sequences { _ = bank.add(sequence) }
  time = Clock.monotonic() - start
  loaded = Bank.from_bytes(bank.to_bytes())
  for id, sequence in sequences {
    if loaded.sequence(id) != sequence { fail Mismatch { id } }
  }

  sizes = List.filled_by(sequences.size, id => loaded.coded_size_of(id))
  Console.print("{name.pad_end(26)}{"{time.ms()}".pad_start(6)} ms  coded in {sizes} bytes")
  if time > time_limit { fail TooSlow { time } }
  find_places(loaded, sequences.size - 1)
  correct_first(loaded, sequences[1])
}

// The bank was just loaded, so this also builds the index and counts the others' stretches.
fn correct_first(take bank: Bank, sequence: [u8]) {
  start = Clock.monotonic()
  bank.correct(0, sequence)
  time = Clock.monotonic() - start
  if bank.sequence(0) != sequence or bank.sequence(1) != sequence { fail Mismatch { id: 0 } }
  Console.print("{"    a correction".pad_end(26)}{"{time.ms()}".pad_start(6)} ms")
  if time > time_limit { fail TooSlow { time } }
}

// Asks for the whole reference, which is the most work.
fn find_places(bank: Bank, id: Int) {
  start = Clock.monotonic()
  places = bank.places(id, 0, bank.original().size)
  time = Clock.monotonic() - start
  Console.print("{"    {places.size} places".pad_end(26)}{"{time.ms()}".pad_start(6)} ms")
  if time > time_limit { fail TooSlow { time } }
}

// A small bank in which one stretch is always a carrier short, as a forger might send. The first
// add after a load counts them all again. The first sequence has the stretch many times, so there
// are enough sightings from the start.
fn run_carriers(stretch: [u8]) {
  var bank = Bank.new("", Growth { min_sequences: carrier_count })
  _ = bank.add(concat([stretch, "N"]).repeat(carrier_count))
  while bank.count() < carrier_count - 1 { _ = bank.add(stretch) }
  if not bank.added_stretches().is_empty() { fail Mismatch { id: bank.count() - 1 } }

  start = Clock.monotonic()
  bank = Bank.from_bytes(bank.to_bytes())
  id = bank.add(stretch)
  time = Clock.monotonic() - start
  if bank.added_stretches() != [stretch] { fail Mismatch { id } }
  Console.print("{"many carriers".pad_end(26)}{"{time.ms()}".pad_start(6)} ms")
}

// Corrects each carrier of a stretch that's always one short. The pool's copy of it comes from
// one of the first two, so the others mustn't make it count them all again.
fn correct_carriers(stretch: [u8]) {
  var bank = Bank.new("", Growth { min_sequences: corrected_count + 1 })
  for _ in 0..corrected_count { _ = bank.add(stretch) }
  start = Clock.monotonic()
  for id in 0..corrected_count { bank.correct(id, other_strand(stretch)) }
  time = Clock.monotonic() - start
  if not bank.added_stretches().is_empty() { fail Mismatch { id: corrected_count - 1 } }
  id = bank.add(stretch)
  if bank.added_stretches() != [other_strand(stretch)[..]] { fail Mismatch { id } }
  Console.print("{"corrected carriers".pad_end(26)}{"{time.ms()}".pad_start(6)} ms")
  if time > time_limit { fail TooSlow { time } }
}

// Adds the stretch, and then twice as many carriers as are needed. The first add after a load
// counts them all again.
fn count_carriers(name: Str, stretch: [u8], next_carrier: fn() -> List<u8>) {
  var bank = Bank.new("", Growth { min_sequences: carrier_count })
  sequences = List.filled_by(2 * carrier_count, _ => next_carrier())
  start = Clock.monotonic()
  _ = bank.add(stretch)
  for sequence in sequences { _ = bank.add(sequence) }
  bank = Bank.from_bytes(bank.to_bytes())
  id = bank.add(stretch)
  time = Clock.monotonic() - start
  if bank.added_stretches().is_empty() { fail Mismatch { id } }
  Console.print("{name.pad_end(26)}{"{time.ms()}".pad_start(6)} ms")
  if time > time_limit { fail TooSlow { time } }
}
