import leb128
import random { Rng }
import ../genobank { Bank }
import ../finder/plain_places { are_sound }
import ./plain_phrases { plainly_decoded, random_phrases }
import ./samples

// These archives have the right checksum, so only the checks of their contents can refuse them.
fn loaded(pieces: List<List<u8>>, sequences: List<Sequence>) -> Contents {
  load(sealed(Archive { growth: none, pieces: pieces.map(piece => piece[..]), sequences }), 1000)
}

test "a sequence can't reach past the reference" {
  // This copies 8 letters, which is both strands.
  coded: List<u8> = [8 * 8 + 4, 0]
  pieces = [packed("ACGG")].list()
  expect loaded(pieces, [Sequence { reference_size: 8, coded }]).shelf.entries[0].outline.size == 8
  expect loaded(pieces, [Sequence { reference_size: 9, coded }]) fails :damaged
  expect loaded(pieces, [Sequence { reference_size: 7, coded }]) fails :damaged
}

test "the reference has to be there, and can't copy" {
  expect loaded([], []) fails :damaged
  expect loaded([[1 * 8 + 4, 0]], []) fails :damaged
}

test "the limit is on all the reference's pieces together" {
  half = packed("N".repeat(500))
  expect loaded([half, half], []).reference.pieces.size == 2
  expect loaded([half, half, packed("A")], []) fails :reference_too_large(1000)
}

test "whatever is loaded can be decoded" (pieces: List<List<u8>>, records: List<(Size, List<u8>)>) {
  sequences = records.map(each => Sequence { reference_size: each.0, coded: each.1 })
  contents = loaded([packed("ACGTNacgt")].list() + pieces, sequences) catch _ { return }
  for id in 0..contents.shelf.entries.size {
    record = contents.shelf.record(id)
    var out = List.filled(min(record.outline.size, 100), u8(0))
    record.decode(contents.reference.text, 0, edit out)
  }
}

// A bank that no calls of `add` would make, though nothing is wrong with it. `text` has both
// strands of each piece.
data Forgery { growth: Growth, pieces: List<List<u8>>, coded: List<List<u8>>, text: List<u8> }

fn Forgery.new(edit rng: Rng) -> Forgery {
  growth = Growth {
    min_sequences: [1, 2, 3, Size.largest()][rng.below(4)],
    min_size: [32, 32, 33, 64, Size.largest()][rng.below(5)],
  }

  pieces = List.filled_by(3, number => samples.awkward_text(edit rng, number * rng.between(1, 200)))
  text = pieces.flat_map(piece => piece + samples.flipped(piece))
  var coded = List.filled_by(2, _ => random_phrases(edit rng, text.size))
  coded.push(coded[0])
  Forgery { growth, pieces: pieces.map(piece => packed(piece)), coded, text }
}

fn Forgery.load(self) -> Bank {
  saved = sealed(Archive {
    growth: @growth,
    pieces: @pieces.map(piece => piece[..]),
    sequences: @coded.map(coded => Sequence { reference_size: @text.size, coded }),
  })

  Bank.from_bytes(saved, max_reference_size: 10_000)
}

// A forged sequence can be far too long to extract whole.
fn some_region(edit rng: Rng, bank: Bank, id: Int) -> (Int, Int) {
  size = bank.size_of(id)
  start = [0, rng.between(0, size), max(size - 500, 0)][rng.below(3)]
  (start, min(start + 500, size))
}

// Adds a part of each sequence again, so that the pool meets the stretches that were forged.
fn expect_to_work(edit rng: Rng, edit bank: Bank) {
  for id in 0..bank.count() {
    (start, end) = some_region(edit rng, bank, id)
    region = bank.region(id, start, end)
    sequence = samples.mutated(edit rng, region, rng.below(3))
    added = bank.add(sequence)
    expect bank.sequence(added) == sequence and bank.region(id, start, end) == region
  }

  expect Bank.from_bytes(bank.to_bytes()).to_bytes() == bank.to_bytes()
}

test "a forged bank of any phrases reads as they say, and can be added to" (seed: u32) {
  var rng = random.new(seed)
  forgery = Forgery.new(edit rng)
  var bank = forgery.load()
  expect_to_work(edit rng, edit bank)
  for id, coded in forgery.coded {
    expect bank.sequence(id) == plainly_decoded(coded, forgery.text)
  }
}

// Corrects one sequence to a part of itself, while the others are still as they were forged.
fn expect_to_be_corrected(edit rng: Rng, take bank: Bank) {
  regions = List.filled_by(bank.count(), id => some_region(edit rng, bank, id))
  expected = List.filled_by(bank.count(), id => bank.region(id, regions[id].0, regions[id].1))
  corrected = rng.below(bank.count())
  bank.correct(corrected, expected[corrected])
  expect bank.sequence(corrected) == expected[corrected]
  for id, (start, end) in regions {
    expect id == corrected or bank.region(id, start, end) == expected[id]
  }

  expect Bank.from_bytes(bank.to_bytes()).to_bytes() == bank.to_bytes()
}

// A phrase that spells out `size` unknown letters.
fn run_of(size: Size) -> List<u8> {
  var phrase: List<u8> = [5]
  leb128.put(edit phrase, u64(4 * size + 2))
  phrase + ['N']
}

// Changes a byte, or adds a phrase that no writer would.
fn tamper(edit rng: Rng, edit coded: List<u8>) {
  phrase: List<u8> = match rng.below(6) {
    0 => run_of((1 << [31, 32, 48, 55, 56][rng.below(5)]) - rng.below(2) * 100_000)
    1 => run_of(0)
    2 => [5, u8(rng.below(2))]           // It has no bases.
    3 => [0x84, 0x80, 0x80, 0, 0x80, 0]  // It moves by 0, in padded varints.
    4 => rng.bytes(rng.below(4))
    else => {
      if not coded.is_empty() { coded[rng.below(coded.size)] ^= u8(1) << rng.below(8) }
      return
    }
  }

  extra = phrase.repeat([1, 1, 70][rng.below(3)])
  coded = if rng.chance(0.5) { extra + coded } else { coded + extra }
}

test "a forged bank with odd phrases is refused, or else can be read and changed" (seed: u32) {
  var rng = random.new(seed), forgery = Forgery.new(edit rng)
  for _ in 0..rng.between(1, 3) {
    edit list = if rng.chance(0.2) { forgery.pieces } else { forgery.coded }
    number = rng.below(list.size)
    tamper(edit rng, edit list[number])
  }

  var bank = forgery.load() catch _ { return }
  expect_to_work(edit rng, edit bank)
  expect_to_be_corrected(edit rng, forgery.load())
}

test "a stretch at the end of the longest possible sequence is read, and counted" {
  stretch = samples.bases(1, 100)
  gap_size = Size.largest() - stretch.size
  coded = run_of(gap_size) + packed(stretch)
  var bank =
    Forgery { growth: Growth { min_sequences: 2 }, pieces: [[]], coded: [coded], text: [] }.load()
  expect bank.region(0, gap_size - 2, Size.largest()) == concat(["NN", stretch])
  _ = bank.add(stretch)
  expect bank.added_stretches() == [stretch[..]]
}

test "a forged sequence of any phrases and any size has sound places" (seed: u32) {
  var rng = random.new(seed)
  pieces = List.filled_by(2, _ => samples.awkward_text(edit rng, rng.between(1, 1000)))
  text = pieces.flat_map(piece => piece + samples.flipped(piece))
  var coded = random_phrases(edit rng, text.size)
  for _ in 0..rng.below(3) { tamper(edit rng, edit coded) }
  forgery = Forgery {
    growth: Growth {},
    pieces: pieces.map(piece => packed(piece)),
    coded: [coded],
    text,
  }

  bank = forgery.load() catch _ { return }
  expect are_sound(bank.places(0, 0, pieces[0].size), bank, 0, 0, pieces[0].size)
}
