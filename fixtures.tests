// The reference, the sequences and the banks that the tests of the public calls share.
import codec
import ./genobank { Bank, Growth }
import ./coder/samples

pub const genome = make_genome()

// Among random bases, a letter at the edge of a change may match its neighbor by chance, and the
// change could then be at several positions. So the letters where the tests cut the genome are set.
fn make_genome() -> List<u8> {
  var letters = samples.bases(7, 50_000)

  // A change has sharp edges if it's from one of these cuts to one that's between other letters.
  for cut in [800, 900, 1300, 1500, 3000, 10_000, 10_500] { letters[cut - 1..cut + 1].fill('A') }
  for cut in [1200, 1523, 1540, 1700, 2100, 2200, 11_500, 14_900, 20_000, 30_000, 30_300] {
    letters[cut - 1..cut + 1].fill('C')
  }

  letters[21_999..22_001].fill('G')

  // These are the first and last letters of two parts in a row, which are copied elsewhere.
  for at in [40_000, 40_999, 41_000, 41_999] { letters[at] = 'C' }

  // A second copy from 1,500 on has sharp edges whether it has 100 letters or 101.
  letters[1599..1602].copy_from("GCT")

  // These are meant to be unsure. Any of the four A could be the one that's deleted, and a second
  // copy of 801..1102 could as well start two letters sooner.
  letters[1099..1105].copy_from("GAAAAC")
  letters[798..802].copy_from("TAAA")
  letters
}

// Bases that the genome lacks. They start and end with the `edge`, so no copy runs on into them at
// a cut between other letters.
pub fn new_bases(seed: Int, size: Size, edge: Str = "C") -> List<u8> {
  concat([edge, samples.bases(seed, size - 2), edge])
}

// The genome, with the letters in place of its own from `start` up to `end`.
pub fn replaced(start: Size, end: Size, letters: [u8]) -> List<u8> {
  concat([genome[..start], letters, genome[end..]])
}

// A stretch that the genome lacks, and a sequence that has it.
pub const novel = new_bases(8, 5000)
pub const carrier = replaced(1500, 1500, novel)

// Two parts of a new stretch, and a sequence that has one letter between them.
pub const first_part = new_bases(3, 150)
pub const second_part = new_bases(4, 150)

pub fn with_parts_around(letter: Str) -> List<u8> {
  replaced(1500, 1500, concat([first_part, letter, second_part]))
}

pub fn bank_of(sequences: [List<u8>], growth: Growth? = Growth {}) -> Bank {
  var bank = Bank.new(genome, growth)
  for sequence in sequences { _ = bank.add(sequence) }
  bank
}

pub fn reloaded(bank: Bank) -> Bank { Bank.from_bytes(bank.to_bytes()) }

// The stretch that `small_bank` has gained.
pub const small_stretch = "AAGAGGAGAGGGCGTTAGGCCACAGGGAACGCCTCACAGCATGCGTGGCATAGACAACGGACTG".bytes

pub fn small_bank() -> Bank {
  bases = "GGGCGAACTGTTTGGTACAACCGCCACTTTATCCGAATCCAACGCCGGTCAGTTTAGAGT".bytes
  var bank = Bank.new(concat([bases, "NNNNNNNNacgtacgt"]), Growth { min_sequences: 1 })
  _ = bank.add(concat([bases[..20], "T", bases[21..40].lower_ascii(), "R", small_stretch]))
  _ = bank.add(samples.flipped(small_stretch))
  bank
}

// These bytes are `small_bank` as the first version saved it. Later versions have to read them.
pub fn first_version_bank() -> Bank {
  hex = "47454e4f42414e4b83df300541709e62581905f0017f43aebe0475918a3558d0f5c62ab305224e0521b4"
    + "b45305800230cffcad7c113f74197178fb2113f4e482aa0e45e6011840a2027d3ea96a581ba20107029d"
    + "01075205800230cffcad7c113f74197178fb2113f4e418984604b0038404001918016df00ceb"
  Bank.from_bytes(codec.from_hex(hex) else panic("not hex"))
}
