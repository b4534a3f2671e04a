// Makes up a reference and any number of sequences that descend from it, for demos and benchmarks.
//
// The reference has lowercase repeats and gaps of N, as a real assembly does. The population shares
// a catalog of variants, each with its own frequency, and a sequence differs from the reference at
// about one place in 1,000. Each also has changes of its own, and some are on the other strand.

pub module

import random { Rng }
import ./coder/letters

// Most variants are a single letter. One in 2,000 inserts a long stretch that the reference lacks.
const letters_per_variant = 250
const letters_per_private_substitution = 20_000

// A blemish is a gap of N, a lowercase stretch or an ambiguous letter.
const letters_per_blemish = 200_000
const other_strand_chance = 0.1

// It replaces the reference's letters from `start` up to `end`.
type Variant { start: Size, end: Size, replacement: List<u8>, frequency: F64 }

pub type Population { pub readonly reference: List<u8>, variants: List<Variant>, seed: Int }

// The same size and seed always give the same population.
pub fn Population.new(reference_size: Size, seed: Int = 0) -> Population {
  var rng = random.stream(seed, 0)
  reference = make_reference(edit rng, reference_size)
  variants = make_variants(edit rng, reference)
  Population { reference, variants, seed }
}

// Makes one member's sequence. Each number always gives the same one, so they needn't be kept.
pub fn Population.sequence(self, member: Size) -> List<u8> {
  var rng = random.stream(@seed, member + 1), sequence = List<u8>(), done = 0
  sequence.reserve(@reference.size + @reference.size / 16)
  for variant in @variants {
    if not rng.chance(variant.frequency) { continue }
    sequence.extend(@reference[done..variant.start])
    sequence.extend(variant.replacement)
    done = variant.end
  }

  sequence.extend(@reference[done..])
  substitute_some(edit rng, edit sequence, letters_per_private_substitution)
  for _ in 0..sequence.size / letters_per_blemish { add_blemish(edit rng, edit sequence) }
  if rng.chance(other_strand_chance) { letters.other_strand(sequence) } else { sequence }
}

fn random_bases(edit rng: Rng, size: Size) -> List<u8> {
  rng.bytes(size).map(byte => letters.bases[byte & 3])
}

fn make_reference(edit rng: Rng, size: Size) -> List<u8> {
  repeat_family = random_bases(edit rng, 300).lower_ascii()
  var reference = List<u8>()
  while reference.size < size {
    reference.append(random_bases(edit rng, rng.between(200, 4000)))
    match rng.below(200) {
      0 => reference.grow_by(rng.between(100, 5000), 'N')
      1..=40 => {
        unit = random_bases(edit rng, rng.between(1, 6)).lower_ascii()
        reference.append(unit.repeat(rng.between(5, 30)))
      }
      else => {
        var repeat = copy repeat_family
        substitute_some(edit rng, edit repeat, 10)
        reference.append(if rng.chance(0.5) { letters.other_strand(repeat) } else { repeat })
      }
    }
  }

  reference.truncate(size)
  reference
}

// Returns variants in order, none of which overlap.
fn make_variants(edit rng: Rng, reference: [u8]) -> List<Variant> {
  var variants = List<Variant>(), end = 0
  loop {
    start = end + rng.below(2 * letters_per_variant)
    if start >= reference.size { return variants }
    ahead = reference[start..]
    large = ahead.first_items(rng.between(300, 5000))
    (removed, replacement) = match rng.below(2000) {
      0 => (0, random_bases(edit rng, rng.between(300, 5000)))
      1 => (large.size, List<u8>())
      2 => (large.size, letters.other_strand(large))
      3..=99 => (0, random_bases(edit rng, rng.between(1, 8)))
      100..=199 => (min(rng.between(1, 8), ahead.size), List<u8>())
      else => (1, [substituted(edit rng, ahead[0])].list())
    }

    // Most variants are rare, and the mean frequency is a quarter.
    end = start + removed
    variants.push(Variant { start, end, replacement, frequency: rng.float().powi(3) })
  }
}

// Returns another base in the same case, or an unknown letter as it is.
fn substituted(edit rng: Rng, letter: u8) -> u8 {
  if not letters.is_base(letter) { return letter }
  letters.bases[(letters.code(letter) + rng.between(1, 3)) % 4] | (letter & letters.case_bit)
}

fn substitute_some(edit rng: Rng, edit text: [u8], letters_per_substitution: Size) {
  for _ in 0..text.size / letters_per_substitution {
    at = rng.below(text.size)
    text[at] = substituted(edit rng, text[at])
  }
}

fn add_blemish(edit rng: Rng, edit sequence: [u8]) {
  start = rng.below(sequence.size)
  edit stretch = sequence[start..min(start + rng.between(10, 2000), sequence.size)]
  match rng.below(3) {
    0 => stretch.fill('N')
    1 => for edit letter in stretch { letter = letter.lower_ascii() }
    else => stretch[0] = "RYKMSW".bytes[rng.below(6)]
  }
}
