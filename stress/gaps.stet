// Times the search for a gene in sequences that have a long gap of N somewhere else.
import genobank { Bank }
import random
import ../bench/harness { Mismatch, Stopwatch, random_bases }
import ../coder/letters { complement, other_strand }
import ../synthetic { Population }

const call_count = 2000
const gene_size = 2000
const time_limit = 1s

fn main() {
  var rng = random.new(1)
  genome = random_bases(edit rng, 5_000_000)
  bases = genome[..2_000_000]
  ask("partly read", genome, bases + gap(2_999_000), 1_000_000, 1_000_000)
  ask("a longer first gap", gap(3_000_000) + bases, gap(3_000_005) + bases, 4_000_000, 4_000_005)
  ask_partly_read_members()
  ask_unread_parts(genome)
  ask_resized_gaps(bases)
}

// A gap stands for some bases at either end, or in the middle. It may be in lowercase, and follow a
// substitution or a deletion.
fn ask_unread_parts(genome: [u8]) {
  for (start, end) in [(0, 2_000_000), (1_000_000, 3_000_000), (3_000_000, 5_000_000)] {
    for kind in ["unread", "lowercase", "after a substitution", "after a deletion"] {
      var before = copy genome[..start], unread = gap(end - start - 1000)
      if kind == "lowercase" { unread.fill('n') }
      if kind == "after a substitution" and start > 0 {
        before[start - 2] = complement(before[start - 2])
      }

      if kind == "after a deletion" and start > 0 { before.remove(start - 15) }
      sequence = concat([before, unread, genome[end..]])
      gene = if start == 0 { 4_000_000 } else { 500_000 }
      position = if start == 0 { gene - 1000 } else { gene }
      ask("{start}..{end} {kind}", genome, sequence, gene, position)
    }
  }
}

// A gap of the reference, at either end or in the middle, has another size in the sequence.
fn ask_resized_gaps(bases: [u8]) {
  for at in [0, 1_000_000, 2_000_000] {
    reference = concat([bases[..at], gap(3_000_000), bases[at..]])
    for gain in [-100_000, -50, -5, 0, 5, 50, 100_000] {
      sequence = concat([bases[..at], gap(3_000_000 + gain), bases[at..]])
      (gene, position) = if at > 0 { (500_000, 500_000) } else { (4_000_000, 4_000_000 + gain) }
      ask("a gap at {at} that gains {gain}", reference, sequence, gene, position)
    }
  }
}

fn gap(size: Size) -> List<u8> { List.filled(size, u8('N')) }

// The sequence has the gene from `start` unchanged, at `position`. It's asked on both strands.
fn ask(name: Str, reference: [u8], sequence: [u8], start: Int, position: Int) {
  var bank = Bank.new(reference)
  for (letters, expected) in [
    (copy sequence, position),
    (other_strand(sequence), sequence.size - position - gene_size),
  ] {
    id = bank.add(letters)
    [place] = bank.places(id, start, start + gene_size) else fail Mismatch { id }
    if place.start != expected
        or place.letters != reference[start..][..gene_size]
        or not place.differences.is_empty() {
      fail Mismatch { id }
    }

    time_calls(name, bank, start, _ => id)
  }
}

// Each member has N from 2,000,000 on.
fn ask_partly_read_members() {
  population = Population.new(5_000_000)
  var bank = Bank.new(population.reference)
  for member in 0..call_count {
    var sequence = population.sequence(member)
    sequence[2_000_000..].fill('N')
    _ = bank.add(sequence)
  }

  time_calls("partly read members", bank, 1_000_000, call => call)
}

fn time_calls(name: Str, bank: Bank, start: Int, id_of: fn(Int) -> Int) {
  var watch = Stopwatch()
  watch.time(() => {
    for call in 0..call_count { _ = bank.places(id_of(call), start, start + gene_size) }
  })

  watch.check(name, time_limit)
}
