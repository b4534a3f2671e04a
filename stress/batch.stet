// Times correcting every sample of a bank, each of which has letters of its own, against adding
// them.
//
//     batch whole|changed|shared
//
// Each group of cases has a script of its own, so that none takes over a minute.
import genobank { Bank }
import random
import ../bench/harness { Mismatch, Stopwatch, print_time, random_bases }

const reference_size = 1_000_000
const middle = 500_000
const own_size = 50_000
const sample_count = 2000
const piece_count = 500

// Correcting all the samples may take this many times as long as adding them.
const max_ratio = 10

// The samples' own letters are left or replaced whole, or one of them is changed, in letters that
// no other sample has or in ones that some do.
type Group = whole | changed | shared

fn main() -> u8 {
  [name] = Env.args() else return usage()
  group = Group.all.first_where(each => each.name == name) else return usage()
  var rng = random.new(1)
  var reference = random_bases(edit rng, reference_size)
  reference[middle - 1..middle + 1].fill('A')
  owns = List.filled_by(400, _ => concat(["C", random_bases(edit rng, own_size - 2), "C"]))
  stock = random_bases(edit rng, 2 * sample_count * own_size)
  match group {
    :whole => {
      time_corrections(
        "400 samples",
        reference,
        owns.size,
        id => inserted(reference, owns[id]),
        id => with_unknown(inserted(reference, owns[id])),
      )

      correct_all(reference, stock, :one_piece, :elsewhere)
      correct_all(reference, stock, :one_piece, :all_letters)
    }
    :changed => {
      correct_all(reference, stock, :one_piece, :one_letter)
      correct_all(reference, stock, :many_pieces, :one_letter)
    }
    :shared => {
      correct_all(reference, stock, :twins, :one_letter)
      correct_all(reference, stock, :neighbors, :one_letter)
    }
  }

  0
}

fn usage() -> u8 {
  Log.line("usage: batch whole|changed|shared")
  2
}

// A sample's own letters are in one piece or in many. A twin has them too, or each of the samples
// on either side has a third of them.
type Layout = one_piece | many_pieces | twins | neighbors

// A correction leaves the sample's own letters alone, changes one, or replaces them all.
type Correction = elsewhere | one_letter | all_letters

fn correct_all(reference: [u8], stock: [u8], layout: Layout, correction: Correction) {
  time_corrections(
    "{layout.name}, {correction.name}",
    reference,
    sample_count,
    id => sample(reference, layout, own_letters(stock, layout, id)),
    id => {
      number = if correction == :all_letters { sample_count + id } else { id }
      var own = copy own_letters(stock, layout, number)
      if correction == :one_letter { own[own_size / 2] = 'N' }
      with_unknown(sample(reference, layout, own))
    },
  )
}

fn own_letters(stock: [u8], layout: Layout, number: Int) -> [u8] {
  start = match layout {
    :one_piece | :many_pieces => number * own_size
    :twins => number / 2 * own_size
    :neighbors => number * (own_size / 3 * 2)
  }

  stock[start..][..own_size]
}

fn sample(reference: [u8], layout: Layout, own: [u8]) -> List<u8> {
  if layout != :many_pieces { return inserted(reference, own) }
  var sequence = List<u8>()
  for number, part in reference.chunks(reference_size / piece_count).list() {
    sequence.extend(part)
    sequence.extend(own[number * (own_size / piece_count)..][..own_size / piece_count])
  }

  sequence
}

fn inserted(reference: [u8], letters: [u8]) -> List<u8> {
  concat([reference[..middle], letters, reference[middle..]])
}

fn with_unknown(take sequence: List<u8>) -> List<u8> {
  sequence[1000] = 'N'
  sequence
}

// Adds each sample's first version, and then corrects each to its second. No stretch has enough
// carriers to be added.
fn time_corrections(
  name: Str,
  reference: [u8],
  count: Size,
  first: fn(Int) -> List<u8>,
  second: fn(Int) -> List<u8>,
) {
  var bank = Bank.new(reference)
  for id in 0..count { _ = bank.add(first(id)) }

  // The adds are timed in a second bank between the corrections, so both share the machine's load.
  var second_bank = Bank.new(reference), adding = Stopwatch(), correcting = Stopwatch()
  for id in 0..count {
    added = first(id)
    _ = adding.time(() => second_bank.add(added))
    sequence = second(id)
    correcting.time(() => bank.correct(id, sequence))
  }

  print_time("{name}, added", adding.total)
  correcting.check("  and corrected", adding.total * max_ratio)
  for id in 0..count {
    if bank.sequence(id) != second(id) or not bank.added_stretches().is_empty() {
      fail Mismatch { id }
    }
  }
}
