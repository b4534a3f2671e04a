// Stores nearly identical DNA sequences as copies from one shared reference.
//
//     var bank = Bank.new(reference)
//     id = bank.add(sequence)
//     gene = bank.region(id, 12_000, 13_500)
//
// A sequence is any bytes, and comes back exactly. A, C, G and T compress best, in either case.

pub module

import system
import ./coder/archive
import ./coder/meaning
import ./coder/parser
import ./coder/pool { Pool }
import ./coder/record { Record, blank_letters }
import ./coder/reference { Reference }
import ./coder/shelf { Entry, Shelf }
import ./coder/sightings

// When the reference grows. A stretch of bases that it lacks is added once `min_sequences`
// different sequences have had all of it, if it has at least `min_size` letters. The defaults are 3
// and 64, and the least allowed are 1 and 32.
pub type Growth = sightings.Growth
pub type SequenceCount = sightings.SequenceCount
pub type StretchSize = sightings.StretchSize

// There's no pool if the reference is fixed.
pub type Bank { reference: Reference, shelf: Shelf = Shelf.new(), pool: Pool? }
  claim every entry in @shelf.entries { entry.outline.reference_size <= @reference.text.size }

// `from_bytes` fails with `not_a_bank`, `damaged` or `reference_too_large(limit)`.
pub type LoadError = archive.LoadError

pub type LookupError = no_sequence(Int) | outside_sequence(Int, Int, Size)

LookupError is Shown {
  fn text(self) -> Text {
    match self {
      :no_sequence(id) => "the bank has no sequence {id}"
      :outside_sequence(start, end, size) => "{start}..{end} isn't a region of {size} letters"
    }
  }
}

// Makes an empty bank, whose reference never grows if `growth` is none. The reference isn't indexed
// until the first sequence is added.
pub fn Bank.new(original: [u8], growth: Growth? = Growth {}) -> Bank {
  var reference = Reference.new()
  reference.append(original)
  Bank { reference, pool: growth.map(rule => Pool.new(rule)) }
}

// Stores a sequence and returns its id. Ids count up from 0. Any stretch that has now recurred
// often enough is then added to the reference, for later sequences to copy.
pub fn Bank.add(edit self, sequence: [u8]) -> Size {
  claim result == old @count() and @count() == result + 1
  claim @letters(result) == sequence
  claim @sequence(result) == sequence
  claim @extends(old self)
  claim every id in 0..old @count() { @letters(id) == (old self).letters(id) }

  @reference.update_index()
  (coded, survey) = parser.encode(sequence, @reference)
  spec reference_size = survey.outline.reference_size
  if edit @pool is some(pool) {
    pool.catch_up(@shelf, @reference.text)
    recurred = pool.observe_record(survey.record(coded), @reference.text)
    for stretch in take recurred {
      invariant @reference.text.letters.starts_with(old @reference.text.letters)
      invariant @reference.pieces.starts_with(old @reference.pieces)

      @reference.append(stretch)
    }
  }

  @shelf.push(coded, survey)
  proof meaning.outlasts_growth(
    coded,
    old @reference.text.letters,
    @reference.text.letters,
    reference_size,
    meaning.State {},
  )
  prove every id in 0..old @count() { @letters(id) == (old self).letters(id) } by {
    meaning.outlasts_growth(
      (old @shelf).coded_of(id),
      old @reference.text.letters,
      @reference.text.letters,
      (old @shelf).entries[id].outline.reference_size,
      meaning.State {},
    )
  }

  @count() - 1
}

// A whole sequence, as its coded bytes and the reference give it. `add` claims that these are the
// letters that were stored, and the calls that extract claim to return them.
pub spec fn Bank.letters(self, id: Int) -> [u8] {
  meaning.decoded(@shelf.coded_of(id), @reference.text.letters, meaning.State {})
}

// Whether this bank has all that an earlier one had, in the same places.
pub spec fn Bank.extends(self, earlier: Bank) -> Bool {
  @reference.pieces.starts_with(earlier.reference.pieces) and @shelf.extends(earlier.shelf)
}

// The reference that the bank began with.
pub fn Bank.original(self) -> [u8] { @reference.pieces[0] }

// The stretches that have been added to the reference, oldest first.
pub fn Bank.added_stretches(self) -> List<[u8]> {
  List.filled_by(@reference.pieces.size - 1, number => @reference.pieces[number + 1][..])
}

// How many sequences the bank has.
pub fn Bank.count(self) -> Size { @shelf.entries.size }

// How many letters a sequence has.
pub fn Bank.size_of(self, id: Int) -> Size fails LookupError {
  claim succeeds == (0 <= id < @count())
  claim if succeeds { result == @letters(id).size }

  @entry(id).outline.size
}

// How many bytes a sequence is coded in.
pub fn Bank.coded_size_of(self, id: Int) -> Size fails LookupError { @entry(id).coded.size() }

pub fn Bank.sequence(self, id: Int) -> List<u8> fails LookupError {
  claim succeeds == (0 <= id < @count())
  claim if succeeds { result == @letters(id) }

  @region(id, 0, @size_of(id))
}

// Returns a sequence's letters from `start` up to, but not including, `end`, counting from 0. The
// time depends on the region's size, and hardly on the sequence's.
pub fn Bank.region(self, id: Int, start: Int, end: Int) -> List<u8> fails LookupError {
  claim succeeds == (0 <= id < @count() and 0 <= start <= end <= @size_of(id))
  claim if succeeds { result == @letters(id)[start..end] }

  record = @record_with_region(id, start, end)
  var letters = blank_letters(end - start)
  record.decode(@reference.text, start, edit letters)
  letters
}

// The same as `region`, for a caller that reuses one buffer. A failure leaves `out` as it was.
pub fn Bank.append_region(self, id: Int, start: Int, end: Int, edit out: List<u8>)
    fails LookupError {
  claim succeeds == (0 <= id < @count() and 0 <= start <= end <= @size_of(id))
  claim out == if succeeds { old out + @letters(id)[start..end] } else { old out }

  record = @record_with_region(id, start, end)
  kept = out.size
  out.grow_by(end - start, 0)
  record.decode(@reference.text, start, edit out[kept..])
}

inline fn Bank.record_with_region(self, id: Int, start: Int, end: Int) -> Record fails LookupError {
  size = @size_of(id)
  if not (0 <= start <= end <= size) { fail :outside_sequence(start, end, size) }
  record = @shelf.record(id)
  record.prefetch(@reference.text, start, end - start)
  record
}

fn Bank.entry(self, id: Int) -> read Entry fails LookupError {
  @shelf.entries.get(id) else fail :no_sequence(id)
}

// Saves the whole bank, with its reference.
pub fn Bank.to_bytes(self) -> List<u8> { archive.save(@pool?.growth, @reference, @shelf) }

// Loads a bank, which remembers the stretches that have yet to recur. A few bytes can stand for a
// huge reference, so pass a limit on its letters if they come from someone that you don't trust.
pub fn Bank.from_bytes(saved: [u8], max_reference_size: Size = system.default_decode_limit) -> Bank
    fails LoadError {
  archive.Contents { growth, reference, shelf } = archive.load(saved, max_reference_size)
  Bank { reference, shelf, pool: growth.map(rule => Pool.new(rule)) }
}
