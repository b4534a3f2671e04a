// Stores nearly identical DNA sequences as copies from one shared reference.
//
//     var bank = Bank.new(reference)
//     id = bank.add(sequence)
//     letters = bank.region(id, 12_000, 13_500)  // by the sequence's own positions
//     gene = bank.places(id, 12_000, 13_500)     // by the reference's
//     bank.correct(id, better_sequence)
//
// A sequence is any bytes, and comes back exactly. A, C, G and T compress best, in either case.

pub module

import system
import ./coder/archive
import ./coder/census
import ./coder/parser
import ./coder/pool { Pool }
import ./coder/record { Record, blank_letters }
import ./coder/reference { Reference }
import ./coder/shelf { Entry, Shelf, Version }
import ./coder/sightings
import ./finder/differences
import ./finder/gaps { Gaps }
import ./finder/meaning
import ./finder/places
import ./finder/reading { Reading }
import ./finder/strands

// When the reference grows. A stretch of bases that it lacks is added once `min_sequences`
// different sequences have had all of it, if it has at least `min_size` letters. The defaults are 3
// and 64, and the least allowed are 1 and 32.
pub type Growth = sightings.Growth
pub type SequenceCount = sightings.SequenceCount
pub type StretchSize = sightings.StretchSize

// There's no pool if the reference is fixed.
pub type Bank { reference: Reference, gaps: Gaps, shelf: Shelf = Shelf.new(), pool: Pool? }
  claim every entry in @shelf.entries { entry.outline.reference_size <= @reference.text.size }
  claim @reference.pieces.size > 0
  // The pool numbers the sequences by their ids. After a load, it has yet to see them.
  claim if @pool is some(pool) {
    pool.sequences.is_prefix_of(@shelf.sequences(@reference.text.letters))
  }

// Where a sequence has a region of the reference, whether that's on the `same` strand or the
// `other`, and how it differs there.
pub type Place = places.Place
pub type Strand = strands.Strand
pub type Difference = differences.Difference

// `from_bytes` fails with `not_a_bank`, `damaged` or `reference_too_large(limit)`.
pub type LoadError = archive.LoadError

pub type LookupError =
  | no_sequence(Int)
  | outside_sequence(Int, Int, Size)
  | outside_reference(Int, Int, Size)

LookupError is Shown {
  fn text(self) -> Text {
    match self {
      :no_sequence(id) => "the bank has no sequence {id}"
      :outside_sequence(start, end, size) => "{start}..{end} isn't a region of {size} letters"
      :outside_reference(start, end, size) =>
        "{start}..{end} isn't a region of the original reference's {size} letters"
    }
  }
}

// Makes an empty bank, whose reference never grows if `growth` is none. The reference isn't indexed
// until the first sequence is added.
pub fn Bank.new(original: [u8], growth: Growth? = Growth {}) -> Bank {
  claim result.sequences() == [] and result.pieces() == [original] and result.growth() == growth

  var reference = Reference.new()
  reference.append(original)
  gaps = Gaps.of(original, reference.text)
  Bank { reference, gaps, pool: growth.map(rule => Pool.new(rule)) }
}

// Stores a sequence and returns its id. Ids count up from 0. Any stretch that has now recurred
// often enough is then added to the reference, for later sequences to copy.
pub fn Bank.add(edit self, sequence: [u8]) -> Size {
  claim result == old @count() and @count() == result + 1
  claim @sequences() == (old self).sequences() + [sequence]
  claim @sequence(result) == sequence
  claim @extends(old self) and @growth() == (old self).growth()

  // The reference gains only stretches that enough sequences have had, and none if it's fixed.
  claim every number in (old self).pieces().size..@pieces().size {
    @growth() is some(growth) and growth.allows(@pieces()[number], @sequences())
  }

  id = @count()
  recurred = @store(id, sequence)
  @grow(recurred)
  id
}

// Puts other letters in place of a sequence's, under the same id. They're coded against the
// reference as it is now, and count toward its growth in place of the old ones.
pub fn Bank.correct(edit self, id: Int, sequence: [u8]) fails LookupError {
  claim succeeds == (0 <= id < old @count())
  claim if fails { identical(self, old self) }
  claim if succeeds {
    @sequences() == (old self).sequences().with_item_at(id, sequence)
  }

  claim @count() == old @count() and @growth() == (old self).growth()
  claim @shelf.keeps_others(old @shelf, id)

  // The reference loses nothing, and the old letters don't count toward what it gains.
  claim @pieces().starts_with((old self).pieces())
  claim every number in (old self).pieces().size..@pieces().size {
    @growth() is some(growth) and growth.allows(@pieces()[number], @sequences())
  }

  @check_id(id)
  recurred = @store(id, sequence)
  @grow(recurred)
}

// Codes a sequence, and shelves it under the next id or in place of an earlier one. Returns the
// stretches that have now recurred.
fn Bank.store(edit self, id: Size, sequence: [u8]) -> List<List<u8>> {
  proved require id <= @count()
  claim if id < old @count() {
    @sequences() == (old self).sequences().with_item_at(id, sequence)
      and @shelf.keeps_others(old @shelf, id)
  } else {
    @sequences() == (old self).sequences() + [sequence] and @shelf.extends(old @shelf)
  }

  claim @pieces() == (old self).pieces() and @growth() == (old self).growth()
  claim every stretch in result {
    @growth() is some(growth) and growth.allows(stretch, @sequences())
  }

  @reference.update_index()
  (coded, survey) = parser.encode(sequence, @reference)
  var replaced: Version? = none
  if id < @count() {
    replaced = @shelf.replace(id, coded, survey)
  } else {
    @shelf.push(coded, survey)
  }

  edit pool = @pool else return []
  census.update(edit pool, @shelf, id, replaced, @reference.text)
}

fn Bank.grow(edit self, take stretches: List<List<u8>>) {
  claim @pieces() == (old self).pieces() + stretches
  claim @sequences() == (old self).sequences()
  claim identical(@shelf, old @shelf) and @growth() == (old self).growth()
  claim never panics
  claim terminates

  for stretch in take stretches {
    invariant (old @reference.text.letters).is_prefix_of(@reference.text.letters)

    @reference.append(stretch)
  }

  // No sequence reads past the reference that there was, and that part has the same letters.
  proof shelf.outlasts_growth(@shelf, old @reference.text.letters, @reference.text.letters)
}

// The letters of every sequence, by its id. `add` and `correct` claim that they're the ones that
// were stored, and the calls that extract claim to return them.
pub spec fn Bank.sequences(self) -> [List<u8>] { @shelf.sequences(@reference.text.letters) }

// The original reference, and then each stretch that was added.
pub spec fn Bank.pieces(self) -> [List<u8>] { @reference.pieces }

pub spec fn Bank.growth(self) -> Growth? { @pool?.growth }

// Whether this bank has all that an earlier one had, in the same places.
pub spec fn Bank.extends(self, earlier: Bank) -> Bool {
  @reference.pieces.starts_with(earlier.reference.pieces) and @shelf.extends(earlier.shelf)
}

// The reference that the bank began with.
pub fn Bank.original(self) -> [u8] {
  claim result == @pieces()[0]

  @reference.pieces[0]
}

// The stretches that have been added to the reference, oldest first.
pub fn Bank.added_stretches(self) -> List<[u8]> {
  claim result == @pieces()[1..]

  List.filled_by(@reference.pieces.size - 1, number => @reference.pieces[number + 1][..])
}

// How many sequences the bank has.
pub fn Bank.count(self) -> Size { @shelf.entries.size }

// How many letters a sequence has.
pub fn Bank.size_of(self, id: Int) -> Size fails LookupError {
  claim succeeds == (0 <= id < @count())
  claim if succeeds { result == @sequences()[id].size }
  claim never panics

  @entry(id).outline.size
}

// How many bytes a sequence is coded in.
pub fn Bank.coded_size_of(self, id: Int) -> Size fails LookupError { @entry(id).coded.size() }

pub fn Bank.sequence(self, id: Int) -> List<u8> fails LookupError {
  claim succeeds == (0 <= id < @count())
  claim if succeeds { result == @sequences()[id] }
  claim never panics
  claim terminates

  @region(id, 0, @size_of(id))
}

// Returns a sequence's letters from `start` up to, but not including, `end`, counting from 0. The
// time depends on the region's size, and hardly on the sequence's.
pub fn Bank.region(self, id: Int, start: Int, end: Int) -> List<u8> fails LookupError {
  claim succeeds == (0 <= id < @count() and 0 <= start <= end <= @size_of(id))
  claim if succeeds { result == @sequences()[id][start..end] }
  claim never panics
  claim terminates

  record = @record_with_region(id, start, end)
  var letters = blank_letters(end - start)
  record.decode(@reference.text, start, edit letters)
  letters
}

// The same as `region`, for a caller that reuses one buffer. A failure leaves `out` as it was.
pub fn Bank.append_region(self, id: Int, start: Int, end: Int, edit out: List<u8>)
    fails LookupError {
  claim succeeds == (0 <= id < @count() and 0 <= start <= end <= @size_of(id))
  claim out == if succeeds { old out + @sequences()[id][start..end] } else { old out }
  claim never panics
  claim terminates

  record = @record_with_region(id, start, end)
  kept = out.size
  out.grow_by(end - start, 0)
  record.decode(@reference.text, start, edit out[kept..])
}

// Finds where a sequence has the original reference's letters from `start` up to, but not
// including, `end`. The places are in the sequence's order. README.md gives the limits of what
// letters can show.
pub fn Bank.places(self, id: Int, start: Int, end: Int) -> List<Place> fails LookupError {
  claim succeeds == (0 <= id < @count() and 0 <= start <= end <= @original().size)
  claim if succeeds {
    every place in result {
      meaning.is_true_of(place, @sequences()[id], @original())
        and start <= place.reference_start
        and place.reference_end <= end
    }
  }

  claim if succeeds { result.is_sorted_by(place => place.start) }

  // No place is listed twice.
  claim if succeeds {
    result.all_distinct(place => {
      (place.start, place.end, place.strand, place.reference_start, place.reference_end)
    })
  }

  @check_id(id)
  original = @original()
  if not (0 <= start <= end <= original.size) { fail :outside_reference(start, end, original.size) }
  places.find(Reading.new(@shelf.record(id), @reference.text, original, @gaps), start, end)
}

inline fn Bank.record_with_region(self, id: Int, start: Int, end: Int) -> Record fails LookupError {
  size = @size_of(id)
  if not (0 <= start <= end <= size) { fail :outside_sequence(start, end, size) }
  record = @shelf.record(id)
  record.prefetch(@reference.text, start, end - start)
  record
}

fn Bank.entry(self, id: Int) -> read Entry fails LookupError {
  @check_id(id)
  @shelf.entries[id]
}

inline fn Bank.check_id(self, id: Int) fails LookupError {
  if not (0 <= id < @count()) { fail :no_sequence(id) }
}

// Saves the whole bank, with its reference.
pub fn Bank.to_bytes(self) -> List<u8> {
  claim @is_saved_in(result)

  archive.save(@pool?.growth, @reference, @shelf)
}

pub spec fn Bank.is_saved_in(self, saved: [u8]) -> Bool {
  archive.holds(saved, archive.Contents { growth: @growth(), reference: @reference, shelf: @shelf })
}

pub spec fn Bank.is_same_as(self, other: Bank) -> Bool {
  @sequences() == other.sequences() and @pieces() == other.pieces() and @growth() == other.growth()
}

// Loads a bank, which remembers the stretches that have yet to recur. A few bytes can stand for a
// huge reference, so pass a limit on its letters if they come from someone that you don't trust.
pub fn Bank.from_bytes(saved: [u8], max_reference_size: Size = system.default_decode_limit) -> Bank
    fails LoadError {
  claim every bank: Bank {
    if succeeds and bank.is_saved_in(saved) { result.is_same_as(bank) }
  }

  claim never panics
  claim terminates

  archive.Contents { growth, reference, shelf } = archive.load(saved, max_reference_size)
  gaps = Gaps.of(reference.pieces[0], reference.text)
  Bank { reference, gaps, shelf, pool: growth.map(rule => Pool.new(rule)) }
}
