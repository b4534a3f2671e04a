// A coded sequence, with the checkpoints that let any region be decoded by itself.
import cpu/simd512
import ./letters
import ./packed_text { PackedText }
import ./phrases { Case, Change, Phrase }

// A region costs a binary search, and then half this many phrases on average before it starts. A
// checkpoint takes as much memory as 15 substitutions do.
const phrases_per_checkpoint = 64

// A region of at least this size is decoded in several parts, side by side.
const min_parallel_size = 1 << 20
const parallel_parts = 8

// How many substitutions are held back while their letters are copied.
const max_substitutions = 16

// The positions from `start` up to, but not including, `end`.
pub data Span { start: Size, end: Size }

// All that a decoder knows between two phrases. `offset` is in the coded bytes, `position` in the
// sequence and `cursor` in the reference.
data Place { offset: Int = 0, position: Int = 0, cursor: Int = 0, case: Case = :as_reference }

pub type Record {
  pub readonly coded: List<u8>,
  pub readonly size: Size,

  // How much of the reference there was when the sequence was coded. It can't read past that.
  pub readonly reference_size: Size,
  checkpoints: List<Place>,
}

// Returns none unless the bytes are whole phrases whose cursor stays inside the reference.
pub fn Record.of(take coded: List<u8>, reference_size: Size) -> Record? {
  claim if result is some(record) { record.reference_size == reference_size }

  var place = Place {}, checkpoints = [Place {}].list(), count = 0
  while place.offset < coded.size {
    Phrase { copy_size, change } = try phrases.read_phrase(coded, edit place.offset)
    room = reference_size - place.cursor - copy_size
    if room < 0 or not (room - reference_size <= change.shift() <= room) { return none }
    if Size.of(place.position + copy_size + change.size()) is none { return none }
    place.pass_copy(copy_size)
    place.pass_change(change)
    count += 1
    if count % phrases_per_checkpoint == 0 { checkpoints.push(place) }
  }

  checkpoints.shrink_to_fit()
  Record { coded, size: place.position, reference_size, checkpoints }
}

// Fills `out` with the sequence's letters from `start` on.
pub fn Record.decode(self, reference: PackedText, start: Size, edit out: [u8]) {
  require reference.size >= @reference_size, start + out.size <= @size

  if out.size < min_parallel_size { return @decode_part(reference, start, edit out) }
  out.parallel_chunks(out.size.ceil_div(parallel_parts), (at, edit part) => {
    @decode_part(reference, start + at, edit part)
  })
}

// A substitution doesn't move the cursor out of step with the sequence. So the letters up to the
// next change of another kind are copied all at once, and the substitutions are made afterward.
simd fn Record.decode_part(self, reference: PackedText, start: Size, edit out: [u8]) {
  simd512.enable()
  coded = @coded[..]
  place = @checkpoints[@checkpoints.partition_point(each => each.position <= start) - 1]

  // These count from the start of `out`, which is in step with `origin` in the reference.
  var at = place.position - start, done = 0, origin = place.cursor - at
  var offset = place.offset, case = place.case
  var positions = [0; max_substitutions], bases = [u8(0); max_substitutions]
  while done < out.size {
    var count = 0
    while count < max_substitutions and at < out.size and phrases.is_substitution(coded[offset]) {
      (copy_size, base) = phrases.read_substitution(coded, edit offset) else unreadable()
      at += copy_size
      (positions[count], bases[count]) = (at, base)
      count += Int((0 <= at) & (at < out.size))
      at += 1
    }

    var change = Change.move(0)
    if count < max_substitutions and at < out.size {
      phrase = phrases.read_phrase(coded, edit offset) else unreadable()
      at += phrase.copy_size
      change = phrase.change
    }

    copy_end = min(at, out.size)
    if copy_end > done {
      reference.read(origin + done, case, edit out[done..copy_end])
      done = copy_end
    }

    for number in 0..count {
      edit letter = out[positions[number]]
      letter = bases[number] | (letter & letters.case_bit)
    }

    match change {
      :insert(literal) | :replace(literal) => {
        end = min(at + literal.size, out.size)
        if end > done {
          literal.spell(done - at, edit out[done..end])
          done = end
        }
      }
      :set_case(next) => case = next
      :move(_) | :substitute(_) => {}
    }

    at += change.size()
    origin += change.shift() - change.size()
  }
}

fn unreadable() -> never { panic("Record.of has read every phrase") }

// Returns each unbroken part of the sequence that's spelled out and has at least `min_size`
// letters. A run of one unknown letter counts as a break, so the result is at most four times the
// coded size.
pub fn Record.uncopied(self, min_size: Size) -> List<List<u8>> {
  require min_size > 0

  var parts = List<List<u8>>(), part = List<u8>(), place = Place {}
  while place.offset < @coded.size {
    Phrase { copy_size, change } = @next_phrase(edit place)
    if copy_size > 0 { end_part(edit part, min_size, edit parts) }
    match change {
      :insert(literal) | :replace(literal) if literal.form != :run => {
        start = part.size
        part.grow_by(literal.size, 0)
        literal.spell(0, edit part[start..])
      }
      else => end_part(edit part, min_size, edit parts)
    }
  }

  end_part(edit part, min_size, edit parts)
  parts
}

inline fn end_part(edit part: List<u8>, min_size: Size, edit parts: List<List<u8>>) {
  if part.size >= min_size { parts.push(part.take()) } else { part.clear() }
}

inline fn Record.next_phrase(self, edit place: Place) -> Phrase {
  phrases.read_phrase(@coded, edit place.offset) else unreadable()
}

inline fn Place.pass_copy(edit self, size: Size) {
  @position += size
  @cursor += size
}

inline fn Place.pass_change(edit self, change: Change) {
  @position += change.size()
  @cursor += change.shift()
  if change is :set_case(case) { @case = case }
}
