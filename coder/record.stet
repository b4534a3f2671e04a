// A coded sequence, with the checkpoints that let any region be decoded by itself.
import ./phrases { Case, Change, Literal, Phrase }

// A region costs a binary search, and then half this many phrases on average before it starts. A
// checkpoint takes as much memory as 15 substitutions do.
const phrases_per_checkpoint = 64

// The positions from `start` up to, but not including, `end`.
pub data Span { start: Size, end: Size }

// All that a decoder knows between two phrases. `offset` is in the coded bytes, `position` in the
// sequence and `cursor` in the reference.
data Place { offset: Int = 0, position: Int = 0, cursor: Int = 0, case: Case = :as_reference }

pub type Record {
  pub readonly coded: List<u8>,
  pub readonly size: Size,

  // How much of the reference there was when the sequence was coded. It can't read past that.
  pub readonly reference_size: Size,
  checkpoints: List<Place>,
}

// Returns none unless the bytes are whole phrases whose cursor stays inside the reference.
pub fn Record.of(take coded: List<u8>, reference_size: Size) -> Record? {
  claim if result is some(record) { record.reference_size == reference_size }

  var place = Place {}, checkpoints = [Place {}].list(), count = 0
  while place.offset < coded.size {
    Phrase { copy_size, change } = try phrases.read_phrase(coded, edit place.offset)
    room = reference_size - place.cursor - copy_size
    if room < 0 or not (room - reference_size <= change.shift() <= room) { return none }
    if Size.of(place.position + copy_size + change.size()) is none { return none }
    place.pass_copy(copy_size)
    place.pass_change(change)
    count += 1
    if count % phrases_per_checkpoint == 0 { checkpoints.push(place) }
  }

  checkpoints.shrink_to_fit()
  Record { coded, size: place.position, reference_size, checkpoints }
}

// Appends a region of the sequence to `out`.
pub fn Record.decode(self, reference: [u8], region: Span, edit out: List<u8>) {
  require reference.size == @reference_size, region.start <= region.end <= @size

  out.reserve(region.end - region.start)
  var place = @checkpoints[@checkpoints.partition_point(each => each.position <= region.start) - 1]
  while place.position < region.end {
    Phrase { copy_size, change } = @next_phrase(edit place)
    if place.wanted(copy_size, region) is some(part) {
      append_copy(
        reference[place.cursor + part.start..place.cursor + part.end],
        place.case,
        edit out,
      )
    }

    place.pass_copy(copy_size)
    if place.wanted(change.size(), region) is some(part) {
      match change {
        :substitute(base) => out.push(place.case.of_substitute(base, reference[place.cursor]))
        :insert(literal) | :replace(literal) => append_literal(literal, part, edit out)
        :move(_) | :set_case(_) => {}
      }
    }

    place.pass_change(change)
  }
}

// Returns each unbroken part of the sequence that's spelled out and has at least `min_size`
// letters. A run of one unknown letter counts as a break, so the result is at most four times the
// coded size.
pub fn Record.uncopied(self, min_size: Size) -> List<List<u8>> {
  require min_size > 0

  var parts = List<List<u8>>(), part = List<u8>(), place = Place {}
  while place.offset < @coded.size {
    Phrase { copy_size, change } = @next_phrase(edit place)
    if copy_size > 0 { end_part(edit part, min_size, edit parts) }
    match change {
      :insert(literal) | :replace(literal) if literal.form != :run => {
        append_literal(literal, Span { start: 0, end: literal.size }, edit part)
      }
      else => end_part(edit part, min_size, edit parts)
    }
  }

  end_part(edit part, min_size, edit parts)
  parts
}

inline fn end_part(edit part: List<u8>, min_size: Size, edit parts: List<List<u8>>) {
  if part.size >= min_size { parts.push(part.take()) } else { part.clear() }
}

inline fn Record.next_phrase(self, edit place: Place) -> Phrase {
  phrases.read_phrase(@coded, edit place.offset) else panic("Record.of has read every phrase")
}

// Which of the next `size` letters are in the region, counting from the first of them.
inline fn Place.wanted(self, size: Size, region: Span) -> Span? {
  start = max(region.start - @position, 0)
  end = min(region.end - @position, size)
  if start < end { Span { start, end } } else { none }
}

inline fn Place.pass_copy(edit self, size: Size) {
  @position += size
  @cursor += size
}

inline fn Place.pass_change(edit self, change: Change) {
  @position += change.size()
  @cursor += change.shift()
  if change is :set_case(case) { @case = case }
}

fn append_literal(literal: Literal, part: Span, edit out: List<u8>) {
  start = out.size
  out.grow_by(part.end - part.start, 0)
  literal.spell(part.start, edit out[start..])
}

inline fn append_copy(source: [u8], case: Case, edit out: List<u8>) {
  start = out.size
  out.extend(source)
  if case != :as_reference { apply_case(case, edit out[start..]) }
}

simd fn apply_case(case: Case, edit text: [u8]) {
  for edit letter in text { letter = case.apply(letter) }
}
