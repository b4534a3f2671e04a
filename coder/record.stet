// A coded sequence, with the checkpoints that let any region be decoded by itself.
import parallel
import cpu/simd512
import ./checkpoints { Checkpoints, Place, phrases_per_place }
import ./letters
import ./packed_text { PackedText }
import ./phrases { Case, Change, Phrase }

// A region of at least this size is decoded in several parts, side by side.
const min_parallel_size = 1 << 20
const parallel_parts = 8

// How many substitutions are held back while their letters are copied.
const max_substitutions = 16

// The positions from `start` up to, but not including, `end`.
pub data Span { start: Size, end: Size }

pub fn Span.size(self) -> Int { @end - @start }

// No shorter stretch is ever added to the reference.
pub const min_stretch_size = 32

pub type Record {
  pub readonly coded: List<u8>,
  pub readonly size: Size,

  // How much of the reference there was when the sequence was coded. It can't read past that.
  pub readonly reference_size: Size,
  checkpoints: Checkpoints,

  // The unbroken parts that are spelled out, and have at least `min_stretch_size` letters. A run of
  // one unknown letter counts as a break, so in all they have at most four letters a coded byte.
  spelled: List<Span>,
}

// Returns none unless the bytes are whole phrases whose cursor stays inside the reference. If the
// caller knows some places at which a phrase starts with a copy, the parts between those `seams`
// are read side by side, and it's also none if one of them is wrong.
pub fn Record.of(take coded: List<u8>, reference_size: Size, seams: [Place] = []) -> Record? {
  claim if result is some(record) { record.reference_size == reference_size }

  surveys = parallel.filled_by(seams.size + 1, number => {
    end = seams.get(number)?.offset else coded.size
    survey(coded[..end], seams.get(number - 1) else Place {}, reference_size)
  })

  var places = List<[Place]>(), spelled = List<Span>(), size: Size = 0
  for number, each in surveys {
    part = try each
    if seams.get(number) is some(seam) and part.end != seam { return none }
    places.push(part.places)
    spelled.extend(part.spelled)
    size = part.end.position
  }

  spelled.shrink_to_fit()
  Record { coded, size, reference_size, checkpoints: Checkpoints.of(places, size), spelled }
}

data Survey { places: List<Place>, spelled: List<Span>, end: Place }

// Checks the phrases from `start` to the end of the bytes.
fn survey(coded: [u8], start: Place, reference_size: Size) -> Survey? {
  var place = start, places = List<Place>(), count = 0
  var spelled = List<Span>(), part = Span { start: 0, end: 0 }
  while place.offset < coded.size {
    if count % phrases_per_place == 0 { places.push(place) }
    count += 1
    if phrases.is_substitution(coded[place.offset]) {
      (size, _) = try phrases.read_substitution(coded, edit place.offset)
      place.pass_copy(size + 1)
      if place.cursor > reference_size or Size.of(place.position) is none { return none }
      continue
    }

    Phrase { copy_size, change } = try phrases.read_phrase(coded, edit place.offset)
    room = reference_size - place.cursor - copy_size
    if room < 0 or not (room - reference_size <= change.shift() <= room) { return none }
    end = try Size.of(place.position + copy_size + change.size())
    place.pass_copy(copy_size)
    if change is :insert(literal) | :replace(literal) and literal.form != :run {
      if part.end != place.position { start_part(place.position, edit part, edit spelled) }
      part.end = end
    }

    place.pass_change(change)
  }

  start_part(0, edit part, edit spelled)
  Survey { places, spelled, end: place }
}

inline fn start_part(start: Size, edit part: Span, edit parts: List<Span>) {
  if part.size() >= min_stretch_size { parts.push(part) }
  part = Span { start, end: start }
}

// Starts fetching what a region from `start` will need first.
pub inline fn Record.prefetch(self, start: Size) { @checkpoints.prefetch(start) }

// Fills `out` with the sequence's letters from `start` on.
pub fn Record.decode(self, reference: PackedText, start: Size, edit out: [u8]) {
  require reference.size >= @reference_size, start + out.size <= @size

  if out.size < min_parallel_size { return @decode_part(reference, start, edit out) }
  out.parallel_chunks(out.size.ceil_div(parallel_parts), (at, edit part) => {
    @decode_part(reference, start + at, edit part)
  })
}

// A substitution doesn't move the cursor out of step with the sequence. So the letters up to the
// next change of another kind are copied all at once, and the substitutions are made afterward.
simd fn Record.decode_part(self, reference: PackedText, start: Size, edit out: [u8]) {
  simd512.enable()
  coded = @coded[..]
  place = @checkpoints.before(start)

  // These count from the start of `out`, which is in step with `origin` in the reference.
  var at = place.position - start, done = 0, origin = place.cursor - at
  var offset = place.offset, case = place.case
  coded.prefetch(offset + 64)
  reference.prefetch(origin, out.size)
  var positions = [0; max_substitutions], bases = [u8(0); max_substitutions]
  while done < out.size {
    var count = 0
    while count < max_substitutions and at < out.size and phrases.is_substitution(coded[offset]) {
      (copy_size, base) = phrases.read_substitution(coded, edit offset) else unreadable()
      at += copy_size
      (positions[count], bases[count]) = (at, base)
      count += Int((0 <= at) & (at < out.size))
      at += 1
    }

    var change = Change.move(0)
    if count < max_substitutions and at < out.size {
      phrase = phrases.read_phrase(coded, edit offset) else unreadable()
      at += phrase.copy_size
      change = phrase.change
    }

    copy_end = min(at, out.size)
    if copy_end > done {
      reference.read(origin + done, case, edit out[done..copy_end])
      done = copy_end
    }

    for number in 0..count {
      edit letter = out[positions[number]]
      letter = bases[number] | (letter & letters.case_bit)
    }

    match change {
      :insert(literal) | :replace(literal) => {
        end = min(at + literal.size, out.size)
        if end > done {
          literal.spell(done - at, edit out[done..end])
          done = end
        }
      }
      :set_case(next) => case = next
      :move(_) | :substitute(_) => {}
    }

    at += change.size()
    origin += change.shift() - change.size()
  }
}

fn unreadable() -> never { panic("Record.of has read every phrase") }

// Returns each unbroken part of the sequence that's spelled out and has at least `min_size`
// letters.
pub fn Record.uncopied(self, reference: PackedText, min_size: Size) -> List<List<u8>> {
  require min_size >= min_stretch_size

  @spelled.filter(span => span.size() >= min_size).map(span => {
    var part = List.filled(span.size(), u8(0))
    @decode(reference, span.start, edit part)
    part
  })
}
