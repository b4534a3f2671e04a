// Decodes any region of a coded sequence that has been surveyed.
import cpu/simd512
import ./checkpoints { Point, Slot }
import ./letters
import ./meaning { Mark, State, Step }
import ./packed_text { PackedText }
import ./phrases { Case, Change }
import ./sightings { StretchSize }
import ./survey { Outline }

part proofs/record

// A region of at least this size is decoded in several parts, side by side.
const min_parallel_size = 1 << 20
const min_parallel_parts = 4

// The system clears a new list's memory a page at a time, as it's first written. That goes quickest
// if a core has a whole page to itself.
const huge_page_size = 1 << 21

// A guess at where a region's phrases are is usually within this many bytes.
const guess_error = 704

// How many substitutions are held back while their letters are copied.
const max_substitutions = 16

// A view of one sequence's parts, wherever they're kept.
pub data Record { coded: [u8], slots: [Slot], outline: read Outline }

pub spec fn Record.is_valid(self) -> Bool { @outline.describes(@coded, @slots) }

// The whole sequence.
pub spec fn Record.letters(self, reference: PackedText) -> [u8] {
  meaning.decoded(@coded, reference.letters, State {})
}

// Starts fetching a region's checkpoint, and a guess at its phrases and letters. They then usually
// arrive together, while the caller makes room for the region.
pub inline fn Record.prefetch(self, reference: PackedText, start: Size, size: Size) {
  proved require @is_valid() and start <= @outline.size

  proof { unfold @outline.describes(@coded, @slots) }

  guess = @outline.checkpoints.guess(@slots, start)
  for at in max(guess.offset - guess_error, 0)..min(guess.offset + guess_error, @coded.size) by 64 {
    @coded.prefetch(at)
  }

  reference.prefetch(guess.cursor, size)
}

// Returns a list to decode into. A long one has a page to spare, which costs little, so that its
// end is in a huge page and not in hundreds of small ones.
pub inline fn blank_letters(size: Size) -> List<u8> {
  claim result.size == size

  var blank =
    List.filled(if size < 2 * huge_page_size { size } else { size + huge_page_size }, u8(0))
  blank.truncate(size)
  blank
}

// Fills `out` with the sequence's letters from `start` on.
pub fn Record.decode(self, reference: PackedText, start: Size, edit out: [u8]) {
  require reference.size >= @outline.reference_size, start + out.size <= @outline.size
  proved require @is_valid()
  claim out == @letters(reference)[start..start + out.size]
  claim never panics
  claim terminates

  if out.size < min_parallel_size { return @decode_part(reference, start, edit out) }
  out.parallel_chunks(min(out.size / min_parallel_parts, huge_page_size), (at, edit part) => {
    invariant every done in 0..min(at, out.size) { out[done] == @letters(reference)[start + done] }

    @decode_part(reference, start + at, edit part)
  })
}

// A substitution doesn't move the cursor out of step with the sequence. So the letters up to the
// next change of another kind are copied all at once, and the substitutions are made afterward.
simd fn Record.decode_part(self, reference: PackedText, start: Size, edit out: [u8]) {
  spec whole = @letters(reference)

  proved require @is_valid()
    and reference.size >= @outline.reference_size
    and start + out.size <= @outline.size
  claim every each in 0..out.size { out[each] == whole[start + each] }

  simd512.enable()
  coded = @coded[..]
  point = @point_before(start)

  // These count from the start of `out`, which is in step with `origin` in the reference.
  var at = point.position - start, done = 0, origin = point.cursor - at
  var offset = point.offset, case = point.case
  coded.prefetch(offset + 64)
  reference.prefetch(origin, out.size)
  var positions = [0; max_substitutions], bases = [u8(0); max_substitutions]
  while done < out.size {
    invariant @is_at(offset, start + at, State { cursor: origin + at, case })
    invariant done == min(max(at, 0), out.size) and start + at <= @outline.size
    invariant every each in 0..done { out[each] == whole[start + each] }
    decreases coded.size - offset

    spec (first_offset, first_done) = (offset, done)
    spec copies = meaning.copied(reference.letters, State { cursor: origin, case }, out.size)
    var count = 0
    while count < max_substitutions and at < out.size and phrases.is_substitution(coded[offset]) {
      invariant @is_at(offset, start + at, State { cursor: origin + at, case })
      invariant done <= max(at, 0)
        and start + at <= @outline.size
        and offset >= first_offset + count
      invariant are_held(positions, bases, count, copies, whole, start, done, min(at, out.size))
      decreases coded.size - offset

      proof next_phrase(self, reference, offset, start, at, origin, case, out.size)
      (copy_size, base) = phrases.read_substitution(coded, edit offset) else unreadable()
      at += copy_size
      (positions[count], bases[count]) = (at, base)
      count += Int((0 <= at) & (at < out.size))
      at += 1
    }

    spec held_end = min(at, out.size)
    var change = Change.move(0)
    if count < max_substitutions and at < out.size {
      proof {
        next_phrase(self, reference, offset, start, at, origin, case, out.size)
        phrases.first_byte_tells(coded[offset..])
      }

      phrase = phrases.read_phrase(coded, edit offset) else unreadable()
      at += phrase.copy_size
      change = phrase.change
    }

    copy_end = min(at, out.size)
    prove change is not :substitute(_)
      and start + at + change.size() <= @outline.size
      and held_end <= copy_end

    // The held substitutions are followed by plain copies, and then by what the change spells out.
    prove (every each in max(held_end, 0)..copy_end { whole[start + each] == copies[each] })
      and appears_at(whole, change.step().spelled, start + at)
    prove @is_at(offset, start + at + change.size(), State {
      cursor: origin + at + change.shift(),
      case: change.step().case else case,
    })

    if copy_end > done {
      reference.read(origin + done, case, edit out[done..copy_end])
      done = copy_end
    }

    spec copied = out
    substitute(positions, bases, count, edit out)
    prove every each in 0..done { out[each] == whole[start + each] } by {
      held_are_made(
        positions, bases, count, copies, whole, start, first_done, held_end, copied, out,
      )
    }

    match change {
      :insert(literal) | :replace(literal) => {
        end = min(at + literal.size, out.size)
        if end > done {
          literal.spell(done - at, edit out[done..end])
          done = end
        }
      }
      :set_case(next) => case = next
      :move(_) | :substitute(_) => {}
    }

    at += change.size()
    origin += change.shift() - change.size()
  }
}

pub inline fn Record.point_before(self, position: Size) -> Point {
  proved require @is_valid() and position <= @outline.size
  claim result.position <= position and @is_at(result.offset, result.position, result.mark().state)

  @outline.checkpoints.before(@slots, position)
}

inline fn substitute(
  positions: [Int; max_substitutions],
  bases: [u8; max_substitutions],
  count: Int,
  edit out: [u8],
) {
  proved require are_in_order(positions, count, 0, out.size)
  claim are_made(positions, bases, count, old out, out)

  for number in 0..count {
    edit letter = out[positions[number]]
    letter = bases[number] | (letter & letters.case_bit)
  }
}

fn unreadable() -> never { panic("the survey has read every phrase") }

// Returns each unbroken part of the sequence that's spelled out and has at least `min_size`
// letters.
pub fn Record.uncopied(self, reference: PackedText, min_size: StretchSize) -> List<List<u8>> {
  proved require @is_valid()
  claim every part in result {
    part.size >= min_size and letters.has_part(@letters(reference), part)
  }

  var parts = List<List<u8>>()
  for span in @outline.spelled {
    if span.size() < min_size { continue }
    var part = List.filled(span.size(), u8(0))
    @decode(reference, span.start, edit part)
    prove appears_at(@letters(reference), part, span.start)
    parts.push(part)
  }

  parts
}
