// Parses a sequence into copies from the reference.
//
// It copies for as long as the letters agree. At a difference it looks for the cheapest way to
// carry on: a change of case, then a small change after which the same copy resumes, and only then
// a search of the index. A typical sequence needs few searches, so most of the time goes on
// comparing letters, 64 at a time.
import masks
import cpu/simd512
import ./codes { row_size }
import ./index { Match }
import ./letters
import ./packed_text { PackedText }
import ./phrases { Case, Writer }
import ./reference { Reference }
import ./sparse_suffixes { stride }

// A copy has resumed if this many letters agree. That's seldom chance, as few places are tried.
const resume_size = 12

// The most letters that a small change inserts, deletes or replaces.
const max_small_change = 16

// After a larger change, the copy is tried again at one position in this many.
const resume_stride = 8

// Spelling out this many letters is cheaper than moving the cursor away and back.
const max_unsearched = 24

// A match from the index has at least this many letters. A given run of 20 has about one chance in
// 2,000 of being in the longest human chromosome by accident.
const min_match_size = 20

// How to get past a difference: spell out some of the sequence's letters, and move the cursor.
data Detour { spelled: Size, distance: Int }

// A match that follows `skipped` letters of the sequence.
data Found { skipped: Size, position: Size, size: Size }

// Returns the coded sequence. Only the part of the reference that's been indexed is searched.
pub simd fn encode(sequence: [u8], reference: Reference) -> List<u8> {
  simd512.enable()
  text = reference.text
  var writer = Writer.new(), at = 0, cursor = 0, case = Case.as_reference
  loop {
    size = text.exact_size(cursor, case, sequence[at..])
    writer.copy_letters(size)
    at += size
    cursor += size
    if at == sequence.size { return writer.finish() }

    rest = sequence[at..]
    var nearby = [u8(0); 32]
    nearby_size = text.peek(cursor, edit nearby)
    ahead = nearby[..nearby_size]
    if ahead.size > 0 and letters.upper(ahead[0]) == letters.upper(rest[0]) {
      case = case_that_gives(rest[0], ahead[0])
      writer.set_case(case)
      continue
    }

    detour = small_change(rest, ahead) else search(rest, cursor, reference)
    write_detour(rest[..detour.spelled], detour.distance, ahead, case, edit writer)
    at += detour.spelled
    cursor += detour.distance
  }
}

fn case_that_gives(wanted: u8, source: u8) -> Case {
  if wanted == source {
    :as_reference
  } else if wanted == letters.upper(source) {
    :upper
  } else {
    :lower
  }
}

// Whether a copy gets `resume_size` letters right, or all that are left, ignoring case.
inline fn resumes(rest: [u8], spelled: Size, ahead: [u8], distance: Size) -> Bool {
  if spelled > rest.size or distance > ahead.size { return false }
  wanted = rest[spelled..].first_items(resume_size)
  letters.common_size(wanted, ahead[distance..]) == wanted.size
}

// Finds the smallest replacement, insertion or deletion after which the copy resumes.
inline fn small_change(rest: [u8], ahead: [u8]) -> Detour? {
  for size in 1..=max_small_change {
    if resumes(rest, size, ahead, size) {
      // Bases are cheaper to substitute one by one, with the letters between them copied.
      spelled = if letters.is_base(rest[0]) { 1 } else { size }
      return Detour { spelled, distance: spelled }
    }

    if resumes(rest, size, ahead, 0) { return Detour { spelled: size, distance: 0 } }
    if resumes(rest, 0, ahead, size) { return Detour { spelled: 0, distance: size } }
  }

  none
}

// Finds the next letters that are anywhere in the reference. If there are none, all the rest is
// spelled out.
fn search(rest: [u8], cursor: Size, reference: Reference) -> Detour {
  for start in 0..rest.size by row_size {
    // After a gap of unknown letters, the copy usually goes on as if they had matched.
    resumed = resumed_in_row(rest, start, cursor, reference.text)
    count = (resumed else start + row_size) - start
    if start + count > max_unsearched
        and match_among(rest, start, count, reference) is some(found) {
      return Detour { spelled: found.skipped, distance: found.position - cursor }
    }

    if resumed is some(skipped) {
      spelled = skipped - reference.text.common_size_before(cursor + skipped, rest[..skipped])
      return Detour { spelled, distance: spelled }
    }
  }

  Detour { spelled: rest.size, distance: 0 }
}

// Looks in a row of positions from `start` for one at which the copy from `cursor` resumes.
fn resumed_in_row(rest: [u8], start: Size, cursor: Size, text: PackedText) -> Size? {
  if cursor + start > text.size { return none }
  var nearby = [u8(0); row_size + 16]
  size = text.peek(cursor + start, edit nearby)
  for at in 0..min(row_size, rest.size - start) by resume_stride {
    if resumes(rest, start + at, nearby[..size], at) { return start + at }
  }

  none
}

// Looks for a match from each of `count` positions. The first that's found may be another copy of a
// repeat, but the right copy also has a sample within `stride` letters, so those are all tried.
fn match_among(rest: [u8], start: Size, count: Size, reference: Reference) -> Found? {
  var likely = reference.index.likely_starts(rest[start..], count)
  while likely != 0 {
    at = start + masks.first_set_bit(likely)
    likely = masks.clear_first_set_bit(likely)
    var best = match_at(rest, at, reference) else continue
    var others = reference.index.likely_starts(rest[at + 1..], stride - 1)
    while others != 0 {
      other = match_at(rest, at + 1 + masks.first_set_bit(others), reference)
      others = masks.clear_first_set_bit(others)
      if other is some(found) and found.size > best.size { best = found }
    }

    return best
  }

  none
}

// Returns the longest match from a position, extended backward.
fn match_at(rest: [u8], at: Size, reference: Reference) -> Found? {
  Match { position, size } = try reference.index.longest_match(reference.text, rest[at..])
  before = reference.text.common_size_before(position, rest[..at])
  if before + size < min_match_size { return none }
  Found { skipped: at - before, position: position - before, size: before + size }
}

inline fn write_detour(spelled: [u8], distance: Int, ahead: [u8], case: Case, edit writer: Writer) {
  if spelled.size != distance {
    writer.insert(spelled)
    if distance != 0 { writer.move(distance) }
  } else if spelled is [base]
      and letters.is_base(base)
      and case.of_substitute(base, ahead[0]) == base {
    writer.substitute(base)
  } else {
    writer.replace(spelled)
  }
}
