// Parses a sequence into copies from the reference.
//
// It copies for as long as the letters agree. At a difference it looks for the cheapest way to
// carry on: a change of case, then a small change after which the same copy resumes, and only then
// a search of the index. A typical sequence needs few searches, so most of the time goes on
// comparing letters, 64 at a time.
import ./letters
import ./phrases { Case, Writer }
import ./reference { Reference }

// A copy has resumed if this many letters agree. That's seldom chance, as few places are tried.
const resume_size = 12

// The most letters that a small change inserts, deletes or replaces.
const max_small_change = 16

// Among letters that aren't in the reference, only one position in this many is searched for. A
// match is then extended backward, so the search misses none that has 27 bases in one part of the
// index.
const search_stride = 8

// How to get past a difference: spell out some of the sequence's letters, and move the cursor.
data Detour { spelled: Size, distance: Int }

// Returns the coded sequence. Only the part of the reference that's been indexed is searched.
pub fn encode(sequence: [u8], reference: Reference) -> List<u8> {
  text = reference.bytes[..]
  var writer = Writer.new(), at = 0, cursor = 0, case = Case.as_reference
  loop {
    size = exact_size(sequence[at..], text[cursor..], case)
    writer.copy_letters(size)
    at += size
    cursor += size
    if at == sequence.size { return writer.finish() }

    rest = sequence[at..]
    ahead = text[cursor..]
    if ahead.size > 0 and letters.upper(ahead[0]) == letters.upper(rest[0]) {
      case = case_that_gives(rest[0], ahead[0])
      writer.set_case(case)
      continue
    }

    detour = small_change(rest, ahead) else search(rest, cursor, reference)
    write_detour(rest[..detour.spelled], detour.distance, ahead, case, edit writer)
    at += detour.spelled
    cursor += detour.distance
  }
}

// Returns how many letters a copy from `source` would get right.
simd fn exact_size(wanted: [u8], source: [u8], case: Case) -> Size {
  size = min(wanted.size, source.size)
  (keep, set) = (case.keep, case.set)
  var at: Size = 0
  while at + 64 <= size {
    var differences = u64(0)
    for lane in 0..64 {
      is_different = wanted[at + lane] != (source[at + lane] & keep) | set
      differences |= if is_different { u64(1) << lane } else { 0 }
    }

    if differences != 0 { return at + differences.trailing_zeros() }
    at += 64
  }

  while at < size and wanted[at] == case.apply(source[at]) { at += 1 }
  at
}

fn case_that_gives(wanted: u8, source: u8) -> Case {
  if wanted == source {
    :as_reference
  } else if wanted == letters.upper(source) {
    :upper
  } else {
    :lower
  }
}

// Whether a copy gets `resume_size` letters right, or all that are left, ignoring case.
inline fn resumes(rest: [u8], spelled: Size, ahead: [u8], distance: Size) -> Bool {
  if spelled > rest.size or distance > ahead.size { return false }
  wanted = rest[spelled..].first_items(resume_size)
  letters.common_size(wanted, ahead[distance..]) == wanted.size
}

// Finds the smallest replacement, insertion or deletion after which the copy resumes.
inline fn small_change(rest: [u8], ahead: [u8]) -> Detour? {
  for size in 1..=max_small_change {
    if resumes(rest, size, ahead, size) {
      // Bases are cheaper to substitute one by one, with the letters between them copied.
      spelled = if letters.is_base(rest[0]) { 1 } else { size }
      return Detour { spelled, distance: spelled }
    }

    if resumes(rest, size, ahead, 0) { return Detour { spelled: size, distance: 0 } }
    if resumes(rest, 0, ahead, size) { return Detour { spelled: 0, distance: size } }
  }

  none
}

// Finds the next letters that are anywhere in the reference. If there are none, all the rest is
// spelled out.
fn search(rest: [u8], cursor: Size, reference: Reference) -> Detour {
  text = reference.bytes[..]
  for skipped in 0..rest.size by search_stride {
    // After a gap of unknown letters, the copy usually goes on as if they had matched.
    position = if resumes(rest, skipped, text[cursor..], skipped) {
      cursor + skipped
    } else {
      reference.index.longest_match(text, rest[skipped..])?.position else continue
    }

    overshoot = letters.common_size_at_end(rest[..skipped], text[..position])
    return Detour { spelled: skipped - overshoot, distance: position - overshoot - cursor }
  }

  Detour { spelled: rest.size, distance: 0 }
}

inline fn write_detour(spelled: [u8], distance: Int, ahead: [u8], case: Case, edit writer: Writer) {
  if spelled.size != distance {
    writer.insert(spelled)
    if distance != 0 { writer.move(distance) }
  } else if spelled is [base]
      and letters.is_base(base)
      and case.of_substitute(base, ahead[0]) == base {
    writer.substitute(base)
  } else {
    writer.replace(spelled)
  }
}
