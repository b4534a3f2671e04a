// Parses a sequence into copies from the reference.
//
// It copies for as long as the letters agree. At a difference it looks for the cheapest way to
// carry on: a change of case, then a small change after which the same copy resumes, and only then
// a search of the index. A typical sequence needs few searches, so most of the time goes on
// comparing letters, 64 at a time.
import masks
import parallel
import cpu/simd512
import ./checkpoints { Point }
import ./codes { row_size }
import ./index { Match }
import ./letters
import ./meaning { State }
import ./packed_text { PackedText }
import ./phrases { Case, Trace, Writer, max_small_change }
import ./reference { Reference }
import ./sparse_suffixes { stride }
import ./survey { Survey }

// A copy has resumed if this many letters agree. That's seldom chance, as few positions are tried.
const resume_size = 12

// After a larger change, the copy is tried again at one position in this many.
const resume_stride = 8

// Spelling out this many letters is cheaper than moving the cursor away and back.
const max_unsearched = 24

// A search of the index is put off for at most this many letters.
const max_put_off = 1024

// A match from the index has at least this many letters. A given run of 21 has about one chance in
// 9,000 of being in the longest human chromosome by accident.
const min_match_size = 21

// A long sequence is parsed in parts, side by side. The cuts don't depend on the machine, so
// neither do the coded bytes.
const max_parts = 32
const max_cut_search = 16_384

// How to get past a difference: spell out some of the sequence's letters, and move the cursor.
data Detour { spelled: Size, distance: Int }

// Whether the detour spells a letter, or else finds the next one in some case. So the parser can't
// take detours for ever.
spec fn Detour.makes_progress(self, rest: [u8], cursor: Int, text: PackedText) -> Bool {
  @spelled > 0 or rest.is_empty() or text.is_alike(cursor + @distance, rest[0])
}

// A match that follows `skipped` letters of the sequence.
data Found { skipped: Size, position: Size, size: Size }

spec fn Found.starts_alike(self, rest: [u8], text: PackedText) -> Bool {
  @skipped < rest.size and text.is_alike(@position, rest[@skipped])
}

// Where two parts of the sequence meet, and the cursor that the second starts with.
data Cut { at: Size, cursor: Size }

// Codes a sequence. Only the part of the reference that's been indexed is searched.
pub fn encode(
  sequence: [u8],
  reference: Reference,
  min_part_size: Size = 1 << 18,
) -> (List<u8>, Survey) {
  require min_part_size > 0
  claim result.1.outline.reference_size == reference.text.size
  claim result.1.outline.describes(result.0, result.1.slots)
  claim meaning.decoded(result.0, reference.text.letters, State {}) == sequence

  cuts = cuts_of(sequence, reference, min_part_size)
  parts =
    parallel.filled_by(cuts.size, number => encode_from_cut(sequence, cuts, number, reference))
  var writer = Writer.at(reference.text.letters, proof_only(0)), seams = List<Point>()
  writer.reserve(parts.sum(part => part.bytes.size + 8))
  for number, part in parts {
    invariant writer.trace.text == reference.text.letters and writer.trace.start == State {}
    invariant writer.trace.letters == sequence[..cuts.get(number)?.at else sequence.size]
    invariant number == cuts.size or writer.trace.end == State { cursor: cuts[number].cursor }

    prove is_part(part.trace, sequence, cuts, number, reference)

    // A copy goes on across the cut, so the phrase that's there starts before it.
    Cut { at, cursor } = cuts[number]
    held = writer.copy_size
    if held > 0 and not part.bytes.is_empty() {
      seams.push(Point { offset: writer.bytes.size, position: at - held, cursor: cursor - held })
    }

    writer.append(part)
  }

  coded = writer.finish()
  survey = Survey.of(coded, reference.text.size, seams) else panic("the parser wrote a bad phrase")
  (coded, survey)
}

// Whether the trace is that of the sequence from one cut up to the next.
spec fn is_part(
  trace: Trace,
  sequence: [u8],
  cuts: [Cut],
  number: Int,
  reference: Reference,
) -> Bool {
  cut = cuts.get(number) else return false
  end = cuts.get(number + 1)?.at else sequence.size
  cut.at <= end <= sequence.size
    and trace.letters == sequence[cut.at..end]
    and trace.text == reference.text.letters
    and trace.start == State { cursor: cut.cursor }
    and (number + 1 == cuts.size or trace.end == State { cursor: cuts[number + 1].cursor })
}

fn encode_from_cut(sequence: [u8], cuts: [Cut], number: Size, reference: Reference) -> Writer {
  claim is_part(result.trace, sequence, cuts, number, reference)

  next = cuts.get(number + 1)
  part = sequence[cuts[number].at..next?.at else sequence.size]
  encode_part(part, cuts[number].cursor, next?.cursor, reference)
}

// Cuts the sequence at the ends of some matches, so that no new stretch is cut in two. There's no
// cut where no match is near.
fn cuts_of(sequence: [u8], reference: Reference, min_part_size: Size) -> List<Cut> {
  claim result.first() == Cut { at: 0, cursor: 0 }

  count = (sequence.size / min_part_size).clamp(1, max_parts)
  part_size = sequence.size / count
  var cuts = [Cut { at: 0, cursor: 0 }].list()
  for cut in parallel.filled_by(count - 1, number => {
    cut_in(sequence, (number + 1) * part_size, min(part_size, max_cut_search), reference)
  }) {
    if cut is some(found) { cuts.push(found) }
  }

  cuts
}

fn cut_in(sequence: [u8], start: Size, size: Size, reference: Reference) -> Cut? {
  claim terminates

  window = sequence[start..start + size]
  for at in 0..size by row_size {
    var likely = List<Size>()
    add_positions(reference.index.likely_starts(window[at..], row_size), at, edit likely)
    found = match_among(window, likely, reference) else continue
    return Cut { at: start + found.skipped + found.size, cursor: found.position + found.size }
  }

  none
}

// If another part follows, this one leaves a decoder as that one expects it.
simd fn encode_part(
  part: [u8],
  first_cursor: Size,
  next_cursor: Size?,
  reference: Reference,
) -> Writer {
  claim result.trace.text == reference.text.letters and result.trace.letters == part
  claim result.trace.start == State { cursor: first_cursor }
  claim if next_cursor is some(next) { result.trace.end == State { cursor: next } }
  claim terminates

  simd512.enable()
  text = reference.text
  var writer = Writer.at(text.letters, proof_only(first_cursor))
  var at = 0, cursor: Int = first_cursor, case = Case.as_reference
  var size = text.exact_size(cursor, case, part)
  loop {
    invariant 0 <= at and at + size <= part.size and 0 <= cursor and cursor + size <= text.size
    invariant writer.trace == Trace {
      text: text.letters,
      start: State { cursor: first_cursor },
      letters: part[..at],
      end: State { cursor, case },
    }

    invariant every next in 0..size { part[at + next] == case.apply(text.letters[cursor + next]) }
    decreases (
      part.size - at,
      if size > 0 or at == part.size { 0 } else if text.is_alike(cursor, part[at]) { 1 } else { 2 },
    )

    prove part[..at + size]
      == part[..at] + meaning.copied(text.letters, State { cursor, case }, size)
    writer.copy_letters(size)
    at += size
    cursor += size
    if at == part.size { break }

    rest = part[at..]
    if cursor < text.size and is_substitute(rest[0], text.letter(cursor), case) {
      // Most differences are a lone substitution, and measuring the next copy shows that.
      size = text.exact_size(cursor + 1, case, rest[1..])
      if size >= resume_size {
        writer.substitute(rest[0])
        prove part[..at + 1] == part[..at] + [rest[0]]
        at += 1
        cursor += 1
        continue
      }
    }

    detour = pass_difference(rest, cursor, edit case, reference, edit writer)
    prove part[..at + detour.spelled] == part[..at] + rest[..detour.spelled]
    at += detour.spelled
    cursor += detour.distance
    size = text.exact_size(cursor, case, part[at..])
  }

  if next_cursor is some(next) {
    if next != cursor { writer.move(next - cursor) }
    if case != :as_reference { writer.set_case(:as_reference) }
  }

  writer
}

// Whether the wanted letter is a base, in the case that a copy of the source would have.
inline fn is_substitute(wanted: u8, source: u8, case: Case) -> Bool {
  claim if result {
    case.of_substitute(letters.bases[letters.code(wanted)], source) == wanted
  }

  letters.is_base(wanted) & (case.of_substitute(wanted, source) == wanted)
}

// Writes the cheapest change after which copying can go on.
simd fn pass_difference(
  rest: [u8],
  cursor: Size,
  edit case: Case,
  reference: Reference,
  edit writer: Writer,
) -> Detour {
  proved require writer.trace.text == reference.text.letters
    and writer.trace.end == State { cursor, case }
  claim result.spelled <= rest.size
  claim result.makes_progress(rest, cursor, reference.text)
  claim if rest.first() is some(first) and reference.text.is_alike(cursor, first) {
    result == Detour { spelled: 0, distance: 0 }
      and case.apply(reference.text.letters[cursor]) == first
  }

  claim writer.trace == Trace {
    ..old writer.trace,
    letters: old writer.trace.letters + rest[..result.spelled],
    end: State { cursor: cursor + result.distance, case },
  }

  var nearby = [u8(0); 32]
  nearby_size = reference.text.peek(cursor, edit nearby)
  ahead = nearby[..nearby_size]
  if ahead.size > 0 and letters.upper(ahead[0]) == letters.upper(rest[0]) {
    case = case_that_gives(rest[0], ahead[0])
    writer.set_case(case)
    return Detour { spelled: 0, distance: 0 }
  }

  detour = small_change(rest, ahead) else search(rest, cursor, reference)
  write_detour(rest[..detour.spelled], detour.distance, ahead, case, edit writer)
  detour
}

fn case_that_gives(wanted: u8, source: u8) -> Case {
  claim if letters.upper(wanted) == letters.upper(source) { result.apply(source) == wanted }

  if wanted == source {
    :as_reference
  } else if wanted == letters.upper(source) {
    :upper
  } else {
    :lower
  }
}

// Whether a copy gets `resume_size` letters right, or all that are left, ignoring case.
inline fn resumes(rest: [u8], spelled: Size, ahead: [u8], distance: Size) -> Bool {
  claim if result and spelled < rest.size {
    distance < ahead.size and letters.upper(rest[spelled]) == letters.upper(ahead[distance])
  }

  if spelled > rest.size or distance > ahead.size { return false }
  wanted = rest[spelled..].first_items(resume_size)
  letters.common_size(wanted, ahead[distance..]) == wanted.size
}

// Finds the smallest replacement, insertion or deletion after which the copy resumes.
inline fn small_change(rest: [u8], ahead: [u8]) -> Detour? {
  claim if result is some(detour) and detour.spelled == 0 and rest.size > 0 {
    ahead.get(detour.distance) is some(next) and letters.upper(next) == letters.upper(rest[0])
  }

  for size in 1..=max_small_change {
    if resumes(rest, size, ahead, size) {
      // Bases are cheaper to substitute one by one, with the letters between them copied.
      spelled = if letters.is_base(rest[0]) { 1 } else { size }
      return Detour { spelled, distance: spelled }
    }

    if resumes(rest, size, ahead, 0) { return Detour { spelled: size, distance: 0 } }
    if resumes(rest, 0, ahead, size) { return Detour { spelled: 0, distance: size } }
  }

  none
}

// Finds the next letters that are anywhere in the reference. If there are none, all the rest is
// spelled out.
fn search(rest: [u8], cursor: Size, reference: Reference) -> Detour {
  claim result.makes_progress(rest, cursor, reference.text)

  var likely = List<Size>()
  for start in 0..rest.size by row_size {
    // After a gap of unknown letters, the copy usually goes on as if they had matched.
    resumed = resumed_in_row(rest, start, cursor, reference.text)
    end = resumed else start + row_size
    var row = u64(0)
    if end > max_unsearched {
      if start > 0 and resumed is none { reference.index.prefetch_row(rest[min(end, rest.size)..]) }
      row = reference.index.likely_starts(rest[start..], end - start)
      add_positions(row, start, edit likely)
    }

    // Among new letters, the few starts that are likely by chance are put off and tried together,
    // so that they wait for memory at once. Two that are a sample apart are hardly chance.
    is_last = resumed is not none or end >= rest.size
    if likely.first() is some(first)
        and (is_last or start == 0 or row & (row >> stride) != 0 or start - first >= max_put_off) {
      if match_among(rest, likely, reference) is some(found) {
        return Detour { spelled: found.skipped, distance: found.position - cursor }
      }

      likely.clear()
    }

    if resumed is some(skipped) {
      spelled = skipped - reference.text.common_size_before(cursor + skipped, rest[..skipped])
      return Detour { spelled, distance: spelled }
    }
  }

  Detour { spelled: rest.size, distance: 0 }
}

inline fn add_positions(row: u64, start: Size, edit positions: List<Size>) {
  var left = row
  while left != 0 {
    positions.push(start + masks.first_set_bit(left))
    left = masks.clear_first_set_bit(left)
  }
}

// Looks in a row of positions from `start` for one at which the copy from `cursor` resumes.
fn resumed_in_row(rest: [u8], start: Size, cursor: Size, text: PackedText) -> Size? {
  claim if result is some(at) { at < rest.size and text.is_alike(cursor + at, rest[at]) }

  if cursor + start > text.size { return none }
  var nearby = [u8(0); row_size + 16]
  size = text.peek(cursor + start, edit nearby)
  for at in 0..min(row_size, rest.size - start) by resume_stride {
    if resumes(rest, start + at, nearby[..size], at) { return start + at }
  }

  none
}

// Looks for a match from each of the positions. The first that's found may be another copy of a
// repeat, but the right copy also has a sample within `stride` letters, so those are all tried.
fn match_among(rest: [u8], likely: [Size], reference: Reference) -> Found? {
  claim if result is some(found) { found.starts_alike(rest, reference.text) }

  reference.index.prefetch_matches(reference.text, rest, likely)
  for at in likely {
    var best = match_at(rest, at, reference) else continue
    var others = List<Size>()
    add_positions(reference.index.likely_starts(rest[at + 1..], stride - 1), at + 1, edit others)
    reference.index.prefetch_matches(reference.text, rest, others)
    for other in others {
      if match_at(rest, other, reference) is some(found) and found.size > best.size { best = found }
    }

    return best
  }

  none
}

// Returns the longest match from a position, extended backward.
fn match_at(rest: [u8], at: Size, reference: Reference) -> Found? {
  claim if result is some(found) { found.starts_alike(rest, reference.text) }

  Match { position, size } = try reference.index.longest_match(reference.text, rest[at..])
  before = reference.text.common_size_before(position, rest[..at])
  if before + size < min_match_size { return none }
  Found { skipped: at - before, position: position - before, size: before + size }
}

inline fn write_detour(spelled: [u8], distance: Int, ahead: [u8], case: Case, edit writer: Writer) {
  proved require writer.trace.end.case == case
  proved require ahead.is_empty() or writer.trace.text.get(writer.trace.end.cursor) == ahead[0]
  claim writer.trace == old writer.trace.plus(spelled, distance)

  if spelled.size != distance {
    writer.insert(spelled)
    if distance != 0 { writer.move(distance) }
  } else if spelled is [base] and is_substitute(base, ahead[0], case) {
    writer.substitute(base)
  } else {
    writer.replace(spelled)
  }
}
