// The parser as it was before it was tuned, on plain bytes and with no index.
import ./letters
import ./phrases { Case, Writer }
import ./samples

data Detour { spelled: Size, distance: Int }

pub fn encode(sequence: [u8], original: [u8]) -> List<u8> {
  text = original + samples.flipped(original)
  var writer = Writer.new(), at = 0, cursor = 0, case = Case.as_reference
  loop {
    while at < sequence.size and cursor < text.size and sequence[at] == case.apply(text[cursor]) {
      writer.copy_letters(1)
      at += 1
      cursor += 1
    }

    if at == sequence.size { return writer.finish() }

    rest = sequence[at..]
    ahead = text[cursor..]
    if ahead.size > 0 and letters.upper(ahead[0]) == letters.upper(rest[0]) {
      case = case_that_gives(rest[0], ahead[0])
      writer.set_case(case)
      continue
    }

    detour = small_change(rest, ahead) else search(rest, cursor, text)
    write_detour(rest[..detour.spelled], detour.distance, ahead, case, edit writer)
    at += detour.spelled
    cursor += detour.distance
  }
}

fn case_that_gives(wanted: u8, source: u8) -> Case {
  if wanted == source {
    :as_reference
  } else if wanted == letters.upper(source) {
    :upper
  } else {
    :lower
  }
}

fn resumes(rest: [u8], spelled: Size, ahead: [u8], distance: Size) -> Bool {
  if spelled > rest.size or distance > ahead.size { return false }
  wanted = rest[spelled..].first_items(12)
  letters.common_size(wanted, ahead[distance..]) == wanted.size
}

fn small_change(rest: [u8], ahead: [u8]) -> Detour? {
  for size in 1..=16 {
    if resumes(rest, size, ahead, size) {
      spelled = if letters.is_base(rest[0]) { 1 } else { size }
      return Detour { spelled, distance: spelled }
    }

    if resumes(rest, size, ahead, 0) { return Detour { spelled: size, distance: 0 } }
    if resumes(rest, 0, ahead, size) { return Detour { spelled: 0, distance: size } }
  }

  none
}

fn search(rest: [u8], cursor: Size, text: [u8]) -> Detour {
  for skipped in 0..rest.size by 8 {
    position = if resumes(rest, skipped, text[cursor..], skipped) {
      cursor + skipped
    } else {
      longest_match(text, rest[skipped..]) else continue
    }

    overshoot = samples.common_size_at_end(rest[..skipped], text[..position])
    return Detour { spelled: skipped - overshoot, distance: position - overshoot - cursor }
  }

  Detour { spelled: rest.size, distance: 0 }
}

fn write_detour(spelled: [u8], distance: Int, ahead: [u8], case: Case, edit writer: Writer) {
  if spelled.size != distance {
    writer.insert(spelled)
    if distance != 0 { writer.move(distance) }
  } else if spelled is [base]
      and letters.is_base(base)
      and case.of_substitute(base, ahead[0]) == base {
    writer.substitute(base)
  } else {
    writer.replace(spelled)
  }
}

fn longest_match(text: [u8], query: [u8]) -> Int? {
  if query.size < 20 or not query[..20].all(letter => letters.is_base(letter)) { return none }
  var best: Int? = none, size_to_beat = 19
  for position in 0..text.size {
    size = letters.common_size(text[position..], query)
    if size > size_to_beat { (best, size_to_beat) = (position, size) }
  }

  best
}
