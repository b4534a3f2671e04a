// What coded bytes mean: the format of phrases.stet, as a plain decoder that only claims use.
//
// The parser, the survey and the real decoder are each proved to agree with this, so none of their
// proofs depends on how the others work.
import leb128
import ./codes
import ./letters
import ./phrases { Case }

part proofs/meaning

// What a decoder knows between two phrases.
pub spec data State { cursor: Int = 0, case: Case = :as_reference }

// A phrase of `byte_count` bytes. It copies some letters, and then it may substitute a base, spell
// some letters out, shift the cursor or set the case.
pub spec data Step {
  byte_count: Int = 0,
  copy_size: Int = 0,
  base: u8? = none,
  spelled: List<u8> = [],
  shift: Int = 0,
  case: Case? = none,
}

// The phrase that the bytes start with, if they do.
pub spec fn first_step(bytes: [u8]) -> Step? {
  opaque

  claim if result is some(step) { 0 < step.byte_count <= bytes.size and step.copy_size >= 0 }
  claim if result is some(step) and step.base is not none { step.shift == 1 }

  (head_size, head) = (leb128.end(bytes, 0), Int(leb128.first(bytes)))
  if head_size == 0 or head / 8 > Size.largest() { return none }
  change = try first_change(head % 8, bytes[head_size..])
  Step { ..change, byte_count: head_size + change.byte_count, copy_size: head / 8 }
}

// A change of that kind, from the bytes after its phrase's head.
pub spec fn first_change(kind: Int, bytes: [u8]) -> Step? {
  opaque

  require 0 <= kind < 8
  claim if result is some(step) { 0 <= step.byte_count <= bytes.size and step.copy_size == 0 }
  claim if result is some(step) and step.base is not none { step.shift == 1 }

  if kind < 4 { return Step { base: letters.bases[kind], shift: 1 } }
  if kind == 7 {
    return Step { byte_count: 1, case: try Case.all.get(try bytes.first()) }
  }

  (head_size, head) = (leb128.end(bytes, 0), leb128.first(bytes))
  if head_size == 0 { return none }
  if kind == 4 {
    return Step { byte_count: head_size, shift: leb128.from_zigzag(head) }
  }

  (form, size) = (Int(head) % 4, Int(head) / 4)
  end = head_size + payload_size(form, size)
  if size > Size.largest() or end > bytes.size { return none }
  Step {
    byte_count: end,
    spelled: spelled_out(form, size, bytes[head_size..end]),
    shift: if kind == 6 { size } else { 0 },
  }
}

pub spec fn payload_size(form: Int, size: Int) -> Int {
  if form < 2 { (size + 3) / 4 } else if form == 2 { 1 } else { size }
}

pub spec fn spelled_out(form: Int, size: Int, payload: [u8]) -> [u8] {
  opaque

  claim result.size == max(size, 0)
  claim every at in 0..size { result[at] == spelled_letter(form, payload, at) }

  range_list(0, size).map(at => spelled_letter(form, payload, at))
}

spec fn spelled_letter(form: Int, payload: [u8], at: Int) -> u8 {
  match form {
    0 => codes.base_at(payload, at)
    1 => codes.base_at(payload, at) | letters.case_bit
    2 => payload.first() else 0
    else => payload.get(at) else 0
  }
}

pub spec fn copied(text: [u8], state: State, size: Int) -> [u8] {
  opaque

  claim result.size == max(size, 0)
  claim every at in 0..size {
    result[at] == state.case.apply(text.get(state.cursor + at) else 0)
  }

  range_list(0, size).map(at => state.case.apply(text.get(state.cursor + at) else 0))
}

// The letters that follow the copy, which has left the decoder in that state.
pub spec fn Step.changed(self, text: [u8], state: State) -> [u8] {
  base = @base else return @spelled
  [state.case.of_substitute(base, text.get(state.cursor) else 0)]
}

pub spec fn State.moved(self, distance: Int) -> State {
  State { ..self, cursor: @cursor + distance }
}

pub spec fn Step.letters(self, text: [u8], state: State) -> [u8] {
  copied(text, state, @copy_size) + @changed(text, state.moved(@copy_size))
}

pub spec fn Step.size(self) -> Int {
  @copy_size + if @base is none { @spelled.size } else { 1 }
}

pub spec fn Step.after(self, state: State) -> State {
  State { cursor: state.cursor + @copy_size + @shift, case: @case else state.case }
}

pub spec fn Step.stays_inside(self, state: State, limit: Int) -> Bool {
  state.cursor + @copy_size <= limit and 0 <= @after(state).cursor <= limit
}

// The letters that the phrases give, with that text as their reference.
pub spec fn decoded(coded: [u8], text: [u8], state: State) -> [u8] {
  decreases coded.size
  claim result.size == letter_count(coded)

  step = first_step(coded) else return []
  step.letters(text, state) + decoded(coded[step.byte_count..], text, step.after(state))
}

pub spec fn letter_count(coded: [u8]) -> Int {
  decreases coded.size
  claim result >= 0

  step = first_step(coded) else return 0
  step.size() + letter_count(coded[step.byte_count..])
}

// How the phrases leave a decoder, or none if the bytes aren't whole phrases.
pub spec fn end_state(coded: [u8], state: State) -> State? {
  decreases coded.size

  if coded.size == 0 { return state }
  step = try first_step(coded)
  end_state(coded[step.byte_count..], step.after(state))
}

// Whether the phrases keep to the first `limit` letters of the reference.
pub spec fn stays_inside(coded: [u8], state: State, limit: Int) -> Bool {
  decreases coded.size

  step = first_step(coded) else return true
  step.stays_inside(state, limit)
    and stays_inside(coded[step.byte_count..], step.after(state), limit)
}

// Where a decoder is, after `offset` coded bytes that give `position` letters.
pub spec data Mark { offset: Int = 0, position: Int = 0, state: State = State {} }

// Whether its numbers are all sizes, so that sums of a few of them don't overflow.
pub spec fn Mark.is_in_range(self) -> Bool {
  0 <= @offset <= Size.largest()
    and 0 <= @position <= Size.largest()
    and 0 <= @state.cursor <= Size.largest()
}

pub spec fn Mark.after(self, step: Step) -> Mark {
  Mark {
    offset: @offset + step.byte_count,
    position: @position + step.size(),
    state: step.after(@state),
  }
}

// Whether a decoder gets from one mark to the other, and keeps to `limit` letters of the reference.
pub spec fn leads(coded: [u8], limit: Int, start: Mark, end: Mark) -> Bool {
  opaque

  claim if result {
    0 <= start.offset <= end.offset <= coded.size
      and start.position <= end.position
      and 0 <= end.state.cursor <= limit
  }

  0 <= start.offset <= end.offset <= coded.size
    and 0 <= end.state.cursor <= limit
    and end_state(coded[start.offset..end.offset], start.state) == end.state
    and letter_count(coded[start.offset..end.offset]) == end.position - start.position
    and stays_inside(coded[start.offset..end.offset], start.state, limit)
}

// Whether the bytes are a whole sequence of `size` letters.
pub spec fn is_sequence(coded: [u8], limit: Int, size: Int) -> Bool {
  opaque

  claim if result {
    letter_count(coded) == size and stays_inside(coded, State {}, limit)
  }

  end_state(coded, State {}) is not none
    and stays_inside(coded, State {}, limit)
    and letter_count(coded) == size
}

// Whether the bytes are whole phrases that each end in a substitution.
pub spec fn only_substitutes(coded: [u8]) -> Bool {
  decreases coded.size

  step = first_step(coded) else return coded.size == 0
  step.base is not none and step.case is none and only_substitutes(coded[step.byte_count..])
}
