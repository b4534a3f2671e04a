// Phrases mean the same whatever follows them, in the coded bytes or in the reference.
part of meaning

pub spec fn agree(a: [u8], b: [u8], size: Int) -> Bool {
  size <= a.size and size <= b.size and every at in 0..size { a[at] == b[at] }
}

proof fn same_end(a: [u8], b: [u8], at: Int) {
  require 0 <= at, leb128.end(a, at) > 0, agree(a, b, leb128.end(a, at))
  decreases 10 - at
  claim leb128.end(b, at) == leb128.end(a, at) and at < leb128.end(a, at)

  if a[at] >= 128 { same_end(a, b, at + 1) }
}

proof fn same_value(a: [u8], b: [u8], size: Int) {
  require agree(a, b, size)
  claim leb128.value(b, size) == leb128.value(a, size)

  if size > 0 { same_value(a, b, size - 1) }
}

pub proof fn same_varint(a: [u8], b: [u8]) {
  require leb128.end(a, 0) > 0, agree(a, b, leb128.end(a, 0))
  claim leb128.end(b, 0) == leb128.end(a, 0) and leb128.first(b) == leb128.first(a)

  same_end(a, b, 0)
  same_value(a, b, leb128.end(a, 0))
}

pub proof fn same_change(kind: Int, a: [u8], b: [u8]) {
  require 0 <= kind < 8, first_change(kind, a) is some(change) and agree(a, b, change.byte_count)
  claim first_change(kind, b) == first_change(kind, a)

  if 4 <= kind < 7 and first_change(kind, a) is some(own) { same_varint(a, b) }
}

pub proof fn same_step(a: [u8], b: [u8]) {
  require first_step(a) is some(step) and agree(a, b, step.byte_count)
  claim first_step(b) == first_step(a)

  same_varint(a, b)
  same_change(Int(leb128.first(a)) % 8, a[leb128.end(a, 0)..], b[leb128.end(a, 0)..])
}

// After whole phrases, a decoder goes on from the state that they leave.
pub proof fn join(a: [u8], b: [u8], text: [u8], limit: Int, start: State, middle: State) {
  require end_state(a, start) == middle
  decreases a.size
  claim end_state(a + b, start) == end_state(b, middle)
  claim letter_count(a + b) == letter_count(a) + letter_count(b)
  claim decoded(a + b, text, start) == decoded(a, text, start) + decoded(b, text, middle)
  claim stays_inside(a + b, start, limit)
    == (stays_inside(a, start, limit) and stays_inside(b, middle, limit))

  if first_step(a) is some(step) {
    same_step(a, a + b)
    join(a[step.byte_count..], b, text, limit, step.after(start), middle)
  }
}

// Phrases that keep to a reference decode the same after it has grown.
pub proof fn outlasts_growth(coded: [u8], text: [u8], grown: [u8], limit: Int, state: State) {
  require agree(text, grown, limit), stays_inside(coded, state, limit)
  decreases coded.size
  claim decoded(coded, grown, state) == decoded(coded, text, state)

  if first_step(coded) is some(step) {
    outlasts_growth(coded[step.byte_count..], text, grown, limit, step.after(state))
  }
}

pub proof fn leads_to_itself(coded: [u8], limit: Int, mark: Mark) {
  require 0 <= mark.offset <= coded.size, 0 <= mark.state.cursor <= limit
  claim leads(coded, limit, mark, mark)
}

pub proof fn leads_on(coded: [u8], limit: Int, start: Mark, middle: Mark, end: Mark) {
  require leads(coded, limit, start, middle), leads(coded, limit, middle, end)
  claim leads(coded, limit, start, end)

  (a, b) = (coded[start.offset..middle.offset], coded[middle.offset..end.offset])
  join(a, b, [], limit, start.state, middle.state)
}

pub proof fn leads_past_step(coded: [u8], limit: Int, start: Mark, mark: Mark, step: Step) {
  require leads(coded, limit, start, mark), first_step(coded[mark.offset..]) == step
  require step.stays_inside(mark.state, limit)
  claim leads(coded, limit, start, mark.after(step))

  own = coded[mark.offset..mark.offset + step.byte_count]
  same_step(coded[mark.offset..], own)

  leads_on(coded, limit, start, mark, mark.after(step))
}

proof fn substitutions_keep_in_step(coded: [u8], limit: Int, state: State) {
  require only_substitutes(coded), 0 <= state.cursor, state.cursor + letter_count(coded) <= limit
  decreases coded.size
  claim end_state(coded, state) == state.moved(letter_count(coded))
    and stays_inside(coded, state, limit)

  if first_step(coded) is some(step) {
    substitutions_keep_in_step(coded[step.byte_count..], limit, step.after(state))
  }
}

pub proof fn leads_past_substitutions(
  coded: [u8],
  limit: Int,
  start: Mark,
  mark: Mark,
  run: [u8],
  end: Mark,
) {
  require leads(coded, limit, start, mark),
    appears_at(coded, run, mark.offset),
    only_substitutes(run)
  require end.offset == mark.offset + run.size, end.position == mark.position + letter_count(run)
  require end.state == mark.state.moved(letter_count(run)), end.state.cursor <= limit
  claim leads(coded, limit, start, end)

  substitutions_keep_in_step(run, limit, mark.state)
  leads_on(coded, limit, start, mark, end)
}

// A decoder that hasn't reached a sequence's end has a phrase ahead, which gives the next letters.
pub proof fn next_step(coded: [u8], text: [u8], limit: Int, size: Int, mark: Mark) {
  require is_sequence(coded, limit, size), leads(coded, limit, Mark {}, mark), mark.position < size
  claim first_step(coded[mark.offset..]) is some(step)
    and step.stays_inside(mark.state, limit)
    and leads(coded, limit, Mark {}, mark.after(step))
    and appears_at(decoded(coded, text, State {}), step.letters(text, mark.state), mark.position)

  (done, rest) = (coded[0..mark.offset], coded[mark.offset..])
  join(done, rest, text, limit, State {}, mark.state)
  if first_step(rest) is some(own) { leads_past_step(coded, limit, Mark {}, mark, own) }
}
