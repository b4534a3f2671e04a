// What a writer has written reads back as its trace says.
part of phrases

// `held` is the size of the copy that's held back.
spec fn is_written(bytes: [u8], held: Int, trace: Trace) -> Bool {
  opaque

  state = trace.end.moved(-held)
  meaning.end_state(bytes, trace.start) == state
    and trace.letters
      == meaning.decoded(bytes, trace.text, trace.start) + meaning.copied(trace.text, state, held)
}

spec fn Trace.after(self, change: Step) -> Trace {
  Trace { ..self, letters: @letters + change.changed(@text, @end), end: change.after(@end) }
}

spec fn Trace.then(self, next: Trace) -> Trace {
  Trace { ..self, letters: @letters + next.letters, end: next.end }
}

// Whether a literal of this form can hold the text's first `size` letters.
spec fn Form.suits(self, text: [u8], size: Int) -> Bool {
  0 < size <= text.size and every at in 0..size {
    match self {
      :upper_bases => text[at] == letters.bases[letters.code(text[at])]
      :lower_bases => text[at] == letters.bases[letters.code(text[at])] | letters.case_bit
      :run => text[at] == text[0]
      :raw => true
    }
  }
}

spec fn literal_step(kind: Int, text: [u8], byte_count: Int) -> Step {
  Step { byte_count, spelled: text, shift: if kind == replace_kind { text.size } else { 0 } }
}

proof fn head_reads_back(copy_size: Size, kind: Int, tail: [u8], change: Step) {
  require 0 <= kind < 8, meaning.first_change(kind, tail) == change

  spec head = leb128.encoding(copy_size * 8 + kind)
  claim meaning.first_step(head + tail)
    == Step { ..change, byte_count: head.size + change.byte_count, copy_size }

  leb128.reads_back(head + tail, u64(copy_size * 8 + kind))
}

proof fn wrote_phrase(before: Writer, kind: Int, tail: [u8], change: Step, bytes: [u8]) {
  require 0 <= kind < 8, meaning.first_change(kind, tail) == change, change.byte_count == tail.size
  require bytes == before.bytes + leb128.encoding(before.copy_size * 8 + kind) + tail
  claim is_written(bytes, 0, before.trace.after(change))

  (held, trace) = (before.copy_size, before.trace)
  phrase = leb128.encoding(held * 8 + kind) + tail
  head_reads_back(held, kind, tail, change)
  meaning.join(before.bytes, phrase, trace.text, 0, trace.start, trace.end.moved(-held))
}

// The phrases, with a first copy that starts `held` letters sooner.
spec fn with_longer_copy(coded: [u8], held: Size) -> [u8] {
  leb128.encoding(held * 8 + Int(leb128.first(coded))) + coded[leb128.end(coded, 0)..]
}

proof fn longer_copy(coded: [u8], held: Size, text: [u8], state: State) {
  spec longer = with_longer_copy(coded, held)

  require meaning.first_step(coded) is not none,
    held + Int(leb128.first(coded)) / 8 <= Size.largest()

  claim meaning.end_state(longer, state) == meaning.end_state(coded, state.moved(held))
  claim meaning.decoded(longer, text, state)
    == meaning.copied(text, state, held) + meaning.decoded(coded, text, state.moved(held))

  (head, tail) = (Int(leb128.first(coded)), coded[leb128.end(coded, 0)..])
  unfold meaning.first_step(coded)
  if meaning.first_step(coded) is some(step)
      and meaning.first_change(head % 8, tail) is some(change) {
    head_reads_back(held + head / 8, head % 8, tail, change)
    own = Step {
      ..change,
      byte_count: longer.size - tail.size + change.byte_count,
      copy_size: held + head / 8,
    }

    prove meaning.first_step(longer) == own
    prove longer[own.byte_count..] == coded[step.byte_count..]
      and own.after(state) == step.after(state.moved(held))
    prove own.letters(text, state)
      == meaning.copied(text, state, held) + step.letters(text, state.moved(held))
  }
}

proof fn joined_phrases(first: Writer, second: Writer, bytes: [u8]) {
  require second.trace.text == first.trace.text, second.trace.start == first.trace.end
  require leb128.end(second.bytes, 0) > 0,
    first.copy_size + Int(leb128.first(second.bytes)) / 8 <= Size.largest()
  require bytes == first.bytes + with_longer_copy(second.bytes, first.copy_size)
  claim is_written(bytes, second.copy_size, first.trace.then(second.trace))

  (text, middle) = (first.trace.text, first.trace.end.moved(-first.copy_size))
  longer_copy(second.bytes, first.copy_size, text, middle)
  meaning.join(
    first.bytes,
    with_longer_copy(second.bytes, first.copy_size),
    text,
    0,
    first.trace.start,
    middle,
  )
}
