// The format of a coded sequence.
//
// A decoder has a cursor in the reference, which starts at 0, and a Case. A sequence is a series of
// phrases, and each says "copy so many letters from the cursor, and then make this change". No
// phrase names where its copy starts, so a copy that resumes after a small change costs almost
// nothing: with a substitution, it's two bytes for up to 2,047 letters.
//
// A phrase starts with a varint (LEB128), which is 8 times the copy's size plus the kind of change:
//
//   0 to 3  substitute  the base with that code, in place of the reference's next letter
//   4       move        a zigzag varint follows, which is added to the cursor
//   5       insert      a literal follows, and the cursor stays
//   6       replace     a literal follows, and the cursor skips as many letters
//   7       set case    a byte follows, which is the position of a Case in its table
//
// A literal starts with a varint, which is 4 times its size plus the position of its Form.
import leb128
import masks
import ./codes
import ./letters
import ./meaning { State, Step }

part proofs/phrases, proofs/writer

// How copies and substitutions get their case. Following the reference is free for a sequence
// that's masked like it, and the other two are for wherever they differ.
pub table Case | keep: u8 | set: u8 {
  as_reference | 0xff     | 0
  upper        | 0xdf     | 0
  lower        | 0xff     | 0x20
}

pub inline fn Case.apply(self, letter: u8) -> u8 { (letter & @keep) | @set }

// The letter that a substitution gives. It has the case that a copy of the replaced letter would.
pub inline fn Case.of_substitute(self, base: u8, replaced: u8) -> u8 {
  letters.upper(base) | (@apply(replaced) & letters.case_bit)
}

// Bases are packed four to a byte, lowest bits first. A run is one byte that's repeated, such as N.
pub type Form = upper_bases | lower_bases | run | raw

pub data Literal { form: Form, size: Size, payload: [u8] }

pub type Change = substitute(u8) | move(Int) | insert(Literal) | replace(Literal) | set_case(Case)

pub data Phrase { copy_size: Size, change: Change }

// The most letters that a small change inserts, deletes or replaces. The parser and the finder have
// to agree on it: the parser resumes a copy after such a change on little evidence, so the finder
// has to judge the copies on both sides together. Changing it would change saved banks' places.
pub const max_small_change = 16

const move_kind = 4
const insert_kind = 5
const replace_kind = 6
const set_case_kind = 7

// Fewer bases or repeats than this, among other letters, don't pay for a literal of their own.
const min_form_size = 8

// How many letters the change adds to the sequence.
pub inline fn Change.size(self) -> Size {
  match self {
    :substitute(_) => 1
    :insert(literal) | :replace(literal) => literal.size
    :move(_) | :set_case(_) => 0
  }
}

// How far the change moves the cursor.
pub inline fn Change.shift(self) -> Int {
  match self {
    :substitute(_) => 1
    :move(distance) => distance
    :replace(literal) => literal.size
    :insert(_) | :set_case(_) => 0
  }
}

pub spec fn Literal.letters(self) -> [u8] { meaning.spelled_out(Int(@form), @size, @payload) }

pub spec fn Literal.is_whole(self) -> Bool {
  @payload.size == meaning.payload_size(Int(@form), @size)
}

pub spec fn Change.step(self) -> Step {
  match self {
    :substitute(base) => Step { base, shift: 1 }
    :move(distance) => Step { shift: distance }
    :insert(literal) => Step { spelled: literal.letters() }
    :replace(literal) => Step { spelled: literal.letters(), shift: literal.size }
    :set_case(case) => Step { case }
  }
}

// Whether the bytes from `start` up to `end` are a phrase with that copy and that change.
pub spec fn is_phrase_at(bytes: [u8], start: Int, end: Int, copy_size: Int, change: Step) -> Bool {
  0 <= start < end <= bytes.size
    and meaning.first_step(bytes[start..]) == Step { ..change, byte_count: end - start, copy_size }
}

// Reads the phrase at `offset` and moves past it, or returns none if the bytes aren't a phrase.
pub inline fn read_phrase(bytes: [u8], edit offset: Int) -> Phrase? {
  claim if result is some(phrase) {
    is_phrase_at(bytes, old offset, offset, phrase.copy_size, phrase.change.step())
  }

  claim if result is some(phrase) and phrase.change is :insert(literal) | :replace(literal) {
    literal.is_whole()
  }

  claim if result is none and 0 <= old offset <= bytes.size {
    meaning.first_step(bytes[old offset..]) is none
  }

  head = try read_varint(bytes, edit offset)
  copy_size = try Size.of(head >> 3)
  Phrase { copy_size, change: try read_change(Int(head & 7), bytes, edit offset) }
}

inline fn read_change(kind: Int, bytes: [u8], edit offset: Int) -> Change? {
  require 0 <= kind < 8
  proved require 0 <= offset <= bytes.size
  claim (result is none) == (meaning.first_change(kind, bytes[old offset..]) is none)
  claim if result is some(change) {
    meaning.first_change(kind, bytes[old offset..])
      == Step { ..change.step(), byte_count: offset - old offset }
  }

  claim if result is some(:insert(literal) | :replace(literal)) { literal.is_whole() }

  if kind < move_kind {
    :substitute(letters.bases[kind])
  } else if kind == move_kind {
    :move(leb128.from_zigzag(try read_varint(bytes, edit offset)))
  } else if kind == insert_kind {
    :insert(try read_literal(bytes, edit offset))
  } else if kind == replace_kind {
    :replace(try read_literal(bytes, edit offset))
  } else {
    case = try Case.all.get(try bytes.get(offset))
    offset += 1
    :set_case(case)
  }
}

// Whether the phrase that starts with this byte ends in a substitution, as most do.
pub inline fn is_substitution(first_byte: u8) -> Bool { first_byte & 7 < move_kind }

// Reads a phrase that `is_substitution`, and returns the size of its copy and its base.
pub inline fn read_substitution(bytes: [u8], edit offset: Int) -> (Size, u8)? {
  proved require 0 <= offset < bytes.size and is_substitution(bytes[offset])
  claim if result is some((copy_size, base)) {
    is_phrase_at(bytes, old offset, offset, copy_size, Step { base, shift: 1 })
      and base == letters.upper(base)
  }

  claim if result is none { meaning.first_step(bytes[old offset..]) is none }

  head = try read_varint(bytes, edit offset)
  proof kind_is_in_first_byte(bytes[old offset..], offset - old offset)
  (try Size.of(head >> 3), codes.first_base(head))
}

// Some phrases in a row that all end in a substitution.
pub data Substitutions { count: Size, byte_count: Size, letter_count: Size }

pub const window_size = 32

// Adds up the substitutions that a window of bytes starts with, all at once. It stops at any other
// phrase, at one of more than three bytes, and at one that the window cuts short.
pub inline fn leading_substitutions(window: [u8]) -> Substitutions {
  require window.size == window_size
  claim result.count <= window_size
    and result.byte_count <= window_size
    and result.letter_count < 1 << 32
  claim meaning.only_substitutes(window[..result.byte_count])
  claim result.letter_count == meaning.letter_count(window[..result.byte_count])

  // Each mask has a bit for each byte.
  (goes_on, others) = lanes_of(window)
  ends = ends_before_stop(goes_on, others)
  byte_count = ends.bit_width()
  proof { run_adds_up(window, 0, byte_count) }

  Substitutions {
    count: ends.count_ones(),
    byte_count,
    letter_count: letters_in_run(window, goes_on, byte_count),
  }
}

// Which bytes aren't the last of a varint, and which wouldn't start a substitution.
inline fn lanes_of(window: [u8]) -> (u32, u32) {
  require window.size == window_size
  claim every lane in 0..window_size { has_bit(result.0, lane) == (window[lane] >= 0x80) }
  claim every lane in 0..window_size {
    has_bit(result.1, lane) == not is_substitution(window[lane])
  }

  (
    masks.bitmask_x32(lane => window[lane] >= 0x80),
    masks.bitmask_x32(lane => not is_substitution(window[lane])),
  )
}

inline fn ends_before_stop(goes_on: u32, others: u32) -> u32 {
  claim masks_show_run(goes_on, others, result.bit_width()) by bits

  stops = (~(goes_on <<% 1) & others) | (goes_on & (goes_on >> 1) & (goes_on >> 2))
  ~goes_on & (stops -% 1) & ~stops
}

inline fn letters_in_run(window: [u8], goes_on: u32, byte_count: Size) -> u32 {
  require window.size == window_size, byte_count <= window_size
  proved require every lane in 0..window_size { has_bit(goes_on, lane) == (window[lane] >= 0x80) }
  claim result == letters_before(window, byte_count)

  starts = ~(goes_on <<% 1)
  seconds = (starts & goes_on) <<% 1
  var letter_count = u32(0)
  for lane in 0..window_size {
    invariant letter_count == letters_before(window, min(lane, byte_count))

    bits = u32(window[lane] & 0x7f)
    size = if (starts >> lane) & 1 == 1 {
      (bits >> 3) + 1
    } else if (seconds >> lane) & 1 == 1 {
      bits << 4
    } else {
      bits << 11
    }

    letter_count += if lane < byte_count { size } else { 0 }
  }

  letter_count
}

// A varint's size is hard to predict, so one of up to three bytes is read without a branch on it.
inline fn read_varint(bytes: [u8], edit offset: Int) -> u64? {
  claim same as plain_read_varint
  claim if result is none { offset == old offset } else { 0 <= old offset < offset <= bytes.size }
  claim if 0 <= old offset <= bytes.size {
    offset == old offset + leb128.end(bytes[old offset..], 0)
  }

  claim if result is some(number) { number == leb128.first(bytes[old offset..]) }

  word = bytes.le32(offset) else 0xffff_ffff
  ends = ~word & 0x80_8080
  if ends == 0 {
    var at = offset
    number = leb128.read(bytes, edit at)
    offset = at
    return number
  }

  proof short_varint(bytes[offset..], word)
  offset += ends.trailing_zeros() / 8 + 1
  own = word & (ends ^ (ends - 1))
  u64((own & 0x7f) | ((own >> 1) & 0x3f80) | ((own >> 2) & 0x1f_c000))
}

fn plain_read_varint(bytes: [u8], edit offset: Int) -> u64? { leb128.read(bytes, edit offset) }

inline fn read_literal(bytes: [u8], edit offset: Int) -> Literal? {
  proved require 0 <= offset <= bytes.size
  spec rest = bytes[old offset..]
  spec head_size = leb128.end(rest, 0)
  spec number = Int(leb128.first(rest))
  spec end = head_size + meaning.payload_size(number % 4, number / 4)

  claim (result is none) == (head_size == 0 or number / 4 > Size.largest() or end > rest.size)
  claim if result is some(literal) {
    Int(literal.form) == number % 4
      and literal.size == number / 4
      and offset == old offset + end
      and literal.payload == rest[head_size..end]
  }

  head = try read_varint(bytes, edit offset)
  form = Form.all[Int(head & 3)]
  size = try Size.of(head >> 2)
  payload_size = match form {
    :upper_bases | :lower_bases => size.ceil_div(4)
    :run => 1
    :raw => size
  }

  payload = try bytes.slice(offset, offset + payload_size)
  offset += payload_size
  Literal { form, size, payload }
}

// Fills `out` with the literal's letters from `start` on.
pub fn Literal.spell(self, start: Size, edit out: [u8]) {
  require start + out.size <= @size
  claim every at in 0..out.size { out[at] == @letters()[start + at] }

  match @form {
    :upper_bases => codes.unpack(@payload, start, 0, edit out)
    :lower_bases => codes.unpack(@payload, start, letters.case_bit, edit out)
    :run => out.fill(@payload[0])
    :raw => out.copy_from(@payload[start..start + out.size])
  }
}

// What a writer's phrases make a decoder do, if `text` is its reference: it goes from one state to
// the other, and gives those letters.
pub spec data Trace {
  text: List<u8> = [],
  start: State = State {},
  letters: List<u8> = [],
  end: State = State {},
}

// The trace after more letters, and a move of the cursor.
pub spec fn Trace.plus(self, more: [u8], distance: Int) -> Trace {
  Trace { ..self, letters: @letters + more, end: @end.moved(distance) }
}

// A copy is held back until the change that ends its phrase is known.
pub type Writer {
  pub readonly bytes: List<u8> = [],
  pub readonly copy_size: Size = 0,
  pub readonly trace: ProofOnly<Trace>,
}
  claim is_written(@bytes, @copy_size, @trace)

pub fn Writer.new() -> Writer {
  claim result.trace == Trace {}

  Writer.at(proof_only([]), proof_only(0))
}

// Only a proof needs the reference's letters, and the cursor that a decoder will start with.
pub fn Writer.at(text: ProofOnly<List<u8>>, cursor: ProofOnly<Int>) -> Writer {
  claim result.trace == Trace { text, start: State { cursor }, end: State { cursor } }

  spec empty = Trace { text, start: State { cursor }, end: State { cursor } }
  Writer { trace: proof_only(empty) }
}

pub fn Writer.copy_letters(edit self, size: Size) {
  claim @trace == old @trace.plus(meaning.copied(@trace.text, @trace.end, size), size)

  @copy_size += size
  @trace = proof_only(@trace.plus(meaning.copied(@trace.text, @trace.end, size), size))
}

pub fn Writer.substitute(edit self, base: u8) {
  spec change = Step { base: letters.bases[letters.code(base)], shift: 1 }

  claim @trace == old @trace.plus(change.changed(@trace.text, @trace.end), 1)

  put_head(letters.code(base), edit @copy_size, edit @bytes)
  @trace = proof_only(@trace.after(change))
  proof {
    wrote_phrase(old self, letters.code(base), [], change, @bytes)
  }
}

pub fn Writer.move(edit self, distance: Int) {
  claim @trace == old @trace.plus([], distance)

  put_head(move_kind, edit @copy_size, edit @bytes)
  leb128.put_zigzag(edit @bytes, distance)
  spec tail = leb128.encoding(Int(leb128.zigzag(distance)))
  spec change = Step { byte_count: tail.size, shift: distance }
  @trace = proof_only(@trace.after(change))
  proof { wrote_phrase(old self, move_kind, tail, change, @bytes) }
}

pub fn Writer.insert(edit self, text: [u8]) {
  claim @trace == old @trace.plus(text, 0)

  @put_literals(insert_kind, text)
}

pub fn Writer.replace(edit self, text: [u8]) {
  claim @trace == old @trace.plus(text, text.size)

  @put_literals(replace_kind, text)
}

pub fn Writer.set_case(edit self, case: Case) {
  claim @trace == Trace { ..old @trace, end: State { ..old @trace.end, case } }

  put_head(set_case_kind, edit @copy_size, edit @bytes)
  @bytes.push(u8(Int(case)))
  spec change = Step { byte_count: 1, case }
  @trace = proof_only(@trace.after(change))
  proof {
    wrote_phrase(old self, set_case_kind, [u8(Int(case))], change, @bytes)
  }
}

pub fn Writer.reserve(edit self, byte_count: Size) { @bytes.reserve_exact(byte_count) }

// Writes all that the other writer has. A copy that's held back here joins its first one.
pub fn Writer.append(edit self, other: Writer) {
  proved require other.trace.text == @trace.text and other.trace.start == @trace.end
  claim @trace == Trace {
    ..old @trace,
    letters: old @trace.letters + other.trace.letters,
    end: other.trace.end,
  }

  var offset = 0
  if leb128.read(other.bytes, edit offset) is some(head) {
    @copy_size += Int(head >> 3)
    put_head(Int(head & 7), edit @copy_size, edit @bytes)
    @bytes.extend(other.bytes[offset..])
    proof joined_phrases(old self, other, @bytes)
  }

  @copy_size += other.copy_size
  @trace = proof_only(@trace.then(other.trace))
}

pub fn Writer.finish(take self) -> List<u8> {
  claim meaning.decoded(result, @trace.text, @trace.start) == @trace.letters

  var writer = take self
  if writer.copy_size > 0 { writer.move(0) }
  writer.bytes
}

inline fn put_head(kind: Int, edit copy_size: Size, edit bytes: List<u8>) {
  require 0 <= kind < 8
  claim bytes == old bytes + leb128.encoding(old copy_size * 8 + kind) and copy_size == 0

  leb128.put(edit bytes, u64(copy_size * 8 + kind))
  copy_size = 0
}

fn Writer.put_literals(edit self, kind: Int, text: [u8]) {
  require kind == insert_kind or kind == replace_kind
  claim @trace == old @trace.plus(text, if kind == replace_kind { text.size } else { 0 })

  var at = 0
  while at < text.size {
    (form, size) = next_literal(text[at..])
    @put_literal(kind, form, text[at..at + size])
    at += size
  }
}

inline fn Writer.put_literal(edit self, kind: Int, form: Form, text: [u8]) {
  proved require (kind == insert_kind or kind == replace_kind) and form.suits(text, text.size)
  claim @trace == old @trace.plus(text, if kind == replace_kind { text.size } else { 0 })

  put_head(kind, edit @copy_size, edit @bytes)
  leb128.put(edit @bytes, u64(text.size * 4 + Int(form)))
  spec start = @bytes.size
  put_payload(form, text, edit @bytes)
  spec tail = leb128.encoding(text.size * 4 + Int(form)) + @bytes[start..]
  spec change = literal_step(kind, text, tail.size)
  @trace = proof_only(@trace.after(change))
  proof { wrote_phrase(old self, kind, tail, change, @bytes) }
}

inline fn put_payload(form: Form, text: [u8], edit bytes: List<u8>) {
  proved require form.suits(text, text.size)
  claim bytes.size == old bytes.size + meaning.payload_size(Int(form), text.size)
  claim bytes == old bytes + bytes[old bytes.size..]
  claim meaning.spelled_out(Int(form), text.size, bytes[old bytes.size..]) == text

  match form {
    :upper_bases | :lower_bases => {
      start = bytes.size
      bytes.grow_by(text.size.ceil_div(4), 0)
      codes.pack(text, edit bytes[start..])
    }
    :run => bytes.push(text[0])
    :raw => bytes.extend(text)
  }
}

// Chooses a form for the start of the text, and says how many letters it takes.
fn next_literal(text: [u8]) -> (Form, Size) {
  claim result.0.suits(text, result.1)

  (form, size) = uniform_start(text)
  if size >= min_form_size or size == text.size { return (form, size) }

  var raw_size = size
  while raw_size < text.size and uniform_start(text[raw_size..]).1 < min_form_size { raw_size += 1 }
  (:raw, raw_size)
}

// Measures the bases of one case, or else the repeats of one letter, that the text starts with.
fn uniform_start(text: [u8]) -> (Form, Size) {
  claim result.0.suits(text, result.1)

  first = text[0]
  if not letters.is_base(first) {
    return (:run, text.find_where(letter => letter != first) else text.size)
  }

  if first == letters.upper(first) {
    (:upper_bases, text.skip(0, upper_bases))
  } else {
    (:lower_bases, text.skip(0, lower_bases))
  }
}

const upper_bases = ascii_set("ACGT")
const lower_bases = ascii_set("acgt")
