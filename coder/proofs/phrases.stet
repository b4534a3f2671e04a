// Lemmas about the quick ways to read phrases.
part of phrases

// What `read_varint` finds in a word is the varint of up to three bytes that it starts with.
proof fn short_varint(bytes: [u8], word: u32) {
  spec ends = ~word & 0x80_8080

  require bytes.size >= 4, ends != 0
  require u8.wrap(word) == bytes[0], u8.wrap(word >> 8) == bytes[1], u8.wrap(word >> 16) == bytes[2]

  spec own = word & (ends ^ (ends -% 1))
  claim leb128.end(bytes, 0) == ends.trailing_zeros() / 8 + 1
  claim leb128.first(bytes) == u64((own & 0x7f) | ((own >> 1) & 0x3f80) | ((own >> 2) & 0x1f_c000))

  unfold leb128.end(bytes, 0) 4
  unfold leb128.value(bytes, 3) 4
  cases bytes[0] < 128, bytes[1] < 128
}

proof fn kind_is_in_first_byte(bytes: [u8], size: Int) {
  require 0 < size <= min(bytes.size, 10)
  claim leb128.value(bytes, size) & 7 == bytes[0] & 7

  if size > 1 { kind_is_in_first_byte(bytes, size - 1) }
}

pub proof fn first_byte_tells(bytes: [u8]) {
  claim if meaning.first_step(bytes) is some(step) {
    is_substitution(bytes[0]) == (step.base is not none)
  }

  if leb128.end(bytes, 0) > 0 { kind_is_in_first_byte(bytes, leb128.end(bytes, 0)) }
}

spec fn goes_on_at(window: [u8], lane: Int) -> Bool { (window.get(lane) else 0) >= 0x80 }

// Whether the first `size` bytes are whole substitutions, of at most three bytes each.
spec fn is_run(window: [u8], size: Int) -> Bool {
  0 <= size <= window.size and not goes_on_at(window, size - 1) and every lane in 0..size {
    (goes_on_at(window, lane - 1) or is_substitution(window[lane]))
      and not (goes_on_at(window, lane)
        and goes_on_at(window, lane + 1)
        and goes_on_at(window, lane + 2))
  }
}

spec fn masks_show_run(goes_on: u32, others: u32, size: Int) -> Bool {
  every lane in 0..32 {
    lane >= size
      or ((lane + 1 < size or not has_bit(goes_on, lane))
        and (has_bit(goes_on, lane - 1) or not has_bit(others, lane))
        and not (has_bit(goes_on, lane)
          and has_bit(goes_on, lane + 1)
          and has_bit(goes_on, lane + 2)))
  }
}

// How many letters a byte of a run stands for.
spec fn letters_in_byte(window: [u8], lane: Int) -> Int {
  bits = Int(window.get(lane) else 0) % 128
  if not goes_on_at(window, lane - 1) { return bits / 8 + 1 }
  if goes_on_at(window, lane - 2) { bits * 2048 } else { bits * 16 }
}

spec fn letters_before(window: [u8], end: Int) -> Int {
  claim 0 <= result <= max(end, 0) * 127 * 2048

  if end <= 0 {
    0
  } else {
    letters_before(window, end - 1) + letters_in_byte(window, end - 1)
  }
}

proof fn short_substitution(bytes: [u8], size: Int) {
  require 1 <= size <= min(bytes.size, 3), is_substitution(bytes[0]), bytes[size - 1] < 128
  require size < 2 or bytes[0] >= 128, size < 3 or bytes[1] >= 128

  spec number = Int(bytes[0]) % 128
    + (if size > 1 { Int(bytes[1]) % 128 * 128 } else { 0 })
    + (if size > 2 { Int(bytes[2]) * 16_384 } else { 0 })
  claim meaning.first_step(bytes) is some(step)
    and step.base is not none
    and step.case is none
    and step.byte_count == size
    and step.copy_size == number / 8

  prove leb128.end(bytes, 0) == size by { unfold leb128.end(bytes, 0) 4 }
  prove leb128.value(bytes, size) == number

  kind_is_in_first_byte(bytes, size)
}

proof fn run_adds_up(window: [u8], start: Int, end: Int) {
  require is_run(window, end), 0 <= start <= end, not goes_on_at(window, start - 1)
  decreases end - start
  claim meaning.only_substitutes(window[start..end])
  claim meaning.letter_count(window[start..end])
    == letters_before(window, end) - letters_before(window, start)

  if start < end {
    size = if window[start] < 128 { 1 } else if not goes_on_at(window, start + 1) { 2 } else { 3 }
    prove meaning.first_step(window[start..end]) is some(step)
        and step.base is not none
        and step.case is none
        and step.byte_count == size
        and step.size() == letters_before(window, start + size) - letters_before(window, start) by {
      short_substitution(window[start..end], size)
    }

    run_adds_up(window, start + size, end)
  }
}
