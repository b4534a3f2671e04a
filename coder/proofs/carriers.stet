// A sequence that carries a stretch carries each part of it, and its other strand.
part of carriers

proof fn part_is_at(whole: [u8], part: [u8], start: Int) {
  require appears_at(whole, part, start)
  claim has_part(whole, part)
}

proof fn part_of_part_at(a: [u8], b: [u8], c: [u8], inner: Int) {
  require has_part(a, b), appears_at(b, c, inner)
  claim has_part(a, c)

  prove every outer in 0..a.size + 1 {
    if appears_at(a, b, outer) { has_part(a, c) }
  } by {
    part_is_at(a, c, outer + inner)
  }
}

proof fn part_of_part(a: [u8], b: [u8], c: [u8]) {
  claim if has_part(a, b) and has_part(b, c) { has_part(a, c) }

  if not has_part(a, b) { return }
  prove every inner in 0..b.size + 1 {
    if appears_at(b, c, inner) { has_part(a, c) }
  } by {
    part_of_part_at(a, b, c, inner)
  }
}

pub proof fn whole_carries(sequence: [u8], part: [u8], stretch: [u8]) {
  require has_part(sequence, part), carries(part, stretch)
  claim carries(sequence, stretch)

  part_of_part(uppercase(sequence), uppercase(part), stretch)
}

pub proof fn carries_part(sequence: [u8], stretch: [u8], part: [u8], start: Int) {
  require carries(sequence, stretch), appears_at(stretch, part, start)
  claim carries(sequence, part)

  part_is_at(flipped(stretch), flipped(part), stretch.size - start - part.size)
  part_of_part(uppercase(sequence), stretch, part)
}

// The codes of `b` from `b_start` up to `b_end` are some of those of `a`, from `at` on.
pub proof fn carries_same_codes(
  sequence: [u8],
  a: [u8],
  a_start: Int,
  a_end: Int,
  at: Int,
  b: [u8],
  b_start: Int,
  b_end: Int,
) {
  require carries_codes(sequence, a, a_start, a_end), b_start <= b_end
  require a_start <= at, at + b_end - b_start <= a_end
  require codes.are_same(a, at, b, b_start, b_end - b_start)
  claim carries_codes(sequence, b, b_start, b_end)

  carries_part(sequence, bases_in(a, a_start, a_end), bases_in(b, b_start, b_end), at - a_start)
}

// Bases carry their own codes, and those of their other strand.
pub proof fn carries_own_codes(text: [u8], own: [u8], other: [u8]) {
  require every letter in text { letters.is_base(letter) }
  require every at in 0..text.size { codes.code_at(own, at) == letters.code(text[at]) }
  require every at in 0..text.size { codes.code_at(other, at) == letters.code(flipped(text)[at]) }
  claim carries_codes(text, own, 0, text.size) and carries_codes(text, other, 0, text.size)

  prove every at in 0..text.size {
    flipped(bases_in(other, 0, text.size))[at] == uppercase(text)[at]
  }

  part_is_at(uppercase(text), bases_in(own, 0, text.size), 0)
}

// Carriers with different numbers are each counted.
pub proof fn each_is_counted(sequences: [List<u8>], stretch: [u8], numbers: [Size]) {
  require numbers.all_distinct(number => number)
  require every number in numbers {
    number < sequences.size and carries(sequences[number], stretch)
  }

  decreases sequences.size
  claim count(sequences, stretch) >= numbers.size

  if numbers.size > 0 {
    last = sequences.size - 1
    if numbers.find_where(number => number == last) is some(at) {
      each_is_counted(sequences[..last], stretch, numbers.without(at))
    } else {
      each_is_counted(sequences[..last], stretch, numbers)
    }
  }
}
