fn inserted(text: [u8]) -> List<u8> {
  var writer = Writer.new()
  writer.insert(text)
  writer.finish()
}

test "the format, worked by hand" {
  var writer = Writer.new()
  writer.copy_letters(5)
  writer.substitute('G')
  writer.copy_letters(2047)
  writer.substitute('A')
  writer.move(-2)
  writer.set_case(:lower)
  writer.replace("NNN")
  writer.copy_letters(1)
  expect writer.finish() == [5 * 8 + 3, 0xf8, 0x7f, 4, 3, 7, 2, 6, 3 * 4 + 2, 'N', 1 * 8 + 4, 0]
}

test "each stretch of letters gets the form that suits it" {
  expect inserted("ACTGC") == [5, 5 * 4, 0b11_10_01_00, 0b01]
  expect inserted("g") == [5, 1 * 4 + 1, 0b11]
  expect inserted("aR-NNNNNNNN") == [5, 3 * 4 + 3, 'a', 'R', '-', 5, 8 * 4 + 2, 'N']
  expect inserted("") == []
}

type Letter = u8 where it is 'A' | 'C' | 'g' | 't' | 'N' | 0 | 0xff

test "literals spell what was written" (runs: List<(Letter, u8)>) {
  text = runs.flat_map(((letter, size)) => List<u8>.filled(size % 12, letter))
  bytes = inserted(text)
  var offset = 0, spelled = List<u8>()
  while offset < bytes.size {
    phrase = read_phrase(bytes, edit offset) else panic("not a phrase")
    :insert(literal) = phrase.change else panic("not an insertion")
    var out = List.filled(literal.size, u8(0))
    half = literal.size / 2
    literal.spell(0, edit out[..half])
    literal.spell(half, edit out[half..])
    spelled.append(out)
  }

  expect spelled == text
}

fn is_phrase(bytes: [u8]) -> Bool {
  var offset = 0
  read_phrase(bytes, edit offset) is not none
}

test "a phrase that's cut short or names no case is refused" {
  whole = inserted("ACGTACGTACGT")
  expect is_phrase(whole) and is_phrase([7, 2])
  for size in 0..whole.size { expect not is_phrase(whole[..size]) }
  expect not is_phrase([0x80]) and not is_phrase([4]) and not is_phrase([7, 3])
}

type Head = u8 where it is 0 | 3 | 4 | 0x7b | 0x80 | 0x81 | 0xfb | 0xff

test "leading substitutions add up as they do one at a time" (heads: List<Head>, tail: u8) {
  var window = heads.repeat(4).map(head => u8(head))
  window.grow_to(window_size, tail)
  window.truncate(window_size)
  var count = 0, byte_count = 0, letter_count = 0, offset = 0
  while read_phrase(window, edit offset) is some(phrase)
      and phrase.change is :substitute(_)
      and offset - byte_count <= 3 {
    (count, byte_count) = (count + 1, offset)
    letter_count += phrase.copy_size + 1
  }

  expect leading_substitutions(window) == Substitutions { count, byte_count, letter_count }
}
