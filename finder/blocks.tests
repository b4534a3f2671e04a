import random
import ../coder/phrases { Writer }
import ../coder/plain_phrases { random_phrases }

test "a block runs on through substitutions and small replacements, and ends at other changes" {
  var writer = Writer.new()
  for _ in 0..40 {
    writer.copy_letters(9)
    writer.substitute('A')
  }

  writer.replace("NNN")
  writer.set_case(:lower)
  writer.copy_letters(97)
  writer.insert("GG")
  writer.copy_letters(20)
  writer.replace("N".repeat(17))
  writer.copy_letters(10)
  expect copied_blocks(writer.finish(), 1000) == [
    Block { position: 0, strand: :same, cursor: 0, size: 500 },
    Block { position: 502, strand: :same, cursor: 500, size: 20 },
    Block { position: 539, strand: :same, cursor: 537, size: 10 },
  ]
}

test "a copy is split between the strands, and ends where the added stretches start" {
  var writer = Writer.new()
  writer.move(70)
  writer.copy_letters(200)
  expect copied_blocks(writer.finish(), 100) == [
    Block { position: 0, strand: :same, cursor: 70, size: 30 },
    Block { position: 30, strand: :other, cursor: 0, size: 100 },
  ]
}

test "the blocks of any phrases are in order, and pair each letter that's copied" (seed: u32) {
  var rng = random.new(seed)
  coded = random_phrases(edit rng, 3000)
  blocks = copied_blocks(coded, 1000)
  for number, block in blocks {
    expect block.size > 0 and 0 <= block.cursor and block.cursor_end() <= 1000
    expect block.position >= (blocks.get(number - 1)?.end() else 0)
  }

  var offset = 0, position = 0, cursor = 0
  while phrases.read_phrase(coded, edit offset) is some(phrase) {
    for at in 0..min(phrase.copy_size, 2000 - cursor) {
      block = blocks.first_where(each => each.end() > position + at) else panic("no block")
      expect block.position <= position + at
      expect 1000 * Int(block.strand) + block.cursor + position - block.position == cursor
    }

    position += phrase.copy_size + phrase.change.size()
    cursor += phrase.copy_size + phrase.change.shift()
  }
}
