import leb128
import ./phrases { Writer }

const reference = "ACGTacgtNNACGT"

fn Record.region(self, start: Size, end: Size) -> List<u8> {
  var out = List<u8>()
  @decode(reference, Span { start, end }, edit out)
  out
}

// One of each change, which leaves the decoder as it started.
fn write_sample(edit writer: Writer) {
  writer.copy_letters(2)
  writer.substitute('T')
  writer.copy_letters(2)
  writer.substitute('A')
  writer.set_case(:upper)
  writer.copy_letters(1)
  writer.insert("ggatc")
  writer.set_case(:lower)
  writer.copy_letters(2)
  writer.replace("RR")
  writer.copy_letters(3)
  writer.move(-14)
  writer.set_case(:as_reference)
}

const sample = "ACTTaaGggatctnRRcgt"

test "every region of every kind of phrase" {
  var writer = Writer.new()
  write_sample(edit writer)
  record = Record.of(writer.finish(), reference.size) else panic("refused")
  expect record.size == sample.size
  for end in 0..=sample.size {
    for start in 0..=end { expect record.region(start, end) == sample.bytes[start..end] }
  }
}

test "regions that start at every distance from a checkpoint" {
  var writer = Writer.new()
  for _ in 0..64 { write_sample(edit writer) }
  record = Record.of(writer.finish(), reference.size) else panic("refused")
  whole = sample.repeat(64).into_bytes()
  expect record.checkpoints.size == 9
  for start in 0..=whole.size {
    end = min(start + 25, whole.size)
    expect record.region(start, end) == whole[start..end]
  }
}

test "uncopied parts span changes of case, and end at a copy or a run" {
  var writer = Writer.new()
  writer.insert("ACGTACGTacgtacgtRA")
  writer.copy_letters(1)
  writer.replace("GG")
  writer.substitute('A')
  writer.insert("CCCCCCCCNNNNNNNNTTT")
  record = Record.of(writer.finish(), reference.size) else panic("refused")
  expect record.uncopied(3).map(part => part.utf8_lossy())
    == ["ACGTACGTacgtacgtRA", "CCCCCCCC", "TTT"]
}

fn is_accepted(copy_size: Size, change: fn(edit Writer)) -> Bool {
  var writer = Writer.new()
  writer.copy_letters(copy_size)
  change(edit writer)
  Record.of(writer.finish(), 10) is not none
}

test "the cursor can reach either end of the reference, and go no further" {
  expect is_accepted(10, (edit writer) => writer.move(-10))
  expect not is_accepted(11, (edit writer) => writer.move(-10))
  expect not is_accepted(10, (edit writer) => writer.move(-11))
  expect not is_accepted(
    0,
    (edit writer) => writer.move(each(11, Int.max_value(), Int.min_value())),
  )
  expect is_accepted(9, (edit writer) => writer.substitute('A'))
  expect not is_accepted(10, (edit writer) => writer.substitute('A'))
  expect not is_accepted(9, (edit writer) => writer.replace("NN"))
  expect is_accepted(10, (edit writer) => writer.insert("NN"))
}

test "any bytes are either refused, or decode to as many letters as they say" (coded: List<u8>) {
  if Record.of(coded, reference.size) is some(record) {
    size = min(record.size, 1000)
    expect record.region(record.size - size, record.size).size == size
  }
}

test "runs that add up to more than any size are refused" {
  var run: List<u8> = [5]
  leb128.put(edit run, (1 << 55) * 4 + 2)
  run.push('N')
  expect Record.of(run, 0)?.size == 1 << 55 and Record.of(run.repeat(3), 0) is none
}
