import leb128
import random
import ./checkpoints { Point }
import ./phrases { Writer }
import ./plain_phrases { plainly_decoded, random_phrases }
import ./samples
import ./survey { Survey }

const reference = "ACGTacgtNNACGT"

// A record that owns its parts.
data Stored { coded: List<u8>, survey: Survey, size: Size }

fn Stored.of(coded: [u8], reference_size: Size, seams: [Point] = []) -> Stored? {
  survey = try Survey.of(coded, reference_size, seams)
  Stored { coded, survey, size: survey.outline.size }
}

fn Stored.view(self) -> Record { @survey.record(@coded) }

fn Stored.region(self, start: Size, end: Size) -> List<u8> {
  var text = PackedText.new(), out = List.filled(end - start, u8(0))
  text.append_strands(reference)
  @view().decode(text, start, edit out)
  out
}

const genome = samples.bases(1, 2000) + samples.bases(2, 2200).lower_ascii() + "NNNR".bytes

test "any region is what the plain decoder gives" (seed: u32) {
  var rng = random.new(seed), text = PackedText.new()
  text.append_strands(genome)
  coded = random_phrases(edit rng, text.size)
  whole = plainly_decoded(coded, genome + samples.flipped(genome))
  record = Stored.of(coded, text.size) else panic("refused")
  expect record.size == whole.size
  for round in 0..6 {
    start = if round == 0 { 0 } else { rng.between(0, whole.size) }
    end = if round == 0 { whole.size } else { min(start + rng.below(500), whole.size) }
    var out = List.filled(end - start, u8(0))
    record.view().decode(text, start, edit out)
    expect out == whole[start..end]
  }
}

test "a region that's long enough to be decoded in parts" {
  var writer = Writer.new()
  for _ in 0..9 {
    write_sample(edit writer)
    writer.insert(List.filled(min_parallel_size / 8, u8('-')))
  }

  record = Stored.of(writer.finish(), reference.size) else panic("refused")
  whole = (sample + "-".repeat(min_parallel_size / 8)).repeat(9).into_bytes()
  expect record.region(3, whole.size) == whole[3..]
}

// One of each change, which leaves the decoder as it started.
fn write_sample(edit writer: Writer) {
  writer.copy_letters(2)
  writer.substitute('T')
  writer.copy_letters(2)
  writer.substitute('A')
  writer.set_case(:upper)
  writer.copy_letters(1)
  writer.insert("ggatc")
  writer.set_case(:lower)
  writer.copy_letters(2)
  writer.replace("RR")
  writer.copy_letters(3)
  writer.move(-14)
  writer.set_case(:as_reference)
}

const sample = "ACTTaaGggatctnRRcgt"

test "every region of every kind of phrase" {
  var writer = Writer.new()
  write_sample(edit writer)
  record = Stored.of(writer.finish(), reference.size) else panic("refused")
  expect record.size == sample.size
  for end in 0..=sample.size {
    for start in 0..=end { expect record.region(start, end) == sample.bytes[start..end] }
  }
}

test "regions that start at every distance from a checkpoint" {
  var writer = Writer.new()
  for _ in 0..64 { write_sample(edit writer) }
  record = Stored.of(writer.finish(), reference.size) else panic("refused")
  whole = sample.repeat(64).into_bytes()
  for start in 0..=whole.size {
    end = min(start + 25, whole.size)
    expect record.region(start, end) == whole[start..end]
  }
}

test "uncopied parts span changes of case, and end at a copy or a run" {
  (first, second, third) = ("ACGTACGTacgtacgtRA".repeat(2), "C".repeat(32), "T".repeat(33))
  var writer = Writer.new(), text = PackedText.new()
  writer.insert(first)
  writer.copy_letters(1)
  writer.replace("GG")
  writer.insert("G".repeat(29))
  writer.substitute('A')
  writer.insert("{second}NNNNNNNN{third}")
  record = Stored.of(writer.finish(), reference.size) else panic("refused")
  text.append_strands(reference)
  expect record.view().uncopied(text, 32).map(part => part.utf8_lossy()) == [first, second, third]
  expect record.view().uncopied(text, 34).map(part => part.utf8_lossy()) == [first]
}

test "a record is the same from any seams, and a wrong one is refused" {
  var writer = Writer.new()
  for _ in 0..3 { write_sample(edit writer) }
  coded = writer.finish()
  seams =
    [1, 2].map(count => Point { offset: count * coded.size / 3, position: count * sample.size })
  record = Stored.of(coded, reference.size, seams) else panic("refused")
  expect record.region(0, record.size) == sample.repeat(3).bytes
  expect Stored.of(coded, reference.size, [Point { ..seams[0], cursor: 1 }]) is none
}

fn is_accepted(copy_size: Size, change: fn(edit Writer)) -> Bool {
  var writer = Writer.new()
  writer.copy_letters(copy_size)
  change(edit writer)
  Stored.of(writer.finish(), 10) is not none
}

test "the cursor can reach either end of the reference, and go no further" {
  expect is_accepted(10, (edit writer) => writer.move(-10))
  expect not is_accepted(11, (edit writer) => writer.move(-10))
  expect not is_accepted(10, (edit writer) => writer.move(-11))
  expect not is_accepted(
    0,
    (edit writer) => writer.move(each(11, Int.max_value(), Int.min_value())),
  )
  expect is_accepted(9, (edit writer) => writer.substitute('A'))
  expect not is_accepted(10, (edit writer) => writer.substitute('A'))
  expect not is_accepted(9, (edit writer) => writer.replace("NN"))
  expect is_accepted(10, (edit writer) => writer.insert("NN"))
}

test "any bytes are either refused, or decode to as many letters as they say" (coded: List<u8>) {
  if Stored.of(coded, reference.size) is some(record) {
    size = min(record.size, 1000)
    expect record.region(record.size - size, record.size).size == size
  }
}

test "runs that add up to more than any size are refused" {
  var run: List<u8> = [5]
  leb128.put(edit run, (1 << 55) * 4 + 2)
  run.push('N')
  expect Stored.of(run, 0)?.size == 1 << 55 and Stored.of(run.repeat(3), 0) is none
}
