import random
import ./plain_parser
import ./samples

// Codes the sequence, and checks that it comes back.
fn coded(sequence: [u8], original: [u8], min_part_size: Size = 1 << 18) -> List<u8> {
  var reference = Reference.new()
  reference.append(original)
  reference.update_index()
  (bytes, survey) = encode(sequence, reference, min_part_size)
  var decoded = List.filled(survey.outline.size, u8(0))
  survey.record(bytes).decode(reference.text, 0, edit decoded)
  expect decoded == sequence
  bytes
}

const genome = samples.bases(1, 2000)

fn spliced(start: Size, end: Size, replacement: [u8]) -> List<u8> {
  concat([genome[..start], replacement, genome[end..]])
}

// How many more bytes it takes to code the sequence than the genome itself.
fn extra_cost(sequence: [u8]) -> Int { coded(sequence, genome).size - coded(genome, genome).size }

test "any bytes come back, whatever the reference" (sequence: List<u8>, original: List<u8>) {
  _ = coded(sequence, original)
  _ = coded(original + sequence, original)
}

test "a changed copy of an awkward reference comes back" (seed: u32, change_count: u8) {
  var rng = random.new(seed)
  original = samples.awkward_text(edit rng, rng.below(1200))
  _ = coded(samples.mutated(edit rng, original, change_count % 40), original)
}

test "it comes back wherever it's cut into parts" (seed: u32, change_count: u8, part_size: u8) {
  var rng = random.new(seed)
  original = samples.awkward_text(edit rng, rng.below(1200))
  _ = coded(samples.mutated(edit rng, original, change_count % 40), original, Int(part_size) + 1)
}

test "a cut costs nothing, and leaves a new stretch whole" {
  sequence = each(copy genome, samples.flipped(genome), spliced(500, 500, samples.bases(2, 400)))
  expect coded(sequence, genome, each(100, 333)) == coded(sequence, genome)
}

test "small changes are coded just as the plain parser codes them" (seed: u32) {
  var rng = random.new(seed), sequence = List<u8>()
  original = samples.bases(seed, 600) + samples.bases(Int(seed) + 1, 600).lower_ascii()
  for part in original.chunks(100) {
    spelled = [samples.random_bases(edit rng, rng.below(4)), rng.bytes(1)][rng.below(2)]
    rest = part[50 + rng.below(4)..]
    sequence.append(concat([
      part[..50],
      spelled,
      if rng.chance(0.2) { rest.lower_ascii() } else { copy rest },
    ]))
  }

  expect coded(sequence, original) == plain_parser.encode(sequence, original)
}

test "changes of every kind take no more bytes in all than a search of every position gives" {
  var rng = random.new(1), size = 0, plain_size = 0
  for _ in 0..30 {
    original = samples.awkward_text(edit rng, 1000)
    sequence = samples.mutated(edit rng, original, 15)
    size += coded(sequence, original).size
    plain_size += plain_parser.encode(sequence, original).size
  }

  expect size <= plain_size
}

test "every byte can take the place of a base, in each case" {
  original = concat([genome[..30], genome[30..60].lower_ascii()])
  var sequence = each(copy original, original.upper_ascii(), original.lower_ascii())
  for byte in 0..256 {
    sequence[15] = u8(byte)
    sequence[45] = u8(byte)
    _ = coded(sequence, original)
  }
}

test "a whole strand takes a few bytes" {
  expect coded(genome, genome).size == 3
  expect coded(samples.flipped(genome), genome).size == 6
  expect coded("", genome) == []
}

test "a copy that resumes after a small change is cheap" {
  expect extra_cost(spliced(900, 901, samples.flipped(genome[900..901]))) == 2
  expect extra_cost(spliced(900, 905, "")) == 3
  expect extra_cost(spliced(900, 900, "GATC")) == 4
  expect extra_cost(spliced(900, 901, "R")) == 4
}

test "substitutions that are close together take a byte each" {
  var sequence = copy genome
  for at in [900, 901, 905, 910] { sequence[at] = letters.complement(sequence[at]) }
  expect extra_cost(sequence) == 2 + 3
}

test "a large change costs little more than its new letters" {
  expect extra_cost(spliced(500, 1500, "N".repeat(1000))) == 5
  expect extra_cost(spliced(500, 1500, "")) == 4
  expect extra_cost(spliced(500, 1500, samples.flipped(genome[500..1500]))) == 8
  expect extra_cost(spliced(500, 500, samples.bases(2, 400))) == 4 + 400 / 4
}

test "a match of 27 bases is found at any offset, on either strand" {
  piece = each(copy genome[700..727], samples.flipped(genome[700..727]))
  for offset in 20..28 {
    gap = "N".repeat(offset)

    // The two runs take 3 and 4 bytes, and the move 3.
    expect coded(concat([gap, piece, gap]), genome).size == 10
  }
}

test "lowercase is free where the reference has it, and cheap where they differ" {
  masked = spliced(500, 1500, genome[500..1500].lower_ascii())
  expect coded(masked, masked).size == 3
  expect coded(genome, masked).size == 3 + 3
  expect coded(masked, genome).size == 3 + 6
}
