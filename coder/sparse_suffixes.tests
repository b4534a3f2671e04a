import random
import ./letters
import ./samples

// Sorts the samples by comparing their endings, and checks the array and its bounds against that.
fn check(bases: [u8]) {
  count = max(bases.size - 4, 0) / stride
  var text = List.filled(bases.size.ceil_div(4), u8(0))
  codes.pack(bases, edit text)
  sorted = SparseSuffixes.of(text, bases.size)

  plain = bases.map(base => u8(letters.code(base)))
  var expected = List.filled_by(count, sample => u32(sample))
  expected.sort_with((a, b) => plain[stride * Int(a)..].less(plain[stride * Int(b)..]))
  expect sorted.samples == expected
  for slot, sample in expected {
    slots = sorted.slots(seed_of(text, sample))
    expect slots.start <= slot < slots.end
  }
}

test "any bases sort as they do by comparing endings" (bytes: List<u8>) {
  check(concat(["ACGT", bytes.map(byte => letters.bases[byte & 3])]))
}

test "a run of one base is all ties, up to the text's end" {
  check(List.filled(each(0, 16, 27, 28, 100, 701), each(u8('A'), u8('G'))))
}

test "a text full of long repeats" (seed: u32) {
  var rng = random.new(seed), text = samples.random_bases(edit rng, stride)
  while text.size < 1500 {
    // A repeat only makes ties if it's in step with the samples.
    start = rng.below(text.size / stride)
    text.append(copy text[start * stride..rng.between(start, text.size / stride) * stride])
    text.append(samples.random_bases(edit rng, stride * rng.below(2)))
    if rng.chance(0.5) { text[rng.below(text.size)] = 'A' }
  }

  check(text)
}

test "a text with several batches and groups" {
  set_time_limit(120s)
  repeat = samples.bases(2, 50 * stride)
  check(concat([repeat, samples.bases(1, batch_size * stride), repeat, "AC".repeat(300), repeat]))
}
