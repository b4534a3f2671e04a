import random

fn sorted(text: [u8]) -> List<u32> { build(text.map(symbol => u32(symbol)), 128) }

fn plainly_sorted(text: [u8]) -> List<u32> {
  var suffixes = List.filled_by(text.size, at => u32(at))
  suffixes.sort_with((a, b) => text[a..].less(text[b..]))
  suffixes
}

expect sorted("banana") == [5, 3, 1, 0, 4, 2]
expect sorted([]) == []

test "every short text of two letters" {
  for size in 0..=10 {
    for bits in 0..1 << size {
      text = List.filled_by(size, at => u8((bits >> at) & 1))
      expect sorted(text) == plainly_sorted(text)
    }
  }
}

test "any text sorts as it does by comparing suffixes" (bytes: List<u8>) {
  text = bytes.map(byte => byte / 2)
  expect sorted(text) == plainly_sorted(text)
}

test "a text full of repeats, which takes several levels of sorting" (seed: u32) {
  var rng = random.new(seed), text: List<u8> = [0]
  while text.size < 600 {
    start = rng.below(text.size)
    text.append(copy text[start..rng.between(start, text.size)])
    text.push(u8(rng.below(4)))
  }

  expect sorted(text) == plainly_sorted(text)
}
