import random
import ../coder/samples

test "a reference's gaps are its runs of N, in whichever blocks they are" (seed: u32) {
  var rng = random.new(seed), text = PackedText.new()
  var original = samples.random_bases(edit rng, rng.between(1, 6 * block_size))
  for _ in 0..rng.below(6) {
    start = rng.below(original.size)
    original[start..min(start + [1, 100, 5000][rng.below(3)], original.size)].fill(
      "NnR".bytes[rng.below(3)]
    )
  }

  var expected = List<Span>()
  for at, letter in original {
    if letter is not 'N' | 'n' { continue }
    if edit expected.last() is some(last) and last.end == at {
      last.end += 1
    } else {
      expected.push(Span { start: at, end: at + 1 })
    }
  }

  text.append_strands(original)
  expect Gaps.of(original, text).spans == expected
}
