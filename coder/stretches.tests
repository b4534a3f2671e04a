import random
import ./samples

test "an unknown letter ends a stretch, and a short one is left out" {
  text = concat([samples.bases(1, 40), "N", samples.bases(2, 31), "--", "acGT".repeat(8)])
  expect in_text(text, 32).map(stretch => stretch.size) == [40, 32] and in_text("", 32) == []
}

test "the least positions are those that trying every window gives" (values: List<u8>, pick: u8) {
  hashes = [u16(1)].list() + values.repeat(3).map(value => u16(value % 16))
  width = 1 + Int(pick) % hashes.size
  var is_least = List.filled(hashes.size, false)
  for start in 0..=hashes.size - width {
    least = hashes[start..start + width].min()
    for at in start..start + width {
      if hashes[at] == least { is_least[at] = true }
    }
  }

  expected = List.filled_by(hashes.size, at => Size(at)).filter(at => is_least[at])
  expect least_positions(hashes, width) == expected
}

test "a part of a stretch has some of its anchors, on either strand" (seed: u32, extra: u8) {
  var rng = random.new(seed)
  text = samples.awkward_text(edit rng, 900).filter(letter => letters.is_base(letter))
  min_size = 32 + Int(extra % 64)
  if text.size < min_size { return }
  start = rng.between(0, text.size - min_size)
  part = text[start..start + min_size]
  anchors = Stretch.of(text, min_size).anchors

  own = Stretch.of(part, min_size).anchors
  expect not own.is_empty()
  expect own.all(each => anchors.has(Anchor { ..each, position: start + each.position }))
  mirrored = own.map(each => Anchor { ..each, position: min_size - anchor_size - each.position })
  expect Stretch.of(samples.flipped(part), min_size).anchors == mirrored.reversed()
}

test "a long run keeps its first anchors, and few of the rest" {
  positions = in_text("A".repeat(87), 32)[0].anchors.map(anchor => Int(anchor.position))
  expect positions == List.filled_by(16, position => position) + [31, 47, 63]
}
