import random
import ./samples

// Returns a text, and the same letters as plain bytes.
fn both_kinds(pieces: [List<u8>]) -> (PackedText, List<u8>) {
  var text = PackedText.new(), plain = List<u8>()
  for piece in pieces {
    text.append_strands(piece)
    plain.append(piece + samples.flipped(piece))
  }

  (text, plain)
}

fn PackedText.part(self, start: Size, end: Size, case: Case = :as_reference) -> List<u8> {
  var out = List.filled(end - start, u8(0))
  @read(start, case, edit out)
  out
}

// Bases in both cases, for long enough that some blocks aren't odd.
fn masked_bases(edit rng: random.Rng, size: Size) -> List<u8> {
  samples.random_bases(edit rng, size)
    .map(base => if rng.chance(0.3) { base.lower_ascii() } else { base })
}

test "any bytes come back, with their other strand" (pieces: List<List<u8>>) {
  (text, plain) = both_kinds(pieces)
  expect text.size == plain.size and text.part(0, text.size) == plain
}

test "a piece can end anywhere near the end of a block, which may be odd" {
  var rng = random.new(1)
  first = masked_bases(edit rng, block_size / 2 + each(-2..=1)) + each("a", "N").bytes
  (text, plain) = both_kinds([first, masked_bases(edit rng, block_size), copy "n".bytes])
  expect text.part(0, text.size) == plain
}

test "reading and comparing agree with plain bytes" (seed: u32, case: Case) {
  var rng = random.new(seed)
  (text, plain) = both_kinds(List.filled_by(3, _ => {
    if rng.chance(0.3) {
      samples.awkward_text(edit rng, rng.below(300))
    } else {
      masked_bases(edit rng, rng.below(3000))
    }
  }))

  for _ in 0..20 {
    // Most parts start near the edge of a block.
    start = (rng.below(5) * block_size - rng.below(200)).clamp(0, plain.size)
    end = min(start + rng.below([10, 100, 500][rng.below(3)]), plain.size)
    var wanted = plain[start..end].map(letter => case.apply(letter))
    expect text.part(start, end, case) == wanted
      and text.exact_size(start, case, wanted) == wanted.size
    var nearby = [u8(0); 32]
    nearby_size = text.peek(start, edit nearby)
    expect nearby[..nearby_size] == plain[start..].first_items(32)
    if wanted.is_empty() { continue }

    at = rng.below(wanted.size)
    expect text.letter(start + at) == plain[start + at]
    wanted[at] ^= letters.case_bit
    expect text.exact_size(start, case, wanted) == at
    expect text.common_size(start, wanted) == wanted.size
    expect text.common_size_before(end, wanted) == wanted.size
    wanted[at] ^= [u8(1), 2, 0x80][rng.below(3)]
    expect text.common_size(start, wanted) == at
    expect text.common_size_before(end, wanted) == wanted.size - 1 - at
  }
}

test "a comparison stops at the text's ends, though the padding would match" {
  (text, _) = both_kinds([copy "TTTTAAAA".bytes])
  expect text.common_size(12, "A".repeat(100)) == 4 and text.common_size(16, "A") == 0
  expect text.common_size_before(4, "T".repeat(100)) == 4
}
