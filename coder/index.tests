import random
import ./samples

fn packed(piece: [u8]) -> PackedText {
  var text = PackedText.new()
  text.append_strands(piece)
  text
}

fn plain_longest_size(text: [u8], query: [u8]) -> Int {
  var longest = 0
  for at in 0..text.size by 12 { longest = max(longest, text[at..].common_prefix(query).size) }
  longest
}

// Letters from a sample on, and then some from anywhere.
fn random_query(edit rng: random.Rng, text: [u8]) -> List<u8> {
  start = 12 * rng.between(0, text.size / 12)
  text[start..].first_items(rng.below(120)) + samples.random_part(edit rng, text, 30)
}

test "it finds the longest match that trying every sample does" (seed: u32) {
  var rng = random.new(seed), index = Index.new()
  piece = samples.awkward_text(edit rng, rng.below(900)).filter(letter => letters.is_base(letter))
  (text, plain) = (packed(piece), piece + samples.flipped(piece))
  index.catch_up(text)
  for _ in 0..20 {
    query = random_query(edit rng, plain)
    longest = plain_longest_size(plain.upper_ascii(), query.upper_ascii())
    if longest >= 16 {
      found = index.longest_match(text, query) else panic("no match")
      expect found.size == longest
      expect plain[found.position..][..longest].equals_no_case_ascii(query[..longest])
    } else {
      expect index.longest_match(text, query) is none
    }
  }
}

// Whether a sample has the query's seed only by the made-up code of an unknown letter.
fn has_false_seed(text: PackedText, plain: [u8], query: [u8]) -> Bool {
  List.filled_by(samples_in(text), sample => sample).any(sample => {
    sparse_suffixes.seed_of(text.codes, sample) == seed_of(query)
      and not plain[12 * sample..].starts_with(query[..16])
  })
}

test "among unknown letters, a match is real and whole, and is likely" (seed: u32) {
  var rng = random.new(seed), index = Index.new()
  piece = samples.awkward_text(edit rng, rng.below(900))
  (text, plain) = (packed(piece), (piece + samples.flipped(piece)).upper_ascii())
  index.catch_up(text)
  for _ in 0..20 {
    (gap, query) = (rng.below(64), random_query(edit rng, plain))
    starts_with_bases = query.size >= 16 and query[..16].all(letter => letters.is_base(letter))
    if index.longest_match(text, query) is some(found) {
      expect starts_with_bases and found.size >= 16
      expect plain[found.position..].common_prefix(query).size == found.size
      expect (index.likely_starts(concat(["-".repeat(gap), query]), 64) >> gap) & 1 == 1
    } else if starts_with_bases and plain_longest_size(plain, query) >= 16 {
      expect has_false_seed(text, plain, query)
    }
  }
}

test "text that's appended is found, and the parts stay few" {
  var plain = samples.bases(0, 2500), text = packed(plain), index = Index.new()
  plain.append(samples.flipped(plain))
  index.catch_up(text)
  for round in 1..=100 {
    piece = samples.bases(round, 25)
    text.append_strands(piece)
    plain.append(piece + samples.flipped(piece))
    index.catch_up(text)
    expect index.parts.size <= 4
  }

  for position in 0..=plain.size - 16 by 12 {
    query = plain[position..].first_items(50)
    expect index.longest_match(text, query) == Match { position, size: query.size }
    expect index.likely_starts(query, 1) == 1
  }
}

test "a text that's too long for one suffix array gets several" {
  piece = samples.bases(0, 602)
  text = packed(piece)
  var index = Index { max_part_size: 30 }
  index.catch_up(text)
  expect index.parts.map(part => part.suffixes.samples.size) == [25, 25, 25, 25]
  expect index.longest_match(text, piece[360..400]) == Match { position: 360, size: 40 }
}

test "the letters after the last seed count in the order" {
  (seed, filler) = (samples.bases(1, 16), samples.bases(2, 8))
  ending = concat([seed, "GGGGGG"])
  rivals = ["GGGGGA", "GGGGGC", "GGGGGT"].flat_map(rest => concat([seed, rest, "AA"]))

  // The other strand ends with `ending`, from the last sample on.
  text = packed(concat([samples.flipped(ending), filler[..2], rivals, filler[..5]]))
  var index = Index.new()
  index.catch_up(text)
  expect index.longest_match(text, ending) == Match { position: text.size - 22, size: 22 }
}
