import random
import ./samples

fn plain_longest_size(text: [u8], query: [u8]) -> Int {
  var longest = 0
  for at in 0..text.size { longest = max(longest, text[at..].common_prefix(query).size) }
  longest
}

test "it finds the longest match that trying every position does" (seed: u32) {
  var rng = random.new(seed), index = Index.new()
  text = samples.awkward_text(edit rng, rng.below(900))
  index.catch_up(text)
  for _ in 0..20 {
    query = samples.random_part(edit rng, text, 120) + samples.random_part(edit rng, text, 30)
    longest = plain_longest_size(text.upper_ascii(), query.upper_ascii())
    if longest >= 20 and query[..20].all(letter => "ACGTacgt".bytes.has(letter)) {
      found = index.longest_match(text, query) else panic("no match")
      expect found.size == longest
      expect text[found.position..][..longest].equals_no_case_ascii(query[..longest])
    } else {
      expect index.longest_match(text, query) is none
    }
  }
}

test "text that's appended is found, and the parts stay few" {
  var text = samples.bases(0, 5000), index = Index.new()
  index.catch_up(text)
  for round in 1..=100 {
    text.append(samples.bases(round, 50))
    index.catch_up(text)
    expect index.parts.size <= 4
  }

  for position in 0..text.size by 50 {
    expect index.longest_match(text, text[position..][..50]) == Match { position, size: 50 }
  }
}

test "a text that's too long for one suffix array gets several" {
  text = samples.bases(0, 1000)
  var index = Index { max_part_size: 300 }
  index.catch_up(text)
  expect index.parts.map(part => part.suffixes.size) == [250, 250, 250, 250]
  expect index.longest_match(text, text[610..650]) == Match { position: 610, size: 40 }
}
