import random { Rng }
import ../coder/parser
import ../coder/reference { Reference }
import ../coder/samples
import ./gaps { Gaps }
import ./strands { Strand }

// The comparison a letter at a time, with no gaps passed.
fn plainly_compared(reading: Reading, new: Block, replaced: Block) -> Comparison {
  lost = List.filled(new.size - replaced.size, 0) + scores_of(reading, replaced)
  var gain = 0, best_size = 0, best_gain = 0
  for at, score in scores_of(reading, new) {
    gain += score - lost[at]
    if gain < best_gain - max_drop { return Comparison { best_size, best_gain, whole_gain: none } }
    if gain >= best_gain and score >= 0 { (best_size, best_gain) = (at + 1, gain) }
  }

  Comparison { best_size, best_gain, whole_gain: gain }
}

fn with_gaps(edit rng: Rng, take letters: List<u8>) -> List<u8> {
  for _ in 0..rng.below(6) {
    start = rng.below(letters.size)
    end = min(start + rng.below([4, 100, 700][rng.below(3)]), letters.size)
    letters[start..end].fill("NNNnR".bytes[rng.below(5)])
  }

  letters
}

test "passing gaps in one step gives what comparing each letter does" (seed: u32) {
  var rng = random.new(seed), reference = Reference.new()
  original = with_gaps(edit rng, samples.random_bases(edit rng, 1500))
  reference.append(original)
  reference.update_index()
  changed = with_gaps(edit rng, samples.mutated(edit rng, original, rng.below(5)))
  (coded, survey) =
    parser.encode(if rng.chance(0.5) { samples.flipped(changed) } else { changed }, reference)
  (record, gaps) = (survey.record(coded), Gaps.of(original, reference.text))
  stored = Reading.new(record, reference.text, original, gaps)
  for _ in 0..30 {
    reading = if rng.chance(0.5) { stored.turned() } else { stored }
    position = rng.below(reading.size())
    cursor = (position + rng.between(-1, 1) * rng.below(100)).clamp(0, original.size)
    start = Block { position, strand: Strand.all[rng.below(2)], cursor, size: 0 }
    new = start.following(reading.room_after(start))
    size = rng.below(2) * rng.between(0, new.size)
    replaced = Block {
      ..new.part(new.size - size, new.size),
      cursor: rng.between(0, original.size - size),
    }

    expect compare(reading, new, replaced) == plainly_compared(reading, new, replaced)
    expect matching_after(reading, start, new.size)
      == (scores_of(reading, new).find_where(score => score != match_score) else new.size)
  }
}
