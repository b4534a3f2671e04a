// Weighs two ways of pairing letters against each other.
import ../coder/letters { is_base }
import ./blocks { Block }
import ./differences { is_alike }
import ./reading { Reading }

// So a substitution pays for itself once three more letters match. An unknown letter scores 0.
const match_score = 1
const mismatch_score = -3

// A comparison stops once it's this far below its best.
const max_drop = 40

// Most comparisons stop within this many letters.
const batch_size = 64

// The new pairs do best if the first `best_size` of them are taken, and then gain `best_gain`.
// `whole_gain` is for taking them all, and is none if the comparison stopped early.
pub data Comparison { best_size: Int, best_gain: Int, whole_gain: Int? }

// Compares the new pairs with the old ones, which they replace one for one. If there are fewer old
// ones, the first new ones replace nothing. A tie goes to the new ones, unless it ends in a
// mismatch.
pub fn compare(reading: Reading, new: Block, replaced: Block) -> Comparison {
  free = new.size - replaced.size
  var gain = 0, best_size = 0, best_gain = 0
  for start in 0..new.size by batch_size {
    end = min(start + batch_size, new.size)
    won = scores_of(reading, new.part(start, end))
    lost = scores_of(reading, replaced.part(max(start - free, 0), max(end - free, 0)))
    for at, score in won {
      gain += score - (lost.get(at - (won.size - lost.size)) else 0)
      if gain < best_gain - max_drop {
        return Comparison { best_size, best_gain, whole_gain: none }
      }

      if gain >= best_gain and score >= 0 { (best_size, best_gain) = (start + at + 1, gain) }
    }
  }

  Comparison { best_size, best_gain, whole_gain: gain }
}

// How many of the letters right after the block match too, up to a limit.
pub fn matching_after(reading: Reading, block: Block, limit: Int) -> Int {
  more = block.following(min(limit, reading.room_after(block)))
  for start in 0..more.size by batch_size {
    scores = scores_of(reading, more.part(start, min(start + batch_size, more.size)))
    if scores.find_where(score => score != match_score) is some(at) { return start + at }
  }

  more.size
}

pub fn matching_before(reading: Reading, block: Block, limit: Int) -> Int {
  matching_after(reading.turned(), reading.turn_block(block), limit)
}

pub fn scores_of(reading: Reading, block: Block) -> List<Int> {
  own = reading.letters(block.position, block.end())
  theirs = reading.reference(block.strand, block.cursor, block.cursor_end())
  List.filled_by(block.size, at => score_of(own[at], theirs[at]))
}

fn score_of(a: u8, b: u8) -> Int {
  if is_alike(a, b) { match_score } else if is_base(a) and is_base(b) { mismatch_score } else { 0 }
}
