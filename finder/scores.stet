// Weighs two ways of pairing letters against each other.
import ../coder/letters { is_base }
import ./blocks { Block }
import ./differences { is_alike }
import ./reading { Reading }

// So a substitution pays for itself once three more letters match. An unknown letter scores 0.
const match_score = 1
const mismatch_score = -3

// A comparison stops once it's this far below its best.
const max_drop = 40

// Most comparisons stop within this many letters.
const batch_size = 64

// The new pairs do best if the first `best_size` of them are taken, and then gain `best_gain`.
// `whole_gain` is for taking them all, and is none if the comparison stopped early.
pub data Comparison { best_size: Int, best_gain: Int, whole_gain: Int? }

// Compares the new pairs with the old ones, which they replace one for one. If there are fewer old
// ones, the first new ones replace nothing.
pub fn compare(reading: Reading, new: Block, replaced: Block) -> Comparison {
  free = new.size - replaced.size
  var so_far = Progress {}
  while so_far.size < new.size and not so_far.is_hopeless() {
    (start, end) = (so_far.size, min(so_far.size + batch_size, new.size))
    won = scores_of(reading, new.part(start, end))
    lost = scores_of(reading, replaced.part(max(start - free, 0), max(end - free, 0)))
    for at, score in won {
      so_far.add(1, score, lost.get(at - (won.size - lost.size)) else 0)
      if so_far.is_hopeless() { return so_far.comparison() }
    }

    // In a gap, each pair gains the same, so only the last can be the best or too far below it.
    in_new = gap_pairs(reading, new.part(end, new.size))
    in_old = if end < free {
      GapPairs { size: free - end, score: 0 }
    } else {
      gap_pairs(reading, replaced.part(end - free, replaced.size))
    }

    size = min(in_new.size, in_old.size)
    if size > 0 { so_far.add(size, in_new.score, in_old.score) }
  }

  so_far.comparison()
}

// How many pairs a comparison has passed and what they gain, and the same for its best so far.
data Progress { size: Int = 0, gain: Int = 0, best_size: Int = 0, best_gain: Int = 0 }

// Passes `count` new pairs that each score `won`, in place of old ones that each scored `lost`. A
// tie goes to the new ones, unless it ends in a mismatch.
inline fn Progress.add(edit self, count: Int, won: Int, lost: Int) {
  @size += count
  @gain += count * (won - lost)
  if @gain >= @best_gain and won >= 0 { (@best_size, @best_gain) = (@size, @gain) }
}

inline fn Progress.is_hopeless(self) -> Bool { @gain < @best_gain - max_drop }

fn Progress.comparison(self) -> Comparison {
  whole_gain = if @is_hopeless() { none } else { some(@gain) }
  Comparison { best_size: @best_size, best_gain: @best_gain, whole_gain }
}

// Some pairs in a row whose letters of the sequence are all N, and that each have that score.
data GapPairs { size: Int, score: Int }

// Those that the block starts with.
fn gap_pairs(reading: Reading, block: Block) -> GapPairs {
  size = if block.size > 0 { min(reading.gap_size(block.position), block.size) } else { 0 }
  if size == 0 { return GapPairs { size, score: 0 } }
  run = reading.gaps.run_at(block.strand, block.cursor)
  GapPairs {
    size: min(size, run.end - block.cursor),
    score: if run.is_gap { match_score } else { 0 },
  }
}

// How many of the letters right after the block match too, up to a limit.
pub fn matching_after(reading: Reading, block: Block, limit: Int) -> Int {
  more = block.following(min(limit, reading.room_after(block)))
  var start = 0
  while start < more.size {
    end = min(start + batch_size, more.size)
    scores = scores_of(reading, more.part(start, end))
    if scores.find_where(score => score != match_score) is some(at) { return start + at }
    in_gap = gap_pairs(reading, more.part(end, more.size))
    start = if in_gap.score == match_score { end + in_gap.size } else { end }
  }

  more.size
}

pub fn matching_before(reading: Reading, block: Block, limit: Int) -> Int {
  matching_after(reading.turned(), reading.turn_block(block), limit)
}

pub fn scores_of(reading: Reading, block: Block) -> List<Int> {
  own = reading.letters(block.position, block.end())
  theirs = reading.reference(block.strand, block.cursor, block.cursor_end())
  List.filled_by(block.size, at => score_of(own[at], theirs[at]))
}

fn score_of(a: u8, b: u8) -> Int {
  if is_alike(a, b) { match_score } else if is_base(a) and is_base(b) { mismatch_score } else { 0 }
}
