// Decides how many of a sequence's last letters are paired.
//
// The parser codes any short tail as small changes, whatever its letters are. At the sequence's
// start it waits for a long match instead. So the pairs are cut back to some that are sure, and
// grown again by a rule that doesn't depend on the strand.
import ../coder/phrases { max_small_change }
import ./blocks { Block }
import ./junctions
import ./reading { Reading, min_evidence }
import ./scores

// The pairs are cut back by no more letters than this.
const max_cut = 100

// Fewer letters show an insertion or a deletion if they end both the sequence and the reference,
// since they can only be in one position.
const min_closing_size = 6

// Pairs the last letters again, and leaves out a segment that was only long enough with its tail.
pub fn with_last_paired(reading: Reading, paired: [Block]) -> List<Block> {
  var count: Int = paired.size
  for last in reverse blocks.segments(paired) {
    count -= last.size
    segment = regrown(reading, last)
    if reading.is_evidence(blocks.span(segment)) {
      return paired[..count].list() + segment.filter(block => block.size > 0)
    }
  }

  []
}

// Pairs the last letters for as long as they mostly match or are unknown, also after a small
// insertion or deletion. It pairs all of them if they're as many as the reference's.
fn regrown(reading: Reading, segment: [Block]) -> List<Block> {
  var grown = cut_back(reading, segment)
  while edit grown.last() is some(last) {
    rest = last.following(reading.room_after(last))
    if rest.end() == reading.size() and rest.cursor_end() == reading.original.size {
      last.size += rest.size
      return grown
    }

    last.size += scores.compare(reading, rest, rest.following(0)).best_size
    next = resumed(reading, last) else resumed_sooner(reading, last) else break
    last.size = min(last.size, min(next.position - last.position, next.cursor - last.cursor))
    grown.push(next)
  }

  if closing(reading, grown[grown.size - 1]) is some(rest) { grown.push(rest) }
  grown
}

// Ends the segment where its last sure pairs start, or else its best ones.
fn cut_back(reading: Reading, segment: [Block]) -> List<Block> {
  limit = segment[segment.size - 1].end() - max_cut
  var count = segment.size, size = 0, best_gain = 0
  for number, block in reverse segment {
    start = max(limit - block.position, 0)
    if start >= block.size or best_gain >= min_evidence { break }
    var gain = 0
    for at, score in reverse scores.scores_of(reading, block.part(start, block.size)) {
      gain = max(gain + score, 0)
      if gain >= best_gain { (count, size, best_gain) = (number + 1, start + at, gain) }
      if gain >= min_evidence { break }
    }
  }

  segment[..count - 1].list() + [segment[count - 1].part(0, size)]
}

// Looks no further than the reference's next gap, since any gap matches another.
fn resumed(reading: Reading, last: Block) -> Block? {
  cursor = last.cursor_end() + reading.distance_to_gap(last.following(0))
  junctions.resumed(reading, last, Block { ..last, position: reading.size(), cursor })
}

// The block may have grown past an insertion or a deletion, over letters that are unknown or match
// by chance. So this looks from the first of its last few pairs that doesn't match.
fn resumed_sooner(reading: Reading, last: Block) -> Block? {
  kept = last.part(0, max(last.size - 2 * max_small_change, 0))
  size = kept.size + scores.matching_after(reading, kept, last.size - kept.size)
  if size == last.size { return none }
  next = try resumed(reading, last.part(0, size))
  (won, lost) =
    (scores.scores_of(reading, next), scores.scores_of(reading, last.part(size, last.size)))
  if won.sum() - lost.sum() >= junctions.resume_gain { next } else { none }
}

// The last letters of both the sequence and the reference, if they match after a small insertion or
// deletion.
fn closing(reading: Reading, last: Block) -> Block? {
  end = Block { ..last, position: reading.size(), cursor: reading.original.size, size: 0 }
  rest = end.part(-reading.room_after(last), 0)
  is_shown = last.is_near(rest)
    and rest.size >= min_closing_size
    and reading.distance_to_gap(rest) == rest.size
    and scores.matching_before(reading, end, rest.size) == rest.size
  if is_shown { rest } else { none }
}
