// Decides how many of a sequence's last letters are paired.
//
// The parser codes any short tail as small changes, whatever its letters are. At the sequence's
// start it waits for a long match instead. So the pairs are cut back to some that are sure, and
// grown again by a rule that doesn't depend on the strand.
import ../coder/phrases { max_small_change }
import ./blocks { Block }
import ./junctions
import ./reading { Reading, min_evidence }
import ./scores

// The pairs are cut back by no more letters than this.
const max_cut = 100

// Fewer letters show an insertion or a deletion if they end both the sequence and the reference,
// since they can only be in one position.
const min_closing_size = 6

// Pairs the last letters again, and leaves out a segment that was only long enough with its tail.
pub fn with_last_paired(reading: Reading, paired: [Block]) -> List<Block> {
  var count: Int = paired.size
  for last in reverse blocks.segments(paired) {
    count -= last.size
    segment = regrown(reading, last)
    if reading.is_evidence(blocks.span(segment)) {
      return paired[..count].list() + segment.filter(block => block.size > 0)
    }
  }

  []
}

// Cuts the segment back, and grows it again by four rules, whose order matters.
fn regrown(reading: Reading, segment: [Block]) -> List<Block> {
  var grown = cut_back(reading, segment)
  while edit grown.last() is some(last) {
    // 1. If the letters that are left are as many as the reference's, they're all paired. Otherwise
    // rule 3 could take substitutions in a tandem repeat for an insertion.
    if ends_in_step(reading, last) {
      last.size += reading.room_after(last)
      return grown
    }

    // 2. Letters are paired for as long as they mostly match or are unknown.
    last.size += mostly_matching(reading, last)

    // 3. Where that stops, they may resume after a small insertion or deletion. The rules then
    // start again from there.
    next = resumed(reading, last) else resumed_sooner(reading, last) else break
    last.size = min(last.size, min(next.position - last.position, next.cursor - last.cursor))
    grown.push(next)
  }

  // 4. Fewer letters can show such a change if they end the reference too. That's the weakest
  // evidence, so it only gets the letters that the other rules have left.
  if closing(reading, grown[grown.size - 1]) is some(rest) { grown.push(rest) }
  grown
}

// Whether the sequence and the reference have equally many letters after the block.
fn ends_in_step(reading: Reading, last: Block) -> Bool {
  reading.size() - last.end() == reading.original.size - last.cursor_end()
}

// How many of the letters after the block do best if they're paired too.
fn mostly_matching(reading: Reading, last: Block) -> Int {
  rest = last.following(reading.room_after(last))
  scores.compare(reading, rest, rest.following(0)).best_size
}

// Ends the segment where its last sure pairs start, or else its best ones.
fn cut_back(reading: Reading, segment: [Block]) -> List<Block> {
  limit = segment[segment.size - 1].end() - max_cut
  var count = segment.size, size = 0, best_gain = 0
  for number, block in reverse segment {
    start = max(limit - block.position, 0)
    if start >= block.size or best_gain >= min_evidence { break }
    var gain = 0
    for at, score in reverse scores.scores_of(reading, block.part(start, block.size)) {
      gain = max(gain + score, 0)
      if gain >= best_gain { (count, size, best_gain) = (number + 1, start + at, gain) }
      if gain >= min_evidence { break }
    }
  }

  segment[..count - 1].list() + [segment[count - 1].part(0, size)]
}

// Looks no further than the reference's next gap. Any gap matches another, so unread letters would
// seem to show a deletion up to it.
fn resumed(reading: Reading, last: Block) -> Block? {
  cursor = last.cursor_end() + reading.distance_to_gap(last.following(0))
  junctions.resumed(reading, last, Block { ..last, position: reading.size(), cursor })
}

// The block may have grown past an insertion or a deletion, over letters that are unknown or match
// by chance. So this looks from the first of its last few pairs that doesn't match.
fn resumed_sooner(reading: Reading, last: Block) -> Block? {
  kept = last.part(0, max(last.size - 2 * max_small_change, 0))
  size = kept.size + scores.matching_after(reading, kept, last.size - kept.size)
  if size == last.size { return none }
  next = try resumed(reading, last.part(0, size))
  (won, lost) =
    (scores.scores_of(reading, next), scores.scores_of(reading, last.part(size, last.size)))
  if won.sum() - lost.sum() >= junctions.resume_gain { next } else { none }
}

// The last letters of both the sequence and the reference, if they match after a small insertion or
// deletion.
fn closing(reading: Reading, last: Block) -> Block? {
  end = Block { ..last, position: reading.size(), cursor: reading.original.size, size: 0 }
  rest = end.part(-reading.room_after(last), 0)
  is_shown = last.is_near(rest)
    and rest.size >= min_closing_size
    and reading.distance_to_gap(rest) == rest.size
    and scores.matching_before(reading, end, rest.size) == rest.size
  if is_shown { rest } else { none }
}
