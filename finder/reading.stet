// One sequence beside the original reference, read from either end.
//
// A turned reading sees the sequence's other strand. So each step of the search is written for one
// direction, and is taken again on the turned reading for the other.
import ../coder/letters { base_letters }
import ../coder/packed_text { PackedText }
import ../coder/record { Record }
import ./blocks { Block }
import ./gaps { Gaps, gap_letters }
import ./meaning
import ./strands { Strand, turned }

// The text is only used to decode the sequence, so nothing here depends on how it has grown.
pub type Reading {
  pub readonly record: Record,
  text: read PackedText,
  pub readonly original: [u8],
  pub readonly gaps: read Gaps,
  pub readonly strand: Strand = :same,
}
  claim @record.is_valid()

// The whole sequence, as it was stored.
pub spec fn Reading.sequence(self) -> [u8] { @record.letters(@text) }

pub fn Reading.new(record: Record, text: PackedText, original: [u8], gaps: Gaps) -> Reading {
  proved require record.is_valid()

  Reading { record, text, original, gaps }
}

pub fn Reading.turned(self) -> Reading { Reading { ..self, strand: @strand.opposite() } }

pub fn Reading.size(self) -> Size { @record.outline.size }

// The sequence's letters from `start` up to `end`.
pub fn Reading.letters(self, start: Int, end: Int) -> List<u8> {
  require 0 <= start <= end <= @size()
  claim result
    == if @strand == :same {
      @sequence()[start..end]
    } else {
      meaning.turned(@sequence()[@size() - end..@size() - start])
    }

  var letters = List.filled(end - start, u8(0))
  @record.decode(@text, if @strand == :same { start } else { @size() - end }, edit letters)
  if @strand == :same { letters } else { turned(letters) }
}

// How many of the sequence's letters from `position` on are known to be N, without decoding them.
pub fn Reading.gap_size(self, position: Int) -> Int {
  stored = if @strand == :same { position } else { @size() - 1 - position }
  gap = @gaps.in_sequence(@record, stored) else return 0
  (if @strand == :same { gap } else { gap.turned(@size()) }).end - position
}

// The reference's letters from `start` up to `end`, counting along a strand.
pub fn Reading.reference(self, strand: Strand, start: Int, end: Int) -> List<u8> {
  if strand == :same { return @original[start..end] }
  turned(@original[@original.size - end..@original.size - start])
}

// Converts a cursor on the strand to a position in the reference, or back.
pub fn Reading.in_reference(self, strand: Strand, cursor: Int) -> Int {
  if strand == :same { cursor } else { @original.size - cursor }
}

// How far the block's start is from the reference's next gap, or else from its end.
pub fn Reading.distance_to_gap(self, block: Block) -> Int {
  run = @gaps.run_at(block.strand, block.cursor)
  if run.is_gap { 0 } else { run.end - block.cursor }
}

// How far the block could grow before the sequence or the reference ends.
pub fn Reading.room_after(self, block: Block) -> Int {
  min(@size() - block.end(), @original.size - block.cursor_end())
}

// Whether the block covers too many of the reference's bases to match by chance, or all of a tiny
// reference. Unknown letters don't count, since any gap matches another.
pub fn Reading.is_evidence(self, block: Block) -> Bool {
  if @original.size < min_evidence { return block.size == @original.size }
  start = if block.strand == :same { block.cursor } else { @original.size - block.cursor_end() }
  covered = @original[start..start + block.size]
  var at = 0
  for _ in 0..min_evidence {
    if covered.get(at) is some(letter) and gap_letters.has(letter) {
      at = min(@gaps.run_at(:same, start + at).end - start, covered.size)
    }

    at += 1 + (covered[at..].find_in(base_letters) else return false)
  }

  true
}

// The parser finds any match of this many bases. By chance, a run of so many is in the longest
// human chromosome once in 36 million.
pub const min_evidence = 27

// The same pairs, as the turned reading sees them.
pub fn Reading.turn_block(self, block: Block) -> Block {
  Block {
    position: @size() - block.end(),
    strand: block.strand.opposite(),
    cursor: @original.size - block.cursor_end(),
    size: block.size,
  }
}

pub fn Reading.turn(self, blocks: [Block]) -> List<Block> {
  List.filled_by(blocks.size, number => @turn_block(blocks[blocks.size - 1 - number]))
}
