// Says whether any of some blocks has a given part of the reference.
import ./blocks { Block }
import ./strands { Strand }

// The blocks are in the order of their strands and cursors, and none is inside an earlier one.
pub type Coverage { blocks: List<Block> }

pub fn Coverage.of(all: [Block]) -> Coverage {
  var blocks = List<Block>()
  for block in all.sorted_by(each => key(each.strand, each.cursor)) {
    is_inside = blocks.last() is some(last)
      and last.strand == block.strand
      and last.cursor_end() >= block.cursor_end()
    if not is_inside { blocks.push(block) }
  }

  Coverage { blocks }
}

pub fn Coverage.overlaps(self, block: Block) -> Bool {
  end = key(block.strand, block.cursor_end())
  before = @blocks[..@blocks.partition_point(each => key(each.strand, each.cursor) < end)]
  before.last() is some(last) and last.overlaps(block)
}

fn key(strand: Strand, cursor: Int) -> (Int, Int) { (Int(strand), cursor) }
