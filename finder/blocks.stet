// Finds the parts of a coded sequence that are in step with the original reference.
import ../coder/phrases { max_small_change }
import ./strands { Strand }

// Pairs `size` letters of the sequence, from `position` on, with as many of the reference's, which
// needn't be equal to them. `cursor` counts along the strand, so the other strand's 0 is at the
// reference's end.
pub data Block { position: Int, strand: Strand, cursor: Int, size: Int }

pub fn Block.end(self) -> Int { @position + @size }

pub fn Block.cursor_end(self) -> Int { @cursor + @size }

// How far the sequence is ahead of the reference. An insertion adds its size to that.
pub fn Block.lead(self) -> Int { @position - @cursor }

// The pairs from `start` up to `end`, counting from the block's first. They may be outside it.
pub fn Block.part(self, start: Int, end: Int) -> Block {
  Block { position: @position + start, strand: @strand, cursor: @cursor + start, size: end - start }
}

pub fn Block.following(self, size: Int) -> Block { @part(@size, @size + size) }

pub fn Block.halves(self) -> (Block, Block) { (@part(0, @size / 2), @part(@size / 2, @size)) }

// The pairs whose cursors are from `start` up to `end`, if there are any.
pub fn Block.within(self, start: Int, end: Int) -> Block? {
  part = @part(max(start - @cursor, 0), min(end - @cursor, @size))
  if part.size > 0 { part } else { none }
}

pub spec fn Block.is_inside(self, start: Int, end: Int) -> Bool {
  start <= @cursor and @cursor + @size <= end
}

// Whether the blocks have any of the same letters of the reference, on the same strand.
pub fn Block.overlaps(self, other: Block) -> Bool {
  other.strand == @strand and @cursor < other.cursor_end() and other.cursor < @cursor_end()
}

// The pairs that come after the other block's in both the sequence and the reference, if any do.
pub fn Block.after(self, earlier: Block) -> Block? {
  @within(max(earlier.cursor_end(), @cursor + earlier.end() - @position), @cursor_end())
}

// Adds what's new in the block to the end of a chain. If it's in step with the last one, that's
// extended instead.
pub fn Block.join(self, edit chain: List<Block>) {
  edit last = chain.last() else return chain.push(self)
  rest = @after(last) else return
  if last.is_in_step(rest) { last.size = rest.end() - last.position } else { chain.push(rest) }
}

// How many letters of the sequence and of the reference are between two blocks on one strand. The
// second is negative if the later block goes back in the reference.
pub data Jump { inserted: Int, deleted: Int }

pub fn Block.jump_to(self, next: Block) -> Jump? {
  if next.strand != @strand { return none }
  Jump { inserted: next.position - @end(), deleted: next.cursor - @cursor_end() }
}

pub fn Jump.size(self) -> Int { max(@inserted, @deleted.abs()) }

// Whether the letters between the blocks can be paired too.
pub fn Block.is_in_step(self, next: Block) -> Bool {
  next.strand == @strand and next.lead() == @lead()
}

pub fn Block.is_near(self, next: Block) -> Bool {
  @jump_to(next) is some(jump) and jump.size() <= max_small_change
}

// Divides the blocks wherever two in a row don't belong together.
pub fn divided(blocks: [Block], are_together: fn(Block, Block) -> Bool) -> List<[Block]> {
  claim every group in result {
    every block in group { blocks.has(block) }
  }

  var groups = List<[Block]>(), start = 0
  for end in 1..=blocks.size {
    if blocks.get(end) is some(next) and are_together(blocks[end - 1], next) { continue }
    groups.push(blocks[start..end])
    start = end
  }

  groups
}

// A segment is some blocks in a row that have only small changes between them.
pub fn segments(blocks: [Block]) -> List<[Block]> { divided(blocks, (a, b) => a.is_near(b)) }

// The part of the reference that a segment covers, as a block from its first letter.
pub fn span(segment: [Block]) -> Block {
  (first, last) = (segment[0], segment[segment.size - 1])
  first.part(0, max(last.cursor_end() - first.cursor, first.size))
}

// Returns the copies from the original reference, in the sequence's order. Copies from added
// stretches are left out, and so count as new letters.
pub fn copied_blocks(coded: [u8], original_size: Size) -> List<Block> {
  var blocks = List<Block>(), offset = 0, position = 0, cursor = 0
  while offset < coded.size {
    var size = pass_substitutions(coded, edit offset), change = phrases.Change.move(0)
    if offset < coded.size {
      phrase = phrases.read_phrase(coded, edit offset) else panic("the survey read every phrase")
      (size, change) = (size + phrase.copy_size, phrase.change)
    }

    if change is :substitute(_) { (size, change) = (size + 1, :move(0)) }

    // A copy can run on from one strand into the next.
    for number, strand in Strand.all {
      whole = Block { position, strand, cursor: cursor - number * original_size, size }
      block = whole.within(0, original_size) else continue
      if blocks.last() is some(last) and last.is_near(block) and last.is_in_step(block) {
        block.join(edit blocks)
      } else {
        blocks.push(block)
      }
    }

    position += size + change.size()
    cursor += size + change.shift()
  }

  blocks
}

// Passes most of the substitutions that come next, many at a time, and counts their letters.
simd fn pass_substitutions(coded: [u8], edit offset: Int) -> Int {
  var size = 0
  while coded.slice(offset, offset + phrases.window_size) is some(window) {
    run = phrases.leading_substitutions(window)
    offset += run.byte_count
    size += run.letter_count

    // Unless the window cut a phrase short, the next one isn't a substitution.
    if run.byte_count < phrases.window_size - 2 { break }
  }

  size
}
