// The bytes of a packed text's "odd" blocks, which are those with any unknown letter.

pub const block_size = 4096

// The odd blocks' numbers and their bytes, and for every block, how many odd ones come before it.
pub type OddBlocks {
  numbers: List<Size> = [],
  bytes: List<u8> = [],
  pub readonly counts: List<Size> = [],
}
  claim @bytes.size == @numbers.size * block_size
  claim every number in @numbers { number < @counts.size }
  claim every count in @counts { count <= @numbers.size }
  claim every block, count in @counts {
    every slot, number in @numbers { (slot < count) == (number < block) }
  }
  claim every slot, number in @numbers { @counts.get(number) == slot }

pub fn OddBlocks.new() -> OddBlocks {
  claim result.counts.size == 0

  OddBlocks {}
}

// The letter at a position, if its block is odd.
pub spec fn OddBlocks.letter(self, at: Int) -> u8? {
  opaque

  if at < 0 { return none }
  count = try @counts.get(at / block_size)
  if @numbers.get(count) is some(number) and number == at / block_size {
    @bytes.get(count * block_size + at % block_size)
  } else {
    none
  }
}

// Notes that the next block isn't odd.
pub fn OddBlocks.skip(edit self) {
  claim @counts.size == old @counts.size + 1
  claim every at in 0..@counts.size * block_size {
    @letter(at) == if at < old @counts.size * block_size { (old self).letter(at) } else { none }
  }

  @counts.push(@numbers.size)
}

pub fn OddBlocks.push(edit self, block: [u8; block_size]) {
  claim @counts.size == old @counts.size + 1
  claim every at in 0..old @counts.size * block_size { @letter(at) == (old self).letter(at) }

  claim every at in old @counts.size * block_size..@counts.size * block_size {
    @letter(at) == block[at % block_size]
  }

  @counts.push(@numbers.size)
  @numbers.push(@counts.size - 1)
  @bytes.extend(block)
}

// Keeps the first `count` blocks.
pub fn OddBlocks.truncate(edit self, count: Size) {
  require count <= @counts.size
  claim @counts.size == count
  claim every at in 0..count * block_size { @letter(at) == (old self).letter(at) }

  odd_count = @counts.get(count) else @numbers.size
  @numbers.truncate(odd_count)
  @bytes.truncate(odd_count * block_size)
  @counts.truncate(count)
}

// The rest of the block that `start` is in, if it's odd.
pub inline fn OddBlocks.letters_from(self, start: Size) -> [u8]? {
  claim (result is none) == (@letter(start) is none)
  claim if result is some(odd) { odd.size == block_size - start % block_size }
  claim if result is some(odd) {
    every at in 0..odd.size { @letter(start + at) == odd[at] }
  }

  count = @counts[start / block_size]
  if @numbers.get(count) != start / block_size { return none }
  @bytes[count * block_size + start % block_size..(count + 1) * block_size]
}

// Where the next odd block starts, from the one that `start` is in, or else `end`.
pub inline fn OddBlocks.next(self, start: Size, end: Size) -> Int {
  claim every at in start..result { @letter(at) is none }
  claim if @letter(start) is none and start < end { start < result }

  if @numbers.get(@counts[start / block_size]) is some(number) { number * block_size } else { end }
}
