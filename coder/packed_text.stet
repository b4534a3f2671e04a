// A text that's mostly bases, at three bits a letter: a code, and a bit for its case.
//
// Adding and extracting are limited by the speed of memory, and turning bits into letters is
// quicker than fetching the letters would be. A chromosome's strand even fits in a server's cache.
//
// A block with any unknown letter is "odd", and is also kept as bytes, which are what's read.
import masks
import parallel
import cpu/simd512
import ./codes { Row, repeated, row_size }
import ./letters
import ./phrases { Case }

const block_size = 4096

pub type PackedText {
  pub readonly size: Size = 0,

  // An unknown letter has an arbitrary code. The codes after the last letter are 0.
  pub readonly codes: List<u8> = [],
  cases: List<u8> = [],

  // The odd blocks' numbers and their bytes, and for every block, how many odd ones come before it.
  odd_blocks: List<Size> = [],
  odd_bytes: List<u8> = [],
  odd_before: List<Size> = [],
}
  claim @codes.size == @size.ceil_div(block_size) * (block_size / 4)

pub fn PackedText.new() -> PackedText { PackedText {} }

// Appends the piece, and then its other strand.
pub fn PackedText.append_strands(edit self, piece: [u8]) {
  claim @size == old @size + 2 * piece.size

  // A last block that isn't full is packed again.
  kept = @size / block_size
  var tail = List.filled(@size % block_size, u8(0))
  @read(kept * block_size, :as_reference, edit tail)
  @keep_blocks(kept)

  source = Source { start: kept * block_size, tail, piece }
  @size += tail.size + 2 * piece.size
  count = @size.ceil_div(block_size) - kept
  @codes.grow_by(count * block_size / 4, 0)
  @cases.grow_by(count * block_size / 8, 0)
  are_odd = pack_blocks(source, edit @codes[source.start / 4..], edit @cases[source.start / 8..])
  for number, is_odd in are_odd {
    @odd_before.push(@odd_blocks.size)
    if is_odd {
      @odd_blocks.push(kept + number)
      @odd_bytes.extend(source.block(number))
    }
  }
}

fn PackedText.keep_blocks(edit self, count: Size) {
  require count * block_size <= @size
  claim @size == count * block_size

  odd_count = @odd_before.get(count) else @odd_blocks.size
  @size = count * block_size
  @codes.truncate(count * block_size / 4)
  @cases.truncate(count * block_size / 8)
  @odd_blocks.truncate(odd_count)
  @odd_bytes.truncate(odd_count * block_size)
  @odd_before.truncate(count)
}

// The letters that are being packed, from position `start` on: `tail`, and both strands of `piece`.
data Source { start: Size, tail: [u8], piece: [u8] }

// Returns one block of the letters, padded with A.
fn Source.block(self, number: Size) -> [u8; block_size] {
  var block = [u8('A'); block_size]
  start = number * block_size
  from_tail = overlap(@tail, start)
  block[..from_tail.size].copy_from(from_tail)

  from_piece = overlap(@piece, start - @tail.size)
  done = from_tail.size + from_piece.size
  block[from_tail.size..done].copy_from(from_piece)

  // The other strand starts at the piece's end.
  to_flip = overlap(@piece, @tail.size + 2 * @piece.size - start - block_size)
  letters.write_other_strand(to_flip, edit block[done..done + to_flip.size])
  block
}

// The part of the text that's in a block's worth of positions from `start`, which may be outside
// it.
fn overlap(text: [u8], start: Int) -> [u8] {
  text[start.clamp(0, text.size)..(start + block_size).clamp(0, text.size)]
}

// Returns whether each block is odd.
fn pack_blocks(source: Source, edit all_codes: [u8], edit all_cases: [u8]) -> List<Bool> {
  var are_odd = List.filled(all_cases.size / (block_size / 8), false)
  parallel.each_index(are_odd.size, number => {
    var block = source.block(number)
    are_odd[number] = pack_cases(block, edit all_cases.chunk(number, block_size / 8))
    if are_odd[number] {
      make_up_bases(source.start + number * block_size, edit block)
    }

    codes.pack(block, edit all_codes.chunk(number, block_size / 4))
  })

  are_odd
}

// Returns whether there's an unknown letter.
simd fn pack_cases(block: [u8; block_size], edit cases: [u8]) -> Bool {
  require cases.size == block_size / 8

  simd512.enable()
  var unknown = u64(0)
  for number in 0..block_size / row_size {
    row = block[number * row_size..][..row_size]
    cases.store_le64(8 * number, masks.bitmask_x64(lane => row[lane] & letters.case_bit != 0))
    unknown |= masks.bitmask_x64(lane => not letters.is_base(row[lane]))
  }

  unknown != 0
}

// Gives each unknown letter a base that looks random, so that to the index, which sorts codes, a
// gap isn't a huge repeat.
fn make_up_bases(start: Size, edit block: [u8]) {
  for at in 0..block.size {
    mixed = u64(start + at) *% 0x9e37_79b9_7f4a_7c15
    base = codes.first_base(((mixed ^ (mixed >> 32)) *% 0xd6e8_feb8_6659_fd93) >> 62)
    if not letters.is_base(block[at]) { block[at] = base }
  }
}

// The rest of the block that `at` is in, if it's odd.
inline fn PackedText.odd_letters(self, at: Size) -> [u8]? {
  count = @odd_before[at / block_size]
  if @odd_blocks.get(count) != at / block_size { return none }
  @odd_bytes[count * block_size + at % block_size..(count + 1) * block_size]
}

// Where the next odd block starts, or else the text ends.
inline fn PackedText.next_odd(self, at: Size) -> Int {
  if @odd_blocks.get(@odd_before[at / block_size]) is some(odd) { odd * block_size } else { @size }
}

pub inline fn PackedText.letter(self, at: Size) -> u8 {
  require at < @size

  if @odd_letters(at) is some(odd) { odd[0] } else { @base(at) }
}

inline fn PackedText.base(self, at: Size) -> u8 {
  code = u64(@codes[at >> 2]) >> (2 * (at & 3))
  codes.first_base(code) | (((@cases[at >> 3] >> (at & 7)) & 1) * letters.case_bit)
}

inline fn PackedText.eight_bases(self, at: Size, case: Case) -> u64 {
  bits = (@cases.le16(at >> 3) else u16(@cases[at >> 3])) >> (at & 7)
  bases = codes.first_eight(codes.window(@codes, at)) | case_bits[Int(bits & 0xff)]
  (bases & repeated(case.keep)) | repeated(case.set)
}

// For each byte of `cases`, the case bits of its eight letters.
const case_bits: [u64; 256] = all_case_bits()

fn all_case_bits() -> [u64; 256] {
  var all = [u64(0); 256]
  for byte in 0..256 {
    for at in 0..8 {
      all[byte] |= (u64((byte >> at) & 1) * letters.case_bit) << (8 * at)
    }
  }

  all
}

// Whole rows of a text, in blocks that aren't odd.
data Rows { count: Size, codes: [u8], cases: [u8] }

// `start` is a multiple of 8.
inline fn PackedText.rows(self, start: Size, count: Size) -> Rows {
  Rows {
    count,
    codes: @codes[start >> 2..][..count * (row_size / 4)],
    cases: @cases[start >> 3..][..count * (row_size / 8)],
  }
}

inline fn Rows.get(self, number: Size, case: Case) -> Row {
  var lanes = codes.row(@codes[number * (row_size / 4)..][..row_size / 4])
  bits = @cases.load_le64(number * (row_size / 8))
  (for_lower, for_upper) = (case.apply(letters.case_bit), case.apply(0))
  for lane in 0..row_size {
    lanes[lane] |= if (bits >> lane) & 1 == 1 { for_lower } else { for_upper }
  }

  lanes
}

// Starts fetching some letters, or the first few thousand of them. They needn't be in the text.
pub inline fn PackedText.prefetch(self, start: Int, size: Size) {
  @odd_before.prefetch(start / block_size)
  for at in start..start + min(size, max_prefetch_size) + 512 by 512 {
    @cases.prefetch(at >> 3)
    @codes.prefetch(at >> 2)
    @codes.prefetch((at >> 2) + 64)
  }
}

const max_prefetch_size = 16_384

// Fills `out` with a copy of the letters from `start` on.
pub simd fn PackedText.read(self, start: Size, case: Case, edit out: [u8]) {
  require start + out.size <= @size

  simd512.enable()
  var done: Size = 0
  while done < out.size {
    at = start + done
    if @odd_letters(at) is some(odd) {
      wanted = odd.first_items(out.size - done)
      edit part = out[done..done + wanted.size]
      for offset in 0..wanted.size { part[offset] = case.apply(wanted[offset]) }
      done += wanted.size
    } else {
      end = min(@next_odd(at) - start, out.size)
      codes.spell_with(
        at,
        edit out[done..end],
        each => case.apply(@base(each)),
        each => @eight_bases(each, case),
        (each, edit part) => {
          rows = @rows(each, part.size / row_size)
          for number in 0..rows.count {
            codes.store(rows.get(number, case), edit part[number * row_size..][..row_size])
          }
        },
      )

      done = end
    }
  }
}

// Copies the letters from `start` on, as many as there are and will fit, and says how many.
pub inline fn PackedText.peek<size>(self, start: Size, edit out: [u8; size]) -> Size {
  require start <= @size, size % 8 == 0

  if start + size < @size and start + size <= @next_odd(start) {
    for at in 0..size by 8 { out.store_le64(at, @eight_bases(start + at, :as_reference)) }
    return size
  }

  count = min(size, @size - start)
  @read(start, :as_reference, edit out[..count])
  count
}

// Returns how many letters of `wanted` a copy from `start` would get right.
pub inline fn PackedText.exact_size(self, start: Size, case: Case, wanted: [u8]) -> Size {
  @size_in_common(start, case, wanted, 0xff)
}

// The same, ignoring case.
pub simd fn PackedText.common_size(self, start: Size, wanted: [u8]) -> Size {
  simd512.enable()
  @size_in_common(start, :upper, wanted, ~letters.case_bit)
}

// Returns how many of the letters before `end` are the last ones of `wanted`, ignoring case.
pub fn PackedText.common_size_before(self, end: Size, wanted: [u8]) -> Size {
  require end <= @size

  limit = min(end, wanted.size)
  for size in 0..limit {
    if letters.upper(@letter(end - 1 - size)) != letters.upper(wanted[wanted.size - 1 - size]) {
      return size
    }
  }

  limit
}

// Only the bits of `wanted` that are in `mask` count.
inline fn PackedText.size_in_common(self, start: Size, case: Case, wanted: [u8], mask: u8) -> Size {
  require start <= @size

  limit = min(wanted.size, @size - start)
  var done: Size = 0
  while done < limit {
    at = start + done
    var end = limit
    if @odd_letters(at) is some(odd) {
      end = min(done + odd.size, limit)
      done += bytes_in_common(odd, case, wanted[done..end], mask)
    } else {
      end = min(@next_odd(at) - start, limit)
      done += @bases_in_common(at, case, wanted[done..end], mask)
    }

    if done < end { break }
  }

  done
}

simd fn bytes_in_common(source: [u8], case: Case, wanted: [u8], mask: u8) -> Size {
  require source.size >= wanted.size

  var at: Size = 0
  while at + row_size <= wanted.size {
    differences =
      masks.bitmask_x64(lane => wanted[at + lane] & mask != case.apply(source[at + lane]))
    if differences != 0 { return at + differences.trailing_zeros() }
    at += row_size
  }

  while at < wanted.size and wanted[at] & mask == case.apply(source[at]) { at += 1 }
  at
}

// How far ahead the letters that will be compared are asked for.
const lookahead = 6144

inline fn PackedText.bases_in_common(
  self,
  start: Size,
  case: Case,
  wanted: [u8],
  mask: u8,
) -> Size {
  var at: Size = 0
  if wanted.size >= 8 {
    difference = (wanted.load_le64(0) & repeated(mask)) ^ @eight_bases(start, case)
    if difference != 0 { return difference.trailing_zeros() / 8 }
    at = 8 - (start & 7)
    rest = wanted[at..]
    rows = @rows(start + at, rest.size / row_size)
    for number in 0..rows.count {
      rest.prefetch(number * row_size + lookahead)
      (row, own) = (rows.get(number, case), rest[number * row_size..][..row_size])
      differences = masks.bitmask_x64(lane => own[lane] & mask != row[lane])
      if differences != 0 { return at + number * row_size + differences.trailing_zeros() }
    }

    at += rows.count * row_size
  }

  while at < wanted.size and wanted[at] & mask == case.apply(@base(start + at)) { at += 1 }
  at
}
