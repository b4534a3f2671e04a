// A text that's mostly bases, at three bits a letter: a code, and a bit for its case.
//
// Adding and extracting are limited by the speed of memory, and turning bits into letters is
// quicker than fetching the letters would be. A chromosome's strand even fits in a server's cache.
//
// A block with any unknown letter is "odd", and is also kept as bytes, which are what's read.
import masks
import parallel
import cpu/simd512
import ./codes { Row, repeated, row_size }
import ./letters
import ./odd_blocks { OddBlocks, block_size }
import ./phrases { Case }

part proofs/packed_text

pub type PackedText {
  pub readonly size: Size = 0,

  // What the text reads as. The claims of its methods are in terms of these.
  pub readonly letters: ProofOnly<List<u8>> = proof_only([]),

  // An unknown letter has an arbitrary code. The codes after the last letter are 0.
  pub readonly codes: List<u8> = [],
  cases: List<u8> = [],
  odd: OddBlocks = OddBlocks.new(),
}
  claim @letters.size == @size and @odd.counts.size == @size.ceil_div(block_size)
  claim @codes.size == @size.ceil_div(block_size) * (block_size / 4)
  claim @cases.size == @size.ceil_div(block_size) * (block_size / 8)
  claim every at, letter in @letters {
    letter == (@odd.letter(at) else packed_at(@codes, @cases, at))
  }

pub fn PackedText.new() -> PackedText {
  claim result.size == 0 and result.letters == []

  PackedText {}
}

// Appends the piece, and then its other strand.
pub fn PackedText.append_strands(edit self, piece: [u8]) {
  claim @size == old @size + 2 * piece.size
  claim @letters == old @letters + piece + letters.flipped(piece)

  // A last block that isn't full is packed again.
  kept = @size / block_size
  var tail = List.filled(@size % block_size, u8(0))
  @read(kept * block_size, :as_reference, edit tail)

  // So no letter is lost when that block is dropped.
  prove @letters == @letters[..kept * block_size] + tail
  @keep_blocks(kept)
  @append_blocks(Source { start: kept * block_size, tail, piece })
}

fn PackedText.keep_blocks(edit self, count: Size) {
  require count * block_size <= @size
  claim @size == count * block_size and @letters == (old @letters)[..count * block_size]

  @size = count * block_size
  @letters = proof_only(@letters[..count * block_size])
  @codes.truncate(count * block_size / 4)
  @cases.truncate(count * block_size / 8)
  @odd.truncate(count)
}

fn PackedText.append_blocks(edit self, source: Source) {
  require source.start == @size, @size % block_size == 0
  claim @letters == old @letters + source.letters()

  @size += source.tail.size + 2 * source.piece.size
  @letters = proof_only(@letters + source.letters())
  count = (@size - source.start).ceil_div(block_size)
  @codes.grow_by(count * block_size / 4, 0)
  @cases.grow_by(count * block_size / 8, 0)
  are_odd = pack_blocks(source, edit @codes[source.start / 4..], edit @cases[source.start / 8..])
  proof part_is_packed(@codes, @cases, old @codes, old @cases, 0)
  proof part_is_packed(
    @codes,
    @cases,
    @codes[source.start / 4..],
    @cases[source.start / 8..],
    source.start,
  )

  for number, is_odd in are_odd {
    invariant @odd.counts.size * block_size == source.start + number * block_size
    invariant every at in 0..min(@size, @odd.counts.size * block_size) {
      @letters[at] == (@odd.letter(at) else packed_at(@codes, @cases, at))
    }

    if is_odd { @odd.push(source.block(number)) } else { @odd.skip() }
  }
}

// The letters that are being packed, from position `start` on: `tail`, and both strands of `piece`.
data Source { start: Size, tail: [u8], piece: [u8] }

spec fn Source.letters(self) -> [u8] { @tail + @piece + letters.flipped(@piece) }

// Returns one block of the letters, padded with A.
fn Source.block(self, number: Size) -> [u8; block_size] {
  claim every at in 0..min(block_size, @letters().size - number * block_size) {
    result[at] == @letters()[number * block_size + at]
  }

  var block = [u8('A'); block_size]
  start = number * block_size
  from_tail = overlap(@tail, start)
  block[..from_tail.size].copy_from(from_tail)

  from_piece = overlap(@piece, start - @tail.size)
  done = from_tail.size + from_piece.size
  block[from_tail.size..done].copy_from(from_piece)

  // The other strand starts at the piece's end.
  to_flip = overlap(@piece, @tail.size + 2 * @piece.size - start - block_size)
  letters.write_other_strand(to_flip, edit block[done..done + to_flip.size])
  block
}

// The part of the text that's in a block's worth of positions from `start`, which may be outside
// it.
fn overlap(text: [u8], start: Int) -> [u8] {
  text[start.clamp(0, text.size)..(start + block_size).clamp(0, text.size)]
}

// Returns whether each block is odd.
fn pack_blocks(source: Source, edit all_codes: [u8], edit all_cases: [u8]) -> List<Bool> {
  spec count = source.letters().size.ceil_div(block_size)

  proved require source.start + source.letters().size <= Size.largest()
  proved require all_codes.size == count * (block_size / 4)
    and all_cases.size == count * (block_size / 8)
  claim result.size == count
  claim every at, letter in source.letters() {
    result[at / block_size] or packed_at(all_codes, all_cases, at) == letter
  }

  var are_odd = List.filled(all_cases.size / (block_size / 8), false)
  parallel.each_index(are_odd.size, number => {
    invariant every at in 0..min(source.letters().size, number * block_size) {
      are_odd[at / block_size]
        or unpacked(all_codes[at / 4], all_cases[at / 8], at % 8) == source.letters()[at]
    }

    are_odd[number] = pack_block(
      source,
      number,
      edit all_codes.chunk(number, block_size / 4),
      edit all_cases.chunk(number, block_size / 8),
    )
  })

  proof packed_in_bytes(all_codes, all_cases)
  are_odd
}

fn pack_block(source: Source, number: Size, edit own_codes: [u8], edit cases: [u8]) -> Bool {
  proved require own_codes.size == block_size / 4 and cases.size == block_size / 8
  proved require source.start + number * block_size <= Size.largest()
  claim never panics
  claim result
    or every at in number * block_size..min(source.letters().size, (number + 1) * block_size) {
      unpacked(
        own_codes[at / 4 - number * (block_size / 4)],
        cases[at / 8 - number * (block_size / 8)],
        at % 8,
      ) == source.letters()[at]
    }

  var block = source.block(number)
  is_odd = pack_cases(block, edit cases)
  if is_odd {
    make_up_bases(source.start + number * block_size, edit block)
  }

  codes.pack(block, edit own_codes)
  proof if not is_odd {
    prove every at in number * block_size..min(source.letters().size, (number + 1) * block_size) {
      unpacked(
        own_codes[at / 4 - number * (block_size / 4)],
        cases[at / 8 - number * (block_size / 8)],
        at % 8,
      ) == source.letters()[at]
    } by {
      base_comes_back(own_codes, cases, at - number * block_size, block[at - number * block_size])
    }
  }

  is_odd
}

// Returns whether there's an unknown letter.
simd fn pack_cases(block: [u8; block_size], edit cases: [u8]) -> Bool {
  require cases.size == block_size / 8
  claim result or every at in 0..block_size { letters.is_base(block[at]) }
  claim every at in 0..block_size {
    has_bit(cases[at / 8], at % 8) == (block[at] & letters.case_bit != 0)
  }

  simd512.enable()
  var unknown = u64(0)
  for number in 0..block_size / row_size {
    row = block[number * row_size..][..row_size]
    bits = lowercase_lanes(row)
    codes.store_eight(bits, 8 * number, edit cases)

    unknown |= unknown_lanes(row)
  }

  unknown != 0
}

inline fn lowercase_lanes(row: [u8]) -> u64 {
  require row.size == row_size
  claim every lane in 0..row_size { has_bit(result, lane) == (row[lane] & letters.case_bit != 0) }

  masks.bitmask_x64(lane => row[lane] & letters.case_bit != 0)
}

inline fn unknown_lanes(row: [u8]) -> u64 {
  require row.size == row_size
  claim result != 0 or every letter in row { letters.is_base(letter) }

  masks.bitmask_x64(lane => not letters.is_base(row[lane]))
}

// Gives each unknown letter a base that looks random, so that to the index, which sorts codes, a
// gap isn't a huge repeat.
fn make_up_bases(start: Size, edit block: [u8]) {
  for at in 0..block.size {
    mixed = u64(start + at) *% 0x9e37_79b9_7f4a_7c15
    base = codes.first_base(((mixed ^ (mixed >> 32)) *% 0xd6e8_feb8_6659_fd93) >> 62)
    if not letters.is_base(block[at]) { block[at] = base }
  }
}

// How many letters from `start` on are sure to be bases, as they come before any odd block.
pub fn PackedText.sure_bases(self, start: Size) -> Size {
  claim never panics

  if start >= @size { 0 } else { max(min(@odd.next(start, @size), @size) - start, 0) }
}

pub inline fn PackedText.letter(self, at: Size) -> u8 {
  require at < @size
  claim result == @letters[at]

  if @odd.letters_from(at) is some(odd) { odd[0] } else { @base(at) }
}

inline fn PackedText.base(self, at: Size) -> u8 {
  claim result == packed_at(@codes, @cases, at) by { packed_in_bytes(@codes, @cases) }

  code = u64(@codes[at >> 2]) >> (2 * (at & 3))
  codes.first_base(code) | (((@cases[at >> 3] >> (at & 7)) & 1) * letters.case_bit)
}

inline fn PackedText.eight_bases(self, at: Size, case: Case) -> u64 {
  claim every next in 0..8 {
    byte_of(result, next) == case.apply(packed_at(@codes, @cases, at + next))
  } by {
    unfold packed_at(@codes, @cases, at + next)
  }

  in_case(codes.first_eight(codes.window(@codes, at)), eight_cases(@cases, at), case)
}

// The bits of `cases` from a position on.
inline fn eight_cases(cases: [u8], at: Size) -> u8 {
  claim every next in 0..8 { has_bit(result, next) == is_lower(cases, at + next) }

  pair = cases.le16(at >> 3) else u16(cases[at >> 3])

  u8.wrap(pair >> (at & 7))
}

inline fn in_case(bases: u64, bits: u8, case: Case) -> u64 {
  claim every at in 0..8 {
    byte_of(result, at) == case.apply(cased(byte_of(bases, at), has_bit(bits, at)))
  }

  own = case_bits[bits]
  ((bases | own) & repeated(case.keep)) | repeated(case.set)
}

// For each byte of `cases`, the case bits of its eight letters.
const case_bits: [u64; 256] = all_case_bits()

fn all_case_bits() -> [u64; 256] {
  var all = [u64(0); 256]
  for byte in 0..256 {
    for at in 0..8 {
      all[byte] |= (u64((byte >> at) & 1) * letters.case_bit) << (8 * at)
    }
  }

  all
}

// Whole rows of a text, in blocks that aren't odd.
data Rows { count: Size, codes: [u8], cases: [u8] }

// `start` is a multiple of 8.
inline fn PackedText.rows(self, start: Size, count: Size) -> Rows {
  claim result.count == count
  claim if start % 8 == 0 {
    every at in 0..count * row_size {
      packed_at(result.codes, result.cases, at) == packed_at(@codes, @cases, start + at)
    }
  }

  Rows {
    count,
    codes: @codes[start >> 2..][..count * (row_size / 4)],
    cases: @cases[start >> 3..][..count * (row_size / 8)],
  }
}

inline fn Rows.get(self, number: Size, case: Case) -> Row {
  claim every lane in 0..row_size {
    result[lane] == case.apply(packed_at(@codes, @cases, number * row_size + lane))
  }

  own_codes = @codes[number * (row_size / 4)..][..row_size / 4]
  var lanes = codes.row(own_codes)
  bits = @cases.load_le64(number * (row_size / 8))
  (for_lower, for_upper) = (case.apply(letters.case_bit), case.apply(0))
  for lane in 0..row_size {
    proof lane_is_packed(@codes, @cases, number, lane, case)
    lanes[lane] |= if (bits >> lane) & 1 == 1 { for_lower } else { for_upper }
  }

  lanes
}

// Starts fetching some letters, or the first few thousand of them. They needn't be in the text.
pub inline fn PackedText.prefetch(self, start: Int, size: Size) {
  @odd.counts.prefetch(start / block_size)
  for at in start..start + min(size, max_prefetch_size) + 512 by 512 {
    @cases.prefetch(at >> 3)
    @codes.prefetch(at >> 2)
    @codes.prefetch((at >> 2) + 64)
  }
}

const max_prefetch_size = 16_384

// Fills `out` with a copy of the letters from `start` on.
pub simd fn PackedText.read(self, start: Size, case: Case, edit out: [u8]) {
  require start + out.size <= @size
  claim every at in 0..out.size { out[at] == case.apply(@letters[start + at]) }

  simd512.enable()
  var done: Size = 0
  while done < out.size {
    at = start + done
    if @odd.letters_from(at) is some(odd) {
      wanted = odd.first_items(out.size - done)
      read_bytes(wanted, case, edit out[done..done + wanted.size])
      done += wanted.size
    } else {
      end = min(@odd.next(at, @size) - start, out.size)
      @read_bases(at, case, edit out[done..end])
      done = end
    }
  }
}

inline fn read_bytes(source: [u8], case: Case, edit out: [u8]) {
  require out.size == source.size
  claim every at in 0..out.size { out[at] == case.apply(source[at]) }

  for at in 0..source.size { out[at] = case.apply(source[at]) }
}

inline fn PackedText.read_bases(self, start: Size, case: Case, edit out: [u8]) {
  require start + out.size <= @size
  claim every at in 0..out.size { out[at] == case.apply(packed_at(@codes, @cases, start + at)) }

  codes.spell_with(
    start,
    edit out,
    proof_only(
      range_list(0, out.size).map(at => case.apply(packed_at(@codes, @cases, start + at)))
    ),
    at => case.apply(@base(at)),
    at => @eight_bases(at, case),
    (at, edit part) => @read_rows(at, case, edit part),
  )
}

inline fn PackedText.read_rows(self, start: Size, case: Case, edit out: [u8]) {
  claim if start % 8 == 0 and out.size % row_size == 0 {
    every at in 0..out.size { out[at] == case.apply(packed_at(@codes, @cases, start + at)) }
  }

  rows = @rows(start, out.size / row_size)
  for number in 0..rows.count {
    codes.store(rows.get(number, case), edit out[number * row_size..][..row_size])
  }
}

// Copies the letters from `start` on, as many as there are and will fit, and says how many.
pub inline fn PackedText.peek<size>(self, start: Size, edit out: [u8; size]) -> Size {
  require start <= @size, size % 8 == 0
  claim result == min(size, @size - start)
  claim every at in 0..result { out[at] == @letters[start + at] }

  if start + size < @size and start + size <= @odd.next(start, @size) {
    for at in 0..size by 8 {
      codes.store_eight(@eight_bases(start + at, :as_reference), at, edit out)
    }

    return size
  }

  count = min(size, @size - start)
  @read(start, :as_reference, edit out[..count])
  count
}

// Returns how many letters of `wanted` a copy from `start` would get right.
pub inline fn PackedText.exact_size(self, start: Size, case: Case, wanted: [u8]) -> Size {
  claim result <= wanted.size and start + result <= @size
  claim every at in 0..result { wanted[at] == case.apply(@letters[start + at]) }
  claim if start < @size and wanted.first() == case.apply(@letters[start]) { result > 0 }

  @size_in_common(start, case, wanted, 0xff)
}

// Whether the text has that letter at the position, ignoring case.
pub spec fn PackedText.is_alike(self, at: Int, letter: u8) -> Bool {
  0 <= at < @size and letters.upper(@letters[at]) == letters.upper(letter)
}

// The same as `exact_size`, ignoring case.
pub simd fn PackedText.common_size(self, start: Size, wanted: [u8]) -> Size {
  claim result <= wanted.size and start + result <= @size
  claim result == 0 or @is_alike(start, wanted[0])

  simd512.enable()
  @size_in_common(start, :upper, wanted, ~letters.case_bit)
}

// Returns how many of the letters before `end` are the last ones of `wanted`, ignoring case.
pub fn PackedText.common_size_before(self, end: Size, wanted: [u8]) -> Size {
  require end <= @size
  claim result <= min(end, wanted.size)
  claim result == 0 or @is_alike(end - result, wanted[wanted.size - result])

  limit = min(end, wanted.size)
  for size in 0..limit {
    if letters.upper(@letter(end - 1 - size)) != letters.upper(wanted[wanted.size - 1 - size]) {
      return size
    }
  }

  limit
}

// Only the bits of `wanted` that are in `mask` count.
inline fn PackedText.size_in_common(self, start: Size, case: Case, wanted: [u8], mask: u8) -> Size {
  require start <= @size
  claim result <= wanted.size and start + result <= @size
  claim every at in 0..result { wanted[at] & mask == case.apply(@letters[start + at]) }
  claim if start < @size and wanted.size > 0 and wanted[0] & mask == case.apply(@letters[start]) {
    result > 0
  }

  limit = min(wanted.size, @size - start)
  var done: Size = 0
  while done < limit {
    invariant done <= limit

    at = start + done
    var end = limit
    if @odd.letters_from(at) is some(odd) {
      end = min(done + odd.size, limit)
      done += bytes_in_common(odd, case, wanted[done..end], mask)
    } else {
      end = min(@odd.next(at, @size) - start, limit)
      done += @bases_in_common(at, case, wanted[done..end], mask)
    }

    if done < end { break }
  }

  done
}

simd fn bytes_in_common(source: [u8], case: Case, wanted: [u8], mask: u8) -> Size {
  require source.size >= wanted.size
  claim if wanted.size > 0 and wanted[0] & mask == case.apply(source[0]) { result > 0 }
  claim result <= wanted.size
    and every at in 0..result { wanted[at] & mask == case.apply(source[at]) }

  var at: Size = 0
  while at + row_size <= wanted.size {
    differences =
      masks.bitmask_x64(lane => wanted[at + lane] & mask != case.apply(source[at + lane]))
    if differences != 0 { return at + differences.trailing_zeros() }
    at += row_size
  }

  while at < wanted.size and wanted[at] & mask == case.apply(source[at]) { at += 1 }
  at
}

// How far ahead the letters that will be compared are asked for.
const lookahead = 6144

inline fn PackedText.bases_in_common(
  self,
  start: Size,
  case: Case,
  wanted: [u8],
  mask: u8,
) -> Size {
  claim result <= wanted.size and @has_bases(start, case, wanted, mask, result)
  claim if @has_bases(start, case, wanted, mask, 1) { result > 0 }

  var at: Size = 0
  if wanted.size >= 8 {
    eight = @eight_bases(start, case)
    difference = (wanted.load_le64(0) & repeated(mask)) ^ eight
    prove @has_bases(start, case, wanted, mask, difference.trailing_zeros() / 8) by {
      loaded_word_has_bytes(wanted, 0)
      low_bytes_agree(wanted.load_le64(0), mask, eight)
    }

    if difference != 0 { return difference.trailing_zeros() / 8 }
    at = 8 - (start & 7)
    rest = wanted[at..]
    rows = @rows(start + at, rest.size / row_size)
    for number in 0..rows.count {
      invariant @has_bases(start, case, wanted, mask, at + number * row_size)

      rest.prefetch(number * row_size + lookahead)
      (row, own) = (rows.get(number, case), rest[number * row_size..][..row_size])
      differences = masks.bitmask_x64(lane => own[lane] & mask != row[lane])
      proof low_bits_are_clear(differences)
      prove every lane in 0..differences.trailing_zeros() { own[lane] & mask == row[lane] }
      if differences != 0 { return at + number * row_size + differences.trailing_zeros() }
    }

    at += rows.count * row_size
  }

  while at < wanted.size and wanted[at] & mask == case.apply(@base(start + at)) { at += 1 }

  at
}
