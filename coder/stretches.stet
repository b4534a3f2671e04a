// Gets a stretch of bases ready for the pool: packs both its strands, and chooses its anchors.
//
// An anchor is 24 bases by which a stretch is looked up. It's chosen by the letters around it, as
// the one with the least hash in some `min_size` of them (a "minimizer"). So two stretches that
// share that many letters, on either strand, share an anchor, though few positions are anchors.
import masks
import cpu/simd512
import ./carriers { carries_codes }
import ./codes { row_size }
import ./letters { base_letters }
import ./sightings { StretchSize }

pub const anchor_size = 24

// The key is a hash of its bases, and is the same on both strands.
pub data Anchor { key: u32, position: Size }

// Each strand's anchors count from its own start, and are in order.
pub data Stretch {
  size: Size,
  codes: List<u8>,
  anchors: List<Anchor>,
  flipped_codes: List<u8>,
  flipped_anchors: List<Anchor>,
}

// Whether it has all its codes, and its anchors are inside it and in order.
pub spec fn Stretch.is_whole(self) -> Bool {
  @size <= 4 * min(@codes.size, @flipped_codes.size)
    and are_inside(@anchors, @size)
    and are_inside(@flipped_anchors, @size)
}

spec fn are_inside(anchors: [Anchor], size: Int) -> Bool {
  every number, anchor in anchors {
    anchor.position + anchor_size <= size
      and every earlier in 0..number { anchors[earlier].position <= anchor.position }
  }
}

// Whether the sequence has had these bases.
pub spec fn Stretch.is_in(self, sequence: [u8]) -> Bool {
  @is_whole()
    and carries_codes(sequence, @codes, 0, @size)
    and carries_codes(sequence, @flipped_codes, 0, @size)
}

pub proof fn is_in_whole(stretch: Stretch, part: [u8], sequence: [u8]) {
  require stretch.is_in(part), letters.has_part(sequence, part)
  claim stretch.is_in(sequence)

  carriers.whole_carries(sequence, part, carriers.bases_in(stretch.codes, 0, stretch.size))
}

// Returns each run of at least `min_size` bases in the text.
pub fn in_text(text: [u8], min_size: StretchSize) -> List<Stretch> {
  claim every stretch in result { stretch.is_in(text) }

  claim never panics
  claim terminates

  var found = List<Stretch>(), start = 0
  while start < text.size {
    end = text.skip(start, base_letters)
    if end - start >= min_size {
      var stretch = Stretch.of(text[start..end], min_size)
      prove appears_at(text, text[start..end], start)
      proof is_in_whole(stretch, text[start..end], text)
      thin_repeats(edit stretch.anchors)
      thin_repeats(edit stretch.flipped_anchors)
      found.push(stretch)
    }

    start = end + 1
  }

  found
}

// In a run of A, every position ties. So once a key has come this many times in a row, only one
// more in this many is kept.
const max_repeats = 16

fn thin_repeats(edit anchors: List<Anchor>) {
  claim every size: Size {
    if are_inside(old anchors, size) { are_inside(anchors, size) }
  }

  var key = u32(0), count = 0
  anchors.retain(anchor => {
    (key, count) = (anchor.key, if anchor.key == key { count + 1 } else { 1 })
    count <= max_repeats or count % max_repeats == 0
  })
}

fn Stretch.of(text: [u8], min_size: StretchSize) -> Stretch {
  require text.size >= min_size
  proved require every letter in text { letters.is_base(letter) }
  claim result.is_in(text)

  (own, flipped) = (packed(text), packed(letters.other_strand(text)))
  proof carriers.carries_own_codes(text, own, flipped)
  anchors = least_positions(hashes_of(text), min_size - anchor_size + 1).map(position => {
    mirrored = text.size - anchor_size - position
    least = min(anchor_codes(own, position), anchor_codes(flipped, mirrored))
    Anchor { key: u32((least *% 0x9e37_79b9_7f4a_7c15) >> 32), position }
  })

  flipped_anchors = anchors.reversed().map(anchor => {
    Anchor { ..anchor, position: text.size - anchor_size - anchor.position }
  })

  Stretch { size: text.size, codes: own, anchors, flipped_codes: flipped, flipped_anchors }
}

inline fn anchor_codes(all: [u8], position: Size) -> u64 {
  codes.window(all, position) & ((1 << (2 * anchor_size)) - 1)
}

fn packed(text: [u8]) -> List<u8> {
  claim every at in 0..text.size { codes.code_at(result, at) == letters.code(text[at]) }

  var all = List.filled(text.size.ceil_div(4), u8(0))
  codes.pack(text, edit all)
  all
}

// Hashes the middle eight bases of each possible anchor, to the same number on either strand.
simd fn hashes_of(text: [u8]) -> List<u16> {
  require text.size >= anchor_size
  claim result.size == text.size - anchor_size + 1

  simd512.enable()
  var hashes = List.filled(text.size - anchor_size + 1, u16(0))
  for at in 0..hashes.size {
    var own = u16(0), reversed = u16(0)
    for offset in 0..8 {
      code = u16((text[at + anchor_size / 2 - 4 + offset] >> 1) & 3)
      own |= code << (2 * offset)
      reversed |= code << (14 - 2 * offset)
    }

    // A code's complement differs from it in the higher bit.
    hashes[at] = (min(own, reversed ^ 0xaaaa) ^ 0x5bd1) *% 0x9e37
  }

  hashes
}

spec fn are_rising(positions: [Size], limit: Int) -> Bool {
  every number, position in positions {
    position < limit and every earlier in 0..number { positions[earlier] < position }
  }
}

// Returns each position whose hash is the least of some `width` in a row, or ties for that. It's
// one whose hash is the greatest of the least hashes of the windows that it's in.
simd fn least_positions(hashes: [u16], width: Size) -> List<Size> {
  require 1 <= width <= hashes.size
  claim are_rising(result, hashes.size)

  simd512.enable()

  // A window that's partly outside has a 0 in it, so it's never the greatest.
  var values = List.filled(hashes.size + 2 * (width - 1), u16(0))
  values[width - 1..][..hashes.size].copy_from(hashes)
  combine_windows(edit values, width, (a, b) => min(a, b))
  combine_windows(edit values, width, (a, b) => max(a, b))

  var positions = List<Size>(), at = 0
  positions.reserve(3 * hashes.size / width)
  while at + row_size <= hashes.size {
    invariant 0 <= at <= hashes.size and are_rising(positions, at)

    (own, greatest) = (hashes[at..at + row_size], values[at..at + row_size])
    var least = masks.bitmask_x64(lane => own[lane] == greatest[lane])
    while least != 0 {
      invariant are_rising(positions, at + masks.first_set_bit(least))

      positions.push(at + masks.first_set_bit(least))
      least = masks.clear_first_set_bit(least)
    }

    at += row_size
  }

  for position in at..hashes.size {
    if hashes[position] == values[position] { positions.push(position) }
  }

  positions
}

// Replaces the values with one for each window of `width`, by doubling the windows' size.
inline fn combine_windows(edit values: List<u16>, width: Size, combine: fn(u16, u16) -> u16) {
  require 1 <= width <= values.size
  claim values.size == old values.size - width + 1

  var combined = List.filled(values.size, u16(0)), covered = 1
  while covered < width {
    invariant 1 <= covered <= width and values.size == old values.size - covered + 1
    invariant combined.size >= values.size

    step = min(covered, width - covered)
    combined.truncate(values.size - step)
    later = values[step..]
    for at in 0..later.size { combined[at] = combine(values[at], later[at]) }
    swap(edit values, edit combined)
    covered += step
  }
}
