// Sorts the endings of a text by induced sorting (SA-IS, by Nong, Zhang and Chan). It takes linear
// time even on long repeats, which is what the sparse suffix array uses it for.
//
// A suffix is "rising" if it sorts before the one that follows it, and otherwise "falling". A
// "valley" is a rising suffix just after a falling one. Once the valleys are in order, two scans
// put all the other suffixes in order too.
//
// The text is kept as marked symbols: twice the symbol, plus 1 if its suffix is rising. So each
// step of a scan reads the text at one place, and not two.

pub const max_size = (1 << 31) - 1

// How many slots ahead a scan asks for the text that it will need.
const lookahead = 32

// Returns where each suffix starts, from the least suffix to the greatest.
pub fn build(take text: List<u32>, symbol_count: Size) -> List<u32> {
  require text.size <= max_size, symbol_count <= max_size, text.all(symbol => symbol < symbol_count)

  var symbols = take text
  for edit symbol in symbols { symbol *= 2 }
  var suffixes = List.filled(symbols.size, u32(0))
  sort(edit symbols, symbol_count, edit suffixes)
  suffixes
}

// `symbols` are doubled but not yet marked, and `suffixes` is all zeros. A zero can stand for an
// empty slot, since the suffix at 0 has none before it to place.
// allow(may-not-terminate): each level sorts at most half as many symbols, so there are at most 32.
fn sort(edit symbols: [u32], symbol_count: Size, edit suffixes: [u32]) {
  if symbols.size < 2 { return }
  mark_rising(edit symbols)
  bounds = bucket_bounds(symbols, symbol_count)

  // Starting from valleys in any order sorts them by their text up to the next valley.
  var ends = copy bounds[1..]
  valleys = find_valleys(symbols)
  for valley in valleys {
    place_last(valley, symbols[valley] >> 1, edit ends, edit suffixes)
  }

  induce(symbols, bounds, edit suffixes)
  gather_valleys(symbols, edit suffixes)
  finish_sorting_valleys(symbols, valleys, edit suffixes)

  suffixes[valleys.size..].fill(0)
  ends.copy_from(bounds[1..])
  for slot in reverse 0..valleys.size {
    if slot >= lookahead { symbols.prefetch(suffixes[slot - lookahead]) }
    valley = replace(edit suffixes[slot], 0)
    place_last(valley, symbols[valley] >> 1, edit ends, edit suffixes)
  }

  induce(symbols, bounds, edit suffixes)
}

fn mark_rising(edit symbols: [u32]) {
  for at in reverse 0..symbols.size - 1 { symbols[at] |= u32(Int(symbols[at] < symbols[at + 1])) }
}

// The suffixes that start with symbol s belong in the slots from result[s] up to result[s + 1].
fn bucket_bounds(symbols: [u32], symbol_count: Size) -> List<u32> {
  var bounds = List.filled(symbol_count + 1, u32(0))
  for symbol in symbols { bounds[(symbol >> 1) + 1] += 1 }
  for symbol in 0..symbol_count { bounds[symbol + 1] += bounds[symbol] }
  bounds
}

// Returns 1 for a valley and otherwise 0, so that callers can count without a branch.
inline fn valley_at(symbols: [u32], at: Int) -> Int { symbols[at] & ~symbols[max(at - 1, 0)] & 1 }

fn find_valleys(symbols: [u32]) -> List<u32> {
  var valleys = List.filled(symbols.size / 2 + 1, u32(0)), count = 0
  for at in 1..symbols.size {
    valleys[count] = u32(at)
    count += valley_at(symbols, at)
  }

  valleys.truncate(count)
  valleys
}

inline fn place_first(suffix: u32, symbol: Int, edit starts: [u32], edit suffixes: [u32]) {
  suffixes[starts[symbol]] = suffix
  starts[symbol] += 1
}

inline fn place_last(suffix: u32, symbol: Int, edit ends: [u32], edit suffixes: [u32]) {
  ends[symbol] -= 1
  suffixes[ends[symbol]] = suffix
}

// Places the falling suffixes from the valleys, and then the rising ones from those.
fn induce(symbols: [u32], bounds: [u32], edit suffixes: [u32]) {
  last = symbols.size - 1
  var next = copy bounds[..bounds.size - 1]
  place_first(u32(last), symbols[last] >> 1, edit next, edit suffixes)
  for slot in 0..suffixes.size {
    symbols.prefetch(suffixes[min(slot + lookahead, last)])
    if suffixes[slot] == 0 { continue }
    before = suffixes[slot] - 1
    symbol = symbols[before]
    if symbol & 1 == 0 { place_first(before, symbol >> 1, edit next, edit suffixes) }
  }

  next.copy_from(bounds[1..])
  for slot in reverse 0..suffixes.size {
    symbols.prefetch(suffixes[max(slot - lookahead, 0)])
    if suffixes[slot] == 0 { continue }
    before = suffixes[slot] - 1
    symbol = symbols[before]
    if symbol & 1 == 1 { place_last(before, symbol >> 1, edit next, edit suffixes) }
  }
}

// Moves the valleys to the front, in the order that they have.
fn gather_valleys(symbols: [u32], edit suffixes: [u32]) {
  var count = 0
  for slot in 0..suffixes.size {
    symbols.prefetch(suffixes[min(slot + lookahead, suffixes.size - 1)])
    suffix = suffixes[slot]
    suffixes[count] = suffix
    count += valley_at(symbols, suffix)
  }
}

// The front of `suffixes` has the valleys, sorted by their text up to the next valley. This settles
// the ties, by giving each such text a number and sorting the suffixes of those numbers.
fn finish_sorting_valleys(symbols: [u32], valleys: [u32], edit suffixes: [u32]) {
  // Valleys are at least two apart, so half of each one's position is a free slot of its own.
  count = valleys.size
  name_count = name_valleys(symbols, suffixes[..count], edit suffixes[count..])
  if name_count == count { return }

  var names = valleys.map(valley => 2 * suffixes[count + Int(valley / 2)])
  edit sorted = suffixes[..count]
  sorted.fill(0)
  sort(edit names, name_count, edit sorted)
  for edit suffix in sorted { suffix = valleys[suffix] }
}

// Numbers the sorted valleys' texts in order, and returns how many different ones there are.
fn name_valleys(symbols: [u32], sorted: [u32], edit names: [u32]) -> Size {
  var count: Size = 0
  for slot, valley in sorted {
    soon = sorted[min(slot + lookahead, sorted.size - 1)]
    symbols.prefetch(soon)
    names.prefetch(soon / 2)
    if slot == 0 or not same_up_to_valley(symbols, sorted[slot - 1], valley) { count += 1 }
    names[valley / 2] = u32(count - 1)
  }

  count
}

inline fn same_up_to_valley(symbols: [u32], a: Int, b: Int) -> Bool {
  for step in 0..symbols.size - max(a, b) {
    if symbols[a + step] != symbols[b + step] { return false }
    if step > 0 and valley_at(symbols, a + step) == 1 { return true }
  }

  false
}
