// Finds the longest match for some letters in a text that grows at its end.
//
// A suffix array can't be extended, so the index has one for each part of the text. New text
// swallows the parts before it until they're much larger than it is, and is then sorted. So a
// search has few parts to try, and a letter is sorted again only a few times however often the text
// grows.
import parallel
import ./letters
import ./suffix_array

// A search starts from this many bases, and finds no match that's shorter. A given run of 20 has
// about one chance in 2,000 of being in the longest human chromosome by accident.
pub const seed_size = 20

// A part is left alone if it's at least this many times the size of the text after it.
const part_ratio = 4

// Sorting mostly waits for memory, so a long text is cut into parts that are sorted side by side.
// Each part slows every search. These don't depend on the machine, so neither does what's found.
const max_parallel_parts = 4
const min_parallel_size = 4_000_000

pub data Match { position: Size, size: Size }

pub type Index { parts: List<Part> = [], max_part_size: PartSize = suffix_array.max_size }

type PartSize = Int where 1 <= it <= suffix_array.max_size

// `suffixes` are counted from `start`. Those whose first `key_size` bases have the key k are among
// the slots from `bounds[k]` up to `bounds[k + 1]`, which saves most of a binary search's steps.
type Part { start: Size, suffixes: List<u32>, key_size: KeySize, bounds: List<u32> }

type KeySize = Int where 1 <= it <= 15

pub fn Index.new() -> Index { Index {} }

// How much of the text has been indexed.
pub fn Index.text_size(self) -> Int {
  if @parts.last() is some(last) { last.start + last.suffixes.size } else { 0 }
}

// Indexes whatever has been appended to the text since the last call.
pub fn Index.catch_up(edit self, text: [u8]) {
  require text.size >= @text_size()

  var start = @text_size()
  if start == text.size { return }
  while @parts.last() is some(last) and last.suffixes.size < part_ratio * (text.size - start) {
    start = last.start
    @parts.pop()
  }

  size = text.size - start
  count = max(size.ceil_div(@max_part_size), min(size / min_parallel_size, max_parallel_parts))
  cuts = List.filled_by(count + 1, number => start + size * number / count)
  @parts.append(parallel.filled_by(count, at => Part.of(text[cuts[at]..cuts[at + 1]], cuts[at])))
}

// Returns the longest match for the start of `query`, ignoring case. It's none if the query doesn't
// start with `seed_size` bases that are in the text.
pub fn Index.longest_match(self, text: [u8], query: [u8]) -> Match? {
  require text.size >= @text_size()

  seed = try seed_key(query)
  var best = Match { position: 0, size: 0 }
  for part in @parts {
    found = part.search(text, query, seed)
    if found.size > best.size { best = found }
  }

  if best.size >= seed_size { best } else { none }
}

// The codes of the first `seed_size` letters, with the first one highest, if they're all bases.
inline fn seed_key(query: [u8]) -> Int? {
  var key = 0
  for letter in try query.slice(0, seed_size) {
    rank = letters.rank(letter)
    if rank > 3 { return none }
    key = key * 4 + rank
  }

  key
}

fn Part.of(text: [u8], start: Size) -> Part {
  // This leaves two to eight suffixes for each key.
  key_size = (text.size.bit_width() / 2 - 1).clamp(1, 15)
  suffixes = suffix_array.build(text.map(letter => u32(letters.rank(letter))), 128)
  Part { start, suffixes, key_size, bounds: key_bounds(text, key_size) }
}

// Counts the suffixes that come before each key. The end of the text sorts first and an unknown
// letter sorts last, so they fill the rest of a key with the least code and the greatest.
fn key_bounds(text: [u8], key_size: KeySize) -> List<u32> {
  key_count = 1 << (2 * key_size)
  var bounds = List.filled(key_count + 1, u32(0)), key = 0
  for _, letter in reverse text {
    rank = Int(letters.rank(letter))
    key = if rank > 3 { key_count - 1 } else { (rank * key_count + key) >> 2 }
    bounds[key + 1] += 1
  }

  for each in 0..key_count { bounds[each + 1] += bounds[each] }
  bounds
}

// The longest match is next to where the query would be sorted, so a binary search passes it.
fn Part.search(self, text: [u8], query: [u8], seed: Int) -> Match {
  own_text = text[@start..@start + @suffixes.size]
  key = seed >> (2 * (seed_size - @key_size))
  var low = Int(@bounds[key]), high = Int(@bounds[key + 1])
  var best = Match { position: 0, size: 0 }
  while low < high {
    decreases high - low

    middle = (low + high) / 2
    suffix = own_text[@suffixes[middle]..]
    size = letters.common_size(suffix, query)
    if size > best.size { best = Match { position: @start + @suffixes[middle], size } }
    if size == query.size { break }
    if size == suffix.size or letters.rank(suffix[size]) < letters.rank(query[size]) {
      low = middle + 1
    } else {
      high = middle
    }
  }

  best
}
