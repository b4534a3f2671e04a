// Finds matches for some letters in a text that grows at its end.
//
// The suffix array is sparse, so a match is found from a sample inside it. Any 27 bases of the text
// hold a sample's whole seed.
//
// A suffix array can't be extended, so the index has one for each part of the text. New text
// swallows the parts before it until they're much larger than it is, and is then sorted. So a
// search has few parts to try, and a letter is sorted again only a few times however often the text
// grows.
import parallel
import ./codes { row_size }
import ./letters
import ./packed_text { PackedText }
import ./seed_filter { SeedFilter }
import ./spans { Span }
import ./sparse_suffixes { SparseSuffixes, seed_size, stride }

// A part is left alone if it's at least this many times the size of the text after it.
const part_ratio = 4

// A part with fewer samples than this isn't worth a second core.
const min_parallel_size = 100_000

// How many seeds ahead the filter is asked for the word that it will need.
const lookahead = 48

// The most searches that are fetched for at once, and the most samples for each.
const max_prefetched = 16

pub data Match { position: Size, size: Size }

pub type Index {
  parts: List<Part> = [],
  filter: SeedFilter = SeedFilter.new(0),
  max_part_size: PartSize = sparse_suffixes.max_sample_count,
}

type PartSize = Int where 1 <= it <= sparse_suffixes.max_sample_count

// The array counts its samples from the first of the part's, and their endings stop at `end`.
type Part { samples: Span, end: Size, suffixes: SparseSuffixes }

pub fn Index.new() -> Index { Index {} }

// How many samples have been indexed.
fn Index.sample_count(self) -> Size { @parts.last()?.samples.end else 0 }

fn samples_in(text: PackedText) -> Size { sparse_suffixes.sample_count(text.size) }

// Indexes whatever has been appended to the text since the last call.
pub fn Index.catch_up(edit self, text: PackedText) {
  require samples_in(text) >= @sample_count()

  new = Span { start: @sample_count(), end: samples_in(text) }
  if new.start == new.end { return }
  edit parts = @parts
  edit filter = @filter
  max_part_size = @max_part_size
  if new.end - new.start < min_parallel_size {
    add_parts(text, new, max_part_size, edit parts)
    add_seeds(text, new, edit filter)
  } else {
    _ = parallel.both_complete(
      () => add_parts(text, new, max_part_size, edit parts),
      () => add_seeds(text, new, edit filter),
    )
  }
}

fn add_parts(text: PackedText, new: Span, max_part_size: PartSize, edit parts: List<Part>) {
  var start = new.start
  while parts.last() is some(last) and last.suffixes.samples.size < part_ratio * (new.end - start) {
    start = last.samples.start
    parts.pop()
  }

  size = new.end - start
  count = size.ceil_div(max_part_size)
  for number in 0..count {
    samples = Span {
      start: start + size * number / count,
      end: start + size * (number + 1) / count,
    }

    first = samples.start * stride
    end = if number == count - 1 { text.size } else { (samples.end - 1) * stride + seed_size }
    suffixes = SparseSuffixes.of(text.codes[first / 4..end.ceil_div(4)], end - first)
    parts.push(Part { samples, end, suffixes })
  }
}

fn add_seeds(text: PackedText, new: Span, edit filter: SeedFilter) {
  var start = new.start
  if filter.is_too_small(new.end) { (filter, start) = (SeedFilter.new(new.end), 0) }
  for sample in start..new.end {
    filter.prefetch(sparse_suffixes.seed_of(text.codes, min(sample + lookahead, new.end - 1)))
    filter.add(sparse_suffixes.seed_of(text.codes, sample))
  }
}

// Returns a bit for each of the query's first `count` positions, which is 0 only if `longest_match`
// would find nothing there.
pub simd fn Index.likely_starts(self, query: [u8], count: Size) -> u64 {
  require count <= row_size

  var likely = u64(0)
  each_seed(query, count, (at, seed) => { likely |= u64(Int(@filter.may_have(seed))) << at })
  likely
}

// Starts fetching what `likely_starts` will need for a whole row.
pub simd fn Index.prefetch_row(self, query: [u8]) {
  each_seed(query, row_size, (_, seed) => @filter.prefetch(seed))
}

// Visits the seed at each of the query's first `count` positions, though it may skip those that
// have an unknown letter.
inline fn each_seed(query: [u8], count: Size, visit: fn(Int, u32)) {
  require count <= row_size

  // Every seed has one of the letters that are tested here, so a gap is passed quickly.
  known = query.first_items(row_size + seed_size)
  var has_base = false, packed = [u8(0); 32]
  for at in seed_size - 1..known.size by seed_size { has_base |= letters.is_base(known[at]) }
  if not has_base { return }

  codes.pack(known, edit packed[..(known.size + 3) / 4])
  for at in 0..min(count, known.size - seed_size + 1) {
    visit(at, u32.wrap(codes.window(packed, at)))
  }
}

// Starts fetching what `longest_match` will need at the first few of the positions. A search takes
// three steps that each wait for memory, and this takes each step for all of them before the next.
pub fn Index.prefetch_matches(self, text: PackedText, query: [u8], positions: [Size]) {
  var seeds = [u32(0); max_prefetched], count = 0
  for at in positions.first_items(max_prefetched) {
    seeds[count] = seed_of(query[at..]) else continue
    count += 1

    // If a match starts here, then those that are a sample apart won't be looked for.
    if positions.has(at + stride) { break }
  }

  for part in @parts {
    for seed in seeds[..count] { part.suffixes.prefetch_slots(seed) }
  }

  for part in @parts {
    for seed in seeds[..count] {
      part.suffixes.samples.prefetch(part.suffixes.slots(seed).start)
    }
  }

  for part in @parts {
    for seed in seeds[..count] {
      slots = part.suffixes.slots(seed)
      for sample in part.suffixes.samples[slots.start..slots.end].first_items(max_prefetched) {
        text.codes.prefetch(3 * (part.samples.start + sample))
      }
    }
  }
}

// Returns the longest match for the start of `query` that starts at a sample, ignoring case. It's
// none if the query doesn't start with a sample's seed. A match is always real, but it can be
// hidden by a copy of it that runs into an unknown letter whose made-up code happens to fit.
pub fn Index.longest_match(self, text: PackedText, query: [u8]) -> Match? {
  require samples_in(text) >= @sample_count()
  claim if result is some(found) { query.size > 0 and text.is_alike(found.position, query[0]) }

  seed = try seed_of(query)
  var best = Match { position: 0, size: 0 }
  for part in @parts {
    found = part.search(text, query, seed)
    if found.size > best.size { best = found }
  }

  if best.size >= seed_size { best } else { none }
}

// The codes of the first `seed_size` letters, if they're all bases.
inline fn seed_of(query: [u8]) -> u32? {
  var seed = u32(0)
  for at, letter in try query.slice(0, seed_size) {
    if not letters.is_base(letter) { return none }
    seed |= u32(letters.code(letter)) << (2 * at)
  }

  seed
}

// The longest match is next to where the query would be sorted, so a binary search passes it.
fn Part.search(self, text: PackedText, query: [u8], seed: u32) -> Match {
  claim result.size == 0 or (query.size > 0 and text.is_alike(result.position, query[0]))

  slots = @suffixes.slots(seed)
  var low = slots.start, high = slots.end, best = Match { position: 0, size: 0 }
  while low < high {
    decreases high - low

    middle = (low + high) / 2
    sample = @samples.start + @suffixes.samples[middle]
    position = sample * stride

    // Most samples are ruled out by their seeds, with no need to look at the letters.
    difference = sparse_suffixes.seed_of(text.codes, sample) ^ seed
    var size = difference.trailing_zeros() / 2
    if difference == 0 {
      size = text.common_size(position, query)
      if size > best.size { best = Match { position, size } }
      if size == query.size { break }
    }

    next = position + size
    if next >= @end or Int(codes.window(text.codes, next) & 3) < letters.code(query[size]) {
      low = middle + 1
    } else {
      high = middle
    }
  }

  best
}
