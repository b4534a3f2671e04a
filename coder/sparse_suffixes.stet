// Builds a sparse suffix array: a sorted list of the endings that start at every twelfth letter.
//
// Those starts are "samples", and are numbered from 0. They're split by their first few bases, and
// each group is sorted 16 bases at a time. That settles all but long repeats, which are left to
// induced sorting, so no text takes more than n log n time.
import parallel
import sorted/numbers
import ./codes
import ./spans { Span }
import ./suffix_array

// A sample starts every three bytes of codes, and its first four bytes are its "seed".
pub const stride = 12
pub const seed_size = 16

pub const max_sample_count = suffix_array.max_size

// How many seeds' worth of bases are compared before a tie is left to induced sorting.
const direct_depth = 5

// A batch's samples are numbered by a u16.
const batch_size = 1 << 16
const max_group_bits = 8

// How many entries ahead a scan asks for the codes that it will need.
const lookahead = 32

// The samples whose `sort_key` starts with the bits k are in the slots from `bounds[k]` up to
// `bounds[k + 1]`, which saves most of a binary search's steps.
pub type SparseSuffixes { pub readonly samples: List<u32>, key_bits: KeyBits, bounds: List<u32> }

type KeyBits = Int where 0 <= it <= 32

// How many samples have a whole seed in a text of that size.
pub fn sample_count(size: Size) -> Size { max(size - seed_size + stride, 0) / stride }

pub inline fn seed_of(text: [u8], sample: Int) -> u32 { text.load_le32(3 * sample) }

// Puts the first code highest, so that the numbers are in the same order as the bases.
inline fn sort_key(seed: u32) -> u32 {
  bytes = seed.swap_bytes()
  halves = ((bytes >> 4) & 0x0f0f_0f0f) | ((bytes & 0x0f0f_0f0f) << 4)
  ((halves >> 2) & 0x3333_3333) | ((halves & 0x3333_3333) << 2)
}

inline fn top_bits(key: u32, count: KeyBits) -> Int { Int(key) >> (32 - count) }

// Every sample that starts with the seed is in these slots.
pub inline fn SparseSuffixes.slots(self, seed: u32) -> Span {
  key = top_bits(sort_key(seed), @key_bits)
  Span { start: @bounds[key], end: @bounds[key + 1] }
}

pub inline fn SparseSuffixes.prefetch_slots(self, seed: u32) {
  @bounds.prefetch(top_bits(sort_key(seed), @key_bits))
}

// Sorts the samples of a text of `size` codes, which are followed by zeros if by anything.
pub fn SparseSuffixes.of(text: [u8], size: Size) -> SparseSuffixes {
  require text.size == size.ceil_div(4), sample_count(size) <= max_sample_count

  // This leaves four to eight samples for each key, and a few thousand at least for each group.
  count = sample_count(size)
  key_bits = max(count.bit_width() - 3, 0)
  group_bits = (key_bits - 9).clamp(0, max_group_bits)
  batches = Batches.of(text, count, group_bits)
  starts = List.filled_by((1 << group_bits) + 1, group => batches.starts.sum(each => each[group]))
  var samples = List.filled(count, u32(0))
  groups = parallel.map_parts(edit samples, starts, (group, edit slots) => {
    sort_group(text, batches.members(group), 1 << (key_bits - group_bits), key_bits, edit slots)
  })

  var bounds = List<u32>(), ties = List<Span>()
  bounds.reserve_exact((1 << key_bits) + 1)
  for number, group in groups {
    start = starts[number]
    for bound in group.bounds { bounds.push(bound + u32(start)) }
    for tie in group.ties {
      ties.push(Span { start: start + tie.start, end: start + tie.end })
    }
  }

  bounds.push(u32(count))
  if not ties.is_empty() { settle_ties(ties, edit samples) }
  SparseSuffixes { samples, key_bits, bounds }
}

// The samples and their `sort_key`s, with each batch in the order of its groups. A sample counts
// from its batch's first, and so does `starts[b][g]`, which is where group g starts in batch b. The
// batches share two lists, so that the system gets their memory back.
type Batches { samples: List<u16>, keys: List<u32>, starts: List<List<Int>> }

fn Batches.of(text: [u8], count: Size, group_bits: KeyBits) -> Batches {
  var samples = List.filled(count, u16(0)), keys = List.filled(count, u32(0))
  var starts = List.filled(count.ceil_div(batch_size), List<Int>())
  parallel.each_index(starts.size, number => {
    starts[number] = split_batch(
      text[3 * number * batch_size..],
      group_bits,
      edit samples.chunk_up_to(number, batch_size),
      edit keys.chunk_up_to(number, batch_size),
    )
  })

  Batches { samples, keys, starts }
}

// Returns where each group starts, and where the last ends.
fn split_batch(
  text: [u8],
  group_bits: KeyBits,
  edit samples: [u16],
  edit keys: [u32],
) -> List<Int> {
  unsorted = List.filled_by(keys.size, sample => sort_key(seed_of(text, sample)))
  var starts = List.filled((1 << group_bits) + 1, 0)
  for key in unsorted { starts[top_bits(key, group_bits) + 1] += 1 }
  for group in 1..starts.size { starts[group] += starts[group - 1] }
  var next = copy starts
  for sample, key in unsorted {
    edit slot = next[top_bits(key, group_bits)]
    (samples[slot], keys[slot]) = (u16(sample), key)
    slot += 1
  }

  starts
}

// Returns an entry for each sample of a group, which has the sample in its low half, and in its
// high half the key that it's being sorted by.
fn Batches.members(self, group: Int) -> List<u64> {
  var entries = List<u64>()
  entries.reserve(@starts.sum(starts => starts[group + 1] - starts[group]))
  for number, starts in @starts {
    first = number * batch_size
    for at in first + starts[group]..first + starts[group + 1] {
      entries.push((u64(@keys[at]) << 32) | u64(first + @samples[at]))
    }
  }

  entries
}

// Both count from the group's first slot.
data SortedGroup { bounds: List<u32>, ties: List<Span> }

fn sort_group(
  text: [u8],
  take members: List<u64>,
  key_count: Size,
  key_bits: KeyBits,
  edit slots: [u32],
) -> SortedGroup {
  var entries = take members, bounds = List.filled(key_count + 1, u32(0)), ties = List<Span>()
  numbers.sort_u64s(edit entries)
  for entry in entries {
    bounds[(top_bits(u32(entry >> 32), key_bits) & (key_count - 1)) + 1] += 1
  }

  for key in 0..key_count { bounds[key + 1] += bounds[key] }
  bounds.pop()

  add_ties(entries, Span { start: 0, end: entries.size }, edit ties)
  for depth in 1..direct_depth {
    for tie in ties.take() {
      sort_at_depth(text, depth, edit entries[tie.start..tie.end])
      add_ties(entries, tie, edit ties)
    }
  }

  for slot, entry in entries { slots[slot] = u32.wrap(entry) }
  SortedGroup { bounds, ties }
}

// Sorts by the 16 bases that follow `depth` times as many.
fn sort_at_depth(text: [u8], depth: Size, edit entries: [u64]) {
  for slot in 0..entries.size {
    text.prefetch(3 * Int(u32.wrap(entries[min(slot + lookahead, entries.size - 1)])) + 4 * depth)
    sample = u32.wrap(entries[slot])
    bases = codes.window(text, min(Int(sample) * stride + depth * seed_size, 4 * text.size))
    entries[slot] = (u64(sort_key(u32.wrap(bases))) << 32) | sample
  }

  numbers.sort_u64s(edit entries)
}

// Finds each run of entries in the span that have the same key.
fn add_ties(entries: [u64], span: Span, edit ties: List<Span>) {
  var start = span.start
  for slot in span.start + 1..=span.end {
    if slot < span.end and entries[slot] >> 32 == entries[slot - 1] >> 32 { continue }
    if slot - start > 1 { ties.push(Span { start, end: slot }) }
    start = slot
  }
}

// Samples that are tied are in the order of the samples after them. So this names each tied sample
// and each that follows one, in the order that's known so far, and sorts the endings of the text
// that those names make. A comparison there stops by the end of a run of samples, since the last of
// a run isn't tied and has a name to itself.
fn settle_ties(ties: [Span], edit samples: [u32]) {
  var involved = SampleSet.new(samples.size + 1)
  for tie in ties {
    for sample in samples[tie.start..tie.end] {
      involved.add(sample)
      involved.add(sample + 1)
    }
  }

  involved.count_members()
  slots = parallel
    .filled_by(samples.size.ceil_div(batch_size), number => {
      var found = List<u32>()
      for at, sample in samples.chunk_up_to(number, batch_size) {
        if involved.has(sample) { found.push(u32(number * batch_size + at)) }
      }

      found
    })
    .flatten()

  var names = List.filled(slots.size, u32(0)), named = List.filled(slots.size, u32(0))
  var name_count: Size = 0, next_tie = 0
  for slot in slots {
    if next_tie < ties.size and ties[next_tie].end <= slot { next_tie += 1 }
    if next_tie == ties.size or slot <= ties[next_tie].start { name_count += 1 }
    at = involved.count_before(samples[slot])
    (names[at], named[at]) = (u32(name_count - 1), samples[slot])
  }

  for number, at in suffix_array.build(names, name_count) { samples[slots[number]] = named[at] }
}

// A bit for each sample. `counts` says how many are set before each word.
type SampleSet { words: List<u64>, counts: List<u32> = [] }

fn SampleSet.new(size: Size) -> SampleSet { SampleSet { words: List.filled(size.ceil_div(64), 0) } }

fn SampleSet.add(edit self, sample: u32) { @words[sample / 64] |= u64(1) << (sample % 64) }

fn SampleSet.has(self, sample: u32) -> Bool { (@words[sample / 64] >> (sample % 64)) & 1 == 1 }

fn SampleSet.count_members(edit self) {
  var count = 0
  for word in @words {
    @counts.push(u32(count))
    count += word.count_ones()
  }
}

fn SampleSet.count_before(self, sample: u32) -> Int {
  Int(@counts[sample / 64]) + (@words[sample / 64] & ((u64(1) << (sample % 64)) - 1)).count_ones()
}
