// A Bloom filter that says, from one word of memory, that a seed isn't in the reference.
//
// Nearly every seed of a new stretch is absent, and a search of the suffix array would wait for
// memory several times to find that out.

// With this many seeds for each word, about one absent seed in 200 gets through.
const seeds_per_word = 4

pub type SeedFilter { words: List<u64> } where not words.is_empty()

pub fn SeedFilter.new(seed_count: Size) -> SeedFilter {
  SeedFilter { words: List.filled(seed_count / seeds_per_word + 1, 0) }
}

// Whether so many seeds would let too many others through.
pub fn SeedFilter.is_too_small(self, seed_count: Size) -> Bool {
  seed_count > @words.size * (seeds_per_word + 1)
}

pub inline fn SeedFilter.add(edit self, seed: u32) { @words[@word_of(seed)] |= bits_of(seed) }

// It's true for every seed that was added.
pub inline fn SeedFilter.may_have(self, seed: u32) -> Bool {
  bits_of(seed) & ~@words[@word_of(seed)] == 0
}

pub inline fn SeedFilter.prefetch(self, seed: u32) { @words.prefetch(@word_of(seed)) }

// Without the 1, a run of A would hash to 0, which sets only one bit.
inline fn hash(seed: u32) -> u64 { (u64(seed) + 1) *% 0x9e37_79b9_7f4a_7c15 }

inline fn SeedFilter.word_of(self, seed: u32) -> Int { Int(hash(seed).mul_high(u64(@words.size))) }

// The word was chosen by the hash's highest bits, so these come from lower ones.
inline fn bits_of(seed: u32) -> u64 {
  mixed = hash(seed)
  bit_at(mixed >> 16) | bit_at(mixed >> 22) | bit_at(mixed >> 28) | bit_at(mixed >> 34)
}

inline fn bit_at(position: u64) -> u64 { u64(1) << Int(position & 63) }
