// What the benchmarks here and the programs in stress/ share.
import random { Rng }

// The bank gave a wrong answer about the sequence with that id.
pub data Mismatch { id: Int }

pub data TooSlow { time: Duration, limit: Duration }

// Adds up the time that some pieces of work take.
pub type Stopwatch { pub readonly total: Duration = 0s }

pub fn Stopwatch.new() -> Stopwatch { Stopwatch {} }

pub fn Stopwatch.time<T, E>(edit self, work: fn() -> T fails E) -> T fails E {
  start = Clock.monotonic()
  answer = work()
  @total += Clock.monotonic() - start
  answer
}

// Prints the total, and fails if it's over the limit.
pub fn Stopwatch.check(self, name: Str, limit: Duration) {
  print_time(name, @total)
  if @total > limit { fail TooSlow { time: @total, limit } }
}

pub fn print_time(name: Str, time: Duration) {
  Console.print("{name.pad_end(44)}{"{time.ms()}".pad_start(6)} ms")
}

pub fn random_bases(edit rng: Rng, size: Size) -> List<u8> {
  rng.bytes(size).map(byte => "ACGT".bytes[byte & 3])
}

// Substitutes about one letter in so many.
pub fn changed(edit rng: Rng, text: [u8], one_in: Int) -> List<u8> {
  text.map(base => if rng.below(one_in) > 0 { base } else if base == 'C' { u8('G') } else { 'C' })
}
