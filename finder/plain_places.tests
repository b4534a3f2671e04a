// Makes changes of every kind to a reference, over 100 letters apart, and remembers where each
// letter came from. The places that are expected follow from that, with no search.
import random { Rng }
import ../genobank { Bank }
import ../coder/samples
import ./differences { Difference }
import ./places { Place }
import ./strands { Strand }

pub fn plainly_turned(text: [u8]) -> List<u8> {
  (from, to) = ("ATCGRYKMBVDHatcgrykmbvdh".bytes, "TAGCYRMKVBHDtagcyrmkvbhd".bytes)
  text.reversed().map(letter => if from.find(letter) is some(at) { to[at] } else { letter })
}

// Whether the places keep the rules that hold for any sequence, however it was changed.
pub fn are_sound(places: [Place], bank: Bank, id: Int, start: Int, end: Int) -> Bool {
  places.is_sorted_by(place => place.start) and places.all(place => {
    region = bank.region(id, place.start, place.end)
    start <= place.reference_start < place.reference_end <= end
      and place.letters == (if place.strand == :same { region } else { plainly_turned(region) })
      and plainly_made(bank.original(), place).equals_no_case_ascii(place.letters)
  })
}

// Makes a place's differences in the part of the reference that it covers.
fn plainly_made(original: [u8], place: Place) -> List<u8> {
  var made = List<u8>(), done = place.reference_start
  for each in place.differences {
    made.append(concat([original[done..each.start], each.letters]))
    done = each.end
  }

  made + original[done..place.reference_end]
}

// The letter at `position` in the sequence stands for the one at `source` in the reference.
data Pair { position: Int, source: Int }

// What would be one place for the whole reference. The pairs are in the reference's order.
data Thread { strand: Strand = :same, pairs: List<Pair> = [] }

// The last thread is the one that's being made. It has got to `done` in the reference, and the next
// change can be at `clear`.
pub type Descendant {
  pub readonly letters: List<u8> = [],
  threads: List<Thread> = [Thread {}],
  done: Int,
  clear: Int,
}

// No change is made in this many letters at the reference's start, so short copies come from there.
const kept_size = 300

const min_spacing = 101

pub fn Descendant.new(edit rng: Rng, original: [u8], max_spacing: Size) -> Descendant {
  var made = Descendant { done: 0, clear: kept_size + min_spacing }
  made.descend(edit rng, original, original.size, max_spacing, may_break: true)
  if rng.chance(0.5) { made.turned() } else { made }
}

// Takes several nearby parts from one source, as a gene does from its pseudogene. Each is inserted,
// or replaces as many letters. The gene is in the reference's middle third, and the source is in
// another, on either strand.
pub fn Descendant.with_borrowed_parts(edit rng: Rng, original: [u8]) -> Descendant {
  third = original.size / 3
  (source, is_turned) = (2 * third * rng.below(2), rng.chance(0.5))
  var made = Descendant { done: 0, clear: third }, offset = min_spacing
  for _ in 0..rng.between(2, 12) {
    (at, size) = (made.clear + rng.below(300), rng.between(101, 600))

    // In the source, the part is right after the last one, in step with it, or anywhere near.
    offset += [0, min(at - made.done, 400), rng.below(300)][rng.below(3)]
    if max(at - third, offset) + size + min_spacing > third { break }
    start = source + if is_turned { third - offset - size } else { offset }
    var piece = Descendant { done: start, clear: start }
    piece.pair(original[start..start + size])
    replaced = size * rng.below(2)
    if not is_sharp(original, at, at + replaced, piece.sides(original, is_turned)) { continue }

    made.pair(original[made.done..at])
    made.nest(if is_turned { piece.turned() } else { piece })
    paired = made.letters.split_off(made.letters.size - replaced)
    made.pair(paired)
    (made.clear, offset) = (made.done + min_spacing, offset + size)
  }

  made.pair(original[made.done..])
  if rng.chance(0.5) { made.turned() } else { made }
}

fn Descendant.turned(self) -> Descendant {
  Descendant {
    ..self,
    letters: plainly_turned(@letters),
    threads: @threads.map(thread => Thread {
      strand: if thread.strand == :same { :other } else { :same },
      pairs: thread.pairs.map(pair => Pair { ..pair, position: @letters.size - 1 - pair.position }),
    }),
  }
}

// Goes on up to `end` in the reference. A change that turns out to be too near another isn't made,
// and nor is a break that could be at several positions.
fn Descendant.descend(
  edit self,
  edit rng: Rng,
  original: [u8],
  end: Int,
  max_spacing: Size,
  may_break: Bool,
) {
  loop {
    at = @clear + rng.below(max_spacing)
    size = rng.between(1, [1, 4, 20, 120, 500, 3000][rng.below(6)])
    if at + min_spacing > end { return @pair(original[@done..end]) }
    if at + size + min_spacing > end {
      @clear += 1
      continue
    }

    own = original[at..at + size]
    match rng.below(if may_break { 12 } else { 8 }) {
      0 => @replace(original, at, own.lower_ascii())
      1 => @replace(original, at, List.filled(size, "NnRYKMBVDHS-".bytes[rng.below(12)]))
      2 => @replace(original, at, samples.random_bases(edit rng, size))
      3 | 4 => @insert_or_delete(original[..end], at, size, "")
      5 => @insert_or_delete(original[..end], at, 0, samples.random_bases(edit rng, size))
      6 => @insert_or_delete(original[..end], at, 0, own.first_items(100))
      7 => @insert_or_delete(original[..end], at, 0, original[100..][..min(size, 80)])
      8 => if rng.chance(0.2) {
        long = samples.random_bases(edit rng, rng.between(9999, 10_002))
        @insert_or_delete(original, at, 0, long)
      }
      9 => if size > 16 {
        @invert(original, at, piece_of(edit rng, original, at, size, max_spacing))
      }
      10 => if size > 100 {
        @double(original, at, piece_of(edit rng, original, at, size, max_spacing))
      }
      else => if 100 < size < at {
        piece = piece_of(edit rng, original, rng.below(at - size), size, max_spacing)
        @insert_copy(original, at, piece, is_turned: rng.chance(0.5))
      }
    }
  }
}

// A part of the reference, with small and large changes but no breaks.
fn piece_of(edit rng: Rng, original: [u8], start: Int, size: Int, max_spacing: Size) -> Descendant {
  var piece = Descendant { done: start, clear: start + min_spacing }
  piece.descend(edit rng, original, start + size, max_spacing, may_break: false)
  piece
}

// Pairs the letters with the reference's next ones.
fn Descendant.pair(edit self, letters: [u8]) {
  edit pairs = @threads[@threads.size - 1].pairs
  for at in 0..letters.size {
    pairs.push(Pair { position: @letters.size + at, source: @done + at })
  }

  @letters.extend(letters)
  @done += letters.size
}

fn Descendant.replace(edit self, original: [u8], at: Int, letters: [u8]) {
  @pair(concat([original[@done..at], letters]))
  @clear = @done + min_spacing
}

fn Descendant.insert_or_delete(edit self, original: [u8], at: Int, deleted: Int, inserted: [u8]) {
  (start, end) = (@clear - 1, min(at + deleted + 5000, original.size - min_spacing + 1))
  before = original[start..end].upper_ascii()
  after = concat([original[start..at], inserted, original[at + deleted..end]])
  shorter = min(before.size, after.size)
  lowest = start + shorter - samples.common_size_at_end(before, after)
  highest = start + before.common_prefix(after.upper_ascii()).size
  if lowest < @clear or highest + deleted >= end {
    @clear += 1
    return
  }

  @pair(original[@done..lowest])
  @letters.extend(after[lowest - start..][..inserted.size])
  if inserted.size > 10_000 { @threads.push(Thread {}) }
  (@done, @clear) = (lowest + deleted, highest + deleted + min_spacing)
}

fn Descendant.invert(edit self, original: [u8], at: Int, piece: Descendant) {
  if not is_sharp(original, at, piece.done, piece.sides(original, true)) { return }

  // A short one that has 12 letters which read the same on both strands could be two changes.
  for start in at..piece.done - 11 {
    twelve = original[start..start + 12]
    if piece.done - at <= 100 and plainly_turned(twelve).equals_no_case_ascii(twelve) { return }
  }

  @pair(original[@done..at])
  @nest(piece.turned())
  @threads.push(Thread {})
  (@done, @clear) = (piece.done, piece.done + min_spacing)
}

// The piece is the first copy, which goes on from what's before it.
fn Descendant.double(edit self, original: [u8], at: Int, piece: Descendant) {
  if not is_sharp(original, at, at, piece.sides(original, false)) { return }
  @pair(original[@done..at])
  @nest(piece)
  first_copy = @threads.remove(0)
  @threads[@threads.size - 1].pairs.extend(first_copy.pairs)
  @threads.push(Thread {})
  @clear = at + min_spacing
}

fn Descendant.insert_copy(edit self, original: [u8], at: Int, piece: Descendant, is_turned: Bool) {
  others = @edges() + [at]
  is_apart = piece.edges().all(edge => others.all(other => (edge - other).abs() >= min_spacing))
  if not is_apart or not is_sharp(original, at, at, piece.sides(original, is_turned)) { return }
  @pair(original[@done..at])
  @nest(if is_turned { piece.turned() } else { piece })
  @clear = at + min_spacing
}

fn Descendant.nest(edit self, piece: Descendant) {
  thread = piece.threads[0]
  pairs = thread.pairs.map(pair => Pair { ..pair, position: @letters.size + pair.position })
  @threads.insert(0, Thread { strand: thread.strand, pairs })
  @letters.extend(piece.letters)
}

// Where the breaks and the larger insertions and deletions are in the reference.
fn Descendant.edges(self) -> List<Int> {
  var edges = List<Int>()
  for thread in @threads {
    for number, pair in thread.pairs {
      around = thread.pairs.slice(number - 1, number + 2)
      is_plain = around is some([before, _, after])
        and max(after.source - before.source, (after.position - before.position).abs()) <= 16
      if not is_plain { edges.push(pair.source) }
    }
  }

  edges
}

fn Descendant.start(self) -> Int { @threads[0].pairs[0].source }

// A piece's first and last letters, between the ones that are outside it in the reference.
fn Descendant.sides(self, original: [u8], is_turned: Bool) -> List<u8> {
  sides = [@start() - 1, @start(), @done - 1, @done].map(at => original.get(at) else 'N')
  (if is_turned { plainly_turned(sides) } else { sides }).upper_ascii()
}

// Whether no letter could be on either side of the breaks, if a piece with those sides replaces the
// reference from `start` up to `end`.
fn is_sharp(original: [u8], start: Int, end: Int, sides: [u8]) -> Bool {
  own = [start - 1, start, end - 1, end].map(at => original[at].upper_ascii())
  not (own + sides).has('N') and [0, 1, 2, 3].all(at => own[at] != sides[at])
}

pub fn Descendant.places(self, original: [u8], start: Int, end: Int) -> List<Place> {
  places = @threads.filter_map(thread => {
    pairs = thread.pairs.filter(pair => start <= pair.source < end)
    if pairs.is_empty() { none } else { @place_of(original, thread.strand, pairs) }
  })

  places.sorted_by(place => place.start)
}

fn Descendant.place_of(self, original: [u8], strand: Strand, pairs: [Pair]) -> Place {
  (first, last) = (pairs[0], pairs[pairs.size - 1])
  (start, end) = (min(first.position, last.position), max(first.position, last.position) + 1)
  letters = if strand == :same {
    copy @letters[start..end]
  } else {
    plainly_turned(@letters[start..end])
  }

  var differences = List<Difference>(), next = 0, source = first.source
  for pair in pairs {
    at = (pair.position - first.position).abs()
    if at > next or pair.source > source {
      differences.push(Difference { start: source, end: pair.source, letters: letters[next..at] })
    }

    (next, source) = (at + 1, pair.source + 1)
    if letters[at].upper_ascii() == original[pair.source].upper_ascii() { continue }
    if edit differences.last() is some(run) and run.end == pair.source {
      run.end += 1
      run.letters.push(letters[at])
    } else {
      differences.push(Difference { start: pair.source, end: source, letters: [letters[at]] })
    }
  }

  Place {
    start,
    end,
    strand,
    reference_start: first.source,
    reference_end: source,
    letters,
    differences,
  }
}
