import random
import ./census
import ./letters
import ./parser
import ./plain_pool { PlainPool }
import ./reference { Reference }
import ./samples { Few }
import ./shelf { Shelf }

const stretch = samples.bases(1, 300)

fn pool_of(min_sequences: sightings.SequenceCount) -> Pool { Pool.new(Growth { min_sequences }) }

fn Pool.see(edit self, parts: [List<u8>]) -> List<List<u8>> {
  @enroll(proof_only([]))
  @observe(@count() - 1, parts.flat_map(part => stretches.in_text(part, @growth.min_size)))
}

test "a stretch recurs with the chosen sequence, and not before" {
  needed = each(1..=4)
  var pool = pool_of(needed)
  for _ in 1..needed { expect pool.see([stretch]) == [] }
  expect pool.see([stretch]) == [stretch]
}

test "repeats inside one sequence count once, and are added once" {
  repeats = [stretch, samples.flipped(stretch), stretch + stretch]
  var pool = pool_of(2)
  expect pool.see(repeats) == []
  expect pool.see(repeats) == [stretch]
}

test "strand, case and surroundings don't matter" {
  var pool = pool_of(3)
  expect pool.see([concat(["AAAA", stretch, "AAAA"])]) == []
  expect pool.see([samples.flipped(concat(["CC", stretch, "CC"]))]) == []
  expect pool.see([concat([samples.bases(2, 99), "N", stretch.lower_ascii()])]) == [stretch]
}

test "a substitution in one carrier leaves out only that letter" {
  var changed = copy stretch, pool = pool_of(2)
  changed[100] = letters.complement(changed[100])
  expect pool.see([changed]) == []
  expect pool.see([stretch]) == [copy stretch[..100], copy stretch[101..]]
}

test "a shared part of the minimum size is found at any offset, and a shorter one isn't added" {
  for start in 0..=stretch.size - 64 {
    var pool = pool_of(2)
    expect pool.see([stretch]) == []
    expect pool.see([stretch[start..start + 63] + [letters.complement(stretch[start + 63])]]) == []
    expect pool.see([copy stretch[start..start + 64]]) == [copy stretch[start..start + 64]]
  }
}

test "unknown letters are never added" {
  var pool = pool_of(1)
  expect pool.see([List.filled(500, u8('N')), concat(["R", stretch, "-"])]) == [stretch]
}

test "a tandem repeat recurs whole" {
  satellite = stretch[..each(1, 7, 171)].repeat(100)
  var pool = pool_of(2)
  expect pool.see([satellite]) == []
  expect pool.see([satellite]) == [satellite]
}

// Bases with tandem repeats, and with copies of earlier parts on either strand.
fn repetitive(edit rng: random.Rng) -> List<u8> {
  var text = List<u8>()
  while text.size < 200 or rng.chance(0.6) {
    text.append(match rng.below(5) {
      0 => samples.random_bases(edit rng, rng.below(200))
      1 => samples.random_part(edit rng, text, 300)
      2 => samples.flipped(samples.random_part(edit rng, text, 300))
      else => samples.random_bases(edit rng, rng.between(1, 12)).repeat(rng.below(150))
    })
  }

  text
}

fn on_either_strand(edit rng: random.Rng, text: [u8]) -> List<u8> {
  if rng.chance(0.5) { samples.flipped(text) } else { copy text }
}

test "a stretch that all its carriers have whole is added whole" (seed: u32, needed: Few) {
  var rng = random.new(seed), pool = pool_of(needed + 1)
  whole = repetitive(edit rng)
  expect pool.see([whole]) == []
  for count in 1..=needed {
    // A later carrier may have truncated copies too.
    var parts = List.filled_by(rng.below(3), _ => copy whole[..rng.below(whole.size)])
    parts.insert(rng.between(0, parts.size), whole)
    recurred = pool.see(parts.map(part => on_either_strand(edit rng, part)))
    expect recurred == if count < needed { [] } else { [whole] }
  }
}

test "a carrier of any part counts the same on either strand" (seed: u32) {
  var rng = random.new(seed), pool = pool_of(2)
  whole = repetitive(edit rng)
  expect pool.see([whole]) == []

  var twin = copy pool
  part = samples.random_part(edit rng, whole, whole.size)
  expect pool.see([part]) == twin.see([samples.flipped(part)])
}

// Returns one of the stretches, with a change at some of the positions that are multiples of
// `step`.
fn carried(edit rng: random.Rng, catalog: [List<u8>], step: Size) -> List<u8> {
  var part = copy catalog[rng.below(catalog.size)]
  for _ in 0..rng.below(3) {
    part[step * rng.between(1, part.size / step - 1)] = "ACGTNa".bytes[rng.below(6)]
  }

  if rng.chance(0.3) { samples.flipped(part) } else { part }
}

test "the same stretches recur as in the plain pool" (seed: u32, min_sequences: Few, extra: u8) {
  growth = Growth { min_sequences, min_size: 32 + Int(extra % 64) }
  var rng = random.new(seed), pool = Pool.new(growth), plain = PlainPool.new(growth)
  catalog = List.filled_by(3, _ => samples.random_bases(edit rng, rng.between(200, 400)))
  for _ in 0..8 {
    part = carried(edit rng, catalog, growth.min_size + 1)
    expect pool.see([part]).sorted() == plain.observe([part]).sorted()
  }
}

// The plain pool counts a stretch's carriers every time that it's seen.
test "with many carriers of any parts, each part recurs as soon as in the plain pool" (seed: u32) {
  var rng = random.new(seed)
  growth = Growth { min_sequences: rng.between(2, 12) }
  var pool = Pool.new(growth), plain = PlainPool.new(growth)
  expect pool.see([stretch]) == plain.observe([stretch])
  for _ in 0..30 {
    parts = List.filled_by(
      2,
      _ => on_either_strand(edit rng, samples.random_part(edit rng, stretch, 300)),
    )
    expect pool.see(parts) == plain.observe(parts)
  }
}

// Changes that are closer than `min_size` can make two candidates that overlap. A carrier of both
// is then counted in whichever its anchors lead to first, which isn't always the plain pool's
// choice.
test "with changes anywhere, what recurs has its carriers, and is as much as in the plain pool" {
  var rng = random.new(1), letter_count = 0, plain_count = 0
  for _ in 0..60 {
    var pool = pool_of(3), plain = PlainPool.new(Growth {}), parts = List<List<u8>>()
    catalog = [samples.random_bases(edit rng, rng.between(100, 400))]
    for _ in 0..5 {
      part = carried(edit rng, catalog, 1)
      parts.push(part.upper_ascii())
      plain_count += plain.observe([part]).sum(found => found.size)
      for found in pool.see([part]) {
        expect parts.count(each => each.contains(found) or each.contains(samples.flipped(found)))
          >= 3
        letter_count += found.size
      }
    }
  }

  expect letter_count >= plain_count * 99 / 100
}

test "old versions don't pile up in the pool" {
  var reference = Reference.new(), shelf = Shelf.new(), pool = pool_of(3)
  reference.append("N".bytes)
  reference.update_index()
  for version in 0..200 {
    (coded, survey) = parser.encode(samples.bases(version, 1000), reference)
    if version < 5 {
      shelf.push(coded, survey)
    } else {
      replaced = shelf.replace(version % 5, coded, survey)
      expect census.update(edit pool, shelf, version % 5, replaced, reference.text) == []
      expect pool.letter_count() <= 11_000 and pool.logs.size <= 11
    }
  }
}
