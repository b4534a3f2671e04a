import ./samples

const stretch = samples.bases(1, 300)

fn pool_of(min_sequences: sightings.SequenceCount) -> Pool { Pool.new(Growth { min_sequences }) }

test "a stretch recurs with the chosen sequence, and not before" {
  needed = each(1..=4)
  var pool = pool_of(needed)
  for _ in 1..needed { expect pool.observe([stretch]) == [] }
  expect pool.observe([stretch]) == [stretch]
}

test "repeats inside one sequence count once, and are added once" {
  repeats = [stretch, samples.flipped(stretch), stretch + stretch]
  var pool = pool_of(2)
  expect pool.observe(repeats) == []
  expect pool.observe(repeats) == [stretch]
}

test "strand, case and surroundings don't matter" {
  var pool = pool_of(3)
  expect pool.observe([concat(["AAAA", stretch, "AAAA"])]) == []
  expect pool.observe([samples.flipped(concat(["CC", stretch, "CC"]))]) == []
  expect pool.observe([concat([samples.bases(2, 99), "N", stretch.lower_ascii()])]) == [stretch]
}

test "a substitution in one carrier leaves out only that letter" {
  var changed = copy stretch, pool = pool_of(2)
  changed[100] = letters.complement(changed[100])
  expect pool.observe([changed]) == []
  expect pool.observe([stretch]) == [copy stretch[..100], copy stretch[101..]]
}

test "a shared part of the minimum size is found at any offset, and a shorter one isn't added" {
  for start in 0..=stretch.size - 64 {
    var pool = pool_of(2)
    expect pool.observe([stretch]) == []
    expect pool.observe([stretch[start..start + 63] + [letters.complement(stretch[start + 63])]])
      == []
    expect pool.observe([copy stretch[start..start + 64]]) == [copy stretch[start..start + 64]]
  }
}

test "unknown letters are never added" {
  var pool = pool_of(1)
  expect pool.observe([List.filled(500, u8('N')), concat(["R", stretch, "-"])]) == [stretch]
}

test "a tandem repeat recurs whole" {
  satellite = stretch[..each(1, 7, 171)].repeat(100)
  var pool = pool_of(2)
  expect pool.observe([satellite]) == []
  expect pool.observe([satellite]) == [satellite]
}
