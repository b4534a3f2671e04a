// Keeps the pool in step with the shelf, as sequences are added and corrected.
//
// The pool isn't saved, so a bank that was loaded has an empty one. The first sequence that's
// stored after that has all the others replayed.
import parallel
import ./packed_text { PackedText }
import ./pool { Pool }
import ./shelf { Shelf, Version }
import ./sightings { StretchSize }
import ./stretches { Stretch }

// A replay gets this many sequences ready at a time, side by side.
const records_per_batch = 16

// Takes the shelf once the sequence with that id has been added, or has `replaced` an old version.
// Returns the stretches that the reference should gain.
pub fn update(
  edit pool: Pool,
  shelf: Shelf,
  id: Size,
  replaced: Version?,
  reference: PackedText,
) -> List<List<u8>> {
  spec all = shelf.sequences(reference.letters)

  proved require id < shelf.entries.size and pool.count() <= all.size
  proved require every other, sequence in pool.sequences {
    sequence == all[other] or (other == id and replaced is not none)
  }

  proved require every entry in shelf.entries { entry.outline.reference_size <= reference.size }
  proved require if replaced is some(version) { version.fits(reference.size) }
  claim pool.sequences == all and pool.growth == old pool.growth
  claim every stretch in result { pool.growth.allows(stretch, all) }
  claim never panics
  claim terminates

  if replaced is some(version) {
    if is_wasteful(pool, shelf) {
      pool = Pool.new(pool.growth)
    } else if id < pool.count() {
      withdraw(edit pool, shelf, id, version, reference)
    }
  }

  // This sequence is observed after all the others, since a replay ignores what recurs.
  if pool.count() <= id {
    replay(edit pool, shelf, id, reference)
    pool.enroll(proof_only(all[id]))
  }

  replay(edit pool, shelf, shelf.entries.size, reference)
  pool.observe(id, stretches_of(shelf, id, reference, pool.growth.min_size))
}

// Observes the sequences before `end` that the pool hasn't seen. What recurred among those is in
// the reference already.
fn replay(edit pool: Pool, shelf: Shelf, end: Size, reference: PackedText) {
  spec all = shelf.sequences(reference.letters)

  proved require pool.count() <= end <= all.size and pool.sequences == all[..pool.count()]
  proved require every entry in shelf.entries { entry.outline.reference_size <= reference.size }
  claim pool.sequences == all[..end] and pool.growth == old pool.growth
  claim never panics
  claim terminates

  min_size = pool.growth.min_size
  while pool.count() < end {
    invariant pool.count() <= end and pool.sequences == all[..pool.count()]
    decreases end - pool.count()

    first = pool.count()
    batch = parallel.filled_by(min(records_per_batch, end - first), number => {
      stretches_of(shelf, first + number, reference, min_size)
    })

    for number, uncopied in batch {
      pool.enroll(proof_only(all[first + number]))
      _ = pool.observe(first + number, uncopied)
    }
  }
}

// Dropped candidates take up memory until the pool starts again, as after a load. That's put off
// until half its letters are more than the bank spells out. So on average it costs a correction
// about what an `add` does.
fn is_wasteful(pool: Pool, shelf: Shelf) -> Bool {
  not shelf.spells_out(pool.letter_count() / 2, pool.growth.min_size)
}

// Makes an old version stop counting, and leaves its id ready for the new one to be observed.
fn withdraw(edit pool: Pool, shelf: Shelf, id: Size, version: Version, reference: PackedText) {
  spec all = shelf.sequences(reference.letters)

  proved require id < pool.count() <= all.size and version.fits(reference.size)
  proved require every other, sequence in pool.sequences { other == id or sequence == all[other] }
  proved require every entry in shelf.entries { entry.outline.reference_size <= reference.size }
  claim pool.sequences == all[..old pool.count()] and pool.growth == old pool.growth

  // If the correction left the spelled-out parts alone, their candidates have no old mistakes. They
  // can stay, which saves observing their other carriers again.
  min_size = pool.growth.min_size
  spells_same =
    version.record().uncopied(reference, min_size) == shelf.record(id).uncopied(reference, min_size)
  displaced = if spells_same { List<Size>() } else { pool.drop_old_version(id) }

  pool.forget(id, proof_only(all[id]))
  for other in displaced {
    pool.forget(other, proof_only(all[other]))
    _ = pool.observe(other, stretches_of(shelf, other, reference, min_size))
  }
}

// The runs of bases that a sequence spells out, ready for the pool.
fn stretches_of(
  shelf: Shelf,
  id: Size,
  reference: PackedText,
  min_size: StretchSize,
) -> List<Stretch> {
  proved require id < shelf.entries.size
    and shelf.entries[id].outline.reference_size <= reference.size
  claim never panics
  claim id < shelf.entries.size
    and every stretch in result { stretch.is_in(shelf.sequences(reference.letters)[id]) }

  record = shelf.record(id)
  var all = List<Stretch>()
  parts = record.uncopied(reference, min_size)
  for number, found in take parallel.map(parts, part => stretches.in_text(part, min_size)) {
    prove every stretch in found { stretch.is_in(record.letters(reference)) } by {
      stretches.is_in_whole(stretch, parts[number], record.letters(reference))
    }

    all.append(found)
  }

  all
}
