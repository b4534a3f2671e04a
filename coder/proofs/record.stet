// Why the decoder can copy first and substitute afterward. Positions count from the start of its
// output, which is at `start` in the whole sequence.
part of record

spec fn Record.is_at(self, offset: Int, position: Int, state: State) -> Bool {
  meaning.leads(@coded, @outline.reference_size, Mark {}, Mark { offset, position, state })
}

// What the next phrase says about the whole sequence.
proof fn next_phrase(
  record: Record,
  reference: PackedText,
  offset: Int,
  start: Int,
  at: Int,
  origin: Int,
  case: Case,
  size: Int,
) {
  spec state = State { cursor: origin + at, case }
  spec whole = record.letters(reference)
  spec copies = meaning.copied(reference.letters, State { cursor: origin, case }, size)

  require record.is_valid(),
    record.is_at(offset, start + at, state),
    start + at < record.outline.size

  claim meaning.first_step(record.coded[offset..]) is some(step)
    and step.stays_inside(state, record.outline.reference_size)
    and record.is_at(offset + step.byte_count, start + at + step.size(), step.after(state))
    and start + at + step.size() <= record.outline.size
  claim if meaning.first_step(record.coded[offset..]) is some(step) {
    every each in max(at, 0)..min(at + step.copy_size, size) { whole[start + each] == copies[each] }
  }

  claim if meaning.first_step(record.coded[offset..]) is some(step)
      and step.base is some(base)
      and 0 <= at + step.copy_size < size {
    whole[start + at + step.copy_size]
      == with_base(copies[at + step.copy_size], letters.upper(base))
  }

  claim if meaning.first_step(record.coded[offset..]) is some(step) and step.base is none {
    appears_at(whole, step.spelled, start + at + step.copy_size)
  }

  meaning.next_step(
    record.coded,
    reference.letters,
    record.outline.reference_size,
    record.outline.size,
    Mark { offset, position: start + at, state },
  )
}

spec fn with_base(copied: u8, base: u8) -> u8 { base | (copied & letters.case_bit) }

spec fn are_in_order(positions: [Int], count: Int, low: Int, high: Int) -> Bool {
  0 <= count <= positions.size and every number in 0..count {
    low <= positions[number] < high
      and every earlier in 0..number { positions[earlier] < positions[number] }
  }
}

// Whether the substitutions are all that the copies from `low` up to `high` lack.
spec fn are_held(
  positions: [Int],
  bases: [u8],
  count: Int,
  copies: [u8],
  whole: [u8],
  start: Int,
  low: Int,
  high: Int,
) -> Bool {
  are_in_order(positions, count, low, high)
    and count <= bases.size
    and 0 <= low
    and high <= copies.size
    and 0 <= start
    and start + copies.size <= whole.size
    and (every number in 0..count {
      whole[start + positions[number]] == with_base(copies[positions[number]], bases[number])
    })
    and every at in low..high {
      whole[start + at] == copies[at] or any number in 0..count { positions[number] == at }
    }
}

spec fn are_made(positions: [Int], bases: [u8], count: Int, before: [u8], after: [u8]) -> Bool {
  require are_in_order(positions, count, 0, before.size),
    count <= bases.size,
    after.size == before.size

  (every number in 0..count {
    after[positions[number]] == with_base(before[positions[number]], bases[number])
  })
    and every at in 0..after.size {
      after[at] == before[at] or any number in 0..count { positions[number] == at }
    }
}

proof fn held_are_made(
  positions: [Int],
  bases: [u8],
  count: Int,
  copies: [u8],
  whole: [u8],
  start: Int,
  low: Int,
  high: Int,
  before: [u8],
  after: [u8],
) {
  require are_held(positions, bases, count, copies, whole, start, low, high)
  require before.size == copies.size,
    after.size == copies.size,
    are_made(positions, bases, count, before, after)
  require every at in low..high { before[at] == copies[at] }
  claim every at in 0..after.size {
    after[at] == if low <= at < high { whole[start + at] } else { before[at] }
  }
}
