// This file is only here for its claims. The package's users can't import it.
import ./genobank { Bank }

// No number of later sequences changes an earlier one's coded bytes or checkpoints, or a piece of
// the reference.
pub fn bank_outlasts_growth(edit bank: Bank, later: [List<u8>]) {
  claim bank.extends(old bank)

  for sequence in later { _ = bank.add(sequence) }
}

// Growing the reference never changes how an earlier sequence decodes: a region that can be
// extracted now has the same letters after any sequences are added.
pub fn region_outlasts_growth(
  edit bank: Bank,
  id: Int,
  start: Int,
  end: Int,
  later: [List<u8>],
) -> Bool {
  claim result

  before = bank.region(id, start, end) catch _ { return true }
  for sequence in later {
    invariant bank.count() >= old bank.count()
      and bank.sequences()[id] == (old bank).sequences()[id]

    _ = bank.add(sequence)
  }

  after = bank.region(id, start, end) catch _ { return false }
  after == before
}
