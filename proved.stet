// This file is only here for its proof. The package's users can't import it.
import ./genobank { Bank }

// Growing the reference never changes how an earlier sequence decodes: a region that can be
// extracted now has the same letters after any sequences are added.
pub fn region_outlasts_growth(
  edit bank: Bank,
  id: Int,
  start: Int,
  end: Int,
  later: [List<u8>],
) -> Bool {
  tested claim result

  before = bank.region(id, start, end) catch _ { return true }
  for sequence in later { _ = bank.add(sequence) }

  after = bank.region(id, start, end) catch _ { return false }
  after == before
}
