// This file is only here for its claims. The package's users can't import it.
import ./genobank { Bank }

// No number of later sequences changes an earlier one's coded bytes or checkpoints, or a piece of
// the reference.
pub fn bank_outlasts_growth(edit bank: Bank, later: [List<u8>]) {
  claim bank.extends(old bank)

  for sequence in later { _ = bank.add(sequence) }
}

// Growing the reference never changes how an earlier sequence decodes: a region that can be
// extracted now has the same letters after any sequences are added.
pub fn region_outlasts_growth(
  edit bank: Bank,
  id: Int,
  start: Int,
  end: Int,
  later: [List<u8>],
) -> Bool {
  claim result

  before = bank.region(id, start, end) catch _ { return true }
  for sequence in later {
    invariant bank.count() >= old bank.count()
      and bank.sequences()[id] == (old bank).sequences()[id]

    _ = bank.add(sequence)
  }

  after = bank.region(id, start, end) catch _ { return false }
  after == before
}

// A sequence's whole life, in the calls that a user makes: it's stored, others follow, and the bank
// is saved and loaded. Any region is then that part of what was stored, by either call. That the
// load accepts the bytes is only tested.
pub fn region_comes_back(
  edit bank: Bank,
  sequence: [u8],
  later: [List<u8>],
  start: Size,
  end: Size,
) -> Bool {
  require start <= end <= sequence.size
  claim succeeds and result

  id = bank.add(sequence)
  for each in later {
    invariant id < bank.count() and bank.sequences()[id] == sequence

    _ = bank.add(each)
  }

  loaded = Bank.from_bytes(bank.to_bytes()) catch _ { return true }
  var appended = List<u8>()
  loaded.append_region(id, start, end, edit appended)
  loaded.sequence(id) == sequence
    and loaded.region(id, start, end) == sequence[start..end]
    and appended == sequence[start..end]
}

// A correction's whole life: the id then gives the new letters and any other gives what it did,
// also once more sequences have followed and the bank is saved and loaded.
pub fn correction_comes_back(
  edit bank: Bank,
  id: Size,
  sequence: [u8],
  other: Size,
  later: [List<u8>],
) -> Bool {
  require id < bank.count(), other < bank.count(), other != id
  claim succeeds and result

  before = bank.sequence(other)
  bank.correct(id, sequence)
  for each in later {
    invariant id < bank.count() and bank.sequences()[id] == sequence
    invariant other < bank.count() and bank.sequences()[other] == before

    _ = bank.add(each)
  }

  loaded = Bank.from_bytes(bank.to_bytes()) catch _ { return true }
  loaded.sequence(id) == sequence and loaded.sequence(other) == before
}
