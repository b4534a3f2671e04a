// All of a bank's coded sequences.
//
// Their bytes are in one list, and their slots in another, because only a large list gets huge
// pages. In small ones, a random region would wait longer for page tables than for its data.
import ./checkpoints { Slot }
import ./meaning
import ./record { Record }
import ./spans { Span }
import ./survey { Outline, Survey }

pub type Shelf {
  pub readonly entries: List<Entry> = [],
  pub readonly coded: List<u8> = [],
  pub readonly slots: List<Slot> = [],
}
  claim every entry in @entries { entry.is_in(@coded, @slots) }
  claim every id, entry in @entries {
    every earlier in 0..id { @entries[earlier].is_before(entry) }
  }

// Where a sequence is in the two lists.
pub data Entry { coded: Span, slots: Span, outline: Outline }

// A sequence that has been taken off the shelf.
pub data Version { coded: List<u8>, survey: Survey }

pub fn Version.record(self) -> Record { @survey.record(@coded) }

// Whether it can be decoded with a reference of that size.
pub spec fn Version.fits(self, reference_size: Int) -> Bool {
  @record().is_valid() and @survey.outline.reference_size <= reference_size
}

spec fn Entry.is_in(self, coded: [u8], slots: [Slot]) -> Bool {
  @coded.start <= @coded.end <= coded.size
    and @slots.start <= @slots.end <= slots.size
    and @outline.describes(coded[@coded.start..@coded.end], slots[@slots.start..@slots.end])
}

spec fn Entry.is_before(self, other: Entry) -> Bool {
  @coded.end <= other.coded.start and @slots.end <= other.slots.start
}

spec fn Entry.is_moved(self, earlier: Entry, coded_gain: Int, slot_gain: Int) -> Bool {
  @coded.start == earlier.coded.start + coded_gain
    and @coded.end == earlier.coded.end + coded_gain
    and @slots.start == earlier.slots.start + slot_gain
    and @slots.end == earlier.slots.end + slot_gain
    and identical(@outline, earlier.outline)
}

// A sequence's coded bytes.
pub spec fn Shelf.coded_of(self, id: Int) -> [u8] {
  entry = @entries.get(id) else return []
  @coded[entry.coded.start..entry.coded.end]
}

// Every sequence's letters, if the reference has those.
pub spec fn Shelf.sequences(self, text: [u8]) -> [List<u8>] {
  opaque

  claim result.size == @entries.size
  claim every id in 0..@entries.size {
    result[id] == meaning.decoded(@coded_of(id), text, meaning.State {})
  }

  range_list(0, @entries.size).map(id => meaning.decoded(@coded_of(id), text, meaning.State {}))
}

pub proof fn outlasts_growth(shelf: Shelf, text: [u8], grown: [u8]) {
  require text.is_prefix_of(grown)
  require every entry in shelf.entries { entry.outline.reference_size <= text.size }
  claim shelf.sequences(grown) == shelf.sequences(text)

  prove every id in 0..shelf.entries.size {
    shelf.sequences(grown)[id] == shelf.sequences(text)[id]
  } by {
    meaning.outlasts_growth(
      shelf.coded_of(id),
      text,
      grown,
      shelf.entries[id].outline.reference_size,
      meaning.State {},
    )
  }
}

pub fn Shelf.new() -> Shelf { Shelf {} }

pub fn Shelf.reserve(edit self, byte_count: Size) {
  claim @entries.size == old @entries.size

  @coded.reserve(byte_count)
}

pub fn Shelf.push(edit self, coded: [u8], take survey: Survey) {
  proved require survey.outline.describes(coded, survey.slots)
  claim @coded_of(old @entries.size) == coded
  claim every id in 0..old @entries.size { @coded_of(id) == (old self).coded_of(id) }
  claim @extends(old self) and @entries.size == old @entries.size + 1
  claim @entries[old @entries.size].outline.reference_size == old survey.outline.reference_size

  Survey { outline, slots } = take survey
  @entries.push(Entry {
    coded: Span { start: @coded.size, end: @coded.size + coded.size },
    slots: Span { start: @slots.size, end: @slots.size + slots.size },
    outline,
  })

  @coded.extend(coded)
  @slots.extend(slots)
}

// Puts other bytes in place of a sequence's, and returns its old version. The later sequences move,
// so no room is left unused.
pub fn Shelf.replace(edit self, id: Size, take coded: List<u8>, take survey: Survey) -> Version {
  proved require id < @entries.size and survey.outline.describes(coded, survey.slots)
  claim @coded_of(id) == old coded and @keeps_others(old self, id)
  claim @entries[id].outline.reference_size == old survey.outline.reference_size
  claim result.fits(old @entries[id].outline.reference_size)

  Survey { outline, slots } = take survey
  (old_coded, old_slots) = (@entries[id].coded, @entries[id].slots)
  (coded_gain, slot_gain) = (coded.size - old_coded.size(), slots.size - old_slots.size())
  old_entry = replace(edit @entries[id], Entry {
    coded: Span { ..old_coded, end: old_coded.end + coded_gain },
    slots: Span { ..old_slots, end: old_slots.end + slot_gain },
    outline,
  })

  version = Version {
    coded: @coded[old_coded.start..old_coded.end],
    survey: Survey { outline: old_entry.outline, slots: @slots[old_slots.start..old_slots.end] },
  }

  @coded.replace_range(old_coded.start, old_coded.end, coded)
  @slots.replace_range(old_slots.start, old_slots.end, slots)

  spec unmoved = @entries
  for later in id + 1..@entries.size {
    invariant @entries.size == unmoved.size
    invariant every number, entry in unmoved {
      if id < number < later {
        @entries[number].is_moved(entry, coded_gain, slot_gain)
      } else {
        identical(@entries[number], entry)
      }
    }

    edit entry = @entries[later]
    entry.coded = moved(entry.coded, coded_gain)
    entry.slots = moved(entry.slots, slot_gain)
  }

  version
}

// Whether the sequences spell out that many letters, in parts of at least `min_size`.
pub fn Shelf.spells_out(self, count: Int, min_size: Size) -> Bool {
  claim never panics

  var left = count
  for entry in @entries {
    for span in entry.outline.spelled {
      if left <= 0 { return true }
      if span.size() >= min_size { left -= span.size() }
    }
  }

  left <= 0
}

// Whether every sequence but that one is coded just as it was on an earlier shelf.
pub spec fn Shelf.keeps_others(self, earlier: Shelf, id: Int) -> Bool {
  @entries.size == earlier.entries.size and every other, entry in earlier.entries {
    other == id
      or (@coded_of(other) == earlier.coded_of(other)
        and identical(@entries[other].outline, entry.outline))
  }
}

fn moved(span: Span, distance: Int) -> Span {
  Span { start: span.start + distance, end: span.end + distance }
}

// Whether this shelf has all that an earlier one had, in the same places.
pub spec fn Shelf.extends(self, earlier: Shelf) -> Bool {
  @coded.starts_with(earlier.coded)
    and @slots.starts_with(earlier.slots)
    and @entries.size >= earlier.entries.size
    and every id, entry in earlier.entries { identical(@entries[id], entry) }
}

pub inline fn Shelf.record(self, id: Size) -> Record {
  claim result.is_valid() and result.coded == @coded_of(id)
  claim identical(result.outline, @entries[id].outline)

  entry = @entries[id]
  Record {
    coded: @coded[entry.coded.start..entry.coded.end],
    slots: @slots[entry.slots.start..entry.slots.end],
    outline: entry.outline,
  }
}
