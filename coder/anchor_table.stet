// Where the pool's anchors are, by their keys. It's a hash table with linear probing, in which a
// key can have several places.

// Only this many anchors with a key are kept, which bounds the work for a key such as a run of A. A
// candidate that's hidden that way is only found if it has an anchor with a rarer key.
const max_anchors_per_key = 16

// `end` is the position after an anchor, so it's 0 only in an empty slot.
data Slot { key: u32 = 0, end: Size = 0 }

pub type AnchorTable { slots: List<Slot> = [Slot {}], count: Size = 0 }
  // There's always an empty slot, at which a search stops.
  claim @count == used_count(@slots) and @count < @slots.size

spec fn used_count(slots: [Slot]) -> Int { slots.count(slot => slot.end != 0) }

spec fn first_empty(slots: [Slot]) -> Int {
  opaque

  claim if used_count(slots) < slots.size { 0 <= result < slots.size and slots[result].end == 0 }

  slots.find_where(slot => slot.end == 0) else 0
}

// A search from the slot takes no more steps than this.
spec fn steps_left(slots: [Slot], slot: Int) -> Int {
  first_empty(slots) - slot + if slot <= first_empty(slots) { 0 } else { slots.size }
}

// Whether any anchor ends there.
pub spec fn AnchorTable.has_end(self, end: Int) -> Bool { has_end(@slots, end) }

spec fn has_end(slots: [Slot], end: Int) -> Bool {
  end != 0 and any slot in slots { slot.end == end }
}

pub fn AnchorTable.new() -> AnchorTable { AnchorTable {} }

inline fn home(slots: [Slot], key: u32) -> Int {
  claim if slots.size > 0 { 0 <= result < slots.size }

  Int((u64(key) *% 0x9e37_79b9_7f4a_7c15).mul_high(u64(slots.size)))
}

inline fn after(slots: [Slot], slot: Int) -> Int {
  if slot + 1 < slots.size { slot + 1 } else { 0 }
}

pub inline fn AnchorTable.prefetch(self, key: u32) {
  @slots.prefetch(home(@slots, key))
  @slots.prefetch(home(@slots, key) + 3)
}

// Visits the end of each anchor that has the key.
pub inline fn AnchorTable.each_end(self, key: u32, visit: fn(Size)) {
  var slot = home(@slots, key)
  while @slots[slot].end != 0 {
    decreases steps_left(@slots, slot)

    if @slots[slot].key == key { visit(@slots[slot].end) }
    slot = after(@slots, slot)
  }
}

// Anchors are added in order. If the key has too many, the oldest makes way, unless it's in the
// same candidate, since in a tandem repeat the first anchors have the most letters after them.
pub fn AnchorTable.add(edit self, key: u32, end: Size, candidate_start: Size) {
  require end > 0
  claim every each: Size {
    if @has_end(each) { each == end or (old self).has_end(each) }
  }

  claim never panics
  claim terminates

  if 3 * (@count + 1) > 2 * @slots.size { @grow() }
  var slot = home(@slots, key), same_count = 0, oldest = 0
  while @slots[slot].end != 0 {
    invariant 0 <= slot < @slots.size and same_count + steps_left(@slots, slot) <= @slots.size
    invariant 0 <= oldest < @slots.size and (same_count == 0 or @slots[oldest].end != 0)
    decreases steps_left(@slots, slot)

    if @slots[slot].key == key {
      if same_count == 0 or @slots[slot].end < @slots[oldest].end { oldest = slot }
      same_count += 1
    }

    slot = after(@slots, slot)
  }

  if same_count < max_anchors_per_key {
    @slots[slot] = Slot { key, end }
    @count += 1
  } else if @slots[oldest].end <= candidate_start {
    @slots[oldest].end = end
  }
}

fn AnchorTable.grow(edit self) {
  claim @slots.size == 2 * old @slots.size
  claim every end: Size {
    if @has_end(end) { (old self).has_end(end) }
  }

  var slots = List.filled(2 * @slots.size, Slot {})
  for number, each in @slots {
    invariant used_count(slots) == used_count(@slots[..number])

    if each.end == 0 { continue }
    var slot = home(slots, each.key)
    while slots[slot].end != 0 {
      decreases steps_left(slots, slot)

      slot = after(slots, slot)
    }

    slots[slot] = each
  }

  @slots = slots
}
