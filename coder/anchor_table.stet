// Where the pool's anchors are, by their keys. It's a hash table with linear probing, in which a
// key can have several places.

// Only this many anchors with a key are kept, which bounds the work for a key such as a run of A. A
// candidate that's hidden that way is still found by any of its other anchors.
const max_anchors_per_key = 16

// `end` is the position after an anchor, so it's 0 only in an empty slot.
data Slot { key: u32 = 0, end: Size = 0 }

pub type AnchorTable { slots: List<Slot> = [Slot {}], count: Size = 0 }

pub fn AnchorTable.new() -> AnchorTable { AnchorTable {} }

inline fn AnchorTable.home(self, key: u32) -> Int {
  Int((u64(key) *% 0x9e37_79b9_7f4a_7c15).mul_high(u64(@slots.size)))
}

inline fn AnchorTable.after(self, slot: Int) -> Int {
  if slot + 1 < @slots.size { slot + 1 } else { 0 }
}

pub inline fn AnchorTable.prefetch(self, key: u32) {
  @slots.prefetch(@home(key))
  @slots.prefetch(@home(key) + 3)
}

// Visits the end of each anchor that has the key.
pub inline fn AnchorTable.each_end(self, key: u32, visit: fn(Size)) {
  var slot = @home(key)
  while @slots[slot].end != 0 {
    if @slots[slot].key == key { visit(@slots[slot].end) }
    slot = @after(slot)
  }
}

// Anchors are added in order. If the key has too many, the oldest makes way, unless it's in the
// same candidate, since in a tandem repeat the first anchors have the most letters after them.
pub fn AnchorTable.add(edit self, key: u32, end: Size, candidate_start: Size) {
  require end > 0

  if 3 * (@count + 1) > 2 * @slots.size { @grow() }
  var slot = @home(key), same_count = 0, oldest = 0
  while @slots[slot].end != 0 {
    if @slots[slot].key == key {
      if same_count == 0 or @slots[slot].end < @slots[oldest].end { oldest = slot }
      same_count += 1
    }

    slot = @after(slot)
  }

  if same_count < max_anchors_per_key {
    @slots[slot] = Slot { key, end }
    @count += 1
  } else if @slots[oldest].end <= candidate_start {
    @slots[oldest].end = end
  }
}

fn AnchorTable.grow(edit self) {
  for each in replace(edit @slots, List.filled(2 * @slots.size, Slot {})) {
    if each.end == 0 { continue }
    var slot = @home(each.key)
    while @slots[slot].end != 0 { slot = @after(slot) }
    @slots[slot] = each
  }
}
