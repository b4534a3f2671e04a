// Finds a place from which a coded sequence can be decoded, shortly before any position.
//
// A region's time goes mostly on waiting for memory, so this is one lookup in a table, where a
// binary search would wait at every step.
import ./phrases { Case, Change }

// All that a decoder knows between two phrases. `offset` is in the coded bytes, `position` in the
// sequence and `cursor` in the reference.
pub data Place { offset: Int = 0, position: Int = 0, cursor: Int = 0, case: Case = :as_reference }

pub inline fn Place.pass_copy(edit self, size: Int) {
  @position += size
  @cursor += size
}

pub inline fn Place.pass_change(edit self, change: Change) {
  @position += change.size()
  @cursor += change.shift()
  if change is :set_case(case) { @case = case }
}

// The places that checkpoints are chosen from are this many phrases apart.
pub const phrases_per_place = 8

// A slot has up to this many places on average, and at least half as many.
const places_per_slot = 4

// Where changes are so dense that a slot has many more, one place in this many is also kept.
const places_per_extra = 16

// The sequence is cut into slots of 2^`slot_bits` letters, and each has the last place that isn't
// after its start.
pub type Checkpoints { slot_bits: SlotBits, extras: List<Place> }

type SlotBits = Int where 0 <= it <= 62

// Takes the places of a sequence with `size` letters, in order from its start, in any batches. Also
// returns the slots, which the caller keeps.
pub fn Checkpoints.of(batches: [[Place]], size: Size) -> (Checkpoints, List<Place>) {
  place_count = max(batches.sum(places => places.size), 1)
  slot_bits = max((size / place_count * places_per_slot).bit_width() - 1, 0)
  var slots = List<Place>(), extras = List<Place>(), last = Place {}, skipped = 0
  slots.reserve_exact((size >> slot_bits) + 1)
  for places in batches {
    for place in places {
      while slots.size << slot_bits < place.position {
        slots.push(last)
        skipped = 0
      }

      last = place
      skipped += 1
      if skipped % places_per_extra == 0 { extras.push(place) }
    }
  }

  slots.grow_to((size >> slot_bits) + 1, last)
  extras.shrink_to_fit()
  (Checkpoints { slot_bits, extras }, slots)
}

// Returns a place that isn't after the position, which is in the sequence or at its end.
pub inline fn Checkpoints.before(self, slots: [Place], position: Size) -> Place {
  place = slots[position >> @slot_bits]
  extra = @extras.get(@extras.partition_point(each => each.position <= position) - 1)
  if extra is some(later) and later.offset > place.offset { later } else { place }
}

pub inline fn Checkpoints.prefetch(self, slots: [Place], position: Size) {
  slots.prefetch(position >> @slot_bits)
}
