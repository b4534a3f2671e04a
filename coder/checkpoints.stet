// Finds a place from which a coded sequence can be decoded, shortly before any position.
//
// A region's time goes mostly on waiting for memory, so this is one lookup in a table, where a
// binary search would wait at every step.
import ./meaning { Mark, State }
import ./phrases { Case, Change }

part proofs/checkpoints

// All that a decoder knows between two phrases. `offset` is in the coded bytes, `position` in the
// sequence and `cursor` in the reference.
pub data Place { offset: Int = 0, position: Int = 0, cursor: Int = 0, case: Case = :as_reference }

pub spec fn Place.mark(self) -> Mark {
  Mark { offset: @offset, position: @position, state: State { cursor: @cursor, case: @case } }
}

pub inline fn Place.pass_copy(edit self, size: Int) {
  @position += size
  @cursor += size
}

pub inline fn Place.pass_change(edit self, change: Change) {
  @position += change.size()
  @cursor += change.shift()
  if change is :set_case(case) { @case = case }
}

// A slot has up to this many places on average, and at least half as many.
const places_per_slot = 3

// Where changes are so dense that a slot has many more, or it can't hold its own, one place in this
// many is also kept.
const places_per_extra = 16

// A sequence has up to 2^`guide_count_bits` guides, so that a whole bank's stay in the cache.
const guide_count_bits = 4
const min_guide_bits = 4

// The sequence is cut into slots of 2^`slot_bits` letters, and each has the last place that isn't
// after its start. One slot in 2^`guide_bits` also has it as a "guide", which the next ones count
// from. The last guide is the last place.
pub type Checkpoints { slot_bits: Bits, guide_bits: Bits, guides: List<Place>, extras: List<Place> }

type Bits = Int where 0 <= it <= 58

// How far a place is from its guide. The cursor's two low bits are the Case, to save a word.
pub data Slot { offset: u32, position: u32, cursor: i32 }

inline fn Slot.of(place: Place, guide: Place) -> Slot? {
  claim if result is some(slot) { slot.is_case() and slot.mark(guide) == place.mark() }
  claim if place == guide { result is not none }

  Slot {
    offset: try u32.of(place.offset - guide.offset),
    position: try u32.of(place.position - guide.position),
    cursor: try i32.of(4 * (place.cursor - guide.cursor) + Int(place.case)),
  }
}

inline fn Slot.place(self, guide: Place) -> Place {
  claim result.mark() == @mark(guide)

  Place {
    offset: guide.offset + @offset,
    position: guide.position + @position,
    cursor: guide.cursor + (@cursor >> 2),
    case: Case.all[@cursor & 3],
  }
}

// Takes the places of a sequence with `size` letters, in order from its start, in any batches. Also
// returns the slots, which the caller keeps.
pub fn Checkpoints.of(batches: [[Place]], size: Size) -> (Checkpoints, List<Slot>) {
  proved require batches.sum(places => places.size) <= Size.largest()
  proved require every places in batches {
    every place in places { place.mark().is_in_range() and place.position <= size }
  }

  claim never panics
  claim terminates
  claim result.0.cover(result.1, size) and result.0.all(result.1, mark => is_among(batches, mark))

  place_count = max(batches.sum(places => places.size), 1)
  slot_bits = max((size / place_count * places_per_slot).bit_width() - 1, 0)
  slot_count = (size >> slot_bits) + 1
  guide_bits = max(slot_count.bit_width() - guide_count_bits, min_guide_bits)
  var guides = List<Place>(), slots = List<Slot>(), extras = List<Place>()
  guides.reserve_exact((slot_count >> guide_bits) + 2)
  slots.reserve_exact(slot_count)

  var last = Place {}, skipped = 0
  for places in batches {
    invariant slots.size <= slot_count
    invariant are_slots(slots, guides, slot_bits, guide_bits, batches)
      and is_among(batches, last.mark())
      and last.position <= slots.size << slot_bits
      and every extra in extras { is_among(batches, extra.mark()) }

    for place in places {
      while slots.size << slot_bits < place.position {
        decreases slot_count - slots.size

        if add_slot(last, guide_bits, edit guides, edit slots) { skipped = 0 }
      }

      last = place
      skipped = (skipped + 1) % places_per_extra
      if skipped == 0 { extras.push(place) }
    }
  }

  while slots.size < slot_count {
    invariant are_slots(slots, guides, slot_bits, guide_bits, batches)
      and last.position <= slots.size << slot_bits
    decreases slot_count - slots.size

    _ = add_slot(last, guide_bits, edit guides, edit slots)
  }

  guides.push(last)
  extras.shrink_to_fit()
  (Checkpoints { slot_bits, guide_bits, guides, extras }, slots)
}

// Returns false if the place is too far from its guide, and the slot repeats the one before.
inline fn add_slot(
  place: Place,
  guide_bits: Bits,
  edit guides: List<Place>,
  edit slots: List<Slot>,
) -> Bool {
  proved require have_guides(slots, guides, guide_bits)
  proved require place.mark().is_in_range() and every guide in guides { guide.mark().is_in_range() }
  claim have_guides(slots, guides, guide_bits) and slots.size == old slots.size + 1
  claim guides == old guides or guides == old guides + [place]
  claim every number in 0..old slots.size {
    slot_mark(slots, guides, guide_bits, number)
      == slot_mark(old slots, old guides, guide_bits, number)
  }

  claim if result {
    slot_mark(slots, guides, guide_bits, old slots.size) == place.mark()
  } else {
    old slots.size > 0
      and slot_mark(slots, guides, guide_bits, old slots.size)
        == slot_mark(old slots, old guides, guide_bits, old slots.size - 1)
  }

  if slots.size & ((1 << guide_bits) - 1) == 0 { guides.push(place) }
  slot = Slot.of(place, guides[guides.size - 1])
  slots.push(slot else slots[slots.size - 1])
  slot is not none
}

// Returns a place that isn't after the position, which is in the sequence or at its end.
pub inline fn Checkpoints.before(self, slots: [Slot], position: Size) -> Place {
  proved require @cover(slots, position)
  claim result.position <= position
  claim @extras.has(result)
    or result.mark() == slot_mark(slots, @guides, @guide_bits, position >> @slot_bits)

  number = position >> @slot_bits
  place = slots[number].place(@guides[number >> @guide_bits])
  extra = @extras.get(@extras.partition_point(each => each.position <= position) - 1)
  if extra is some(later) and later.offset > place.offset { later } else { place }
}

// Starts fetching a position's slot, and meanwhile guesses its place from the guides on either
// side. The guess may be outside the bytes or the reference.
pub inline fn Checkpoints.guess(self, slots: [Slot], position: Size) -> Place {
  proved require @cover(slots, position) and @all(slots, mark => mark.is_in_range())
  claim -(1 << 58) <= result.cursor <= 1 << 58 and 0 <= result.offset <= 1 << 58

  number = position >> @slot_bits
  slots.prefetch(number)
  (guide, next) = (@guides[number >> @guide_bits], @guides[(number >> @guide_bits) + 1])
  passed = position - guide.position
  share = F64(passed) / F64(max(next.position - guide.position, passed) + 1)
  offset = guide.offset + (share * F64(next.offset - guide.offset)).to_int_clamped(0, next.offset)
  drift = (next.cursor - next.position) - (guide.cursor - guide.position)
  Place {
    offset,
    position,
    cursor: guide.cursor + passed + (share * F64(drift)).to_int_clamped(-max_drift, max_drift),
  }
}

// A cursor that's further out of step at the next guide has jumped, and not drifted.
const max_drift = 1 << 20
