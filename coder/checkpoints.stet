// Finds a point from which a coded sequence can be decoded, shortly before any position.
//
// A region's time goes mostly on waiting for memory, so this is one lookup in a table, where a
// binary search would wait at every step.
import ./meaning { Mark, State }
import ./phrases { Case, Change }

part proofs/checkpoints

// All that a decoder knows between two phrases. `offset` is in the coded bytes, `position` in the
// sequence and `cursor` in the reference. A checkpoint is a point that's kept.
pub data Point { offset: Int = 0, position: Int = 0, cursor: Int = 0, case: Case = :as_reference }

pub spec fn Point.mark(self) -> Mark {
  Mark { offset: @offset, position: @position, state: State { cursor: @cursor, case: @case } }
}

pub inline fn Point.pass_copy(edit self, size: Int) {
  @position += size
  @cursor += size
}

pub inline fn Point.pass_change(edit self, change: Change) {
  @position += change.size()
  @cursor += change.shift()
  if change is :set_case(case) { @case = case }
}

// A slot has up to this many points on average, and at least half as many.
const points_per_slot = 3

// Where changes are so dense that a slot has many more, or it can't hold its own, one point in this
// many is also kept.
const points_per_extra = 16

// A sequence has up to 2^`guide_count_bits` guides, so that a whole bank's stay in the cache.
const guide_count_bits = 4
const min_guide_bits = 4

// The sequence is cut into slots of 2^`slot_bits` letters, and each has the last point that isn't
// after its start. One slot in 2^`guide_bits` also has it as a "guide", which the next ones count
// from. The last guide is the last point.
pub type Checkpoints { slot_bits: Bits, guide_bits: Bits, guides: List<Point>, extras: List<Point> }

type Bits = Int where 0 <= it <= 58

// How far a point is from its guide. The cursor's two low bits are the Case, to save a word.
pub data Slot { offset: u32, position: u32, cursor: i32 }

inline fn Slot.of(point: Point, guide: Point) -> Slot? {
  claim if result is some(slot) { slot.is_case() and slot.mark(guide) == point.mark() }
  claim if point == guide { result is not none }

  Slot {
    offset: try u32.of(point.offset - guide.offset),
    position: try u32.of(point.position - guide.position),
    cursor: try i32.of(4 * (point.cursor - guide.cursor) + Int(point.case)),
  }
}

inline fn Slot.point(self, guide: Point) -> Point {
  claim result.mark() == @mark(guide)

  Point {
    offset: guide.offset + @offset,
    position: guide.position + @position,
    cursor: guide.cursor + (@cursor >> 2),
    case: Case.all[@cursor & 3],
  }
}

// Takes the points of a sequence with `size` letters, in order from its start, in any batches. Also
// returns the slots, which the caller keeps.
pub fn Checkpoints.of(batches: [[Point]], size: Size) -> (Checkpoints, List<Slot>) {
  proved require batches.sum(points => points.size) <= Size.largest()
  proved require every points in batches {
    every point in points { point.mark().is_in_range() and point.position <= size }
  }

  claim never panics
  claim terminates
  claim result.0.cover(result.1, size) and result.0.all(result.1, mark => is_among(batches, mark))

  point_count = max(batches.sum(points => points.size), 1)
  slot_bits = max((size / point_count * points_per_slot).bit_width() - 1, 0)
  slot_count = (size >> slot_bits) + 1
  guide_bits = max(slot_count.bit_width() - guide_count_bits, min_guide_bits)
  var guides = List<Point>(), slots = List<Slot>(), extras = List<Point>()
  guides.reserve_exact((slot_count >> guide_bits) + 2)
  slots.reserve_exact(slot_count)

  var last = Point {}, skipped = 0
  for points in batches {
    invariant slots.size <= slot_count
    invariant are_slots(slots, guides, slot_bits, guide_bits, batches)
      and is_among(batches, last.mark())
      and last.position <= slots.size << slot_bits
      and every extra in extras { is_among(batches, extra.mark()) }

    for point in points {
      while slots.size << slot_bits < point.position {
        decreases slot_count - slots.size

        if add_slot(last, guide_bits, edit guides, edit slots) { skipped = 0 }
      }

      last = point
      skipped = (skipped + 1) % points_per_extra
      if skipped == 0 { extras.push(point) }
    }
  }

  while slots.size < slot_count {
    invariant are_slots(slots, guides, slot_bits, guide_bits, batches)
      and last.position <= slots.size << slot_bits
    decreases slot_count - slots.size

    _ = add_slot(last, guide_bits, edit guides, edit slots)
  }

  guides.push(last)
  extras.shrink_to_fit()
  (Checkpoints { slot_bits, guide_bits, guides, extras }, slots)
}

// Returns false if the point is too far from its guide, and the slot repeats the one before.
inline fn add_slot(
  point: Point,
  guide_bits: Bits,
  edit guides: List<Point>,
  edit slots: List<Slot>,
) -> Bool {
  proved require have_guides(slots, guides, guide_bits)
  proved require point.mark().is_in_range() and every guide in guides { guide.mark().is_in_range() }
  claim have_guides(slots, guides, guide_bits) and slots.size == old slots.size + 1
  claim guides == old guides or guides == old guides + [point]
  claim every number in 0..old slots.size {
    slot_mark(slots, guides, guide_bits, number)
      == slot_mark(old slots, old guides, guide_bits, number)
  }

  claim if result {
    slot_mark(slots, guides, guide_bits, old slots.size) == point.mark()
  } else {
    old slots.size > 0
      and slot_mark(slots, guides, guide_bits, old slots.size)
        == slot_mark(old slots, old guides, guide_bits, old slots.size - 1)
  }

  if slots.size & ((1 << guide_bits) - 1) == 0 { guides.push(point) }
  slot = Slot.of(point, guides[guides.size - 1])
  slots.push(slot else slots[slots.size - 1])
  slot is not none
}

// Returns a point that isn't after the position, which is in the sequence or at its end.
pub inline fn Checkpoints.before(self, slots: [Slot], position: Size) -> Point {
  proved require @cover(slots, position)
  claim result.position <= position
  claim @extras.has(result)
    or result.mark() == slot_mark(slots, @guides, @guide_bits, position >> @slot_bits)

  number = position >> @slot_bits
  point = slots[number].point(@guides[number >> @guide_bits])
  extra = @extras.get(@extras.partition_point(each => each.position <= position) - 1)
  if extra is some(later) and later.offset > point.offset { later } else { point }
}

// Starts fetching a position's slot, and meanwhile guesses its point from the guides on either
// side. The guess may be outside the bytes or the reference.
pub inline fn Checkpoints.guess(self, slots: [Slot], position: Size) -> Point {
  proved require @cover(slots, position) and @all(slots, mark => mark.is_in_range())
  claim -(1 << 58) <= result.cursor <= 1 << 58 and 0 <= result.offset <= 1 << 58

  number = position >> @slot_bits
  slots.prefetch(number)
  (guide, next) = (@guides[number >> @guide_bits], @guides[(number >> @guide_bits) + 1])
  passed = position - guide.position
  share = F64(passed) / F64(max(next.position - guide.position, passed) + 1)
  offset = guide.offset + (share * F64(next.offset - guide.offset)).to_int_clamped(0, next.offset)
  drift = (next.cursor - next.position) - (guide.cursor - guide.position)
  Point {
    offset,
    position,
    cursor: guide.cursor + passed + (share * F64(drift)).to_int_clamped(-max_drift, max_drift),
  }
}

// A cursor that's further out of step at the next guide has jumped, and not drifted.
const max_drift = 1 << 20
