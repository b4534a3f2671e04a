// What the slots and guides stand for.
part of checkpoints

spec fn Slot.is_case(self) -> Bool { @cursor & 3 < 3 }

spec fn Slot.mark(self, guide: Point) -> Mark {
  Mark {
    offset: guide.offset + @offset,
    position: guide.position + @position,
    state: State {
      cursor: guide.cursor + (@cursor >> 2),
      case: Case.all.get(@cursor & 3) else :upper,
    },
  }
}

spec fn slot_mark(slots: [Slot], guides: [Point], guide_bits: Bits, number: Int) -> Mark? {
  slot = try slots.get(number)
  if slot.is_case() { slot.mark(try guides.get(number >> guide_bits)) } else { none }
}

// Whether each position up to `size` has a slot, whose point isn't after it.
pub spec fn Checkpoints.cover(self, slots: [Slot], size: Int) -> Bool {
  size >> @slot_bits < slots.size and every number in 0..slots.size {
    (number >> @guide_bits) + 1 < @guides.size
      and slot_mark(slots, @guides, @guide_bits, number) is some(mark)
      and mark.position <= number << @slot_bits
  }
}

// Whether every checkpoint passes the test.
pub spec fn Checkpoints.all(self, slots: [Slot], test: fn(Mark) -> Bool) -> Bool {
  (every extra in @extras { test(extra.mark()) })
    and (every guide in @guides { test(guide.mark()) })
    and every number in 0..slots.size {
      slot_mark(slots, @guides, @guide_bits, number) is some(mark) and test(mark)
    }
}

// Whether the mark is one of the points, or the sequence's start.
pub spec fn is_among(batches: [[Point]], mark: Mark) -> Bool {
  mark == Mark {} or any points in batches {
    any point in points { point.mark() == mark }
  }
}

spec fn have_guides(slots: [Slot], guides: [Point], guide_bits: Bits) -> Bool {
  guides.size == (if slots.size == 0 { 0 } else { ((slots.size - 1) >> guide_bits) + 1 })
    and every number in 0..slots.size { number >> guide_bits < guides.size }
}

spec fn are_slots(
  slots: [Slot],
  guides: [Point],
  slot_bits: Bits,
  guide_bits: Bits,
  batches: [[Point]],
) -> Bool {
  have_guides(slots, guides, guide_bits)
    and (every guide in guides { is_among(batches, guide.mark()) })
    and every number in 0..slots.size {
      slot_mark(slots, guides, guide_bits, number) is some(mark)
        and is_among(batches, mark)
        and mark.position <= number << slot_bits
    }
}
