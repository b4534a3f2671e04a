// Says where the gaps of N are, so that a comparison can pass millions of them in one step.
import ../coder/checkpoints { Point }
import ../coder/odd_blocks { block_size }
import ../coder/packed_text { PackedText }
import ../coder/phrases
import ../coder/record { Record }
import ../coder/spans { Span }
import ./strands { Strand }

pub const gap_letters = ascii_set("Nn")

// The original reference's runs of N, in order.
pub type Gaps { spans: List<Span>, reference_size: Size }

// The letters from `start` up to `end` are all N, or else none of them is.
pub data Run { start: Int, end: Int, is_gap: Bool }

// The text starts with the original's letters, and knows which parts of it needn't be searched.
pub fn Gaps.of(original: [u8], text: PackedText) -> Gaps {
  claim never panics
  claim terminates

  var spans = List<Span>(), end: Size = 0
  while end < original.size {
    from = min(end + text.sure_bases(end), original.size)
    searched = original[from..].first_items(block_size)
    if searched.find_in(gap_letters) is some(distance) {
      end = original.skip(from + distance + 1, gap_letters)
      spans.push(Span { start: from + distance, end })
    } else {
      end = from + searched.size
    }
  }

  Gaps { spans, reference_size: original.size }
}

// The reference's run that has the letter at `cursor`, counting along a strand.
pub fn Gaps.run_at(self, strand: Strand, cursor: Int) -> Run {
  if strand == :same { return @run_around(cursor) }
  @run_around(@reference_size - 1 - cursor).turned(@reference_size)
}

fn Gaps.run_around(self, cursor: Int) -> Run {
  number = @spans.partition_point(span => span.end <= cursor)
  next = @spans.get(number) else Span { start: @reference_size, end: @reference_size }
  if next.start <= cursor {
    return Run { start: next.start, end: next.end, is_gap: true }
  }

  Run { start: @spans.get(number - 1)?.end else 0, end: next.start, is_gap: false }
}

// The same letters, counted from the other end of a text of that size.
pub fn Run.turned(self, size: Size) -> Run {
  Run { ..self, start: size - @end, end: size - @start }
}

// A sequence's gap that has the letter at `position`, as far as one phrase shows it.
pub fn Gaps.in_sequence(self, record: Record, position: Size) -> Run? {
  proved require record.is_valid()
  require position < record.outline.size

  var point = record.point_before(position)
  loop {
    phrase = phrases.read_phrase(record.coded, edit point.offset)
      else panic("the survey read every phrase")
    if position < point.position + phrase.copy_size {
      return @in_copy(point, phrase.copy_size, position)
    }

    point.pass_copy(phrase.copy_size)
    start = point.position
    point.pass_change(phrase.change)
    if position < point.position {
      is_gap = phrase.change is :insert(literal) | :replace(literal)
        and literal.form == :run
        and gap_letters.has(literal.payload[0])
      return if is_gap { Run { start, end: point.position, is_gap } } else { none }
    }
  }
}

// The same, in a copy of `size` letters. After the reference's two strands come the added
// stretches, which have no gaps.
fn Gaps.in_copy(self, point: Point, size: Size, position: Size) -> Run? {
  source = point.cursor + position - point.position
  if source >= 2 * @reference_size { return none }
  cursor = source % @reference_size
  run = @run_at(Strand.all[source / @reference_size], cursor)
  if not run.is_gap { return none }
  Run {
    start: max(position + run.start - cursor, point.position),
    end: min(position + run.end - cursor, point.position + size),
    is_gap: true,
  }
}
