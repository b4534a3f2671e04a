// Checks a coded sequence, and notes what it takes to decode any region of it by itself.
import parallel
import cpu/simd512
import ./checkpoints { Checkpoints, Point, Slot }
import ./meaning { Mark, leads }
import ./phrases { Phrase }
import ./record { Record }
import ./sightings { min_stretch_size }
import ./spans { Span }

// The points that checkpoints are chosen from are at least this many phrases apart, and are usually
// about twice as many.
const min_phrases_per_point = 4

pub type Outline {
  pub readonly size: Size,

  // How much of the reference there was when the sequence was coded. It can't read past that.
  pub readonly reference_size: Size,
  pub readonly checkpoints: Checkpoints,

  // The unbroken parts that are spelled out, and have at least `min_stretch_size` letters. A run of
  // one unknown letter counts as a break, so in all they have at most four letters a coded byte.
  pub readonly spelled: List<Span>,
}

// Whether this and the slots are true of the coded bytes.
pub spec fn Outline.describes(self, coded: [u8], slots: [Slot]) -> Bool {
  opaque

  claim if result { meaning.is_sequence(coded, @reference_size, @size) }

  meaning.is_sequence(coded, @reference_size, @size)
    and @checkpoints.cover(slots, @size)
    and @checkpoints.all(
      slots,
      mark => mark.position <= @size and leads(coded, @reference_size, Mark {}, mark),
    )
    and every span in @spelled { span.end <= @size }
}

// The checkpoints' slots are apart from the rest, as a shelf keeps all its sequences' together.
pub data Survey { outline: Outline, slots: List<Slot> }

// Returns none unless the bytes are whole phrases whose cursor stays inside the reference. If the
// caller knows some points at which a phrase starts with a copy, the parts between those `seams`
// are read side by side, and it's also none if one of them is wrong.
pub fn Survey.of(coded: [u8], reference_size: Size, seams: [Point] = []) -> Survey? {
  claim if result is some(survey) { survey.outline.reference_size == reference_size }
  claim never panics
  claim terminates
  claim if result is some(survey) { survey.outline.describes(coded, survey.slots) }

  parts = parallel.filled_by(
    seams.size + 1,
    number => part_before_seam(coded, reference_size, seams, number),
  )
  spec var reached = Mark {}
  var points = List<[Point]>(), spelled = List<Span>(), size: Size = 0
  for number, each in parts {
    invariant leads(coded, reference_size, Mark {}, reached) and size == reached.position
    invariant if number <= seams.size {
      reached == (seams.get(number - 1) else Point {}).mark()
    } else {
      reached.offset == coded.size
    }

    invariant every batch in points {
      every point in batch {
        leads(coded, reference_size, Mark {}, point.mark()) and point.position <= size
      }
    }

    invariant points.sum(batch => batch.size) <= reached.offset

    part = try each
    proof meaning.leads_on(coded, reference_size, Mark {}, reached, part.end.mark())

    spec reached = part.end.mark()
    if seams.get(number) is some(seam) and part.end != seam { return none }
    points.push(part.points)
    spelled.extend(part.spelled)
    size = part.end.position
  }

  spelled.shrink_to_fit()
  (checkpoints, slots) = Checkpoints.of(points, size)
  outline = Outline { size, reference_size, checkpoints, spelled }
  prove outline.describes(coded, slots) by {
    meaning.leads_to_itself(coded, reference_size, Mark {})
  }

  Survey { outline, slots }
}

// Takes the bytes that were surveyed.
pub fn Survey.record(self, coded: [u8]) -> Record {
  Record { coded, slots: @slots, outline: @outline }
}

data Part { points: List<Point>, spelled: List<Span>, end: Point }

spec fn Part.is_from(self, start: Mark, coded: [u8], reference_size: Int) -> Bool {
  leads(coded, reference_size, start, @end.mark())
    and (every point in @points {
      leads(coded, reference_size, start, point.mark()) and point.position <= @end.position
    })
    and (every span in @spelled { span.end <= @end.position })
    and @end.position <= Size.largest()
    and @points.size <= @end.offset - start.offset
}

// The last part has no seam after it.
fn part_before_seam(coded: [u8], reference_size: Size, seams: [Point], number: Size) -> Part? {
  claim if result is some(part) {
    part.is_from((seams.get(number - 1) else Point {}).mark(), coded, reference_size)
      and (number < seams.size or part.end.offset == coded.size)
  }

  start = seams.get(number - 1) else Point {}
  end = seams.get(number)?.offset else coded.size
  if not (0 <= start.offset <= end <= coded.size and 0 <= start.cursor <= reference_size)
      or Size.of(start.position) is none {
    return none
  }

  survey_part(coded[..end], start, reference_size)
}

// Checks the phrases from `start` to the end of the bytes.
simd fn survey_part(coded: [u8], start: Point, reference_size: Size) -> Part? {
  proved require 0 <= start.offset <= coded.size
    and 0 <= start.cursor <= reference_size
    and 0 <= start.position <= Size.largest()
  claim if result is some(part) {
    part.is_from(start.mark(), coded, reference_size) and part.end.offset == coded.size
  }

  simd512.enable()
  var point = start, points = List<Point>(), count = min_phrases_per_point
  var spelled = List<Span>(), stretch = Span { start: 0, end: 0 }
  points.reserve((coded.size - start.offset) / 16)
  while point.offset < coded.size {
    invariant stretch.end <= point.position and every span in spelled { span.end <= point.position }
    decreases coded.size - point.offset

    if count >= min_phrases_per_point {
      points.push(point)
      count = 0
    }

    if coded.slice(point.offset, point.offset + phrases.window_size) is some(window) {
      run = phrases.leading_substitutions(window)
      spec before_run = point.mark()
      count += run.count
      point.offset += run.byte_count
      point.pass_copy(run.letter_count)
      if point.cursor > reference_size or Size.of(point.position) is none { return none }
      proof meaning.leads_past_substitutions(
        coded,
        reference_size,
        start.mark(),
        before_run,
        window[..run.byte_count],
        point.mark(),
      )
      if point.offset == coded.size { break }
    }

    count += 1
    spec before = point.mark()
    Phrase { copy_size, change } = try phrases.read_phrase(coded, edit point.offset)
    room = reference_size - point.cursor - copy_size
    if room < 0 or not (room - reference_size <= change.shift() <= room) { return none }
    end = try Size.of(point.position + copy_size + change.size())
    point.pass_copy(copy_size)
    if change is :insert(literal) | :replace(literal) and literal.form != :run {
      if stretch.end != point.position { start_stretch(point.position, edit stretch, edit spelled) }
      stretch.end = end
    }

    point.pass_change(change)
    spec step = meaning.Step {
      ..change.step(),
      byte_count: point.offset - before.offset,
      copy_size,
    }

    proof meaning.leads_past_step(coded, reference_size, start.mark(), before, step)
  }

  start_stretch(0, edit stretch, edit spelled)
  Part { points, spelled, end: point }
}

inline fn start_stretch(start: Size, edit stretch: Span, edit stretches: List<Span>) {
  if stretch.size() >= min_stretch_size { stretches.push(stretch) }
  stretch = Span { start, end: start }
}
