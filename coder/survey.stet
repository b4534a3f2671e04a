// Checks a coded sequence, and notes what it takes to decode any region of it by itself.
import parallel
import cpu/simd512
import ./checkpoints { Checkpoints, Place, Slot }
import ./meaning { Mark, leads }
import ./phrases { Phrase }
import ./record { Record }
import ./spans { Span }

// No shorter stretch is ever added to the reference.
pub const min_stretch_size = 32

// The places that checkpoints are chosen from are at least this many phrases apart, and are usually
// about twice as many.
const min_phrases_per_place = 4

pub type Outline {
  pub readonly size: Size,

  // How much of the reference there was when the sequence was coded. It can't read past that.
  pub readonly reference_size: Size,
  pub readonly checkpoints: Checkpoints,

  // The unbroken parts that are spelled out, and have at least `min_stretch_size` letters. A run of
  // one unknown letter counts as a break, so in all they have at most four letters a coded byte.
  pub readonly spelled: List<Span>,
}

// Whether this and the slots are true of the coded bytes.
pub spec fn Outline.describes(self, coded: [u8], slots: [Slot]) -> Bool {
  opaque

  claim if result { meaning.is_sequence(coded, @reference_size, @size) }

  meaning.is_sequence(coded, @reference_size, @size)
    and @checkpoints.cover(slots, @size)
    and @checkpoints.all(
      slots,
      mark => mark.position <= @size and leads(coded, @reference_size, Mark {}, mark),
    )
    and every span in @spelled { span.end <= @size }
}

// The checkpoints' slots are apart from the rest, as a shelf keeps all its sequences' together.
pub data Survey { outline: Outline, slots: List<Slot> }

// Returns none unless the bytes are whole phrases whose cursor stays inside the reference. If the
// caller knows some places at which a phrase starts with a copy, the parts between those `seams`
// are read side by side, and it's also none if one of them is wrong.
pub fn Survey.of(coded: [u8], reference_size: Size, seams: [Place] = []) -> Survey? {
  claim if result is some(survey) { survey.outline.reference_size == reference_size }
  claim never panics
  claim terminates
  claim if result is some(survey) { survey.outline.describes(coded, survey.slots) }

  parts = parallel.filled_by(
    seams.size + 1,
    number => part_before_seam(coded, reference_size, seams, number),
  )
  spec var reached = Mark {}
  var places = List<[Place]>(), spelled = List<Span>(), size: Size = 0
  for number, each in parts {
    invariant leads(coded, reference_size, Mark {}, reached) and size == reached.position
    invariant if number <= seams.size {
      reached == (seams.get(number - 1) else Place {}).mark()
    } else {
      reached.offset == coded.size
    }

    invariant every batch in places {
      every place in batch {
        leads(coded, reference_size, Mark {}, place.mark()) and place.position <= size
      }
    }

    invariant places.sum(batch => batch.size) <= reached.offset

    part = try each
    proof meaning.leads_on(coded, reference_size, Mark {}, reached, part.end.mark())

    spec reached = part.end.mark()
    if seams.get(number) is some(seam) and part.end != seam { return none }
    places.push(part.places)
    spelled.extend(part.spelled)
    size = part.end.position
  }

  spelled.shrink_to_fit()
  (checkpoints, slots) = Checkpoints.of(places, size)
  outline = Outline { size, reference_size, checkpoints, spelled }
  prove outline.describes(coded, slots) by {
    meaning.leads_to_itself(coded, reference_size, Mark {})
  }

  Survey { outline, slots }
}

// Takes the bytes that were surveyed.
pub fn Survey.record(self, coded: [u8]) -> Record {
  Record { coded, slots: @slots, outline: @outline }
}

data Part { places: List<Place>, spelled: List<Span>, end: Place }

spec fn Part.is_from(self, start: Mark, coded: [u8], reference_size: Int) -> Bool {
  leads(coded, reference_size, start, @end.mark())
    and (every place in @places {
      leads(coded, reference_size, start, place.mark()) and place.position <= @end.position
    })
    and (every span in @spelled { span.end <= @end.position })
    and @end.position <= Size.largest()
    and @places.size <= @end.offset - start.offset
}

// The last part has no seam after it.
fn part_before_seam(coded: [u8], reference_size: Size, seams: [Place], number: Size) -> Part? {
  claim if result is some(part) {
    part.is_from((seams.get(number - 1) else Place {}).mark(), coded, reference_size)
      and (number < seams.size or part.end.offset == coded.size)
  }

  start = seams.get(number - 1) else Place {}
  end = seams.get(number)?.offset else coded.size
  if not (0 <= start.offset <= end <= coded.size and 0 <= start.cursor <= reference_size)
      or Size.of(start.position) is none {
    return none
  }

  part = try survey_part(coded[..end], start, reference_size)

  part
}

// Checks the phrases from `start` to the end of the bytes.
simd fn survey_part(coded: [u8], start: Place, reference_size: Size) -> Part? {
  proved require 0 <= start.offset <= coded.size
    and 0 <= start.cursor <= reference_size
    and 0 <= start.position <= Size.largest()
  claim if result is some(part) {
    part.is_from(start.mark(), coded, reference_size) and part.end.offset == coded.size
  }

  simd512.enable()
  var place = start, places = List<Place>(), count = min_phrases_per_place
  var spelled = List<Span>(), stretch = Span { start: 0, end: 0 }
  places.reserve((coded.size - start.offset) / 16)
  while place.offset < coded.size {
    invariant stretch.end <= place.position and every span in spelled { span.end <= place.position }
    decreases coded.size - place.offset

    if count >= min_phrases_per_place {
      places.push(place)
      count = 0
    }

    if coded.slice(place.offset, place.offset + phrases.window_size) is some(window) {
      run = phrases.leading_substitutions(window)
      spec before_run = place.mark()
      count += run.count
      place.offset += run.byte_count
      place.pass_copy(run.letter_count)
      if place.cursor > reference_size or Size.of(place.position) is none { return none }
      proof meaning.leads_past_substitutions(
        coded,
        reference_size,
        start.mark(),
        before_run,
        window[..run.byte_count],
        place.mark(),
      )
      if place.offset == coded.size { break }
    }

    count += 1
    spec before = place.mark()
    Phrase { copy_size, change } = try phrases.read_phrase(coded, edit place.offset)
    room = reference_size - place.cursor - copy_size
    if room < 0 or not (room - reference_size <= change.shift() <= room) { return none }
    end = try Size.of(place.position + copy_size + change.size())
    place.pass_copy(copy_size)
    if change is :insert(literal) | :replace(literal) and literal.form != :run {
      if stretch.end != place.position { start_stretch(place.position, edit stretch, edit spelled) }
      stretch.end = end
    }

    place.pass_change(change)
    spec step = meaning.Step {
      ..change.step(),
      byte_count: place.offset - before.offset,
      copy_size,
    }

    proof meaning.leads_past_step(coded, reference_size, start.mark(), before, step)
  }

  start_stretch(0, edit stretch, edit spelled)
  Part { places, spelled, end: place }
}

inline fn start_stretch(start: Size, edit stretch: Span, edit stretches: List<Span>) {
  if stretch.size() >= min_stretch_size { stretches.push(stretch) }
  stretch = Span { start, end: start }
}
