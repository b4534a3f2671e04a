// Checks a coded sequence, and notes what it takes to decode any region of it by itself.
import parallel
import cpu/simd512
import ./checkpoints { Checkpoints, Place, Slot }
import ./phrases { Phrase }
import ./record { Record, Span }

// No shorter stretch is ever added to the reference.
pub const min_stretch_size = 32

// The places that checkpoints are chosen from are at least this many phrases apart, and are usually
// about twice as many.
const min_phrases_per_place = 4

pub type Outline {
  pub readonly size: Size,

  // How much of the reference there was when the sequence was coded. It can't read past that.
  pub readonly reference_size: Size,
  pub readonly checkpoints: Checkpoints,

  // The unbroken parts that are spelled out, and have at least `min_stretch_size` letters. A run of
  // one unknown letter counts as a break, so in all they have at most four letters a coded byte.
  pub readonly spelled: List<Span>,
}

// The checkpoints' slots are apart from the rest, as a shelf keeps all its sequences' together.
pub data Survey { outline: Outline, slots: List<Slot> }

// Returns none unless the bytes are whole phrases whose cursor stays inside the reference. If the
// caller knows some places at which a phrase starts with a copy, the parts between those `seams`
// are read side by side, and it's also none if one of them is wrong.
pub fn Survey.of(coded: [u8], reference_size: Size, seams: [Place] = []) -> Survey? {
  claim if result is some(survey) { survey.outline.reference_size == reference_size }

  parts = parallel.filled_by(seams.size + 1, number => {
    end = seams.get(number)?.offset else coded.size
    survey_part(try coded.slice(0, end), seams.get(number - 1) else Place {}, reference_size)
  })

  var places = List<[Place]>(), spelled = List<Span>(), size: Size = 0
  for number, each in parts {
    part = try each
    if seams.get(number) is some(seam) and part.end != seam { return none }
    places.push(part.places)
    spelled.extend(part.spelled)
    size = part.end.position
  }

  spelled.shrink_to_fit()
  (checkpoints, slots) = Checkpoints.of(places, size)
  Survey { outline: Outline { size, reference_size, checkpoints, spelled }, slots }
}

// Takes the bytes that were surveyed.
pub fn Survey.record(self, coded: [u8]) -> Record {
  Record { coded, slots: @slots, outline: @outline }
}

data Part { places: List<Place>, spelled: List<Span>, end: Place }

// Checks the phrases from `start` to the end of the bytes.
simd fn survey_part(coded: [u8], start: Place, reference_size: Size) -> Part? {
  simd512.enable()
  var place = start, places = List<Place>(), count = min_phrases_per_place
  var spelled = List<Span>(), stretch = Span { start: 0, end: 0 }
  places.reserve((coded.size - start.offset) / 16)
  while place.offset < coded.size {
    if count >= min_phrases_per_place {
      places.push(place)
      count = 0
    }

    if coded.slice(place.offset, place.offset + phrases.window_size) is some(window) {
      run = phrases.leading_substitutions(window)
      count += run.count
      place.offset += run.byte_count
      place.pass_copy(run.letter_count)
      if place.cursor > reference_size or Size.of(place.position) is none { return none }
      if place.offset == coded.size { break }
    }

    count += 1
    Phrase { copy_size, change } = try phrases.read_phrase(coded, edit place.offset)
    room = reference_size - place.cursor - copy_size
    if room < 0 or not (room - reference_size <= change.shift() <= room) { return none }
    end = try Size.of(place.position + copy_size + change.size())
    place.pass_copy(copy_size)
    if change is :insert(literal) | :replace(literal) and literal.form != :run {
      if stretch.end != place.position { start_stretch(place.position, edit stretch, edit spelled) }
      stretch.end = end
    }

    place.pass_change(change)
  }

  start_stretch(0, edit stretch, edit spelled)
  Part { places, spelled, end: place }
}

inline fn start_stretch(start: Size, edit stretch: Span, edit stretches: List<Span>) {
  if stretch.size() >= min_stretch_size { stretches.push(stretch) }
  stretch = Span { start, end: start }
}
