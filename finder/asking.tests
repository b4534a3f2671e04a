// Helpers that ask a bank for places, and describe them.
import ../genobank { Bank, Difference, Place }
import ../fixtures { genome }
import ./strands { turned }

// A new bank, whose one sequence has the id 0.
pub fn bank_with(sequence: [u8], original: [u8] = genome) -> Bank {
  var bank = Bank.new(original)
  _ = bank.add(sequence)
  bank
}

// Returns the sequence's places, and expects its other strand to have the same ones, mirrored.
pub fn places_in(sequence: [u8], start: Int, end: Int, original: [u8] = genome) -> List<Place> {
  places = bank_with(sequence, original).places(0, start, end)
  mirrored = bank_with(turned(sequence), original).places(0, start, end).map(place => Place {
    ..place,
    start: sequence.size - place.end,
    end: sequence.size - place.start,
    strand: place.strand.opposite(),
  })

  expect shown(mirrored.sorted_by(place => place.start)) == shown(places)
  expect mirrored.sorted_by(place => place.start) == places
  places
}

// Describes each place by its positions, what it covers and its differences.
pub fn shown(places: [Place]) -> List<Text> {
  places.map(place => {
    strand = if place.strand == :other { " other" } else { "" }
    var text =
      "{place.start}..{place.end}{strand} for {place.reference_start}..{place.reference_end}"
    for each in place.differences {
      text.add(", {each.start}..{each.end} {shown_letters(each.letters)}")
    }

    text
  })
}

fn shown_letters(letters: [u8]) -> Text {
  if letters.is_empty() { return "deleted" }
  if letters.size > 10 { "is {letters.size} letters" } else { "is {letters.utf8_lossy()}" }
}

// The place of a region whose letters are all paired with those at the same positions.
pub fn paired_place(sequence: [u8], original: [u8], start: Size, end: Size) -> Place {
  var differences = List<Difference>()
  for at in start..end {
    if sequence[at] == original[at] { continue }
    if edit differences.last() is some(run) and run.end == at {
      run.end += 1
      run.letters.push(sequence[at])
    } else {
      differences.push(Difference { start: at, end: at + 1, letters: [sequence[at]] })
    }
  }

  Place {
    start,
    end,
    strand: :same,
    reference_start: start,
    reference_end: end,
    letters: sequence[start..end],
    differences,
  }
}

pub fn has_deletion(places: [Place]) -> Bool {
  places.any(place => place.differences.any(each => each.letters.size < each.end - each.start))
}
