// Places with those numbers of letters between them. Each one's offset is its number.
fn places_with(gaps: [Size], move: Int = 0) -> List<Place> {
  var places = [Place {}].list(), position = 0
  for number, gap in gaps {
    position += gap
    places.push(Place { offset: number + 1, position, cursor: number * move })
  }

  places
}

fn check(places: [Place], size: Size, positions: [Int]) {
  (checkpoints, slots) =
    Checkpoints.of([places[..places.size / 2], places[places.size / 2..]], size)
  expect slots.size <= places.size + 1 and checkpoints.extras.size <= places.size / places_per_extra
  for position in positions {
    found = checkpoints.before(slots, position)
    expect checkpoints.guess(slots, position).offset < places.size
    nearest = places.partition_point(place => place.position <= position) - 1
    expect found == places[found.offset] and 0 <= nearest - found.offset <= places_per_extra
  }
}

test "every position has a checkpoint shortly before it" (gaps: List<u8>, rest: u8) {
  places = places_with(gaps.map(gap => Size(gap % 8)))
  size = places[places.size - 1].position + rest
  check(places, size, List.filled_by(size + 1, position => position))
}

test "even where nearly all the changes are in one small part" {
  gaps = List.filled(300, Size(each(0, 1, 9))) + [Size(1 << 50)]
  check(places_with(gaps), 1 << 51, List.filled_by(3000, position => position) + [1 << 51])
}

test "or where the cursor moves too far for a slot" {
  places = places_with(List.filled(300, Size(5)), move: each(1 << 27, 1 << 40, -1 << 40))
  check(places, 1500, List.filled_by(1501, position => position))
}
