// Points with those numbers of letters between them. Each one's offset is its number.
fn points_with(distances: [Size], move: Int = 0) -> List<Point> {
  var points = [Point {}].list(), position = 0
  for number, distance in distances {
    position += distance
    points.push(Point { offset: number + 1, position, cursor: number * move })
  }

  points
}

fn check(points: [Point], size: Size, positions: [Int]) {
  (checkpoints, slots) =
    Checkpoints.of([points[..points.size / 2], points[points.size / 2..]], size)
  expect slots.size <= points.size + 1 and checkpoints.extras.size <= points.size / points_per_extra
  for position in positions {
    found = checkpoints.before(slots, position)
    expect checkpoints.guess(slots, position).offset < points.size
    nearest = points.partition_point(point => point.position <= position) - 1
    expect found == points[found.offset] and 0 <= nearest - found.offset <= points_per_extra
  }
}

test "every position has a checkpoint shortly before it" (distances: List<u8>, rest: u8) {
  points = points_with(distances.map(distance => Size(distance % 8)))
  size = points[points.size - 1].position + rest
  check(points, size, List.filled_by(size + 1, position => position))
}

test "even where nearly all the changes are in one small part" {
  distances = List.filled(300, Size(each(0, 1, 9))) + [Size(1 << 50)]
  check(points_with(distances), 1 << 51, List.filled_by(3000, position => position) + [1 << 51])
}

test "or where the cursor moves too far for a slot" {
  points = points_with(List.filled(300, Size(5)), move: each(1 << 27, 1 << 40, -1 << 40))
  check(points, 1500, List.filled_by(1501, position => position))
}
