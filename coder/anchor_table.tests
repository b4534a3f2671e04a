fn AnchorTable.ends(self, key: u32) -> List<Size> {
  var ends = List<Size>()
  @each_end(key, end => ends.push(end))
  ends.sorted()
}

test "each key has the newest of the places that were added for it" (keys: List<u32>) {
  var table = AnchorTable.new(), model = Map<u32, List<Size>>()
  for number, key in keys.repeat(5) {
    table.add(key, number + 1, number)
    model.get_or_insert(key, []).push(number + 1)
  }

  for key, ends in model {
    expect table.ends(key) == ends.last_items(max_anchors_per_key)
  }

  expect model.has(7) or table.ends(7) == []
}

test "one candidate keeps its first anchors" {
  var table = AnchorTable.new()
  for end in 1..=10 { table.add(7, end, 0) }
  for end in 11..=50 { table.add(7, end, 10) }
  expect table.ends(7) == List.filled_by(max_anchors_per_key, number => Size(11 + number))
}
