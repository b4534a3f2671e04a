// These archives have the right checksum, so only the checks of their contents can refuse them.
fn loaded(pieces: List<List<u8>>, sequences: List<Sequence>) -> Contents {
  load(sealed(Archive { growth: none, pieces: pieces.map(piece => piece[..]), sequences }), 1000)
}

test "a sequence can't reach past the reference" {
  // This copies 8 letters, which is both strands.
  coded: List<u8> = [8 * 8 + 4, 0]
  pieces = [packed("ACGG")].list()
  expect loaded(pieces, [Sequence { reference_size: 8, coded }]).shelf.entries[0].outline.size == 8
  expect loaded(pieces, [Sequence { reference_size: 9, coded }]) fails :damaged
  expect loaded(pieces, [Sequence { reference_size: 7, coded }]) fails :damaged
}

test "the reference has to be there, and can't copy" {
  expect loaded([], []) fails :damaged
  expect loaded([[1 * 8 + 4, 0]], []) fails :damaged
}

test "the limit is on all the reference's pieces together" {
  half = packed("N".repeat(500))
  expect loaded([half, half], []).reference.pieces.size == 2
  expect loaded([half, half, packed("A")], []) fails :reference_too_large(1000)
}

test "whatever is loaded can be decoded" (pieces: List<List<u8>>, records: List<(Size, List<u8>)>) {
  sequences = records.map(each => Sequence { reference_size: each.0, coded: each.1 })
  contents = loaded([packed("ACGTNacgt")].list() + pieces, sequences) catch _ { return }
  for id in 0..contents.shelf.entries.size {
    record = contents.shelf.record(id)
    var out = List.filled(min(record.outline.size, 100), u8(0))
    record.decode(contents.reference.text, 0, edit out)
  }
}
