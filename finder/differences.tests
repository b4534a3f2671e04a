fn block(position: Int, cursor: Int, size: Int) -> Block {
  Block { position, strand: :same, cursor, size }
}

test "each run of unequal letters is a difference, and case makes none" {
  expect between("GATTACAgatt", "tTnNAGAC", [block(50, 2, 8)]) == [
    Difference { start: 4, end: 6, letters: "nN".bytes },
    Difference { start: 9, end: 10, letters: "C".bytes },
  ]
}

test "only a letter has a case" { expect between("-", "\r", [block(0, 0, 1)]).size == 1 }

test "what's between two blocks is an insertion, a deletion or both" {
  blocks = [block(0, 0, 2), block(4, 2, 2), block(6, 7, 1), block(8, 10, 1)]
  expect between("GATTACAGATT", "GAccTTGCT", blocks) == [
    Difference { start: 2, end: 2, letters: "cc".bytes },
    Difference { start: 4, end: 7, letters: [] },
    Difference { start: 8, end: 10, letters: "C".bytes },
  ]
}
