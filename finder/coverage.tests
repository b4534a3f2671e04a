type Small = Int where 1 <= it <= 12

fn block_of(span: (Strand, Small, Small)) -> Block {
  Block { position: 0, strand: span.0, cursor: span.1, size: span.2 }
}

test "an overlap is found as a plain search finds it" (
  spans: List<(Strand, Small, Small)>,
  wanted: (Strand, Small, Small),
) {
  (all, block) = (spans.map(span => block_of(span)), block_of(wanted))
  expect Coverage.of(all).overlaps(block) == all.any(other => {
    other.strand == block.strand and other.within(block.cursor, block.cursor_end()) is not none
  })
}
