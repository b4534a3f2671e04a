// Decides which segment carries on from which, across the large changes of a sequence.
//
// That needn't be the next one. If a copy from elsewhere is inserted, the segment after the copy
// carries on from the one before it, and the copy is "nested" in their link. Links are chosen
// likeliest first, and never cross.
import ./blocks { Block, Gap, max_small_change }

// Looking back past more segments would make a sequence of many pieces slow. An insertion of 10,000
// letters can't hold so many.
const max_nested = 1000

// `from` and `to` are the numbers of two segments on one strand.
pub data Link { from: Size, to: Size, gap: Gap }

// An insertion is one change, however long it is, and any other reading of it takes two. Apart from
// that, the smaller change is the likelier.
fn Link.cost(self) -> (Bool, Int) { (not @is_insertion(), @gap.size()) }

pub fn Link.is_insertion(self) -> Bool { @gap.deleted.abs() <= max_small_change }

// Returns each segment's link from an earlier one, if it has one.
pub fn choose(segments: [[Block]]) -> List<Link?> {
  var to_each = List<Link?>.filled(segments.size, none), from_each = copy to_each
  for link in candidates(segments).sorted_by(each => each.cost()) {
    if to_each[link.to] is not none or from_each[link.from] is not none { continue }
    comes_in =
      to_each[link.from + 1..link.to].any(other => other is some(it) and it.from < link.from)
    goes_out = from_each[link.from + 1..link.to].any(other => other is some(it) and it.to > link.to)
    if not (comes_in or goes_out) { (to_each[link.to], from_each[link.from]) = (link, link) }
  }

  to_each
}

// A link is only worth trying if it's likelier than each shorter one to the same segment.
fn candidates(segments: [[Block]]) -> List<Link> {
  ends = segments.map(segment => segment[segment.size - 1])
  var links = List<Link>()
  for to, segment in segments {
    var best: Link? = none
    for from in reverse max(to - max_nested - 1, 0)..to {
      link = Link { from, to, gap: ends[from].gap_to(segment[0]) else continue }
      if best is some(nearer) and nearer.cost() <= link.cost() { continue }
      links.push(link)
      best = link
      if link.is_insertion() { break }
    }
  }

  links
}
