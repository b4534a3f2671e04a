// Decides which segment carries on from which, across the large changes of a sequence.
//
// That needn't be the next one. If a copy from elsewhere is inserted, the segment after the copy
// carries on from the one before it, and the copy is "nested" in their link. Links never cross.
//
// A link is a "favorite" if neither of its segments has a likelier one at that end. As many of
// those as possible are chosen, and then the others, likeliest first. Going by each link alone
// would join two copies that are from one source, at the cost of both links that nest them.
import ../coder/phrases { max_small_change }
import ./blocks { Block, Jump }

// Looking back past more segments would make a sequence of many pieces slow. An insertion of 10,000
// letters can't hold so many.
const max_nested = 1000

// A second copy of more letters than this makes a place of its own.
pub const max_inserted_copy = 100

// Beyond this, letters between two copies are taken to have come from elsewhere, as a transposon's.
const max_deletion_in_copy = 10_000

// `from` and `to` are the numbers of two segments on one strand.
pub data Link { from: Size, to: Size, jump: Jump }

// Some links are worth more if there are more of them, or else if they're likelier. An insertion is
// one change, however long it is, and any other reading of it takes two. Apart from that, the
// smaller penalty is the likelier.
data Worth { count: Int = 0, insertion_count: Int = 0, negated_penalty: Int = 0 }

Worth is Ordered

fn Link.worth(self) -> Worth {
  Worth { count: 1, insertion_count: Int(@is_insertion()), negated_penalty: -@penalty() }
}

fn Worth.plus(self, other: Worth) -> Worth {
  Worth {
    count: @count + other.count,
    insertion_count: @insertion_count + other.insertion_count,
    negated_penalty: @negated_penalty + other.negated_penalty,
  }
}

// The penalty is usually the size of the jump. But a link that leads to a second copy and also
// nests others takes two changes at one position. It's likelier that what it nests is a part of
// either copy, which has a deletion.
fn Link.penalty(self) -> Int {
  is_two_changes = -@jump.deleted > max_inserted_copy and @nests_others()
  if is_two_changes { max(@jump.size(), max_deletion_in_copy) } else { @jump.size() }
}

pub fn Link.nests_others(self) -> Bool { @from + 1 < @to }

pub fn Link.is_insertion(self) -> Bool { @jump.deleted.abs() <= max_small_change }

// Returns each segment's link from an earlier one, if it has one.
pub fn choose(segments: [[Block]]) -> List<Link?> {
  var links = candidates(segments)
  links.sort_with((a, b) => a.worth() > b.worth())
  var to_each = List<Link?>.filled(segments.size, none), from_each = copy to_each
  for link in most_uncrossed(favorites(links, segments.size)) + links {
    if to_each[link.to] is not none or from_each[link.from] is not none { continue }
    comes_in =
      to_each[link.from + 1..link.to].any(other => other is some(it) and it.from < link.from)
    goes_out = from_each[link.from + 1..link.to].any(other => other is some(it) and it.to > link.to)
    if not (comes_in or goes_out) { (to_each[link.to], from_each[link.from]) = (link, link) }
  }

  to_each
}

// A link is only worth trying if it's likelier than each shorter one to the same segment.
fn candidates(segments: [[Block]]) -> List<Link> {
  ends = segments.map(segment => segment[segment.size - 1])
  var links = List<Link>()
  for to, segment in segments {
    var best = Worth {}
    for from in reverse max(to - max_nested - 1, 0)..to {
      link = Link { from, to, jump: ends[from].jump_to(segment[0]) else continue }
      worth = link.worth()
      if worth <= best { continue }
      links.push(link)
      best = worth
      if link.is_insertion() { break }
    }
  }

  links
}

// Takes the links likeliest first, and returns the favorite that leads to each segment.
fn favorites(links: [Link], segment_count: Size) -> List<Link?> {
  var to_each = List<Link?>.filled(segment_count, none)
  var has_to = List.filled(segment_count, false), has_from = copy has_to
  for link in links {
    if not (has_to[link.to] or has_from[link.from]) { to_each[link.to] = link }
    (has_to[link.to], has_from[link.from]) = (true, true)
  }

  to_each
}

// Takes the link to each segment, and returns those that are worth the most without crossing.
fn most_uncrossed(to_each: [Link?]) -> List<Link> {
  // Each link's worth, with the best that can be nested in it.
  var worths = List.filled(to_each.size, Worth {})
  for each in to_each {
    link = each else continue
    nested = best_worths(to_each, worths, link.from + 1, link.to).last() else Worth {}
    worths[link.to] = link.worth().plus(nested)
  }

  var chosen = List<Link>(), spans = [(0, Int(to_each.size))].list()
  while spans.pop() is some((start, end)) {
    best = best_worths(to_each, worths, start, end)
    var to = end - 1
    while to > start {
      if best[to - start] > best[to - start - 1] and to_each[to] is some(link) {
        chosen.push(link)
        spans.push((link.from + 1, link.to))
        to = link.from
      } else {
        to -= 1
      }
    }
  }

  chosen
}

// For each segment from `start` up to `end`, the most that the links from `start` to it are worth.
fn best_worths(to_each: [Link?], worths: [Worth], start: Int, end: Int) -> List<Worth> {
  var best = List<Worth>()
  for to in start..end {
    var most = best.last() else Worth {}
    if to_each[to] is some(link) and link.from >= start {
      most = max(most, best[link.from - start].plus(worths[to]))
    }

    best.push(most)
  }

  best
}
