import random

// Takes the start and end of each segment in the reference, on its strand. Returns the numbers of
// the segments that are linked.
fn linked(spans: [(Int, Int)]) -> List<(Int, Int)> {
  var copies = List<Block>()
  for (start, end) in spans {
    position = copies.last()?.end() else 0
    copies.push(Block { position, strand: :same, cursor: start, size: end - start })
  }

  choose(blocks.segments(copies)).filter_map(link => link.map(it => (Int(it.from), Int(it.to))))
}

test "an inserted copy is nested, however near its source is" {
  (start, end) = each((30_000, 30_300), (1250, 1950), (100, 1150))
  expect linked([(0, 1200), (start, end), (1200, 50_000)]) == [(0, 2)]
}

test "two inserted copies aren't linked to each other" {
  expect linked([(0, 900), (7000, 7300), (900, 1200), (7300, 7600), (1200, 5000)])
    == [(0, 2), (2, 4)]
}

test "nor are copies that are nearer to each other in their source than they are long" {
  expect linked([
    (0, 900),
    (7000, 8000),
    (900, 1200),
    (8000, 9000),
    (1200, 1500),
    (9000, 9900),
    (1500, 5000),
  ]) == [(0, 2), (2, 4), (4, 6)]
}

test "two pieces that moved from one source are both nested" {
  expect linked([(0, 900), (7000, 8000), (900, 1200), (8000, 9000), (1200, 7000), (9000, 9900)])
    == [(0, 2), (2, 4), (4, 5)]
}

test "of two pieces that swapped, the smaller one has moved" {
  expect linked([(0, 1200), (1500, 9000), (1200, 1500), (9000, 9900)]) == [(0, 1), (1, 3)]
}

test "each of two copies in a row keeps its own deletion" {
  expect linked([(0, 1500), (1700, 2200), (800, 1500), (1700, 9000)]) == [(0, 1), (1, 2), (2, 3)]
}

test "a deletion and a later duplication of the same size aren't one replacement" {
  expect linked([(0, 1000), (1300, 2000), (1700, 9000)]) == [(0, 1), (1, 2)]
}

fn are_uncrossed(links: [Link]) -> Bool {
  links.all(a => links.all(b => not (a.from < b.from < a.to < b.to)))
}

fn worth_of(links: [Link]) -> Worth {
  var total = Worth {}
  for link in links { total = total.plus(link.worth()) }
  total
}

test "no links that don't cross are worth more than the ones that are chosen" (seed: u32) {
  var rng = random.new(seed), to_each = List<Link?>.filled(10, none), free = List<Size>()
  for to in 0..to_each.size {
    if not free.is_empty() and rng.chance(0.6) {
      jump = Jump { inserted: rng.below(40), deleted: rng.below(40) }
      to_each[to] = Link { from: free.remove(rng.below(free.size)), to, jump }
    }

    free.push(to)
  }

  var subsets = [List<Link>()].list()
  for link in to_each.filter_map(each => each) {
    subsets += subsets.map(some_links => some_links + [link])
  }

  chosen = most_uncrossed(to_each)
  expect are_uncrossed(chosen)
  expect worth_of(chosen)
    == subsets.filter(each => are_uncrossed(each)).map(each => worth_of(each)).max()
}
