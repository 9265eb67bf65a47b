fn links_of(pairs: [(Int, Int)]) -> List<Link> {
  pairs.map(((citing, cited)) => Link { citing, cited, listed_as: cited })
}

test "two linked papers share the interest as the closed form says" {
  ranks = Ranks(2, links_of([(2, 1)]), Set.of([1]))

  // The seed has 1 / 1.85 and the other 0.85 / 1.85, less the 0.85^60 that's still moving.
  expect ranks.score(1) == 540_509_066 and ranks.score(2) == 459_432_706
}

test "a rare shared reference counts for more than one that everybody cites" {
  textbook_users = List.filled_by(5, at => (5 + at, 2))
  ranks = Ranks(9, links_of([(1, 2), (1, 3), (4, 3)]) + links_of(textbook_users), Set.of([1]))
  expect ranks.score(4) > ranks.score(5) and ranks.score(5) == ranks.score(9)
}

test "without a seed that has links, nothing scores" {
  expect Ranks(3, links_of([(2, 1)]), Set.of([3])).score(2) == 0
  expect Ranks(3, links_of([(2, 1)]), Set()).score(2) == 0
}

type FewIds = Int where 1 <= it <= 8

// The textbook's form: rank = 0.15 * restart + 0.85 * (what the neighbors pass on), to its limit.
fn textbook_ranks(pairs: [(Int, Int)], seeds: [Int]) -> List<F64> {
  arcs = pairs.flat_map(((a, b)) => [(a, b), (b, a)])
  degrees = List.filled_by(9, id => arcs.count(arc => arc.0 == id))
  starts = List.filled_by(9, id => seeds.has(id) and degrees[id] > 0)
  restart = starts.map(is_start => if is_start { 1.0 / F64(starts.count(it => it)) } else { 0.0 })
  var ranks = copy restart
  for _ in 0..200 {
    var next = restart.map(share => 0.15 * share)
    for (from, to) in arcs { next[to] += 0.85 * ranks[from] / F64(degrees[from]) }
    ranks = next
  }

  ranks
}

test "scores agree with the textbook, whatever the order of the links" (
  drawn: List<(FewIds, FewIds)>,
  drawn_seeds: List<FewIds>,
) {
  pairs = drawn.filter(((a, b)) => a != b).map(((a, b)) => (Int(a), Int(b)))
  var seeds = Set<PaperId>()
  for seed in drawn_seeds { _ = seeds.add(seed) }
  ranks = Ranks(8, links_of(pairs), seeds)
  backward = Ranks(8, links_of(pairs.reversed()), seeds)
  expected = textbook_ranks(pairs, drawn_seeds.map(seed => Int(seed)))
  for id in 1..=8 {
    expect (F64(ranks.score(id)) / 1e9 - expected[id]).abs() < 0.00006  // 0.85^60
    expect ranks.score(id) == backward.score(id)
  }
}
