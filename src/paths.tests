fn paths_from(seed: PaperId, pairs: [(Int, Int)]) -> Paths {
  links = pairs.map(((citing, cited)) => Link { citing, cited, listed_as: cited })
  Paths(9, links, Set.of([seed]), Ranks(9, links, Set.of([seed])))
}

fn Path.pairs(self) -> List<(Int, Int)> { @links.map(link => (Int(link.citing), Int(link.cited))) }

test "a path crosses links either way, and takes the shortest route" {
  paths = paths_from(1, [(1, 2), (3, 2), (4, 3), (5, 4), (5, 2)])
  expect paths.to(5).start == 1 and paths.to(5).pairs() == [(1, 2), (5, 2)]
  expect paths.to(1).links.is_empty() and not paths.reaches(6)
}

test "a path has at most six links" {
  paths = paths_from(1, List.filled_by(8, at => (at + 2, at + 1)))
  expect paths.to(7).links.size == 6 and not paths.reaches(8)
}

test "of two shared references, the path goes through the rarer" {
  (rare, textbook) = each((2, 3), (3, 2))
  paths =
    paths_from(1, [(1, 2), (1, 3), (4, 2), (4, 3), (5, textbook), (6, textbook), (7, textbook)])
  expect paths.to(4).pairs() == [(1, rare), (4, rare)]
}
