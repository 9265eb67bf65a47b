// The shortest citation path from the reader's papers to each paper near them.
part proofs/paths

import ./catalog { PaperId }
import ./links { Link, joins }
import ./pagerank { Ranks }

// A longer path wouldn't explain much. Two drafts that share a reference are two links apart.
const max_links = 6

// The links are in order from `start`, and each may be crossed in either direction.
pub data Path { start: PaperId, links: List<Link> }

// Whether the links join up, from `start` to `end`.
pub spec fn leads(start: PaperId, links: [Link], end: PaperId) -> Bool {
  last = links.last() else return start == end
  earlier = links[..links.size - 1]
  (last.cited == end and leads(start, earlier, last.citing))
    or (last.citing == end and leads(start, earlier, last.cited))
}

// How a paper was reached: by which link, and how many links that makes.
type Arrival = unreached | seed | by(Link, Int)

fn Arrival.distance(self) -> Int? {
  match self {
    :unreached => none
    :seed => 0
    :by(_, distance) => distance
  }
}

// Whether each paper that was reached is a seed, or is linked to one that's a link nearer.
spec fn is_tree(arrivals: [Arrival], links: [Link], seeds: Set<PaperId>) -> Bool {
  every id in 1..arrivals.size {
    match arrivals[id] {
      :unreached => true
      :seed => seeds.has(id)
      :by(link, distance) => links.has(link)
        and (link.citing == id or link.cited == id)
        and 1 <= distance <= max_links
        and link.other_end(id) < arrivals.size
        and arrivals[link.other_end(id)].distance() == distance - 1
    }
  }
}

pub type Paths {
  pub readonly links: List<Link>,
  pub readonly seeds: Set<PaperId>,
  arrivals: List<Arrival>,  // by paper
}
  claim is_tree(@arrivals, @links, @seeds)
  claim starts_from(@arrivals, @seeds) and is_searched(@arrivals, @links, max_links)

// Searches breadth first among the papers numbered 1 to `paper_count`.
pub fn Paths.new(
  paper_count: Size,
  take links: List<Link>,
  take seeds: Set<PaperId>,
  ranks: Ranks,
) -> Paths {
  claim result.links == old links and identical(result.seeds, old seeds)

  var arrivals = List.filled(paper_count + 1, Arrival.unreached)
  for seed in seeds { arrivals[seed] = :seed }
  for distance in 1..max_links + 1 {
    // Each round starts with all the nearer papers found, and none that's further.
    invariant is_within(arrivals, distance - 1) and is_searched(arrivals, links, distance - 1)

    for at, link in links {
      invariant is_tree(arrivals, links, seeds) and starts_from(arrivals, seeds)
      invariant is_within(arrivals, distance) and is_searched(arrivals, links, distance - 1)
      invariant is_searched(arrivals, links[..at], distance)

      cross(edit arrivals, link, link.citing, link.cited, distance, ranks)
      cross(edit arrivals, link, link.cited, link.citing, distance, ranks)
    }
  }

  Paths { links, seeds, arrivals }
}

// Of equally short paths, this keeps the one whose last link carries the most interest. So a draft
// is explained by a rare shared reference, and not by the textbook that everybody cites.
fn cross(
  edit arrivals: List<Arrival>,
  link: Link,
  from: PaperId,
  to: PaperId,
  distance: Int,
  ranks: Ranks,
) {
  if arrivals[from].distance() != distance - 1 { return }
  is_best = match arrivals[to] {
    :unreached => true
    :seed => false
    :by(rival, rival_distance) => rival_distance == distance
      and ranks.flow_per_link(from) > ranks.flow_per_link(rival.other_end(to))
  }

  if is_best { arrivals[to] = :by(link, distance) }
}

pub fn Paths.reaches(self, id: PaperId) -> Bool { @arrivals[id] is not :unreached }

// The number of links in the path to `id`, or none if the search didn't reach it.
pub spec fn Paths.distance_to(self, id: PaperId) -> Int? { distance_in(@arrivals, id) }

// Any route of up to six links from a seed ends at a paper that was reached, by no more links.
pub proof fn none_is_shorter(paths: Paths, start: PaperId, route: [Link], end: PaperId) {
  require paths.seeds.has(start) and leads(start, route, end) and route.size <= 6
  require every link in route {
    link.citing == link.cited or joins(paths.links, link.citing, link.cited)
  }

  decreases route.size
  claim paths.distance_to(end) is some(distance) and distance <= route.size

  if route.last() is some(last) {
    earlier = route[..route.size - 1]
    if last.cited == end and leads(start, earlier, last.citing) {
      none_is_shorter(paths, start, earlier, last.citing)
    } else {
      none_is_shorter(paths, start, earlier, last.cited)
    }
  }
}

pub fn Paths.to(self, id: PaperId) -> Path {
  require @reaches(id)
  decreases @arrivals[id].distance() else 0
  claim terminates
  claim @seeds.has(result.start) and leads(result.start, result.links, id)
  claim every link in result.links { @links.has(link) }
  claim result.links.size == @distance_to(id) and result.links.size <= 6

  :by(link, _) = @arrivals[id] else return Path { start: id, links: [] }

  // allow(deep-input): each call is a link nearer to a seed, and a path has at most six.
  var path = @to(link.other_end(id))
  path.links.push(link)
  path
}
