// Why the search misses no paper, and finds a shortest path to each.
part of paths

// Whether `to` is at most a link further than `from`, if `from` is nearer than `limit`.
spec fn is_crossed(arrivals: [Arrival], from: PaperId, to: PaperId, limit: Int) -> Bool {
  if distance_in(arrivals, from) is some(near) and near < limit {
    distance_in(arrivals, to) is some(far) and far <= near + 1
  }
}

spec fn distance_in(arrivals: [Arrival], id: PaperId) -> Int? {
  if id < arrivals.size { arrivals[id].distance() } else { none }
}

// Whether the search has followed every link of each paper that's nearer than `limit`.
spec fn is_searched(arrivals: [Arrival], links: [Link], limit: Int) -> Bool {
  every link in links {
    is_crossed(arrivals, link.citing, link.cited, limit)
      and is_crossed(arrivals, link.cited, link.citing, limit)
  }
}

spec fn starts_from(arrivals: [Arrival], seeds: Set<PaperId>) -> Bool {
  every seed in seeds { distance_in(arrivals, seed) == 0 }
}

spec fn is_within(arrivals: [Arrival], limit: Int) -> Bool {
  every id: PaperId {
    if distance_in(arrivals, id) is some(distance) { distance <= limit }
  }
}
