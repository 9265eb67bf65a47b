// Chooses and orders the drafts that a reader's weekly feed recommends.
import ./catalog { Catalog, PaperId }
import ./links
import ./pagerank { Ranks }
import ./paths { Path, Paths }
import ./reader { Reader, canonical_papers, is_among }
import ./tray
import ./week { Week }

pub data Recommendation { id: PaperId, posted_at: Moment, score: Int, path: Path }

// Whether the path leads to `id` from a paper that the reader wrote or saved, by links that are all
// in the reference lists.
pub spec fn explains(catalog: Catalog, reader: Reader, path: Path, id: PaperId) -> Bool {
  (reader.has_written(catalog, path.start) or is_among(catalog, reader.shelf.saved, path.start))
    and paths.leads(path.start, path.links, id)
    and path.links.size <= 6
    and every link in path.links { link.is_listed_in(catalog) }
}

// Whether `id` is none of the reader's own, saved or dismissed papers, and isn't in their tray.
pub spec fn is_news(catalog: Catalog, reader: Reader, id: PaperId) -> Bool {
  paper = catalog.canonical(id)
  not reader.has_written(catalog, paper)
    and not is_among(catalog, reader.shelf.saved, paper)
    and not is_among(catalog, reader.shelf.dismissed, paper)
    and not tray.cites_reader(catalog, reader, id)
}

// Whether the feed has to have `id`: it's a draft of that week that's news to the reader, and the
// path shows that it's near their papers.
pub spec fn is_due(catalog: Catalog, reader: Reader, week: Week, id: PaperId, path: Path) -> Bool {
  catalog.drafts.row(id) is some(draft)
    and week.has(draft.posted_at)
    and is_news(catalog, reader, id)
    and explains(catalog, reader, path, id)
}

// Returns all of the week's drafts that are near the reader's papers, closest first.
pub fn for_week(catalog: Catalog, reader: Reader, week: Week) -> List<Recommendation> {
  claim every it in result { explains(catalog, reader, it.path, it.id) }
  claim every it in result { is_news(catalog, reader, it.id) }
  claim every it in result {
    catalog.drafts.row(it.id)?.posted_at == it.posted_at and week.has(it.posted_at)
  }

  // No nearby draft is left out or listed twice, and no path to it is shorter than the one shown.
  claim every id: PaperId { result.count(it => it.id == id) <= 1 }
  claim every id: PaperId, path: Path {
    if is_due(catalog, reader, week, id, path) {
      any it in result { it.id == id and it.path.links.size <= path.links.size }
    }
  }

  claim every i in 1..result.size {
    (earlier, later) = (result[i - 1], result[i])
    earlier.score > later.score
      or (earlier.score == later.score and earlier.posted_at <= later.posted_at)
  }

  // The same harms in the reader's words, with no thought of merges.
  claim every it in result {
    not reader.shelf.dismissed.has(it.id)
      and not reader.shelf.wrote.has(it.id)
      and not catalog.names_author(it.id, reader.member)
  }

  own = reader.own_papers(catalog)
  seeds = own.union(canonical_papers(catalog, reader.shelf.saved))
  known = seeds.union(canonical_papers(catalog, reader.shelf.dismissed))
  graph = links.all(catalog)
  ranks = Ranks(catalog.papers.size(), graph, seeds)
  nearby = Paths(catalog.papers.size(), graph, seeds, ranks)

  var found = List<Recommendation>()
  prove every id: PaperId, path: Path {
    if explains(catalog, reader, path, id) {
      nearby.distance_to(id) is some(distance) and distance <= path.links.size
    }
  } by {
    paths.none_is_shorter(nearby, path.start, path.links, id)
  }

  drafts = catalog.drafts.all().keys()
  for at, id in drafts {
    invariant every it in found { explains(catalog, reader, it.path, it.id) }
    invariant every it in found { is_news(catalog, reader, it.id) }
    invariant every it in found { it.path.links.size == nearby.distance_to(it.id) }
    invariant every other: PaperId {
      found.count(it => it.id == other) <= if drafts[..at].has(other) { 1 } else { 0 }
    }

    invariant every done in drafts[..at] {
      if catalog.drafts.row(done) is some(draft)
          and week.has(draft.posted_at)
          and is_news(catalog, reader, done)
          and nearby.distance_to(done) is not none {
        any it in found { it.id == done }
      }
    }

    posted_at = catalog.drafts.read(id, draft => draft.posted_at) else panic("a key has a row")
    if not week.has(posted_at) or not nearby.reaches(id) { continue }
    if known.has(catalog.canonical(id)) { continue }
    if tray.first_citation(catalog, id, own) is not none { continue }
    found.push(Recommendation { id, posted_at, score: ranks.score(id), path: nearby.to(id) })
  }

  found.sorted_by(it => (-it.score, it.posted_at, it.id))
}
