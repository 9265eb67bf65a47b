// The drafts that cite a reader.
//
// The tray is worked out from the reference lists each time that it's read. So there's no delivery
// to lose or to repeat, and it takes in a draft that comes to cite the reader only later, by a
// merge, a revision or a claim to have written a paper.
import ./catalog { Catalog, PaperId }
import ./links { Link }
import ./pages { Page }
import ./reader { Reader }

pub spec fn cites_reader(catalog: Catalog, reader: Reader, id: PaperId) -> Bool {
  catalog.drafts.row(id) is some(draft)
    and any entry in draft.references { reader.has_written(catalog, catalog.canonical(entry)) }
}

spec fn is_newest_first(links: [Link]) -> Bool {
  every i in 0..links.size, j in 0..i { links[j].citing > links[i].citing }
}

// Returns each draft's first citation of the reader, newest draft first.
pub fn citations(catalog: Catalog, reader: Reader) -> List<Link> {
  claim every id: PaperId {
    result.count(link => link.citing == id) == if cites_reader(catalog, reader, id) { 1 } else { 0 }
  }

  claim every link in result {
    link.is_listed_in(catalog) and reader.has_written(catalog, link.cited)
  }

  claim is_newest_first(result)

  own = reader.own_papers(catalog)
  drafts = catalog.drafts.all().keys()
  var found = List<Link>()
  for at, draft in drafts {
    invariant every id: PaperId {
      found.count(link => link.citing == id)
        == if drafts[..at].has(id) and cites_reader(catalog, reader, id) { 1 } else { 0 }
    }

    invariant every link in found { link.is_listed_in(catalog) and own.has(link.cited) }
    invariant every link in found, later in drafts[at..] { link.citing < later }
    invariant every i in 0..found.size, j in 0..i { found[j].citing < found[i].citing }

    citation = first_citation(catalog, draft, own)
    if citation is some(link) { found.push(link) }
  }

  found.reversed()
}

// The citations whose drafts the reader hasn't yet marked as seen.
pub fn unseen(catalog: Catalog, reader: Reader) -> List<Link> {
  claim every id: PaperId {
    result.count(link => link.citing == id)
      == if cites_reader(catalog, reader, id) and not reader.shelf.seen.has(id) { 1 } else { 0 }
  }

  claim is_newest_first(result)

  citations(catalog, reader).filter(link => not reader.shelf.seen.has(link.citing))
}

// Whether a draft belongs on the page that starts at `from`, if the following one starts at `next`.
pub spec fn is_on_page(id: PaperId, from: PaperId?, next: PaperId?) -> Bool {
  id <= (from else id) and id > (next else 0)
}

// With no `from`, this is the first page.
pub fn page(links: [Link], from: PaperId?) -> Page<Link, PaperId> {
  proved require is_newest_first(links)
  claim every id: PaperId {
    result.items.count(link => link.citing == id)
      == if is_on_page(id, from, result.next) { links.count(link => link.citing == id) } else { 0 }
  }

  claim every link in result.items { links.has(link) }
  claim if result.next is none { result.items.size <= 500 } else { result.items.size == 500 }

  rest = links.filter(link => link.citing <= (from else link.citing))
  pages.first_page(rest, link => link.citing)
}

// Returns the first entry in a draft's reference list that's one of `papers`.
pub fn first_citation(catalog: Catalog, id: PaperId, papers: Set<PaperId>) -> Link? {
  claim (result is not none)
    == (catalog.drafts.row(id) is some(draft)
      and any entry in draft.references { papers.has(catalog.canonical(entry)) })
  claim if result is some(link) {
    link.citing == id and link.is_listed_in(catalog) and papers.has(link.cited)
  }

  draft = try catalog.drafts.get(id)
  entry = try draft.references.first_where(entry => papers.has(catalog.canonical(entry)))
  Link { citing: id, cited: catalog.canonical(entry), listed_as: entry }
}
