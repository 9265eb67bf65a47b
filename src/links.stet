// The links of the citation graph, which are the entries of the drafts' reference lists.
import ./catalog { Catalog, PaperId }

// `listed_as` is the entry as its author wrote it, which is `cited` or one of its duplicates.
pub data Link { citing: PaperId, cited: PaperId, listed_as: PaperId }

pub fn Link.other_end(self, end: PaperId) -> PaperId {
  if end == @citing { @cited } else { @citing }
}

pub spec fn Link.is_listed_in(self, catalog: Catalog) -> Bool {
  catalog.drafts.row(@citing) is some(draft)
    and draft.references.has(@listed_as)
    and catalog.canonical(@listed_as) == @cited
}

pub spec fn joins(links: [Link], citing: PaperId, cited: PaperId) -> Bool {
  any link in links { link.citing == citing and link.cited == cited }
}

// Whether the links have each paper that's in the draft's reference list, apart from itself.
spec fn covers(links: [Link], catalog: Catalog, citing: PaperId, entries: [PaperId]) -> Bool {
  every entry in entries {
    catalog.canonical(entry) == citing or joins(links, citing, catalog.canonical(entry))
  }
}

// A paper that a draft lists twice, under two duplicates, is one link. A draft that lists itself
// isn't one.
pub fn all(catalog: Catalog) -> List<Link> {
  claim every link in result { link.is_listed_in(catalog) }
  claim every link: Link {
    if link.is_listed_in(catalog) and link.citing != link.cited {
      joins(result, link.citing, link.cited)
    }
  }

  var links = List<Link>()
  drafts = catalog.drafts.all().keys()
  for at, citing in drafts {
    invariant every link in links { link.is_listed_in(catalog) }
    invariant every done in drafts[..at] {
      if catalog.drafts.row(done) is some(row) { covers(links, catalog, done, row.references) }
    }

    draft = catalog.drafts.get(citing) else panic("a key has a row")
    var linked = Set.of([citing])
    spec earlier = links
    for position, listed_as in draft.references {
      invariant every link in links { link.is_listed_in(catalog) }
      invariant every link in earlier { links.has(link) }
      invariant every paper in linked { paper == citing or joins(links, citing, paper) }
      invariant every entry in draft.references[..position] { linked.has(catalog.canonical(entry)) }

      cited = catalog.canonical(listed_as)
      if linked.add(cited) { links.push(Link { citing, cited, listed_as }) }
    }
  }

  links
}
