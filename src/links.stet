// The links of the citation graph, which are the entries of the drafts' reference lists.
import ./catalog { Catalog, PaperId }

// `listed_as` is the entry as its author wrote it, which is `cited` or one of its duplicates.
pub data Link { citing: PaperId, cited: PaperId, listed_as: PaperId }

pub fn Link.other_end(self, end: PaperId) -> PaperId {
  if end == @citing { @cited } else { @citing }
}

pub spec fn Link.is_listed_in(self, catalog: Catalog) -> Bool {
  catalog.drafts.row(@citing) is some(draft)
    and draft.references.has(@listed_as)
    and catalog.canonical(@listed_as) == @cited
}

// A paper that a draft lists twice, under two duplicates, is one link. A draft that lists itself
// isn't one.
pub fn all(catalog: Catalog) -> List<Link> {
  claim every link in result { link.is_listed_in(catalog) }

  var links = List<Link>()
  for citing in catalog.drafts.all().keys() {
    invariant every link in links { link.is_listed_in(catalog) }

    draft = catalog.drafts.get(citing) else panic("a key has a row")
    var linked = Set.of([citing])
    for listed_as in draft.references {
      cited = catalog.canonical(listed_as)
      if linked.add(cited) { links.push(Link { citing, cited, listed_as }) }
    }
  }

  links
}
