// The links of the citation graph, which are the entries of the drafts' reference lists.
import ./catalog { Catalog, PaperId }

// `listed_as` is the entry as its author wrote it, which is `cited` or one of its duplicates.
pub data Link { citing: PaperId, cited: PaperId, listed_as: PaperId }

pub spec fn Link.is_listed_in(self, catalog: Catalog) -> Bool {
  catalog.drafts.row(@citing) is some(draft)
    and draft.references.has(@listed_as)
    and catalog.canonical(@listed_as) == @cited
}
