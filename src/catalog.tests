fn with_papers(count: Int) -> Catalog {
  var catalog = Catalog()
  for number in 1..=count { _ = catalog.find_or_add("Paper {number}", "ann") }
  catalog
}

// No function of the catalog would put these together, so state.tests breaks a rule with it.
pub fn with_merges_of(take catalog: Catalog, other: Catalog) -> Catalog {
  Catalog { ..catalog, merges: copy other.merges }
}
