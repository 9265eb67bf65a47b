// The pairs of papers that a librarian has said are different, and that no merge may join.
part of catalog

// Whether no two papers that are kept apart have become one.
pub spec fn Catalog.keeps_pairs_apart(self) -> Bool {
  every pair: (PaperId, PaperId) {
    if @apart.row(pair) is not none { @canonical(pair.0) != @canonical(pair.1) }
  }
}

// Whether a pair that's kept apart has its first paper merged with `one`, and its second with
// `other`.
pub spec fn Catalog.has_apart_ends(self, one: PaperId, other: PaperId) -> Bool {
  any pair: (PaperId, PaperId) {
    @apart.row(pair) is not none and @canonical(pair.0) == one and @canonical(pair.1) == other
  }
}

pub fn Catalog.keep_apart(edit self, one: PaperId, other: PaperId) {
  claim succeeds
    == (@papers.has(one) and @papers.has(other) and @canonical(one) != @canonical(other))
  claim if succeeds {
    @apart.row((one, other)) is not none or @apart.row((other, one)) is not none
  }

  claim every pair: (PaperId, PaperId) {
    if (old @apart).row(pair) is not none { @apart.row(pair) is not none }
  }

  if not @papers.has(one) or not @papers.has(other) { fail MergeRefusal.unknown_paper }
  if @canonical(one) == @canonical(other) { fail MergeRefusal.same_paper }
  @apart.put(higher_first(one, other), ())
}

// Returns false if there's no record of just these two.
pub fn Catalog.undo_apart(edit self, one: PaperId, other: PaperId) -> Bool {
  claim every kept: (PaperId, PaperId) {
    kept == (one, other) or kept == (other, one) or @apart.row(kept) == (old @apart).row(kept)
  }

  pair = higher_first(one, other)
  if not @apart.has(pair) { return false }
  @apart.remove(pair)
  true
}

fn higher_first(one: PaperId, other: PaperId) -> (PaperId, PaperId) {
  if one > other { (one, other) } else { (other, one) }
}

// The canonical papers of each pair that's kept apart, since whatever is merged with either is
// apart too.
pub fn Catalog.ends_kept_apart(self) -> List<(PaperId, PaperId)> {
  claim every one: PaperId, other: PaperId {
    result.has((one, other)) == @has_apart_ends(one, other)
  }

  @apart.all().keys().map(pair => (@canonical(pair.0), @canonical(pair.1)))
}
