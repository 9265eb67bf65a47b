// Merging several pairs, whole or not at all. A single merge is a batch of one.
part of catalog

pub data Pair is Json { duplicate: PaperId, into: PaperId }
pub data BatchRefusal { index: Size, reason: MergeRefusal }

// Whether each pair is linked as it was named, and no other link has changed.
spec fn makes_links(pairs: [Pair], was: Merges, now: Merges) -> Bool {
  (every pair in pairs { now.row(pair.duplicate)?.into == pair.into }) and every id: PaperId {
    now.row(id)?.into == was.row(id)?.into
      or (was.row(id) is none and any pair in pairs { pair.duplicate == id })
  }
}

// Merges each pair in order, or none if one is refused.
pub fn Catalog.merge_all(edit self, pairs: [Pair]) {
  claim if (old self).is_valid() { @is_valid() }
  claim identical(self, Catalog { ..old self, merges: @merges })
  claim if succeeds { makes_links(pairs, old @merges, @merges) } else { identical(self, old self) }

  earlier = copy @merges
  var pending = PendingMerges(self)
  for index, pair in pairs {
    invariant makes_links(pairs[..index], old @merges, @merges)
    invariant if (old self).is_valid() { pending.describes(self) }

    @link(edit pending, pair.duplicate, pair.into) catch reason {
      @merges = earlier
      fail BatchRefusal { index, reason }
    }
  }

  @finish(pending)
}

// The merges whose links are stored, but that `canonical` doesn't follow yet. It's brought up to
// date once, or a chain of 1,000 merges would rewrite each of a paper's duplicates 1,000 times.
type PendingMerges {
  // Where the chain now ends for each paper that the batch has merged.
  ends: Map<PaperId, PaperId> = Map(),

  // Where the chains now end for each pair that's kept apart.
  apart: List<(PaperId, PaperId)>,
}

// Whether the catalog is valid, if these ends are read in place of the stored ones.
spec fn PendingMerges.describes(self, catalog: Catalog) -> Bool {
  catalog.has_valid_rows()
    and (every id: PaperId { chain_ends_at(catalog.merges, id, @end_of(catalog, id)) })
    and (every id: PaperId {
      if @ends.has(id) { catalog.merges.row(id) is not none }
    })
    and every pair: (PaperId, PaperId) {
      if catalog.apart.row(pair) is not none {
        (one, other) = (@end_of(catalog, pair.0), @end_of(catalog, pair.1))
        one != other and @apart.has((one, other))
      }
    }
}

fn PendingMerges.new(catalog: Catalog) -> PendingMerges {
  claim if catalog.is_valid() { result.describes(catalog) }

  PendingMerges { apart: catalog.ends_kept_apart() }
}

fn PendingMerges.end_of(self, catalog: Catalog, id: PaperId) -> PaperId {
  stored = catalog.canonical(id)
  @ends.get(stored) else stored
}

// Where a chain that ended at `end` does once `duplicate` is merged.
spec fn moved(end: PaperId, duplicate: PaperId, canonical: PaperId) -> PaperId {
  if end == duplicate { canonical } else { end }
}

fn PendingMerges.add(edit self, duplicate: PaperId, canonical: PaperId) {
  claim every id: PaperId {
    @ends.get(id)
      == if id == duplicate {
        some(canonical)
      } else if (old @ends).get(id) is some(end) {
        some(moved(end, duplicate, canonical))
      } else {
        none
      }
  }

  claim every pair in old @apart {
    @apart.has((moved(pair.0, duplicate, canonical), moved(pair.1, duplicate, canonical)))
  }

  for _, edit end in @ends {
    if end == duplicate { end = canonical }
  }

  @ends[duplicate] = canonical
  for edit pair in @apart {
    if pair.0 == duplicate { pair.0 = canonical }
    if pair.1 == duplicate { pair.1 = canonical }
  }
}

fn Catalog.link(edit self, edit pending: PendingMerges, duplicate: PaperId, into: PaperId) {
  claim if (old pending).describes(old self) { pending.describes(self) }
  claim identical(self, Catalog { ..old self, merges: @merges })
  claim if fails { identical(self, old self) }

  if not @papers.has(duplicate) or not @papers.has(into) { fail MergeRefusal.unknown_paper }
  if @drafts.has(duplicate) { fail MergeRefusal.is_draft }
  if @merges.get(duplicate) is some(earlier) {
    if earlier.into == into { return }
    fail MergeRefusal.already_merged
  }

  canonical = pending.end_of(self, into)
  if canonical == duplicate { fail MergeRefusal.same_paper }
  if pending.apart.has((duplicate, canonical)) or pending.apart.has((canonical, duplicate)) {
    fail MergeRefusal.kept_apart
  }

  @merges.insert(duplicate, Merge { into, canonical })
  pending.add(duplicate, canonical)
  prove if (old pending).describes(old self) { pending.describes(self) } by {
    chain_has_one_end(old @merges, into, canonical, canonical)
    link_moves_ends(old @merges, @merges, duplicate, into, canonical)
    prove every id: PaperId {
      pending.end_of(self, id) == moved((old pending).end_of(old self, id), duplicate, canonical)
    }
  }
}

fn Catalog.finish(edit self, pending: PendingMerges) {
  claim if pending.describes(old self) { @is_valid() }
  claim has_same_links(old @merges, @merges)
  claim identical(self, Catalog { ..old self, merges: @merges })

  @refresh_duplicates_of(pending.ends.keys())
  prove if pending.describes(old self) { @keeps_pairs_apart() } by {
    prove every id: PaperId { @canonical(id) == pending.end_of(old self, id) } by {
      chain_has_one_end(@merges, id, @canonical(id), pending.end_of(old self, id))
    }
  }
}
