// Where each chain of merges ends, and keeping the stored ends up to date.
part of catalog

// The paper that stands for `id` and all of its duplicates.
pub fn Catalog.canonical(self, id: PaperId) -> PaperId { @merges.get(id)?.canonical else id }

pub fn Catalog.duplicates_of(self, id: PaperId) -> List<PaperId> {
  @merges.all_with_key(it => it.canonical, id).keys()
}

type Merges = store.Table<PaperId, Merge, store.InMemory, MergeIndexes>

// Whether following `into` from `id` stops at `end`, within that many steps.
spec fn ends_within(merges: Merges, id: PaperId, end: PaperId, steps: Int) -> Bool {
  decreases max(steps, 0)

  merge = merges.row(id) else return id == end
  steps > 0 and ends_within(merges, merge.into, end, steps - 1)
}

spec data Steps { count: Int }

spec fn chain_ends_at(merges: Merges, id: PaperId, end: PaperId) -> Bool {
  any steps: Steps {
    steps.count >= 0 and ends_within(merges, id, end, steps.count)
  }
}

// Whether the librarian has named the same paper for each duplicate in both.
spec fn has_same_links(was: Merges, now: Merges) -> Bool {
  every id: PaperId { now.row(id)?.into == was.row(id)?.into }
}

// Whether every chain of merges has an end, and `canonical` gives it.
pub spec fn Catalog.follows_merges(self) -> Bool {
  every id: PaperId { chain_ends_at(@merges, id, @canonical(id)) }
}

// A duplicate is the same paper as the one that the librarian named, and any other is itself.
pub proof fn merged_papers_are_one(catalog: Catalog, id: PaperId) {
  require catalog.follows_merges()
  claim catalog.canonical(id)
    == if catalog.merges.row(id) is some(merge) { catalog.canonical(merge.into) } else { id }
  claim catalog.merges.row(catalog.canonical(id)) is none

  chain_has_one_end(catalog.merges, id, catalog.canonical(id), catalog.canonical(id))
}

// Whether each duplicate has the end of its chain, apart from those that have one of `formers`.
spec fn Catalog.is_stale_only_at(self, formers: [PaperId]) -> Bool {
  every id: PaperId {
    if @merges.row(id) is some(merge) and not formers.has(merge.canonical) {
      chain_ends_at(@merges, id, merge.canonical)
    }
  }
}

// Follows the chain again for each paper whose chain used to end at one of `formers`.
fn Catalog.refresh_duplicates_of(edit self, formers: [PaperId]) {
  claim if (old self).is_stale_only_at(formers) { @follows_merges() }
  claim has_same_links(old @merges, @merges)
  claim identical(self, Catalog { ..old self, merges: @merges })

  stale = formers.flat_map(former => @duplicates_of(former))
  var known = Map<PaperId, PaperId>()
  for at, id in stale {
    invariant has_same_links(old @merges, @merges)
    invariant are_ends(known, old @merges)
    invariant every other: PaperId {
      if @merges.row(other) is some(merge) {
        if stale[..at].has(other) {
          chain_ends_at(old @merges, other, merge.canonical)
        } else {
          (old @merges).row(other) == merge
        }
      }
    }

    proof same_links_same_ends(old @merges, @merges)
    last = @end_of_chain(id, edit known)
    _ = @merges.update(id, merge => { merge.canonical = last })
  }

  proof same_links_same_ends(old @merges, @merges)
  prove every id: PaperId {
    if @merges.row(id) is none { chain_ends_at(@merges, id, id) }
  }
}

spec fn are_ends(known: Map<PaperId, PaperId>, merges: Merges) -> Bool {
  every id: PaperId {
    if known.get(id) is some(end) { chain_ends_at(merges, id, end) }
  }
}

// `known` has the ends that have been found, so that a long chain is only followed once.
fn Catalog.end_of_chain(self, id: PaperId, edit known: Map<PaperId, PaperId>) -> PaperId {
  claim if are_ends(old known, @merges) {
    chain_ends_at(@merges, id, result) and are_ends(known, @merges)
  }

  var last = id, passed = List<PaperId>()
  while @merges.get(last) is some(next) {
    invariant last == id or passed.has(id)
    invariant if are_ends(known, @merges) {
      every paper in passed, end: PaperId {
        if chain_ends_at(@merges, last, end) { chain_ends_at(@merges, paper, end) }
      }
    }

    following = known.get(last) else next.into
    prove every end: PaperId {
      if are_ends(known, @merges) and chain_ends_at(@merges, following, end) {
        chain_ends_at(@merges, last, end)
      }
    } by {
      chain_step(@merges, last, end)
      chain_has_one_end(@merges, last, following, following)
    }

    passed.push(last)
    last = following
  }

  for paper in passed { known[paper] = last }

  last
}
