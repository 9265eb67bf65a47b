// Merging one duplicate, and undoing that.
part of catalog

pub type MergeRefusal = unknown_paper | is_draft | already_merged | same_paper | kept_apart

// Any reference that isn't merged yet can be merged into any other paper, unless they're kept
// apart.
pub spec fn Catalog.allows_merge(self, duplicate: PaperId, into: PaperId) -> Bool {
  @papers.row(duplicate) is not none
    and @papers.row(into) is not none
    and @drafts.row(duplicate) is none
    and @merges.row(duplicate) is none
    and @canonical(into) != duplicate
    and not @has_apart_ends(duplicate, @canonical(into))
    and not @has_apart_ends(@canonical(into), duplicate)
}

pub fn Catalog.merge(edit self, duplicate: PaperId, into: PaperId) {
  claim if (old self).is_valid() { @is_valid() }
  claim identical(self, Catalog { ..old self, merges: @merges })
  claim every id: PaperId {
    @merges.row(id)?.into
      == if succeeds and id == duplicate { some(into) } else { (old @merges).row(id)?.into }
  }

  claim if (old @merges).row(duplicate) is none {
    succeeds == (old self).allows_merge(duplicate, into)
  }

  var pending = PendingMerges(self)
  @link(edit pending, duplicate, into)
  @finish(pending)
}

// What was merged into `duplicate` goes with it. Returns false if it wasn't merged.
pub fn Catalog.unmerge(edit self, duplicate: PaperId) -> Bool {
  claim if (old self).is_valid() { @is_valid() }
  claim identical(self, Catalog { ..old self, merges: @merges })
  claim result == ((old @merges).row(duplicate) is not none)
  claim every id: PaperId {
    @merges.row(id)?.into == if id == duplicate { none } else { (old @merges).row(id)?.into }
  }

  merge = @merges.get(duplicate) else return false
  @merges.remove(duplicate)
  prove if (old self).follows_merges() { @is_stale_only_at([merge.canonical]) } by {
    other_chains_stay(old @merges, @merges, duplicate, merge.canonical)
  }

  @refresh_duplicates_of([merge.canonical])
  prove if (old self).is_valid() { @keeps_pairs_apart() } by {
    prove every id: PaperId {
      (old self).canonical(@canonical(id)) == (old self).canonical(id)
    } by {
      more_links_go_on(
        @merges,
        old @merges,
        id,
        @canonical(id),
        (old self).canonical(@canonical(id)),
      )
      chain_has_one_end(
        old @merges,
        id,
        (old self).canonical(id),
        (old self).canonical(@canonical(id)),
      )
    }
  }

  true
}
