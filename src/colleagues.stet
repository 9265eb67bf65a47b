// The members who know a paper, because they wrote it or a live draft that cites it.
//
// The list is worked out from the catalog each time that it's read, so posting pays nothing for it.
// It goes by the named authors alone: every member sees it, and a `wrote` mark is private.
import server/members { Member }
import ./catalog { Catalog, PaperId, merged_papers_are_one }
import ./reader { canonical_papers }

const max_listed = 50

// `drafts` counts their live drafts that cite the paper, and `latest` is the highest of those.
pub data Colleague { member: Member, wrote: Bool, drafts: Size, latest: PaperId? }

// Whether the member is named as an author of `paper`, or of one that's merged into it.
spec fn is_author(catalog: Catalog, member: Member, paper: PaperId) -> Bool {
  any named: PaperId {
    catalog.names_author(named, member.id) and catalog.canonical(named) == paper
  }
}

// Whether `id` is a live draft that cites `paper`, and isn't that paper.
spec fn cites(catalog: Catalog, id: PaperId, paper: PaperId) -> Bool {
  id != paper
    and catalog.drafts.row(id) is some(draft)
    and any entry in draft.references { catalog.canonical(entry) == paper }
}

spec fn wrote_citing(catalog: Catalog, member: Member, id: PaperId, paper: PaperId) -> Bool {
  is_author(catalog, member, id) and cites(catalog, id, paper)
}

spec fn knows(catalog: Catalog, member: Member, paper: PaperId) -> Bool {
  is_author(catalog, member, paper) or any id: PaperId { wrote_citing(catalog, member, id, paper) }
}

spec fn Colleague.is_true_of(self, catalog: Catalog, paper: PaperId) -> Bool {
  @wrote == is_author(catalog, @member, paper)
    and (@drafts > 0) == (@latest is not none)
    and (if @latest is some(latest) { wrote_citing(catalog, @member, latest, paper) })
    and every id: PaperId {
      if wrote_citing(catalog, @member, id, paper) { id <= (@latest else 0) }
    }
}

// `members` are in the order that they joined, which the sort keeps among equals.
pub fn of_paper(catalog: Catalog, members: [Member], id: PaperId) -> List<Colleague> {
  spec paper = catalog.canonical(id)
  claim every it in result { members.has(it.member) and knows(catalog, it.member, paper) }
  claim every it in result { it.is_true_of(catalog, paper) }

  // Nobody is listed twice, and nobody is left out of a list that has room.
  claim every member: Text {
    result.count(it => it.member.id == member) <= members.count(it => it.id == member)
  }

  claim result.size <= 50
  claim every member in members {
    if result.size < 50 and knows(catalog, member, paper) {
      any it in result { it.member == member }
    }
  }

  claim every i in 1..result.size {
    (earlier, later) = (result[i - 1], result[i])
    if earlier.wrote == later.wrote { earlier.drafts >= later.drafts } else { earlier.wrote }
  }

  of_canonical(catalog, members, catalog.canonical(id))
}

pub proof fn duplicates_have_the_same_list(catalog: Catalog, members: [Member], id: PaperId) {
  require catalog.follows_merges()
  claim if catalog.merges.row(id) is some(merge) {
    of_paper(catalog, members, id) == of_paper(catalog, members, merge.into)
  }

  merged_papers_are_one(catalog, id)
}

fn of_canonical(catalog: Catalog, members: [Member], paper: PaperId) -> List<Colleague> {
  citing = drafts_citing(catalog, paper)
  everyone = members.map(member => colleague(catalog, member, paper, citing))
  knowing = everyone.filter(it => it.wrote or it.drafts > 0)
  copy knowing.sorted_by(it => (not it.wrote, -it.drafts)).first_items(max_listed)
}

fn drafts_citing(catalog: Catalog, paper: PaperId) -> Set<PaperId> {
  claim every id: PaperId { result.has(id) == cites(catalog, id, paper) }

  Set.of(catalog.drafts.all().keys().filter(id => {
    draft = catalog.drafts.get(id) else panic("a key has a row")
    id != paper and draft.references.any(entry => catalog.canonical(entry) == paper)
  }))
}

fn colleague(catalog: Catalog, member: Member, paper: PaperId, citing: Set<PaperId>) -> Colleague {
  proved require every id: PaperId { citing.has(id) == cites(catalog, id, paper) }
  claim result.member == member and result.is_true_of(catalog, paper)

  written = canonical_papers(catalog, catalog.papers_by(member.id))
  drafts = written.keys().filter(id => citing.has(id))
  Colleague { member, wrote: written.has(paper), drafts: drafts.size, latest: drafts.max() }
}
