// The members who know a paper, because they wrote it or a live draft that cites it.
//
// The list is worked out from the catalog each time that it's read, so posting pays nothing for it.
// It goes by the named authors alone: every member sees it, and a `wrote` mark is private.
import server/members { Member }
import ./catalog { Catalog, PaperId }
import ./reader { canonical_papers }

const max_listed = 50

// `drafts` counts their live drafts that cite the paper, and `latest` is the highest of those.
pub data Colleague { member: Member, wrote: Bool, drafts: Size, latest: PaperId? }

// `members` are in the order that they joined, which the sort keeps among equals.
pub fn of_paper(catalog: Catalog, members: [Member], id: PaperId) -> List<Colleague> {
  paper = catalog.canonical(id)
  citing = drafts_citing(catalog, paper)
  everyone = members.map(member => colleague(catalog, member, paper, citing))
  knowing = everyone.filter(it => it.wrote or it.drafts > 0)
  copy knowing.sorted_by(it => (not it.wrote, -it.drafts)).first_items(max_listed)
}

// A draft that cites itself isn't among them.
fn drafts_citing(catalog: Catalog, paper: PaperId) -> Set<PaperId> {
  Set.of(catalog.drafts.all().keys().filter(id => {
    draft = catalog.drafts.get(id) else panic("a key has a row")
    id != paper and draft.references.any(entry => catalog.canonical(entry) == paper)
  }))
}

fn colleague(catalog: Catalog, member: Member, paper: PaperId, citing: Set<PaperId>) -> Colleague {
  written = canonical_papers(catalog, catalog.papers_by(member.id))
  drafts = written.keys().filter(id => citing.has(id))
  Colleague { member, wrote: written.has(paper), drafts: drafts.size, latest: drafts.max() }
}
