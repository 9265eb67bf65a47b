// The institute's catalog, which every member may read: each paper that anyone has mentioned.
import unicode
import server/store

// Papers are numbered from 1 in the order that they arrive, and are never removed. So the walks
// over the citation graph can keep their numbers in plain lists.
pub type PaperId = Int where it >= 1

pub type Title = Text
  where 1 <= it.char_count() <= 1_000 and not unicode.trim(it).is_empty(),
    "must have 1 to 1,000 characters, and not be blank"

pub type Abstract = Text where it.char_count() <= 10_000, "must have at most 10,000 characters"

pub type WebAddress = Text
  where it.size <= 2_000 and (it.starts_with("https://") or it.starts_with("http://")),
    "must be an http or https address of at most 2,000 bytes"

// A paper that came in as a citation has that as its title, as it was first typed.
pub type Origin = cited | posted
pub data Paper { title: Title, origin: Origin, added_by: Text }

// What a member has posted about a paper. Only drafts have reference lists.
pub data Draft {
  abstract: Abstract = "",
  url: WebAddress? = none,
  posted_by: Text,
  coauthors: List<Text> = [],
  posted_at: Moment,
  references: List<PaperId>,
}

pub fn Draft.is_by(self, member: Str) -> Bool {
  @posted_by == member or @coauthors.any(coauthor => coauthor == member)
}

pub data PaperIndexes { citation: store.Index<Text>, added_by: store.Index<Text> }

pub PaperIndexes is store.Indexes<PaperId, Paper> {
  fn add_keys(edit self, _id: PaperId, paper: Paper) {
    // A bare title is too little to tell two papers apart, so a draft is never found by it.
    if paper.origin is :cited { @citation.add_unique(citation_key(paper.title)) }
    @added_by.add(paper.added_by)
  }
}

pub data DraftIndexes { posted_by: store.Index<Text> }

pub DraftIndexes is store.Indexes<PaperId, Draft> {
  fn add_keys(edit self, _id: PaperId, draft: Draft) { @posted_by.add(draft.posted_by) }
}

// Citations that differ only in case or spacing are the same paper. Punctuation counts, since
// "C*-algebras" aren't "C-algebras".
fn citation_key(citation: Str) -> Text { unicode.name_key(citation).words().list().join(" ") }

pub type Catalog {
  pub readonly papers: store.Table<PaperId, Paper, store.InMemory, PaperIndexes> = store.Table(),
  pub readonly drafts: store.Table<PaperId, Draft, store.InMemory, DraftIndexes> = store.Table(),
}

pub Catalog is store.Tables { may edit }

pub fn Catalog.new() -> Catalog { Catalog {} }

// Whether this is `earlier` with some papers added, and nothing else changed.
pub spec fn Catalog.only_adds_papers_to(self, earlier: Catalog) -> Bool {
  identical(self, Catalog { ..earlier, papers: @papers }) and every id: PaperId {
    if earlier.papers.row(id) is some(paper) { @papers.row(id) == paper }
  }
}

// Returns the paper that has this citation, and adds it if there's none.
pub fn Catalog.find_or_add(edit self, citation: Title, member: Str) -> PaperId {
  if @papers.find(it => it.citation, citation_key(citation)) is some((known, _)) { return known }
  @add(Paper { title: citation, origin: :cited, added_by: member })
}

fn Catalog.add(edit self, take paper: Paper) -> PaperId {
  id = @papers.size() + 1
  @papers.insert(id, paper)
  id
}

pub fn Catalog.post(edit self, title: Title, take draft: Draft) -> PaperId {
  id = @add(Paper { title, origin: :posted, added_by: draft.posted_by })
  @drafts.insert(id, draft)
  id
}

pub fn Catalog.revise(edit self, id: PaperId, title: Title, take draft: Draft) {
  if not @papers.update(id, paper => { paper.title = title }) { panic("a draft is a paper") }
  @drafts.put(id, draft)
}

// The paper and its title stay, since other drafts may cite it.
pub fn Catalog.withdraw(edit self, id: PaperId) { @drafts.remove(id) }

pub fn Catalog.title(self, id: PaperId) -> Text {
  @papers.read(id, paper => paper.title) else panic("a paper is never removed")
}
