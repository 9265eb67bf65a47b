// The institute's catalog, which every member may read: each paper that anyone has mentioned.
import unicode
import server/store

// Papers are numbered from 1 in the order that they arrive, and are never removed. So the walks
// over the citation graph can keep their numbers in plain lists.
pub type PaperId = Int where it >= 1

pub type Title = Text
  where 1 <= it.char_count() <= 1_000 and not unicode.trim(it).is_empty(),
    "must have 1 to 1,000 characters, and not be blank"

// The title is the whole citation, as it was first typed.
pub data Paper { title: Title, added_by: Text }

pub data PaperIndexes { citation: store.Index<Text>, added_by: store.Index<Text> }

pub PaperIndexes is store.Indexes<PaperId, Paper> {
  fn add_keys(edit self, _id: PaperId, paper: Paper) {
    @citation.add_unique(citation_key(paper.title))
    @added_by.add(paper.added_by)
  }
}

// Citations that differ only in case or spacing are the same paper. Punctuation counts, since
// "C*-algebras" aren't "C-algebras".
fn citation_key(citation: Str) -> Text { unicode.name_key(citation).words().list().join(" ") }

pub type Catalog {
  pub readonly papers: store.Table<PaperId, Paper, store.InMemory, PaperIndexes> = store.Table(),
}

pub Catalog is store.Tables { may edit }

pub fn Catalog.new() -> Catalog { Catalog {} }

// Returns the paper that has this citation, and adds it if there's none.
pub fn Catalog.find_or_add(edit self, citation: Title, member: Str) -> PaperId {
  if @papers.find(it => it.citation, citation_key(citation)) is some((known, _)) { return known }
  id = @papers.size() + 1
  @papers.insert(id, Paper { title: citation, added_by: member })
  id
}
