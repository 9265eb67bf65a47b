// The institute's catalog, which every member may read: each paper that anyone has mentioned.
part catalog/authors, catalog/citations, catalog/old_citations
part catalog/apart, catalog/batches, catalog/chains, catalog/merges, proofs/catalog

import json { Json }
import unicode
import server/store

// Papers are numbered from 1 in the order that they arrive, and are never removed. So the walks
// over the citation graph can keep their numbers in plain lists.
pub type PaperId = Int where it >= 1

pub type Title = Text
  where 1 <= it.char_count() <= 1_000 and not unicode.trim(it).is_empty(),
    "must have 1 to 1,000 characters, and not be blank"

pub type Abstract = Text where it.char_count() <= 10_000, "must have at most 10,000 characters"

pub type WebAddress = Text
  where it.size <= 2_000 and (it.starts_with("https://") or it.starts_with("http://")),
    "must be an http or https address of at most 2,000 bytes"

// A paper that came in as a citation has that as its title, as it was first typed but for the kind
// of spaces.
pub type Origin = cited | posted

// `authors` are the members who are named on it now. Each revision replaces them, and a member can
// take their own name off. Those who have left stay in the list, but no reply shows them.
pub data Paper { title: Title, origin: Origin, added_by: Text, authors: List<Text> = [] }

// What a member has posted about a paper. Only drafts have reference lists.
pub data Draft {
  abstract: Abstract = "",
  url: WebAddress? = none,
  posted_by: Text,
  posted_at: Moment,
  references: List<PaperId>,
}

// Says that a paper is a duplicate. `into` is the paper that the librarian named, which may be a
// duplicate too, and `canonical` is the paper at the end of that chain. Reference lists are never
// rewritten, so a merge can always be undone.
pub data Merge { into: PaperId, canonical: PaperId }

pub data PaperIndexes {
  citation: store.Index<Text>,                  // finds a cited paper by its spelling
  old_citation: store.Index<Text>,              // the same, for old data alone
  spelling: store.Index<(PaperId, Int, Text)>,  // gives a paper's spelling back
  added_by: store.Index<Text>,
  author: store.Index<Text>,
}

pub PaperIndexes is store.Indexes<PaperId, Paper> {
  fn add_keys(edit self, id: PaperId, paper: Paper) {
    claim every member: Text {
      @author.has(member) == ((old @author).has(member) or paper.authors.has(member))
    }

    claim every key: Text {
      @citation.has(key)
        == ((old @citation).has(key)
          or (paper.origin is :cited and key == citation_key(paper.title)))
    }

    claim every key: Text {
      @old_citation.has(key)
        == ((old @old_citation).has(key)
          or (paper.origin is :cited
            and not has_plain_spaces(paper.title)
            and key == citation_key(with_plain_spaces(paper.title))))
    }

    for author in paper.authors { @author.add(author) }

    spelling = spelling_of(paper.title)
    @keep_spelling(id, paper.title, spelling)

    // A bare title is too little to tell two papers apart, so a draft is never found by it.
    if paper.origin is :cited {
      if has_plain_spaces(paper.title) {
        @citation.add_unique(spelling)
      } else {
        @add_old_citation(paper.title, spelling)
      }
    }

    @added_by.add(paper.added_by)
  }
}

pub data DraftIndexes { posted_by: store.Index<Text> }

pub DraftIndexes is store.Indexes<PaperId, Draft> {
  fn add_keys(edit self, _id: PaperId, draft: Draft) { @posted_by.add(draft.posted_by) }
}

pub data MergeIndexes { canonical: store.Index<PaperId> }

pub MergeIndexes is store.Indexes<PaperId, Merge> {
  fn add_keys(edit self, _id: PaperId, merge: Merge) { @canonical.add(merge.canonical) }
}

pub type Catalog {
  pub readonly papers: store.Table<PaperId, Paper, store.InMemory, PaperIndexes> = store.Table(),
  pub readonly drafts: store.Table<PaperId, Draft, store.InMemory, DraftIndexes> = store.Table(),
  pub readonly merges: store.Table<PaperId, Merge, store.InMemory, MergeIndexes> = store.Table(),

  // The pairs that a librarian has said are different papers, each with its higher id first.
  pub readonly apart: store.Table<(PaperId, PaperId), ()> = store.Table(),

  // Each paper that a member has taken their name off, until they consent to being named again.
  pub readonly denials: store.Table<(PaperId, Text), ()> = store.Table(),
}

pub Catalog is store.Tables { may edit }

pub fn Catalog.new() -> Catalog { Catalog {} }

// What State.rules proves of the stored catalog, and the feed and the tray rely on.
pub spec fn Catalog.is_valid(self) -> Bool {
  @follows_merges() and @keeps_pairs_apart() and @has_valid_rows()
}

pub spec fn Catalog.has_valid_rows(self) -> Bool {
  every id: PaperId {
    (@papers.row(id) is not none) == (id <= @papers.size())
      and (if @drafts.row(id) is not none {
        @papers.row(id)?.origin == :posted and @merges.row(id) is none
      })
      and (if @merges.row(id) is some(merge) {
        @papers.row(id) is not none and @papers.row(merge.into) is not none
      })
  }
}

pub proof fn new_catalog_is_valid() { claim Catalog {}.is_valid() }

fn Catalog.add(edit self, take paper: Paper) -> PaperId {
  id = @papers.size() + 1
  @papers.insert(id, paper)
  id
}

pub fn Catalog.post(edit self, title: Title, authors: [Text], take draft: Draft) -> PaperId {
  id = @add(Paper { title, origin: :posted, added_by: draft.posted_by, authors })
  @drafts.insert(id, draft)
  id
}

pub fn Catalog.revise(edit self, id: PaperId, title: Title, authors: [Text], take draft: Draft) {
  if not @papers.update(id, paper => {
    paper.title = title
    paper.authors = authors
  }) {
    panic("a draft is a paper")
  }

  @drafts.put(id, draft)
}

// The paper stays, with its title and authors, since other drafts may cite it.
pub fn Catalog.withdraw(edit self, id: PaperId) { @drafts.remove(id) }

pub fn Catalog.withdraw_all_by(edit self, poster: Str) {
  claim identical(self, Catalog { ..old self, drafts: @drafts })
  claim every id: PaperId {
    was = (old @drafts).row(id)
    @drafts.row(id) == if was?.posted_by == poster { none } else { was }
  }

  posted = @drafts.all_with_key(it => it.posted_by, poster).keys()
  for at, id in posted {
    invariant every other: PaperId {
      @drafts.row(other) == if posted[..at].has(other) { none } else { (old @drafts).row(other) }
    }

    @withdraw(id)
  }
}

pub fn Catalog.paper(self, id: PaperId) -> Paper {
  @papers.get(id) else panic("a paper is never removed")
}
