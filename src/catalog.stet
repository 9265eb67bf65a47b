// The institute's catalog, which every member may read: each paper that anyone has mentioned.
part catalog/apart, catalog/batches, catalog/chains, catalog/merges, proofs/catalog

import json { Json }
import unicode
import server/store

// Papers are numbered from 1 in the order that they arrive, and are never removed. So the walks
// over the citation graph can keep their numbers in plain lists.
pub type PaperId = Int where it >= 1

pub type Title = Text
  where 1 <= it.char_count() <= 1_000 and not unicode.trim(it).is_empty(),
    "must have 1 to 1,000 characters, and not be blank"

pub type Abstract = Text where it.char_count() <= 10_000, "must have at most 10,000 characters"

pub type WebAddress = Text
  where it.size <= 2_000 and (it.starts_with("https://") or it.starts_with("http://")),
    "must be an http or https address of at most 2,000 bytes"

// A paper that came in as a citation has that as its title, as it was first typed but for the kind
// of spaces.
pub type Origin = cited | posted

// `authors` are the members who were named when it was posted.
pub data Paper { title: Title, origin: Origin, added_by: Text, authors: List<Text> = [] }

// What a member has posted about a paper. Only drafts have reference lists.
pub data Draft {
  abstract: Abstract = "",
  url: WebAddress? = none,
  posted_by: Text,
  posted_at: Moment,
  references: List<PaperId>,
}

// Says that a paper is a duplicate. `into` is the paper that the librarian named, which may be a
// duplicate too, and `canonical` is the paper at the end of that chain. Reference lists are never
// rewritten, so a merge can always be undone.
pub data Merge { into: PaperId, canonical: PaperId }

pub data PaperIndexes {
  citation: store.Index<Text>,

  // Citations that an earlier release stored with other spaces, by the key that plain ones give.
  respaced: store.Index<Text>,

  // A title's spelling, if that's more than its lower case, in pieces that fit an index's keys.
  // Working it out at each read would take half a minute for one member's titles in some scripts.
  spelling: store.Index<(PaperId, Int, Text)>,
  added_by: store.Index<Text>,
  author: store.Index<Text>,
}

pub PaperIndexes is store.Indexes<PaperId, Paper> {
  fn add_keys(edit self, id: PaperId, paper: Paper) {
    claim every member: Text {
      @author.has(member) == ((old @author).has(member) or paper.authors.has(member))
    }

    claim every key: Text {
      @citation.has(key)
        == ((old @citation).has(key)
          or (paper.origin is :cited and key == citation_key(paper.title)))
    }

    claim every key: Text {
      plain = with_plain_spaces(paper.title)
      @respaced.has(key)
        == ((old @respaced).has(key)
          or (paper.origin is :cited and plain != paper.title and key == citation_key(plain)))
    }

    for author in paper.authors { @author.add(author) }

    plain = with_plain_spaces(paper.title)
    spelling = citation_key(plain)
    if spelling != unicode.fold_simple(paper.title) {
      var rest = spelling[..]
      while not rest.is_empty() {
        piece = rest.first_bytes(4_000)
        @spelling.add((id, spelling.size - rest.size, piece))
        rest = rest[piece.size..]
      }
    }

    // A bare title is too little to tell two papers apart, so a draft is never found by it.
    if paper.origin is :cited {
      @citation.add_unique(if plain == paper.title { spelling } else { citation_key(paper.title) })
      if plain != paper.title { @respaced.add(spelling) }
    }

    @added_by.add(paper.added_by)
  }
}

pub data DraftIndexes { posted_by: store.Index<Text> }

pub DraftIndexes is store.Indexes<PaperId, Draft> {
  fn add_keys(edit self, _id: PaperId, draft: Draft) { @posted_by.add(draft.posted_by) }
}

pub data MergeIndexes { canonical: store.Index<PaperId> }

pub MergeIndexes is store.Indexes<PaperId, Merge> {
  fn add_keys(edit self, _id: PaperId, merge: Merge) { @canonical.add(merge.canonical) }
}

// Citations that differ only in case or spacing are the same paper. Punctuation counts, since
// "C*-algebras" aren't "C-algebras".
fn citation_key(citation: Str) -> Text { unicode.name_key(citation).words().list().join(" ") }

// What all the ways of writing one citation have in common. A search and the suggestions read this
// and not the text, so that they can't tell apart what the catalog doesn't.
pub fn spelling_of(text: Str) -> Text { citation_key(with_plain_spaces(text)) }

pub type Catalog {
  pub readonly papers: store.Table<PaperId, Paper, store.InMemory, PaperIndexes> = store.Table(),
  pub readonly drafts: store.Table<PaperId, Draft, store.InMemory, DraftIndexes> = store.Table(),
  pub readonly merges: store.Table<PaperId, Merge, store.InMemory, MergeIndexes> = store.Table(),

  // The pairs that a librarian has said are different papers, each with its higher id first.
  pub readonly apart: store.Table<(PaperId, PaperId), ()> = store.Table(),

  // Each paper that a member has taken their name off, until they consent to being named again.
  pub readonly denials: store.Table<(PaperId, Text), ()> = store.Table(),
}

pub Catalog is store.Tables { may edit }

pub fn Catalog.new() -> Catalog { Catalog {} }

// What State.rules proves of the stored catalog, and the feed and the tray rely on.
pub spec fn Catalog.is_valid(self) -> Bool {
  @follows_merges() and @keeps_pairs_apart() and @has_valid_rows()
}

pub spec fn Catalog.has_valid_rows(self) -> Bool {
  every id: PaperId {
    (@papers.row(id) is not none) == (id <= @papers.size())
      and (if @drafts.row(id) is not none {
        @papers.row(id)?.origin == :posted and @merges.row(id) is none
      })
      and (if @merges.row(id) is some(merge) {
        @papers.row(id) is not none and @papers.row(merge.into) is not none
      })
  }
}

pub proof fn new_catalog_is_valid() { claim Catalog {}.is_valid() }

// Whether this is `earlier` with some papers added by `member`, and nothing else changed.
pub spec fn Catalog.only_adds_papers_to(self, earlier: Catalog, member: Str) -> Bool {
  identical(self, Catalog { ..earlier, papers: @papers }) and every id: PaperId {
    if earlier.papers.row(id) is some(paper) {
      @papers.row(id) == paper
    } else if @papers.row(id) is some(added) {
      added.added_by == member
    }
  }
}

// Whether `id` came in as this citation, give or take its case and spacing.
pub spec fn Catalog.has_citation(self, id: PaperId, citation: Str) -> Bool {
  @papers.row(id) is some(paper)
    and paper.origin is :cited
    and citation_key(paper.title) == citation_key(citation)
}

// The same, whichever kinds of space either has.
spec fn Catalog.has_respaced_citation(self, id: PaperId, citation: Title) -> Bool {
  @papers.row(id) is some(paper)
    and paper.origin is :cited
    and citation_key(with_plain_spaces(paper.title)) == citation_key(with_plain_spaces(citation))
}

pub spec fn Catalog.is_cited_as(self, id: PaperId, citation: Title) -> Bool {
  @has_citation(id, citation)
    or @has_citation(id, with_plain_spaces(citation))
    or @has_respaced_citation(id, citation)
}

// Returns the paper that has this citation, and adds it if there's none.
pub fn Catalog.find_or_add(edit self, citation: Title, member: Str) -> PaperId {
  claim @is_cited_as(result, citation) and @only_adds_papers_to(old self, member)
  claim every id: PaperId {
    if (old self).has_citation(id, citation) { result == id }
  }

  // No kind of space makes a second paper, whatever is stored.
  claim every id: PaperId {
    if (old self).has_respaced_citation(id, citation) { identical(self, old self) }
  }

  claim if (old self).is_valid() { @is_valid() }

  var key = citation_key(citation)
  if @papers.find(it => it.citation, key) is some((known, _)) { return known }
  title = with_plain_spaces(citation)
  if title != citation {
    key = citation_key(title)
    if @papers.find(it => it.citation, key) is some((known, _)) { return known }
  }

  if @papers.all_with_key(it => it.respaced, key).keys().first() is some(known) { return known }
  @add(Paper { title, origin: :cited, added_by: member })
}

// Text that's pasted from a PDF has no-break and thin spaces. They're replaced here and not in
// `citation_key`, since stored papers may differ only in those, and would then break its index.
fn with_plain_spaces(text: Str) -> Text {
  var plain = ""
  for char in text.chars {
    plain.push_char(if char.is_space() { ' ' } else { char })
  }

  plain
}

fn Catalog.add(edit self, take paper: Paper) -> PaperId {
  id = @papers.size() + 1
  @papers.insert(id, paper)
  id
}

pub fn Catalog.post(edit self, title: Title, authors: [Text], take draft: Draft) -> PaperId {
  id = @add(Paper { title, origin: :posted, added_by: draft.posted_by, authors })
  @drafts.insert(id, draft)
  id
}

pub fn Catalog.revise(edit self, id: PaperId, title: Title, authors: [Text], take draft: Draft) {
  if not @papers.update(id, paper => {
    paper.title = title
    paper.authors = authors
  }) {
    panic("a draft is a paper")
  }

  @drafts.put(id, draft)
}

// The paper stays, with its title and authors, since other drafts may cite it.
pub fn Catalog.withdraw(edit self, id: PaperId) { @drafts.remove(id) }

pub fn Catalog.withdraw_all_by(edit self, poster: Str) {
  claim identical(self, Catalog { ..old self, drafts: @drafts })
  claim every id: PaperId {
    was = (old @drafts).row(id)
    @drafts.row(id) == if was?.posted_by == poster { none } else { was }
  }

  posted = @drafts.all_with_key(it => it.posted_by, poster).keys()
  for at, id in posted {
    invariant every other: PaperId {
      @drafts.row(other) == if posted[..at].has(other) { none } else { (old @drafts).row(other) }
    }

    @withdraw(id)
  }
}

pub fn Catalog.paper(self, id: PaperId) -> Paper {
  @papers.get(id) else panic("a paper is never removed")
}

// Gives `spelling_of(paper.title)` for the paper that has this id, but faster.
pub fn Catalog.spelling(self, id: PaperId, paper: Paper) -> Text {
  pieces = @papers.all_by(it => it.spelling).under(id).map(row => row.walk_key().2)
  if pieces.is_empty() { unicode.fold_simple(paper.title) } else { pieces.join("") }
}

pub spec fn Catalog.names_author(self, id: PaperId, member: Str) -> Bool {
  @papers.row(id) is some(paper) and paper.authors.has(member)
}

pub fn Catalog.papers_by(self, member: Str) -> Set<PaperId> {
  claim every id: PaperId { result.has(id) == @names_author(id, member) }

  Set.of(@papers.all_with_key(it => it.author, member).keys())
}

pub fn Paper.without_author(self, member: Str) -> Paper {
  claim result == Paper { ..self, authors: result.authors }
  claim every name: Text {
    result.authors.has(name) == (@authors.has(name) and name != member)
  }

  Paper { ..self, authors: @authors.filter(author => author != member) }
}

// Takes the member's name off the paper and all of its duplicates, and records each that had it.
pub fn Catalog.remove_author(edit self, id: PaperId, member: Str) {
  canonical = @canonical(id)
  for each in @duplicates_of(canonical) + [canonical] {
    invariant every other: PaperId {
      if (old @papers).row(other) is some(was) {
        @papers.row(other) == was
          or (@papers.row(other) == was.without_author(member) and @has_denied(other, member))
      } else {
        @papers.row(other) is none
      }
    }

    invariant every key: (PaperId, Text) {
      key.1 == member or @denials.row(key) == (old @denials).row(key)
    }

    paper = @paper(each)
    if paper.authors.has(member) {
      @papers.put(each, paper.without_author(member))
      @denials.put((each, member), ())
    }
  }
}

pub fn Catalog.has_denied(self, id: PaperId, member: Str) -> Bool { @denials.has((id, member)) }

pub fn Catalog.consent(edit self, id: PaperId, member: Str) { @denials.remove((id, member)) }
