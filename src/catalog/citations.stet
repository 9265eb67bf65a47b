// Two citations are one paper if they have the same spelling. This defines that, and finds papers
// by it. The functions that only old data needs are in old_citations.stet.
part of catalog

// What all the ways of writing one citation have in common. A search and the suggestions read this
// and not the text, so that they can't tell apart what the catalog doesn't.
pub fn spelling_of(text: Str) -> Text { citation_key(with_plain_spaces(text)) }

// Drops differences of case, of Unicode form and in runs of ASCII spaces. Punctuation counts, since
// "C*-algebras" aren't "C-algebras".
fn citation_key(citation: Str) -> Text { unicode.name_key(citation).words().list().join(" ") }

// Text that's pasted from a PDF has no-break and thin spaces.
fn with_plain_spaces(text: Str) -> Text {
  if has_plain_spaces(text) { text } else { replace_spaces(text) }
}

fn replace_spaces(text: Str) -> Text {
  var plain = ""
  for char in text.chars {
    plain.push_char(if char.is_space() { ' ' } else { char })
  }

  plain
}

const printable_ascii = ascii_set_where(byte => byte is ' '..='~')

// Every title goes through this at each start, so it skips whole runs of ASCII.
fn has_plain_spaces(text: Str) -> Bool {
  var at = text.skip(0, printable_ascii)
  while text.bytes.decode_char(at) is some((char, size)) {
    if char.is_space() { return false }
    at = text.skip(at + size, printable_ascii)
  }

  true
}

// Returns the paper that has this citation, and adds it if there's none.
pub fn Catalog.find_or_add(edit self, citation: Title, member: Str) -> PaperId {
  claim @is_cited_as(result, citation) and @only_adds_papers_to(old self, member)
  claim every id: PaperId {
    if (old self).has_citation(id, citation) { result == id }
  }

  // No kind of space makes a second paper, whatever is stored.
  claim every id: PaperId {
    if (old self).has_respaced_citation(id, citation) { identical(self, old self) }
  }

  claim if (old self).is_valid() { @is_valid() }

  // With plain spaces, this key is the spelling. With others, it finds an old paper that has them.
  var key = citation_key(citation)
  if @paper_with_key(key) is some(known) { return known }
  title = title_for(citation)
  if title != citation {
    key = citation_key(title)
    if @paper_with_key(key) is some(known) { return known }
  }

  @old_paper_spelled(key) else @add(Paper { title, origin: :cited, added_by: member })
}

fn Catalog.paper_with_key(self, key: Str) -> PaperId? { @papers.find(it => it.citation, key)?.0 }

// A citation is stored as it was typed, but with plain spaces.
fn title_for(citation: Title) -> Title {
  if has_plain_spaces(citation) { return citation }
  Title.of(replace_spaces(citation)) else panic("only spaces change, and one for one")
}

// Gives `spelling_of(paper.title)` for the paper that has this id, but faster.
pub fn Catalog.spelling(self, id: PaperId, paper: Paper) -> Text {
  pieces = @papers.all_by(it => it.spelling).under(id).map(row => row.walk_key().2)
  if pieces.is_empty() { unicode.fold_simple(paper.title) } else { pieces.join("") }
}

// Working out a spelling at each read would take half a minute for one member's titles in some
// scripts. So one that's more than its title's lower case is kept, in pieces that fit an index.
fn PaperIndexes.keep_spelling(edit self, id: PaperId, title: Str, spelling: Str) {
  if spelling == unicode.fold_simple(title) { return }
  var rest = spelling
  while not rest.is_empty() {
    piece = rest.first_bytes(4_000)
    @spelling.add((id, spelling.size - rest.size, piece))
    rest = rest[piece.size..]
  }
}

// --- What the claims mean by the same citation

// Whether this is `earlier` with some papers added by `member`, and nothing else changed.
pub spec fn Catalog.only_adds_papers_to(self, earlier: Catalog, member: Str) -> Bool {
  identical(self, Catalog { ..earlier, papers: @papers }) and every id: PaperId {
    if earlier.papers.row(id) is some(paper) {
      @papers.row(id) == paper
    } else if @papers.row(id) is some(added) {
      added.added_by == member
    }
  }
}

// Whether `id` came in as this citation, give or take its case and spacing.
pub spec fn Catalog.has_citation(self, id: PaperId, citation: Str) -> Bool {
  @papers.row(id) is some(paper)
    and paper.origin is :cited
    and citation_key(paper.title) == citation_key(citation)
}

// The same, whichever kinds of space either has.
spec fn Catalog.has_respaced_citation(self, id: PaperId, citation: Title) -> Bool {
  @papers.row(id) is some(paper)
    and paper.origin is :cited
    and citation_key(with_plain_spaces(paper.title)) == citation_key(with_plain_spaces(citation))
}

pub spec fn Catalog.is_cited_as(self, id: PaperId, citation: Title) -> Bool {
  @has_citation(id, citation)
    or @has_citation(id, with_plain_spaces(citation))
    or @has_respaced_citation(id, citation)
}
