// When two citations are the same paper.
part of catalog

// What all the ways of writing one citation have in common. A search and the suggestions read this
// and not the text, so that they can't tell apart what the catalog doesn't.
pub fn spelling_of(text: Str) -> Text { citation_key(with_plain_spaces(text)) }

// Citations that differ only in case or spacing are the same paper. Punctuation counts, since
// "C*-algebras" aren't "C-algebras".
fn citation_key(citation: Str) -> Text { unicode.name_key(citation).words().list().join(" ") }

// Text that's pasted from a PDF has no-break and thin spaces. They're replaced here and not in
// `citation_key`, since stored papers may differ only in those, and would then break its index.
fn with_plain_spaces(text: Str) -> Text {
  var plain = ""
  for char in text.chars {
    plain.push_char(if char.is_space() { ' ' } else { char })
  }

  plain
}

// Gives `spelling_of(paper.title)` for the paper that has this id, but faster.
pub fn Catalog.spelling(self, id: PaperId, paper: Paper) -> Text {
  pieces = @papers.all_by(it => it.spelling).under(id).map(row => row.walk_key().2)
  if pieces.is_empty() { unicode.fold_simple(paper.title) } else { pieces.join("") }
}

// Whether this is `earlier` with some papers added by `member`, and nothing else changed.
pub spec fn Catalog.only_adds_papers_to(self, earlier: Catalog, member: Str) -> Bool {
  identical(self, Catalog { ..earlier, papers: @papers }) and every id: PaperId {
    if earlier.papers.row(id) is some(paper) {
      @papers.row(id) == paper
    } else if @papers.row(id) is some(added) {
      added.added_by == member
    }
  }
}

// Whether `id` came in as this citation, give or take its case and spacing.
pub spec fn Catalog.has_citation(self, id: PaperId, citation: Str) -> Bool {
  @papers.row(id) is some(paper)
    and paper.origin is :cited
    and citation_key(paper.title) == citation_key(citation)
}

// The same, whichever kinds of space either has.
spec fn Catalog.has_respaced_citation(self, id: PaperId, citation: Title) -> Bool {
  @papers.row(id) is some(paper)
    and paper.origin is :cited
    and citation_key(with_plain_spaces(paper.title)) == citation_key(with_plain_spaces(citation))
}

pub spec fn Catalog.is_cited_as(self, id: PaperId, citation: Title) -> Bool {
  @has_citation(id, citation)
    or @has_citation(id, with_plain_spaces(citation))
    or @has_respaced_citation(id, citation)
}

// Returns the paper that has this citation, and adds it if there's none.
pub fn Catalog.find_or_add(edit self, citation: Title, member: Str) -> PaperId {
  claim @is_cited_as(result, citation) and @only_adds_papers_to(old self, member)
  claim every id: PaperId {
    if (old self).has_citation(id, citation) { result == id }
  }

  // No kind of space makes a second paper, whatever is stored.
  claim every id: PaperId {
    if (old self).has_respaced_citation(id, citation) { identical(self, old self) }
  }

  claim if (old self).is_valid() { @is_valid() }

  var key = citation_key(citation)
  if @papers.find(it => it.citation, key) is some((known, _)) { return known }
  title = with_plain_spaces(citation)
  if title != citation {
    key = citation_key(title)
    if @papers.find(it => it.citation, key) is some((known, _)) { return known }
  }

  if @papers.all_with_key(it => it.respaced, key).keys().first() is some(known) { return known }
  @add(Paper { title, origin: :cited, added_by: member })
}
