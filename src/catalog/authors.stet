// Who is named on a paper. A member who takes their name off has denied it, until they consent.
part of catalog

pub spec fn Catalog.names_author(self, id: PaperId, member: Str) -> Bool {
  @papers.row(id) is some(paper) and paper.authors.has(member)
}

pub fn Catalog.papers_by(self, member: Str) -> Set<PaperId> {
  claim every id: PaperId { result.has(id) == @names_author(id, member) }

  Set.of(@papers.all_with_key(it => it.author, member).keys())
}

pub fn Paper.without_author(self, member: Str) -> Paper {
  claim result == Paper { ..self, authors: result.authors }
  claim every name: Text {
    result.authors.has(name) == (@authors.has(name) and name != member)
  }

  Paper { ..self, authors: @authors.filter(author => author != member) }
}

// Takes the member's name off the paper and all of its duplicates, and records each that had it.
pub fn Catalog.remove_author(edit self, id: PaperId, member: Str) {
  canonical = @canonical(id)
  for each in @duplicates_of(canonical) + [canonical] {
    invariant every other: PaperId {
      if (old @papers).row(other) is some(was) {
        @papers.row(other) == was
          or (@papers.row(other) == was.without_author(member) and @has_denied(other, member))
      } else {
        @papers.row(other) is none
      }
    }

    invariant every key: (PaperId, Text) {
      key.1 == member or @denials.row(key) == (old @denials).row(key)
    }

    paper = @paper(each)
    if paper.authors.has(member) {
      @papers.put(each, paper.without_author(member))
      @denials.put((each, member), ())
    }
  }
}

pub fn Catalog.has_denied(self, id: PaperId, member: Str) -> Bool { @denials.has((id, member)) }

pub fn Catalog.consent(edit self, id: PaperId, member: Str) { @denials.remove((id, member)) }
