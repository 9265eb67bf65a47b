// The routes for members' drafts.
import error
import json { Json }
import server/http { Created, Reply, Request, Response, SignedIn }
import server/saved_state { Tx }
import server/verbs { Verbs }
import ./access
import ./catalog { Abstract, Catalog, Draft, PaperId, Title, WebAddress }
import ./state { database }
import ./views { Added, TitleAndMerge, read_json }

pub fn add_routes(edit router: http.Router<Text>) {
  router.read("GET /drafts/:id", show)
  router.write("DELETE /drafts/:id", withdraw)
  router.write("PUT /drafts/:id/consent", consent)

  // This leaves room for the longest reference list, at up to 12 bytes of JSON for a character.
  router.with(http.Options { max_body: 13_000_000 }, group => {
    group.write("POST /drafts", post)
    group.write("PUT /drafts/:id", revise)
  })
}

// In JSON, these are {"paper":12} and {"citation":"Serre, FAC"}.
type Reference = paper(PaperId) | citation(Title)
type References = List<Reference> where it.size <= 1_000, "must have at most 1,000 entries"
type Names = List<Text> where it.size <= 100, "must have at most 100 names"

data Submission is Json {
  title: Title,
  abstract: Abstract = "",
  url: WebAddress? = none,
  coauthors: Names = [],
  references: References,
}

fn post(caller: SignedIn<Text>, request: Request, submission: Submission) -> Response {
  database.write(request, caller, (state, tx) => {
    Created(Added { id: add_draft(edit state.catalog, tx, submission) }).respond()
  })
}

fn revise(
  caller: SignedIn<Text>,
  request: Request,
  id: PaperId,
  submission: Submission,
) -> Response {
  database.write(request, caller, (state, tx) => {
    revise_draft(edit state.catalog, tx, id, submission)
    http.empty(204)
  })
}

fn withdraw(caller: SignedIn<Text>, request: Request, id: PaperId) -> Response {
  database.write(request, caller, (state, tx) => {
    current = error.found(state.catalog.drafts.get(id))
    if not access.may_withdraw(tx, current) { fail error.forbidden(code: "not_your_draft") }
    state.catalog.withdraw(id)
    http.empty(204)
  })
}

// Lets later revisions name the caller again.
fn consent(caller: SignedIn<Text>, request: Request, id: PaperId) -> Response {
  database.write(request, caller, (state, tx) => {
    if not state.catalog.drafts.has(id) { fail error.not_found() }
    state.catalog.consent(id, tx.user_id)
    http.empty(204)
  })
}

spec fn Reference.names(self, catalog: Catalog, id: PaperId) -> Bool {
  match self {
    :paper(named) => id == named and catalog.papers.row(id) is not none
    :citation(citation) => catalog.is_cited_as(id, citation)
  }
}

// Whether `listed` has a paper for each reference that was sent, and no other.
spec fn lists_all(listed: [PaperId], sent: [Reference], catalog: Catalog) -> Bool {
  (every entry in sent {
    any id in listed { entry.names(catalog, id) }
  })
    and every id in listed {
      any entry in sent { entry.names(catalog, id) }
    }
}

// Whether each paper that was in the catalog and is cited in `sent` is listed as itself. A second
// entry for it wouldn't reach its author's tray.
spec fn lists_known(listed: [PaperId], sent: [Reference], earlier: Catalog) -> Bool {
  every entry in sent, id: PaperId {
    if entry is :citation(citation) and earlier.has_citation(id, citation) { listed.has(id) }
  }
}

spec fn is_coauthor(member: Text, tx: Tx, coauthors: [Text]) -> Bool {
  any name in coauthors { tx.members.any_by_name(name)?.id == member }
}

// Whether `authors` are the poster and the coauthors whom they named.
spec fn names_all(authors: [Text], tx: Tx, coauthors: [Text]) -> Bool {
  every member: Text {
    authors.has(member) == (member == tx.user_id or is_coauthor(member, tx, coauthors))
  }
}

spec fn Submission.is_stored_at(self, id: PaperId, earlier: Catalog, catalog: Catalog) -> Bool {
  catalog.drafts.row(id) is some(draft)
    and lists_all(draft.references, @references, catalog)
    and lists_known(draft.references, @references, earlier)
    and draft.abstract == @abstract
    and draft.url == @url
    and catalog.papers.row(id) is some(paper)
    and paper.title == @title
}

spec fn Submission.is_acceptable(self, tx: Tx, catalog: Catalog) -> Bool {
  (every name in @coauthors { tx.members.any_by_name(name) is not none })
    and every entry in @references {
      if entry is :paper(id) { catalog.papers.row(id) is not none }
    }
}

pub fn add_draft(edit catalog: Catalog, tx: Tx, submission: Submission) -> PaperId {
  claim succeeds == submission.is_acceptable(tx, old catalog)
  claim if succeeds { submission.is_stored_at(result, old catalog, catalog) }
  claim if succeeds {
    catalog.papers.row(result) is some(paper) and names_all(paper.authors, tx, submission.coauthors)
  }

  draft = draft_from(edit catalog, tx, submission, posted_at: tx.now)
  catalog.post(submission.title, authors_of(tx, submission), draft)
}

// A revision keeps the draft's date, so it doesn't come round again in a later week's feed.
pub fn revise_draft(edit catalog: Catalog, tx: Tx, id: PaperId, submission: Submission) {
  claim succeeds
    == ((old catalog).drafts.row(id)?.posted_by == tx.user_id
      and submission.is_acceptable(tx, old catalog))
  claim if succeeds and (old catalog).is_valid() {
    submission.is_stored_at(id, old catalog, catalog)
  }

  // A coauthor who has denied the draft is left out, but its poster never is.
  claim if succeeds {
    every member: Text {
      has_denied = (old catalog).denials.row((id, member)) is not none
      catalog.names_author(id, member)
        == (member == tx.user_id
          or (is_coauthor(member, tx, submission.coauthors) and not has_denied))
    }
  }

  current = error.found(catalog.drafts.get(id))
  if not access.may_revise(tx, current) { fail error.forbidden(code: "not_your_draft") }
  draft = draft_from(edit catalog, tx, submission, posted_at: current.posted_at)
  authors = authors_of(tx, submission)
    .filter(author => author == tx.user_id or not catalog.has_denied(id, author))
  catalog.revise(id, submission.title, authors, draft)
}

// The poster comes first.
fn authors_of(tx: Tx, submission: Submission) -> List<Text> {
  claim succeeds == every name in submission.coauthors { tx.members.any_by_name(name) is not none }
  claim if succeeds { names_all(result, tx, submission.coauthors) }

  var authors: List<Text> = [tx.user_id]
  for at, name in submission.coauthors {
    invariant names_all(authors, tx, submission.coauthors[..at])

    // by_name would miss a member whose name has an @.
    member = error.check_field("coauthors", tx.members.any_by_name(name), "must all be members")
    authors.push_unique(member.id)
  }

  authors
}

// Adds the submission's new citations to the catalog.
fn draft_from(edit catalog: Catalog, tx: Tx, submission: Submission, posted_at: Moment) -> Draft {
  claim if succeeds {
    lists_all(result.references, submission.references, catalog)
      and lists_known(result.references, submission.references, old catalog)
  }

  // This comes before anything is added, or a wrong number could name one of the new citations.
  if submission.references.any(entry => entry is :paper(id) and not catalog.papers.has(id)) {
    fail error.bad_request(
      "a reference names a paper that isn't in the catalog",
      code: "unknown_paper",
    )
  }

  var references = List<PaperId>()
  for at, entry in submission.references {
    invariant catalog.only_adds_papers_to(old catalog, tx.user_id)
    invariant lists_all(references, submission.references[..at], catalog)

    references.push_unique(match entry {
      :paper(id) => id
      :citation(citation) => catalog.find_or_add(citation, tx.user_id)
    })
  }

  Draft {
    abstract: submission.abstract,
    url: submission.url,
    posted_by: tx.user_id,
    posted_at,
    references,
  }
}

data DraftView is Json {
  id: PaperId,
  title: Text,
  abstract: Text,
  url: Text?,
  authors: List<Text>,
  posted_at: Moment,
  references: List<TitleAndMerge>,
}

fn show(_: SignedIn<Text>, request: Request, id: PaperId) -> Response {
  members = database.members()
  read_json(request, state => {
    draft = error.found(state.catalog.drafts.get(id))
    paper = state.catalog.paper(id)
    DraftView {
      id,
      title: paper.title,
      abstract: draft.abstract,
      url: draft.url,
      authors: views.author_names(members, paper),
      posted_at: draft.posted_at,
      references: draft.references.map(entry => views.title_and_merge(state.catalog, entry)),
    }
  })
}
