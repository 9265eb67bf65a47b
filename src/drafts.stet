// The routes for members' drafts.
import error
import json { Json }
import server/http { Created, Reply, Request, Response, SignedIn }
import server/saved_state { Tx }
import server/verbs { Verbs }
import ./access
import ./catalog { Abstract, Catalog, Draft, PaperId, Title, WebAddress }
import ./state { database }
import ./views { Added, Titled }

pub fn add_routes(edit router: http.Router<Text>) {
  router.read("GET /drafts/:id", show)
  router.write("DELETE /drafts/:id", withdraw)

  // This leaves room for the longest reference list.
  router.with(http.Options { max_body: 5_000_000 }, group => {
    group.write("POST /drafts", post)
    group.write("PUT /drafts/:id", revise)
  })
}

// In JSON, these are {"paper":12} and {"citation":"Serre, FAC"}.
type Reference = paper(PaperId) | citation(Title)
type References = List<Reference> where it.size <= 1_000, "must have at most 1,000 entries"
type Names = List<Text> where it.size <= 100, "must have at most 100 names"

data Submission is Json {
  title: Title,
  abstract: Abstract = "",
  url: WebAddress? = none,
  coauthors: Names = [],
  references: References,
}

fn post(caller: SignedIn<Text>, request: Request, submission: Submission) -> Response {
  database.write(request, caller, (state, tx) => {
    draft = draft_from(edit state.catalog, tx, submission, posted_at: tx.now)
    Created(Added { id: state.catalog.post(submission.title, authors_of(tx, submission), draft) })
      .respond()
  })
}

// A revision keeps the draft's date, so it doesn't come round again in a later week's feed.
fn revise(
  caller: SignedIn<Text>,
  request: Request,
  id: PaperId,
  submission: Submission,
) -> Response {
  database.write(request, caller, (state, tx) => {
    current = error.found(state.catalog.drafts.get(id))
    if not access.may_revise(tx, current) { fail error.forbidden(code: "not_your_draft") }
    draft = draft_from(edit state.catalog, tx, submission, posted_at: current.posted_at)
    state.catalog.revise(id, submission.title, authors_of(tx, submission), draft)
    http.empty(204)
  })
}

fn withdraw(caller: SignedIn<Text>, request: Request, id: PaperId) -> Response {
  database.write(request, caller, (state, tx) => {
    current = error.found(state.catalog.drafts.get(id))
    if not access.may_withdraw(tx, current) { fail error.forbidden(code: "not_your_draft") }
    state.catalog.withdraw(id)
    http.empty(204)
  })
}

// The poster comes first.
fn authors_of(tx: Tx, submission: Submission) -> List<Text> {
  var authors: List<Text> = [tx.user_id]
  for name in submission.coauthors {
    member = error.check_field("coauthors", tx.members.by_name(name), "must all be members")
    authors.push_unique(member.id)
  }

  authors
}

// Adds the submission's new citations to the catalog.
fn draft_from(edit catalog: Catalog, tx: Tx, submission: Submission, posted_at: Moment) -> Draft {
  // This comes before anything is added, or a wrong number could name one of the new citations.
  if submission.references.any(entry => entry is :paper(id) and not catalog.papers.has(id)) {
    fail error.bad_request(
      "a reference names a paper that isn't in the catalog",
      code: "unknown_paper",
    )
  }

  var references = List<PaperId>()
  for entry in submission.references {
    invariant catalog.only_adds_papers_to(old catalog)

    references.push_unique(match entry {
      :paper(id) => id
      :citation(citation) => catalog.find_or_add(citation, tx.user_id)
    })
  }

  Draft {
    abstract: submission.abstract,
    url: submission.url,
    posted_by: tx.user_id,
    posted_at,
    references,
  }
}

data DraftView is Json {
  id: PaperId,
  title: Text,
  abstract: Text,
  url: Text?,
  authors: List<Text>,
  posted_at: Moment,
  references: List<Titled>,
}

fn show(_: SignedIn<Text>, request: Request, id: PaperId) -> DraftView {
  members = database.members()
  database.read(request, state => {
    draft = error.found(state.catalog.drafts.get(id))
    paper = state.catalog.paper(id)
    DraftView {
      id,
      title: paper.title,
      abstract: draft.abstract,
      url: draft.url,
      authors: views.author_names(members, paper),
      posted_at: draft.posted_at,
      references: draft.references.map(entry => views.titled(state.catalog, entry)),
    }
  })
}
