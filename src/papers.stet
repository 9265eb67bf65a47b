// The routes for the catalog's papers.
import error
import json { Json }
import text_search
import server/http { Request, Response, SignedIn }
import server/members { Members }
import server/verbs { Verbs }
import ./catalog { Catalog, PaperId, Title, spelling_of }
import ./colleagues { Colleague }
import ./pages { Limit, Page }
import ./state { database }
import ./views { Added, BareTitle, TitleAndMerge, read_json }

pub fn add_routes(edit router: http.Router<Text>) {
  router.write("POST /papers", add)
  router.read("GET /papers", search)
  router.read("GET /papers/:id", show)

  // This reads every reference list, so a large catalog needs more than the usual CPU limit.
  router.with(
    http.Options { slow: :finish },
    group => group.read("GET /papers/:id/colleagues", list_colleagues),
  )
}

data NewPaper is Json { citation: Title }

// Finds or adds a published paper, so that a member can claim or save it before anyone cites it.
fn add(caller: SignedIn<Text>, request: Request, new: NewPaper) -> Response {
  database.write(request, caller, (state, tx) => {
    http.json_of(200, Added { id: state.catalog.find_or_add(new.citation, tx.user_id) })
  })
}

data PaperView is Json {
  id: PaperId,
  title: Text,
  authors: List<Text>,
  is_draft: Bool,
  merged_into: PaperId?,
  duplicates: List<TitleAndMerge>,
}

fn view(catalog: Catalog, members: Members, id: PaperId) -> PaperView {
  paper = error.found(catalog.papers.get(id))
  PaperView {
    id,
    title: paper.title,
    authors: views.author_names(members, paper),
    is_draft: catalog.drafts.has(id),
    merged_into: catalog.merges.get(id)?.canonical,
    duplicates: catalog.duplicates_of(id)
      .map(duplicate => views.title_and_merge(catalog, duplicate)),
  }
}

fn show(_: SignedIn<Text>, request: Request, id: PaperId) -> Response {
  members = database.members()
  read_json(request, state => view(state.catalog, members, id))
}

data ColleagueView is Json { name: Text, wrote: Bool, drafts: Int, latest: BareTitle? }
data Colleagues is Json { items: List<ColleagueView> }

spec fn ColleagueView.shows(self, colleague: Colleague) -> Bool {
  @name == colleague.member.name
    and @wrote == colleague.wrote
    and @drafts == colleague.drafts
    and @latest?.id == colleague.latest
}

fn colleagues_view(catalog: Catalog, members: Members, id: PaperId) -> Colleagues {
  claim succeeds == (catalog.papers.row(id) is not none)

  spec listed = colleagues.of_paper(catalog, members.list().items, id)
  claim if succeeds {
    result.items.size == listed.size and every at, shown in result.items { shown.shows(listed[at]) }
  }

  if not catalog.papers.has(id) { fail error.not_found() }
  Colleagues {
    items: colleagues.of_paper(catalog, members.list().items, id).map(it => ColleagueView {
      name: it.member.name,
      wrote: it.wrote,
      drafts: it.drafts,
      latest: it.latest.map(draft => views.bare_title(catalog, draft)),
    }),
  }
}

fn list_colleagues(_: SignedIn<Text>, request: Request, id: PaperId) -> Response {
  members = database.members()
  read_json(request, state => colleagues_view(state.catalog, members, id))
}

// A decomposed spelling can be three times as long, and is the same search.
type Words = Text where it.size <= 200 or spelling_of(it).size <= 200, "must have at most 200 bytes"
data Search is http.Query { q: Words = "", from: Text = "", limit: Limit = 50 }

// Lists the papers whose titles have all of the words, newest first. Those that are merged are
// listed too, since a duplicate may have the spelling that a member looks for.
fn search(_: SignedIn<Text>, request: Request, wanted: Search) -> Response {
  members = database.members()
  query = text_search.fold(spelling_of(wanted.q))
  read_json(request, state => {
    page = state.catalog.papers.all().reversed().page(wanted.from, wanted.limit, (id, paper) => {
      title = text_search.fold(state.catalog.spelling(id, paper))
      if not query.words().all(word => title.contains(word)) { return none }
      some(view(state.catalog, members, id))
    })

    Page { items: page.items, next: page.next }
  })
}
