// The routes by which a member marks the papers that they wrote, saved or dismissed.
import error
import server/http { Request, Response, SignedIn }
import server/verbs { Verbs }
import ./access
import ./catalog { PaperId }
import ./pages { FromId, Page }
import ./reader { Mark }
import ./state { database }
import ./views { TitleAndMerge, read_json }

pub fn add_routes(edit router: http.Router<Text>) {
  router.read("GET /me/:mark", list)

  // The log shows a parameter that's called :id, and what a member marks is private.
  router.write("PUT /me/:mark/:paper", add)
  router.write("DELETE /me/:mark/:paper", remove)
}

fn list(caller: SignedIn<Text>, request: Request, mark: Mark, start: FromId) -> Response {
  claim before http.json_of<Page<TitleAndMerge, PaperId>>(_, sent) { sent.items.size <= 500 }

  read_json(request, state => {
    papers = access.reader_for(state, caller).papers_marked(state.catalog, mark)
    rest = papers.keys().filter(id => id >= (start.from else 1)).sorted()
    pages.first_page(rest, id => id).map(id => views.title_and_merge(state.catalog, id))
  })
}

fn add(caller: SignedIn<Text>, request: Request, mark: Mark, paper: PaperId) -> Response {
  database.write(request, caller, (state, tx) => {
    if not state.catalog.papers.has(paper) { fail error.not_found() }
    var shelf = access.writer_for(state, tx).shelf
    _ = shelf.with_mark(mark).add(paper)
    state.save_shelf(tx, shelf)
    http.empty(204)
  })
}

fn remove(caller: SignedIn<Text>, request: Request, mark: Mark, paper: PaperId) -> Response {
  database.write(request, caller, (state, tx) => {
    if not state.catalog.papers.has(paper) { fail error.not_found() }
    var shelf = access.writer_for(state, tx).shelf
    shelf.unmark(state.catalog, mark, paper)
    state.save_shelf(tx, shelf)

    // Anyone can name a member as a coauthor, so the member has to be able to deny it.
    if mark is :wrote { state.catalog.remove_author(paper, tx.user_id) }
    http.empty(204)
  })
}
