// The routes by which a member marks the papers that they wrote, saved or dismissed.
import error
import json { Json }
import server/http { Request, Response, SignedIn }
import server/verbs { Verbs }
import ./access
import ./catalog { PaperId }
import ./reader { Mark }
import ./state { database }
import ./views { Titled }

pub fn add_routes(edit router: http.Router<Text>) {
  router.read("GET /me/:mark", list)
  router.write("PUT /me/:mark/:id", add)
  router.write("DELETE /me/:mark/:id", remove)
}

data Marked is Json { items: List<Titled> }

fn list(caller: SignedIn<Text>, request: Request, mark: Mark) -> Marked {
  database.read(request, state => {
    papers = access.reader_for(state, caller).papers_marked(state.catalog, mark)
    Marked { items: papers.keys().sorted().map(id => views.titled(state.catalog, id)) }
  })
}

fn add(caller: SignedIn<Text>, request: Request, mark: Mark, id: PaperId) -> Response {
  database.write(request, caller, (state, tx) => {
    if not state.catalog.papers.has(id) { fail error.not_found() }
    var shelf = access.writer_for(state, tx).shelf
    _ = shelf.with_mark(mark).add(id)
    state.save_shelf(tx, shelf)
    http.empty(204)
  })
}

fn remove(caller: SignedIn<Text>, request: Request, mark: Mark, id: PaperId) -> Response {
  database.write(request, caller, (state, tx) => {
    if not state.catalog.papers.has(id) { fail error.not_found() }
    var shelf = access.writer_for(state, tx).shelf
    shelf.unmark(state.catalog, mark, id)
    state.save_shelf(tx, shelf)

    // Anyone can name a member as a coauthor, so the member has to be able to deny it.
    if mark is :wrote { state.catalog.remove_author(id, tx.user_id) }
    http.empty(204)
  })
}
