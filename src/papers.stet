// The routes for the catalog's papers.
import json { Json }
import server/http { Request, Response, SignedIn }
import server/verbs { Verbs }
import ./catalog { Title }
import ./state { database }
import ./views { Added }

pub fn add_routes(edit router: http.Router<Text>) { router.write("POST /papers", add) }

data NewPaper is Json { citation: Title }

// Finds or adds a published paper, so that a member can claim or save it before anyone cites it.
fn add(caller: SignedIn<Text>, request: Request, new: NewPaper) -> Response {
  database.write(request, caller, (state, tx) => {
    http.json_of(200, Added { id: state.catalog.find_or_add(new.citation, tx.user_id) })
  })
}
