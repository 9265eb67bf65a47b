// The librarian's routes, which suggest duplicate references, merge them or keep them apart, and
// undo either.
import error
import json { Json }
import server/http { Request, Response, Staff }
import server/verbs { Verbs }
import ./catalog { BatchRefusal, Catalog, MergeRefusal, Pair, PaperId }
import ./clues { Reason }
import ./duplicates
import ./pages { FromCursor, FromId, Page, listed_per_page }
import ./state { database }
import ./views { BareTitle, read_json }

pub fn add_routes(edit router: http.Router<Text>) {
  router.read("GET /merges", list)
  router.write("PUT /merges/:id", merge)
  router.write("DELETE /merges/:id", undo)
  router.read("GET /apart", list_apart)
  router.write("PUT /apart/:a/:b", keep_apart)
  router.write("DELETE /apart/:a/:b", undo_apart)

  // This leaves room for the largest batch, even if its JSON is indented.
  router.with(http.Options { max_body: 1_000_000 }, group => group.write("POST /merges", merge_all))

  // This reads the whole catalog, so a large one needs more than the usual CPU time and memory.
  router.with(
    http.Options { slow: :finish, memory: 3 << 30 },
    group => group.read("GET /duplicates", suggest),
  )
}

data SuggestionView is Json { duplicate: BareTitle, into: BareTitle, reason: Reason }

fn suggest(_: Staff<Text>, request: Request, start: FromId) -> Response {
  read_json(request, state => suggested(state.catalog, start.from))
}

fn suggested(catalog: Catalog, from: PaperId?) -> Page<SuggestionView, PaperId> {
  claim if catalog.is_valid() {
    every shown in result.items { catalog.allows_merge(shown.duplicate.id, shown.into.id) }
  }

  rest = duplicates.suggestions(catalog).filter(it => it.duplicate <= (from else it.duplicate))
  pages.first_page(rest, it => it.duplicate).map(it => SuggestionView {
    duplicate: views.bare_title(catalog, it.duplicate),
    into: views.bare_title(catalog, it.into),
    reason: it.reason,
  })
}

data MergeView is Json { duplicate: BareTitle, into: BareTitle }

// The highest duplicate comes first.
fn list(_: Staff<Text>, request: Request, start: FromId) -> Response {
  read_json(request, state => {
    from = start.from else state.catalog.papers.size()
    rest = state.catalog.merges.all().through(from).reversed().limit(listed_per_page + 1).to_list()
    pages.first_page(rest, ((duplicate, _)) => duplicate).map(((duplicate, merged)) => MergeView {
      duplicate: views.bare_title(state.catalog, duplicate),
      into: views.bare_title(state.catalog, merged.into),
    })
  })
}

data Target is Json { into: PaperId }

fn merge(caller: Staff<Text>, request: Request, id: PaperId, target: Target) -> Response {
  database.write(request, caller, (state, _) => {
    state.catalog.merge(id, target.into) catch refusal { fail explain(refusal) }
    http.empty(204)
  })
}

type Pairs = List<Pair> where 1 <= it.size <= 1_000, "must have 1 to 1,000 entries"
data Batch is Json { merges: Pairs }

fn merge_all(caller: Staff<Text>, request: Request, batch: Batch) -> Response {
  database.write(request, caller, (state, _) => {
    state.catalog.merge_all(batch.merges) catch refusal { return refuse_batch(request, refusal) }
    http.empty(204)
  })
}

data Refusal is Json { error: Text, message: Text, index: Int? }

// The reply that the pair would get as a single merge, and its `index`.
fn refuse_batch(request: Request, refusal: BatchRefusal) -> Response {
  single = http.coded_errors(request, explain(refusal.reason))
  fields = json.decode<Refusal>(single.bytes() else panic("an error has a body")) catch _ {
    panic("an error has a code and a message")
  }

  http.json(single.status, json.encode(Refusal { ..fields, index: refusal.index }))
}

fn explain(refusal: MergeRefusal) -> error.Error {
  match refusal {
    :unknown_paper => error.not_found()
    :is_draft => error.conflict("a draft can't be merged into another paper", code: "is_draft")
    :already_merged => error.conflict("undo its earlier merge first", code: "already_merged")
    :same_paper => error.conflict("they're already one paper", code: "same_paper")
    :kept_apart => error.conflict("it would join papers that are kept apart", code: "kept_apart")
  }
}

fn undo(caller: Staff<Text>, request: Request, id: PaperId) -> Response {
  database.write(request, caller, (state, _) => {
    if not state.catalog.unmerge(id) { fail error.not_found() }
    http.empty(204)
  })
}

data ApartView is Json { a: BareTitle, b: BareTitle }

// `a` has the lower id. The highest `b` comes first, and then the highest `a`.
fn list_apart(_: Staff<Text>, request: Request, start: FromCursor) -> Response {
  read_json(request, state => {
    pairs = state.catalog.apart.all().reversed()
    page = pairs.page(start.from, listed_per_page, (pair, _) => some(pair))
    Page {
      items: page.items.map(((b, a)) => ApartView {
        a: views.bare_title(state.catalog, a),
        b: views.bare_title(state.catalog, b),
      }),
      next: page.next,
    }
  })
}

fn keep_apart(caller: Staff<Text>, request: Request, a: PaperId, b: PaperId) -> Response {
  database.write(request, caller, (state, _) => {
    state.catalog.keep_apart(a, b) catch refusal { fail explain(refusal) }
    http.empty(204)
  })
}

fn undo_apart(caller: Staff<Text>, request: Request, a: PaperId, b: PaperId) -> Response {
  database.write(request, caller, (state, _) => {
    if not state.catalog.undo_apart(a, b) { fail error.not_found() }
    http.empty(204)
  })
}
