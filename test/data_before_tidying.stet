// Runs the built server on data that the last release before the index `old_citation` wrote. Papers
// 1 to 3 are spellings of a book by Gauß, of which 2 is merged into 1 and 3 is kept apart from it.
// Paper 5 is a draft by bo, which cy has denied. Its librarians are lib and then amy.
import exec
import json { Json }
import web
import ./harness { Citation, Entry, Submission, librarian, log_in, start, unpack }

const old_files = embed "data_before_tidying/"

data Found is Json { items: List<Entry> }
data Draft is Json { authors: List<Text> }

fn main() {
  unpack(old_files)
  server = start()
  (bo, lib) = (log_in("bo"), librarian())
  citation = json.encode(Citation { citation: "GAUSS,\u{2009}Disquisitiones, 1801" })
  if bo.post_json<Entry>("/papers", citation).id != 1 { panic("an old citation isn't matched") }
  if bo.get_json<Found>("/papers?q=gauss").items.map(it => it.id) != [3, 2, 1] {
    panic("an old paper isn't found")
  }

  joining = web.Request { method: "PUT", body: :bytes("application/json", `{"into":2}`) }
  if lib.send("/merges/3", joining).status() != 409 { panic("papers aren't kept apart") }

  body = json.encode(Submission { title: "A proof of RH", coauthors: ["cy"], references: [] })
  _ = bo.request("/drafts/5", web.Request { method: "PUT", body: :bytes("application/json", body) })
  if bo.get_json<Draft>("/drafts/5").authors != ["bo"] { panic("an old denial is lost") }

  _ = log_in("amy").request("/members/lib", web.Request { method: "DELETE" })
  _ = exec.stop(server, :term, 10s)
}
