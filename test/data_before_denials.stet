// Runs the built server on data that the last release before denials wrote. Its librarians are zoe
// and then amy. Paper 1 is decomposed Korean, 2 is a draft by bo and cy, and 3 has the title with
// the longest spelling.
import exec
import json { Json }
import web
import ./harness { Entry, Submission, log_in, start, unpack }

const old_files = embed "data_before_denials/"

data Found is Json { items: List<Entry> }
data Draft is Json { authors: List<Text> }

fn main() {
  unpack(old_files)
  server = start()
  (bo, cy) = (log_in("bo"), log_in("cy"))
  for (words, id) in [("대수기하학", 1), ("\u{1d160}", 3)] {
    if bo.get_json<Found>("/papers?q={words}").items != [Entry { id }] {
      panic("an old paper isn't found")
    }
  }

  _ = cy.request("/me/wrote/2", web.Request { method: "DELETE" })
  body = json.encode(Submission { title: "A proof of RH", coauthors: ["cy"], references: [] })
  _ = bo.request("/drafts/2", web.Request { method: "PUT", body: :bytes("application/json", body) })
  if bo.get_json<Draft>("/drafts/2").authors != ["bo"] { panic("an old draft can't be denied") }

  (zoe, amy, lib) = (log_in("zoe"), log_in("amy"), log_in("lib"))
  remove = web.Request { method: "DELETE" }
  if zoe.send("/members/amy", remove).status() != 403
      or amy.send("/members/lib", remove).status() != 403 {
    panic("removing a later librarian isn't refused")
  }

  _ = amy.request("/members/zoe", remove)
  _ = lib.request("/members/amy", remove)

  _ = exec.stop(server, :term, 10s)
}
