// Runs the built server on data that the last release before suggestions wrote. It has four
// spellings of Serre's FAC and another paper of his, and 3 is merged into 1.
import exec
import json { Json }
import web
import ./harness { Entry, Submission, librarian, sign_up, start, unpack }

const old_files = embed "data_before_suggestions/"

data Pair is Json { duplicate: Entry, into: Entry }
data Pairs is Json { items: List<Pair> }
data Marked is Json { items: List<Entry> }

fn pairs_at(lib: web.Client, path: Url) -> List<(Int, Int)> {
  lib.get_json<Pairs>(path).items.map(pair => (pair.duplicate.id, pair.into.id))
}

fn main() {
  unpack(old_files)
  server = start()
  lib = librarian()
  if pairs_at(lib, "/duplicates") != [(4, 2), (2, 1)] { panic("the suggestions are wrong") }
  if pairs_at(lib, "/merges") != [(3, 1)] { panic("the old merge isn't listed") }

  cy = sign_up("cy@example.org")
  submission = Submission { title: "Sheaves", coauthors: ["cy@example.org"], references: [] }
  draft = lib.post_json<Entry>("/drafts", json.encode(submission))
  if cy.get_json<Marked>("/me/wrote").items != [draft] { panic("the coauthor lacks the draft") }

  _ = exec.stop(server, :term, 10s)
}
