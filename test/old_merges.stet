// Runs the built server on old_merges/, which the last version without suggestions wrote. It has
// four spellings of Serre's FAC and another paper of his, and 3 is merged into 1.
import exec
import io
import json { Json }
import settings
import web
import ./harness { Entry, Submission, librarian, sign_up, start }

const old_files = embed "old_merges/"

data Pair is Json { duplicate: Entry, into: Entry }
data Pairs is Json { items: List<Pair> }
data Marked is Json { items: List<Entry> }

fn pairs_at(lib: web.Client, path: Url) -> List<(Int, Int)> {
  lib.get_json<Pairs>(path).items.map(pair => (pair.duplicate.id, pair.into.id))
}

fn main() {
  io.make_folders("data")
  for (name, bytes) in old_files { io.save("data/{name}", bytes) }

  server = start("data")
  url = settings.url("URL") else panic("URL isn't set")
  lib = librarian(url)
  if pairs_at(lib, "/duplicates") != [(4, 2), (2, 1)] { panic("the suggestions are wrong") }
  if pairs_at(lib, "/merges") != [(3, 1)] { panic("the old merge isn't listed") }

  cy = sign_up(url, "cy@example.org")
  submission = Submission { title: "Sheaves", coauthors: ["cy@example.org"], references: [] }
  draft = lib.post_json<Entry>("/drafts", json.encode(submission))
  if cy.get_json<Marked>("/me/wrote").items != [draft] { panic("the coauthor lacks the draft") }

  _ = exec.stop(server, :term, 10s)
}
