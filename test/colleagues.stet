// Runs the built server on 20,000 drafts of 40 references each, and asks who knows a paper.
import exec
import json { Json }
import ./harness { Citation, Entry, Submission, sign_up, start }

data Colleague is Json { name: Text, wrote: Bool, drafts: Int, latest: Entry? }
data Colleagues is Json { items: List<Colleague> }

const member_count = 20
const draft_count = 20_000

// The last reference is the one that's asked about, so every entry of every list is read.
fn draft_json(number: Int) -> Text {
  others = List.filled_by(39, at => Citation { citation: "Paper {(number * 39 + at) % 50_000}" })
  json.encode(Submission { title: "Draft", references: others + [Citation { citation: "FAC" }] })
}

fn ask_in_a_large_catalog() {
  members = List.filled_by(member_count, number => sign_up("member{number}"))
  fac = members[0].post_json<Entry>("/papers", json.encode(Citation { citation: "FAC" }))
  posted = List.filled_by(draft_count, number => {
    members[number % member_count].post_json<Entry>("/drafts", draft_json(number))
  })

  latest = posted.last_items(member_count)
  expected = List.filled_by(member_count, number => Colleague {
    name: "member{number}",
    wrote: false,
    drafts: draft_count / member_count,
    latest: latest[number],
  })

  began = Clock.monotonic()
  listed = members[0].get_json<Colleagues>("/papers/{fac.id}/colleagues")
  if Clock.monotonic() - began >= 1s { panic("the list of colleagues is too slow") }
  if listed.items != expected { panic("the list doesn't count each member's drafts") }
}

fn main() {
  server = start()
  ask_in_a_large_catalog()
  _ = exec.stop(server, :kill, 0s)
}
