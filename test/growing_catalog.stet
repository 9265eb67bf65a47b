// Runs the built server on a growing catalog, and reads a feed at each size.
import json
import web
import ./harness { Citation, Entry, Submission, sign_up, start, stop_cleanly }
import ./loads { drafts_per_member }

// The reply is long, and the walk slows by a few milliseconds at a time. So at some size, a
// request's 250 ms of CPU time run out just after the walk, as the reply is being written.
fn read_as_the_catalog_grows() {
  (ann, bo) = (sign_up("ann"), sign_up("bo"))
  title = "\u{1}".repeat(1_000)
  thesis = ann.post_json<Entry>("/papers", json.encode(Citation { citation: title }))
  _ = ann.request("/me/wrote/{thesis.id}", web.Request { method: "PUT" })
  citing = json.encode(Submission { title, references: [Citation { citation: title }] })
  for _ in 0..500 { _ = bo.post_json<Entry>("/drafts", citing) }

  references = List.filled_by(1_000, at => Citation { citation: "Paper {at}" })
  body = json.encode(Submission { title: "Draft", references })
  for number in 0..5 {
    member = sign_up("member{number}")
    for count in 1..=drafts_per_member {
      _ = member.post_json<Entry>("/drafts", body)
      if count % 10 != 0 { continue }
      began = Clock.monotonic()
      _ = ann.request("/feed", web.Request { effect: :once })
      if Clock.monotonic() - began > 400ms { return }
    }
  }
}

fn main() {
  server = start()
  read_as_the_catalog_grows()
  stop_cleanly(server)
}
