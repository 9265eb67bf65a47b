// Posts and revises a draft on the built server, with each field at its limit, and in the longest
// way that JSON can spell a character.
import json
import web
import ./harness { Entry, Submission, sign_up, start, stop_cleanly }
import ./loads { largest_draft }

fn main() {
  server = start()
  name = "Z".repeat(64)
  member = sign_up(name)
  submission = Submission {
    ..largest_draft(),
    url: "https://" + "\u{1}".repeat(1_992),
    coauthors: List.filled(100, name),
  }

  escaped = json.pretty(json.encode(submission)).replace("𝔸", `\ud835\udd38`).replace("Z", `\u005a`)
  id = member.post_json<Entry>("/drafts", escaped).id
  _ = member.request("/drafts/{id}", web.Request {
    method: "PUT",
    body: :bytes("application/json", escaped),
  })

  stop_cleanly(server)
}
