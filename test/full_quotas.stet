// Runs the built server on a large catalog, and removes a member whose quotas are full.
import json { Json }
import web
import ./harness { Citation, Entry, Submission, librarian, sign_up, start, stop_cleanly }
import ./loads { add_reader, drafts_per_member, largest_draft, post_large_catalog }

data Member is Json { name: Text, drafts: Int }
data Members is Json { items: List<Member> }

// Di posts 1,000 drafts of 1,000 references, which add the 100,000 papers that a member may. They
// all cite the reader, whose feed has to be as it was once Di is removed.
fn remove_a_flooder(reader: web.Client, feed_path: Url, cited: Citation) {
  before = reader.request(feed_path, web.Request {}).body
  di = sign_up("di")
  var posted = List<Entry>()
  for number in 0..drafts_per_member {
    references = List.filled_by(1_000, at => {
      if at == 0 { cited } else { Citation { citation: "Spam {(number * 999 + at) % 99_000}" } }
    })

    posted.push(di.post_json<Entry>("/drafts", json.encode(Submission {
      title: "Spam",
      references,
    })))
  }

  _ = di.request("/me/wrote/{posted[0].id}", web.Request { method: "DELETE" })
  lib = librarian()
  if lib.get_json<Members>("/members").items.last() != (Member { name: "di", drafts: 1_000 }) {
    panic("the list doesn't count each of the member's drafts")
  }

  _ = lib.request("/members/di?drafts=withdraw", web.Request { method: "DELETE" })
  if reader.request(feed_path, web.Request {}).body != before { panic("the feed isn't as it was") }
}

fn main() {
  server = start()
  post_large_catalog()
  reader = add_reader()
  remove_a_flooder(reader.ann, reader.feed_path, largest_draft().references[999])
  stop_cleanly(server)
}
