// Runs the built server on a growing catalog. Then runs it on a large institute's catalog and the
// largest draft, kills it, sends the largest bodies, floods a tray and removes a member whose
// quotas are full.
import exec
import io
import json { Json }
import random
import time
import unix
import web
import ./harness { Citation, Entry, Submission, librarian, sign_up, start }

data Draft is Json { posted_at: Moment, references: List<Entry> }
data Feed is Json { recommendations: List<Entry>, tray: List<Entry> }
data Page is Json { items: List<Entry>, next: Int? }
data Member is Json { name: Text, drafts: Int }
data Members is Json { items: List<Member> }

const member_count = 5
const drafts_per_member = 1_000
const references_per_draft = 40

// A few papers are cited by many drafts, and most by one or two.
fn post_drafts(member: web.Client, edit rng: random.Rng) {
  for _ in 0..drafts_per_member {
    var references = List<Citation>()
    for _ in 0..references_per_draft {
      references.push(Citation { citation: "Paper {rng.below(1 + rng.below(100_000))}" })
    }

    _ = member.post_json<Entry>("/drafts", json.encode(Submission { title: "Draft", references }))
  }
}

// Each of its texts is as long as it may be, in characters of four bytes.
fn largest_draft() -> Submission {
  Submission {
    title: "𝔸".repeat(1_000),
    abstract: "𝔸".repeat(10_000),
    references: List.filled_by(1_000, at => Citation {
      citation: at.zero_pad(3) + "𝔸".repeat(997),
    }),
  }
}

// Sends each field at its limit, and in the longest way that JSON can spell a character.
fn send_largest_bodies() {
  name = "Z".repeat(64)
  member = sign_up(name)
  submission = Submission {
    ..largest_draft(),
    url: "https://" + "\u{1}".repeat(1_992),
    coauthors: List.filled(100, name),
  }

  escaped = json.pretty(json.encode(submission)).replace("𝔸", `\ud835\udd38`).replace("Z", `\u005a`)
  id = member.post_json<Entry>("/drafts", escaped).id
  _ = member.request("/drafts/{id}", web.Request {
    method: "PUT",
    body: :bytes("application/json", escaped),
  })
}

// Twelve members post all the drafts that they may, and each cites Cy. Every title takes 6,000
// bytes in JSON.
fn flood_a_tray() {
  cy = sign_up("cy")
  title = "\u{1}".repeat(1_000)
  thesis = cy.post_json<Entry>("/papers", json.encode(Citation { citation: title }))
  _ = cy.request("/me/wrote/{thesis.id}", web.Request { method: "PUT" })

  body = json.encode(Submission { title, references: [Citation { citation: title }] })
  var citing = List<Entry>()
  for number in 0..12 {
    member = sign_up("flooder{number}")
    for _ in 0..drafts_per_member { citing.push(member.post_json<Entry>("/drafts", body)) }
  }

  if cy.get_json<Feed>("/feed").tray[0] != citing.last() { panic("the feed lacks the newest") }
  var page = cy.get_json<Page>("/tray"), arrived = copy page.items
  while page.next is some(from) {
    page = cy.get_json<Page>("/tray?from={from}")
    arrived.extend(page.items)
  }

  if arrived != citing.reversed() { panic("the tray doesn't have each citing draft once") }
}

// Di posts 1,000 drafts of 1,000 references, which add the 100,000 papers that a member may. They
// all cite the reader, whose feed has to be as it was once Di is removed.
fn remove_a_flooder(reader: web.Client, feed_path: Url, cited: Citation) {
  before = reader.request(feed_path, web.Request {}).body
  di = sign_up("di")
  var posted = List<Entry>()
  for number in 0..drafts_per_member {
    references = List.filled_by(1_000, at => {
      if at == 0 { cited } else { Citation { citation: "Spam {(number * 999 + at) % 99_000}" } }
    })

    posted.push(di.post_json<Entry>("/drafts", json.encode(Submission {
      title: "Spam",
      references,
    })))
  }

  _ = di.request("/me/wrote/{posted[0].id}", web.Request { method: "DELETE" })
  lib = librarian()
  if lib.get_json<Members>("/members").items.last() != (Member { name: "di", drafts: 1_000 }) {
    panic("the list doesn't count each of the member's drafts")
  }

  _ = lib.request("/members/di?drafts=withdraw", web.Request { method: "DELETE" })
  if reader.request(feed_path, web.Request {}).body != before { panic("the feed isn't as it was") }
}

// The reply is long, and the walk slows by a few milliseconds at a time. So at some size, a
// request's 250 ms of CPU time run out just after the walk, as the reply is being written.
fn read_as_the_catalog_grows() {
  (ann, bo) = (sign_up("ann"), sign_up("bo"))
  title = "\u{1}".repeat(1_000)
  thesis = ann.post_json<Entry>("/papers", json.encode(Citation { citation: title }))
  _ = ann.request("/me/wrote/{thesis.id}", web.Request { method: "PUT" })
  citing = json.encode(Submission { title, references: [Citation { citation: title }] })
  for _ in 0..500 { _ = bo.post_json<Entry>("/drafts", citing) }

  references = List.filled_by(1_000, at => Citation { citation: "Paper {at}" })
  body = json.encode(Submission { title: "Draft", references })
  for number in 0..5 {
    member = sign_up("member{number}")
    for count in 1..=drafts_per_member {
      _ = member.post_json<Entry>("/drafts", body)
      if count % 10 != 0 { continue }
      began = Clock.monotonic()
      _ = ann.request("/feed", web.Request { effect: :once })
      if Clock.monotonic() - began > 400ms { return }
    }
  }
}

fn main() {
  var server = start(), rng = random.new(1)
  read_as_the_catalog_grows()
  _ = exec.stop(server, :kill, 0s)
  io.remove_tree("data")

  server = start()
  for number in 0..member_count { post_drafts(sign_up("member{number}"), edit rng) }

  // Ann's draft shares a reference with a draft of Bo's, whose largest draft cites her thesis.
  (ann, bo) = (sign_up("ann"), sign_up("bo"))
  references: List<Citation> = [Citation { citation: "Paper 0" }, Citation { citation: "FAC" }]
  _ = ann.post_json<Entry>("/drafts", json.encode(Submission { title: "Sheaves", references }))
  near = bo.post_json<Entry>("/drafts", json.encode(Submission { title: "Stacks", references }))
  largest = bo.post_json<Entry>("/drafts", json.encode(largest_draft()))
  thesis = ann.get_json<Draft>("/drafts/{largest.id}").references[999]
  _ = ann.request("/me/wrote/{thesis.id}", web.Request { method: "PUT" })

  // The week is named, so that the test passes even if one ends while it runs.
  posted_on = ann.get_json<Draft>("/drafts/{near.id}").posted_at
  path: Url = "/feed?limit=200&week={time.date(posted_on)}"
  feed = ann.get_json<Feed>(path)
  if feed.recommendations[0] != near { panic("the closest draft isn't first") }
  if feed.tray != [largest] { panic("the citing draft isn't in the tray") }

  _ = exec.stop(server, :kill, 0s)
  server = start()
  if ann.get_json<Feed>(path) != feed { panic("the feed has changed in a restart") }

  remove_a_flooder(ann, path, largest_draft().references[999])
  send_largest_bodies()
  flood_a_tray()

  // On Windows, :term is a kill.
  stopped = exec.stop(server, :term, 10s)
  if stopped is not :exited(0) and Process.system() is not :windows {
    panic("the server didn't stop cleanly")
  }
}
