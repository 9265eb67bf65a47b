// Runs the built server on a large catalog in which 12,000 drafts cite one reader.
import json { Json }
import web
import ./harness { Citation, Entry, Feed, Submission, sign_up, start, stop_cleanly }
import ./loads { drafts_per_member, post_large_catalog }

data Page is Json { items: List<Entry>, next: Int? }

// Twelve members post all the drafts that they may, and each cites Cy. Every title takes 6,000
// bytes in JSON.
fn flood_a_tray() {
  cy = sign_up("cy")
  title = "\u{1}".repeat(1_000)
  thesis = cy.post_json<Entry>("/papers", json.encode(Citation { citation: title }))
  _ = cy.request("/me/wrote/{thesis.id}", web.Request { method: "PUT" })

  body = json.encode(Submission { title, references: [Citation { citation: title }] })
  var citing = List<Entry>()
  for number in 0..12 {
    member = sign_up("flooder{number}")
    for _ in 0..drafts_per_member { citing.push(member.post_json<Entry>("/drafts", body)) }
  }

  if cy.get_json<Feed>("/feed").tray[0] != citing.last() { panic("the feed lacks the newest") }
  var page = cy.get_json<Page>("/tray"), arrived = copy page.items
  while page.next is some(from) {
    page = cy.get_json<Page>("/tray?from={from}")
    arrived.extend(page.items)
  }

  if arrived != citing.reversed() { panic("the tray doesn't have each citing draft once") }
}

fn main() {
  server = start()
  post_large_catalog()
  flood_a_tray()
  stop_cleanly(server)
}
