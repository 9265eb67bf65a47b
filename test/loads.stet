// The large inputs that several scripts send.
import json { Json }
import random
import time
import web
import ./harness { Citation, Entry, Submission, librarian, sign_up }

pub const drafts_per_member = 1_000  // all that a member may have

// Five members post 5,000 drafts of 40 references. A few papers are cited by many drafts, and most
// by one or two.
pub fn post_large_catalog() {
  var rng = random.new(1)
  for number in 0..5 {
    member = sign_up("member{number}")
    for _ in 0..drafts_per_member {
      var references = List<Citation>()
      for _ in 0..40 {
        references.push(Citation { citation: "Paper {rng.below(1 + rng.below(100_000))}" })
      }

      _ = member.post_json<Entry>("/drafts", json.encode(Submission { title: "Draft", references }))
    }
  }
}

// Each of its texts is as long as it may be, in characters of four bytes.
pub fn largest_draft() -> Submission {
  Submission {
    title: "𝔸".repeat(1_000),
    abstract: "𝔸".repeat(10_000),
    references: List.filled_by(1_000, at => Citation {
      citation: at.zero_pad(3) + "𝔸".repeat(997),
    }),
  }
}

// Ann, the path of her feed, and the drafts that should come first in it and be in her tray.
pub data Reader { ann: web.Client, feed_path: Url, near: Entry, citing: Entry }

data Draft is Json { posted_at: Moment, references: List<Entry> }

// Ann's draft shares a reference with a draft of Bo's, whose largest draft cites her thesis.
pub fn add_reader() -> Reader {
  (ann, bo) = (sign_up("ann"), sign_up("bo"))
  references: List<Citation> = [Citation { citation: "Paper 0" }, Citation { citation: "FAC" }]
  _ = ann.post_json<Entry>("/drafts", json.encode(Submission { title: "Sheaves", references }))
  near = bo.post_json<Entry>("/drafts", json.encode(Submission { title: "Stacks", references }))
  citing = bo.post_json<Entry>("/drafts", json.encode(largest_draft()))
  thesis = ann.get_json<Draft>("/drafts/{citing.id}").references[999]
  _ = ann.request("/me/wrote/{thesis.id}", web.Request { method: "PUT" })

  // The week is named, so that a script passes even if one ends while it runs.
  posted_at = ann.get_json<Draft>("/drafts/{near.id}").posted_at
  Reader { ann, feed_path: "/feed?limit=200&week={time.date(posted_at)}", near, citing }
}

// Ann posts a draft with each title, and 99,000 citations, which nearly fill her quota of papers.
// Returns how long the librarian's first page of suggestions then takes.
pub fn time_page_after_flood(
  titles: [Text],
  citation_of: fn(Int) -> Text,
  per_draft: Size = 1_000,
) -> Duration {
  ann = sign_up("ann")
  for title in titles {
    _ = ann.post_json<Entry>("/drafts", json.encode(Submission { title, references: [] }))
  }

  for numbers in List.filled_by(99_000, number => number).chunks(per_draft) {
    references = numbers.map(number => Citation { citation: citation_of(number) })
    _ = ann.post_json<Entry>("/drafts", json.encode(Submission { title: "Flood", references }))
  }

  lib = librarian()
  began = Clock.monotonic()
  _ = lib.request("/duplicates", web.Request { effect: :once, timeout: 60s })
  Clock.monotonic() - began
}
