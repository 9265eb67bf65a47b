// Runs the built server on 300,000 papers, of which 10,000 are alike, and merges those.
import exec
import json { Json }
import web
import ./harness { Citation, Entry, Submission, librarian, sign_up, start }

data Suggestion is Json { duplicate: Entry, into: Entry }
data Suggestions is Json { items: List<Suggestion> }
data Pair is Json { duplicate: Int, into: Int }
data Batch is Json { merges: List<Pair> }
data Paper is Json { duplicates: List<Entry> }

// One in thirty is the same book, and no two of the others are alike.
fn citation_number(number: Int) -> Citation {
  if number % 30 == 0 {
    return Citation { citation: "Hartshorne, Algebraic geometry, 1977, p. {number}" }
  }

  author = "J.-P. Author{number % 5_000} and A. B. Müller"
  title = "Sur les faisceaux algébriques cohérents de type {number} et leur cohomologie étale"
  journal = "Ann. of Math. (2) {number % 200} ({1900 + number % 127}), no. 3, 197–278"
  Citation { citation: "{author}, {title}, {journal}. doi:10.2307/{number}" }
}

// The scripts' build runs about three times slower than `stet build`'s, and shares the machine. So
// a page is timed against posting the papers, which took 7 s in the latter, and not in seconds.
fn timed_suggestions(lib: web.Client, posting_time: Duration) -> List<Suggestion> {
  began = Clock.monotonic()
  page = lib.get_json<Suggestions>("/duplicates")
  if Clock.monotonic() - began > posting_time * 5 / 7 { panic("a page of suggestions is too slow") }
  page.items
}

// The 10,000 that are alike are merged in one chain, so each batch moves all of the earlier ones.
fn merge_a_large_catalog() {
  members = List.filled_by(4, number => sign_up("member{number}"))
  began = Clock.monotonic()
  var alike = List<Int>()
  for draft in 0..300 {
    references = List.filled_by(1_000, at => citation_number(draft * 1_000 + at))
    body = json.encode(Submission { title: "Sheaves on stacks, part {draft}", references })
    id = members[draft % 4].post_json<Entry>("/drafts", body).id
    for at in 0..1_000 {
      if (draft * 1_000 + at) % 30 == 0 { alike.push(id - 1_000 + at) }
    }
  }

  posting_time = Clock.monotonic() - began
  lib = librarian()
  expected = alike.last_items(500)
    .reversed()
    .map(id => Suggestion { duplicate: Entry { id }, into: Entry { id: 1 } })
  if timed_suggestions(lib, posting_time) != expected {
    panic("the first page isn't the newest 500 duplicates")
  }

  chain = List.filled_by(9_999, at => Pair { duplicate: alike[at + 1], into: alike[at] }).reversed()
  for merges in chain.chunks(1_000) {
    body = json.encode(Batch { merges })
    _ = lib.request("/merges", web.Request {
      method: "POST",
      body: :bytes("application/json", body),
    })
  }

  if not timed_suggestions(lib, posting_time).is_empty() {
    panic("a merged paper is still suggested")
  }

  _ = lib.request("/merges/{alike[5_000]}", web.Request { method: "DELETE" })
  if lib.get_json<Paper>("/papers/1").duplicates.size != 4_999 { panic("the undo went wrong") }
}

fn main() {
  server = start()
  merge_a_large_catalog()
  _ = exec.stop(server, :kill, 0s)
}
