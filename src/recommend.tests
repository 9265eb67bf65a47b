// Compares the feed and the tray with a slow model, which calls none of the code that it checks.
import random
import time
import ./catalog { Draft }
import ./reader { Shelf }

const outside_papers = 10  // They're numbered first, and the drafts follow.
const paper_count = 22

data ModelDraft { id: Int, author: Text, day: Int, references: List<Int> }

// Ann is the reader. Her week is days 7 to 13.
data Model {
  drafts: List<ModelDraft> = [],
  merged_into: Map<Int, Int> = Map(),
  wrote: List<Int> = [],
  saved: List<Int> = [],
  dismissed: List<Int> = [],
}

fn Model.same_as(self, id: Int) -> Int { @same_as(@merged_into.get(id) else return id) }

fn Model.cites(self, citing: Int, cited: Int) -> Bool {
  @drafts.any(draft => draft.id == citing and draft.references.any(it => @same_as(it) == cited))
}

fn Model.is_in(self, papers: [Int], id: Int) -> Bool { papers.any(it => @same_as(it) == id) }

fn Model.is_own(self, id: Int) -> Bool {
  @is_in(@wrote, id) or @drafts.any(draft => draft.id == id and draft.author == "ann")
}

fn Model.is_seed(self, id: Int) -> Bool { @is_own(id) or @is_in(@saved, id) }

fn Model.cites_ann(self, draft: ModelDraft) -> Bool {
  draft.references.any(entry => @is_own(@same_as(entry)))
}

// Each citation, once in each direction.
fn Model.arcs(self) -> List<(Int, Int)> {
  var arcs = List<(Int, Int)>()
  for a in 1..=paper_count {
    for b in 1..=paper_count {
      if a != b and @cites(a, b) { arcs.extend([(a, b), (b, a)]) }
    }
  }

  arcs
}

// The number of links from a seed to each paper, or 99 if there's no path.
fn Model.distances(self) -> List<Int> {
  arcs = @arcs()
  var distances = List.filled_by(paper_count + 1, id => if @is_seed(id) { 0 } else { 99 })
  for _ in 0..paper_count {
    for (from, to) in arcs { distances[to] = min(distances[to], distances[from] + 1) }
  }

  distances
}

// Where a walker is in the long run, who goes back to a seed 15 times in 100.
fn Model.pagerank(self) -> List<F64> {
  arcs = @arcs()
  degrees = List.filled_by(paper_count + 1, id => arcs.count(arc => arc.0 == id))
  starts = List.filled_by(paper_count + 1, id => @is_seed(id) and degrees[id] > 0)
  restart = starts.map(is_start => if is_start { 1.0 / F64(starts.count(it => it)) } else { 0.0 })
  var ranks = copy restart
  for _ in 0..150 {
    var next = restart.map(share => 0.15 * share)
    for (from, to) in arcs { next[to] += 0.85 * ranks[from] / F64(degrees[from]) }
    ranks = next
  }

  ranks
}

fn Model.feed(self) -> List<Int> {
  distances = @distances()
  @drafts
    .filter(draft => 7 <= draft.day <= 13 and distances[draft.id] <= 6)
    .filter(draft => not @is_seed(draft.id) and not @is_in(@dismissed, draft.id))
    .filter(draft => not @cites_ann(draft))
    .map(draft => draft.id)
}

fn any_papers(edit rng: random.Rng, at_most: Int) -> List<Int> {
  var papers = List<Int>()
  for _ in 0..rng.below(at_most + 1) {
    papers.push(1 + rng.below(if rng.below(4) == 0 { paper_count } else { outside_papers }))
  }

  papers
}

// Dates aren't in the order of ids, and reference lists may repeat, or name their own draft.
fn any_model(seed: u64) -> Model {
  var rng = random.new(seed), model = Model {}
  for id in outside_papers + 1..=paper_count {
    author = if rng.below(12) == 0 { "ann" } else { "bo" }
    model.drafts.push(ModelDraft {
      id,
      author,
      day: 5 + rng.below(10),
      references: any_papers(edit rng, 3),
    })
  }

  for _ in 0..rng.below(5) {
    (duplicate, into) = (1 + rng.below(outside_papers), 1 + rng.below(paper_count))
    is_new = not model.merged_into.has(duplicate) and model.same_as(into) != duplicate
    if is_new { model.merged_into[duplicate] = into }
  }

  model.wrote = any_papers(edit rng, 1)
  model.saved = any_papers(edit rng, 2)
  model.dismissed = any_papers(edit rng, 6)
  model
}

fn start_of(day: Int) -> Moment {
  (time.parse("2027-03-01T00:00:00Z") else panic("a time")) + day * 24h
}

fn ids(papers: [Int]) -> List<PaperId> { papers.filter_map(id => PaperId.of(id)) }

fn Model.to_catalog(self) -> Catalog {
  var catalog = Catalog()
  for id in 1..=outside_papers { _ = catalog.find_or_add("Paper {id}", "bo") }
  for ModelDraft { author, day, references, .. } in @drafts {
    draft = Draft { posted_by: author, posted_at: start_of(day), references: ids(references) }
    _ = catalog.post("Draft", [author], draft)
  }

  for duplicate, into in @merged_into { catalog.merge(duplicate, into) }
  catalog
}

fn Model.to_reader(self) -> Reader {
  shelf = Shelf {
    wrote: Set.of(ids(@wrote)),
    saved: Set.of(ids(@saved)),
    dismissed: Set.of(ids(@dismissed)),
  }

  Reader { member: "ann", shelf }
}

// Returns how many drafts were recommended.
fn check(model: Model) -> Int {
  (catalog, reader) = (model.to_catalog(), model.to_reader())
  week = Week.around(time.date(start_of(9))) else panic("a week")
  feed = for_week(catalog, reader, week)
  expect feed.map(it => Int(it.id)).sorted() == model.feed()
  expect feed.map(it => (-it.score, it.posted_at, it.id)).is_sorted()

  (distances, ranks) = (model.distances(), model.pagerank())
  for it in feed {
    expect (F64(it.score) / 1e9 - ranks[it.id]).abs() < 0.00006  // 0.85^60
    expect model.is_seed(it.path.start) and it.path.links.size == distances[it.id]
    expect it.path.links.all(link => model.cites(link.citing, link.cited))
  }

  citing = model.drafts.filter(draft => model.cites_ann(draft)).map(draft => draft.id)
  expect tray.citations(catalog, reader).map(link => Int(link.citing)) == citing.reversed()
  feed.size
}

test "the feed and the tray agree with the model" (seed: u64) { _ = check(any_model(seed)) }

test "the model's worlds have plenty to recommend" {
  var total = 0
  for seed in 0..100 { total += check(any_model(u64(seed))) }
  expect total > 200
}
