// Suggests merges. Nothing is stored for this, so posting a draft pays nothing for it. Each search
// reads the whole catalog, and only compares papers that share a key.
import ./catalog { Catalog, PaperId }
import ./clues { Clues, Reason }

pub data Suggestion { duplicate: PaperId, into: PaperId, reason: Reason }

// The highest duplicate comes first.
pub fn suggestions(catalog: Catalog) -> List<Suggestion> {
  var search = Search(catalog)
  entries = entries_of(catalog, search.ranked)
  for reason in Reason.all {
    for _, ranks in sharers_by_key(entries, reason) { search.compare(catalog, ranks, reason) }
  }

  search.best.filter_map(found => found?.suggestion).sorted_by(it => -it.duplicate)
}

// The papers that aren't merged: live drafts and then the others, each by lowest id. A paper's rank
// is its position here, so the highest rank is 0.
fn ranked_papers(catalog: Catalog) -> List<PaperId> {
  others = catalog.papers.all().keys().filter(id => not catalog.drafts.has(id))
  (catalog.drafts.all().keys() + others).filter(id => not catalog.merges.has(id))
}

// A paper's clues, under the rank of the one that it ended in.
data Entry { rank: Size, clues: Clues }

// In the order of their ranks.
fn entries_of(catalog: Catalog, ranked: [PaperId]) -> List<Entry> {
  var entries = List<Entry>()
  for rank, canonical in ranked {
    for id in catalog.duplicates_of(canonical) + [canonical] {
      url = catalog.drafts.get(id)?.url else ""
      entries.push(Entry { rank, clues: Clues(catalog.paper(id), url) })
    }
  }

  entries
}

// The ranks of the papers that have each key, in order.
fn sharers_by_key(entries: [Entry], reason: Reason) -> Map<Str, List<Size>> {
  var sharers = Map<Str, List<Size>>()
  for entry in entries {
    for key in entry.clues.keys(reason) { sharers.get_or_insert(key, []).push(entry.rank) }
  }

  sharers
}

data Found { suggestion: Suggestion, into_rank: Size }

type Search {
  ranked: List<PaperId>,
  apart: Set<(PaperId, PaperId)>,
  best: List<Found?>,  // by the duplicate's rank
}

fn Search.new(catalog: Catalog) -> Search {
  ranked = ranked_papers(catalog)
  best = List<Found?>.filled(ranked.size, none)
  Search { ranked, apart: Set.of(catalog.ends_kept_apart()), best }
}

// Offers each of the alike papers to the earlier ones, until one may take it.
fn Search.compare(edit self, catalog: Catalog, ranks: [Size], reason: Reason) {
  for at, rank in ranks {
    if catalog.drafts.has(@ranked[rank]) { continue }
    into_rank = ranks[..at].first_where(other => @may_be_one(rank, other)) else continue
    @suggest(rank, into_rank, reason)
  }
}

fn Search.may_be_one(self, rank: Size, other_rank: Size) -> Bool {
  (one, other) = (@ranked[rank], @ranked[other_rank])
  one != other and not @apart.has((one, other)) and not @apart.has((other, one))
}

// Keeps the best reason, and then the highest rank.
fn Search.suggest(edit self, rank: Size, into_rank: Size, reason: Reason) {
  if @best[rank] is some(kept)
      and (Int(kept.suggestion.reason), kept.into_rank) <= (Int(reason), into_rank) {
    return
  }

  suggestion = Suggestion { duplicate: @ranked[rank], into: @ranked[into_rank], reason }
  @best[rank] = Found { suggestion, into_rank }
}
