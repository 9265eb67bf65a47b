// Suggests merges. Nothing is stored for this, so posting a draft pays nothing for it. Each search
// reads the whole catalog, and only compares papers that share a key.
import bitset { BitSet }
import ./catalog { Catalog, PaperId }
import ./clues { Clues, Key, Reason, Way }
import ./wording { Titles }

pub data Suggestion { duplicate: PaperId, into: PaperId, reason: Reason }

// The highest duplicate comes first.
pub fn suggestions(catalog: Catalog) -> List<Suggestion> {
  claim if catalog.is_valid() {
    every it in result { catalog.allows_merge(it.duplicate, it.into) }
  }

  var matcher = Matcher(catalog)
  entries = entries_of(catalog, matcher.ranked)
  for way in Way.all {
    invariant if catalog.is_valid() { matcher.is_true_of(catalog) }

    if way is :posted_title {
      matcher.compare_by_title(catalog, entries)
    } else {
      matcher.compare_by_key(catalog, entries, way)
    }
  }

  matcher.best.filter_map(found => found?.suggestion).sorted_by(it => -it.duplicate)
}

spec fn are_unmerged(papers: [PaperId], catalog: Catalog) -> Bool {
  every id in papers {
    catalog.papers.row(id) is not none and catalog.merges.row(id) is none
  }
}

// The papers that aren't merged: live drafts and then the others, each by lowest id. A paper's rank
// is its position here, so the highest rank is 0.
fn ranked_papers(catalog: Catalog) -> List<PaperId> {
  claim if catalog.is_valid() { are_unmerged(result, catalog) }

  others = catalog.papers.all().keys().filter(id => not catalog.drafts.has(id))
  (catalog.drafts.all().keys() + others).filter(id => not catalog.merges.has(id))
}

// A paper's clues, under the rank of the one that it ended in.
data Entry { rank: Size, clues: Clues }

// In the order of their ranks.
fn entries_of(catalog: Catalog, ranked: [PaperId]) -> List<Entry> {
  var entries = List<Entry>()
  for rank, canonical in ranked {
    for id in catalog.duplicates_of(canonical) + [canonical] {
      entries.push(Entry { rank, clues: Clues(catalog, id) })
    }
  }

  entries
}

// An entry that has the key with this number, or else only mentions it.
data Sharer { key: u32, entry: u32, has_key: Bool }

// Each key's sharers are together, in the order of their ranks. One member's citations can have 20
// million keys, so a key gets only a number, and a mention that's nobody's key takes no room.
fn sharers_by_key(entries: [Entry], way: Way) -> List<Sharer> {
  var numbers = Map<Key, u32>(), sharers = List<Sharer>()
  for at, entry in entries {
    for key in entry.clues.keys(way) {
      number = numbers.get_or_insert(key, u32(numbers.size))
      sharers.push(Sharer { key: number, entry: u32(at), has_key: true })
    }
  }

  if way is :longest_phrase {
    for at, entry in entries {
      for key in entry.clues.mentioned_phrases() {
        sharers.push(Sharer { key: numbers.get(key) else continue, entry: u32(at), has_key: false })
      }
    }
  }

  sharers.sort_by_int(sharer => Int(sharer.key) * entries.size + sharer.entry)
  sharers
}

// `years_so_far` has its own years and those of the candidates before it.
data Candidate { rank: Size, years: BitSet, years_so_far: BitSet }

// The sharers so far that a later one could be merged into, in the order of their ranks.
type Candidates {
  list: List<Candidate> = [],

  // The years of those that nothing is kept apart from. A later candidate with only these would
  // never be chosen, and leaving it out keeps the list short however many papers share the key.
  settled_years: BitSet = BitSet(),
}

fn Candidates.add(edit self, rank: Size, years: BitSet, is_kept_apart: Bool) {
  if @settled_years.has_all(years) { return }
  if not is_kept_apart { @settled_years.add_all(years) }
  if edit @list.last() is some(last) and last.rank == rank {
    last.years.add_all(years)
    last.years_so_far.add_all(years)
  } else {
    var years_so_far = @list.last()?.years_so_far else BitSet()
    years_so_far.add_all(years)
    @list.push(Candidate { rank, years, years_so_far })
  }
}

// The papers so far that have one key, and those that mention it.
data Group { holders: Candidates = Candidates {}, mentioners: Candidates = Candidates {} }

// What's looked up once for a paper, however many groups it's in.
data Standing { rank: Size, is_draft: Bool, is_kept_apart: Bool }

data Found { suggestion: Suggestion, into_rank: Size }

// Keeps each paper's best suggestion so far.
type Matcher {
  ranked: List<PaperId>,
  apart: Set<(PaperId, PaperId)>,
  kept_apart: Set<PaperId>,  // those in any of the pairs
  best: List<Found?>,        // by the duplicate's rank
}

spec fn Matcher.is_true_of(self, catalog: Catalog) -> Bool {
  are_unmerged(@ranked, catalog)
    and (every one: PaperId, other: PaperId {
      @apart.has((one, other)) == catalog.has_apart_ends(one, other)
    })
    and every found in @best {
      if found is some(it) {
        catalog.allows_merge(it.suggestion.duplicate, it.suggestion.into)
      }
    }
}

fn Matcher.new(catalog: Catalog) -> Matcher {
  claim if catalog.is_valid() { result.is_true_of(catalog) }

  ranked = ranked_papers(catalog)
  best = List<Found?>.filled(ranked.size, none)
  pairs = catalog.ends_kept_apart()
  kept_apart = Set.of(pairs.map(pair => pair.0) + pairs.map(pair => pair.1))
  Matcher { ranked, apart: Set.of(pairs), kept_apart, best }
}

fn Matcher.standing(self, catalog: Catalog, rank: Size) -> Standing {
  id = @ranked[rank]
  Standing { rank, is_draft: catalog.drafts.has(id), is_kept_apart: @kept_apart.has(id) }
}

// There can be millions of keys, so this goes through their groups one at a time.
fn Matcher.compare_by_key(edit self, catalog: Catalog, entries: [Entry], way: Way) {
  claim if (old self).is_true_of(catalog) { @is_true_of(catalog) }

  for sharers in sharers_by_key(entries, way).chunks_by(sharer => sharer.key) {
    invariant if (old self).is_true_of(catalog) { @is_true_of(catalog) }

    is_shared = sharers.first()?.entry != sharers.last()?.entry
    if not is_shared { continue }
    var group = Group {}
    for sharer in sharers {
      invariant if (old self).is_true_of(catalog) { @is_true_of(catalog) }

      entry = entries[sharer.entry]
      (paper, years) = (@standing(catalog, entry.rank), entry.clues.years(way))
      @compare(edit group, paper, years, way, sharer.has_key)
    }
  }
}

// Each paper may mention over a thousand titles, which are too many to list as sharers. So this
// goes through the papers one at a time, and keeps every title's group.
fn Matcher.compare_by_title(edit self, catalog: Catalog, entries: [Entry]) {
  claim if (old self).is_true_of(catalog) { @is_true_of(catalog) }

  way = Way.posted_title
  titles = Titles(entries.flat_map(entry => entry.clues.keys(way)).map(key => key.text))
  var groups = List.filled(titles.count(), Group {})
  for entry in entries {
    invariant if (old self).is_true_of(catalog) { @is_true_of(catalog) }

    (paper, years) = (@standing(catalog, entry.rank), entry.clues.years(way))
    for number in entry.clues.mentioned_titles(titles).list() {
      invariant if (old self).is_true_of(catalog) { @is_true_of(catalog) }

      @compare(edit groups[number], paper, years, way, has_key: false)
    }

    for key in entry.clues.keys(way) {
      invariant if (old self).is_true_of(catalog) { @is_true_of(catalog) }

      @compare(edit groups[titles.number_of(key.text)], paper, years, way, has_key: true)
    }
  }
}

// Offers the paper to the earlier ones in the group that it matches, and then adds it.
fn Matcher.compare(
  edit self,
  edit group: Group,
  paper: Standing,
  years: BitSet,
  way: Way,
  has_key: Bool,
) {
  earlier = if has_key { group.mentioners.list[..] } else { group.holders.list[..] }
  if not paper.is_draft { @offer(paper.rank, years, earlier, way.reason) }
  if has_key { group.holders.add(paper.rank, years, paper.is_kept_apart) }
  if not has_key or way.mentions_own_keys {
    group.mentioners.add(paper.rank, years, paper.is_kept_apart)
  }
}

// Suggests the first of `earlier` that shares a year with the paper, and may take it.
fn Matcher.offer(edit self, rank: Size, years: BitSet, earlier: [Candidate], reason: Reason) {
  rest = earlier[earlier.partition_point(it => not it.years_so_far.has_any(years))..]
  if rest.first_where(it => it.years.has_any(years) and @may_be_one(rank, it.rank)) is some(into) {
    @suggest(rank, into.rank, reason)
  }
}

fn Matcher.may_be_one(self, rank: Size, other_rank: Size) -> Bool {
  (one, other) = (@ranked[rank], @ranked[other_rank])
  one != other and not @apart.has((one, other)) and not @apart.has((other, one))
}

// Keeps the best reason, and then the highest rank.
fn Matcher.suggest(edit self, rank: Size, into_rank: Size, reason: Reason) {
  if @best[rank] is some(kept)
      and (Int(kept.suggestion.reason), kept.into_rank) <= (Int(reason), into_rank) {
    return
  }

  suggestion = Suggestion { duplicate: @ranked[rank], into: @ranked[into_rank], reason }
  @best[rank] = Found { suggestion, into_rank }
}
