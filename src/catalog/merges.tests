// Merges, batches and pairs that are kept apart, which one slow model checks together.

test "a merge that would lose a draft or make a cycle is refused" {
  var catalog = with_papers(3)
  draft = catalog.post("Draft", ["ann"], Draft {
    posted_by: "ann",
    posted_at: Moment.epoch(),
    references: [],
  })

  catalog.merge(1, 2)
  catalog.merge(1, 2)  // Saying it again changes nothing.
  expect catalog.merge(1, 3) fails :already_merged
  expect catalog.merge(2, 1) fails :same_paper
  expect catalog.merge(3, 3) fails :same_paper
  expect catalog.merge(draft, 3) fails :is_draft
  expect catalog.merge(3, 9) fails :unknown_paper
  expect catalog.merge(9, 3) fails :unknown_paper
  catalog.merge(2, draft)
  expect catalog.canonical(1) == draft and catalog.duplicates_of(draft) == [1, 2]
}

type FewIds = Int where 1 <= it <= 5

type MergeStep =
  | merge(FewIds, FewIds)
  | merge_all(List<(FewIds, FewIds)>)
  | unmerge(FewIds)
  | keep_apart(FewIds, FewIds)
  | undo_apart(FewIds, FewIds)

// The merges as the librarian named them, with nothing worked out ahead.
data PlainMerges { merged_into: Map<Int, Int> = Map(), apart: Set<(Int, Int)> = Set() }

fn PlainMerges.end_of(self, id: Int) -> Int { @end_of(@merged_into.get(id) else return id) }

fn PlainMerges.merge(edit self, duplicate: Int, into: Int) -> MergeRefusal? {
  if @merged_into.get(duplicate) is some(earlier) {
    return if earlier == into { none } else { :already_merged }
  }

  if @end_of(into) == duplicate { return :same_paper }
  @merged_into[duplicate] = into
  if @apart.all(((a, b)) => @end_of(a) != @end_of(b)) { return none }
  _ = @merged_into.swap_remove(duplicate)
  :kept_apart
}

fn PlainMerges.merge_all(edit self, pairs: [Pair]) -> BatchRefusal? {
  var trial = copy self
  for index, pair in pairs {
    if trial.merge(pair.duplicate, pair.into) is some(reason) {
      return BatchRefusal { index, reason }
    }
  }

  self = trial
  none
}

fn expect_same_batch(edit catalog: Catalog, edit plain: PlainMerges, pairs: [Pair]) {
  expected = plain.merge_all(pairs)
  catalog.merge_all(pairs) catch refusal {
    expect expected == refusal
    return
  }

  expect expected is none
}

test "after any merges and undos, each paper is the one at the end of its chain" (
  steps: List<MergeStep>,
) {
  var catalog = with_papers(5), plain = PlainMerges {}
  for step in steps {
    match step {
      :merge(duplicate, into) => {
        var refusal: MergeRefusal? = none
        catalog.merge(duplicate, into) catch reason { refusal = reason }
        expect refusal == plain.merge(duplicate, into)
      }
      :merge_all(sent) => {
        pairs = sent.map(((duplicate, into)) => Pair { duplicate, into })
        expect_same_batch(edit catalog, edit plain, pairs)
      }
      :unmerge(id) => expect catalog.unmerge(id) == (plain.merged_into.swap_remove(id) is not none)
      :keep_apart(a, b) => if plain.end_of(a) == plain.end_of(b) {
        expect catalog.keep_apart(a, b) fails :same_paper
      } else {
        catalog.keep_apart(a, b)
        _ = plain.apart.add((min(a, b), max(a, b)))
      }
      :undo_apart(a, b) => {
        expect catalog.undo_apart(a, b) == plain.apart.swap_remove((min(a, b), max(a, b)))
      }
    }

    for id in 1..=5 { expect catalog.canonical(id) == plain.end_of(id) }
  }
}
