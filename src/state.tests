// These tests break each rule in `State.rules` on purpose. The routes never do, so nothing else
// would notice if a rule were weakened or removed.

fn refusal(before: State, after: State, member: Str, role: Int = 0) -> Text? {
  var tx = saved_state.fake_tx(member, Moment.epoch(), role)
  saved_state.run_rules(before, after, edit tx)
  tx.broken_rule.map(broken => "{broken.text()}")
}

fn allows(before: State, after: State, member: Str, role: Int = 0) -> Bool {
  refusal(before, after, member, role) is none
}

fn with_papers(count: Int) -> State {
  var state = State {}
  for number in 1..=count { _ = state.catalog.find_or_add("Paper {number}", "ann") }
  state
}

test "a paper is never removed" {
  expect allows(with_papers(1), with_papers(2), "ann")
  expect not allows(with_papers(2), with_papers(1), "ann")
}

test "a member adds at most 100,000 papers" {
  set_time_limit(120s)
  full = with_papers(100_000)
  var over = copy full
  _ = over.catalog.find_or_add("One more", "ann")
  expect allows(State {}, full, "ann")
  expect refusal(full, over, "ann") == "You have added too many papers."
}

fn State.with_draft(
  self,
  member: Str,
  references: [catalog.PaperId] = [],
  posted_at: Moment = Moment.epoch(),
) -> State {
  var state = copy self
  _ = state.catalog.post("Draft", [member], Draft { posted_by: member, posted_at, references })
  state
}

fn State.revised(self, id: catalog.PaperId, title: Str, draft: Draft) -> State {
  var state = copy self
  state.catalog.revise(id, title, ["ann"], draft)
  state
}

test "a draft is posted in its poster's name, at the time of posting" {
  expect allows(State {}, State {}.with_draft("ann"), "ann")
  expect not allows(State {}, State {}.with_draft("ann"), "bo")
  expect not allows(State {}, State {}.with_draft("ann", posted_at: Moment.epoch() + 1h), "ann")
}

test "only its poster revises a draft, and can't change its date or its poster" {
  before = with_papers(1).with_draft("ann")
  draft = Draft { posted_by: "ann", posted_at: Moment.epoch(), references: [] }
  for (title, revision) in [("Retitled", draft), ("Draft", Draft { ..draft, references: [1] })] {
    after = before.revised(2, title, revision)
    expect allows(before, after, "ann") and not allows(before, after, "lib", role: 1)
    expect not allows(before, after, "bo") and not allows(before, after, "")
  }

  expect not allows(before, before.revised(2, "Draft", Draft { ..draft, posted_by: "bo" }), "ann")
  later = Draft { ..draft, posted_at: Moment.epoch() + 1h }
  expect not allows(before, before.revised(2, "Draft", later), "ann")
}

test "nobody takes over a withdrawn draft or a published paper by posting a draft on it" {
  var before = with_papers(1).with_draft("ann")
  before.catalog.withdraw(2)
  id: catalog.PaperId = each(1, 2)
  paper = before.catalog.paper(id)
  var after = copy before
  draft = Draft { posted_by: "bo", posted_at: Moment.epoch(), references: [] }
  after.catalog.revise(id, paper.title, paper.authors, draft)
  expect not allows(before, after, "bo")
}

test "a paper counts toward the quota of the member who adds it" {
  expect allows(State {}, with_papers(1), "ann") and not allows(State {}, with_papers(1), "bo")
}

test "only its poster or a librarian withdraws a draft" {
  before = State {}.with_draft("ann")
  var after = copy before
  after.catalog.withdraw(1)
  expect allows(before, after, "ann") and allows(before, after, "lib", role: 1)
  expect not allows(before, after, "bo")
}

test "a reference list names papers in the catalog" {
  expect allows(with_papers(1), with_papers(1).with_draft("ann", [1]), "ann")
  expect not allows(with_papers(1), with_papers(1).with_draft("ann", [1, 3]), "ann")
}

test "only a librarian merges references, or undoes that" {
  apart = with_papers(2)
  var merged = copy apart
  merged.catalog.merge(2, 1)
  expect allows(apart, merged, "lib", role: 1) and not allows(apart, merged, "ann")
  expect allows(merged, apart, "lib", role: 1) and not allows(merged, apart, "ann")
}

test "only a librarian keeps papers apart, or undoes that" {
  plain = with_papers(2)
  var apart = copy plain
  apart.catalog.keep_apart(1, 2)
  expect allows(plain, apart, "lib", role: 1) and not allows(plain, apart, "ann")
  expect allows(apart, plain, "lib", role: 1) and not allows(apart, plain, "ann")
}

test "papers that are kept apart are never one" {
  var apart = with_papers(3), merged = with_papers(3)
  apart.catalog.keep_apart(1, 2)
  for id in [1, 2] { merged.catalog.merge(id, 3) }
  both = State { catalog: catalog.with_merges_of(copy apart.catalog, merged.catalog) }
  expect allows(apart, merged, "lib", role: 1) and allows(merged, apart, "lib", role: 1)
  expect not allows(apart, both, "lib", role: 1) and not allows(merged, both, "lib", role: 1)
}

test "a draft is never a duplicate" {
  posted = with_papers(1).with_draft("ann")
  var merged = copy posted
  merged.catalog.withdraw(2)
  merged.catalog.merge(2, 1)
  expect allows(posted, merged, "ann", role: 1)

  // The draft is there along with its merge, as if a merge had skipped its test.
  draft = Draft { posted_by: "ann", posted_at: Moment.epoch(), references: [] }
  both = merged.revised(2, "Draft", draft)
  expect not allows(posted, both, "ann", role: 1)

  // Here it's the draft that changes, and the merge was there already.
  expect not allows(both, both.revised(2, "Draft", Draft { ..draft, references: [1] }), "ann")
}

test "a member posts at most 1,000 drafts" {
  var state = State {}
  for _ in 0..1_000 { state = state.with_draft("ann") }
  expect allows(State {}, state, "ann")
  expect refusal(state, state.with_draft("ann"), "ann") == "You have posted too many drafts."
}

test "an author may take their own name off a paper, and nobody else's" {
  var before = State {}
  draft = Draft { posted_by: "ann", posted_at: Moment.epoch(), references: [] }
  id = before.catalog.post("Draft", ["ann", "bo", "cy"], draft)
  var after = copy before
  after.catalog.remove_author(id, "bo")
  expect allows(before, after, "bo") and not allows(before, after, "cy")
  expect not allows(after, before, "bo")
}

// Ann's only draft, with these authors.
fn State.naming(self, authors: [Text]) -> State {
  var state = if @catalog.drafts.has(1) { copy self } else { @with_draft("ann") }
  state.catalog.revise(1, "Draft", authors, Draft {
    posted_by: "ann",
    posted_at: Moment.epoch(),
    references: [],
  })

  state
}

fn State.denied_by(self, member: Str) -> State {
  var state = copy self
  state.catalog.remove_author(1, member)
  state
}

test "taking one's name off a paper denies it" {
  named = State {}.naming(["ann", "bo"])
  expect allows(named, named.denied_by("bo"), "bo")
    and not allows(named, named.naming(["ann"]), "bo")
}

test "a member denies and consents only for themselves" {
  (plain, denied) = (State {}.naming(["ann"]), State {}.naming(["ann", "bo"]).denied_by("bo"))
  expect allows(plain, denied, "bo") and allows(denied, plain, "bo")
  (other, role) = each(("ann", 0), ("lib", 1))
  expect not allows(plain, denied, other, role) and not allows(denied, plain, other, role)
}

test "nobody else names a member who has denied a paper" {
  denied = State {}.naming(["ann", "bo"]).denied_by("bo").denied_by("ann")
  expect allows(denied, denied.naming(["ann", "cy"]), "ann")
  expect not allows(denied, denied.naming(["ann", "bo"]), "ann")
}

fn State.with_invitation(self, code: u8, name: Str, sent_at: Moment = Moment.epoch()) -> State {
  var state = copy self
  _ = state.invitations.add(saved_state.fake_tx("lib", sent_at, 1), [code; 32], name)
  state
}

test "only a librarian invites, and for seven days" {
  invited = State {}.with_invitation(1, "bo")
  expect allows(State {}, invited, "lib", role: 1)
  expect not allows(State {}, invited, "ann") and not allows(State {}, invited, "")
  expect not allows(invited, State {}.with_invitation(1, "cy"), "ann")
  expect not allows(
    State {},
    State {}.with_invitation(1, "bo", Moment.epoch() + 1s),
    "lib",
    role: 1,
  )
}

fn with_places(places: [(Str, Int)]) -> State {
  var state = State {}
  for (member, place) in places { state.librarian_places.put(member, place) }
  state
}

test "a librarian takes the next place, and keeps it" {
  before = with_places([("lib", 1)])
  expect allows(before, with_places([("lib", 1), ("di", 2)]), "di", role: 1)
  after = each(with_places([("lib", 1), ("di", 1)]), with_places([("lib", 2)]), State {})
  expect not allows(before, after, "lib", role: 1)
}

fn with_shelf(member: Str, owner: Str) -> State {
  var state = State {}
  state.shelves.put(member, Private(owner, Shelf {}))
  state
}

test "a member changes only their own shelf" {
  expect allows(State {}, with_shelf("ann", "ann"), "ann")
  expect not allows(State {}, with_shelf("ann", "ann"), "lib", role: 1)
  expect not allows(with_shelf("ann", "ann"), State {}, "bo")
  expect not allows(State {}, with_shelf("ann", "bo"), "ann")
}

test "a shelf has at most 50,000 papers with each mark" {
  var state = State {}, shelf = Shelf {}
  tx = saved_state.fake_tx("ann", Moment.epoch())
  for id in 1..=50_000 { _ = shelf.dismissed.add(id) }
  state.save_shelf(tx, shelf)
  _ = shelf.dismissed.add(50_001)
  expect state.save_shelf(tx, shelf) fails error.Error { status: 409, .. }
}

test "a member who leaves loses their shelf, and nobody else does" {
  var state = with_shelf("bo", "bo"), tx = saved_state.fake_tx("ann", Moment.epoch())
  state.save_shelf(tx, Shelf {})
  state.remove_member(edit tx, "ann")
  expect state.shelves.all().keys() == ["bo"]
}
