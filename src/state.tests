// These tests break each rule in `State.rules` on purpose. The routes never do, so nothing else
// would notice if a rule were weakened or removed.

fn allows(before: State, after: State, member: Str, role: Int = 0) -> Bool {
  var tx = saved_state.fake_tx(member, Moment.epoch(), role)
  saved_state.run_rules(before, after, edit tx)
  tx.broken_rule is none
}

fn with_papers(count: Int) -> State {
  var state = State {}
  for number in 1..=count { _ = state.catalog.find_or_add("Paper {number}", "ann") }
  state
}

test "a paper is never removed" {
  expect allows(with_papers(1), with_papers(2), "ann")
  expect not allows(with_papers(2), with_papers(1), "ann")
}

test "a member adds at most 100,000 papers" {
  set_time_limit(120s)
  full = with_papers(100_000)
  var over = copy full
  _ = over.catalog.find_or_add("One more", "ann")
  expect allows(State {}, full, "ann") and not allows(full, over, "ann")
}

fn State.with_draft(
  self,
  member: Str,
  references: [catalog.PaperId] = [],
  posted_at: Moment = Moment.epoch(),
) -> State {
  var state = copy self
  _ = state.catalog.post("Draft", Draft { posted_by: member, posted_at, references })
  state
}

test "a draft is posted in its poster's name, at the time of posting" {
  expect allows(State {}, State {}.with_draft("ann"), "ann")
  expect not allows(State {}, State {}.with_draft("ann"), "bo")
  expect not allows(State {}, State {}.with_draft("ann", posted_at: Moment.epoch() + 1h), "ann")
}

test "a reference list names papers in the catalog" {
  expect allows(with_papers(1), with_papers(1).with_draft("ann", [1]), "ann")
  expect not allows(with_papers(1), with_papers(1).with_draft("ann", [1, 3]), "ann")
}

test "a member posts at most 1,000 drafts" {
  var state = State {}
  for _ in 0..1_000 { state = state.with_draft("ann") }
  expect allows(State {}, state, "ann") and not allows(state, state.with_draft("ann"), "ann")
}
