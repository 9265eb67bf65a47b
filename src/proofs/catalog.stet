// Lemmas about chains of merges.
part of catalog

// A chain that has ended can be read from either its first link or its second.
proof fn chain_step(merges: Merges, id: PaperId, end: PaperId) {
  claim if merges.row(id) is some(merge) {
    chain_ends_at(merges, id, end) == chain_ends_at(merges, merge.into, end)
  } else {
    chain_ends_at(merges, id, end) == (id == end)
  }

  if merges.row(id) is some(merge) {
    prove every steps: Steps {
      if ends_within(merges, id, end, steps.count) { chain_ends_at(merges, merge.into, end) }
    } by {
      has_ended(merges, merge.into, end, Steps { count: steps.count - 1 })
    }

    prove every steps: Steps {
      if ends_within(merges, merge.into, end, steps.count) and steps.count >= 0 {
        chain_ends_at(merges, id, end)
      }
    } by {
      has_ended(merges, id, end, Steps { count: steps.count + 1 })
    }
  } else {
    has_ended(merges, id, end, Steps { count: 0 })
  }
}

proof fn has_ended(merges: Merges, id: PaperId, end: PaperId, steps: Steps) {
  claim if steps.count >= 0 and ends_within(merges, id, end, steps.count) {
    chain_ends_at(merges, id, end)
  }
}

proof fn one_end(merges: Merges, id: PaperId, a: PaperId, b: PaperId, to_a: Int, to_b: Int) {
  decreases max(to_a, 0)
  claim if ends_within(merges, id, a, to_a) and ends_within(merges, id, b, to_b) {
    a == b and merges.row(a) is none
  }

  if merges.row(id) is some(merge) and to_a > 0 {
    one_end(merges, merge.into, a, b, to_a - 1, to_b - 1)
  }
}

proof fn chain_has_one_end(merges: Merges, id: PaperId, a: PaperId, b: PaperId) {
  claim if chain_ends_at(merges, id, a) and chain_ends_at(merges, id, b) {
    a == b and merges.row(a) is none
  }

  prove every to_a: Steps, to_b: Steps {
    if ends_within(merges, id, a, to_a.count) and ends_within(merges, id, b, to_b.count) {
      a == b and merges.row(a) is none
    }
  } by {
    one_end(merges, id, a, b, to_a.count, to_b.count)
  }
}

proof fn other_chain_stays(
  was: Merges,
  now: Merges,
  changed: PaperId,
  id: PaperId,
  end: PaperId,
  steps: Int,
) {
  require every other: PaperId { other == changed or now.row(other) == was.row(other) }
  require not chain_ends_at(was, changed, end)
  require steps >= 0
  decreases steps
  claim if ends_within(was, id, end, steps) { ends_within(now, id, end, steps) }

  if was.row(id) is some(merge) and steps > 0 {
    other_chain_stays(was, now, changed, merge.into, end, steps - 1)
  }
}

// Changing a link of one chain leaves alone the chains that end elsewhere.
proof fn other_chains_stay(was: Merges, now: Merges, changed: PaperId, former: PaperId) {
  require every other: PaperId { other == changed or now.row(other) == was.row(other) }
  require chain_ends_at(was, changed, former)
  claim every id: PaperId, end: PaperId {
    if end != former and chain_ends_at(was, id, end) { chain_ends_at(now, id, end) }
  }

  prove every id: PaperId, end: PaperId, steps: Steps {
    if end != former and steps.count >= 0 and ends_within(was, id, end, steps.count) {
      ends_within(now, id, end, steps.count)
    }
  } by {
    chain_has_one_end(was, changed, former, end)
    other_chain_stays(was, now, changed, id, end, steps.count)
  }
}

// Where a chain ends doesn't depend on the `canonical` papers that are stored along it.
proof fn same_links_same_ends(was: Merges, now: Merges) {
  require has_same_links(was, now)
  claim every id: PaperId, end: PaperId {
    chain_ends_at(was, id, end) == chain_ends_at(now, id, end)
  }
}

proof fn chain_goes_on(
  was: Merges,
  now: Merges,
  id: PaperId,
  end: PaperId,
  last: PaperId,
  steps: Int,
) {
  require every other: PaperId {
    was.row(other) is none or now.row(other)?.into == was.row(other)?.into
  }

  require chain_ends_at(now, end, last)
  decreases max(steps, 0)
  claim if ends_within(was, id, end, steps) { chain_ends_at(now, id, last) }

  if was.row(id) is some(merge) and steps > 0 {
    chain_goes_on(was, now, merge.into, end, last, steps - 1)
    chain_step(now, id, last)
  }
}

// With more links, a chain passes its former end, and ends where that paper's does.
proof fn more_links_go_on(fewer: Merges, more: Merges, id: PaperId, end: PaperId, last: PaperId) {
  require every other: PaperId {
    fewer.row(other) is none or more.row(other)?.into == fewer.row(other)?.into
  }

  claim if chain_ends_at(fewer, id, end) and chain_ends_at(more, end, last) {
    chain_ends_at(more, id, last)
  }

  prove every steps: Steps {
    if ends_within(fewer, id, end, steps.count) and chain_ends_at(more, end, last) {
      chain_ends_at(more, id, last)
    }
  } by {
    chain_goes_on(fewer, more, id, end, last, steps.count)
  }
}

// A new link takes the chains that ended at `duplicate` on to `canonical`, and leaves the others.
proof fn link_moves_ends(
  was: Merges,
  now: Merges,
  duplicate: PaperId,
  into: PaperId,
  canonical: PaperId,
) {
  require every other: PaperId { other == duplicate or now.row(other) == was.row(other) }
  require was.row(duplicate) is none and now.row(duplicate)?.into == into
  require chain_ends_at(was, into, canonical) and canonical != duplicate
  claim every id: PaperId, end: PaperId {
    if chain_ends_at(was, id, end) { chain_ends_at(now, id, moved(end, duplicate, canonical)) }
  }

  other_chains_stay(was, now, duplicate, duplicate)
  chain_step(now, duplicate, canonical)
  prove every id: PaperId {
    if chain_ends_at(was, id, duplicate) { chain_ends_at(now, id, canonical) }
  } by {
    more_links_go_on(was, now, id, duplicate, canonical)
  }
}
