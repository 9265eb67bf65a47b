// The drafts that cite a reader.
import tasks
import server/scenarios { day, wait }
import ./helpers {
  add_paper, draft_json, ids_in, log_in, mark, merge, post, recommended, sign_up, suggested,
  tray_of, with_server,
}

with scenarios

test "a draft that cites a reader several times is in their tray once" {
  with_server(() => {
    (ann, bo) = (sign_up("ann"), sign_up("bo"))
    (thesis, sheaves) = (add_paper(ann, "Ann, Thesis"), post(ann, "Sheaves", []))
    mark(ann, "wrote", thesis)
    stacks = post(bo, "Stacks", ["Tohoku", "ann, thesis", "{sheaves}"])
    _ = post(bo, "Knots", ["Tohoku"])
    expect tray_of(ann) == [stacks] and tray_of(bo).is_empty()
    expect ann.get("/tray").int_at("items.0.link.cited.id") == thesis
  })
}

test "a draft reaches the tray when a claim, a merge or a revision makes it cite the reader" {
  with_server(() => {
    (ann, bo) = (sign_up("ann"), sign_up("bo"))
    (thesis, duplicate) = (add_paper(ann, "Ann, Thesis"), add_paper(bo, "Ann, PhD thesis"))
    (first, second) = (post(bo, "Stacks", ["{thesis}"]), post(bo, "Knots", ["{duplicate}"]))
    third = post(bo, "Primes", [])
    wait(20 * day)
    expect tray_of(ann).is_empty()
    mark(ann, "wrote", thesis)
    expect tray_of(ann) == [first]
    expect merge(log_in("lib"), duplicate, thesis) == 204 and tray_of(ann) == [second, first]
    expect ann.get("/tray").int_at("items.0.link.listed_as.id") == duplicate
    expect bo.put("/drafts/{third}", draft_json("Primes", ["{thesis}"])).status() == 204
    expect tray_of(ann) == [third, second, first]
  })
}

test "the tray keeps a draft that the reader wrote, dismissed or has seen, and says so" {
  with_server(() => {
    (ann, bo) = (sign_up("ann"), sign_up("bo"))
    sheaves = post(ann, "Sheaves", [])
    (sequel, stacks) = (post(ann, "Sheaves II", ["{sheaves}"]), post(bo, "Stacks", ["{sheaves}"]))
    mark(ann, "dismissed", stacks)
    expect ann.put("/tray/{stacks}/seen", "").status() == 204
    expect bo.put("/tray/{stacks}/seen", "").status() == 404
    expect ann.delete("/drafts/{sheaves}").status() == 204  // She still wrote it.
    shown = ann.get("/tray")
    expect ids_in(shown, "items") == [stacks, sequel]
    for (flag, on, off) in [("is_seen", 0, 1), ("is_dismissed", 0, 1), ("is_own", 1, 0)] {
      expect shown.json_at("items.{on}.{flag}") == "true"
      expect shown.json_at("items.{off}.{flag}") == "false"
    }
  })
}

// This runs many times, with a crash, a power loss, a full disk or a failed sync at each write.
test "whatever fails, an acknowledged draft reaches the tray, and a retry doesn't add it twice" {
  with_server(() => {
    (ann, bo) = (sign_up("ann"), sign_up("bo"))
    body = draft_json("Stacks", ["{post(ann, "Sheaves", [])}", "Tohoku"])
    posters = List.filled_by(3, at => bo.with_header("idempotency-key", "key-{at}"))
    replies = simulate(() => tasks.map_index(3, at => posters[at].post("/drafts", body)))
    arrived = tray_of(ann)
    for reply in replies {
      if reply.end is :status(201) { expect arrived.has(reply.int_at("id")) }
    }

    retried = posters.map(poster => poster.post("/drafts", body).int_at("id"))
    expect tray_of(ann) == retried.sorted().reversed()
  })
}

test "a citing draft stays in the feed's tray until it's seen, and never comes back" {
  with_server(() => {
    (ann, bo) = (sign_up("ann"), sign_up("bo"))
    sheaves = post(ann, "Sheaves", ["FAC"])
    stacks = post(bo, "Stacks", ["{sheaves}", "FAC"])
    expect recommended(ann).is_empty() and ids_in(ann.get("/feed"), "tray") == [stacks]
    wait(14 * day)
    expect ids_in(ann.get("/feed"), "tray") == [stacks]
    expect ann.put("/tray/{stacks}/seen", "").status() == 204
    for reference in ["FAC", "{sheaves}"] {
      expect bo.put("/drafts/{stacks}", draft_json("Stacks", [reference])).status() == 204
      expect ids_in(ann.get("/feed"), "tray").is_empty()
    }
  })
}

test "a long tray and a long list of papers come in pages, which have each entry once" {
  set_time_limit(120s)
  with_server(() => {
    (ann, bo) = (sign_up("ann"), sign_up("bo"))
    sheaves = post(ann, "Sheaves", [])
    citing = List.filled_by(501, _ => post(bo, "Citing", ["{sheaves}"], ["ann"]))
    for (path, all) in [("/tray", citing.reversed()), ("/me/wrote", [sheaves] + citing)] {
      first = ann.get(path)
      second = ann.get("{path}?from={first.int_at("next")}")
      expect ids_in(first, "items") == all[..500] and ids_in(second, "items") == all[500..]
      expect not second.contains("next")
    }

    // The feed has the newest of those unseen, and an older one takes the place of one that's seen.
    feed = ann.get("/feed")
    expect ids_in(feed, "tray") == citing[1..].reversed() and feed.int_at("tray_next") == citing[0]
    expect ann.put("/tray/{citing[500]}/seen", "").status() == 204
    later = ann.get("/feed")
    expect ids_in(later, "tray") == citing[..500].reversed() and not later.contains("tray_next")
  })
}

test "a paper that two coauthors each post is in the tray twice, until one is withdrawn" {
  with_server(() => {
    (ann, bo, cy, librarian) = (sign_up("ann"), sign_up("bo"), sign_up("cy"), log_in("lib"))
    expect post(ann, "Sheaves", []) == 1
    expect post(bo, "Moduli of stacks", ["1"]) == 2 and post(cy, "Moduli of stacks", ["1"]) == 3
    expect tray_of(ann) == [3, 2] and suggested(librarian).is_empty()
    expect ann.put("/tray/3/seen", "").status() == 204
    mark(ann, "dismissed", 3)

    expect cy.delete("/drafts/3").status() == 204 and suggested(librarian) == ["3>2 title"]
    expect merge(librarian, 3, 2) == 204 and tray_of(ann) == [2]
    shown = ann.get("/tray")
    expect shown.json_at("items.0.is_dismissed") == "true"
    expect shown.json_at("items.0.is_seen") == "false"
  })
}
