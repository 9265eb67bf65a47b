// The drafts that a reader is recommended.
import server/scenarios { day, wait }
import ./helpers {
  add_paper, ids_in, log_in, mark, merge, post, recommended, sign_up, tray_of, with_server,
}

with scenarios

test "the feed lists the closest drafts first, each with its path" {
  with_server(() => {
    (ann, bo) = (sign_up("ann"), sign_up("bo"))
    sheaves = post(ann, "Sheaves", ["FAC", "Tohoku"])
    far = post(bo, "Knots", ["SGA 1"])
    near = post(bo, "Stacks", ["FAC", "SGA 1"])
    nearest = post(bo, "Topoi", ["FAC", "Tohoku"])
    _ = post(bo, "Primes", ["Hardy and Wright"])
    expect recommended(ann) == [nearest, near, far] and recommended(ann, "?limit=1") == [nearest]

    feed = ann.get("/feed")
    expect feed.text_at("week") == "2027-03-01"
    expect feed.json_at("recommendations.1.authors") == `["bo"]`
    expect feed.int_at("recommendations.0.score") > feed.int_at("recommendations.1.score")
    expect feed.int_at("recommendations.2.from.id") == sheaves
    steps = List.filled_by(feed.int_at("recommendations.2.path.size"), at => {
      link = "recommendations.2.path.{at}"
      "{feed.text_at("{link}.citing.title")} > {feed.text_at("{link}.cited.title")}"
    })

    expect steps.join(", ") == "Sheaves > FAC, Stacks > FAC, Stacks > SGA 1, Knots > SGA 1"
  })
}

test "a saved paper starts a feed, equal scores go earliest first, and each week is apart" {
  with_server(() => {
    (ann, bo) = (sign_up("ann"), sign_up("bo"))
    ids = [1h, 1h, 7 * day].map(pause => {
      wait(pause)
      post(bo, "Draft", ["FAC"])
    })

    expect recommended(ann).is_empty()
    mark(ann, "saved", add_paper(ann, "FAC"))
    expect recommended(ann) == [ids[2]] and recommended(ann, "?week=2027-03-07") == ids[..2]
    earlier = ann.get("/feed?week=2027-03-01")
    expect earlier.int_at("recommendations.0.score") == earlier.int_at("recommendations.1.score")
    expect recommended(ann, "?week=9999-12-31").is_empty()
    for week in ["0000-01-01", "2027-02-30"] { expect ann.get("/feed?week={week}").status() == 400 }
  })
}

test "a draft that the reader wrote or dismissed isn't recommended, even under another name" {
  with_server(() => {
    (ann, bo, librarian) = (sign_up("ann"), sign_up("bo"), log_in("lib"))
    _ = post(bo, "With Ann", ["FAC"], ["ann"])
    ids = List.filled_by(4, _ => post(bo, "Draft", ["FAC"]))
    expect recommended(ann) == ids
    mark(ann, "dismissed", ids[0])
    for (word, id) in [("dismissed", ids[1]), ("wrote", ids[2])] {
      alias = add_paper(ann, "Another name for {id}")
      mark(ann, word, alias)
      expect merge(librarian, alias, id) == 204
    }

    expect recommended(ann) == [ids[3]]
    expect ann.delete("/me/dismissed/{ids[0]}").status() == 204
    expect recommended(ann) == [ids[0], ids[3]]
  })
}

test "the limit cuts the recommendations short, and never the tray" {
  with_server(() => {
    (ann, bo) = (sign_up("ann"), sign_up("bo"))
    sheaves = post(ann, "Sheaves", ["FAC"])

    // There's one more of each than the largest limit.
    near = List.filled_by(201, _ => post(bo, "Near", ["FAC"]))
    citing = List.filled_by(201, _ => post(bo, "Citing", ["{sheaves}"])).reversed()
    for (query, count) in [("?limit=1", 1), ("", 20), ("?limit=200", 200)] {
      feed = ann.get("/feed{query}")
      expect ids_in(feed, "recommendations") == near[..count] and ids_in(feed, "tray") == citing
    }

    expect tray_of(ann) == citing
    for limit in [0, 201] { expect ann.get("/feed?limit={limit}").status() == 400 }
  })
}
