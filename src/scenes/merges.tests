// A librarian merges papers, singly or in batches, and keeps them apart.
import json
import tasks
import server/scenarios { anonymous }
import ./helpers {
  add_paper, apart_listed, apart_text, batch_json, ids_in, keep_apart, log_in, merge, merge_all,
  merge_text, merges_listed, pages_of, post, sign_up, with_server,
}

with scenarios

test "a librarian merges a duplicate and undoes that, and the reference list stays as written" {
  with_server(() => {
    (ann, librarian) = (sign_up("ann"), log_in("lib"))
    fac = add_paper(ann, "Serre, Faisceaux algébriques cohérents")
    id = post(ann, "Sheaves", ["FAC"])
    expect merge(ann, 2, fac) == 403 and merge(librarian, id, fac) == 409
    expect merge(librarian, 2, fac) == 204
    expect ann.get("/drafts/{id}").json_at("references")
      == `[{"id":2,"title":"FAC","merged_into":1}]`
    expect ann.get("/papers/2").int_at("merged_into") == fac
    expect ann.get("/papers/{fac}").int_at("duplicates.0.id") == 2
    expect ann.delete("/merges/2").status() == 403
    expect librarian.delete("/merges/2").status() == 204
    expect librarian.delete("/merges/2").status() == 404
    expect ann.get("/drafts/{id}").json_at("references") == `[{"id":2,"title":"FAC"}]`
  })
}

test "of two opposite merges at the same time, one is refused" {
  with_server(() => {
    librarian = log_in("lib")
    ids = [add_paper(librarian, "FAC"), add_paper(librarian, "F.A.C.")]
    statuses =
      simulate(only: [], () => tasks.map_index(2, i => merge(librarian, ids[i], ids[1 - i])))
    expect statuses.sorted() == [204, 409]
  })
}

test "a librarian lists the merges as they were named" {
  with_server(() => {
    (ann, librarian) = (sign_up("ann"), log_in("lib"))
    expect librarian.get("/merges").body == `{"items":[]}`
    for citation in ["FAC", "F.A.C.", "Faisceaux"] { _ = add_paper(ann, citation) }
    expect merge(librarian, 3, 2) == 204 and merge(librarian, 2, 1) == 204
    expect merges_listed(librarian) == ["3>2", "2>1"]
    expect librarian.get("/merges").json_at("items.0")
      == `{"duplicate":{"id":3,"title":"Faisceaux"},"into":{"id":2,"title":"F.A.C."}}`
    expect ann.get("/merges").status() == 403 and anonymous().get("/merges").status() == 401
  })
}

test "the merges come in pages, which have each once" {
  set_time_limit(120s)
  with_server(() => {
    librarian = log_in("lib")
    citations = List.filled_by(502, at => "Paper {at}")
    _ = post(librarian, "Survey", citations.map(citation => citation[..]))
    for id in 2..=501 { expect merge(librarian, id, 1) == 204 }
    all = List.filled_by(501, at => "{502 - at}>1")
    expect pages_of(librarian, "/merges", merge_text) == [all[1..]]
    expect merge(librarian, 502, 1) == 204
    expect pages_of(librarian, "/merges", merge_text) == [all[..500], all[500..]]
  })
}

test "a batch is done in order, can be sent again, and is undone singly" {
  with_server(() => {
    (ann, librarian) = (sign_up("ann"), log_in("lib"))
    _ = post(ann, "Sheaves", ["A", "B", "C", "D"])
    pairs = [(4, 3), (3, 2), (4, 3), (2, 1)]
    expect merge_all(ann, pairs).status() == 403 and merge_all(anonymous(), pairs).status() == 401
    for _ in 0..2 {
      expect merge_all(librarian, pairs).status() == 204
      expect merges_listed(librarian) == ["4>3", "3>2", "2>1"]
      expect ids_in(ann.get("/papers/1"), "duplicates") == [2, 3, 4]
    }

    expect librarian.delete("/merges/3").status() == 204
    expect ann.get("/papers/4").int_at("merged_into") == 3
  })
}

test "a refused batch gets the single merge's reply with its index, and merges nothing" {
  (duplicate, into, status, code) = each(
    (3, 9, 404, "not_found"),
    (4, 3, 409, "is_draft"),
    (2, 3, 409, "already_merged"),
    (1, 2, 409, "same_paper"),
    (3, 1, 409, "kept_apart"),
  )

  with_server(() => {
    librarian = log_in("lib")
    _ = post(librarian, "Sheaves", ["A", "B", "C"])
    expect keep_apart(librarian, 2, 3) == 204
    reply = merge_all(librarian, [(2, 1), (duplicate, into), (3, 3)])
    expect reply.status() == status and reply.text_at("error") == code
    expect merges_listed(librarian).is_empty()

    expect merge(librarian, 2, 1) == 204
    single = librarian.put("/merges/{duplicate}", json.object().put("into", into).finish())
    expect reply.body == single.body.trim_suffix("}") + `,"index":1}`
  })
}

test "a batch has 1 to 1,000 pairs" {
  set_time_limit(120s)
  with_server(() => {
    librarian = log_in("lib")
    citations = List.filled_by(1_000, at => "Paper {at}")
    draft = post(librarian, "Survey", citations.map(citation => citation[..]))
    chain = List.filled_by(1_000, at => (at + 1, at + 2))
    expect merge_all(librarian, []).status() == 400
    expect merge_all(librarian, chain + [(1, 2)]).status() == 400
    expect merge_all(librarian, [(1, 2), (0, 2)]).status() == 400
    indented = json.pretty(batch_json(chain)).replace("  ", "    ")
    expect librarian.post("/merges", indented).status() == 204
    expect librarian.get("/papers/{draft}").int_at("duplicates.size") == 1_000
  })
}

test "whatever fails, a batch is saved whole or not at all" {
  with_server(() => {
    librarian = log_in("lib")
    _ = post(librarian, "Sheaves", ["A", "B", "C", "D"])
    reply = simulate(() => merge_all(librarian, [(4, 3), (3, 2), (2, 1)]))
    saved = merges_listed(librarian)
    if reply.end is :status(204) or not saved.is_empty() {
      expect saved == ["4>3", "3>2", "2>1"]
      expect ids_in(librarian.get("/papers/1"), "duplicates") == [2, 3, 4]
    }
  })
}

test "a librarian keeps two papers apart, in either order, and undoes that" {
  with_server(() => {
    (ann, librarian) = (sign_up("ann"), log_in("lib"))
    _ = post(ann, "Sheaves", ["A", "B", "C"])
    expect keep_apart(librarian, 2, 1) == 204 and keep_apart(librarian, 1, 2) == 204
    expect librarian.get("/apart").body
      == `{"items":[{"a":{"id":1,"title":"A"},"b":{"id":2,"title":"B"}}]}`
    expect keep_apart(librarian, 1, 9) == 404 and keep_apart(librarian, 9, 9) == 404
    expect keep_apart(ann, 1, 3) == 403 and ann.delete("/apart/1/2").status() == 403

    // What's merged with either is apart too, but the record is of the two that were named.
    expect merge(librarian, 1, 3) == 204 and keep_apart(librarian, 1, 3) == 409
    expect merge(librarian, 2, 3) == 409 and merge(librarian, 3, 2) == 409
    expect librarian.delete("/apart/2/3").status() == 404 and apart_listed(librarian) == ["1/2"]
    expect librarian.delete("/apart/2/1").status() == 204 and merge(librarian, 2, 3) == 204
  })
}

test "the pairs that are kept apart come in pages, even if a page ends within one paper's" {
  set_time_limit(120s)
  with_server(() => {
    librarian = log_in("lib")
    citations = List.filled_by(301, at => "Paper {at}" + "𝔸".repeat(990))
    _ = post(librarian, "Survey", citations.map(citation => citation[..]))
    var all = List<Text>()
    for b in [302, 301] {
      for a in reverse 1..=300 {
        if all.size == 500 { expect pages_of(librarian, "/apart", apart_text) == [all] }
        expect keep_apart(librarian, a, b) == 204
        all.push("{a}/{b}")
      }
    }

    expect pages_of(librarian, "/apart", apart_text) == [all[..500], all[500..]]
  })
}

test "of a batch, a merge and a record at the same time, one is refused and the rest are whole" {
  with_server(() => {
    librarian = log_in("lib")
    _ = post(librarian, "Sheaves", ["A", "B", "C", "D"])
    calls = [
      librarian.new_request("POST", "/merges", batch_json([(4, 3), (3, 2)])),
      librarian.new_request("PUT", "/merges/2", `{"into":1}`),
      librarian.new_request("PUT", "/apart/1/4", ""),
    ]

    statuses = simulate(only: [], () => tasks.map_index(3, at => calls[at].send().status()))
    expect statuses.sorted() == [204, 204, 409]
    expect (merges_listed(librarian) + apart_listed(librarian)).join(" ")
      == ["2>1 1/4", "4>3 3>2 1/4", "4>3 3>2 2>1"][statuses.find(409) else panic("one is refused")]
  })
}
