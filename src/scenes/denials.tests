// A member takes their name off a draft, and consents to being named again.
import tasks
import server/scenarios { TestClient, anonymous, kill, start }
import ./helpers {
  add_paper, colleagues_of, consent, deny, draft_json, log_in, mark, merge, post, sign_up,
  suggested, with_server,
}

with scenarios

// Returns the draft's authors after the revision.
fn revise_coauthors(poster: TestClient, id: Int, coauthors: [Text]) -> Text {
  expect poster.put("/drafts/{id}", draft_json("A proof of RH", [], coauthors)).status() == 204
  poster.get("/drafts/{id}").json_at("authors")
}

test "no revision names a coauthor who has denied the draft, until they consent" {
  with_server(() => {
    (ann, bo, cy) = (sign_up("ann"), sign_up("bo"), sign_up("cy"))
    expect post(bo, "A proof of RH", [], ["cy"]) == 1
    for member in [cy, ann] { deny(member, 1) }
    kill()
    start([])
    expect revise_coauthors(bo, 1, ["cy", "ann"]) == `["bo","ann"]`
    expect colleagues_of(bo, 1) == ["ann wrote 0", "bo wrote 0"]
    expect revise_coauthors(bo, 1, []) == `["bo"]` and revise_coauthors(bo, 1, ["cy"]) == `["bo"]`
    mark(cy, "wrote", 1)
    expect consent(bo, 1) == 204 and consent(log_in("lib"), 1) == 204
    expect revise_coauthors(bo, 1, ["cy"]) == `["bo"]`

    expect consent(cy, 1) == 204 and bo.get("/drafts/1").json_at("authors") == `["bo"]`
    expect revise_coauthors(bo, 1, ["cy"]) == `["bo","cy"]`
    deny(cy, 1)
    expect revise_coauthors(bo, 1, ["cy"]) == `["bo"]`
    deny(bo, 1)
    expect bo.get("/drafts/1").json_at("authors") == "[]"
    expect revise_coauthors(bo, 1, ["cy"]) == `["bo"]`

    expect consent(cy, 99) == 404 and consent(cy, add_paper(cy, "FAC")) == 404
    expect consent(anonymous(), 1) == 401
    expect bo.delete("/drafts/1").status() == 204 and consent(cy, 1) == 404
  })
}

test "a denial and a revision at the same time leave the coauthor off, in either order" {
  with_server(() => {
    (bo, cy) = (sign_up("bo"), sign_up("cy"))
    id = post(bo, "A proof of RH", [], ["cy"])
    _ = simulate(only: [], () => tasks.map_index(2, at => {
      if at == 0 { deny(cy, id) } else { _ = revise_coauthors(bo, id, ["cy"]) }
    }))

    expect bo.get("/drafts/{id}").json_at("authors") == `["bo"]`
  })
}

test "a denial doesn't follow a draft that's posted again, unless it's made after they're merged" {
  with_server(() => {
    (bo, cy, librarian) = (sign_up("bo"), sign_up("cy"), log_in("lib"))
    expect post(bo, "Moduli of sheaves", [], ["cy"]) == 1
    deny(cy, 1)
    expect bo.delete("/drafts/1").status() == 204
    expect post(bo, "Moduli of sheaves", [], ["cy"]) == 2
    expect bo.get("/drafts/2").json_at("authors") == `["bo","cy"]`
    expect suggested(librarian) == ["1>2 title"] and merge(librarian, 1, 2) == 204
    expect revise_coauthors(bo, 2, ["cy"]) == `["bo","cy"]`

    deny(cy, 1)
    expect bo.get("/drafts/2").json_at("authors") == `["bo"]`
    expect revise_coauthors(bo, 2, ["cy"]) == `["bo"]`
  })
}
