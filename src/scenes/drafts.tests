// Posting, showing, revising and withdrawing drafts.
import tasks
import server/scenarios { anonymous, day, wait }
import ./helpers { add_paper, draft_json, invite, log_in, marked, post, sign_up, with_server }

with scenarios

test "a draft is shown with its authors and its reference list" {
  with_server(() => {
    (ann, bo) = (sign_up("ann"), sign_up("bo"))
    fac = add_paper(bo, "Serre, FAC")
    id = post(ann, "Sheaves", ["serre,  FAC", "Tohoku", "{fac}"], ["bo", "ann", "bo"])
    shown = bo.get("/drafts/{id}")
    expect shown.text_at("title") == "Sheaves" and shown.json_at("authors") == `["ann","bo"]`
    expect shown.json_at("references")
      == `[{"id":1,"title":"Serre, FAC"},{"id":2,"title":"Tohoku"}]`
    expect bo.get("/drafts/{fac}").status() == 404
    expect anonymous().get("/drafts/{id}").status() == 401
  })
}

test "a member with an @ in their name can be a coauthor, once they've joined" {
  with_server(() => {
    ann = sign_up("ann")
    _ = invite("cy@example.org")
    expect ann.post("/drafts", draft_json("Sheaves", [], ["cy@example.org"])).status() == 400
    cy = sign_up("cy@example.org")
    id = post(ann, "Sheaves", [], ["cy@example.org"])
    expect marked(cy, "wrote") == [id]
    expect ann.put("/drafts/{id}", draft_json("Stacks", [], ["CY@example.org"])).status() == 204
    expect ann.get("/drafts/{id}").json_at("authors") == `["ann","cy@example.org"]`
  })
}

test "a draft that names an unknown paper or member is refused, and leaves nothing behind" {
  with_server(() => {
    ann = sign_up("ann")
    expect ann.post("/drafts", draft_json("Sheaves", ["Tohoku", "7"])).status() == 400
    expect ann.post("/drafts", draft_json("Sheaves", ["Tohoku"], ["nobody"])).status() == 400
    expect ann.post("/drafts", `{"title":"T","references":[],"url":"javascript:x"}`).status() == 400
    expect add_paper(ann, "Serre, FAC") == 1
  })
}

test "a long reference list is accepted if its JSON escapes each letter, as Python's does" {
  with_server(() => {
    citation = "ж".repeat(1_000)
    body = draft_json("Sheaves", List.filled(850, citation[..]))
    expect sign_up("ann").post("/drafts", body.replace("ж", `\u0436`)).status() == 201
  })
}

test "only its poster revises a draft, and it keeps its date" {
  with_server(() => {
    (ann, bo) = (sign_up("ann"), sign_up("bo"))
    id = post(ann, "Sheaves", ["Tohoku"], ["bo"])
    posted_at = ann.get("/drafts/{id}").text_at("posted_at")
    wait(day)
    revision = draft_json("Stacks", ["SGA 1"])
    expect bo.put("/drafts/{id}", revision).status() == 403
    expect log_in("lib").put("/drafts/{id}", revision).status() == 403
    expect ann.put("/drafts/{id}", revision).status() == 204
    shown = bo.get("/drafts/{id}")
    expect shown.text_at("title") == "Stacks" and shown.text_at("posted_at") == posted_at
    expect shown.json_at("references") == `[{"id":3,"title":"SGA 1"}]`
  })
}

test "its poster or a librarian withdraws a draft, and citations of it stay" {
  with_server(() => {
    (ann, bo) = (sign_up("ann"), sign_up("bo"))
    first = post(ann, "Sheaves", [])
    second = post(bo, "Stacks", ["{first}"])
    expect bo.delete("/drafts/{first}").status() == 403
    expect ann.delete("/drafts/{first}").status() == 204
    expect ann.get("/drafts/{first}").status() == 404
    expect ann.get("/drafts/{second}").text_at("references.0.title") == "Sheaves"
    paper = bo.get("/papers/{first}")
    expect paper.json_at("authors") == `["ann"]` and paper.json_at("is_draft") == "false"
    expect log_in("lib").delete("/drafts/{second}").status() == 204
  })
}

test "members who cite a new paper at the same time share one entry for it" {
  with_server(() => {
    posters = [sign_up("ann"), sign_up("bo"), sign_up("cy")]
    ids = simulate(only: [], () => tasks.map_index(3, i => post(posters[i], "Draft", ["Tohoku"])))
    expect ids.sorted() == [2, 3, 4]
    expect ids.all(id => posters[0].get("/drafts/{id}").int_at("references.0.id") == 1)
  })
}

test "a draft has its own title, authors and date wherever it's shown" {
  with_server(() => {
    (ann, bo) = (sign_up("ann"), sign_up("bo"))
    _ = sign_up("cy")
    sheaves = post(ann, "Sheaves", ["FAC"])
    wait(1h)
    stacks = post(bo, "Stacks", ["{sheaves}"], ["cy"])
    wait(1h)
    sent = `{"title":"Knots","abstract":"On knots","url":"https://example.org/k","references":[{"citation":"FAC"}]}`
    knots = ann.get("/drafts/{bo.post("/drafts", sent).int_at("id")}")
    expect knots.text_at("abstract") == "On knots"
      and knots.text_at("url") == "https://example.org/k"

    for (path, entry, title, authors, hour) in [
      ("/feed", "recommendations.0.", "Knots", `["bo"]`, 11),
      ("/feed", "tray.0.", "Stacks", `["bo","cy"]`, 10),
      ("/tray", "items.0.", "Stacks", `["bo","cy"]`, 10),
      ("/drafts/{stacks}", "", "Stacks", `["bo","cy"]`, 10),
    ] {
      shown = ann.get(path)
      expect shown.text_at("{entry}title") == title and shown.json_at("{entry}authors") == authors
      expect shown.text_at("{entry}posted_at").starts_with("2027-03-01T{hour}:00")
    }
  })
}
