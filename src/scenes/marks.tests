// The papers that a member marks. main.tests has the scenes that try every route for a leak.
import tasks
import server/scenarios { checkpoint, wait }
import ./helpers { add_paper, log_in, mark, marked, merge, post, sign_up, with_server }

with scenarios

test "a mark follows its paper through a merge, and back" {
  with_server(() => {
    (ann, librarian) = (sign_up("ann"), log_in("lib"))
    (fac, duplicate) = (add_paper(ann, "FAC"), add_paper(ann, "F.A.C."))
    mark(ann, "saved", duplicate)
    mark(ann, "dismissed", duplicate)
    expect merge(librarian, duplicate, fac) == 204 and marked(ann, "saved") == [fac]
    expect ann.delete("/me/dismissed/{fac}").status() == 204
    expect librarian.delete("/merges/{duplicate}").status() == 204
    expect marked(ann, "saved") == [duplicate] and marked(ann, "dismissed").is_empty()
    expect ann.put("/me/saved/9", "").status() == 404 and ann.get("/me/liked").status() == 404
  })
}

test "a member's own papers are those that name them or that they claim, until they deny it" {
  with_server(() => {
    (ann, bo) = (sign_up("ann"), sign_up("bo"))
    (thesis, draft) = (add_paper(bo, "Bo, Thesis"), post(ann, "Sheaves", [], ["bo"]))
    mark(bo, "wrote", thesis)
    expect marked(bo, "wrote") == [thesis, draft] and marked(ann, "wrote") == [draft]
    expect bo.delete("/me/wrote/{draft}").status() == 204 and marked(bo, "wrote") == [thesis]
    expect ann.get("/drafts/{draft}").json_at("authors") == `["ann"]`
  })
}

test "marks that are made at the same time are all kept" {
  with_server(() => {
    ann = sign_up("ann")
    ids = List.filled_by(3, at => add_paper(ann, "Paper {at}"))
    _ = simulate(only: [], () => tasks.map_index(3, at => mark(ann, "saved", ids[at])))
    expect marked(ann, "saved") == ids
  })
}

test "the log doesn't say which paper a member has marked" {
  with_server(() => {
    ann = sign_up("ann")
    id = post(ann, "Sheaves", ["{post(ann, "Stacks", [])}"])
    since = checkpoint()
    for word in ["wrote", "saved", "dismissed"] { mark(ann, word, id) }
    expect ann.delete("/me/saved/{id}").status() == 204
    expect ann.put("/tray/{id}/seen", "").status() == 204
    expect ann.delete("/drafts/{id}").status() == 204
    wait(5s)

    // An audit line ends with the path's parameters. Only the withdrawal's has the number.
    naming = since.log_lines().filter(line => line.words().has("{id}"))
    expect naming.size == 1 and naming[0].contains("DELETE /drafts/:id")
  })
}
