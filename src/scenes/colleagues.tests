// The members who know a paper.
import server/scenarios { anonymous, kill, start }
import ./helpers { colleagues_of, draft_json, log_in, mark, merge, post, sign_up, with_server }

with scenarios

test "a paper's colleagues follow merges, withdrawals, revisions and removals" {
  with_server(() => {
    (ann, bo, cy, librarian) = (sign_up("ann"), sign_up("bo"), sign_up("cy"), log_in("lib"))
    expect post(ann, "Sheaves", ["Serre, FAC"]) == 2 and post(bo, "Stacks", ["1", "2"], ["cy"]) == 3
    expect post(cy, "Topoi", ["1"]) == 4
    for caller in [ann, bo, cy, librarian] {
      expect colleagues_of(caller, 1) == ["cy 2, 4", "ann 1, 2", "bo 1, 3"]
    }

    expect colleagues_of(ann, 2) == ["ann wrote 0", "bo 1, 3", "cy 1, 3"]
    expect colleagues_of(ann, 3) == ["bo wrote 0", "cy wrote 0"]
    shown = ann.get("/papers/2/colleagues")
    expect shown.json_at("items.0") == `{"name":"ann","wrote":true,"drafts":0}`
    expect shown.json_at("items.1")
      == `{"name":"bo","wrote":false,"drafts":1,"latest":{"id":3,"title":"Stacks"}}`

    expect post(bo, "Gerbes", ["Serre, Faisceaux", "1"]) == 6 and post(ann, "Sites", ["5"]) == 7
    expect colleagues_of(ann, 5) == ["ann 1, 7", "bo 1, 6"]
    expect merge(librarian, 5, 1) == 204
    for id in [1, 5] {
      expect colleagues_of(ann, id) == ["ann 2, 7", "bo 2, 6", "cy 2, 4"]
    }

    expect librarian.delete("/merges/5").status() == 204
    expect colleagues_of(ann, 5) == ["ann 1, 7", "bo 1, 6"]

    expect bo.delete("/drafts/3").status() == 204
    expect ann.put("/drafts/2", draft_json("Sheaves", ["1", "2"])).status() == 204
    expect colleagues_of(ann, 1) == ["ann 1, 2", "bo 1, 6", "cy 1, 4"]
    expect colleagues_of(ann, 2) == ["ann wrote 0"]
    expect colleagues_of(ann, 3) == ["bo wrote 0", "cy wrote 0"]

    expect librarian.delete("/members/cy").status() == 204
    kill()
    start([])
    expect colleagues_of(ann, 1) == ["ann 1, 2", "bo 1, 6"]
    expect ann.get("/papers/4/colleagues").body == `{"items":[]}`
    expect ann.get("/papers/99/colleagues").status() == 404
    expect anonymous().get("/papers/1/colleagues").status() == 401
  })
}

test "only the first 50 colleagues are given, and equals go in the order that they joined" {
  set_time_limit(120s)
  with_server(() => {
    names = List.filled_by(50, at => "m{at + 1}")
    for name in names { _ = sign_up(name) }
    last = sign_up("m51")
    expect post(last, "Sheaves", ["Serre, FAC"], names.reversed()) == 2
    coauthors = names.map(name => "{name} 1, 2")
    expect colleagues_of(last, 1) == coauthors
    expect post(last, "Stacks", ["1"]) == 3
    expect colleagues_of(last, 1) == ["m51 2, 3"] + coauthors[..49]
  })
}

test "a claim to have written a paper lists nobody, even for the member who made it" {
  with_server(() => {
    (ann, bo) = (sign_up("ann"), sign_up("bo"))
    expect post(bo, "Stacks", ["Serre, FAC"]) == 2
    for id in [1, 2] { mark(ann, "wrote", id) }
    for caller in [ann, bo, log_in("lib")] {
      expect colleagues_of(caller, 1) == ["bo 1, 2"] and colleagues_of(caller, 2) == ["bo wrote 0"]
    }

    // A poster who has taken their name off isn't listed again for claiming it in private.
    expect bo.delete("/me/wrote/2").status() == 204
    mark(bo, "wrote", 2)
    expect colleagues_of(ann, 1).is_empty() and colleagues_of(ann, 2).is_empty()
  })
}

test "a withdrawn draft's authors wrote what it's merged into, and citing it is citing oneself" {
  with_server(() => {
    (ann, bo, librarian) = (sign_up("ann"), sign_up("bo"), log_in("lib"))
    expect post(bo, "Sheaves", ["Tohoku"], ["ann"]) == 2 and bo.delete("/drafts/2").status() == 204
    expect post(ann, "Sheaves, again", ["2", "Serre, FAC"]) == 4
    expect colleagues_of(ann, 2) == ["ann wrote 1, 4", "bo wrote 0"]
    expect merge(librarian, 2, 4) == 204
    for id in [2, 4] {
      expect colleagues_of(ann, id) == ["ann wrote 0", "bo wrote 0"]
    }

    expect colleagues_of(ann, 3) == ["ann 1, 4", "bo 1, 4"] and colleagues_of(ann, 1).is_empty()
  })
}
