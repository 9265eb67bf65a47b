// A librarian lists the members, and removes them.
import tasks
import server/scenarios { anonymous, start, wait }
import ./helpers {
  add_paper, colleagues_of, draft_json, invite, join, log_in, login_reply, mark, marked,
  member_names, merge, post, recommended, send_invitation, sign_up, tray_of, with_server,
}

with scenarios

const query_parts: List<Text> = [
  "drafts=withdraw",
  "%64rafts=withdraw",
  "",
  "drafts",
  "drafts=Withdraw",
  "drafts=withdraw;x=1",
  "drafts[]=withdraw",
  "drafts+=withdraw",
  "?drafts=withdraw",
  "drafts%3Dwithdraw",
  "=withdraw",
  "withdraw",
  "name=bo",
  "x=",
  "%FF=1",
]

test "a librarian lists the members, with the live drafts that each has posted" {
  with_server(() => {
    (ann, bo, librarian) = (sign_up("ann"), sign_up("bo"), log_in("lib"))
    _ = invite("cy")
    ids = List.filled_by(3, _ => post(ann, "Sheaves", [], ["bo"]))
    expect ann.delete("/drafts/{ids[0]}").status() == 204
    expect ann.delete("/me/wrote/{ids[1]}").status() == 204
    listed = librarian.get("/members")
    expect listed.int_at("items.size") == 3 and not listed.contains("next")
    expect listed.json_at("items.0") == `{"name":"lib","is_librarian":true,"drafts":0}`
    expect listed.json_at("items.1") == `{"name":"ann","is_librarian":false,"drafts":2}`
    expect listed.json_at("items.2") == `{"name":"bo","is_librarian":false,"drafts":0}`
    expect bo.get("/members").status() == 403 and anonymous().get("/members").status() == 401
    expect librarian.get("/members?from=nonsense").body == listed.body
  })
}

test "the members come in pages, which have each once even if some leave between them" {
  set_time_limit(120s)
  with_server(() => {
    librarian = log_in("lib")
    names = List.filled_by(502, at => "member{at}")
    for at, name in names {
      if at == 499 { expect not librarian.get("/members").contains("next") }
      code = send_invitation(librarian, name).text_at("code")
      expect join(name, code).status() == 200
    }

    first = librarian.get("/members")
    expect member_names(first) == ["lib"] + names[..499]
    for name in names[498..500] { expect log_in(name).delete("/me").status() == 204 }
    second = librarian.get("/members?from={first.text_at("next")}")
    expect member_names(second) == names[500..] and not second.contains("next")
  })
}

test "only a librarian removes a member, and a refusal changes nothing" {
  with_server(() => {
    (ann, bo) = (sign_up("ann"), sign_up("bo"))
    start(["LIBRARIAN_NAME=di"])
    librarian = log_in("lib")
    drafts = [post(bo, "Stacks", []), post(librarian, "Rules", [])]
    _ = invite("cy")
    for (by, path, status) in [
      (ann, "bo?drafts=withdraw", 403),
      (ann, "zed", 403),
      (bo, "bo", 403),
      (anonymous(), "bo", 401),
      (librarian, "lib?drafts=withdraw", 403),
      (librarian, "di", 403),
      (librarian, "zed", 404),
      (librarian, "cy", 404),
      (librarian, "z".repeat(1_000), 404),
      (librarian, "bo?drafts=yes", 400),
      (librarian, "bo?drafts=", 400),
      (librarian, "bo?drafts=yes&drafts=withdraw", 400),
    ] {
      expect by.delete("/members/{path}").status() == status
    }

    expect member_names(librarian.get("/members")) == ["lib", "ann", "bo", "di"]
    expect drafts.all(id => bo.get("/drafts/{id}").status() == 200)
  })
}

test "a removal with a mistyped query is refused, and can be tried again" {
  with_server(() => {
    (bo, librarian) = (sign_up("bo"), log_in("lib"))
    _ = sign_up("cy")
    expect post(bo, "Stacks", []) == 1
    for query in ["draft=withdraw", "Drafts=withdraw", "drafts=withdraw&x=1"] {
      expect librarian.delete("/members/bo?{query}").status() == 400
      expect bo.get("/drafts/1").status() == 200
    }

    expect librarian.delete("/members/bo?drafts=withdraw").status() == 204
    expect librarian.get("/drafts/1").status() == 404
    expect librarian.delete("/members/cy").status() == 204
  })
}

test "a removal whose query says anything withdraws the drafts, or else changes nothing" {
  with_server(() => {
    librarian = log_in("lib")
    var bo = sign_up("bo"), draft = post(bo, "Stacks", [])
    for first in query_parts {
      for second in query_parts {
        said = [first, second].filter(part => part != "")
        is_proper = said.is_empty() or (said.size == 1 and query_parts[..2].has(said[0]))
        path = "/members/bo?{first}&{second}"
        expect bo.delete(path).status() == 403
        expect librarian.delete(path).status() == if is_proper { 204 } else { 400 }
        expect bo.get("/feed").status() == if is_proper { 401 } else { 200 }
        is_withdrawn = librarian.get("/drafts/{draft}").status() == 404
        expect is_withdrawn == (is_proper and not said.is_empty())
        if is_proper {
          bo = sign_up("bo")
          draft = post(bo, "Stacks", [])
        }
      }
    }
  })
}

test "a member is removed by any name that they could log in with" {
  with_server(() => {
    librarian = log_in("lib")
    for (name, typed) in [("ann", "ANN"), ("bo@example.org", "bo@example.org"), ("é %?", "É %?")] {
      expect join(name, invite(name)).status() == 200
      expect librarian.delete("/members/{typed.percent_encode()}").status() == 204
    }

    expect member_names(librarian.get("/members")) == ["lib"]
  })
}

// test/full_quotas.stet does this with full quotas.
test "removing a member with their drafts puts the feed back, and leaves others' drafts and marks" {
  with_server(() => {
    (ann, bo, cy) = (sign_up("ann"), sign_up("bo"), sign_up("cy"))
    sheaves = post(ann, "Sheaves", ["Serre, FAC"])
    stacks = post(bo, "Stacks", ["Serre, FAC"], ["cy"])
    score = ann.get("/feed").int_at("recommendations.0.score")
    flood = List.filled_by(3, _ => post(cy, "Spam", ["{sheaves}", "Tohoku"], ["bo"]))
    expect cy.delete("/me/wrote/{flood[0]}").status() == 204
    for word in ["saved", "dismissed"] { mark(bo, word, flood[1]) }
    expect ann.get("/feed").int_at("recommendations.0.score") < score

    expect log_in("lib").delete("/members/cy?drafts=withdraw").status() == 204
    for _ in 0..2 {
      expect cy.get("/feed").status() == 401
      expect flood.all(id => ann.get("/drafts/{id}").status() == 404)
      expect tray_of(ann).is_empty() and recommended(ann) == [stacks]
      feed = ann.get("/feed")
      expect feed.int_at("recommendations.0.score") == score
      expect feed.json_at("recommendations.0.authors") == `["bo"]`
      expect marked(bo, "saved") == [flood[1]] and marked(bo, "dismissed") == [flood[1]]
      expect marked(bo, "wrote") == [stacks] + flood
      scenarios.power_loss()
      start([])
    }
  })
}

test "a removed member's drafts stay, and whoever is invited under their name gets nothing of theirs" {
  with_server(() => {
    (ann, bo, librarian) = (sign_up("ann"), sign_up("bo"), log_in("lib"))
    sheaves = post(ann, "Sheaves", [])
    for member in [ann, bo] { mark(member, "saved", sheaves) }
    topoi = post(bo, "Topoi", ["{sheaves}"])
    expect librarian.delete("/members/bo").status() == 204
    expect login_reply("bo").status() == 401
    expect tray_of(ann) == [topoi] and ann.get("/tray").json_at("items.0.authors") == "[]"

    namesake = sign_up("bo")
    expect bo.get("/feed").status() == 401
    expect marked(namesake, "wrote").is_empty() and marked(namesake, "saved").is_empty()
    expect librarian.get("/members").int_at("items.2.drafts") == 0
    expect namesake.put("/drafts/{topoi}", draft_json("Topoi", [])).status() == 403
    expect librarian.delete("/members/bo?drafts=withdraw").status() == 204
    wait(1m)
    expect tray_of(ann) == [topoi]
    expect scenarios.stored_rows("shelves").size == 1 and marked(ann, "saved") == [sheaves]
  })
}

test "a member who posts and marks as they're removed leaves no draft and no shelf" {
  with_server(() => {
    (bo, librarian) = (sign_up("bo"), log_in("lib"))
    fac = add_paper(bo, "FAC")
    calls = [
      bo.new_request("POST", "/drafts", draft_json("Stacks", [])),
      librarian.new_request("DELETE", "/members/bo?drafts=withdraw", ""),
      bo.new_request("PUT", "/me/saved/{fac}", ""),
    ]

    replies = simulate(only: [], () => tasks.map_index(3, at => calls[at].send()))
    wait(1m)
    expect replies[1].status() == 204
    expect scenarios.stored_rows("catalog.drafts").is_empty()
    expect scenarios.stored_rows("shelves").is_empty()
  })
}

test "whatever fails, a member's account, drafts and marks all go, or all stay" {
  with_server(() => {
    (bo, librarian) = (sign_up("bo"), log_in("lib"))
    drafts = [post(bo, "Stacks", []), post(bo, "Topoi", [])]
    mark(bo, "saved", drafts[0])
    reply = simulate(() => librarian.delete("/members/bo?drafts=withdraw"))
    wait(10m)
    is_removed = bo.get("/feed").status() == 401
    if reply.end is :status(204) { expect is_removed }
    for id in drafts {
      expect (librarian.get("/drafts/{id}").status() == 404) == is_removed
    }

    expect scenarios.stored_rows("shelves").is_empty() == is_removed
  })
}

test "a member who is invited again gets their citations back by posting their draft again" {
  with_server(() => {
    (locked_out, bo, librarian) = (sign_up("ann"), sign_up("bo"), log_in("lib"))
    expect post(locked_out, "Sheaves", []) == 1 and post(bo, "Stacks", ["1"]) == 2
    expect librarian.delete("/members/ann").status() == 204
    ann = sign_up("ann")
    expect tray_of(ann).is_empty()
    expect ann.put("/drafts/1", draft_json("Sheaves", [])).status() == 403

    expect librarian.delete("/drafts/1").status() == 204 and post(ann, "Sheaves", []) == 3
    expect merge(librarian, 1, 3) == 204 and tray_of(ann) == [2]
    expect colleagues_of(ann, 1) == ["ann wrote 0", "bo 1, 2"]
  })
}
