// The tests that find every route by themselves. Those of each feature are in scenes/.
import server/access_test { Customer }
import server/request_search
import server/scenarios { anonymous }
import server/two_worlds
import ./scenes/helpers {
  add_paper, change_password, consent, deny, draft_json, keep_apart, log_in, mark, merge, merge_all,
  post, send_invitation, sign_up, with_server,
}

with scenarios

// The tests start from these requests.
fn set_up_member(name: Str) -> Customer {
  _ = change_password(sign_up(name), "{name} password", "{name} password")
  (member, spare) = (log_in(name), log_in(name))
  paper = add_paper(member, "A paper by {name}")
  draft = post(member, "A draft by {name}", ["{paper}", "Tohoku"])
  for word in ["wrote", "saved", "dismissed"] { mark(member, word, paper) }
  _ = member.put("/tray/{draft}/seen", "")
  deny(member, draft)
  _ = consent(member, draft)
  _ = member.put("/drafts/{draft}", draft_json("A draft by {name}", ["{paper}", "Tohoku"]))
  librarian = log_in("lib")
  _ = merge(librarian, add_paper(member, "A paper, by {name}"), paper)
  _ = merge_all(librarian, [(add_paper(member, "A paper; by {name}"), paper)])
  _ = keep_apart(librarian, paper, draft)
  for style in ["doi:", "https://doi.org/"] { _ = add_paper(member, "{style}10.1000/{name}") }
  _ = send_invitation(librarian, "A guest of {name}")
  _ = sign_up("former-{name}")
  _ = librarian.delete("/members/former-{name}")
  Customer {
    people: [member],
    staff: [librarian],
    staff_only: ["/merges/*", "/duplicates", "/apart/*", "/invitations", "/members/*"],
    leavers: [(spare, spare.new_request("POST", "/logout", ""))],
  }
}

// Each secret has two worlds of its own, so Ann has to be able to tell each one.
test "nobody else can tell what Ann has claimed, saved, dismissed or seen" {
  set_time_limit(5m)
  secret = each("wrote", "saved", "dismissed", "seen")
  two_worlds.run(with_server, worlds => {
    (ann, bo) = (set_up_member("ann").people[0], set_up_member("bo").people[0])
    id = post(bo, "Stacks", ["Tohoku", "A paper by ann"])
    path = if secret == "seen" { "/tray/{id}/seen" } else { "/me/{secret}/{id}" }
    _ = worlds.secretly(owner: ann, outsiders: [bo, log_in("lib"), anonymous()], () => {
      ann.put(path, "")
    })

    worlds.also_get(["/me/wrote", "/me/saved", "/me/dismissed"])
  })
}

// A member's first mark adds a row to the store, which a count or a lookup could give away.
test "nobody else can tell whether Ann has marked anything" {
  two_worlds.run(with_server, worlds => {
    (ann, bo) = (sign_up("ann"), set_up_member("bo").people[0])
    _ = post(ann, "Sheaves", ["Tohoku"], ["bo"])
    _ = worlds.secretly(owner: ann, outsiders: [bo, log_in("lib"), anonymous()], () => {
      ann.put("/me/saved/1", "")
    })

    worlds.also_get(["/me/wrote", "/me/saved", "/me/dismissed"])
  })
}

test "members share the catalog, and nothing else" {
  set_time_limit(5m)
  access_test.run(with_server, set_up_member, [
    :shared("/papers/*"),
    :shared("/drafts/*"),
    :shared_reply("GET /feed"),  // It's there to show other members' drafts.

    // A member may mark anyone's paper, and then sees its title. The tests of two worlds, above,
    // are the ones that show that the marks themselves stay private.
    :shared_input("PUT /me/:mark/:paper", "paper"),
    :shared_input("DELETE /me/:mark/:paper", "paper"),
    :shared_reply("GET /me/:mark"),

    // A code works for whoever has it, and this test hands a librarian's fresh one to a leaver.
    :shared_input("POST /join", "code"),
    :outlives_removal("POST /join"),
  ])
}

test "no sequence of requests breaks a rule, panics or gets a 500" (seed: request_search.Seed) {
  request_search.run(with_server, seed, set_up_member)
}
