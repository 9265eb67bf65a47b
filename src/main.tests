// These tests run the real server on a simulated network, disk and clock.
import json
import random
import server/access_test { Customer }
import server/request_search
import server/scenarios { TestClient, anonymous, as_user, day, kill, start, wait }
import server/two_worlds
import ./model { Action, Member, Model }
import ./scenes/helpers {
  add_paper, apart_listed, change_password, colleagues_of, consent, deny, draft_json, ids_in, join,
  keep_apart, log_in, login_reply, mark, marked, member_names, merge, merge_all, merges_listed,
  post, send_invitation, sign_up, tray_of, with_server,
}

with scenarios

// Each secret has two worlds of its own, so Ann has to be able to tell each one.
test "nobody else can tell what Ann has claimed, saved, dismissed or seen" {
  set_time_limit(5m)
  secret = each("wrote", "saved", "dismissed", "seen")
  two_worlds.run(with_server, worlds => {
    (ann, bo) = (set_up_member("ann").people[0], set_up_member("bo").people[0])
    id = post(bo, "Stacks", ["Tohoku", "A paper by ann"])
    path = if secret == "seen" { "/tray/{id}/seen" } else { "/me/{secret}/{id}" }
    _ = worlds.secretly(owner: ann, outsiders: [bo, log_in("lib"), anonymous()], () => {
      ann.put(path, "")
    })

    worlds.also_get(["/me/wrote", "/me/saved", "/me/dismissed"])
  })
}

// A member's first mark adds a row to the store, which a count or a lookup could give away.
test "nobody else can tell whether Ann has marked anything" {
  two_worlds.run(with_server, worlds => {
    (ann, bo) = (sign_up("ann"), set_up_member("bo").people[0])
    _ = post(ann, "Sheaves", ["Tohoku"], ["bo"])
    _ = worlds.secretly(owner: ann, outsiders: [bo, log_in("lib"), anonymous()], () => {
      ann.put("/me/saved/1", "")
    })

    worlds.also_get(["/me/wrote", "/me/saved", "/me/dismissed"])
  })
}

test "a paper's colleagues follow merges, withdrawals, revisions and removals" {
  with_server(() => {
    (ann, bo, cy, librarian) = (sign_up("ann"), sign_up("bo"), sign_up("cy"), log_in("lib"))
    expect post(ann, "Sheaves", ["Serre, FAC"]) == 2 and post(bo, "Stacks", ["1", "2"], ["cy"]) == 3
    expect post(cy, "Topoi", ["1"]) == 4
    for caller in [ann, bo, cy, librarian] {
      expect colleagues_of(caller, 1) == ["cy 2, 4", "ann 1, 2", "bo 1, 3"]
    }

    expect colleagues_of(ann, 2) == ["ann wrote 0", "bo 1, 3", "cy 1, 3"]
    expect colleagues_of(ann, 3) == ["bo wrote 0", "cy wrote 0"]
    shown = ann.get("/papers/2/colleagues")
    expect shown.json_at("items.0") == `{"name":"ann","wrote":true,"drafts":0}`
    expect shown.json_at("items.1")
      == `{"name":"bo","wrote":false,"drafts":1,"latest":{"id":3,"title":"Stacks"}}`

    expect post(bo, "Gerbes", ["Serre, Faisceaux", "1"]) == 6 and post(ann, "Sites", ["5"]) == 7
    expect colleagues_of(ann, 5) == ["ann 1, 7", "bo 1, 6"]
    expect merge(librarian, 5, 1) == 204
    for id in [1, 5] {
      expect colleagues_of(ann, id) == ["ann 2, 7", "bo 2, 6", "cy 2, 4"]
    }

    expect librarian.delete("/merges/5").status() == 204
    expect colleagues_of(ann, 5) == ["ann 1, 7", "bo 1, 6"]

    expect bo.delete("/drafts/3").status() == 204
    expect ann.put("/drafts/2", draft_json("Sheaves", ["1", "2"])).status() == 204
    expect colleagues_of(ann, 1) == ["ann 1, 2", "bo 1, 6", "cy 1, 4"]
    expect colleagues_of(ann, 2) == ["ann wrote 0"]
    expect colleagues_of(ann, 3) == ["bo wrote 0", "cy wrote 0"]

    expect librarian.delete("/members/cy").status() == 204
    kill()
    start([])
    expect colleagues_of(ann, 1) == ["ann 1, 2", "bo 1, 6"]
    expect ann.get("/papers/4/colleagues").body == `{"items":[]}`
    expect ann.get("/papers/99/colleagues").status() == 404
    expect anonymous().get("/papers/1/colleagues").status() == 401
  })
}

test "only the first 50 colleagues are given, and equals go in the order that they joined" {
  set_time_limit(120s)
  with_server(() => {
    names = List.filled_by(50, at => "m{at + 1}")
    for name in names { _ = sign_up(name) }
    last = sign_up("m51")
    expect post(last, "Sheaves", ["Serre, FAC"], names.reversed()) == 2
    coauthors = names.map(name => "{name} 1, 2")
    expect colleagues_of(last, 1) == coauthors
    expect post(last, "Stacks", ["1"]) == 3
    expect colleagues_of(last, 1) == ["m51 2, 3"] + coauthors[..49]
  })
}

test "a claim to have written a paper lists nobody, even for the member who made it" {
  with_server(() => {
    (ann, bo) = (sign_up("ann"), sign_up("bo"))
    expect post(bo, "Stacks", ["Serre, FAC"]) == 2
    for id in [1, 2] { mark(ann, "wrote", id) }
    for caller in [ann, bo, log_in("lib")] {
      expect colleagues_of(caller, 1) == ["bo 1, 2"] and colleagues_of(caller, 2) == ["bo wrote 0"]
    }

    // A poster who has taken their name off isn't listed again for claiming it in private.
    expect bo.delete("/me/wrote/2").status() == 204
    mark(bo, "wrote", 2)
    expect colleagues_of(ann, 1).is_empty() and colleagues_of(ann, 2).is_empty()
  })
}

test "a withdrawn draft's authors wrote what it's merged into, and citing it is citing oneself" {
  with_server(() => {
    (ann, bo, librarian) = (sign_up("ann"), sign_up("bo"), log_in("lib"))
    expect post(bo, "Sheaves", ["Tohoku"], ["ann"]) == 2 and bo.delete("/drafts/2").status() == 204
    expect post(ann, "Sheaves, again", ["2", "Serre, FAC"]) == 4
    expect colleagues_of(ann, 2) == ["ann wrote 1, 4", "bo wrote 0"]
    expect merge(librarian, 2, 4) == 204
    for id in [2, 4] {
      expect colleagues_of(ann, id) == ["ann wrote 0", "bo wrote 0"]
    }

    expect colleagues_of(ann, 3) == ["ann 1, 4", "bo 1, 4"] and colleagues_of(ann, 1).is_empty()
  })
}

// Each member's latest client and their passwords so far, each code that has been issued, and the
// sessions that began with a password which has since been changed.
data Callers {
  clients: List<TestClient>,
  passwords: List<List<Text>> = Member.all.map(member => ["never theirs", "{member} password"]),
  codes: List<Text> = [],
  ended: List<TestClient> = [],
}

fn Callers.password_of(self, member: Member, changes_ago: Size = 0) -> Text {
  @passwords[Int(member)].reversed()[changes_ago]
}

fn Callers.send_password(edit self, member: Member, change: model.PasswordChange) -> Int {
  (by, current) = (@clients[Int(member)], @password_of(member))
  old_password = match change {
    :proper | :to_a_short_one => current
    :from_a_former_one => @password_of(member, changes_ago: 1)
    :from_anothers => @password_of(Member.all[(Int(member) + 1) % 3])
  }

  new_password = if change is :to_a_short_one { "x" } else { "{current}, again" }
  earlier_login = login_reply(member.name, current)
  reply = change_password(by, old_password, new_password)
  if reply.status() == 200 {
    @ended.extend([by, as_user(member.name).with_login(earlier_login)])
    @clients[Int(member)] = as_user(member.name).with_login(reply)
    @passwords[Int(member)].push(new_password)
    expect login_reply(member.name, current).status() == 401
  } else {
    expect login_reply(member.name, new_password).status() == 401
  }

  reply.status()
}

// Sends the action as `member`, and returns the status.
fn Callers.send(edit self, member: Member, action: Action) -> Int {
  by = @clients[Int(member)]
  match action {
    :post(sent) => by.post("/drafts", submission_json(sent)).status()
    :revise(id, sent) => by.put("/drafts/{id}", submission_json(sent)).status()
    :withdraw(id) => by.delete("/drafts/{id}").status()
    :consent(id) => consent(by, id)
    :merge(duplicate, into) => merge(by, duplicate, into)
    :merge_all(pairs) => merge_all(by, pairs).status()
    :unmerge(id) => by.delete("/merges/{id}").status()
    :keep_apart(a, b) => keep_apart(by, a, b)
    :undo_apart(a, b) => by.delete("/apart/{a}/{b}").status()
    :mark(word, id) => by.put("/me/{word}/{id}", "").status()
    :unmark(word, id) => by.delete("/me/{word}/{id}").status()
    :see(id) => by.put("/tray/{id}/seen", "").status()
    :invite(invitee) => {
      reply = send_invitation(by, invitee.name)
      if reply.status() == 201 { @codes.push(reply.text_at("code")) }
      reply.status()
    }
    :join(joining) => {
      password = if joining.has_good_password { @password_of(member) } else { "x" }
      reply = join(member.name, joining.code.map(at => @codes.get(at) else "made up"), password)
      if reply.status() == 200 {
        @clients[Int(member)] = as_user(member.name).with_login(reply)
      }

      reply.status()
    }
    :change_password(change) => @send_password(member, change)
    :remove(removed, :stay) => by.delete("/members/{removed}").status()
    :remove(removed, :withdraw) => by.delete("/members/{removed}?drafts=withdraw").status()
    :leave => {
      body = json.object().put("password", @password_of(member)).finish()
      by.call("DELETE", "/me", body).status()
    }
  }
}

fn submission_json(sent: model.Submission) -> Text {
  draft_json("Draft", sent.references.map(entry => entry[..]), sent.coauthors.map(it => "{it}"))
}

fn expect_as_in(expected: Model, member: Member, client: TestClient) {
  expect tray_of(client) == expected.tray(member)
  for word in model.Word.all {
    expect marked(client, word.name) == expected.marked(member, word)
  }

  feed = client.get("/feed")
  expect ids_in(feed, "tray") == expected.unseen(member)
  expect ids_in(feed, "recommendations").sorted() == expected.recommended(member)
  for at, id in ids_in(feed, "recommendations") {
    var end = feed.int_at("recommendations.{at}.from.id")
    expect expected.is_seed(member, end)
    for step in 0..feed.int_at("recommendations.{at}.path.size") {
      link = "recommendations.{at}.path.{step}"
      (citing, cited) = (feed.int_at("{link}.citing.id"), feed.int_at("{link}.cited.id"))
      expect expected.cites(citing, cited) and (end == citing or end == cited)
      end = if end == citing { cited } else { citing }
    }

    expect end == id
  }
}

type Focus = catalog | members | authors

fn compare_with_model(seed: u64, focus: Focus) {
  with_server(() => {
    var callers = Callers { clients: [sign_up("ann"), sign_up("bo"), log_in("lib")] }
    var rng = random.new(seed), expected = Model()
    for step in 1..=40 {
      (by, action) = match focus {
        :catalog => expected.any_request(edit rng)
        :members => expected.any_request_as_members_change(edit rng)
        :authors => expected.any_request_as_authors_change(edit rng)
      }

      expect callers.send(by, action) == expected.apply(by, action)
      match rng.below(30) {
        0 => {
          kill()
          start([])
        }
        1 if expected.week < 2 => {
          wait(7 * day)
          expected.week += 1
        }
        else => {}
      }

      librarian = callers.clients[Int(Member.lib)]
      listed = librarian.get("/members")
      expect member_names(listed) == expected.members.map(member => "{member}")
      for at, member in expected.members {
        expect listed.int_at("items.{at}.drafts") == expected.drafts_by(member).size
      }

      expect merges_listed(librarian) == expected.merges()
      expect apart_listed(librarian) == expected.kept_apart()
      if step % 5 == 0 {
        for id in expected.paper_ids() {
          expect colleagues_of(librarian, id) == expected.colleagues(id)
        }

        for session in callers.ended { expect session.get("/feed").status() == 401 }
        for member in expected.members {
          expect login_reply(member.name, callers.password_of(member)).status() == 200
        }
      }

      for member in [Member.ann, :bo] {
        client = callers.clients[Int(member)]
        if expected.members.has(member) {
          expect_as_in(expected, member, client)
        } else {
          expect client.get("/feed").status() == 401
        }
      }
    }
  })
}

// These cover what the proofs don't: that each route passes on what it was sent.
test "after any requests, restarts and weeks, the server agrees with a plain model" (seed: u64) {
  set_time_limit(5m)
  compare_with_model(seed, :catalog)
}

test "the server agrees with the model on who is a member, as people come and go" (seed: u64) {
  set_time_limit(5m)
  compare_with_model(seed, :members)
}

test "the server agrees with the model on who is named, as they deny and consent" (seed: u64) {
  set_time_limit(5m)
  compare_with_model(seed, :authors)
}

// The tests below find every route by themselves, and start from these requests.
fn set_up_member(name: Str) -> Customer {
  _ = change_password(sign_up(name), "{name} password", "{name} password")
  (member, spare) = (log_in(name), log_in(name))
  paper = add_paper(member, "A paper by {name}")
  draft = post(member, "A draft by {name}", ["{paper}", "Tohoku"])
  for word in ["wrote", "saved", "dismissed"] { mark(member, word, paper) }
  _ = member.put("/tray/{draft}/seen", "")
  deny(member, draft)
  _ = consent(member, draft)
  _ = member.put("/drafts/{draft}", draft_json("A draft by {name}", ["{paper}", "Tohoku"]))
  librarian = log_in("lib")
  _ = merge(librarian, add_paper(member, "A paper, by {name}"), paper)
  _ = merge_all(librarian, [(add_paper(member, "A paper; by {name}"), paper)])
  _ = keep_apart(librarian, paper, draft)
  for style in ["doi:", "https://doi.org/"] { _ = add_paper(member, "{style}10.1000/{name}") }
  _ = send_invitation(librarian, "A guest of {name}")
  _ = sign_up("former-{name}")
  _ = librarian.delete("/members/former-{name}")
  Customer {
    people: [member],
    staff: [librarian],
    staff_only: ["/merges/*", "/duplicates", "/apart/*", "/invitations", "/members/*"],
    leavers: [(spare, spare.new_request("POST", "/logout", ""))],
  }
}

test "members share the catalog, and nothing else" {
  set_time_limit(5m)
  access_test.run(with_server, set_up_member, [
    :shared("/papers/*"),
    :shared("/drafts/*"),
    :shared_reply("GET /feed"),  // It's there to show other members' drafts.

    // A member may mark anyone's paper, and then sees its title. The tests of two worlds, above,
    // are the ones that show that the marks themselves stay private.
    :shared_input("PUT /me/:mark/:paper", "paper"),
    :shared_input("DELETE /me/:mark/:paper", "paper"),
    :shared_reply("GET /me/:mark"),

    // A code works for whoever has it, and this test hands a librarian's fresh one to a leaver.
    :shared_input("POST /join", "code"),
    :outlives_removal("POST /join"),
  ])
}

test "no sequence of requests breaks a rule, panics or gets a 500" (seed: request_search.Seed) {
  request_search.run(with_server, seed, set_up_member)
}
