// Sends random requests to the server and to the plain model in model.tests, and compares them.
import json
import random
import server/scenarios { TestClient, as_user, day, kill, start, wait }
import ../model { Action, Member, Model }
import ./helpers {
  apart_listed, change_password, colleagues_of, consent, draft_json, ids_in, join, keep_apart,
  log_in, login_reply, marked, member_names, merge, merge_all, merges_listed, send_invitation,
  sign_up, tray_of, with_server,
}

with scenarios

// Each member's latest client and their passwords so far, each code that has been issued, and the
// sessions that began with a password which has since been changed.
data Callers {
  clients: List<TestClient>,
  passwords: List<List<Text>> = Member.all.map(member => ["never theirs", "{member} password"]),
  codes: List<Text> = [],
  ended: List<TestClient> = [],
}

fn Callers.password_of(self, member: Member, changes_ago: Size = 0) -> Text {
  @passwords[Int(member)].reversed()[changes_ago]
}

fn Callers.send_password(edit self, member: Member, change: model.PasswordChange) -> Int {
  (by, current) = (@clients[Int(member)], @password_of(member))
  old_password = match change {
    :proper | :to_a_short_one => current
    :from_a_former_one => @password_of(member, changes_ago: 1)
    :from_anothers => @password_of(Member.all[(Int(member) + 1) % 3])
  }

  new_password = if change is :to_a_short_one { "x" } else { "{current}, again" }
  earlier_login = login_reply(member.name, current)
  reply = change_password(by, old_password, new_password)
  if reply.status() == 200 {
    @ended.extend([by, as_user(member.name).with_login(earlier_login)])
    @clients[Int(member)] = as_user(member.name).with_login(reply)
    @passwords[Int(member)].push(new_password)
    expect login_reply(member.name, current).status() == 401
  } else {
    expect login_reply(member.name, new_password).status() == 401
  }

  reply.status()
}

// Sends the action as `member`, and returns the status.
fn Callers.send(edit self, member: Member, action: Action) -> Int {
  by = @clients[Int(member)]
  match action {
    :post(sent) => by.post("/drafts", submission_json(sent)).status()
    :revise(id, sent) => by.put("/drafts/{id}", submission_json(sent)).status()
    :withdraw(id) => by.delete("/drafts/{id}").status()
    :consent(id) => consent(by, id)
    :merge(duplicate, into) => merge(by, duplicate, into)
    :merge_all(pairs) => merge_all(by, pairs).status()
    :unmerge(id) => by.delete("/merges/{id}").status()
    :keep_apart(a, b) => keep_apart(by, a, b)
    :undo_apart(a, b) => by.delete("/apart/{a}/{b}").status()
    :mark(word, id) => by.put("/me/{word}/{id}", "").status()
    :unmark(word, id) => by.delete("/me/{word}/{id}").status()
    :see(id) => by.put("/tray/{id}/seen", "").status()
    :invite(invitee) => {
      reply = send_invitation(by, invitee.name)
      if reply.status() == 201 { @codes.push(reply.text_at("code")) }
      reply.status()
    }
    :join(joining) => {
      password = if joining.has_good_password { @password_of(member) } else { "x" }
      reply = join(member.name, joining.code.map(at => @codes.get(at) else "made up"), password)
      if reply.status() == 200 {
        @clients[Int(member)] = as_user(member.name).with_login(reply)
      }

      reply.status()
    }
    :change_password(change) => @send_password(member, change)
    :remove(removed, :stay) => by.delete("/members/{removed}").status()
    :remove(removed, :withdraw) => by.delete("/members/{removed}?drafts=withdraw").status()
    :leave => {
      body = json.object().put("password", @password_of(member)).finish()
      by.call("DELETE", "/me", body).status()
    }
  }
}

fn submission_json(sent: model.Submission) -> Text {
  draft_json("Draft", sent.references.map(entry => entry[..]), sent.coauthors.map(it => "{it}"))
}

fn expect_as_in(expected: Model, member: Member, client: TestClient) {
  expect tray_of(client) == expected.tray(member)
  for word in model.Word.all {
    expect marked(client, word.name) == expected.marked(member, word)
  }

  feed = client.get("/feed")
  expect ids_in(feed, "tray") == expected.unseen(member)
  expect ids_in(feed, "recommendations").sorted() == expected.recommended(member)
  for at, id in ids_in(feed, "recommendations") {
    var end = feed.int_at("recommendations.{at}.from.id")
    expect expected.is_seed(member, end)
    for step in 0..feed.int_at("recommendations.{at}.path.size") {
      link = "recommendations.{at}.path.{step}"
      (citing, cited) = (feed.int_at("{link}.citing.id"), feed.int_at("{link}.cited.id"))
      expect expected.cites(citing, cited) and (end == citing or end == cited)
      end = if end == citing { cited } else { citing }
    }

    expect end == id
  }
}

type Focus = catalog | members | authors

fn compare_with_model(seed: u64, focus: Focus) {
  with_server(() => {
    var callers = Callers { clients: [sign_up("ann"), sign_up("bo"), log_in("lib")] }
    var rng = random.new(seed), expected = Model()
    for step in 1..=40 {
      (by, action) = match focus {
        :catalog => expected.any_request(edit rng)
        :members => expected.any_request_as_members_change(edit rng)
        :authors => expected.any_request_as_authors_change(edit rng)
      }

      expect callers.send(by, action) == expected.apply(by, action)
      match rng.below(30) {
        0 => {
          kill()
          start([])
        }
        1 if expected.week < 2 => {
          wait(7 * day)
          expected.week += 1
        }
        else => {}
      }

      librarian = callers.clients[Int(Member.lib)]
      listed = librarian.get("/members")
      expect member_names(listed) == expected.members.map(member => "{member}")
      for at, member in expected.members {
        expect listed.int_at("items.{at}.drafts") == expected.drafts_by(member).size
      }

      expect merges_listed(librarian) == expected.merges()
      expect apart_listed(librarian) == expected.kept_apart()
      if step % 5 == 0 {
        for id in expected.paper_ids() {
          expect colleagues_of(librarian, id) == expected.colleagues(id)
        }

        for session in callers.ended { expect session.get("/feed").status() == 401 }
        for member in expected.members {
          expect login_reply(member.name, callers.password_of(member)).status() == 200
        }
      }

      for member in [Member.ann, :bo] {
        client = callers.clients[Int(member)]
        if expected.members.has(member) {
          expect_as_in(expected, member, client)
        } else {
          expect client.get("/feed").status() == 401
        }
      }
    }
  })
}

// These cover what the proofs don't: that each route passes on what it was sent.
test "after any requests, restarts and weeks, the server agrees with a plain model" (seed: u64) {
  set_time_limit(5m)
  compare_with_model(seed, :catalog)
}

test "the server agrees with the model on who is a member, as people come and go" (seed: u64) {
  set_time_limit(5m)
  compare_with_model(seed, :members)
}

test "the server agrees with the model on who is named, as they deny and consent" (seed: u64) {
  set_time_limit(5m)
  compare_with_model(seed, :authors)
}
