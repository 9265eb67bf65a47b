// Logging in, changing a password and leaving.
import tasks
import server/scenarios { anonymous, as_user, checkpoint, day, kill, start, wait }
import ./helpers {
  change_password, draft_json, invite, join, log_in, login_reply, mark, marked, post, sign_up,
  tray_of, with_server,
}

with scenarios

test "joining and logging in take a form as well as JSON" {
  name = each("ann", "ann@example.org")
  with_server(() => {
    form = "name={name}&password=a+long+password"
    for (path, body) in [("/join", "{form}&code={invite(name)}"), ("/login", form)] {
      member = as_user(name).with_login(anonymous().post(path, body, :form))
      expect member.get("/feed").status() == 200
    }

    expect login_reply(name, "a long password").status() == 200
    expect anonymous().post("/login", "{form}+too", :form).status() == 401
  })
}

test "an old session needs the password to delete the account" {
  with_server(() => {
    ann = sign_up("ann")
    wait(day)
    expect ann.delete("/me").status() == 403
    expect ann.call("DELETE", "/me", `{"password":"ann password"}`).status() == 204
  })
}

test "a new password ends the old one and its sessions, and the member keeps everything else" {
  with_server(() => {
    since = checkpoint()
    (first, second) = (sign_up("ann"), log_in("ann"))
    expect post(first, "Sheaves", []) == 1
    mark(first, "saved", 1)
    expect change_password(first, "not her password", "another long password").status() == 403
    expect change_password(first, "ann password", "abc").status() == 400
    expect change_password(anonymous(), "ann password", "another long password").status() == 401
    for session in [first, second] { expect session.get("/feed").status() == 200 }

    changed = change_password(first, "ann password", "another long password")
    expect changed.status() == 200
    for session in [first, second] { expect session.get("/feed").status() == 401 }
    ann = as_user("ann").with_login(changed)
    expect ann.put("/drafts/1", draft_json("Stacks", [])).status() == 204
    expect marked(ann, "saved") == [1]

    wait(5s)
    kill()
    start([])
    expect login_reply("ann", "ann password").status() == 401
    expect login_reply("ann", "another long password").status() == 200
    expect since.was_logged("POST /password")
    for secret in ["ann password", "another long password", changed.text_at("token")] {
      expect not since.was_logged(secret) and scenarios.count_writes_containing(secret) == 0
    }
  })
}

test "a librarian changes their password, and a restart with the first one doesn't undo that" {
  with_server(() => {
    changed = change_password(log_in("lib"), "lib password", "another long password")
    expect changed.status() == 200
    kill()
    start([])
    expect as_user("lib").with_login(changed).get("/members").status() == 200
    expect login_reply("lib", "lib password").status() == 401
    expect login_reply("lib", "another long password").int_at("role") == 1
  })
}

test "a new password is refused just if joining would refuse it" {
  (password, status) = each(
    ("7 chars", 400),
    ("8 chars.", 200),
    ("password", 400),
    ("é".repeat(2_048)[..], 200),
    ("é".repeat(2_049)[..], 400),
  )

  with_server(() => {
    expect join("bo", invite("bo"), password).status() == status
    expect change_password(sign_up("ann"), "ann password", password).status() == status
  })
}

test "of two changes of password and a login at the same time, one change's session is left" {
  with_server(() => {
    (sessions, chosen) = ([sign_up("ann"), log_in("ann")], ["her own choice", "a thief's choice"])
    replies = simulate(only: [], () => tasks.map_index(3, at => {
      if at == 2 { return login_reply("ann", "ann password") }
      change_password(sessions[at], "ann password", chosen[at])
    }))

    expect replies[..2].count(reply => reply.status() == 200) == 1
    for at, reply in replies {
      has_won = at < 2 and reply.status() == 200
      if at < 2 {
        expect (login_reply("ann", chosen[at]).status() == 200) == has_won
      }

      if reply.status() == 200 {
        expect as_user("ann").with_login(reply).get("/feed").status()
          == if has_won { 200 } else { 401 }
      }
    }

    for session in sessions { expect session.get("/feed").status() == 401 }
  })
}

test "whatever fails, a password changes along with the end of its sessions, or neither does" {
  with_server(() => {
    ann = sign_up("ann")
    reply = simulate(() => change_password(ann, "ann password", "another long password"))
    has_changed = login_reply("ann", "another long password").status() == 200
    if reply.end is :status(200) { expect has_changed }
    for old_way in [ann.get("/feed"), login_reply("ann", "ann password")] {
      expect old_way.status() == if has_changed { 401 } else { 200 }
    }
  })
}

test "a member who leaves loses their marks and their name, and nobody inherits their drafts" {
  with_server(() => {
    (ann, bo) = (sign_up("ann"), sign_up("bo"))
    sheaves = post(ann, "Sheaves", [])
    stacks = post(bo, "Stacks", ["{sheaves}"])
    for member in [ann, bo] { mark(member, "saved", sheaves) }
    expect scenarios.stored_rows("shelves").size == 2
    expect bo.delete("/me").status() == 204
    wait(1m)
    expect scenarios.stored_rows("shelves").size == 1 and marked(ann, "saved") == [sheaves]

    namesake = sign_up("bo")
    expect tray_of(ann) == [stacks] and ann.get("/drafts/{stacks}").json_at("authors") == "[]"
    expect marked(namesake, "saved").is_empty() and marked(namesake, "wrote").is_empty()
    expect namesake.delete("/drafts/{stacks}").status() == 403
  })
}

test "leaving ignores its query, so the member's drafts stay" {
  with_server(() => {
    (ann, bo) = (sign_up("ann"), sign_up("bo"))
    expect post(bo, "Stacks", []) == 1
    expect bo.delete("/me?drafts=withdraw").status() == 204
    expect ann.get("/drafts/1").json_at("authors") == "[]"
  })
}

test "after ten wrong old passwords, a change has to wait 30 s, and a login doesn't" {
  with_server(() => {
    bo = sign_up("bo")
    for _ in 0..10 {
      expect change_password(bo, "not his password", "another long password").status() == 403
    }

    expect change_password(bo, "bo password", "another long password").status() == 429
    expect login_reply("bo").status() == 200
    wait(31s)
    expect change_password(bo, "bo password", "another long password").status() == 200
  })
}
