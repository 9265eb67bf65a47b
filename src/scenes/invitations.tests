// A librarian invites someone, who then joins.
import tasks
import server/scenarios { anonymous, as_user, checkpoint, day, kill, start, wait }
import ./helpers {
  draft_json, invite, join, log_in, login_reply, send_invitation, sign_up, with_server,
}

with scenarios

test "a librarian invites a name for seven days, and it isn't a member's yet" {
  with_server(() => {
    (ann, librarian) = (sign_up("ann"), log_in("lib"))
    sent = send_invitation(librarian, "bo")
    expect sent.status() == 201 and sent.text_at("name") == "bo"
    expect sent.is_time_near("expires_at", 7 * day)
    expect sent.text_at("code").size >= 32 and sent.text_at("code") != invite("bo")
    expect ann.post("/drafts", draft_json("Sheaves", [], ["bo"])).status() == 400
    expect send_invitation(ann, "cy").status() == 403
    expect send_invitation(anonymous(), "cy").status() == 401
  })
}

test "a member's name can't be invited, nor can one that no member could have" {
  with_server(() => {
    librarian = log_in("lib")
    for name in ["ann", "ann@example.org"] { _ = sign_up(name) }
    for name in ["ann", "ANN", "lib", "Ann@Example.org"] {
      expect send_invitation(librarian, name).status() == 409
    }

    for name in ["", " bo", "b/o", "..", "b\u{ad}o", "b\0o"] {
      expect send_invitation(librarian, name).status() == 400
    }

    for (size, status) in [(64, 201), (65, 400), (60_000, 400)] {
      expect send_invitation(librarian, "z".repeat(size)).status() == status
    }
  })
}

test "a name has one invitation, however it's spelled, and even if several are sent at once" {
  with_server(() => {
    librarian = log_in("lib")
    names = ["bo", "BO", "Bo", "cy"]
    _ = simulate(only: [], () => tasks.map_index(4, at => send_invitation(librarian, names[at])))
    expect scenarios.stored_rows("invitations.by_code").size == 2

    // Those that have expired go too.
    wait(8 * day)
    _ = invite("di")
    expect scenarios.stored_rows("invitations.by_code").size == 1
  })
}

test "someone whom nobody has invited gets no account" {
  with_server(() => {
    joined = join("ann", none)
    expect joined.status() == 403 and not joined.contains("token")
    expect login_reply("ann").status() == 401
  })
}

test "a code works once, for its name alone, and a refused join doesn't use it up" {
  with_server(() => {
    code = invite("ann")
    expect join("bo", code).status() == 403 and join("ann", code, "x").status() == 400
    joined = join("ann", code)
    expect joined.text_at("name") == "ann" and joined.int_at("role") == 0
    ann = as_user("ann").with_login(joined)
    expect ann.get("/feed").status() == 200
    expect join("ann", code).status() == 403
    expect send_invitation(log_in("lib"), "ann").status() == 409

    expect ann.delete("/me").status() == 204 and join("ann", code).status() == 403
  })
}

test "of a name's two codes, only the second works after a restart" {
  with_server(() => {
    (first, second) = (invite("bo"), invite("bo"))
    scenarios.power_loss()
    start([])
    expect join("bo", first).status() == 403 and join("bo", second).contains("token")
  })
}

test "a code lasts seven days" {
  with_server(() => {
    (first, second) = (invite("bo"), invite("cy"))
    wait(7 * day - 5s)
    expect join("bo", first).status() == 200
    wait(6s)
    expect join("cy", second).status() == 403 and join("cy", invite("cy")).status() == 200
  })
}

test "a code keeps its seven days when its librarian leaves" {
  with_server(() => {
    code = invite("bo")
    expect log_in("lib").delete("/me").status() == 204
    wait(6 * day)
    expect join("bo", code).status() == 200
  })
}

test "every bad code gets the same reply, whatever the name and the password are" {
  with_server(() => {
    expired = invite("cy")
    wait(6 * day)
    (used, replaced, _, another) = (invite("ann"), invite("bo"), invite("bo"), invite("di"))
    expect join("ann", used).status() == 200
    wait(day + 1s)
    refusal = join("zed", "made up")
    expect refusal.status() == 403
    codes: List<Text?> = [none, "", "\0", expired, used, replaced, another]
    for code in codes {
      for name in ["ann", "bo", "cy", "lib", "zed", "", "z".repeat(60_000)] {
        for password in ["a long password", "x"] {
          reply = join(name, code, password)
          expect reply.status() == 403 and reply.body == refusal.body
        }
      }
    }

    for code in ["null", "7", "[]"] {
      body = "\{\"name\":\"di\",\"password\":\"a long password\",\"code\":{code}}"
      expect anonymous().post("/join", body).body == refusal.body
    }

    expect join("di", another).status() == 200
  })
}

test "of two joins with one code at the same time, one is refused" {
  with_server(() => {
    (code, names) = (invite("cy"), ["cy", "CY"])
    replies = simulate(only: [], () => tasks.map_index(2, at => join(names[at], code)))
    expect replies.map(reply => reply.status()).sorted() == [200, 403]
    expect log_in("lib").get("/members").int_at("items.size") == 2
  })
}

test "whatever fails as someone joins, they have an account or a code that works, and not both" {
  with_server(() => {
    code = invite("bo")
    reply = simulate(() => join("bo", code))
    has_account = login_reply("bo").status() == 200
    if reply.end is :status(200) { expect has_account }
    if has_account { expect log_in("bo").delete("/me").status() == 204 }
    expect join("bo", code).status() == if has_account { 403 } else { 200 }
  })
}

test "invitations compare names as logging in does" {
  (name, other, are_same) = each(
    ("ann", "ANN", true),
    ("ann@example.org", "Ann@Example.org", true),
    ("Erdős", "erdo\u{30b}s", true),
    ("می\u{200c}خواهم", "میخواهم", true),
    ("Weiß", "Weiss", false),
    ("Kelvin", "\u{212a}elvin", false),
    ("a b", "a  b", false),
  )

  with_server(() => {
    expect join(other, invite(name)).status() == if are_same { 200 } else { 403 }
  })

  with_server(() => {
    (first, second) = (invite(name), invite(other))
    expect join(name, first).status() == if are_same { 403 } else { 200 }
    if are_same { expect join(name, second).status() == 200 }
    expect login_reply(other, "{name} password").status() == if are_same { 200 } else { 401 }
  })
}

test "a code doesn't open the account of a librarian who is added under its name" {
  with_server(() => {
    code = invite("di")
    kill()
    start(["LIBRARIAN_NAME=di"])
    expect join("di", code).status() == 403
    expect login_reply("di", "lib password").int_at("role") == 1
  })
}

test "a code is neither logged nor stored, even under an idempotency key" {
  with_server(() => {
    since = checkpoint()
    librarian = log_in("lib").with_header("idempotency-key", "key")
    code = send_invitation(librarian, "bo").text_at("code")
    expect send_invitation(librarian, "bo").status() == 409
    expect join("cy", code).status() == 403 and join("bo", code, "x").status() == 400
    expect join("bo", code).status() == 200 and join("bo", code).status() == 403
    wait(5s)
    expect since.was_logged("POST /invitations") and not since.was_logged(code)
    expect scenarios.count_writes_containing(code) == 0
  })
}
