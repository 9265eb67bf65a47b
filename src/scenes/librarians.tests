// One librarian is added after another, and replaces them.
import random
import tasks
import server/scenarios { TestClient, as_user, kill, start }
import ./helpers {
  change_password, invite, join, log_in, login_reply, member_names, post, sign_up, with_server,
}

with scenarios

data Person { name: Text, is_librarian: Bool, client: TestClient }

test "a librarian removes one who was added before them, and a restart doesn't bring them back" {
  with_server(() => {
    (ann, first) = (sign_up("ann"), log_in("lib"))
    for name in ["bo", "cy"] { _ = sign_up(name) }
    expect post(first, "Rules", []) == 1
    start(["LIBRARIAN_NAME=lib2"])
    second = log_in("lib2", "lib password")
    for (by, name) in [(first, "lib2"), (first, "lib"), (second, "lib2"), (ann, "lib")] {
      expect by.delete("/members/{name}").status() == 403
    }

    expect second.delete("/members/lib?drafts=withdraw").status() == 204
    for _ in 0..2 {
      expect first.get("/feed").status() == 401
        and login_reply("lib", "lib password").status() == 401
      expect ann.get("/drafts/1").status() == 404
      expect member_names(second.get("/members")) == ["ann", "bo", "cy", "lib2"]
      start(["LIBRARIAN_NAME=lib"])
    }
  })
}

test "a librarian who is added after the clock is set back is still the later one" {
  with_server(() => {
    first = log_in("lib")
    kill()
    scenarios.move_clock(-1h)
    start(["LIBRARIAN_NAME=di"])
    second = log_in("di", "lib password")
    expect first.delete("/members/di").status() == 403
      and second.delete("/members/lib").status() == 204
  })
}

// The model has one librarian, since each takes a restart. Neither their names, the clock nor a new
// password may decide who was added first.
test "a librarian can remove anyone but themselves and later librarians" (seed: u64) {
  set_time_limit(120s)
  with_server(() => {
    var rng = random.new(seed)
    var people: List<Person> = [Person { name: "lib", is_librarian: true, client: log_in("lib") }]
    var names: List<Text> = ["ann", "bo", "cy", "mo", "yan", "zed"]
    rng.shuffle(edit names)
    for name in names {
      if rng.below(3) == 0 {
        people.push(Person { name, is_librarian: false, client: sign_up(name) })
        continue
      }

      kill()
      if rng.below(2) == 0 { scenarios.move_clock(-1h) }
      start(["LIBRARIAN_NAME={name}"])
      client = log_in(name, "lib password")
      people.push(Person { name, is_librarian: true, client })
    }

    for _ in 0..12 {
      (by, target) = (rng.below(people.size), rng.below(people.size))
      Person { name, is_librarian, client } = people[by]
      if is_librarian and rng.below(4) == 0 {
        changed = change_password(client, "lib password", "lib password")
        people[by].client = as_user(name).with_login(changed)
        continue
      }

      may_remove = is_librarian and (not people[target].is_librarian or target < by)
      expect client.delete("/members/{people[target].name}").status()
        == if may_remove { 204 } else { 403 }
      expect people[target].client.get("/feed").status() == if may_remove { 401 } else { 200 }
      if may_remove { _ = people.remove(target) }
    }
  })
}

test "of two librarians who remove each other at the same time, the later one stays" {
  with_server(() => {
    start(["LIBRARIAN_NAME=di"])
    (first, second) = (log_in("lib"), log_in("di", "lib password"))
    calls = [
      first.new_request("DELETE", "/members/di", ""),
      second.new_request("DELETE", "/members/lib", ""),
    ]
    replies = simulate(only: [], () => tasks.map_index(2, at => calls[at].send()))
    expect replies[1].status() == 204 and member_names(second.get("/members")) == ["di"]
  })
}

test "a restart with a member's name doesn't make them a librarian" {
  with_server(() => {
    ann = sign_up("ann")
    start(["LIBRARIAN_NAME=ann"])
    for session in [ann, log_in("ann")] { expect session.get("/members").status() == 403 }
  })
}

test "a removed librarian's invitation still works" {
  with_server(() => {
    code = invite("di")
    start(["LIBRARIAN_NAME=lib2"])
    expect log_in("lib2", "lib password").delete("/members/lib").status() == 204
    expect join("di", code).status() == 200
  })
}
