// These tests run the real server on a simulated network, disk and clock.
import json
import server/access_test { Customer }
import server/request_search
import server/scenarios { TestClient, anonymous, as_user, day, kill, start, wait }

with scenarios

fn with_server(scene: fn()) { scenarios.run(main, scene) }

fn sign_up(name: Str) -> TestClient {
  as_user(name).with_login(anonymous().post("/join", "name={name}&password={name}+password", :form))
}

fn log_in(name: Str) -> TestClient {
  as_user(name)
    .with_login(anonymous().post("/login", "name={name}&password={name}+password", :form))
}

fn add_paper(member: TestClient, citation: Str) -> Int {
  member.post("/papers", json.object().put("citation", citation).finish()).int_at("id")
}

test "a paper keeps its number through a crash" {
  with_server(() => {
    ann = sign_up("ann")
    expect add_paper(ann, "Serre, FAC") == 1 and add_paper(ann, "Serre, GAGA") == 2
    expect ann.post("/papers", `{"citation":" "}`).status() == 400

    kill()
    start([])
    expect add_paper(ann, "serre, gaga") == 2
  })
}

test "an old session needs the password to delete the account" {
  with_server(() => {
    ann = sign_up("ann")
    wait(day)
    expect ann.delete("/me").status() == 403
    expect ann.call("DELETE", "/me", `{"password":"ann password"}`).status() == 204
  })
}

// The tests below find every route by themselves, and start from these requests.
fn set_up_member(name: Str) -> Customer {
  (member, spare) = (sign_up(name), log_in(name))
  _ = add_paper(member, "A paper by {name}")
  Customer { people: [member], leavers: [(spare, spare.new_request("POST", "/logout", ""))] }
}

test "members share the catalog, and nothing else" {
  set_time_limit(5m)
  access_test.run(with_server, set_up_member, [:shared("/papers/*")])
}

test "no sequence of requests breaks a rule, panics or gets a 500" (seed: request_search.Seed) {
  request_search.run(with_server, seed, set_up_member)
}
