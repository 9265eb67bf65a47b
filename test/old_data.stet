// Runs the built server on old_data/, which the last version with open sign-up wrote. Each reply
// below is the one that it gave.
import exec
import io
import json { Json }
import settings
import web

const old_files = embed "old_data/"

const replies: List<(Url, Text)> = [
  (
    "/feed?week=2027-01-07",
    `{"week":"2027-01-04","recommendations":[{"id":3,"title":"Stacks","authors":["bo"],"posted_at":"2027-01-07T15:21:50.201Z","score":90419709,"from":{"id":1,"title":"Serre, FAC"},"path":[{"citing":{"id":3,"title":"Stacks"},"cited":{"id":1,"title":"Serre, FAC"}}]}],"tray":[{"id":6,"title":"Schemes","authors":["bo"],"posted_at":"2027-01-07T15:21:50.204Z","link":{"citing":{"id":6,"title":"Schemes"},"cited":{"id":2,"title":"Sheaves"}},"is_seen":false,"is_own":false,"is_dismissed":false}]}`,
  ),
  (
    "/tray",
    `{"items":[{"id":6,"title":"Schemes","authors":["bo"],"posted_at":"2027-01-07T15:21:50.204Z","link":{"citing":{"id":6,"title":"Schemes"},"cited":{"id":2,"title":"Sheaves"}},"is_seen":false,"is_own":false,"is_dismissed":false},{"id":4,"title":"Topoi","authors":["bo"],"posted_at":"2027-01-07T15:21:50.202Z","link":{"citing":{"id":4,"title":"Topoi"},"cited":{"id":2,"title":"Sheaves"}},"is_seen":true,"is_own":false,"is_dismissed":false}]}`,
  ),
  ("/me/wrote", `{"items":[{"id":2,"title":"Sheaves"}]}`),
  ("/me/saved", `{"items":[{"id":1,"title":"Serre, FAC"}]}`),
  ("/me/dismissed", `{"items":[{"id":5,"title":"Knots"}]}`),
]

data Session is Json { token: Text }

fn main() {
  io.make_folders("data")
  for (name, bytes) in old_files { io.save("data/{name}", bytes) }

  program = settings.program("PROGRAM") else panic("PROGRAM isn't set")
  options = exec.Start { output: :pipe, error: :inherit, overrides: exec.any_environment() }
  :started(server) = exec.start(program, options) else panic("the server didn't start")
  if Exec.stream(server, :output)?.next() is none { panic("the server didn't start") }

  url = settings.url("URL") else panic("URL isn't set")
  var ann = web.Client { site: web.site(url) }
  session = ann.post_json<Session>("/login", `{"name":"ann","password":"a long password"}`)
  ann.auth = web.bearer_from_secret(copy session.token, url)
  for (path, expected) in replies {
    if ann.request(path, web.Request {}).body != expected.bytes { panic("a reply has changed") }
  }

  _ = exec.stop(server, :term, 10s)
}
