// Runs the built server on data that the last release before invitations wrote. Each reply below is
// the one that it gave.
import exec
import web
import ./harness { log_in, start, unpack }

const old_files = embed "data_before_invitations/"

const replies: List<(Url, Text)> = [
  (
    "/feed?week=2027-01-07",
    `{"week":"2027-01-04","recommendations":[{"id":3,"title":"Stacks","authors":["bo"],"posted_at":"2027-01-07T15:21:50.201Z","score":90419709,"from":{"id":1,"title":"Serre, FAC"},"path":[{"citing":{"id":3,"title":"Stacks"},"cited":{"id":1,"title":"Serre, FAC"}}]}],"tray":[{"id":6,"title":"Schemes","authors":["bo"],"posted_at":"2027-01-07T15:21:50.204Z","link":{"citing":{"id":6,"title":"Schemes"},"cited":{"id":2,"title":"Sheaves"}},"is_seen":false,"is_own":false,"is_dismissed":false}]}`,
  ),
  (
    "/tray",
    `{"items":[{"id":6,"title":"Schemes","authors":["bo"],"posted_at":"2027-01-07T15:21:50.204Z","link":{"citing":{"id":6,"title":"Schemes"},"cited":{"id":2,"title":"Sheaves"}},"is_seen":false,"is_own":false,"is_dismissed":false},{"id":4,"title":"Topoi","authors":["bo"],"posted_at":"2027-01-07T15:21:50.202Z","link":{"citing":{"id":4,"title":"Topoi"},"cited":{"id":2,"title":"Sheaves"}},"is_seen":true,"is_own":false,"is_dismissed":false}]}`,
  ),
  ("/me/wrote", `{"items":[{"id":2,"title":"Sheaves"}]}`),
  ("/me/saved", `{"items":[{"id":1,"title":"Serre, FAC"}]}`),
  ("/me/dismissed", `{"items":[{"id":5,"title":"Knots"}]}`),
]

fn main() {
  unpack(old_files)
  server = start(adds_librarian: false)
  ann = log_in("ann")
  for (path, expected) in replies {
    if ann.request(path, web.Request {}).body != expected.bytes { panic("a reply has changed") }
  }

  _ = exec.stop(server, :term, 10s)
}
