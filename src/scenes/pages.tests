// Where each list starts, given its `from`. A feature's own file has its lists of over 500.
import server/scenarios
import ./helpers { ids_in, keep_apart, log_in, post, sign_up, with_server }

with scenarios

test "a list of ids starts at `from`, in its own order, and refuses what isn't an id" {
  with_server(() => {
    (ann, bo, librarian) = (sign_up("ann"), sign_up("bo"), log_in("lib"))
    expect post(ann, "Sheaves", []) == 1
    for id in 2..=4 { expect post(bo, "Stacks", ["1"]) == id }
    expect ids_in(ann.get("/tray?from=3"), "items") == [3, 2]
    expect ids_in(ann.get("/tray?from=99"), "items") == [4, 3, 2]
    expect ids_in(bo.get("/me/wrote?from=3"), "items") == [3, 4]
    expect bo.get("/me/wrote?from=99").body == `{"items":[]}`
    for path in ["/tray", "/me/wrote", "/merges", "/duplicates"] {
      for from in ["0", "abc"] { expect librarian.get("{path}?from={from}").status() == 400 }
    }
  })
}

test "a list with a cursor gives its first page for any other `from`" {
  with_server(() => {
    (ann, bo, librarian) = (sign_up("ann"), sign_up("bo"), log_in("lib"))
    expect post(ann, "Sheaves", []) == 1
    for id in 2..=4 { expect post(bo, "Stacks", ["1"]) == id }
    expect keep_apart(librarian, 1, 2) == 204
    for (path, size) in [("/apart", 1), ("/papers", 4)] {
      page = librarian.get("{path}?from=abc")
      expect page.int_at("items.size") == size and page.body == librarian.get(path).body
    }
  })
}
