// What the scenes share. A scene runs the real server on a simulated network, disk and clock.
import json
import server/scenarios { TestClient, anonymous, as_user }
import ../main

pub fn with_server(scene: fn()) {
  scenarios.run(
    main.main,
    settings: ["LIBRARIAN_NAME=lib", "LIBRARIAN_PASSWORD=lib password"],
    scene,
  )
}

// --- Members and their sessions

pub fn send_invitation(by: TestClient, name: Str) -> scenarios.Reply {
  by.post("/invitations", json.object().put("name", name).finish())
}

// Returns the code.
pub fn invite(name: Str) -> Text { send_invitation(log_in("lib"), name).text_at("code") }

pub fn join(name: Str, code: Text?, password: Str? = none) -> scenarios.Reply {
  var body = credentials(name, password)
  if code is some(sent) { body = body.put("code", sent) }
  anonymous().post("/join", body.finish())
}

pub fn sign_up(name: Str) -> TestClient { as_user(name).with_login(join(name, invite(name))) }

pub fn login_reply(name: Str, password: Str? = none) -> scenarios.Reply {
  anonymous().post("/login", credentials(name, password).finish())
}

pub fn log_in(name: Str, password: Str? = none) -> TestClient {
  as_user(name).with_login(login_reply(name, password))
}

// Unless a scene gives another, Ann's password is "ann password", and so on. Every librarian begins
// with Lib's, since a restart keeps that setting.
fn credentials(name: Str, password: Str?) -> json.Writer {
  json.object().put("name", name).put("password", password else "{name} password")
}

pub fn change_password(by: TestClient, old_password: Str, new_password: Str) -> scenarios.Reply {
  body = json.object().put("old_password", old_password).put("new_password", new_password)
  by.post("/password", body.finish())
}

pub fn member_names(page: scenarios.Reply) -> List<Text> {
  List.filled_by(page.int_at("items.size"), at => page.text_at("items.{at}.name"))
}

// --- Papers and drafts

pub fn add_paper(member: TestClient, citation: Str) -> Int {
  member.post("/papers", json.object().put("citation", citation).finish()).int_at("id")
}

pub fn found(member: TestClient, words: Str) -> List<Int> {
  ids_in(member.get("/papers?q={words.percent_encode()}"), "items")
}

// A reference that's a number names a paper in the catalog, and any other is a citation.
pub fn draft_json(title: Str, references: [Str], coauthors: [Text] = []) -> Text {
  entries = references.map(entry => match entry.to_int() {
    some(id) => json.object().put("paper", id).finish()
    none => json.object().put("citation", entry).finish()
  })

  names = json.encode(coauthors)
  "\{\"title\":{json.quote(title)},\"coauthors\":{names},\"references\":[{entries.join(",")}]}"
}

pub fn post(member: TestClient, title: Str, references: [Str], coauthors: [Text] = []) -> Int {
  reply = member.post("/drafts", draft_json(title, references, coauthors))
  expect reply.status() == 201
  reply.int_at("id")
}

pub fn deny(member: TestClient, id: Int) { expect member.delete("/me/wrote/{id}").status() == 204 }

pub fn consent(member: TestClient, id: Int) -> Int {
  member.put("/drafts/{id}/consent", "").status()
}

// --- The librarian's merges

pub fn merge(member: TestClient, duplicate: Int, into: Int) -> Int {
  member.put("/merges/{duplicate}", json.object().put("into", into).finish()).status()
}

pub fn batch_json(pairs: [(Int, Int)]) -> Text {
  entries = pairs.map(pair => json.object().put("duplicate", pair.0).put("into", pair.1).finish())
  "\{\"merges\":[{entries.join(",")}]}"
}

pub fn merge_all(member: TestClient, pairs: [(Int, Int)]) -> scenarios.Reply {
  member.post("/merges", batch_json(pairs))
}

pub fn keep_apart(member: TestClient, a: Int, b: Int) -> Int {
  member.put("/apart/{a}/{b}", "").status()
}

// A duplicate and what it goes into, as in "4>2".
pub fn merge_text(page: scenarios.Reply, item: Str) -> Text {
  "{page.int_at("{item}.duplicate.id")}>{page.int_at("{item}.into.id")}"
}

pub fn merges_listed(librarian: TestClient) -> List<Text> {
  pages_of(librarian, "/merges", merge_text).flat_map(page => page)
}

pub fn suggestion_text(page: scenarios.Reply, item: Str) -> Text {
  "{merge_text(page, item)} {page.text_at("{item}.reason")}"
}

pub fn suggested(librarian: TestClient) -> List<Text> {
  pages_of(librarian, "/duplicates", suggestion_text).flat_map(page => page)
}

pub fn apart_text(page: scenarios.Reply, item: Str) -> Text {
  "{page.int_at("{item}.a.id")}/{page.int_at("{item}.b.id")}"
}

pub fn apart_listed(librarian: TestClient) -> List<Text> {
  pages_of(librarian, "/apart", apart_text).flat_map(page => page)
}

// --- What a reader marks and is shown

pub fn mark(member: TestClient, word: Str, id: Int) {
  expect member.put("/me/{word}/{id}", "").status() == 204
}

pub fn marked(member: TestClient, word: Str) -> List<Int> {
  ids_in(member.get("/me/{word}"), "items")
}

pub fn tray_of(member: TestClient) -> List<Int> { ids_in(member.get("/tray"), "items") }

pub fn recommended(member: TestClient, query: Str = "") -> List<Int> {
  ids_in(member.get("/feed{query}"), "recommendations")
}

// As in "cy 2, 4" for two drafts of which 4 is the latest, or "ann wrote 0".
fn colleague_text(page: scenarios.Reply, item: Str) -> Text {
  wrote = if page.json_at("{item}.wrote") == "true" { " wrote" } else { "" }
  has_latest = page.json_at(item).contains(`"latest"`)
  latest: Text = if has_latest { ", {page.int_at("{item}.latest.id")}" } else { "" }
  "{page.text_at("{item}.name")}{wrote} {page.int_at("{item}.drafts")}{latest}"
}

pub fn colleagues_of(member: TestClient, id: Int) -> List<Text> {
  pages_of(member, "/papers/{id}/colleagues", colleague_text).flat_map(page => page)
}

// --- Lists in replies

// The id of each entry in one of a reply's lists.
pub fn ids_in(reply: scenarios.Reply, list: Str) -> List<Int> {
  List.filled_by(reply.int_at("{list}.size"), at => reply.int_at("{list}.{at}.id"))
}

// Each page's entries, as `describe` words them.
pub fn pages_of(
  member: TestClient,
  path: Str,
  describe: fn(scenarios.Reply, Str) -> Text,
) -> List<List<Text>> {
  var pages = List<List<Text>>(), query = ""
  loop {
    page = member.get("{path}{query}")
    pages.push(List.filled_by(page.int_at("items.size"), at => describe(page, "items.{at}")))
    if not page.contains(`"next"`) { return pages }
    query = "?from={page.json_at("next").trim_chars(`"`)}"
  }
}
