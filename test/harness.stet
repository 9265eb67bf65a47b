// What the scripts share: starting and stopping the built server, and signing in to it.
import exec
import io
import json { Json }
import settings
import unix
import web

data Login is Json { name: Text, password: Text, code: Text? = none }
data Invitee is Json { name: Text }
data Invitation is Json { code: Text }
data Joined is Json { token: Text }
pub data Citation is Json { citation: Text }

pub data Submission is Json {
  title: Text,
  abstract: Text = "",
  url: Text? = none,
  coauthors: List<Text> = [],
  references: List<Citation>,
}

pub data Entry is Json { id: Int }
pub data Feed is Json { recommendations: List<Entry>, tray: List<Entry> }

const password = "a long password"

// Starts the server on the folder data/, and waits until it says that it's ready.
pub fn start(adds_librarian: Bool = true) -> exec.Child {
  program = settings.program("PROGRAM") else panic("PROGRAM isn't set")
  librarian_settings: List<exec.EnvVar> = [
    exec.EnvVar { name: "LIBRARIAN_NAME", value: "lib" },
    exec.EnvVar { name: "LIBRARIAN_PASSWORD", value: password },
  ]

  options = exec.Start {
    output: :pipe,
    error: :inherit,
    overrides: exec.any_environment(),
    settings: if adds_librarian { librarian_settings } else { [] },
  }

  :started(server) = exec.start(program, options) else panic("the server didn't start")
  if Exec.stream(server, :output)?.next() is none { panic("the server didn't start") }
  server
}

pub fn stop_cleanly(take server: exec.Child) {
  // On Windows, :term is a kill.
  stopped = exec.stop(server, :term, 10s)
  if stopped is not :exited(0) and Process.system() is not :windows {
    panic("the server didn't stop cleanly")
  }
}

// Puts an earlier release's files where the server will open them.
pub fn unpack(files: [(Str, [u8])]) {
  io.make_folders("data")
  for (name, bytes) in files { io.save("data/{name}", bytes) }
}

fn signed_in(path: Url, login: Login) -> web.Client {
  url = settings.url("URL") else panic("URL isn't set")
  var api = web.Client { site: web.site(url) }
  token = api.post_json<Joined>(path, json.encode(login)).token
  api.auth = web.bearer_from_secret(copy token, url)
  api
}

pub fn log_in(name: Str) -> web.Client { signed_in("/login", Login { name, password }) }

pub fn librarian() -> web.Client { log_in("lib") }

pub fn sign_up(name: Str) -> web.Client {
  sent = librarian().post_json<Invitation>("/invitations", json.encode(Invitee { name }))
  signed_in("/join", Login { name, password, code: sent.code })
}
