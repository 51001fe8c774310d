// Starts and fills the built server, for the scripts here and in slow/. They run in an empty
// folder, with the program's path in PROGRAM, a free port in PORT, and its address in URL.
import exec
import json { Json }
import settings
import web

const admin = "head"
const password = "a long password"

// Starts the server, and waits until it says that it's ready.
pub fn start(shows_log: Bool) -> exec.Child {
  program = settings.program("PROGRAM") else panic("PROGRAM isn't set")
  options = exec.Start {
    output: :pipe,
    error: if shows_log { :inherit } else { :discard },
    overrides: exec.any_environment(),
    settings: [
      exec.EnvVar { name: "ADMIN_NAME", value: admin },
      exec.EnvVar { name: "ADMIN_PASSWORD", value: password },
    ],
  }

  :started(server) = exec.start(program, options) else panic("the server didn't start")
  if Exec.stream(server, :output)?.next() is none { panic("the server didn't start") }
  server
}

fn address() -> Url { settings.url("URL") else panic("URL isn't set") }

pub fn as_guest() -> web.Client { web.Client { site: web.site(address()) } }

data Login is Json { name: Text, password: Text }
data Session is Json { token: Text }

pub fn as_admin() -> web.Client {
  var api = as_guest()
  session = api.post_json<Session>("/login", json.encode(Login { name: admin, password }))
  api.auth = web.bearer_from_secret(session.token, address())
  api
}

pub data Draft is Json { date: Text, source: Text, region: Text, genre: Text, text: Text }
data Receipt is Json { id: Int }

pub fn append(api: web.Client, draft: Draft) {
  _ = api.post_json<Receipt>("/passages", json.encode(draft))
}
