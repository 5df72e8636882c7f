// What the scripts need to start the built server, call it and stop it.
import exec
import json { Json }
import settings
import web

const login = `{"name":"boss","password":"a long password"}`

data Session is Json { token: Text }
pub data Listed is Json { id: Text }
pub data Planned is Json { id: Text, status: Text, page: Int? }
pub data Plan is Json { page_count: Int, items: List<Planned>, waiting: List<Listed> }

// Starts the server, and waits until it says that it's ready.
pub fn start() -> exec.Child {
  program = settings.program("PROGRAM") else panic("PROGRAM isn't set")
  options = exec.Start {
    output: :pipe,
    error: :inherit,
    overrides: exec.any_environment(),
    settings: [
      exec.EnvVar { name: "ADMIN_NAME", value: "boss" },
      exec.EnvVar { name: "ADMIN_PASSWORD", value: "a long password" },
    ],
  }

  :started(server) = exec.start(program, options) else panic("the server didn't start")
  if Exec.stream(server, :output)?.next() is none { panic("the server didn't start") }
  server
}

pub fn stop(server: exec.Child) {
  if exec.stop(server, :term, 10s) is not :exited(0) { panic("the server didn't stop cleanly") }
}

// Fails unless the server answers with a 2xx.
pub fn send(api: web.Client, method: Str, path: Url, body: Str) {
  _ = api.request(path, web.Request { method, body: :bytes("application/json", body) })
}

pub fn log_in_as_editor() -> web.Client {
  url = settings.url("URL") else panic("URL isn't set")
  var api = web.Client { site: web.site(url) }
  api.auth = web.bearer_from_secret(api.post_json<Session>("/login", login).token, url)
  send(api, "PUT", "/staff/boss", `{"desk":"editorial"}`)
  api
}
