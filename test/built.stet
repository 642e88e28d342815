// Starts and calls the built server, for the scripts here. PROGRAM is its path.
import exec
import json { Json }
import settings
import web

data Login is Json { name: Text, password: Text }

// Starts the server, and waits until it says that it's ready.
pub fn start(variables: [exec.EnvVar] = []) -> exec.Child {
  program = settings.program("PROGRAM") else panic("PROGRAM isn't set")
  options = exec.Start {
    output: :pipe,
    error: :inherit,
    settings: variables,
    overrides: exec.any_environment(),
  }

  :started(server) = exec.start(program, options) else panic("the server didn't start")
  if Exec.stream(server, :output)?.next() is none { panic("the server didn't start") }
  server
}

pub fn call(client: web.Client, method: Literal, path: Url, body: Str = "") -> json.Doc {
  request = if body.is_empty() {
    web.Request { method }
  } else {
    web.Request { method, body: :json(body) }
  }

  json.parse(client.request(path, request).body)
}

pub fn join(url: Url, name: Str) -> web.Client {
  guest = web.Client { site: web.site(url) }
  joined = call(guest, "POST", "/join", json.encode(Login { name, password: "a long password" }))
  web.Client { ..guest, auth: web.bearer_from_secret(joined.at("token").text(), url) }
}
