// Starts the built server and calls it, for the scripts in test/ and slow/. They have its path in
// PROGRAM, a free port in PORT, and its address in URL.
import exec
import json { Json }
import multipart
import settings
import web

data Login is Json { name: Text, password: Text }
data Joined is Json { token: Text }

pub fn check(holds: Bool, what: Literal) {
  if not holds { panic(what) }
}

// Starts the server, and waits until it says that it's ready.
pub fn start(take log: exec.Stdio = :inherit) -> exec.Child {
  program = settings.program("PROGRAM") else panic("PROGRAM isn't set")
  options = exec.Start { output: :pipe, error: log, overrides: exec.any_environment() }
  :started(server) = exec.start(program, options) else panic("the server didn't start")
  if Exec.stream(server, :output)?.next() is none { panic("the server didn't start") }
  server
}

pub fn sign_up(name: Str) -> web.Client { signed_in("join", name) }

pub fn log_in(name: Str) -> web.Client { signed_in("login", name) }

fn signed_in(route: Str, name: Str) -> web.Client {
  url = settings.url("URL") else panic("URL isn't set")
  var estate = web.Client { site: web.site(url), timeout: 2m }
  login = json.encode(Login { name, password: "a long password" })
  estate.auth = web.bearer_from_secret(copy estate.post_json<Joined>("/{route}", login).token, url)
  estate
}

pub fn add_block(estate: web.Client, name: Str, zone: Str = "Europe/Paris") {
  body = json.object().put("zone", zone).finish()
  _ = estate.request("/blocks/{name}", web.Request { method: "PUT", body: :json(body) })
}

// Uploads one file, and returns the reply whatever its status.
pub fn send_file(estate: web.Client, block: Str, file: Str) -> web.Response {
  form = multipart.encode([:file(block, "logger.csv", "text/csv", file)])
  request = web.Request { method: "POST", body: :bytes(form.content_type, form.body) }
  :response(reply) = estate.send("/readings", request) else panic("a batch got no reply")
  reply
}
