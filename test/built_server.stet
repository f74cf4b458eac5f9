// What the scripts in this folder share. PROGRAM is the built server's path, and URL its address.
import exec
import json
import settings
import web

// Starts the server, and waits until it says that it's ready.
pub fn start() -> exec.Child {
  program = settings.program("PROGRAM") else panic("PROGRAM isn't set")
  options = exec.Start { output: :pipe, error: :inherit, overrides: exec.any_environment() }
  :started(server) = exec.start(program, options) else panic("the server didn't start")
  if Exec.stream(server, :output)?.next() is none { panic("the server didn't start") }
  server
}

// Each of these returns a client who is signed in as Ann.
pub fn join() -> web.Client { sign_in("/join") }

pub fn log_in() -> web.Client { sign_in("/login") }

fn sign_in(path: Url) -> web.Client {
  url = settings.url("URL") else panic("URL isn't set")
  var api = web.Client { site: web.site(url) }
  reply = api.post(path, :json(`{"name":"ann","password":"a long password"}`))
  api.auth = web.bearer_from_secret(json.parse(reply.body).at("token").text(), url)
  api
}
