// Backs the built server's data up and restores it, as README.md says to, with a clock running.
// PROGRAM is the server's path, and URL its address.
import exec
import json
import settings
import tasks
import web

const login = `{"name":"ann","password":"a long password"}`

// Starts the server, and waits until it says that it's ready.
fn start() -> exec.Child {
  program = settings.program("PROGRAM") else panic("PROGRAM isn't set")
  options = exec.Start { output: :pipe, error: :inherit, overrides: exec.any_environment() }
  :started(server) = exec.start(program, options) else panic("the server didn't start")
  if Exec.stream(server, :output)?.next() is none { panic("the server didn't start") }
  server
}

fn sign_in(path: Url) -> web.Client {
  url = settings.url("URL") else panic("URL isn't set")
  var api = web.Client { site: web.site(url) }
  token = json.parse(api.post(path, :json(login)).body).at("token").text()
  api.auth = web.bearer_from_secret(token, url)
  api
}

fn time_shown(api: web.Client) -> Text { json.parse(api.get("/district").body).at("now").text() }

fn main() {
  var server = start(), api = sign_in("/join")
  _ = api.post("/district", :json(`{"seed":7}`))
  _ = api.request("/district/dryer", web.Request { method: "PUT", body: :json(`{"run":false}`) })
  _ = api.request("/district/clock", web.Request { method: "PUT", body: :json(`{"pace":1440}`) })
  _ = tasks.sleep(500ms)
  shown = time_shown(api)
  if shown == "day 1 00:00" { panic("the clock isn't running") }

  _ = exec.stop(server, :term, 10s)
  _ = exec.output("cp -a data backup")

  // Restoring has to undo this.
  server = start()
  _ = api.request("/district", web.Request { method: "DELETE" })
  _ = exec.stop(server, :term, 10s)

  _ = exec.output("mv data data.old")
  _ = exec.output("cp -a backup data")
  server = start()
  api = sign_in("/login")
  restored = time_shown(api)
  if restored < shown { panic("the time went back from {shown} to {restored}") }

  dryer = json.parse(api.get("/district").body).at("plant").at("dryer").text()
  if dryer != "held" { panic("the dryer is {dryer}") }

  _ = tasks.sleep(500ms)
  if time_shown(api) == restored { panic("the clock didn't carry on") }
  _ = exec.stop(server, :term, 10s)
}
