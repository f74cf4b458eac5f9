// Backs the built server's data up and restores it, as README.md says to, with a clock running.
import exec
import json
import tasks
import web
import ./built_server

fn time_shown(api: web.Client) -> Text { json.parse(api.get("/district").body).at("now").text() }

fn main() {
  var server = built_server.start(), api = built_server.join()
  _ = api.post("/district", :json(`{"seed":7}`))
  _ = api.request("/district/dryer", web.Request { method: "PUT", body: :json(`{"run":false}`) })
  _ = api.request("/district/clock", web.Request { method: "PUT", body: :json(`{"pace":1440}`) })
  _ = tasks.sleep(500ms)
  shown = time_shown(api)
  if shown == "day 1 00:00" { panic("the clock isn't running") }

  _ = exec.stop(server, :term, 10s)
  _ = exec.output("cp -a data backup")

  // Restoring has to undo this.
  server = built_server.start()
  _ = api.request("/district", web.Request { method: "DELETE" })
  _ = exec.stop(server, :term, 10s)

  _ = exec.output("mv data data.old")
  _ = exec.output("cp -a backup data")
  server = built_server.start()
  api = built_server.log_in()
  restored = time_shown(api)
  if restored < shown { panic("the time went back from {shown} to {restored}") }

  dryer = json.parse(api.get("/district").body).at("plant").at("dryer").text()
  if dryer != "held" { panic("the dryer is {dryer}") }

  _ = tasks.sleep(500ms)
  if time_shown(api) == restored { panic("the clock didn't carry on") }
  _ = exec.stop(server, :term, 10s)
}
