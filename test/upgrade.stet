// Starts the built server on version_1/, a data folder that was written when District was at
// version 1.
//
// There Ann left `old_routes` for tanker 1 in district 7, and skipped to 00:00 on day 2. The last
// three were overdue.
import exec
import io
import json
import web
import ./built_server

const old_routes = `{"routes":[{"leaves":"23:00","farms":[5]},`
  + `{"leaves":"23:30","farms":[11],"days":[1,2]},{"leaves":"23:30","farms":[11],"days":[1,3]},`
  + `{"leaves":"23:45","farms":[9]}]}`

// These have farm 11 on the day when it fell due, and farm 9 only at a time that's yet to come.
const new_routes = `{"routes":[{"leaves":"23:30","farms":[11],"days":[1,4]},`
  + `{"leaves":"23:45","farms":[9],"days":[2]}]}`

const to_farm_11 = `{"leaves":"23:30","farms":[11],"days":[1,2],"km":26}`
const to_farm_9 = `{"leaves":"23:45","farms":[9],"km":50}`

const old_files = embed "version_1/"

fn expect_overdue(reply: web.Response, expected: Str) {
  overdue = json.parse(reply.body).at("tankers").item(0).at("overdue").json()
  if overdue != expected { panic("the wrong trips are overdue: {overdue}") }
}

fn main() {
  io.make_folders("data")
  for (name, bytes) in old_files { io.save("data/{name}", bytes) }

  server = built_server.start()
  api = built_server.log_in()

  both = "[{to_farm_11},{to_farm_9}]"
  expect_overdue(api.get("/district"), both)

  forecast = json.parse(api.post("/district/forecast", :json(`{"hours":12}`)).body)
  due = [0, 1].map(index => forecast.at("trips").item(index).at("due").text())
  if due != ["day 1 23:30", "day 1 23:45"] { panic("the trips were due at the wrong times: {due}") }

  for (routes, overdue) in [(old_routes, both), (new_routes, "[{to_farm_11}]")] {
    put = web.Request { method: "PUT", body: :json(routes) }
    expect_overdue(api.request("/district/tankers/1/routes", put), overdue)
  }

  // By 03:00 a load has restarted the dryer, so it can be held.
  _ = api.post("/district/skip", :json(`{"hours":3}`))
  held = api.request("/district/dryer", web.Request { method: "PUT", body: :json(`{"run":false}`) })
  dryer = json.parse(held.body).at("plant").at("dryer").text()
  if dryer != "held" { panic("the dryer is {dryer}") }

  _ = exec.stop(server, :term, 10s)
}
