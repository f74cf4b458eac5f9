// Plays the largest season on the built server, with real sockets and files.
import exec
import json { Json }
import unix
import web
import ./built_server

data Route { leaves: Text, farms: List<Int>, days: List<Int>, km: Int }
data Routes is Json { routes: List<Route> }
data Tanker { number: Int, routes: List<Route> }
data Plan is Json { tankers: List<Tanker> }
data Season { km_driven: Int, liters_processed: Int }
data Report is Json { is_over: Bool, season: Season }
data Entry { what: Text }
data LogPage is Json { entries: List<Entry> }
data Trip { tanker: Int }
data Forecast is Json { report: Report, trips: List<Trip> }

// As many routes as a tanker may have, each to every farm on every day. The tanker never rests.
fn largest_roster() -> Routes {
  Routes {
    routes: List.filled_by(112, index => Route {
      leaves: "{(index / 5).zero_pad(2)}:{(index % 5 * 12).zero_pad(2)}",
      farms: List.filled_by(16, stop => (index + stop) % 16 + 1),
      days: List.filled_by(14, day => day + 1),
      km: 1_000,
    }),
  }
}

fn main() {
  var server = built_server.start()
  api = built_server.join()
  _ = api.post("/district", :json(`{"seed":7}`))
  for tanker in 1..=3 {
    put = web.Request { method: "PUT", body: :json(json.encode(largest_roster())) }
    _ = api.request("/district/tankers/{tanker}/routes", put)
  }

  // All three rosters fit in one body.
  tankers =
    List.filled_by(3, index => Tanker { number: index + 1, routes: largest_roster().routes })
  plan = json.encode(Plan { tankers })
  forecast = api.post_json<Forecast>("/district/forecast", plan)
  _ = api.request("/district/routes", web.Request { method: "PUT", body: :json(plan) })

  _ = api.post("/district/skip", :json(`{"hours":336}`))
  report = api.get_json<Report>("/district/report")
  if forecast.report != report or forecast.trips.is_empty() { panic("the forecast was wrong") }
  if not report.is_over or report.season.km_driven == 0 { panic("the season wasn't played") }
  if api.get_json<LogPage>("/district/log?limit=1000").entries.size != 1_000 {
    panic("the log is short")
  }

  _ = api.get("/district")
  _ = api.get("/district/map")

  // The season is really on the disk.
  _ = exec.stop(server, :kill, 0s)
  server = built_server.start()
  if api.get_json<Report>("/district/report") != report { panic("the season is lost") }

  // The same plan again, with the dryer held all season and the server killed in between.
  _ = api.request("/district", web.Request { method: "DELETE" })
  _ = api.post("/district", :json(`{"seed":7}`))
  _ = api.request("/district/routes", web.Request { method: "PUT", body: :json(plan) })
  _ = api.request("/district/dryer", web.Request { method: "PUT", body: :json(`{"run":false}`) })
  _ = exec.stop(server, :kill, 0s)
  server = built_server.start()
  _ = api.post("/district/skip", :json(`{"hours":336}`))
  held = api.get_json<Report>("/district/report")
  if not held.is_over or held.season.liters_processed != 0 { panic("the held dryer drew milk") }

  // On Windows, :term is a kill.
  stopped = exec.stop(server, :term, 10s)
  if stopped is not :exited(0) and Process.system() is not :windows {
    panic("the server didn't stop cleanly")
  }
}
