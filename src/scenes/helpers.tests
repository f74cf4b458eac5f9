// The tests in this folder are scenes, which run the real server on a simulated network, disk and
// clock. Each file has one subject. This one has the helpers that several of them use.
import json { Json }
import random
import server/scenarios {
  Reply, TestClient, anonymous, as_user, kill, main_host, power_loss, send_sigterm, wait,
}
import ../district { Plan }
import ../forecast { Forecast }
import ../log_view { EntryView, LogPage }
import ../main
import ../model { Model }
import ../model_views
import ../roster { Route }

// The server and its disk

pub fn with_server(scenario: fn()) { scenarios.run(main.main, scenario) }

pub type Stop = cleanly | by_a_kill | by_a_power_loss

pub fn stop_server(how: Stop) {
  match how {
    :cleanly => send_sigterm()
    :by_a_kill => kill()
    :by_a_power_loss => power_loss()
  }
}

pub fn leave_free(bytes: Int) { main_host().edit_disk(disk => disk.free_bytes = bytes) }

// Dispatchers

pub fn sign_up(name: Str) -> TestClient {
  as_user(name).with_login(anonymous().post("/join", "name={name}&password={name}+password", :form))
}

pub fn log_in(name: Str) -> TestClient {
  as_user(name)
    .with_login(anonymous().post("/login", "name={name}&password={name}+password", :form))
}

// Signs a dispatcher up, and starts their season in district 7.
pub fn dispatcher(name: Str) -> TestClient {
  client = sign_up(name)
  expect client.post("/district", `{"seed":7}`).status() == 201
  client
}

// The same client, whose requests all have this Idempotency-Key.
pub fn with_key(client: TestClient, key: Str) -> TestClient {
  client.with_header("idempotency-key", key)
}

// Starts a season at the top pace, with a route that leaves at 00:10.
pub fn start_racing(client: TestClient) {
  expect client.post("/district", `{"seed":7}`).status() == 201
  _ = leave_routes(client, 1, [`{"leaves":"00:10","farms":[1]}`])
  _ = set_pace(client, 1440)
}

// Ann has played at pace 24 for ten real minutes.
pub fn at_four_oclock() -> TestClient {
  ann = dispatcher("ann")
  _ = set_pace(ann, 24)
  wait(10m)
  expect time_shown(ann) == "day 1 04:00"
  ann
}

// Routes and plans, as JSON

// In district 7, route A keeps its tanker busy until 08:33, so B and C have to wait for it.
pub const route_a = `{"leaves":"06:30","farms":[11,1]}`
pub const route_c = `{"leaves":"06:50","farms":[9]}`

pub fn route_b(days: Str) -> Text { on_days(`{"leaves":"06:45","farms":[12]}`, days) }

pub fn on_days(route: Str, days: Str) -> Text { route.replace("}", ",\"days\":{days}}") }

// A plan's `tankers`, from each tanker's number and routes.
pub fn plan_of(tankers: [(Int, List<Text>)]) -> Text {
  listed =
    tankers.map(((number, routes)) => { "\{\"number\":{number},\"routes\":[{routes.join(",")}]}" })

  "[{listed.join(",")}]"
}

// Each has good routes for tanker 1, and then a fault.
pub fn bad_plans() -> List<Text> {
  faults: List<(Int, List<Text>)> = [
    (2, [`{"leaves":"06:30","farms":[17]}`]),
    (2, [`{"leaves":"06:30","farms":[1],"km":1.5}`]),
    (2, List.filled(113, Text(route_a))),
    (1, [route_a]),
    (0, []),
    (4, []),
  ]

  faults.map(fault => plan_of([(1, [route_a]), fault])) + [`[{"number":1}]`, `[{"routes":[]}]`]
}

data SentRoute is Json { leaves: Text, farms: List<Int>, days: List<Int>? }

pub fn routes_json(routes: [Route]) -> List<Text> {
  routes.map(route => json.encode(SentRoute {
    leaves: "{route.leaves}",
    farms: route.farms,
    days: route.days.map(days => days.map(each => Int(each))),
  }))
}

pub fn plan_json(plan: Plan) -> Text {
  plan_of(plan.map(tanker => (Int(tanker.number), routes_json(tanker.routes))))
}

// Orders and forecasts

// Each route is in JSON.
pub fn leave_routes(client: TestClient, tanker: Int, routes: [Text]) -> Reply {
  client.put("/district/tankers/{tanker}/routes", "\{\"routes\":[{routes.join(",")}]}")
}

pub fn adopt(client: TestClient, plan: Str) -> Reply {
  client.put("/district/routes", "\{\"tankers\":{plan}}")
}

pub fn try_plan(client: TestClient, plan: Str, hours: Int) -> Reply {
  client.post("/district/forecast", "\{\"tankers\":{plan},\"hours\":{hours}}")
}

pub fn order_dryer(client: TestClient, run: Bool) -> Reply {
  client.put("/district/dryer", json.object().put("run", run).finish())
}

pub fn hold_dryer(client: TestClient) -> Reply { order_dryer(client, false) }

pub fn start_dryer(client: TestClient) -> Reply { order_dryer(client, true) }

pub fn skip(client: TestClient, hours: Int) -> Reply {
  client.post("/district/skip", json.object().put("hours", hours).finish())
}

pub fn set_pace(client: TestClient, pace: Int) -> Reply {
  client.put("/district/clock", json.object().put("pace", pace).finish())
}

// What a dispatcher is shown

pub fn is_conflict(reply: Reply, code: Str) -> Bool {
  reply.status() == 409 and reply.text_at("error") == code
}

pub fn time_shown(client: TestClient) -> Text { client.get("/district").text_at("now") }

pub fn minute_shown(client: TestClient) -> Int { minute_of(time_shown(client)) }

// A time such as "day 2 06:30", as minutes since the season began.
pub fn minute_of(time: Str) -> Int {
  parts = time.replace(":", " ").words().filter_map(word => word.to_int())
  ((parts[0] - 1) * 24 + parts[1]) * 60 + parts[2]
}

pub const timed_paths: List<Text> = ["/district", "/district/report", "/district/log"]

// All that a dispatcher can see of their season.
pub fn everything_shown(client: TestClient) -> List<Text> {
  timed_paths.map(path => client.get(path).body)
}

pub fn season_total(client: TestClient, field: Str) -> Int {
  client.get("/district/report").int_at("season.{field}")
}

// Reads the log to its end, a page at a time.
fn whole_log(client: TestClient, only_trouble: Bool) -> List<EntryView> {
  var entries = List<EntryView>(), from = 0
  loop {
    reply = client.get("/district/log?from={from}&limit=20&only_trouble={only_trouble}")
    page = json.decode<LogPage>(reply.body)
    expect page.entries.size == 20 or (page.entries.size < 20 and not page.has_more)
    entries.extend(page.entries)
    if not page.has_more { return entries }
    expect page.next > from
    from = page.next
  }
}

// Each entry's time and kind, as in ("day 1 10:00", "dryer_ran_empty").
pub fn log_kinds(
  client: TestClient,
  only_trouble: Bool = false,
  starting_with: Str = "",
) -> List<(Text, Text)> {
  whole_log(client, only_trouble)
    .filter(entry => entry.what.starts_with(starting_with))
    .map(entry => (entry.at, entry.what))
}

// The time and sentence of each entry of one kind, as in "day 1 15:00 The dryer restarted."
pub fn log_sentences(client: TestClient, kind: Str) -> List<Text> {
  whole_log(client, only_trouble: false)
    .filter(entry => entry.what == kind)
    .map(entry => "{entry.at} {entry.text}")
}

pub fn departures(client: TestClient) -> List<Text> {
  log_sentences(client, "set_out")
    .map(line => line.replace("Tanker 1 set out for ", "").trim_suffix("."))
}

// Random requests, whose replies are compared with the model

// Forecasts a random plan, expects what the model has, and returns that plan.
pub fn try_random_plan(client: TestClient, model: Model, pace: Int, edit rng: random.Rng) -> Plan {
  (plan, hours) = (model.random_plan(edit rng), rng.between(1, 72))
  reply = try_plan(client, plan_json(plan), hours)
  if model.now == 20_160 {
    expect reply.text_at("error") == "season_over"
  } else {
    model_views.audit_forecast(json.decode<Forecast>(reply.body), model, pace, plan, hours * 60)
  }

  plan
}

// Holds or starts the dryer, and expects the model's answer.
pub fn order_dryer_at_random(
  client: TestClient,
  edit model: Model,
  pace: Int,
  edit rng: random.Rng,
) {
  run = rng.below(2) == 0
  refusal: Text? = if model.now == 20_160 { "season_over" } else { model.order_dryer(run) }
  reply = order_dryer(client, run)
  match refusal {
    some(code) => expect is_conflict(reply, code)
    none => expect reply.body == json.encode(model_views.district(model, pace))
  }
}
