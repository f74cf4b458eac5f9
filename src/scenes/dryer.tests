// The dryer's cleaning, and holding and starting it.
import tasks
import server/scenarios { TestClient, anonymous, kill, power_loss, start, wait }
import ./helpers {
  dispatcher, everything_shown, hold_dryer, is_conflict, leave_routes, log_kinds, log_sentences,
  order_dryer, plan_of, route_a, route_b, season_total, set_pace, sign_up, skip, start_dryer,
  try_plan, with_server,
}

with scenarios

test "a dispatcher is warned when the dryer will run empty, and sees it cleaned" {
  with_server(() => {
    ann = dispatcher("ann")
    expect ann.get("/district").text_at("plant.runs_empty_at") == "day 1 10:00"

    emptied = skip(ann, 10)
    expect emptied.text_at("plant.dryer") == "cleaning"
    expect emptied.text_at("plant.cleaning_until") == "day 1 14:00"
    expect skip(ann, 4).text_at("plant.dryer") == "waiting_for_milk"
  })
}

test "a held dryer draws nothing and costs stopped time, until it's started" {
  with_server(() => {
    ann = dispatcher("ann")
    _ = skip(ann, 9)
    held = hold_dryer(ann)
    expect held.body == ann.get("/district").body and log_kinds(ann) == []
    expect skip(ann, 3).json_at("plant")
      == `{"silo_liters":5760,"silo_capacity":92160,"liters_an_hour":5760,"dryer":"held"}`
    expect season_total(ann, "dryer_stopped_minutes") == 180
    expect season_total(ann, "cost.total") == 9_000

    started = start_dryer(ann)
    expect started.text_at("plant.dryer") == "running"
      and log_sentences(ann, "dryer_restarted") == []
    expect started.text_at("plant.runs_empty_at") == "day 1 13:00"

    _ = skip(ann, 2)
    expect log_kinds(ann) == [
      ("day 1 09:00", "dryer_held"),
      ("day 1 12:00", "dryer_restarted"),
      ("day 1 13:00", "dryer_ran_empty"),
    ]
    expect log_kinds(ann, only_trouble: true) == [("day 1 13:00", "dryer_ran_empty")]
  })
}

test "an hour's hold saves a cleaning when a load is late" {
  with_server(() => {
    (ann, bo) = (dispatcher("ann"), dispatcher("bo"))
    for client in [ann, bo] {
      _ = leave_routes(client, 1, [`{"leaves":"09:30","farms":[11,1]}`])
    }

    _ = skip(bo, 15)
    expect season_total(bo, "cost.total") == 12_132

    _ = skip(ann, 9)
    _ = hold_dryer(ann)
    _ = skip(ann, 1)
    _ = start_dryer(ann)
    shown = skip(ann, 5)
    expect shown.text_at("plant.dryer") == "running" and shown.int_at("plant.silo_liters") == 745
    expect season_total(ann, "cost.total") == 3_132
    for client in [ann, bo] {
      expect log_sentences(client, "delivered")[0].starts_with("day 1 10:59")
    }
  })
}

test "a dryer that's waiting for milk can be started on a small load" {
  with_server(() => {
    ann = dispatcher("ann")
    _ = leave_routes(ann, 1, [`{"leaves":"13:00","farms":[1]}`])
    waiting = skip(ann, 15)
    expect waiting.text_at("plant.dryer") == "waiting_for_milk"
    expect waiting.int_at("plant.silo_liters") == 8_165

    started = start_dryer(ann)
    expect started.text_at("plant.dryer") == "running"
    expect started.text_at("plant.runs_empty_at") == "day 1 16:26"

    expect skip(ann, 1).int_at("plant.silo_liters") == 2_405
    expect log_sentences(ann, "dryer_restarted") == ["day 1 15:00 The dryer restarted."]
    expect season_total(ann, "dryer_stopped_minutes") == 300
  })
}

test "a dryer with no milk can't be started or held, and restarts by itself" {
  with_server(() => {
    ann = dispatcher("ann")
    waiting = skip(ann, 15)
    expect waiting.text_at("plant.dryer") == "waiting_for_milk"
    expect is_conflict(start_dryer(ann), "no_milk")
    held = hold_dryer(ann)
    expect held.status() == 200 and held.body == waiting.body

    _ = leave_routes(ann, 1, [`{"leaves":"15:00","farms":[11]}`])
    _ = skip(ann, 2)
    expect log_sentences(ann, "dryer_restarted") == ["day 1 15:52 The dryer restarted."]
  })
}

test "a dryer can't be started until its cleaning is finished" {
  with_server(() => {
    ann = dispatcher("ann")
    _ = leave_routes(ann, 1, [`{"leaves":"10:00","farms":[1]}`])
    expect skip(ann, 10).text_at("plant.cleaning_until") == "day 1 14:00"
    expect is_conflict(start_dryer(ann), "no_milk")

    expect skip(ann, 3).int_at("plant.silo_liters") == 8_165
    cleaning = everything_shown(ann)
    expect is_conflict(start_dryer(ann), "still_cleaning") and hold_dryer(ann).status() == 200
    expect is_conflict(start_dryer(ann), "still_cleaning") and everything_shown(ann) == cleaning

    expect skip(ann, 1).text_at("plant.dryer") == "waiting_for_milk"
    expect start_dryer(ann).text_at("plant.dryer") == "running"
  })
}

// It's 14:00, so the dryer's cleaning has just ended. Tanker 1 has brought these farms' milk.
fn as_a_cleaning_ends(farms: Str) -> TestClient {
  ann = dispatcher("ann")
  _ = leave_routes(ann, 1, ["\{\"leaves\":\"09:30\",\"farms\":{farms}}"])
  _ = skip(ann, 14)
  ann
}

test "a dryer that's clean and has two hours' milk is shown as running" {
  with_server(() => {
    running = `{"silo_liters":23785,"silo_capacity":92160,"liters_an_hour":5760,`
      + `"dryer":"running","runs_empty_at":"day 1 18:08"}`

    ann = as_a_cleaning_ends("[11,1]")
    expect ann.get("/district").json_at("plant") == running
      and log_sentences(ann, "dryer_restarted") == []

    plan = plan_of([(1, [`{"leaves":"09:30","farms":[11,1]}`])])
    expect try_plan(dispatcher("bo"), plan, 14).json_at("district.plant") == running
  })
}

test "a dryer can be held in the minute that its cleaning ends" {
  with_server(() => {
    ann = as_a_cleaning_ends("[11,1]")
    expect hold_dryer(ann).text_at("plant.dryer") == "held"
    expect skip(ann, 2).int_at("plant.silo_liters") == 23_785
    expect season_total(ann, "dryer_stopped_minutes") == 360
    expect season_total(ann, "cost.total") == 18_132
    expect log_kinds(ann, starting_with: "dryer_")
      == [("day 1 10:00", "dryer_ran_empty"), ("day 1 14:00", "dryer_held")]
    expect start_dryer(ann).text_at("plant.runs_empty_at") == "day 1 20:08"
  })
}

test "a dryer restarts as its cleaning ends, unless it's left on hold" {
  with_server(() => {
    ann = as_a_cleaning_ends("[11,1]")
    for order in each("", "start", "hold start").words() {
      expect order_dryer(ann, order == "start").status() == 200
    }

    expect skip(ann, 1).int_at("plant.silo_liters") == 18_025
    expect season_total(ann, "cost.total") == 12_132
    expect log_kinds(ann, starting_with: "dryer_")
      == [("day 1 10:00", "dryer_ran_empty"), ("day 1 14:00", "dryer_restarted")]
  })
}

test "a hold changes nothing while a clean dryer has too little milk" {
  with_server(() => {
    ann = as_a_cleaning_ends("[1]")
    waiting = ann.get("/district")
    expect waiting.text_at("plant.dryer") == "waiting_for_milk"
    expect waiting.int_at("plant.silo_liters") == 8_165

    held = hold_dryer(ann)
    expect held.status() == 200 and held.body == waiting.body
    expect skip(ann, 1).text_at("plant.dryer") == "waiting_for_milk"
  })
}

test "a hold that's lifted in the same minute costs nothing, and logs nothing" {
  with_server(() => {
    ann = dispatcher("ann")
    for run in [true, false, false, true] { expect order_dryer(ann, run).status() == 200 }
    expect skip(ann, 1).int_at("plant.silo_liters") == 51_840
    expect season_total(ann, "cost.total") == 0 and log_kinds(ann) == []
  })
}

test "tankers unload during a hold, until the silo has no room" {
  with_server(() => {
    ann = dispatcher("ann")
    _ = leave_routes(ann, 1, [route_a, route_b("null")])
    _ = hold_dryer(ann)
    full = skip(ann, 12)
    expect full.int_at("plant.silo_liters") == 81_385
    expect full.text_at("tankers.0.doing.what") == "waiting_to_unload"

    _ = start_dryer(ann)
    _ = skip(ann, 2)
    expect log_sentences(ann, "delivered")[1..] == ["day 1 13:06 Tanker 1 delivered 17,040 L."]
  })
}

test "a hold outlasts a restart, and a forecast plays it on both sides" {
  with_server(() => {
    ann = dispatcher("ann")
    _ = hold_dryer(ann)
    kill()
    start([])
    expect ann.get("/district").text_at("plant.dryer") == "held"

    tried = ann.post("/district/forecast", `{"hours":2}`)
    expect tried.text_at("district.plant.dryer") == "held"
    expect tried.int_at("district.plant.silo_liters") == 57_600
    expect tried.int_at("report.season.cost.total") == 6_000 and tried.int_at("saving") == 0

    expect skip(ann, 2).body == tried.json_at("district")
    expect log_sentences(ann, "dryer_held") == ["day 1 00:00 The dryer was put on hold."]
  })
}

test "an order to the dryer needs a true or a false, and a season that isn't over" {
  with_server(() => {
    (ann, bo) = (dispatcher("ann"), sign_up("bo"))
    for body in [`{}`, `{"run":"yes"}`, `{"run":null}`, `{"run":0}`] {
      for client in [ann, bo] { expect client.put("/district/dryer", body).status() == 400 }
    }

    expect hold_dryer(bo).status() == 404 and hold_dryer(anonymous()).status() == 401
    expect ann.get("/district").text_at("plant.dryer") == "running"

    _ = skip(ann, 336)
    for run in [false, true] { expect is_conflict(order_dryer(ann, run), "season_over") }
  })
}

// A hold races a skip, with a crash, a power loss or a disk fault at each write and sync in turn.
test "whatever fails, an acknowledged hold is kept, and is logged once" {
  with_server(() => {
    ann = dispatcher("ann")
    replies =
      simulate(() => tasks.map_index(2, i => if i == 0 { hold_dryer(ann) } else { skip(ann, 1) }))
    kept = ann.get("/district")
    if replies[0].end is :status(200) {
      expect kept.json_at("plant") == replies[0].json_at("plant")
    }

    is_held = kept.text_at("plant.dryer") == "held"
    drawn = kept.int_at("plant.silo_liters") - skip(ann, 1).int_at("plant.silo_liters")
    expect drawn == if is_held { 0 } else { 5_760 }
    expect log_kinds(ann).map(entry => entry.1) == if is_held { ["dryer_held"] } else { [] }
  })
}

test "a hold and a start each outlast a power loss while the clock runs" {
  with_server(() => {
    ann = dispatcher("ann")
    _ = set_pace(ann, 6)
    for (run, liters) in [(false, 57_600), (true, 51_840)] {
      expect order_dryer(ann, run).status() == 200
      power_loss()
      start([])
      wait(10m)
      expect ann.get("/district").int_at("plant.silo_liters") == liters
    }

    expect log_kinds(ann) == [("day 1 00:00", "dryer_held"), ("day 1 01:00", "dryer_restarted")]
  })
}
