// Trying a plan before it's driven.
import server/scenarios { anonymous, set_disk_fault }
import ./helpers {
  adopt, bad_plans, dispatcher, everything_shown, leave_routes, plan_of, route_a, route_b, sign_up,
  skip, try_plan, with_key, with_server,
}

with scenarios

fn a_and_b() -> Text { plan_of([(1, [route_a, route_b("[1,3]")])]) }

test "a forecast runs to the season's end unless it's given hours, and never past it" {
  with_server(() => {
    ann = dispatcher("ann")
    whole = ann.post("/district/forecast", `{}`)
    expect whole.text_at("from") == "day 1 00:00" and whole.text_at("until") == "day 15 00:00"
    expect whole.int_at("report.season.cost.total") == 2_754_756 and whole.int_at("saving") == 0
    expect whole.int_at("trouble.size") == 190 and whole.json_at("trips") == "[]"
    expect ann.post("/district/forecast", `{"tankers":null,"hours":null}`).body == whole.body

    expect skip(ann, 1).text_at("now") == "day 1 01:00"
    expect try_plan(ann, "[]", 336).json_at("district") == whole.json_at("district")
  })
}

test "a forecast's trouble is what the log would gain" {
  with_server(() => {
    ann = dispatcher("ann")
    expect ann.post("/district/forecast", `{"hours":10}`).json_at("trouble")
      == `[{"at":"day 1 10:00","what":"dryer_ran_empty",`
        + `"text":"The dryer ran empty, and its cleaning began."}]`

    _ = skip(ann, 10)
    later = ann.post("/district/forecast", `{"hours":1}`)
    expect later.json_at("trouble") == "[]" and later.int_at("report.season.cost.total") == 3_000
  })
}

test "a forecast changes nothing, and comes true if its plan is adopted" {
  with_server(() => {
    ann = dispatcher("ann")
    opening = everything_shown(ann)
    tried = try_plan(ann, a_and_b(), 12)
    expect tried.int_at("report.season.cost.total") == 408 and tried.int_at("saving") == 5_592
    expect tried.json_at("trouble") == "[]" and tried.json_at("cancels") == "[]"
    expect try_plan(ann, a_and_b(), 10).int_at("saving") == -309
    expect everything_shown(ann) == opening

    _ = adopt(ann, a_and_b())
    expect skip(ann, 12).body == tried.json_at("district")
    expect ann.get("/district/report").body == tried.json_at("report")
  })
}

test "a forecast names the overdue trips that its plan would cancel" {
  with_server(() => {
    ann = dispatcher("ann")
    _ = adopt(ann, a_and_b())
    waiting = skip(ann, 7)
    expect waiting.int_at("tankers.0.overdue.size") == 1
    expect ann.post("/district/forecast", `{"hours":6}`).json_at("cancels") == "[]"

    moved = try_plan(ann, plan_of([(1, [route_a]), (2, [route_b("[1,3]")])]), 6)
    expect moved.json_at("cancels") == `[{"tanker":1,"leaves":"06:45","farms":[12]}]`
    expect moved.int_at("saving") == 276 and ann.get("/district").body == waiting.body
  })
}

// B's trip, when it has to wait for A's, as far as its one stop.
const b_to_its_stop = `{"tanker":1,"farms":[12],"due":"day 1 06:45","set_out":"day 1 08:33",`
  + `"stops":[{"farm":12,"at":"day 1 09:19","liters":17040,"left_behind":0}],`

const b_delivered =
  b_to_its_stop + `"back":"day 1 10:33","outcome":"delivered","ended":"day 1 10:33"}`

test "a run sheet follows each trip, and leaves out the times that haven't come" {
  with_server(() => {
    first = `{"tanker":1,"farms":[11,1],"due":"day 1 06:30","set_out":"day 1 06:30","stops":[`
      + `{"farm":11,"at":"day 1 06:43","liters":15620,"left_behind":0},`
      + `{"farm":1,"at":"day 1 07:18","liters":8165,"left_behind":0}],`
      + `"back":"day 1 07:59","outcome":"delivered","ended":"day 1 07:59"}`

    ann = dispatcher("ann")
    expect try_plan(ann, a_and_b(), 12).json_at("trips") == "[{first},{b_delivered}]"
    expect try_plan(ann, a_and_b(), 10).json_at("trips")
      == "[{first},{b_to_its_stop}\"outcome\":\"unfinished\"}]"
  })
}

test "a run sheet lists an overdue trip, but not one that's under way or cancelled" {
  with_server(() => {
    ann = dispatcher("ann")
    _ = leave_routes(ann, 1, [route_a, route_b("[1,3]")])
    _ = skip(ann, 7)
    expect ann.post("/district/forecast", `{"hours":6}`).json_at("trips") == "[{b_delivered}]"

    moved = plan_of([(1, [route_a]), (2, [route_b("[1,3]")])])
    expect try_plan(ann, moved, 6).json_at("trips") == "[]"
  })
}

test "a run sheet names the farms that spoiled a rejected load" {
  with_server(() => {
    routes: List<Text> = [
      `{"leaves":"00:00","farms":[1,11],"days":[1]}`,
      `{"leaves":"05:00","farms":[1,15,16],"days":[2]}`,
    ]

    tried = try_plan(dispatcher("ann"), plan_of([(1, routes)]), 36)
    expect [0, 1, 2].map(stop => tried.int_at("trips.1.stops.{stop}.liters"))
      == [5_175, 19_500, 1_325]
    expect tried.int_at("trips.1.stops.2.left_behind") == 10_175
    expect tried.json_at("trips.1")
      .ends_with(`"outcome":"rejected","ended":"day 2 08:08","spoiled_by":[15,16]}`)
    expect tried.int_at("saving") == -14_413
  })
}

test "a run sheet shows a tanker that comes home empty" {
  with_server(() => {
    route = `{"leaves":"00:00","farms":[11]}`
    tried = try_plan(dispatcher("ann"), plan_of([(2, [route]), (1, [route])]), 3)
    expect tried.int_at("trips.size") == 2 and tried.int_at("trips.0.tanker") == 1
    expect tried.json_at("trips.0").ends_with(`"outcome":"delivered","ended":"day 1 00:46"}`)
    expect tried.json_at("trips.1")
      == `{"tanker":2,"farms":[11],"due":"day 1 00:00","set_out":"day 1 00:00",`
        + `"stops":[{"farm":11,"at":"day 1 00:13","liters":0,"left_behind":0}],`
        + `"back":"day 1 00:36","outcome":"empty","ended":"day 1 00:36"}`
  })
}

test "a forecast is refused as an order would be" {
  with_server(() => {
    (ann, bo) = (dispatcher("ann"), sign_up("bo"))
    for plan in bad_plans() { expect try_plan(ann, plan, 1).status() == 400 }
    for hours in [0, 337] { expect try_plan(ann, "[]", hours).status() == 400 }
    expect try_plan(bo, "[]", 1).status() == 404 and try_plan(anonymous(), "[]", 1).status() == 401

    _ = skip(ann, 336)
    refused = ann.post("/district/forecast", `{}`)
    expect refused.status() == 409 and refused.text_at("error") == "season_over"
    for client in [ann, bo] { expect try_plan(client, "[]", 0).status() == 400 }
  })
}

test "a forecast needs no disk, and ignores an idempotency key" {
  with_server(() => {
    ann = dispatcher("ann")
    keyed = with_key(ann, "one-key")
    expect try_plan(keyed, "[]", 1).text_at("until") == "day 1 01:00"
    expect skip(keyed, 2).text_at("now") == "day 1 02:00"

    set_disk_fault(:full)
    expect skip(ann, 1).status() == 507
    expect try_plan(keyed, "[]", 1).text_at("until") == "day 1 03:00"
    for key in ["", "k".repeat(1_000)] {
      expect try_plan(with_key(ann, key), "[]", 1).status() == 200
    }
  })
}
