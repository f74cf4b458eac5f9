// Starting a season, playing it, reading how it went, and giving it up.
import json
import server/scenarios { anonymous, kill, start, wait }
import ./helpers { dispatcher, leave_routes, set_pace, sign_up, skip, with_server }

with scenarios

test "a dispatcher gets one district, which survives a crash" {
  with_server(() => {
    ann = sign_up("ann")
    expect anonymous().post("/district", `{}`).status() == 401
    expect ann.post("/district", `{"seed":-1}`).status() == 400
    expect ann.get("/district").status() == 404

    started = ann.post("/district", `{"seed":7}`)
    expect started.status() == 201
    expect started.int_at("seed") == 7 and started.int_at("farms.size") == 16

    kill()
    start([])
    expect ann.get("/district").body == started.body
    expect ann.get("/district/map").contains("P is the plant")
    expect ann.post("/district", `{}`).text_at("error") == "has_district"
  })
}

test "a dispatcher can give up a district, and have the same one again" {
  with_server(() => {
    ann = sign_up("ann")
    first = ann.post("/district", `{}`)
    expect ann.delete("/district").status() == 204
    expect ann.get("/district").status() == 404 and ann.delete("/district").status() == 404

    same_seed = json.object().put("seed", first.int_at("seed")).finish()
    expect ann.post("/district", same_seed).body == first.body
  })
}

test "farm tanks fill as a dispatcher skips ahead, until the season ends" {
  with_server(() => {
    ann = dispatcher("ann")
    opening = ann.get("/district")
    expect opening.text_at("farms.0.tank.good_until") == "day 2 06:00"
    expect opening.text_at("farms.0.loses_milk_at") == "day 1 16:00"
    for hours in [0, 337] { expect skip(ann, hours).status() == 400 }

    later = skip(ann, 7)
    expect later.text_at("now") == "day 1 07:00"
    expect later.int_at("farms.0.tank.liters") > opening.int_at("farms.0.tank.liters")

    expect skip(ann, 336).text_at("now") == "day 15 00:00"
    expect skip(ann, 1).text_at("error") == "season_over"
  })
}

test "a dispatcher comes back to distance driven, milk rejected and the dryer's stopped hours" {
  with_server(() => {
    ann = dispatcher("ann")

    // The farm's oldest milk is good until 06:00, but this trip isn't back until after that.
    _ = leave_routes(ann, 1, [`{"leaves":"05:30","farms":[1],"days":[2]}`])
    _ = set_pace(ann, 60)
    wait(32m)

    shown = ann.get("/district/report")
    expect shown.text_at("now") == "day 2 08:00" and shown.int_at("days.size") == 2
    expect shown.int_at("season.km_driven") == 44
    expect shown.int_at("season.liters_rejected") == 9_000  // the whole of its full tank
    expect shown.int_at("season.dryer_stopped_minutes") == 22 * 60
    expect shown.int_at("days.0.results.cost.stopped_dryer") == 14 * 3_000

    trouble = ann.get("/district/log?only_trouble=true")
    expect trouble.text_at("entries.0.what") == "dryer_ran_empty"
    expect trouble.contains("Tanker 1's load of 9,000 L was too old, and was refused.")
    expect ann.get("/district/log?limit=0").status() == 400
  })
}

test "a page of the log may start past its end, and may have up to 1,000 entries" {
  with_server(() => {
    ann = dispatcher("ann")
    _ = skip(ann, 10)
    expect ann.get("/district/log?from=99999").body == `{"entries":[],"next":1,"has_more":false}`
    for (query, status) in [("limit=1000", 200), ("limit=1001", 400), ("from=-1", 400)] {
      expect ann.get("/district/log?{query}").status() == status
    }
  })
}
