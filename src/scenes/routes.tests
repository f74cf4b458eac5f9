// A tanker's routes, and the trips that fall overdue.
import server/scenarios
import ./helpers {
  departures, dispatcher, leave_routes, log_sentences, on_days, route_a, route_b, route_c,
  season_total, skip, with_server,
}

with scenarios

test "a tanker's routes are saved, and replace its old ones" {
  with_server(() => {
    ann = dispatcher("ann")
    expect leave_routes(ann, 2, [`{"leaves":"23:59","farms":[3,16]}`]).status() == 200
    expect leave_routes(ann, 2, [`{"leaves":"06:30","farms":[1],"days":[2,4]}`]).status() == 200

    shown = ann.get("/district")
    expect shown.int_at("farms.0.km_from_plant") == 22
    expect shown.json_at("tankers.1.routes")
      == `[{"leaves":"06:30","farms":[1],"days":[2,4],"km":44}]`
    expect shown.int_at("tankers.0.routes.size") == 0
  })
}

test "routes can be sent back as they were shown, and their km is ignored" {
  with_server(() => {
    ann = dispatcher("ann")
    shown = leave_routes(ann, 1, [`{"leaves":"06:30","farms":[1],"days":[2,4]}`])
    route = shown.json_at("tankers.0.routes.0")
    for km in ["44", "0", "-1", "9000000000"] {
      expect leave_routes(ann, 1, [route.replace("44", km)]).body == shown.body
    }

    for km in ["44.5", `"44"`, "null", `44,"miles":27`] {
      expect leave_routes(ann, 1, [route.replace("44", km)]).status() == 400
    }
  })
}

test "a route's days are shown as they were sent, and may repeat, but there are 14 at most" {
  with_server(() => {
    (ann, route) = (dispatcher("ann"), `{"leaves":"06:00","farms":[1]}`)
    shown = leave_routes(ann, 1, [on_days(route, "[3,1,1]")])
    expect shown.json_at("tankers.0.routes.0.days") == "[3,1,1]"

    _ = skip(ann, 72)
    expect season_total(ann, "km_driven") == 88
    for (count, status) in [(14, 200), (15, 400)] {
      expect leave_routes(ann, 1, [on_days(route, "{List.filled(count, 1)}")]).status() == status
    }
  })
}

test "a route that can't be driven is refused" {
  with_server(() => {
    ann = dispatcher("ann")
    for tanker in [0, 4] { expect leave_routes(ann, tanker, []).status() == 404 }
    for route in [
      `{"leaves":"24:00","farms":[1]}`,
      `{"leaves":"06:60","farms":[1]}`,
      `{"leaves":"6:000","farms":[1]}`,
      `{"leaves":"-1:00","farms":[1]}`,
      `{"leaves":"06:00","farms":[]}`,
      `{"leaves":"06:00","farms":[0]}`,
      `{"leaves":"06:00","farms":[17]}`,
      `{"leaves":"06:00","farms":[1,2,1]}`,
      `{"leaves":"06:00","farms":[1],"days":[]}`,
      `{"leaves":"06:00","farms":[1],"days":[15]}`,
    ] {
      expect leave_routes(ann, 1, [route]).status() == 400
    }
  })
}

test "a tanker may have 112 routes, and no more" {
  with_server(() => {
    ann = dispatcher("ann")
    expect leave_routes(ann, 1, List.filled(112, Text(route_a))).int_at("tankers.0.routes.size")
      == 112
    expect leave_routes(ann, 1, List.filled(113, Text(route_a))).status() == 400
  })
}

test "a request's body may have 65,536 bytes, and no more" {
  with_server(() => {
    ann = dispatcher("ann")
    (method, path, body) = each(
      ("PUT", "/district/tankers/1/routes", `{"routes":[]}`),
      ("POST", "/login", `{"name":"ann","password":"ann password"}`),
    )

    expect ann.call(method, path, body.pad_end(65_536)).status() == 200
    expect ann.call(method, path, body.pad_end(65_537)).status() == 413
  })
}

test "a trip that's under way is finished, even if its route is taken away" {
  with_server(() => {
    ann = dispatcher("ann")
    _ = leave_routes(ann, 1, [`{"leaves":"00:50","farms":[1]}`])
    on_the_road = skip(ann, 1)
    expect on_the_road.json_at("tankers.0.doing")
      == `{"what":"driving_to_farm","farm":1,"until":"day 1 01:12"}`

    expect leave_routes(ann, 1, []).status() == 200
    expect skip(ann, 1).int_at("farms.0.tank.liters") == 0
  })
}

test "a route is the same route however its days are written" {
  with_server(() => {
    (days, rewritten) =
      each(("[1,3]", "[3,1]"), ("[1,3]", "[1,3,3]"), ("null", "[1,2,3,4,5,6,7,8,9,10,11,12,13,14]"))

    route = "\{\"leaves\":\"00:30\",\"farms\":[1],\"days\":{days}}"
    same_route = route.replace(days, rewritten)

    // Ann's tanker is out when the route falls due, and she sends it again before that's back.
    ann = dispatcher("ann")
    _ = leave_routes(ann, 1, [`{"leaves":"00:00","farms":[13,6]}`, route])
    _ = skip(ann, 1)
    expect leave_routes(ann, 1, [same_route]).int_at("tankers.0.overdue.size") == 1

    // Bo lists it twice. The farm is 22 km from the plant.
    bo = dispatcher("bo")
    _ = leave_routes(bo, 1, [route, same_route])
    _ = skip(bo, 12)
    expect bo.get("/district/report").int_at("season.km_driven") == 44
  })
}

test "an overdue trip is kept by new routes that still have its day" {
  with_server(() => {
    ann = dispatcher("ann")
    _ = leave_routes(ann, 1, [route_a, route_b("[1,3]")])
    _ = skip(ann, 7)

    resent = leave_routes(ann, 1, [route_a, route_b(each("[1,3,5]", "[1]", "null"))])
    expect resent.json_at("tankers.0.overdue")
      == `[{"leaves":"06:45","farms":[12],"days":[1,3],"km":92}]`

    _ = skip(ann, 17)
    expect departures(ann)[1..] == ["day 1 08:33 Longacre (12)"]
    expect log_sentences(ann, "collected")
      .has("day 1 09:19 Tanker 1 took 17,040 L from Longacre (12).")
  })
}

test "an overdue trip is cancelled for good if its day, its time or its farms change" {
  with_server(() => {
    (ann, first) = (dispatcher("ann"), route_b("[1,3]"))
    _ = leave_routes(ann, 1, [route_a, first])
    _ = skip(ann, 7)

    changed = each(route_b("[3,5]"), first.replace("45", "46"), first.replace("12", "12,16"))
    for route in [changed, first] {
      expect leave_routes(ann, 1, [route_a, route]).json_at("tankers.0.overdue") == "[]"
    }

    _ = skip(ann, 17)
    expect not ann.get("/district/log").contains("from Longacre") and departures(ann).size == 1
  })
}

test "an overdue trip that's kept keeps its place" {
  with_server(() => {
    ann = dispatcher("ann")
    _ = leave_routes(ann, 1, [route_a, route_b("[1,3]"), route_c])
    _ = skip(ann, 7)
    _ = leave_routes(ann, 1, [route_c, route_b("[1,5]"), route_a])
    _ = skip(ann, 17)
    expect departures(ann)[1..] == ["day 1 08:33 Longacre (12)", "day 1 11:01 Inverlea (9)"]
  })
}

test "a trip that's listed twice is driven once on a day that the two share" {
  with_server(() => {
    ann = dispatcher("ann")
    expect leave_routes(ann, 1, [route_b("[1,2]"), route_b("[1,3]")])
        .int_at("tankers.0.routes.size")
      == 2
    _ = skip(ann, 72)
    expect departures(ann) == [1, 2, 3].map(number => "day {number} 06:45 Longacre (12)")
  })
}

test "a trip that's overdue past midnight goes by the day on which it fell due" {
  with_server(() => {
    ann = dispatcher("ann")
    (first, second) = (`{"leaves":"23:00","farms":[5]}`, `{"leaves":"23:30","farms":[11]}`)
    _ = leave_routes(ann, 1, [first, on_days(second, "[1]")])
    _ = skip(ann, 24)

    (days, is_kept) = each(("[1,4]", true), ("[2,4]", false))
    _ = leave_routes(ann, 1, [first, on_days(second, days)])
    _ = skip(ann, 12)
    times = departures(ann)[1..].map(line => line[..11])
    expect times == if is_kept { ["day 2 02:22"] } else { [] }
  })
}

test "a trip that fell due on two days is kept by either of them, and driven once" {
  with_server(() => {
    ann = dispatcher("ann")
    backlog = List.filled_by(16, i => on_days("\{\"leaves\":\"00:00\",\"farms\":[{i + 1}]}", "[1]"))
    last = `{"leaves":"00:30","farms":[11,1]}`
    _ = leave_routes(ann, 1, backlog + [on_days(last, "[1,2]")])
    expect skip(ann, 25).json_at("tankers.0.overdue").count("00:30") == 1

    (days, is_kept) = each(("[1]", true), ("[2]", true), ("[3]", false))
    resent = leave_routes(ann, 1, backlog + [on_days(last, days)])
    expect resent.json_at("tankers.0.overdue").contains("00:30") == is_kept

    _ = skip(ann, 22)
    times = departures(ann)[16..].map(line => line[..11])
    expect times == if is_kept { ["day 2 13:36"] } else { [] }
  })
}
