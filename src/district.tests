import random
import ./model { Model }
import ./report
import ./roster { Days, route_at }

test "a season opens with a day's milk on the farms, and none lost" (seed: Seed) {
  district = District(seed)
  expect district.log.entries.is_empty()
  for farm in district.farms { expect farm.tank.oldest == -18 * 60 }
}

test "milk that nobody collects is spilled or dumped, and the season ends" {
  var district = District(7)
  district.run_until(100 * day)
  expect district.now == 14 * day and district.is_over()
  expect district.log.totals.spilled > 0 and district.log.totals.dumped > 0
}

test "with no deliveries, the dryer runs for ten hours and never again" (seed: Seed) {
  var district = District(seed)
  district.run_until(2 * day)
  expect district.log.totals.processed == district.plant.draw * 600
  expect district.log.totals.dryer_stopped_minutes == 38 * 60
}

test "a district doesn't follow one in which other things happened" {
  var idle = District(7), busy = District(7)
  busy.leave_routes(1, [route_at("00:00", [1])])
  idle.run_until(day)
  busy.run_until(2 * day)
  expect busy.follows(District(7)) and not busy.follows(idle)
}

test "a district doesn't follow one whose totals or days it has changed" {
  var earlier = District(7)
  earlier.run_until(day + 600)
  var later = copy earlier
  later.run_until(each(day + 600, day + 700))
  expect later.follows(earlier)

  if later.now == earlier.now and each(false, true) {
    later.log.count_km()
  } else {
    later.log.close_day()
  }

  expect not later.follows(earlier)
}

const odd_days: Days = [1, 3, 5, 7, 9, 11, 13]
const even_days: Days = [2, 4, 6, 8, 10, 12, 14]

// Plays district 7 to the end, with a list of routes for each tanker.
fn season_with(plan: [Routes]) -> report.Results {
  var district = District(7), model = Model(7)
  for index, routes in plan {
    district.leave_routes(index + 1, routes)
    model.leave_routes(index + 1, routes)
  }

  district.run_until(season_end)
  model.run_until(season_end)
  model.audit(district)
  report.of_district(district).season
}

test "a good plan lets some farms wait a day, and loses almost nothing" {
  results = season_with([
    [
      route_at("04:00", [1, 5, 4], even_days),
      route_at("07:00", [4, 5], odd_days),
      route_at("08:00", [15], odd_days),
      route_at("23:00", [11], even_days),
      route_at("23:30", [2, 7], even_days),
    ],
    [
      route_at("00:00", [1, 11, 9], odd_days),
      route_at("00:30", [10, 8], even_days),
      route_at("20:30", [16], odd_days),
      route_at("22:00", [7, 8], odd_days),
    ],
    [
      route_at("00:00", [3, 13, 14], odd_days),
      route_at("00:30", [6], even_days),
      route_at("04:30", [2], even_days),
      route_at("08:00", [13], even_days),
      route_at("11:00", [12, 16], odd_days),
    ],
  ])

  expect results.dryer_stopped_minutes == 0 and results.cost.lost_milk == 1_820
  expect results.km_driven == 8_918
}

test "sending everything after the morning milking clogs the yard, and starves the dryer later" {
  results = season_with([
    [route_at("07:00", [10, 7]), route_at("07:00", [3, 13, 4]), route_at("07:00", [15, 2])],
    [route_at("07:00", [9, 11]), route_at("07:00", [5, 6]), route_at("07:00", [8])],
    [route_at("07:00", [14, 1]), route_at("07:00", [16, 12])],
  ])

  expect results.dryer_stopped_minutes > 0 and results.liters_rejected > 0
}

test "the distance driven is the length of the routes" {
  // Farm 1 is 22 km from the plant, and farm 3 is 25 km on from it and 31 km from the plant.
  expect season_with([
    [route_at("07:00", [1])],
    [],
    [route_at("17:00", [1, 3], odd_days)],
  ]).km_driven == 14 * 44 + 7 * 78
}

test "a tanker with a route overdue leaves in the minute that it's unloaded or washed" {
  var district = District(7)
  district.leave_routes(1, [
    route_at("00:00", [1]),
    route_at("00:01", [11]),
    route_at("00:02", [4]),
    route_at("00:03", [2]),
  ])
  district.run_until(10 * 60)
  events = district.log.entries.map(entry => "{entry.at} {entry.event}")

  // It takes 16 minutes to unload 5,060 L, and 15 to unload 4,400 L before the 45-minute wash.
  expect events[2..4] == ["60 delivered(1, 5060)", "76 set_out(1, [11])"]
  expect events[8..11] == ["265 delivered(1, 4400)", "325 washed(1)", "325 set_out(1, [2])"]
}

test "any season follows the model, however often it's looked at" (seed: Seed, orders_seed: Int) {
  var unwatched = District(seed), model = Model(seed), rng = random.new(orders_seed)
  while not unwatched.is_over() {
    (tanker, routes) = model.random_orders(edit rng)
    unwatched.leave_routes(tanker, routes)
    model.leave_routes(tanker, routes)

    var watched = copy unwatched
    target = min(unwatched.now + rng.between(0, 2 * day), season_end)
    while watched.now < target {
      watched.run_until(min(watched.now + rng.between(1, 300), target))
    }

    earlier = copy unwatched
    unwatched.run_until(target)
    model.run_until(target)
    expect unwatched == watched and unwatched.follows(earlier)
    model.audit(unwatched)
  }
}
