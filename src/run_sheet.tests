import ./calendar { day }
import ./district { Plan, TankerRoutes }
import ./farms { FarmNumber }
import ./roster { Route, route_at }

// In district 7, farm 11 is 13 km from the plant and farm 1 is 22 km. Each farm's oldest milk is
// good until 06:00 on day 2, and if it's still there at 16:00 it's dumped.
fn trips_of(plan: Plan, minutes: Size) -> List<Trip> {
  var game = Game(7, "first")
  game.adopt(plan)
  skip_and_list_trips(edit game, minutes)
}

test "what happens in the minute at which a sheet ends hasn't come" {
  plan: Plan = [TankerRoutes { number: 1, routes: [route_at("00:10", [11], days: [1])] }]
  expect trips_of(plan, 10).is_empty() and trips_of(plan, 11).size == 1
  expect trips_of(plan, 23)[0].stops.is_empty() and trips_of(plan, 24)[0].stops.size == 1
  expect trips_of(plan, 56)[0] is Trip { back: none, outcome: :unfinished, ended: none, .. }
  expect trips_of(plan, 57)[0].back == "day 1 00:56" and trips_of(plan, 57)[0].outcome is :delivered
}

test "a tanker that comes home empty and leaves in the same minute has two trips" {
  trips = trips_of(
    [
      TankerRoutes { number: 1, routes: [route_at("00:00", [11], days: [1])] },
      TankerRoutes {
        number: 2,
        routes: [route_at("00:00", [11], days: [1]), route_at("00:05", [1], days: [1])],
      },
    ],
    40,
  )

  expect trips[1].outcome is :empty and trips[1].ended == "day 1 00:36"
  expect trips[2] == Trip { tanker: 2, farms: [1], due: "day 1 00:05", set_out: "day 1 00:36" }
}

test "a farm whose tank is dumped in the minute of the call doesn't spoil the load" {
  // The tanker takes old milk at farm 1, and is at farm 11 for the milking, or just before it.
  (leaves, call, spoiled_by) =
    each(("15:10", "day 2 16:00", [1]), ("15:09", "day 2 15:59", [1, 11]))
  [trip] = trips_of(
    [TankerRoutes { number: 1, routes: [route_at(leaves, [1, 11], days: [2])] }],
    2 * day,
  ) else panic("not one trip")

  expect trip.stops[1].at == call and trip.spoiled_by == spoiled_by
}

test "a farm that gave no milk doesn't spoil the load, though its tank had old milk in that minute" {
  trips = trips_of(
    [
      TankerRoutes { number: 1, routes: [route_at("10:00", [11], days: [2])] },
      TankerRoutes { number: 2, routes: [route_at("10:00", [11, 1], days: [2])] },
    ],
    2 * day,
  )

  expect trips[1].stops[0].liters == 0
  expect trips.map(trip => trip.spoiled_by) == [[11], [1]]
}

test "milk that's exactly 48 hours old when its load is refused hasn't spoiled it" {
  // Farm 11's oldest milk is then from 06:00 on day 1, and farm 1's from 16:00.
  (leaves, ended, spoiled_by) =
    each(("14:30", "day 3 16:00", [11]), ("14:31", "day 3 16:01", [1, 11]))
  routes = [
    route_at("00:00", [11], days: [1]),
    route_at("07:00", [1], days: [1]),
    route_at(leaves, [1, 11], days: [3]),
  ]
  trip = trips_of([TankerRoutes { number: 1, routes }], 3 * day)[2]
  expect trip.ended == ended and trip.spoiled_by == spoiled_by
}

test "a trip that fell due on two days was due on the first, even if the plan drops that day" {
  backlog = List.filled_by(16, index => route_at("00:00", [FarmNumber(index + 1)], days: [1]))
  last = route_at("00:30", [11, 1], days: [1, 2])
  var game = Game(7, "first")
  game.leave_routes(1, backlog + [last])
  game.skip(each(0, 25 * 60))
  if game.district.now > 0 {
    game.leave_routes(1, backlog + [Route { ..last, days: [2] }])
  }

  trip = skip_and_list_trips(edit game, 2 * day).last() else panic("no trips")
  expect trip.due == "day 1 00:30" and trip.set_out == "day 2 13:36"
}
