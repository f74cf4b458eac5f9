fn route_at(minutes: Int, farm: FarmNumber) -> Route {
  Route { leaves: TimeOfDay { minutes }, farms: [farm] }
}

fn roster_of(take routes: Routes) -> Roster { Roster { routes } }

test "a route is driven daily, or on just the days that it names" {
  var roster = roster_of([route_at(0, 1), Route { ..route_at(1_439, 2), days: [3, 1] }])
  var departures = List<(Minute, Int)>()
  for minute in 0..3 * calendar.day {
    roster.note_due_routes(minute)
    if roster.take_next() is some(route) { departures.push((minute, route.farms[0])) }
  }

  expect departures == [(0, 1), (1_439, 2), (1_440, 1), (2_880, 1), (4_319, 2)]
}

test "a busy tanker's routes wait in the order they fell due, once each" {
  var roster = roster_of([route_at(600, 1), route_at(300, 2), route_at(300, 3)])
  for minute in 0..3 * calendar.day { roster.note_due_routes(minute) }
  expect roster.overdue.map(trip => trip.route.farms[0]) == [2, 3, 1]
}

test "new routes cancel an overdue one only if they leave it out" {
  var roster = roster_of([route_at(0, 1), route_at(0, 2)])
  roster.note_due_routes(0)
  roster.replace_routes([route_at(0, 3), route_at(0, 2)])
  expect roster.overdue.map(trip => trip.route) == [route_at(0, 2)]
}

test "an old roster's overdue route fell due on each of its days before the last order" {
  route = Route { ..route_at(600, 1), days: [5, 3, 1] }
  (saved_at, fell_due) = each((3_480, [600]), (3_481, [600, 3_480]))
  roster = RosterV1 { routes: [route], overdue: [route] }.upgraded(saved_at)
  expect roster == Roster { routes: [route], overdue: [OverdueTrip { route, fell_due }] }
}

test "an old roster's overdue routes become one if they're the same trip, in the first's place" {
  (first, daily) = (Route { ..route_at(0, 1), days: [1] }, route_at(5, 2))
  routes: Routes = [first, daily, Route { ..first, days: [2] }]
  expect RosterV1 { routes, overdue: routes }.upgraded(1_500).overdue == [
    OverdueTrip { route: first, fell_due: [0, 1_440] },
    OverdueTrip { route: daily, fell_due: [5, 1_445] },
  ]
}
