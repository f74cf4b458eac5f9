fn route_at(minutes: Int, farm: FarmNumber) -> Route {
  Route { leaves: TimeOfDay { minutes }, farms: [farm] }
}

fn roster_of(take routes: Routes) -> Roster { Roster { routes } }

test "a route is driven daily, or on just the days that it names" {
  var roster = roster_of([route_at(0, 1), Route { ..route_at(1_439, 2), days: [3, 1] }])
  var departures = List<(Minute, Int)>()
  for minute in 0..3 * calendar.day {
    roster.note_due_routes(minute)
    if roster.take_next() is some(route) { departures.push((minute, route.farms[0])) }
  }

  expect departures == [(0, 1), (1_439, 2), (1_440, 1), (2_880, 1), (4_319, 2)]
}

test "a busy tanker's routes wait in the order they fell due, once each" {
  var roster = roster_of([route_at(600, 1), route_at(300, 2), route_at(300, 3)])
  for minute in 0..3 * calendar.day { roster.note_due_routes(minute) }
  expect roster.overdue.map(trip => trip.route.farms[0]) == [2, 3, 1]
}

test "new routes cancel an overdue one only if they leave it out" {
  var roster = roster_of([route_at(0, 1), route_at(0, 2)])
  roster.note_due_routes(0)
  roster.replace_routes([route_at(0, 3), route_at(0, 2)])
  expect roster.overdue.map(trip => trip.route) == [route_at(0, 2)]
}
