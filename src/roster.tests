// Any test can build a route by this, as in `route_at("06:30", [11, 1], days: [1, 3])`.
pub fn route_at(leaves: Str, take farms: Stops, take days: Days? = none) -> Route {
  Route { leaves: TimeOfDay.read(leaves) else panic("not a time of day"), farms, days }
}

fn roster_of(take routes: Routes) -> Roster { Roster { routes } }

test "a route is driven daily, or on just the days that it names" {
  var roster = roster_of([route_at("00:00", [1]), route_at("23:59", [2], days: [3, 1])])
  var departures = List<(Minute, Int)>()
  for minute in 0..3 * calendar.day {
    roster.note_due_routes(minute)
    if roster.take_next() is some(route) { departures.push((minute, route.farms[0])) }
  }

  expect departures == [(0, 1), (1_439, 2), (1_440, 1), (2_880, 1), (4_319, 2)]
}

test "a busy tanker's routes wait in the order they fell due, once each" {
  var roster = roster_of([route_at("10:00", [1]), route_at("05:00", [2]), route_at("05:00", [3])])
  for minute in 0..3 * calendar.day { roster.note_due_routes(minute) }
  expect roster.overdue.map(trip => trip.route.farms[0]) == [2, 3, 1]
}

test "new routes cancel an overdue one only if they leave it out" {
  var roster = roster_of([route_at("00:00", [1]), route_at("00:00", [2])])
  roster.note_due_routes(0)
  roster.replace_routes([route_at("00:00", [3]), route_at("00:00", [2])])
  expect roster.overdue.map(trip => trip.route) == [route_at("00:00", [2])]
}
