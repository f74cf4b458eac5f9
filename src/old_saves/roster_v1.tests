test "an old roster's overdue route fell due on each of its days before the last order" {
  route = route_at("10:00", [1], days: [5, 3, 1])
  (saved_at, fell_due) = each((3_480, [600]), (3_481, [600, 3_480]))
  roster = RosterV1 { routes: [route], overdue: [route] }.upgraded(saved_at)
  expect roster == Roster { routes: [route], overdue: [OverdueTrip { route, fell_due }] }
}

test "an old roster's overdue routes become one if they're the same trip, in the first's place" {
  (first, daily) = (route_at("00:00", [1], days: [1]), route_at("00:05", [2]))
  routes: Routes = [first, daily, Route { ..first, days: [2] }]
  expect RosterV1 { routes, overdue: routes }.upgraded(1_500).overdue == [
    OverdueTrip { route: first, fell_due: [0, 1_440] },
    OverdueTrip { route: daily, fell_due: [5, 1_445] },
  ]
}
