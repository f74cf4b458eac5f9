test "a season opens with a day's milk on the farms, and none lost" (seed: Seed) {
  district = District(seed)
  expect district.log.entries.is_empty()
  for farm in district.farms { expect farm.tank.oldest == -18 * 60 }
}

test "milk that nobody collects is spilled or dumped, and the season ends" {
  var district = District(7)
  district.run_until(100 * day)
  expect district.now == 14 * day and district.is_over()
  expect district.log.totals.spilled > 0 and district.log.totals.dumped > 0
}

test "with no deliveries, the dryer runs for ten hours and never again" (seed: Seed) {
  var district = District(seed)
  district.run_until(2 * day)
  expect district.log.totals.processed == district.plant.draw * 600
  expect district.log.totals.dryer_stopped_minutes == 38 * 60
}

test "a district doesn't follow one in which other things happened" {
  var idle = District(7), busy = District(7)
  busy.leave_routes(1, [roster.Route { leaves: calendar.TimeOfDay { minutes: 0 }, farms: [1] }])
  idle.run_until(day)
  busy.run_until(2 * day)
  expect busy.follows(District(7)) and not busy.follows(idle)
}
