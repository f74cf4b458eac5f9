import ./roster { route_at }

test "driving, each kind of lost milk and a stopped dryer all cost money" {
  totals = Totals { km: 100, spilled: 1, dumped: 20, rejected: 500, dryer_stopped_minutes: 60 }
  expect results_between(Totals {}, totals).cost
    == Cost { driving: 300, lost_milk: 521, stopped_dryer: 3_000, total: 3_821 }
}

test "the days add up to the season" {
  (minutes, day_count) = each((0, 1), (1_439, 1), (1_440, 2), (9_000, 7), (20_160, 14))
  var played = District(7)
  played.leave_routes(1, [route_at("23:50", [1, 2], days: [1, 3])])
  played.run_until(minutes)

  report = of_district(played)
  expect report.days.size == day_count
  expect report.days.sum(day => day.results.cost.total) == report.season.cost.total
  expect report.days.sum(day => day.results.liters_processed) == report.season.liters_processed

  // A trip over midnight counts on both days.
  if day_count > 1 { expect report.days[0].results.km_driven == 10 }
}
