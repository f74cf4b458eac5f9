fn Plant.run_for(edit self, from: Minute, until: Minute, edit log: Logbook) {
  for minute in from..until { @run_dryer(minute, edit log) }
}

test "the dryer takes the last of the silo, and stops" {
  var plant = Plant { draw: 100, silo: 250, dryer: :running }, log = Logbook()
  plant.run_for(0, 10, edit log)
  expect plant.silo == 0 and plant.dryer == :stopped(243)
  expect log.totals.processed == 250 and log.totals.dryer_stopped_minutes == 7
  expect log.entries == [logbook.Entry { at: 3, event: :dryer_ran_empty }]
}

test "a full silo doesn't cut the cleaning short" {
  var plant = Plant { draw: 100, silo: 96_000, dryer: :stopped(240) }, log = Logbook()
  plant.run_for(0, 240, edit log)
  expect log.totals.processed == 0 and log.totals.dryer_stopped_minutes == 240

  plant.run_for(240, 241, edit log)
  expect plant.dryer is :running and log.totals.processed == 100
}

test "a clean dryer waits for two hours' milk" {
  silo = each(11_999, 12_000)
  var plant = Plant { draw: 100, silo, dryer: :stopped(0) }, log = Logbook()
  plant.run_for(500, 501, edit log)
  expect (plant.dryer is :running) == (silo == 12_000)
}
