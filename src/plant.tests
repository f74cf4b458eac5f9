fn Plant.run_for(edit self, from: Minute, until: Minute, edit log: Logbook) {
  for minute in from..until { @run_dryer(minute, edit log) }
}

test "the dryer takes the last of the silo, and stops" {
  var plant = Plant { draw: 100, silo: 250, dryer: :on }, log = Logbook()
  plant.run_for(0, 10, edit log)
  expect plant.silo == 0 and plant.dryer == :stopped(243)
  expect log.totals.processed == 250 and log.totals.dryer_stopped_minutes == 7
  expect log.entries == [logbook.Entry { at: 3, event: :dryer_ran_empty }]
}

test "a full silo doesn't cut the cleaning short" {
  var plant = Plant { draw: 100, silo: 96_000, dryer: :stopped(240) }, log = Logbook()
  plant.run_for(0, 240, edit log)
  expect log.totals.processed == 0 and log.totals.dryer_stopped_minutes == 240

  plant.run_for(240, 241, edit log)
  expect plant.dryer is :on and log.totals.processed == 100
}

test "a clean dryer waits for two hours' milk" {
  silo = each(11_999, 12_000)
  var plant = Plant { draw: 100, silo, dryer: :stopped(0) }, log = Logbook()
  plant.run_for(500, 501, edit log)
  expect (plant.dryer is :on) == (silo == 12_000)
}

test "a hold holds a stopped dryer just when it's clean and has two hours' milk" {
  (silo, now) = (each(11_999, 12_000), each(239, 240))
  var plant = Plant { draw: 100, silo, dryer: :stopped(240) }
  plant.hold_dryer(now)
  expect plant.dryer == if silo == 12_000 and now == 240 { :held } else { :stopped(240) }
}

fn events(log: Logbook) -> List<Text> { log.entries.map(entry => "{entry.at} {entry.event}") }

test "a held dryer draws nothing, however much milk there is, until it's started" {
  var plant = Plant { draw: 100, silo: 96_000, dryer: :on }, log = Logbook()
  plant.hold_dryer(0)
  plant.run_for(0, 1_000, edit log)
  expect plant.silo == 96_000 and log.totals.dryer_stopped_minutes == 1_000

  plant.start_dryer(1_000)
  plant.run_for(1_000, 1_002, edit log)
  expect plant.silo == 95_800 and log.totals.dryer_stopped_minutes == 1_000
  expect events(log) == ["0 dryer_held", "1000 dryer_restarted"]
}

test "a dryer can be started on one liter, and is then cleaned again" {
  var plant = Plant { draw: 100, silo: 1, dryer: :stopped(240) }, log = Logbook()
  plant.start_dryer(240)
  plant.run_for(240, 250, edit log)
  expect plant.dryer == :stopped(481) and log.totals.processed == 1
  expect events(log) == ["240 dryer_restarted", "241 dryer_ran_empty"]
}

test "no order starts a dryer that has no milk, or cuts a cleaning short" {
  (silo, now, refusal) = each(
    (0, 239, StartRefusal.no_milk),
    (0, 240, StartRefusal.no_milk),
    (96_000, 239, StartRefusal.still_cleaning),
  )

  stopped = Plant { draw: 100, silo, dryer: :stopped(240) }
  var plant = copy stopped, refused: StartRefusal? = none
  plant.hold_dryer(now)
  plant.start_dryer(now) catch why { refused = why }
  expect refused == refusal and plant == stopped
}

test "the log goes by how a minute's orders leave the dryer" {
  cases: List<(Dryer, Text, List<Text>)> = [
    (:on, "start", []),
    (:on, "hold start", []),
    (:on, "hold start hold", ["5 dryer_held"]),
    (:held, "hold", []),
    (:held, "start hold", []),
    (:held, "start hold start", ["5 dryer_restarted"]),
    (:stopped(0), "hold", []),
    (:stopped(0), "start hold", ["5 dryer_held"]),
    (:stopped(0), "start hold start", ["5 dryer_restarted"]),
  ]

  for (dryer, orders, logged) in cases {
    var plant = Plant { draw: 100, silo: 5_000, dryer }, log = Logbook()
    for order in orders.words() {
      if order == "hold" { plant.hold_dryer(5) } else { plant.start_dryer(5) }
    }

    plant.run_for(5, 10, edit log)
    expect events(log) == logged
  }
}
