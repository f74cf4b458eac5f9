import ./logbook { Entry }
import ./tankers { TankerNumber }

// The silo begins with 60,000 liters, and has room for 36,000 more.
data Yard { fleet: List<Tanker>, plant: Plant = Plant(100), log: Logbook = Logbook() }

fn queued(number: TankerNumber, since: Minute, liters: Size, milked: Minute = 0) -> Tanker {
  var tanker = Tanker { number, activity: :waiting_to_unload(since) }
  _ = tanker.load.fill(liters, milked)
  tanker
}

fn Yard.run_for(edit self, minutes: Int) {
  for now in 0..minutes {
    unload(edit @fleet, edit @plant, now, edit @log)
    wash(edit @fleet, now, edit @log)
    @plant.run_dryer(now, edit @log)
  }
}

test "tankers unload one at a time, in the order they came, and then by number" {
  var yard = Yard { fleet: [queued(1, 0, 1_000), queued(2, -5, 10_000), queued(3, 0, 2_000)] }
  yard.run_for(60)
  expect yard.log.entries == [
    Entry { at: 0, event: :delivered(2, 10_000) },
    Entry { at: 20, event: :delivered(1, 1_000) },
    Entry { at: 31, event: :delivered(3, 2_000) },
  ]

  expect yard.plant.silo == 60_000 + 13_000 - 6_000
}

test "the queue waits until the silo has room for all of the first load" {
  var yard = Yard { fleet: [queued(1, -2, 26_000), queued(2, -1, 26_000), queued(3, 0, 100)] }
  yard.run_for(300)
  expect yard.log.entries.map(entry => entry.at) == [0, 160, 196]
}

test "a load is taken at exactly 48 hours, and refused a minute later" {
  var yard = Yard { fleet: [queued(1, 0, 500, -2_880), queued(2, 0, 700, -2_881)] }
  yard.run_for(1)
  expect yard.log.entries.map(entry => entry.event) == [:rejected(2, 700), :delivered(1, 500)]
}

test "a load that passes the limit in the queue is refused then" {
  var yard = Yard { fleet: [queued(1, -1, 26_000), queued(2, 0, 9_000, -2_870)] }
  yard.run_for(60)
  expect yard.log.entries[1..]
    == [Entry { at: 11, event: :rejected(2, 9_000) }, Entry { at: 56, event: :washed(2) }]

  expect yard.log.totals.rejected == 9_000 and yard.plant.silo == 60_000 + 26_000 - 6_000
}

test "a tanker is washed after its third load, and waits its turn for that" {
  var yard = Yard { fleet: [queued(1, 0, 1_000), queued(2, 0, 1_000), queued(3, 0, 1_000)] }
  for index, edit tanker in yard.fleet {
    tanker.loads_until_wash = if index == 1 { 2 } else { 1 }
  }

  yard.run_for(200)
  expect yard.log.entries[3..]
    == [Entry { at: 56, event: :washed(1) }, Entry { at: 101, event: :washed(3) }]
  expect yard.fleet.map(tanker => tanker.loads_until_wash) == [3, 1, 3]
  expect yard.fleet.all(tanker => tanker.activity is :parked)
}
