test "every farm has a place of its own, and room for a day's milk" (seed: Int) {
  farms = invent(seed)
  expect farms.size == 16
  for farm in farms {
    expect farm.place != roads.plant
    expect farms.count(other => other.place == farm.place) == 1
    expect farm.tank.capacity >= farm.cows * 25
  }
}

test "a seed always gives the same farms, and another gives others" {
  expect invent(7) == invent(7)
  expect invent(7) != invent(8)
}

fn farm_with(tank_liters: Size) -> Farm {
  Farm { number: 1, name: "Test", place: roads.plant, cows: 100, tank: Tank(tank_liters) }
}

// Milks a farm of 100 cows from the start of day 7, when they give 1,500 and then 1,000 liters a
// day.
fn milk_for(minutes: Int, tank_liters: Size) -> (Tank, Logbook) {
  var farms: List<Farm> = [farm_with(tank_liters)], log = Logbook()
  for minute in 0..minutes { milk_if_due(edit farms, 6 * calendar.day + minute, edit log) }
  (farms[0].tank, log)
}

test "cows are milked at 06:00 and 16:00" {
  (minutes, liters) = each((360, 0), (361, 1_500), (960, 1_500), (961, 2_500))
  expect milk_for(minutes, 9_000).0.liters == liters
}

test "what doesn't fit in the tank is spilled" {
  (tank, log) = milk_for(24 * hour, 2_000)
  expect tank.liters == 2_000 and log.totals.spilled == 500
  expect log.entries.map(entry => entry.event) == [:spilled(1, 500)]
}

test "milk is dumped at the first milking after it has passed 48 hours" {
  expect milk_for(64 * hour, 9_000).1.totals.dumped == 0

  (tank, log) = milk_for(65 * hour, 9_000)
  expect log.totals.dumped == 6_500
  expect tank.liters == 1_000 and tank.oldest == 6 * calendar.day + 64 * hour
}

test "a farm can wait until its tank overflows or its milk is dumped, whichever is first" {
  day_7 = 6 * calendar.day
  expect farm_with(2_499).first_loss(day_7) == day_7 + 16 * hour
  expect farm_with(2_500).first_loss(day_7) == day_7 + 30 * hour
  expect farm_with(9_000).first_loss(day_7) == day_7 + 64 * hour
  expect farm_with(9_000).first_loss(12 * calendar.day) is none
}
