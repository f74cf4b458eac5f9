fn tank_of(capacity: Size, liters: Size, milked: Minute) -> Tank {
  var tank = Tank(capacity)
  _ = tank.fill(liters, milked)
  tank
}

test "one liter of old milk makes the whole load old, whichever goes in first" {
  var load = tank_of(1_000, 1, 0), source = tank_of(1_000, 900, 600)
  if each(false, true) { swap(edit load, edit source) }
  _ = load.pump_from(edit source)
  expect load.liters == 901 and load.oldest == 0
  expect source == Tank(1_000)
}

test "what doesn't fit stays behind, and is no fresher" {
  var load = tank_of(100, 70, 600), source = tank_of(100, 50, 0)
  expect load.pump_from(edit source) == 30
  expect source.liters == 20 and source.oldest == 0
}

test "a full tank isn't aged by milk that it can't take" {
  var load = tank_of(100, 100, 600), source = tank_of(100, 50, 0)
  expect load.pump_from(edit source) == 0 and load.oldest == 600
}

test "milk is good for exactly 48 hours" {
  tank = tank_of(100, 1, 10)
  expect not tank.is_too_old(2_890) and tank.is_too_old(2_891)
  expect not Tank(100).is_too_old(1_000_000)
}

test "a drained tank forgets its old milk" {
  var tank = tank_of(100, 60, 0)
  expect tank.drain() == 60
  expect tank.fill(10, 500) == 10 and tank.oldest == 500
}
