test "every farm has a place of its own, and room for a day's milk" (seed: Int) {
  farms = invent(seed)
  expect farms.size == 16
  for farm in farms {
    expect farm.place != roads.plant
    expect farms.count(other => other.place == farm.place) == 1
    expect farm.tank_liters >= farm.cows * 25
  }
}

test "a seed always gives the same farms, and another gives others" {
  expect invent(7) == invent(7)
  expect invent(7) != invent(8)
}
