import ./logbook { Entry }
import ./roster { Stops, route_at }

// One tanker, and farms every 10 km along the road east.
data Road { fleet: List<Tanker>, farms: List<Farm>, log: Logbook = Logbook() }

// The tanker has one route, which leaves at 01:00.
fn road_with(farm_liters: [Size], take stops: Stops) -> Road {
  var road = Road { fleet: [Tanker { number: 1 }], farms: [] }
  road.fleet[0].roster.replace_routes([route_at("01:00", stops)])
  for index, liters in farm_liters {
    var tank = Tank(30_000)
    _ = tank.fill(liters, -index)
    place = Place { east: 10 * (index + 1), north: 0 }
    road.farms.push(Farm { number: index + 1, name: "Test", place, cows: 100, tank })
  }

  road
}

fn Road.run_for(edit self, minutes: Int) {
  for now in 0..minutes {
    make_stops(edit @fleet, edit @farms, now, edit @log)
    drive(edit @fleet, @farms, now, edit @log)
  }
}

test "a tanker calls at its farms in order, and brings their milk to the plant" {
  var road = road_with([4_000, 9_000, 5_500], [3, 1])
  road.run_for(600)
  expect road.log.entries == [
    Entry { at: 60, event: :set_out(1, [3, 1]) },
    Entry { at: 90, event: :collected(1, 3, 5_500, 0) },
    Entry { at: 126, event: :collected(1, 1, 4_000, 0) },
  ]

  expect road.log.totals.km == 60 and road.fleet[0].activity == :waiting_to_unload(150)
  expect road.fleet[0].load.liters == 9_500 and road.fleet[0].load.oldest == -2
  expect road.farms.map(farm => farm.tank.liters) == [0, 9_000, 0]
}

test "a full tanker leaves the rest behind, and goes straight home" {
  var road = road_with([20_000, 9_000, 5_500], [1, 2, 3])
  road.run_for(600)
  expect road.log.entries.last()?.event == :turned_back(1, [3])
  expect road.log.totals.km == 40 and road.fleet[0].load.liters == 26_000
  expect road.farms.map(farm => farm.tank.liters) == [0, 3_000, 5_500]
}

test "a tanker that found no milk parks, and goes again the next day" {
  var road = road_with([0], [1])
  road.run_for(2 * calendar.day)
  expect road.fleet[0].activity is :parked and road.log.totals.km == 40
}
