// The district's roads, which run in a square grid with the plant at its center.

pub type Offset = Int where -100 <= it <= 100

// Kilometers east and north of the plant. West and south are negative.
pub data Place { east: Offset, north: Offset }

pub const plant = Place { east: 0, north: 0 }

pub fn km_between(from: Place, to: Place) -> Int {
  (from.east - to.east).abs() + (from.north - to.north).abs()
}

// The length of a trip from the plant, through these places in order, and back.
pub fn round_trip_km(places: [Place]) -> Int {
  var km = 0, here = plant
  for place in places {
    km += km_between(here, place)
    here = place
  }

  km + km_between(here, plant)
}

expect km_between(plant, Place { east: 3, north: -4 }) == 7
expect km_between(Place { east: -2, north: 5 }, Place { east: 3, north: 4 }) == 6
expect round_trip_km([Place { east: 3, north: 0 }, Place { east: 3, north: 4 }]) == 14
