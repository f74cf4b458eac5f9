// Dairy farms, and how a district's are invented.
import random
import ./roads { Place }

pub const farm_count = 16
const peak_liters_per_cow = 25  // in a day

pub type Herd = Int where 1 <= it <= 1_000

pub data Farm { name: Text, place: Place, cows: Herd, tank_liters: Int }

const names: List<Text> = [
  "Ashgrove", "Braeburn", "Clearwater", "Dunmore", "Eastbank", "Fernhill", "Glenroy", "Hillview",
  "Inverlea", "Junction", "Kowhai Flat", "Longacre", "Matai Downs", "Ngaio Bend", "Oakleigh",
  "Pukeko Run",
]

// The land is divided into square blocks around the plant's, and each farm gets one to itself.
const block_km = 8
const blocks_each_way = 4

fn block_centers() -> List<Place> {
  var centers = List<Place>()
  for column in -blocks_each_way..=blocks_each_way {
    for row in -blocks_each_way..=blocks_each_way {
      center = Place { east: column * block_km, north: row * block_km }
      if center != roads.plant { centers.push(center) }
    }
  }

  centers
}

// The same seed always gives the same farms.
pub fn invent(seed: Int) -> List<Farm> {
  var rng = random.new(seed), farms = List<Farm>()
  centers = rng.sample(block_centers(), farm_count)
  for index, center in centers {
    place = Place {
      east: center.east + rng.between(-3, 3),
      north: center.north + rng.between(-3, 3),
    }

    cows = rng.between(18, 50) * 10

    // Every tank holds a day's milk at the peak, but only some hold two.
    tank_liters = (cows * peak_liters_per_cow * rng.between(140, 260) / 100).round_up(500)
    farms.push(Farm { name: names[index], place, cows, tank_liters })
  }

  farms
}
