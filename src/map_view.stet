// A plain-text map, for seeing which farms are neighbors.
import ./farms { Farm, block_km, blocks_each_way }
import ./roads { Place }

pub fn draw(all_farms: [Farm]) -> Text {
  var map = ""
  for row in reverse -blocks_each_way..=blocks_each_way {
    for column in -blocks_each_way..=blocks_each_way {
      map.add(mark(all_farms, (column, row)).pad_start(4))
    }

    map.add("\n")
  }

  map
    + "P is the plant, and the numbers are farms. North is up, and a step is about {block_km} km.\n"
}

fn mark(all_farms: [Farm], block: (Int, Int)) -> Text {
  if block == block_of(roads.plant) { return "P" }
  farm = all_farms.first_where(each => block_of(each.place) == block) else return "."
  "{farm.number}"
}

fn block_of(place: Place) -> (Int, Int) {
  (
    (place.east + block_km / 2).floor_div(block_km),
    (place.north + block_km / 2).floor_div(block_km),
  )
}
