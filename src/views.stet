// What players are sent. These types are apart from the stored ones, so that either can change
// without the other.
import json { Json }
import ./district { District }
import ./farms { Farm }
import ./roads

pub data DistrictView is Json { seed: Int, farms: List<FarmView> }

pub data FarmView {
  number: Int,
  name: Text,
  km_east: Int,
  km_north: Int,
  km_from_plant: Int,
  cows: Int,
  tank_liters: Int,
}

pub fn of_district(district: District) -> DistrictView {
  var farm_views = List<FarmView>()
  for index, farm in district.farms { farm_views.push(of_farm(index + 1, farm)) }
  DistrictView { seed: district.seed, farms: farm_views }
}

fn of_farm(number: Int, farm: Farm) -> FarmView {
  FarmView {
    number,
    name: farm.name,
    km_east: farm.place.east,
    km_north: farm.place.north,
    km_from_plant: roads.km_between(roads.plant, farm.place),
    cows: farm.cows,
    tank_liters: farm.tank_liters,
  }
}
