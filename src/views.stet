// What players are sent. These types are apart from the stored ones, so that either can change
// without the other.
import json { Json }
import ./calendar
import ./district { District }
import ./farms { Farm }
import ./milk { Tank }
import ./roads

pub data DistrictView is Json { seed: Int, now: Text, is_over: Bool, farms: List<FarmView> }

pub fn of_district(district: District) -> DistrictView {
  DistrictView {
    seed: district.seed,
    now: calendar.text(district.now),
    is_over: district.is_over(),
    farms: district.farms.map(farm => of_farm(farm)),
  }
}

pub data FarmView {
  number: Int,
  name: Text,
  km_east: Int,
  km_north: Int,
  km_from_plant: Int,
  cows: Int,
  liters_a_day_at_peak: Int,
  tank: TankView,
}

fn of_farm(farm: Farm) -> FarmView {
  FarmView {
    number: farm.number,
    name: farm.name,
    km_east: farm.place.east,
    km_north: farm.place.north,
    km_from_plant: roads.km_between(roads.plant, farm.place),
    cows: farm.cows,
    liters_a_day_at_peak: farm.liters_on(farms.peak_day),
    tank: of_tank(farm.tank),
  }
}

pub data TankView { liters: Int, capacity: Int, good_until: Text? }

fn of_tank(tank: Tank) -> TankView {
  good_until = tank.good_until().map(minute => calendar.text(minute))
  TankView { liters: tank.liters, capacity: tank.capacity, good_until }
}
