// What players are sent. These types are apart from the stored ones, so that either can change
// without the other.
import json { Json }
import ./calendar { Minute }
import ./farms { Farm, FarmNumber }
import ./game { Game }
import ./milk { Tank }
import ./plant { Plant }
import ./roads
import ./roster { Days, Route }
import ./tankers { Activity, Tanker }

pub data DistrictView is Json {
  seed: Int,
  now: Text,
  pace: Int,
  is_over: Bool,
  plant: PlantView,
  tankers: List<TankerView>,
  farms: List<FarmView>,
}

pub fn of_district(game: Game) -> DistrictView {
  district = game.district
  DistrictView {
    seed: district.seed,
    now: calendar.text(district.now),
    pace: game.pace(),
    is_over: district.is_over(),
    plant: of_plant(district.plant, district.now),
    tankers: district.tankers.map(tanker => of_tanker(tanker, district.farms)),
    farms: district.farms.map(farm => of_farm(farm, district.now)),
  }
}

pub type DryerView = running | cleaning | waiting_for_milk | held

pub data PlantView {
  silo_liters: Int,
  silo_capacity: Int,
  liters_an_hour: Int,
  dryer: DryerView,
  runs_empty_at: Text? = none,  // if no more milk comes
  cleaning_until: Text? = none,
  liters_to_restart: Int? = none,
}

pub fn of_plant(plant: Plant, now: Minute) -> PlantView {
  status = plant.dryer_status(now)
  runs_empty_at = now + plant.silo.ceil_div(plant.draw)
  is_stopped = status is :cleaning(_) | :waiting_for_milk
  PlantView {
    silo_liters: plant.silo,
    silo_capacity: plant.silo_capacity(),
    liters_an_hour: plant.draw * calendar.hour,
    dryer: match status {
      :running => :running
      :cleaning(_) => :cleaning
      :waiting_for_milk => :waiting_for_milk
      :held => :held
    },
    runs_empty_at: if status is :running { calendar.text(runs_empty_at) } else { none },
    cleaning_until: if status is :cleaning(until) { calendar.text(until) } else { none },
    liters_to_restart: if is_stopped { plant.restart_liters() } else { none },
  }
}

pub data TankerView {
  number: Int,
  doing: ActivityView,
  stops_left: List<FarmNumber>,
  load: TankView,
  loads_until_wash: Int,
  routes: List<RouteView>,
  overdue: List<RouteView>,
}

fn of_tanker(tanker: Tanker, all_farms: [Farm]) -> TankerView {
  TankerView {
    number: tanker.number,
    doing: of_activity(tanker.activity),
    stops_left: tanker.stops_left,
    load: of_tank(tanker.load),
    loads_until_wash: tanker.loads_until_wash,
    routes: tanker.roster.routes.map(route => of_route(route, all_farms)),
    overdue: tanker.roster.overdue.map(trip => of_route(trip.route, all_farms)),
  }
}

pub data ActivityView { what: Text, farm: Int? = none, since: Text? = none, until: Text? = none }

fn of_activity(activity: Activity) -> ActivityView {
  match activity {
    :parked => ActivityView { what: "parked" }
    :driving_to_farm(farm, arrives) => ActivityView {
      what: "driving_to_farm",
      farm,
      until: calendar.text(arrives),
    }
    :loading(farm, until) => ActivityView { what: "loading", farm, until: calendar.text(until) }
    :driving_to_plant(arrives) => ActivityView {
      what: "driving_to_plant",
      until: calendar.text(arrives),
    }
    :waiting_to_unload(since) => ActivityView {
      what: "waiting_to_unload",
      since: calendar.text(since),
    }
    :unloading(until) => ActivityView { what: "unloading", until: calendar.text(until) }
    :waiting_for_wash(since) => ActivityView {
      what: "waiting_for_wash",
      since: calendar.text(since),
    }
    :washing(until) => ActivityView { what: "washing", until: calendar.text(until) }
  }
}

pub data RouteView { leaves: Text, farms: List<Int>, days: Days?, km: Int }

fn of_route(route: Route, all_farms: [Farm]) -> RouteView {
  RouteView {
    leaves: "{route.leaves}",
    farms: route.farms,
    days: route.days,
    km: roads.round_trip_km(route.farms.map(number => all_farms[number - 1].place)),
  }
}

pub data FarmView {
  number: Int,
  name: Text,
  km_east: Int,
  km_north: Int,
  km_from_plant: Int,
  cows: Int,
  liters_a_day_at_peak: Int,
  tank: TankView,
  loses_milk_at: Text?,  // if no tanker calls before then
}

fn of_farm(farm: Farm, now: Minute) -> FarmView {
  FarmView {
    number: farm.number,
    name: farm.name,
    km_east: farm.place.east,
    km_north: farm.place.north,
    km_from_plant: roads.km_between(roads.plant, farm.place),
    cows: farm.cows,
    liters_a_day_at_peak: farm.liters_on(farms.peak_day),
    tank: of_tank(farm.tank),
    loses_milk_at: farm.first_loss(now).map(minute => calendar.text(minute)),
  }
}

pub data TankView { liters: Int, capacity: Int, good_until: Text? }

fn of_tank(tank: Tank) -> TankView {
  good_until = tank.good_until().map(minute => calendar.text(minute))
  TankView { liters: tank.liters, capacity: tank.capacity, good_until }
}
