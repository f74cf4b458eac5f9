// What a dispatcher should be shown, worked out from the model. A time that's yet to come, such as
// `loses_milk_at`, is found by playing a copy of the model on, to see what happens.
import ./district { Plan }
import ./forecast { CancelledTrip, Forecast }
import ./logbook { Totals }
import ./model { Docket, Model, Truck, Vat }
import ./report { Cost, DayResults, Held, Report, Results }
import ./roster { Route }
import ./run_sheet { Outcome, Stop, Trip }
import ./views { ActivityView, DistrictView, FarmView, PlantView, RouteView, TankView, TankerView }

fn time(minute: Int) -> Text {
  since_day_0 = minute + 1_440
  "day {since_day_0 / 1_440} {(since_day_0 / 60 % 24).zero_pad(2)}:{(since_day_0 % 60).zero_pad(2)}"
}

fn km(from: (Int, Int), to: (Int, Int)) -> Int { (from.0 - to.0).abs() + (from.1 - to.1).abs() }

pub fn district(model: Model, pace: Int) -> DistrictView {
  losses = model.first_losses()
  DistrictView {
    seed: model.seed,
    now: time(model.now),
    pace,
    is_over: model.now == 20_160,
    plant: plant(model),
    tankers: model.trucks.map(truck => tanker(model, truck)),
    farms: List.filled_by(16, index => FarmView {
      number: index + 1,
      name: model.farms[index].name,
      km_east: model.farms[index].place.east,
      km_north: model.farms[index].place.north,
      km_from_plant: km((0, 0), model.place_of(index + 1)),
      cows: model.farms[index].cows,
      liters_a_day_at_peak: model.farms[index].cows * 25,
      tank: tank(model.vats[index], model.farms[index].tank.capacity),
      loses_milk_at: losses[index].map(minute => time(minute)),
    }),
  }
}

fn plant(model: Model) -> PlantView {
  (is_cleaning, is_stopped) = (model.is_cleaning(), model.is_idle())
  is_running = not is_stopped and not model.is_held
  PlantView {
    silo_liters: model.silo,
    silo_capacity: model.draw * 960,
    liters_an_hour: model.draw * 60,
    dryer: match (is_stopped, is_cleaning, model.is_held) {
      (_, _, true) => :held
      (_, true, _) => :cleaning
      (true, _, _) => :waiting_for_milk
      else => :running
    },
    runs_empty_at: if is_running { time(model.silo_runs_out()) } else { none },
    cleaning_until: if is_cleaning { model.stopped_at.map(at => time(at + 240)) } else { none },
    liters_to_restart: if is_stopped { model.draw * 120 } else { none },
  }
}

fn tanker(model: Model, truck: Truck) -> TankerView {
  TankerView {
    number: truck.number,
    doing: activity(model, truck),
    stops_left: truck.stops.map(farm => farm),
    load: tank(truck.vat, 26_000),
    loads_until_wash: 3 - truck.dirty_loads,
    routes: truck.routes.map(each => route(model, each)),
    overdue: truck.due.map(wait => route(model, wait.route)),
  }
}

fn activity(model: Model, truck: Truck) -> ActivityView {
  (since, until) = (time(truck.queued_at), time(model.now + truck.minutes_left))
  match truck.job {
    :parked => ActivityView { what: "parked" }
    :driving_to(farm) => {
      arrives = time(model.now + km(truck.at, model.place_of(farm)))
      ActivityView { what: "driving_to_farm", farm, until: arrives }
    }
    :loading_at(farm) => ActivityView { what: "loading", farm, until }
    :driving_home => ActivityView {
      what: "driving_to_plant",
      until: time(model.now + km(truck.at, (0, 0))),
    }
    :in_bay_queue => ActivityView { what: "waiting_to_unload", since }
    :in_bay => ActivityView { what: "unloading", until }
    :in_wash_queue => ActivityView { what: "waiting_for_wash", since }
    :in_wash => ActivityView { what: "washing", until }
  }
}

fn route(model: Model, planned: Route) -> RouteView {
  var places: List<(Int, Int)> = [(0, 0)]
  for farm in planned.farms { places.push(model.place_of(farm)) }
  places.push((0, 0))
  RouteView {
    leaves: time(planned.leaves.minutes).trim_prefix("day 1 "),
    farms: planned.farms,
    days: planned.days,
    km: List.filled_by(places.size - 1, leg => km(places[leg], places[leg + 1])).sum(),
  }
}

fn tank(vat: Vat, capacity: Int) -> TankView {
  good_until = vat.milkings.min().map(milked => time(milked + 2_880))
  TankView { liters: vat.liters, capacity, good_until }
}

pub fn report(model: Model) -> Report {
  midnights = [Totals {}] + model.midnights
  Report {
    now: time(model.now),
    is_over: model.now == 20_160,
    liters_milked: model.totals.milked,
    liters_held: Held {
      on_farms: model.vats.sum(vat => vat.liters),
      in_tankers: model.trucks.sum(truck => truck.vat.liters),
      in_silo: model.silo,
    },
    season: results(Totals {}, model.totals),
    days: List.filled_by(min(model.now / 1_440 + 1, 14), index => DayResults {
      day: index + 1,
      results: results(midnights[index], midnights.get(index + 1) else model.totals),
    }),
  }
}

fn results(from: Totals, to: Totals) -> Results {
  driving = 3 * (to.km - from.km)
  lost_milk = (to.spilled + to.dumped + to.rejected) - (from.spilled + from.dumped + from.rejected)
  stopped_dryer = 3_000 * (to.dryer_stopped_minutes - from.dryer_stopped_minutes) / 60
  Results {
    km_driven: to.km - from.km,
    liters_processed: to.processed - from.processed,
    liters_spilled: to.spilled - from.spilled,
    liters_dumped: to.dumped - from.dumped,
    liters_rejected: to.rejected - from.rejected,
    dryer_stopped_minutes: to.dryer_stopped_minutes - from.dryer_stopped_minutes,
    cost: Cost { driving, lost_milk, stopped_dryer, total: driving + lost_milk + stopped_dryer },
  }
}

const troubles: List<Text> = ["spilled", "dumped", "rejected", "turned_back", "dryer_ran_empty"]

// Each entry's time and kind. Its sentence is left to log_view.tests.
pub fn log(model: Model, only_trouble: Bool) -> List<(Text, Text)> {
  model.entries.filter_map(entry => {
    what: Text = "{entry.event}".cut('(').0
    left_milk = entry.event is :collected(_, _, _, left_behind) and left_behind != 0
    if only_trouble and not troubles.has(what) and not left_milk { return none }
    (time(entry.at), what)
  })
}

// Expects `shown` to be the forecast for this plan, but for the sentences in its trouble.
pub fn audit_forecast(shown: Forecast, model: Model, pace: Int, plan: Plan, minutes: Int) {
  var planned = Model { ..model, entries: [], cancelled: [] }, unchanged = copy model
  planned.adopt(plan)
  planned.run_until(model.now + minutes)
  unchanged.run_until(model.now + minutes)

  expect shown.from == time(model.now) and shown.until == time(planned.now)
  expect shown.district == district(planned, pace) and shown.report == report(planned)
  expect shown.saving == report(unchanged).season.cost.total - report(planned).season.cost.total
  expect shown.trouble.map(entry => (entry.at, entry.what)) == log(planned, true)
  expect shown.trips == planned.dockets[model.dockets.size..].map(docket => trip(docket))
  expect shown.cancels == planned.cancelled.map(((number, dropped)) => CancelledTrip {
    tanker: number,
    leaves: route(model, dropped).leaves,
    farms: dropped.farms,
  })
}

fn trip(docket: Docket) -> Trip {
  is_empty = docket.calls.sum(call => call.sample.liters) == 0
  ending: (Outcome, Int?) = match (docket.home_at, docket.unloaded_at, docket.refused_at) {
    (_, some(at), _) => (:delivered, at)
    (_, _, some(at)) => (:rejected, at)
    (some(at), _, _) if is_empty => (:empty, at)
    else => (:unfinished, none)
  }

  Trip {
    tanker: docket.truck,
    farms: docket.wait.route.farms,
    due: time((docket.wait.days[0] - 1) * 1_440 + docket.wait.route.leaves.minutes),
    set_out: time(docket.left_at),
    stops: docket.calls.map(call => Stop {
      farm: call.farm,
      at: time(call.at),
      liters: call.sample.liters,
      left_behind: call.left_behind,
    }),
    back: docket.home_at.map(at => time(at)),
    outcome: ending.0,
    ended: ending.1.map(at => time(at)),
    spoiled_by: docket.refused_at.map(at => {
      docket.calls
        .filter(call => call.sample.liters > 0 and call.sample.is_stale(at))
        .map(call => call.farm)
    }),
  }
}
