// The tankers, and their trips round the farms.
import ./calendar { Minute }
import ./farms { Farm, FarmNumber }
import ./history { History }
import ./logbook { Logbook }
import ./milk { Tank }
import ./roads { Place }
import ./roster { Roster }

part old_saves/tanker_v1

pub const tanker_count = 3
const tanker_liters = 26_000
pub const loads_between_washes = 3

// A stop takes a while to hook up, and longer the more there is to pump.
const hook_up_minutes = 10
const liters_pumped_a_minute = 1_000

pub type TankerNumber = Int where 1 <= it <= tanker_count

pub type Activity =
  | parked
  | driving_to_farm(farm: FarmNumber, arrives: Minute)
  | loading(farm: FarmNumber, until: Minute)
  | driving_to_plant(arrives: Minute)
  | waiting_to_unload(since: Minute)
  | unloading(until: Minute)
  | waiting_for_wash(since: Minute)
  | washing(until: Minute)

pub data Tanker {
  number: TankerNumber,
  roster: Roster = Roster(),
  load: Tank = Tank(tanker_liters),
  activity: Activity = :parked,
  stops_left: List<FarmNumber> = [],  // on this trip, after the farm in `activity`
  loads_until_wash: Size = loads_between_washes,
}

pub fn new_fleet() -> List<Tanker> {
  claim liters_held(result) == 0
  claim history.of([]).fits_fleet(result)

  List.filled_by(tanker_count, index => Tanker { number: index + 1 })
}

pub spec fn liters_held(fleet: [Tanker]) -> Int { fleet.sum(tanker => tanker.load.liters) }

pub fn minutes_at_pump(liters: Int) -> Int {
  hook_up_minutes + liters.ceil_div(liters_pumped_a_minute)
}

// Moves on each tanker that has come to the end of a drive or a pickup.
pub fn make_stops(
  edit fleet: List<Tanker>,
  edit all_farms: List<Farm>,
  now: Minute,
  edit log: Logbook,
) {
  claim liters_held(fleet) + farms.liters_held(all_farms)
    == liters_held(old fleet) + farms.liters_held(old all_farms)
  claim log.totals == old log.totals
  claim log.adds_to(old log, now)

  spec was = (old log).history()
  claim if was.fits_farms(old all_farms, now + 1) and was.fits_fleet(old fleet) {
    log.history().fits_farms(all_farms, now + 1)
      and log.history().fits_fleet(fleet)
      and log.history() == History { ..was, farms: log.history().farms, loads: log.history().loads }
  }

  for edit tanker in fleet {
    match tanker.activity {
      :driving_to_farm(number, arrives) if now >= arrives =>
        tanker.collect(edit all_farms[number - 1], now, edit log)
      :loading(number, until) if now >= until =>
        tanker.drive_on(all_farms[number - 1].place, all_farms, now, edit log)
      :driving_to_plant(arrives) if now >= arrives => {
        tanker.activity = if tanker.load.liters > 0 { :waiting_to_unload(now) } else { :parked }
      }
      else => {}
    }
  }
}

// Sends out each parked tanker that has a route due, and counts this minute's driving.
pub fn drive(edit fleet: List<Tanker>, all_farms: [Farm], now: Minute, edit log: Logbook) {
  claim liters_held(fleet) == liters_held(old fleet)
  claim log.totals == logbook.Totals { ..old log.totals, km: log.totals.km }
  claim log.adds_to(old log, now)
  claim log.history() == (old log).history()
  claim if log.history().fits_fleet(old fleet) { log.history().fits_fleet(fleet) }

  for edit tanker in fleet {
    tanker.roster.note_due_routes(now)
    if tanker.activity is :parked and tanker.roster.take_next() is some(route) {
      log.record(now, :set_out(tanker.number, route.farms))
      tanker.stops_left = route.farms
      tanker.drive_on(roads.plant, all_farms, now, edit log)
    }

    if tanker.activity is :driving_to_farm(_, _) | :driving_to_plant(_) { log.count_km() }
  }
}

// The driver takes all that fits, however old it is.
fn Tanker.collect(edit self, edit farm: Farm, now: Minute, edit log: Logbook) {
  liters = @load.pump_from(edit farm.tank)
  log.record(now, :collected(@number, farm.number, liters, farm.tank.liters))
  @activity = :loading(farm.number, now + minutes_at_pump(liters))
}

// Heads for the next farm, or for the plant if the route is done or the tanker is full. A kilometer
// takes a minute.
fn Tanker.drive_on(edit self, from: Place, all_farms: [Farm], now: Minute, edit log: Logbook) {
  if @load.room() == 0 and not @stops_left.is_empty() {
    log.record(now, :turned_back(@number, replace(edit @stops_left, [])))
  }

  if @stops_left.is_empty() {
    @activity = :driving_to_plant(now + roads.km_between(from, roads.plant))
  } else {
    next = @stops_left.remove(0)
    @activity = :driving_to_farm(next, now + roads.km_between(from, all_farms[next - 1].place))
  }
}
