// What a dispatcher comes back to: where the milk went, and what the season has cost.
import json { Json }
import ./calendar
import ./district { District }
import ./logbook { Totals }

const dollars_a_km = 3
const dollars_a_lost_liter = 1
const dollars_a_stopped_minute = 50

pub data Report is Json {
  now: Text,
  is_over: Bool,
  liters_milked: Int,
  liters_held: Held,
  season: Results,
  days: List<DayResults>,  // including today, so far
}

pub data Held { on_farms: Int, in_tankers: Int, in_silo: Int }

pub data DayResults { day: Int, results: Results }

pub data Results {
  km_driven: Int,
  liters_processed: Int,
  liters_spilled: Int,
  liters_dumped: Int,
  liters_rejected: Int,
  dryer_stopped_minutes: Int,
  cost: Cost,
}

// In dollars. The total is the score, and lower is better.
pub data Cost { driving: Int, lost_milk: Int, stopped_dryer: Int, total: Int }

pub fn of_district(district: District) -> Report {
  // The figures that the dispatcher is given account for every liter.
  claim result.liters_milked
    == result.liters_held.on_farms
      + result.liters_held.in_tankers
      + result.liters_held.in_silo
      + result.season.liters_processed
      + result.season.liters_spilled
      + result.season.liters_dumped
      + result.season.liters_rejected

  Report {
    now: calendar.text(district.now),
    is_over: district.is_over(),
    liters_milked: district.log.totals.milked,
    liters_held: Held {
      on_farms: district.farms.sum(farm => farm.tank.liters),
      in_tankers: district.tankers.sum(tanker => tanker.load.liters),
      in_silo: district.plant.silo,
    },
    season: results_between(Totals {}, district.log.totals),
    days: daily_results(district),
  }
}

fn daily_results(district: District) -> List<DayResults> {
  var closings = copy district.log.midnight_totals
  if not district.is_over() { closings.push(district.log.totals) }

  var days = List<DayResults>(), opening = Totals {}
  for index, closing in closings {
    days.push(DayResults { day: index + 1, results: results_between(opening, closing) })
    opening = closing
  }

  days
}

fn results_between(before: Totals, after: Totals) -> Results {
  km_driven = after.km - before.km
  liters_spilled = after.spilled - before.spilled
  liters_dumped = after.dumped - before.dumped
  liters_rejected = after.rejected - before.rejected
  dryer_stopped_minutes = after.dryer_stopped_minutes - before.dryer_stopped_minutes

  driving = km_driven * dollars_a_km
  lost_milk = (liters_spilled + liters_dumped + liters_rejected) * dollars_a_lost_liter
  stopped_dryer = dryer_stopped_minutes * dollars_a_stopped_minute
  Results {
    km_driven,
    liters_processed: after.processed - before.processed,
    liters_spilled,
    liters_dumped,
    liters_rejected,
    dryer_stopped_minutes,
    cost: Cost { driving, lost_milk, stopped_dryer, total: driving + lost_milk + stopped_dryer },
  }
}
