// Dairy farms: their milkings, and how a district's are invented.
import random
import ./calendar { Minute, hour }
import ./history { History }
import ./logbook { Logbook }
import ./milk { Tank }
import ./roads { Place }

pub const farm_count = 16

// Each milking's time of day, and what a cow gives at it at the top of the peak.
table Milking | time: Int | peak_liters: Int {
  morning     | 6 * hour  | 15
  afternoon   | 16 * hour | 10
}

// Each day's yield as a percentage of the peak's, from the day before the season to its last.
const yield_percent = [88, 90, 92, 94, 96, 98, 99, 100, 100, 100, 99, 98, 96, 94, 92]
pub const peak_day = 8

pub type FarmNumber = Int where 1 <= it <= farm_count
pub type Herd = Int where 1 <= it <= 1_000

pub data Farm { number: FarmNumber, name: Text, place: Place, cows: Herd, tank: Tank }

fn Farm.liters_at(self, milking: Milking, day: Int) -> Size {
  @cows * milking.peak_liters * yield_percent[day] / 100
}

pub fn Farm.liters_on(self, day: Int) -> Int {
  Milking.all.sum(milking => @liters_at(milking, day))
}

pub fn Farm.season_liters(self) -> Int {
  var liters = 0
  for day in 1..=calendar.season_days { liters += @liters_on(day) }
  liters
}

// A farmer won't put fresh milk on top of milk that's too old, and dumps that first.
fn Farm.milk(edit self, milking: Milking, now: Minute, edit log: Logbook) {
  claim @tank.liters - old @tank.liters == log.totals.still_held() - (old log).totals.still_held()
  claim log.adds_to(old log, now)

  // Good milk is never dumped, and none is spilled while there's room for it.
  claim log.totals.dumped == old log.totals.dumped or (old @tank).is_too_old(now)
  claim log.totals.spilled == old log.totals.spilled or @tank.liters == @tank.capacity

  // Milk that's too old is all dumped.
  claim if (old @tank).is_too_old(now) {
    log.totals.dumped == old log.totals.dumped + old @tank.liters
  }

  // The milk is stamped with the time of this milking.
  spec was = (old log).history()
  claim if was.fits_farm(old self, now) and history.next_milking(now) == now {
    log.history().fits_farm(self, now + 1)
      and log.history()
        == History { ..was, farms: was.farms.with_item_at(@number - 1, @tank.oldest else now) }
  }

  if @tank.is_too_old(now) { log.record(now, :dumped(@number, @tank.drain())) }

  liters = @liters_at(milking, calendar.day_of(now))
  log.count_milked(liters)
  overflow = liters - @tank.fill(liters, now)
  if overflow > 0 { log.record(now, :spilled(@number, overflow)) }
}

// The first milking that will spill or dump milk here if no tanker calls, or none if the season
// ends first.
pub fn Farm.first_loss(self, now: Minute) -> Minute? {
  var uncollected = copy self, log = Logbook()
  for day in calendar.day_of(now)..=calendar.season_days {
    for milking in Milking.all {
      minute = (day - 1) * calendar.day + milking.time
      if minute >= now { uncollected.milk(milking, minute, edit log) }
      if not log.entries.is_empty() { return minute }
    }
  }

  none
}

pub spec fn liters_held(farms: [Farm]) -> Int { farms.sum(farm => farm.tank.liters) }

pub fn milk_if_due(edit farms: List<Farm>, now: Minute, edit log: Logbook) {
  claim liters_held(farms) - liters_held(old farms)
    == log.totals.still_held() - (old log).totals.still_held()
  claim log.totals.processed == old log.totals.processed
  claim log.adds_to(old log, now)

  spec was = (old log).history()
  claim if was.fits_farms(old farms, now) {
    log.history().fits_farms(farms, now + 1)
      and log.history() == History { ..was, farms: log.history().farms }
  }

  milking = Milking.all.first_where(each => each.time == calendar.time_of_day(now)) else return
  for done, edit farm in farms {
    invariant if was.fits_farms(old farms, now) {
      log.history() == History { ..was, farms: log.history().farms } and every i, each in farms {
        each.number == i + 1 and log.history().fits_farm(each, if i < done { now + 1 } else { now })
      }
    }

    farm.milk(milking, now, edit log)
  }
}

const names: List<Text> = [
  "Ashgrove", "Braeburn", "Clearwater", "Dunmore", "Eastbank", "Fernhill", "Glenroy", "Hillview",
  "Inverlea", "Junction", "Kowhai Flat", "Longacre", "Matai Downs", "Ngaio Bend", "Oakleigh",
  "Pukeko Run",
]

// The land is divided into square blocks around the plant's, and each farm gets one to itself.
pub const block_km = 8
pub const blocks_each_way = 4

fn block_centers() -> List<Place> {
  var centers = List<Place>()
  for column in -blocks_each_way..=blocks_each_way {
    for row in -blocks_each_way..=blocks_each_way {
      center = Place { east: column * block_km, north: row * block_km }
      if center != roads.plant { centers.push(center) }
    }
  }

  centers
}

// The same seed always gives the same farms.
pub fn invent(seed: Int) -> List<Farm> {
  claim liters_held(result) == 0
  claim every i, farm in result {
    farm.number == i + 1 and farm.tank.capacity > 0 and farm.tank.oldest is none
  }

  var rng = random.new(seed), farms = List<Farm>()
  centers = rng.sample(block_centers(), farm_count)
  for index, center in centers {
    place = Place {
      east: center.east + rng.between(-3, 3),
      north: center.north + rng.between(-3, 3),
    }

    cows = rng.between(18, 50) * 10

    // Every tank holds a day's milk at the peak, but only some hold two.
    peak_day_liters = cows * Milking.all.sum(milking => milking.peak_liters)
    tank = Tank((peak_day_liters * rng.between(140, 260) / 100).round_up(500))
    farms.push(Farm { number: index + 1, name: names[index], place, cows, tank })
  }

  farms
}
