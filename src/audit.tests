// Checks a season's log against a plain model, in which a tank remembers every milking that went
// into it. It takes the tankers' movements from the log, and works out all the rest from the rules
// in README.md. It calls none of the game's code, and has its own copy of each number.
import ./district { District }
import ./logbook { Event, Totals }

data Vat { liters: Int = 0, milkings: List<Int> = [] }

fn Vat.is_stale(self, now: Int) -> Bool { @milkings.any(milked => now - milked > 2_880) }

data Truck {
  vat: Vat = Vat {},
  at: (Int, Int) = (0, 0),
  free_at: Int = 0,  // the earliest that it can leave `at`
  dirty_loads: Int = 0,
}

data Model {
  vats: List<Vat>,
  trucks: List<Truck>,
  silo: Int,
  stopped_at: Int? = none,
  bay_free_at: Int = 0,
  last_washed_at: Int = 0,
  totals: Totals,
}

const percents = [88, 90, 92, 94, 96, 98, 99, 100, 100, 100, 99, 98, 96, 94, 92]

fn Model.milk_cows(edit self, played: District, now: Int) {
  per_cow = match now.floor_mod(1_440) {
    360 => 15
    960 => 10
    else => return
  }

  for index, edit vat in @vats {
    if vat.is_stale(now) {
      @totals.dumped += vat.liters
      vat = Vat {}
    }

    farm = played.farms[index]
    fresh = farm.cows * per_cow * percents[(now + 1_440) / 1_440] / 100
    kept = min(fresh, farm.tank.capacity - vat.liters)
    @totals.milked += fresh
    @totals.spilled += fresh - kept
    vat.liters += kept
    if kept > 0 { vat.milkings.push(now) }
  }
}

// Returns the earliest that it can get there.
fn Truck.drive_to(edit self, place: (Int, Int)) -> Int {
  km = (place.0 - @at.0).abs() + (place.1 - @at.1).abs()
  @at = place
  @free_at + km
}

fn Model.follow(edit self, played: District, now: Int, event: Event) {
  match event {
    :set_out(tanker, _) => {
      edit truck = @trucks[tanker - 1]
      expect truck.drive_to((0, 0)) <= now and truck.vat.liters == 0 and truck.dirty_loads < 3
      truck.free_at = now
    }
    :collected(tanker, farm, liters, left_behind) => {
      edit truck = @trucks[tanker - 1]
      edit vat = @vats[farm - 1]
      place = played.farms[farm - 1].place
      expect truck.drive_to((place.east, place.north)) == now
      expect liters == min(vat.liters, 26_000 - truck.vat.liters)
        and left_behind == vat.liters - liters
      truck.vat.liters += liters
      truck.vat.milkings.extend(vat.milkings)
      truck.free_at = now + 10 + (liters + 999) / 1_000
      vat = if left_behind == 0 { Vat {} } else { Vat { ..vat, liters: left_behind } }
    }
    :delivered(tanker, liters) => {
      edit truck = @trucks[tanker - 1]
      expect truck.drive_to((0, 0)) <= now and @bay_free_at <= now
      expect liters == truck.vat.liters and not truck.vat.is_stale(now)
      @silo += liters
      expect @silo <= played.plant.draw * 960
      @bay_free_at = now + 10 + (liters + 999) / 1_000
      truck = Truck { free_at: @bay_free_at, dirty_loads: truck.dirty_loads + 1 }
    }
    :rejected(tanker, liters) => {
      edit truck = @trucks[tanker - 1]
      home_at = truck.drive_to((0, 0))
      expect liters == truck.vat.liters and truck.vat.is_stale(now)
      expect now == home_at or (now > home_at and not truck.vat.is_stale(now - 1))
      @totals.rejected += liters
      truck = Truck { free_at: now, dirty_loads: 3 }
    }
    :washed(tanker) => {
      edit truck = @trucks[tanker - 1]
      expect truck.dirty_loads == 3 and now == max(truck.free_at, @last_washed_at) + 45
      @last_washed_at = now
      truck = Truck { free_at: now }
    }
    :turned_back(tanker, _) => expect @trucks[tanker - 1].vat.liters == 26_000
    :spilled(_, _) | :dumped(_, _) | :dryer_ran_empty | :dryer_restarted => {}
  }
}

fn Model.dry(edit self, draw: Int, now: Int) {
  if @stopped_at is some(stopped) and (now - stopped < 240 or @silo < 120 * draw) {
    @totals.dryer_stopped_minutes += 1
    return
  }

  @totals.processed += min(draw, @silo)
  @silo = max(@silo - draw, 0)
  @stopped_at = if @silo == 0 { now + 1 } else { none }
}

pub fn check_season(played: District) {
  silo = played.plant.draw * 600
  var model = Model {
    vats: List.filled(16, Vat {}),
    trucks: List.filled(3, Truck {}),
    silo,
    totals: Totals { milked: silo },
  }

  var next = 0
  for now in -1_440..played.now {
    model.milk_cows(played, now)
    while played.log.entries.get(next) is some(entry) and entry.at == now {
      model.follow(played, now, entry.event)
      next += 1
    }

    if now >= 0 { model.dry(played.plant.draw, now) }
  }

  // A dryer that empties the silo in the last minute is logged at the end of that minute.
  expect played.log.entries[next..].all(entry => entry.event is :dryer_ran_empty)
  expect played.log.totals == Totals { ..model.totals, km: played.log.totals.km }
  expect played.plant.silo == model.silo
  expect played.farms.map(farm => farm.tank.liters) == model.vats.map(vat => vat.liters)
  expect played.tankers.map(tanker => tanker.load.liters)
    == model.trucks.map(truck => truck.vat.liters)
}
