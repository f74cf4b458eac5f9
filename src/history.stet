// The rules about age and cleaning, stated for a whole season. Only proofs use this.
//
// It works out how old the milk is from the log and the milking times alone, and never from the
// stamps on the tanks. It has its own copy of each number.
import ./farms { Farm }
import ./logbook { Entry }
import ./plant { Plant }
import ./tankers { Tanker }

// The first 06:00 or 16:00 that's at or after this minute.
pub spec fn next_milking(minute: Int) -> Int {
  time = minute.floor_mod(24 * 60)
  minute - time + if time <= 6 * 60 { 6 * 60 } else if time <= 16 * 60 { 16 * 60 } else { 30 * 60 }
}

// What a log says so far. Farms and tankers are in the order of their numbers.
pub spec data History {
  farms: List<Int>,   // the first milking since each tank was emptied, which may be yet to come
  loads: List<Int?>,  // the earliest milking that went into each tanker's load
  delivered: Int,
  dryer_emptied_at: Int?,  // unless it has restarted or been held since
  is_dryer_held: Bool,
  kept_rules: Bool,
}

pub spec fn of(entries: [Entry]) -> History {
  opaque

  claim result.farms.size == 16 and result.loads.size == 3

  last = entries.last() else return History {
    farms: range_list(0, 16).map(_ => next_milking(-24 * 60)),
    loads: [none, none, none],
    delivered: 0,
    dryer_emptied_at: none,
    is_dryer_held: false,
    kept_rules: true,
  }

  of(entries[..entries.size - 1]).after(last)
}

spec fn History.allows(self, entry: Entry) -> Bool {
  match entry.event {
    // The plant takes no load that has milk over 48 hours old, and refuses no other.
    :delivered(tanker, _) => not @is_load_too_old(tanker, entry.at)
    :rejected(tanker, _) => @is_load_too_old(tanker, entry.at)
    :dumped(farm, _) => @farms.get(farm - 1) is some(milked) and entry.at - milked > 48 * 60
    :dryer_restarted => @is_dryer_held or @is_dryer_cleaned(entry.at)

    // A hold is no way round a cleaning.
    :dryer_held => @says_dryer_is_on() or @is_dryer_cleaned(entry.at)
    :dryer_ran_empty => @says_dryer_is_on()
    :spilled(_, _) | :set_out(_, _) | :collected(_, _, _, _) | :turned_back(_, _) | :washed(_) =>
      true
  }
}

spec fn History.is_load_too_old(self, tanker: Int, now: Int) -> Bool {
  1 <= tanker <= @loads.size and @loads[tanker - 1] is some(milked) and now - milked > 48 * 60
}

spec fn History.says_dryer_is_on(self) -> Bool { @dryer_emptied_at is none and not @is_dryer_held }

spec fn History.is_dryer_cleaned(self, now: Int) -> Bool {
  @dryer_emptied_at is some(emptied) and now - emptied >= 4 * 60
}

pub spec fn History.after(self, entry: Entry) -> History {
  var next = History { ..self, kept_rules: @kept_rules and @allows(entry) }
  match entry.event {
    // Within a minute, a farmer dumps before the milking, and a tanker collects after it.
    :dumped(farm, _) => next.farms = with_number(@farms, farm, next_milking(entry.at))
    :collected(tanker, farm, liters, left_behind) => {
      if liters > 0 and 1 <= tanker <= @loads.size and @farms.get(farm - 1) is some(milked) {
        next.loads = with_number(@loads, tanker, some(min(@loads[tanker - 1] else milked, milked)))
      }

      if left_behind == 0 {
        next.farms = with_number(@farms, farm, next_milking(entry.at + 1))
      }
    }
    :delivered(tanker, liters) => {
      next.loads = with_number(@loads, tanker, none)
      next.delivered += liters
    }
    :rejected(tanker, _) => next.loads = with_number(@loads, tanker, none)
    :dryer_ran_empty => next.dryer_emptied_at = entry.at
    :dryer_restarted | :dryer_held => {
      next.dryer_emptied_at = none
      next.is_dryer_held = entry.event is :dryer_held
    }
    :spilled(_, _) | :set_out(_, _) | :turned_back(_, _) | :washed(_) => {}
  }

  next
}

spec fn with_number<T: Exact>(items: [T], number: Int, item: T) -> [T] {
  if 1 <= number <= items.size { items.with_item_at(number - 1, item) } else { items }
}

// The tank is stamped with the first milking since it was emptied, or else it's empty and that
// milking is the next. `now` is the first minute whose milking hasn't been done.
pub spec fn History.fits_farm(self, farm: Farm, now: Int) -> Bool {
  farm.tank.capacity > 0 and @farms.get(farm.number - 1) is some(first) and match farm.tank.oldest {
    some(stamp) => stamp == first and first < now
    none => first == next_milking(now)
  }
}

pub spec fn History.fits_farms(self, farms: [Farm], now: Int) -> Bool {
  every i, farm in farms { farm.number == i + 1 and @fits_farm(farm, now) }
}

// Each load is stamped with the earliest milking that went into it.
pub spec fn History.fits_fleet(self, fleet: [Tanker]) -> Bool {
  fleet.size <= @loads.size
    and every i, tanker in fleet { tanker.number == i + 1 and tanker.load.oldest == @loads[i] }
}

// The dryer stands still from each entry that says it ran empty or was held, until one says that it
// restarted. The log doesn't yet have the orders for the minute `now`, which only ever leave it
// on or held, and never cut a cleaning short.
pub spec fn History.fits_dryer(self, plant: Plant, now: Int) -> Bool {
  (plant.before_orders is none or plant.dryer is :on | :held)
    and match plant.before_orders else plant.dryer {
      :on => @says_dryer_is_on()
      :held => @dryer_emptied_at is none and @is_dryer_held
      :stopped(clean_at) => @dryer_emptied_at == some(clean_at - 4 * 60)
        and not @is_dryer_held
        and (plant.before_orders is none or now >= clean_at)
    }
}
