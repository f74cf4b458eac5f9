// The plant's yard, where tankers queue for its one unloading bay and its one wash bay.
import ./calendar { Minute }
import ./history { History }
import ./logbook { Logbook }
import ./plant { Plant }
import ./tankers { Tanker, liters_held }

const wash_minutes = 45

spec fn is_spoiled(tanker: Tanker, now: Minute) -> Bool {
  tanker.activity is :waiting_to_unload(_)
    and tanker.load.oldest is some(milked)
    and now - milked > 48 * 60
}

// Works the unloading bay for one minute.
pub fn unload(edit fleet: List<Tanker>, edit plant: Plant, now: Minute, edit log: Logbook) {
  claim liters_held(fleet) + plant.silo + log.totals.rejected
    == liters_held(old fleet) + old plant.silo + old log.totals.rejected
  claim log.totals == logbook.Totals { ..old log.totals, rejected: log.totals.rejected }
  claim plant.dryer == old plant.dryer
  claim log.adds_to(old log, now)

  // Every load in the queue that has passed the limit is refused whole, and no other milk is.
  claim log.totals.rejected - old log.totals.rejected
    == (old fleet).sum(tanker => if is_spoiled(tanker, now) { tanker.load.liters } else { 0 })

  // No load is kept waiting unless the bay is in use, or one in the queue doesn't fit in the silo.
  claim if fleet.any(tanker => tanker.activity is :waiting_to_unload(_)) {
    fleet.any(tanker => match tanker.activity {
      :unloading(until) => until > now
      :waiting_to_unload(_) => tanker.load.liters > plant.silo_room()
      else => false
    })
  }

  spec was = (old log).history()
  claim if was.fits_fleet(old fleet) {
    delivered = was.delivered + plant.silo - old plant.silo
    log.history().fits_fleet(fleet)
      and log.history() == History { ..was, loads: log.history().loads, delivered }
  }

  for edit tanker in fleet {
    if tanker.activity is :unloading(until) and now >= until {
      tanker.activity = if tanker.loads_until_wash == 0 { :waiting_for_wash(now) } else { :parked }
    }

    if tanker.activity is :waiting_to_unload(_) and tanker.load.is_too_old(now) {
      log.record(now, :rejected(tanker.number, tanker.load.drain()))
      tanker.loads_until_wash = 0
      tanker.activity = :waiting_for_wash(now)
    }
  }

  if fleet.any(tanker => tanker.activity is :unloading(_)) { return }
  edit first = fleet[first_in(:unloading, fleet) else return]

  // The whole queue waits for room in the silo, so that small loads can't keep a large one out.
  liters = first.load.liters
  if liters > plant.silo_room() { return }
  plant.take_in(edit first.load, now)
  log.record(now, :delivered(first.number, liters))
  first.loads_until_wash -= 1
  first.activity = :unloading(now + tankers.minutes_at_pump(liters))
}

// Works the wash bay for one minute.
pub fn wash(edit fleet: List<Tanker>, now: Minute, edit log: Logbook) {
  claim liters_held(fleet) == liters_held(old fleet) and log.totals == old log.totals
  claim log.adds_to(old log, now)
  claim log.history() == (old log).history()
  claim if log.history().fits_fleet(old fleet) { log.history().fits_fleet(fleet) }

  for edit tanker in fleet {
    if tanker.activity is :washing(until) and now >= until {
      log.record(now, :washed(tanker.number))
      tanker.loads_until_wash = tankers.loads_between_washes
      tanker.activity = :parked
    }
  }

  if fleet.any(tanker => tanker.activity is :washing(_)) { return }
  edit first = fleet[first_in(:wash, fleet) else return]
  first.activity = :washing(now + wash_minutes)
}

type Queue = unloading | wash

fn joined_at(queue: Queue, tanker: Tanker) -> Minute? {
  match (queue, tanker.activity) {
    (:unloading, :waiting_to_unload(since)) | (:wash, :waiting_for_wash(since)) => since
    else => none
  }
}

// The position of the tanker that has waited longest. A tie goes to the lower number.
fn first_in(queue: Queue, fleet: [Tanker]) -> Int? {
  claim if result is some(index) {
    0 <= index < fleet.size and joined_at(queue, fleet[index]) is not none
  }

  claim if result is none { fleet.all(tanker => joined_at(queue, tanker) is none) }

  var first: (Minute, Int)? = none
  for index, tanker in fleet {
    since = joined_at(queue, tanker) else continue
    first = min(first else (since, index), (since, index))
  }

  (try first).1
}
