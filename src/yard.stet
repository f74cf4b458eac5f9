// The plant's yard, where tankers queue for its one unloading bay.
import ./calendar { Minute }
import ./logbook { Logbook }
import ./plant { Plant }
import ./tankers { Tanker, liters_held }

spec fn is_spoiled(tanker: Tanker, now: Minute) -> Bool {
  tanker.activity is :waiting_to_unload(_)
    and tanker.load.oldest is some(milked)
    and now - milked > 48 * 60
}

// Works the unloading bay for one minute.
pub fn unload(edit fleet: List<Tanker>, edit plant: Plant, now: Minute, edit log: Logbook) {
  claim liters_held(fleet) + plant.silo + log.totals.rejected
    == liters_held(old fleet) + old plant.silo + old log.totals.rejected
  claim log.totals == logbook.Totals { ..old log.totals, rejected: log.totals.rejected }
  claim plant.dryer == old plant.dryer

  // Every load in the queue that has passed the limit is refused whole, and no other milk is.
  claim log.totals.rejected - old log.totals.rejected
    == (old fleet).sum(tanker => if is_spoiled(tanker, now) { tanker.load.liters } else { 0 })

  for edit tanker in fleet {
    if tanker.activity is :unloading(until) and now >= until { tanker.activity = :parked }
    if tanker.activity is :waiting_to_unload(_) and tanker.load.is_too_old(now) {
      log.record(now, :rejected(tanker.number, tanker.load.drain()))
      tanker.activity = :parked
    }
  }

  if fleet.any(tanker => tanker.activity is :unloading(_)) { return }
  edit first = fleet[first_to_unload(fleet) else return]

  // The whole queue waits for room in the silo, so that small loads can't keep a large one out.
  liters = first.load.liters
  if liters > plant.silo_room() { return }
  plant.take_in(edit first.load, now)
  log.record(now, :delivered(first.number, liters))
  first.activity = :unloading(now + tankers.minutes_at_pump(liters))
}

// The position of the tanker that has waited longest. A tie goes to the lower number.
fn first_to_unload(fleet: [Tanker]) -> Int? {
  var first: (Minute, Int)? = none
  for index, tanker in fleet {
    :waiting_to_unload(since) = tanker.activity else continue
    first = min(first else (since, index), (since, index))
  }

  (try first).1
}
