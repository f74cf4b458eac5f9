// How a district that was saved at version 1 is opened.
part of district

import server/store
import ../tankers { TankerV1 }

pub District is store.Row {
  version = 2

  // Only the rosters differ. The upgrade is here because they don't know the time.
  fn upgrade(take old: DistrictV1) -> District {
    District {
      seed: old.seed,
      now: old.now,
      farms: old.farms,
      tankers: old.tankers.map(tanker => tanker.upgraded(old.now)),
      plant: old.plant,
      log: old.log,
    }
  }
}

type DistrictV1 {
  seed: Seed,
  now: Minute,
  farms: List<Farm>,
  tankers: List<TankerV1>,
  plant: Plant,
  log: Logbook,
}
  claim @log.totals.milked
    == @farms.sum(farm => farm.tank.liters)
      + @tankers.sum(tanker => tanker.load.liters)
      + @plant.silo
      + @log.totals.processed
      + @log.totals.spilled
      + @log.totals.dumped
      + @log.totals.rejected
  claim 0 <= @now <= season_end

pub DistrictV1 is store.Row
