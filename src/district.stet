// One dispatcher's district, and how it moves from one minute to the next.
import server/store
import ./calendar { Minute, day, season_end }
import ./farms { Farm }
import ./logbook { Logbook }

pub type Seed = Int where 0 <= it <= 999_999_999

pub type District {
  pub readonly seed: Seed,
  pub readonly now: Minute,  // the next minute to be played
  pub readonly farms: List<Farm>,
  pub readonly log: Logbook,
}
  // Every liter is in a tank or recorded as lost.
  claim @log.totals.milked
    == @farms.sum(farm => farm.tank.liters) + @log.totals.spilled + @log.totals.dumped
  claim 0 <= @now <= season_end

pub District is store.Row
pub District is Equal

// The season opens with the day before's milk waiting on the farms.
pub fn District.new(seed: Seed) -> District {
  var all_farms = farms.invent(seed), log = Logbook()
  for minute in -day..0 { farms.milk_if_due(edit all_farms, minute, edit log) }
  District { seed, now: 0, farms: all_farms, log }
}

pub fn District.is_over(self) -> Bool { @now == season_end }

// Plays on to `target`, or to the end of the season. Time never goes back.
pub fn District.run_until(edit self, target: Minute) {
  claim @now == max(old @now, min(target, season_end))

  while @now < target and not @is_over() { @play_minute() }
}

fn District.play_minute(edit self) {
  require not @is_over()
  claim @now == old @now + 1

  farms.milk_if_due(edit @farms, @now, edit @log)
  @now += 1
}
