// One dispatcher's district, and how it moves from one minute to the next.
import ./calendar { Minute, day, season_end }
import ./farms { Farm }
import ./history
import ./logbook { Logbook }
import ./plant { Plant }
import ./roster { Routes }
import ./tankers { Tanker, TankerNumber }
import ./yard

part old_saves/district_v1

pub type Seed = Int where 0 <= it <= 999_999_999

pub type District {
  pub readonly seed: Seed,
  pub readonly now: Minute,  // the next minute to be played
  pub readonly farms: List<Farm>,
  pub readonly tankers: List<Tanker>,
  pub readonly plant: Plant,
  pub readonly log: Logbook,
}
  // Every liter is in a tank, processed or recorded as lost.
  claim @log.totals.milked
    == @farms.sum(farm => farm.tank.liters)
      + @tankers.sum(tanker => tanker.load.liters)
      + @plant.silo
      + @log.totals.processed
      + @log.totals.spilled
      + @log.totals.dumped
      + @log.totals.rejected
  claim 0 <= @now <= season_end
  // Nothing changes what has already happened.
  claim every method { @follows(old self) }
  // A new district has kept the rules about age and cleaning, so it keeps them all season.
  claim every method {
    if (old self).has_kept_rules() { @has_kept_rules() }
  }
  // No order gets a dryer out of its cleaning.
  claim every method {
    if old @plant.dryer is :stopped(clean_at) and @now < clean_at {
      @plant.dryer == :stopped(clean_at)
    }
  }
  // A held dryer draws no milk, and each minute that passes counts as stopped.
  claim every method {
    if old @plant.dryer is :held {
      @log.totals.processed == old @log.totals.processed
        and @log.totals.dryer_stopped_minutes - old @log.totals.dryer_stopped_minutes
          == @now - old @now
    }
  }

pub District is Equal

// No entry in the log breaks a rule of `History.allows`, and the log tells the truth: the tanks and
// the dryer are as it says, and the silo has had no milk but its opening stock and the deliveries.
spec fn District.has_kept_rules(self) -> Bool {
  told = @log.history()
  told.kept_rules
    and told.fits_farms(@farms, @now)
    and told.fits_fleet(@tankers)
    and told.fits_dryer(@plant, @now)
    and @plant.silo + @log.totals.processed == @plant.draw * 10 * 60 + told.delivered
}

// The season opens with the day before's milk waiting on the farms.
pub fn District.new(seed: Seed) -> District {
  claim result.has_kept_rules()

  var all_farms = farms.invent(seed), log = Logbook()
  for minute in -day..0 {
    invariant log.history().fits_farms(all_farms, minute)
    invariant log.history() == history.History { ..history.of([]), farms: log.history().farms }

    farms.milk_if_due(edit all_farms, minute, edit log)
  }

  // The dryer is set to use the season's milk, so it's short before the peak and behind at the top.
  plant = Plant(all_farms.sum(farm => farm.season_liters()) / season_end)
  log.count_milked(plant.silo)
  District { seed, now: 0, farms: all_farms, tankers: tankers.new_fleet(), plant, log }
}

pub fn District.is_over(self) -> Bool { @now == season_end }

// Whether this could be `earlier` played on. It's no further back, its log has only grown, and that
// only as time passed, with one day closed for each midnight.
pub fn District.follows(self, earlier: District) -> Bool {
  @seed == earlier.seed
    and @now >= earlier.now
    and @log.continues(earlier.log, earlier.now)
    and (@now > earlier.now or @log == earlier.log)
    and @log.midnight_totals.size - earlier.log.midnight_totals.size
      == @now / day - earlier.now / day
}

// A trip that's under way is finished as it was planned.
pub fn District.leave_routes(edit self, tanker: TankerNumber, take routes: Routes) {
  claim @plant == old @plant

  @tankers[tanker - 1].roster.replace_routes(routes)
}

// New routes for some of the tankers.
pub type Plan = List<TankerRoutes>
pub data TankerRoutes { number: TankerNumber, routes: Routes }

pub fn District.adopt(edit self, plan: Plan) {
  // No time passes, and only the tankers that are listed change.
  claim self == District { ..old self, tankers: @tankers } and @tankers.size == old @tankers.size
  claim every i, tanker in @tankers {
    if plan.all(listed => listed.number != i + 1) { tanker == (old @tankers)[i] }
  }

  // Each of those gets its routes, and carries on with whatever it was doing.
  claim every at, listed in plan {
    if plan[at + 1..].all(later => later.number != listed.number) {
      @tankers.get(listed.number - 1)?.roster.routes == listed.routes
    }
  }

  claim every i, tanker in @tankers {
    tanker == Tanker { ..(old @tankers)[i], roster: tanker.roster }
  }

  for tanker in plan { @leave_routes(tanker.number, tanker.routes) }
}

pub fn District.order_dryer(edit self, run: Bool) {
  // Only the dryer changes, and only if it's told to do what it isn't doing.
  claim self == District { ..old self, plant: @plant } and @plant.silo == old @plant.silo
  spec was_running = old @plant.is_dryer_running(@now)
  claim if fails or run == was_running { self == old self }
  claim if succeeds and run { @plant.is_dryer_running(@now) }
  claim if not run and was_running { @plant.dryer is :held }

  // A start is refused just when the silo is empty or a cleaning isn't finished. A hold never is.
  spec is_cleaning = old @plant.dryer is :stopped(clean_at) and old @now < clean_at
  claim fails == (run and (old @plant.silo == 0 or is_cleaning))

  if run { @plant.start_dryer(@now) } else { @plant.hold_dryer(@now) }
}

// Plays on to `target`, or to the end of the season. Time never goes back.
pub fn District.run_until(edit self, target: Minute) {
  claim @now == max(old @now, min(target, season_end))
  claim (old self).played_until(@now) == some(self)

  // Time alone neither holds the dryer nor lifts a hold.
  claim (@plant.dryer is :held) == (old @plant.dryer is :held)

  // Whatever else happens, a dryer that's being cleaned stays stopped until that's finished.
  claim if old @plant.dryer is :stopped(clean_at) and @now <= clean_at {
    @plant.dryer == :stopped(clean_at) and @log.totals.processed == old @log.totals.processed
  }

  while @now < target and not @is_over() {
    invariant (old self).played_until(@now) == some(self)

    @play_minute()
  }
}

fn District.play_minute(edit self) {
  require not @is_over()
  claim @now == old @now + 1
  claim @log.adds_entries_to(old @log, old @now)
  claim (@plant.dryer is :held) == (old @plant.dryer is :held)
  claim if old @plant.dryer is :stopped(clean_at) and @now <= clean_at {
    @plant.dryer == :stopped(clean_at) and @log.totals.processed == old @log.totals.processed
  }

  farms.milk_if_due(edit @farms, @now, edit @log)
  tankers.make_stops(edit @tankers, edit @farms, @now, edit @log)
  yard.unload(edit @tankers, edit @plant, @now, edit @log)
  yard.wash(edit @tankers, @now, edit @log)
  tankers.drive(edit @tankers, @farms, @now, edit @log)
  @plant.run_dryer(@now, edit @log)
  @now += 1
  if calendar.time_of_day(@now) == 0 { @log.close_day() }
}

// The result is optional because a proof takes it to be none if the call doesn't return.
fn District.a_minute_later(self) -> District? {
  if @is_over() { return none }
  var later = copy self
  later.play_minute()
  later
}

pub spec fn District.played_until(self, minute: Int) -> District? {
  decreases minute - @now

  if minute <= @now { self } else { (try @played_until(minute - 1)).a_minute_later() }
}

pub proof fn plays_on_from(start: District, stop: District, minute: Int) {
  require start.now <= stop.now <= minute and start.played_until(stop.now) == some(stop)
  decreases minute - stop.now
  claim stop.played_until(minute) == start.played_until(minute)

  if minute > stop.now { plays_on_from(start, stop, minute - 1) }
}

// A season comes out the same whether or not it's stopped on the way. Nothing calls this.
pub fn stopping_changes_nothing(start: District, stop: Minute, end: Minute) -> Bool {
  require stop <= end
  claim result

  var watched = copy start, unwatched = copy start
  watched.run_until(stop)
  spec stopped = watched
  watched.run_until(end)
  unwatched.run_until(end)
  proof plays_on_from(start, stopped, watched.now)
  watched == unwatched
}
