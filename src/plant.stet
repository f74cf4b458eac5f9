// The powder plant's silo, and the dryer that draws from it.
import server/store
import ./calendar { Minute, hour }
import ./history { History }
import ./logbook { Logbook }
import ./milk { Tank }

const cleaning_minutes = 4 * hour

// Amounts of milk, as the minutes for which they'd feed the dryer.
const silo_minutes = 16 * hour
const opening_minutes = 10 * hour
const restart_minutes = 2 * hour

pub type Draw = Int where 1 <= it <= 10_000  // liters a minute

// How the dryer was left, by the last minute that was played or by an order since. One that has run
// empty is cleaned until `clean_at`, and stays `stopped` until a minute is played in which it
// restarts. So to learn what it's doing now, ask `Plant.dryer_status`.
pub type Dryer = on | stopped(clean_at: Minute) | held

pub Dryer is store.Row { on as "running" }

pub type Plant {
  pub readonly draw: Draw,
  pub readonly silo: Int,
  pub readonly dryer: Dryer,
  // How the dryer was left before this minute's orders, if any has changed that. The log is only
  // told once the minute is played, since another order may yet undo the change.
  pub readonly before_orders: Dryer? = none,
}
  claim 0 <= @silo <= @draw * silo_minutes
  claim @silo > 0 or @dryer is not :on

pub Plant is store.Row
pub Plant is Equal

pub fn Plant.new(draw: Draw) -> Plant { Plant { draw, silo: draw * opening_minutes, dryer: :on } }

pub fn Plant.silo_capacity(self) -> Int { @draw * silo_minutes }

pub fn Plant.silo_room(self) -> Int { @silo_capacity() - @silo }

pub fn Plant.restart_liters(self) -> Int { @draw * restart_minutes }

// This is the only way into the silo, so milk that's past the limit never reaches the dryer.
pub fn Plant.take_in(edit self, edit load: Tank, now: Minute) {
  proved require if load.oldest is some(milked) { now - milked <= 48 * 60 }
  proved require load.liters <= @silo_room()
  claim @silo == old @silo + old load.liters and load.liters == 0

  @silo += load.drain()
}

// What the dryer will do in a minute, if it gets no order and no load. Orders go by this, and it's
// what a dispatcher is shown. It's `running` just when it will draw milk.
pub type DryerStatus = running | cleaning(until: Minute) | waiting_for_milk | held

// For the minute that begins at `now`.
pub fn Plant.dryer_status(self, now: Minute) -> DryerStatus {
  match @dryer {
    :on => :running
    :stopped(clean_at) if now < clean_at => :cleaning(clean_at)
    :stopped(_) => if @silo >= @restart_liters() { :running } else { :waiting_for_milk }
    :held => :held
  }
}

pub fn Plant.is_dryer_running(self, now: Minute) -> Bool { @dryer_status(now) is :running }

pub fn Plant.hold_dryer(edit self, now: Minute) {
  if @is_dryer_running(now) { @switch_dryer(:held) }
}

pub type StartRefusal = no_milk | still_cleaning

// Starts the dryer on whatever milk there is, from the minute that begins at `now`.
pub fn Plant.start_dryer(edit self, now: Minute) {
  status = @dryer_status(now)
  if status is :running { return }
  if @silo == 0 { fail StartRefusal.no_milk }
  if status is :cleaning(_) { fail StartRefusal.still_cleaning }
  @switch_dryer(:on)
}

fn Plant.switch_dryer(edit self, dryer: Dryer) {
  proved require @silo > 0

  if @before_orders is none { @before_orders = @dryer }
  @dryer = dryer
}

// Runs the dryer, or leaves it standing, for the minute that begins at `now`.
pub fn Plant.run_dryer(edit self, now: Minute, edit log: Logbook) {
  claim @silo - old @silo == log.totals.still_held() - (old log).totals.still_held()
  claim log.totals.processed - old log.totals.processed == old @silo - @silo
  claim log.adds_to(old log, now)

  // A dryer that's on draws steadily, and the minute that empties the silo starts a full cleaning.
  claim if old @dryer is :on { @silo == max(old @silo - @draw, 0) }
  claim if old @dryer is :on {
    @dryer == if @silo == 0 { :stopped(now + 1 + 4 * 60) } else { :on }
  }

  // A held one stands, however much milk there is. Nothing but an order holds it or lifts a hold.
  claim (@dryer is :held) == (old @dryer is :held)
  claim if old @dryer is :held {
    @silo == old @silo
      and log.totals.dryer_stopped_minutes == old log.totals.dryer_stopped_minutes + 1
  }

  // Left to itself, it restarts as soon as it's clean and has two hours' milk, and never sooner.
  claim if old @dryer is :stopped(clean_at) {
    if now >= clean_at and old @silo >= 2 * 60 * @draw {
      @dryer is :on
    } else {
      self == Plant { ..old self, before_orders: none }
    }
  }

  spec was = (old log).history()
  claim if was.fits_dryer(old self, now) {
    told = log.history()
    told.fits_dryer(self, now + 1)
      and told == History {
        ..was,
        dryer_emptied_at: told.dryer_emptied_at,
        is_dryer_held: told.is_dryer_held,
      }
  }

  if @before_orders.take() is some(before) and before != @dryer {
    log.record(now, if @dryer is :held { :dryer_held } else { :dryer_restarted })
  }

  if not @is_dryer_running(now) { return log.count_stopped_minute() }
  if @dryer is :stopped(_) {
    @dryer = :on
    log.record(now, :dryer_restarted)
  }

  drawn = min(@draw, @silo)
  @silo -= drawn
  log.count_processed(drawn)
  if @silo == 0 {
    @dryer = :stopped(now + 1 + cleaning_minutes)
    log.record(now + 1, :dryer_ran_empty)
  }
}
