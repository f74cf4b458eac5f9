// A district, and the clock that ties its time to the service's.
//
// Nothing runs while a player is away. A district's future depends only on its saved state, so each
// request plays the minutes that have passed since then, and gets what a running service would
// have.
import ./calendar { Minute }
import ./district { District, Plan, Seed }
import ./roster { Routes }
import ./service_time { ServiceTime }
import ./tankers { TankerNumber }

part old_saves/game_v1

// Game minutes to a real minute. At 0 the clock is stopped, and at 24 a day takes an hour.
pub type Pace = Int where 0 <= it <= 1_440

// It read `minute` when the service had counted `set_at`. That isn't moved up as the district is
// saved, or each save would lose part of a minute.
data GameClock {
  pace: Pace,
  minute: Minute,
  set_at: Duration,
  by_date: DateClock? = none,  // only in an old save, and only old_saves/game_v1.stet uses it
}

fn game_minutes(pace: Pace, real: Duration) -> Int { (pace * real.ms()).floor_div(60_000) }

fn GameClock.reading(self, now: ServiceTime) -> Minute {
  @allow_for_old_save(@minute + game_minutes(@pace, now.counted - @set_at), now)
}

fn GameClock.skip(edit self, minutes: Size) {
  @minute += minutes
  @skip_in_old_save(minutes)
}

// A minute of the season that has this id.
//
// A request works out the time first, and fetches the game afterwards. Giving up a season and
// starting another don't wait for the dispatcher's turn, so both can come in between. Without the
// id, the new district would then be played on to the old one's time.
pub data SeasonTime { season: Text, minute: Minute }

pub type Game {
  pub readonly district: District,
  clock: GameClock,
  season: Text = "",  // an id, which is new even if the seed isn't (see `SeasonTime`)
}

pub Game is Equal

// The clock starts out stopped, so that there's time to plan.
pub fn Game.new(seed: Seed, take season: Text) -> Game {
  clock = GameClock { pace: 0, minute: 0, set_at: 0s }
  Game { district: District(seed), clock, season }
}

pub fn Game.pace(self) -> Pace { @clock.pace }

// The time that the season has reached.
pub fn Game.time_at(self, now: ServiceTime) -> SeasonTime {
  // Nothing but the clock or a save can have moved it on.
  claim result.season == @season
  claim result.minute >= @clock.reading(now)
  claim result.minute == @clock.reading(now) or result.minute == @district.now

  SeasonTime { season: @season, minute: max(@clock.reading(now), @district.now) }
}

// Call this before showing the game or changing it. Another season's time has no effect.
pub fn Game.catch_up(edit self, time: SeasonTime) {
  claim if time.season == @season {
    @district.now == max(old @district.now, min(time.minute, calendar.season_end))
  } else {
    self == old self
  }

  if time.season == @season { @district.run_until(time.minute) }
}

pub fn Game.set_pace(edit self, pace: Pace, now: ServiceTime) {
  if pace != @clock.pace {
    @clock = GameClock { pace, minute: @district.now, set_at: now.counted }
  }
}

pub fn Game.skip(edit self, minutes: Size) {
  @district.run_until(@district.now + minutes)
  @clock.skip(minutes)
}

// Whether this is `start` after a skip of these minutes, whether that was made at once or in parts.
pub spec fn Game.is_skipped_from(self, start: Game, minutes: Int) -> Bool {
  @district.now == min(start.district.now + minutes, calendar.season_end)
    and start.district.played_until(@district.now) == some(@district)
    and @clock.pace == start.clock.pace
}

pub fn Game.leave_routes(edit self, tanker: TankerNumber, take routes: Routes) {
  @district.leave_routes(tanker, routes)
}

pub fn Game.adopt(edit self, plan: Plan) { @district.adopt(plan) }

pub fn Game.order_dryer(edit self, run: Bool) { @district.order_dryer(run) }

// The service's time never goes back, so of two looks, the second is the first played on.
// Nothing calls this.
pub fn shown_is_kept(saved: Game, first: ServiceTime, now: ServiceTime) -> Bool {
  require first.began == now.began and first.counted <= now.counted
  claim result

  var shown = copy saved, later = copy saved
  shown.catch_up(saved.time_at(first))
  second = saved.time_at(now)
  later.catch_up(second)

  var played_on = copy shown
  played_on.catch_up(second)
  proof district.plays_on_from(saved.district, shown.district, later.district.now)
  later.district == played_on.district and played_on.district.follows(shown.district)
}
