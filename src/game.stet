// A district, and the clock that ties its time to real time.
//
// Nothing runs while a player is away. A district's future depends only on its saved state, so each
// request plays the minutes that have passed since then, and gets what a running service would
// have.
import server/store
import ./calendar { Minute }
import ./district { District, Seed }
import ./roster { Routes }
import ./tankers { TankerNumber }

// Game minutes to a real minute. At 0 the clock is stopped, and at 24 a day takes an hour.
pub type Pace = Int where 0 <= it <= 1_440

// It read `minute` at the real time `set_at`. That isn't moved up as the district is saved, or each
// save would lose part of a minute.
data GameClock { pace: Pace, minute: Minute, set_at: Moment }

fn GameClock.reading(self, now: Moment) -> Minute {
  @minute + (@pace * (now - @set_at).ms()).floor_div(60_000)
}

pub type Game { pub readonly district: District, clock: GameClock }
pub Game is store.Row
pub Game is Equal

// The clock starts out stopped, so that there's time to plan.
pub fn Game.new(seed: Seed) -> Game {
  Game { district: District(seed), clock: GameClock { pace: 0, minute: 0, set_at: Moment.epoch() } }
}

pub fn Game.pace(self) -> Pace { @clock.pace }

// Call this before showing the game or changing it. If the machine's clock has been set back, the
// district waits for it.
pub fn Game.catch_up(edit self, now: Moment) { @district.run_until(@clock.reading(now)) }

pub fn Game.set_pace(edit self, pace: Pace, now: Moment) {
  if pace != @clock.pace {
    @clock = GameClock { pace, minute: @district.now, set_at: now }
  }
}

pub fn Game.skip(edit self, minutes: Size) {
  @district.run_until(@district.now + minutes)
  @clock.minute += minutes
}

pub fn Game.leave_routes(edit self, tanker: TankerNumber, take routes: Routes) {
  @district.leave_routes(tanker, routes)
}
