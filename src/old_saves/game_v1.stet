// How a game that was saved at version 1 is opened. Its clock went by the machine's date.
//
// Such a game opens at the time that the earlier build would have shown. That's what its clock read
// on the date when the service began to count, or the time of its last order if that's later, as it
// is when the date had been set back. An upgrade isn't told that date, so it can't choose between
// the two. It makes a GameClock that runs on from the last order, and keeps the old clock in
// `by_date`. Both run at one pace, and the later one is shown, until a new pace replaces them.
part of game

import server/store

// It read `minute` on the date `set_on`.
data DateClock { pace: Pace, minute: Minute, set_on: Moment }
DateClock is store.Row { set_on as "set_at" }

type GameV1 { district: District, clock: DateClock, season: Text = "" }
pub GameV1 is store.Row

pub Game is store.Row {
  version = 2

  fn upgrade(take old: GameV1) -> Game {
    clock = GameClock {
      pace: old.clock.pace,
      minute: old.district.now,
      set_at: 0s,
      by_date: old.clock,
    }

    Game { district: old.district, clock, season: old.season }
  }
}

// It goes by the date until counting began, and by the service's time from then on.
fn DateClock.reading(self, now: ServiceTime) -> Minute {
  @minute + game_minutes(@pace, now.began - @set_on + now.counted)
}

// Returns `reading`, or the old clock's if there is one and that's later.
fn GameClock.allow_for_old_save(self, reading: Minute, now: ServiceTime) -> Minute {
  old_clock = @by_date else return reading
  max(reading, old_clock.reading(now))
}

fn GameClock.skip_in_old_save(edit self, minutes: Size) {
  if edit @by_date is some(old_clock) { old_clock.minute += minutes }
}
