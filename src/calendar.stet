// Game time.

// Minutes since the midnight that begins day 1. Milk from the day before has a negative one.
pub type Minute = Int

pub const hour = 60
pub const day = 24 * hour
pub const season_days = 14
pub const season_end = season_days * day

pub fn day_of(minute: Minute) -> Int { minute.floor_div(day) + 1 }

// Minutes since the last midnight.
pub fn time_of_day(minute: Minute) -> Int { minute.floor_mod(day) }

pub fn clock_text(minute: Minute) -> Text {
  time = time_of_day(minute)
  "{(time / hour).zero_pad(2)}:{(time % hour).zero_pad(2)}"
}

pub fn text(minute: Minute) -> Text { "day {day_of(minute)} {clock_text(minute)}" }

expect text(0) == "day 1 00:00"
expect text(day + 6 * hour + 5) == "day 2 06:05"
expect text(-1) == "day 0 23:59"
