// Game time.

// Minutes since the midnight that begins day 1. Milk from the day before has a negative one.
pub type Minute = Int

pub const hour = 60
pub const day = 24 * hour
pub const season_days = 14
pub const season_end = season_days * day

pub type Day = Int where 1 <= it <= season_days

pub fn day_of(minute: Minute) -> Int { minute.floor_div(day) + 1 }

// Minutes since the last midnight.
pub fn time_of_day(minute: Minute) -> Int { minute.floor_mod(day) }

// A time on the 24-hour clock, which is written as in "06:30".
pub data TimeOfDay { minutes: Int } where 0 <= minutes < day

pub TimeOfDay is Shown {
  fn text(self) -> Text {
    "{(@minutes / hour).zero_pad(2)}:{(@minutes % hour).zero_pad(2)}"
  }
}

pub TimeOfDay is FromText {
  misfit = "must be a time from 00:00 to 23:59"

  fn read(written: Str) -> TimeOfDay? {
    (before, after) = written.cut(':')
    if before.size != 2 or written.size != 5 { return none }
    (hours, minutes) = (try before.to_u64(), try (try after).to_u64())
    if hours < 24 and minutes < 60 {
      TimeOfDay { minutes: Int(hours) * hour + Int(minutes) }
    } else {
      none
    }
  }
}

pub fn text(minute: Minute) -> Text {
  time = TimeOfDay { minutes: time_of_day(minute) }
  "day {day_of(minute)} {time}"
}

expect text(0) == "day 1 00:00"
expect text(day + 6 * hour + 5) == "day 2 06:05"
expect text(-1) == "day 0 23:59"
