fn after(elapsed: Duration) -> ServiceTime {
  ServiceTime { began: Moment.from_seconds(1_800_000_000), counted: 24h + elapsed }
}

fn running_at(pace: Pace) -> Game {
  var game = Game(7, "first")
  game.set_pace(pace, after(0s))
  game
}

test "a stopped clock doesn't move, and the fastest stops at the end of the season" {
  (pace, minute) = each((0, 0), (1_440, calendar.season_end))
  var game = running_at(pace)
  game.catch_up(game.time_at(after(10_000 * 365 * 24h)))
  expect game.district.now == minute
}

test "frequent orders don't slow the clock" {
  var game = running_at(1)
  for step in 1..=600 {
    game.catch_up(game.time_at(after(7s * step)))
    game.set_pace(1, after(7s * step))
  }

  expect game.district.now == 70
}

test "the clock goes on from where a skip or a new pace left it" {
  var game = running_at(24)
  game.catch_up(game.time_at(after(10m)))
  game.skip(60)
  game.catch_up(game.time_at(after(20m)))
  expect game.district.now == 540

  game.set_pace(2, after(20m))
  game.catch_up(game.time_at(after(30m)))
  expect game.district.now == 560
}

test "a clock that reads an earlier time undoes nothing that was saved" {
  var game = running_at(24)
  game.catch_up(game.time_at(after(1h)))
  before = copy game
  game.catch_up(game.time_at(after(-5h)))
  expect game == before
}
