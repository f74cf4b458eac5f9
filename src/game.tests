const start = Moment.from_seconds(1_800_000_000)

fn running_at(pace: Pace) -> Game {
  var game = Game(7, "first")
  game.set_pace(pace, start)
  game
}

test "a stopped clock doesn't move, and the fastest stops at the end of the season" {
  (pace, minute) = each((0, 0), (1_440, calendar.season_end))
  var game = running_at(pace)
  game.catch_up(game.time_at(start + 10_000 * 365 * 24h, none))
  expect game.district.now == minute
}

test "frequent orders don't slow the clock" {
  var game = running_at(1)
  for step in 1..=600 {
    game.catch_up(game.time_at(start + 7s * step, none))
    game.set_pace(1, start + 7s * step)
  }

  expect game.district.now == 70
}

test "the clock goes on from where a skip or a new pace left it" {
  var game = running_at(24)
  game.catch_up(game.time_at(start + 10m, none))
  game.skip(60)
  game.catch_up(game.time_at(start + 20m, none))
  expect game.district.now == 540

  game.set_pace(2, start + 20m)
  game.catch_up(game.time_at(start + 30m, none))
  expect game.district.now == 560
}

test "setting the machine's clock back undoes nothing that was saved" {
  var game = running_at(24)
  game.catch_up(game.time_at(start + 1h, none))
  before = copy game
  game.catch_up(game.time_at(start - 5h, none))
  expect game == before
}
