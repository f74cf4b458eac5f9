import random
import ./district { Seed }
import ./log_view
import ./model { Model }
import ./model_views
import ./report

test "a farm that will lose milk at the milking that's about to happen says so" {
  var game = Game(7, "first")
  game.skip(16 * 60)
  expect of_district(game).farms[0].loses_milk_at == "day 1 16:00"
  game.skip(1)
  expect of_district(game).farms[0].loses_milk_at == "day 2 06:00"
}

// Plays a season on random orders, and expects the district, the report and the log to show what
// the model has. With `orders_dryer`, the dryer is also held and started.
fn play_beside_model(seed: Seed, orders_seed: Int, orders_dryer: Bool) {
  var game = Game(seed, "first"), model = Model(seed), rng = random.new(orders_seed)
  while not game.district.is_over() {
    (tanker, routes) = model.random_orders(edit rng)
    game.leave_routes(tanker, routes)
    model.leave_routes(tanker, routes)
    if orders_dryer {
      model.give_random_dryer_orders(edit game, edit rng)
      expect of_district(game) == model_views.district(model, 0)
    }

    // Orders to the dryer often come in the last minute of a cleaning, or the first after it.
    minutes = match model.stopped_at {
      some(stopped) if orders_dryer and model.is_cleaning() =>
        stopped + rng.between(239, 240) - model.now
      else => model.random_minutes(0, 1_440, edit rng)
    }

    game.skip(minutes)
    model.run_until(model.now + minutes)
    model.audit(game.district)
    expect of_district(game) == model_views.district(model, 0)
    expect report.of_district(game.district) == model_views.report(model)
  }

  for only_trouble in [false, true] {
    shown = log_view.page(game.district, from: 0, limit: none, only_trouble).entries
    expect shown.map(entry => (entry.at, entry.what)) == model_views.log(model, only_trouble)
  }
}

test "the district, the report and the log show what the model has" (seed: Seed, orders_seed: Int) {
  play_beside_model(seed, orders_seed, orders_dryer: false)
}

test "a dryer that's held and started does what the model's does" (seed: Seed, orders_seed: Int) {
  play_beside_model(seed, orders_seed, orders_dryer: true)
}

test "an overworked tanker keeps, drops and drives the trips that the model does" (
  orders_seed: Int,
) {
  var game = Game(7, "first"), model = Model(7), rng = random.new(orders_seed)
  while not game.district.is_over() {
    routes = model.random_backlog(edit rng)
    game.leave_routes(1, routes)
    model.leave_routes(1, routes)
    expect of_district(game).tankers == model_views.district(model, 0).tankers

    // Two orders often come in the same minute, or with days between them.
    minutes = if rng.below(3) == 0 { 0 } else { rng.below(3 * 1_440) }
    game.skip(minutes)
    model.run_until(model.now + minutes)
    model.audit(game.district)
  }
}
