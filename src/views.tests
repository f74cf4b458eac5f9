import random
import ./district { Seed }
import ./log_view
import ./model { Model }
import ./model_views
import ./report

test "a farm that will lose milk at the milking that's about to happen says so" {
  var game = Game(7, "first")
  game.skip(16 * 60)
  expect of_district(game).farms[0].loses_milk_at == "day 1 16:00"
  game.skip(1)
  expect of_district(game).farms[0].loses_milk_at == "day 2 06:00"
}

// What's shown is likeliest to be wrong just as something happens, so half of the looks come at the
// minute of an event, or just after it.
fn next_look(model: Model, edit rng: random.Rng) -> Int {
  later = model.now + rng.between(0, 1_440)
  if rng.below(2) == 0 { return later }
  var ahead = copy model
  ahead.run_until(later)
  event = rng.choice(ahead.entries[model.entries.size..]) else return later
  event.at + rng.below(2)
}

test "the district, the report and the log show what the model has" (seed: Seed, orders_seed: Int) {
  var game = Game(seed, "first"), model = Model(seed), rng = random.new(orders_seed)
  while not game.district.is_over() {
    (tanker, routes) = model.random_orders(edit rng)
    game.leave_routes(tanker, routes)
    model.leave_routes(tanker, routes)

    target = next_look(model, edit rng)
    game.skip(target - model.now)
    model.run_until(target)
    expect of_district(game) == model_views.district(model, 0)
    expect report.of_district(game.district) == model_views.report(model)
  }

  for only_trouble in [false, true] {
    shown = log_view.page(game.district, 0, 100_000, only_trouble).entries
    expect shown.map(entry => (entry.at, entry.what)) == model_views.log(model, only_trouble)
  }
}

test "an overworked tanker keeps, drops and drives the trips that the model does" (
  orders_seed: Int,
) {
  var game = Game(7, "first"), model = Model(7), rng = random.new(orders_seed)
  while not game.district.is_over() {
    routes = model.random_backlog(edit rng)
    game.leave_routes(1, routes)
    model.leave_routes(1, routes)
    expect of_district(game).tankers == model_views.district(model, 0).tankers

    // Two orders often come in the same minute, or with days between them.
    minutes = if rng.below(3) == 0 { 0 } else { rng.below(3 * 1_440) }
    game.skip(minutes)
    model.run_until(model.now + minutes)
    model.audit(game.district)
  }
}

// Orders often come as something happens, or in the last minute of a cleaning or the first after
// it.
test "a dryer that's held and started does what the model's does" (seed: Seed, orders_seed: Int) {
  var game = Game(seed, "first"), model = Model(seed), rng = random.new(orders_seed)
  while not game.district.is_over() {
    (tanker, routes) = model.random_orders(edit rng)
    game.leave_routes(tanker, routes)
    model.leave_routes(tanker, routes)
    model.give_random_dryer_orders(edit game, edit rng)
    expect of_district(game) == model_views.district(model, 0)

    target = match model.stopped_at {
      some(stopped) if model.is_cleaning() => stopped + rng.between(239, 240)
      else => next_look(model, edit rng)
    }

    game.skip(target - model.now)
    model.run_until(target)
    model.audit(game.district)
    expect report.of_district(game.district) == model_views.report(model)
  }

  for only_trouble in [false, true] {
    shown = log_view.page(game.district, 0, 100_000, only_trouble).entries
    expect shown.map(entry => (entry.at, entry.what)) == model_views.log(model, only_trouble)
  }
}
