import random
import ./district { Seed }
import ./model { Model }
import ./model_views

// Half of the time, this is the minute of something that the plan would lead to, or just after it.
fn random_minutes(model: Model, plan: Plan, edit rng: random.Rng) -> Size {
  minutes = rng.between(1, 4 * 1_440)
  var ahead = Model { ..model, entries: [] }
  ahead.adopt(plan)
  ahead.run_until(model.now + minutes)
  if rng.below(2) == 0 { return minutes }
  event = rng.choice(ahead.entries) else return minutes
  event.at - model.now + rng.below(2)
}

test "a forecast shows what the model has, and then comes true" (seed: Seed, orders_seed: Int) {
  var game = Game(seed, "first"), model = Model(seed), rng = random.new(orders_seed)
  orders_dryer = rng.below(2) == 0
  while not game.district.is_over() {
    if orders_dryer { model.give_random_dryer_orders(edit game, edit rng) }
    plan = model.random_plan(edit rng)
    minutes = random_minutes(model, plan, edit rng)
    shown = of_plan(game, plan, minutes)
    model_views.audit_forecast(shown, model, 0, plan, minutes)

    earlier_trouble = log_view.page(game.district, 0, 100_000, true).entries
    game.adopt(plan)
    game.skip(minutes)
    expect shown.district == views.of_district(game)
    expect shown.report == report.of_district(game.district)
    expect earlier_trouble + shown.trouble == log_view.page(game.district, 0, 100_000, true).entries

    model.adopt(plan)
    model.run_until(model.now + minutes)
    model.audit(game.district)
  }
}
