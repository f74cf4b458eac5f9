import random
import ./district { Seed }
import ./model { Model }
import ./model_views

test "a forecast shows what the model has, and then comes true" (seed: Seed, orders_seed: Int) {
  var game = Game(seed, "first"), model = Model(seed), rng = random.new(orders_seed)
  orders_dryer = rng.below(2) == 0
  while not game.district.is_over() {
    if orders_dryer { model.give_random_dryer_orders(edit game, edit rng) }
    plan = model.random_plan(edit rng)
    var planned = copy model
    planned.adopt(plan)
    minutes = planned.random_minutes(1, 4 * 1_440, edit rng)
    shown = of_plan(game, plan, minutes)
    model_views.audit_forecast(shown, model, 0, plan, minutes)

    earlier_trouble = log_view.page(game.district, from: 0, limit: none, only_trouble: true).entries
    game.adopt(plan)
    game.skip(minutes)
    expect shown.district == views.of_district(game)
    expect shown.report == report.of_district(game.district)
    expect earlier_trouble + shown.trouble
      == log_view.page(game.district, from: 0, limit: none, only_trouble: true).entries

    model = planned
    model.run_until(model.now + minutes)
    model.audit(game.district)
  }
}
