// Random seasons, in which the server has to show just what the model in ../model.tests has.
import json
import random
import server/scenarios { power_loss, start, wait }
import ../district { Seed }
import ../model { Model }
import ../model_views
import ./helpers {
  adopt, leave_routes, log_kinds, order_dryer, order_dryer_at_random, plan_json, routes_json,
  set_pace, sign_up, skip, try_random_plan, with_server,
}

with scenarios

type Step = new_routes | new_plan | order_dryer | skip | new_pace | go_away | lose_power
type Steps = List<Step> where it.size <= 12

test "the server shows what the model has" (seed: Seed, steps: Steps, orders_seed: Int) {
  with_server(() => {
    ann = sign_up("ann")
    expect ann.post("/district", json.object().put("seed", seed).finish()).status() == 201
    var model = Model(seed), pace = 0, rng = random.new(orders_seed)
    for step in [Step.new_routes, :new_pace, :skip] + steps {
      status = if model.now == 20_160 { 409 } else { 200 }
      match step {
        :new_routes => {
          (tanker, routes) = model.random_orders(edit rng)
          expect leave_routes(ann, tanker, routes_json(routes)).status() == status
          if status == 200 { model.leave_routes(tanker, routes) }
        }
        :new_plan => {
          plan = try_random_plan(ann, model, pace, edit rng)
          expect adopt(ann, plan_json(plan)).status() == status
          if status == 200 { model.adopt(plan) }
        }
        :order_dryer => order_dryer_at_random(ann, edit model, pace, edit rng)
        :skip => {
          hours = rng.between(1, 100)
          expect skip(ann, hours).status() == status
          model.run_until(model.now + hours * 60)
        }
        :new_pace => {
          // At these paces, the time that the requests take doesn't add up to a game minute.
          chosen = rng.between(0, 6)
          expect set_pace(ann, chosen).status() == status
          if status == 200 { pace = chosen }
        }
        :go_away => {
          minutes = rng.between(1, 600)
          wait(1m * minutes, jumps: 2 * minutes)  // Longer jumps would skip the server's saves.
          model.run_until(model.now + minutes * pace)
        }
        :lose_power => {
          power_loss()
          start([])
        }
      }

      expect ann.get("/district").body == json.encode(model_views.district(model, pace))
      expect ann.get("/district/report").body == json.encode(model_views.report(model))
    }

    for only_trouble in [false, true] {
      expect log_kinds(ann, only_trouble) == model_views.log(model, only_trouble)
    }
  })
}
