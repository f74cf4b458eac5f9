// These tests run the real server on a simulated network, disk and clock.
import concurrency_check
import json
import random
import tasks
import server/scenarios { TestClient, power_loss, set_disk_fault, start, wait }
import ./calendar { TimeOfDay }
import ./district { Plan, Seed, TankerRoutes }
import ./model { Model }
import ./model_views
import ./roster { Route }
import ./scenes/helpers {
  adopt, dispatcher, hold_dryer, leave_routes, log_kinds, order_dryer, order_dryer_at_random,
  plan_json, plan_of, route_a, routes_json, set_pace, sign_up, skip, start_dryer, time_shown,
  try_plan, try_random_plan, with_key, with_server,
}

test "a plan that's repeated by its key doesn't undo a later one" with scenarios {
  with_server(() => {
    ann = dispatcher("ann")
    (retrying, plan) = (with_key(ann, "plan"), plan_of([(1, [route_a])]))
    first = adopt(retrying, plan)
    later = adopt(ann, plan_of([(1, []), (2, [route_a])]))
    expect adopt(retrying, plan).body == first.body and ann.get("/district").body == later.body
  })
}

test "a hold that's repeated by its key doesn't undo a later start" with scenarios {
  with_server(() => {
    ann = dispatcher("ann")
    retrying = with_key(ann, "hold")
    first = hold_dryer(retrying)
    later = start_dryer(ann)
    expect hold_dryer(retrying).body == first.body and ann.get("/district").body == later.body
  })
}

type Step = new_routes | new_plan | order_dryer | skip | new_pace | go_away | lose_power
type Steps = List<Step> where it.size <= 12

test "the server shows what the model has" (seed: Seed, steps: Steps, orders_seed: Int)
    with scenarios {
  with_server(() => {
    ann = sign_up("ann")
    expect ann.post("/district", json.object().put("seed", seed).finish()).status() == 201
    var model = Model(seed), pace = 0, rng = random.new(orders_seed)
    for step in [Step.new_routes, :new_pace, :skip] + steps {
      status = if model.now == 20_160 { 409 } else { 200 }
      match step {
        :new_routes => {
          (tanker, routes) = model.random_orders(edit rng)
          expect leave_routes(ann, tanker, routes_json(routes)).status() == status
          if status == 200 { model.leave_routes(tanker, routes) }
        }
        :new_plan => {
          plan = try_random_plan(ann, model, pace, edit rng)
          expect adopt(ann, plan_json(plan)).status() == status
          if status == 200 { model.adopt(plan) }
        }
        :order_dryer => order_dryer_at_random(ann, edit model, pace, edit rng)
        :skip => {
          hours = rng.between(1, 100)
          expect skip(ann, hours).status() == status
          model.run_until(model.now + hours * 60)
        }
        :new_pace => {
          // At these paces, the time that the requests take doesn't add up to a game minute.
          chosen = rng.between(0, 6)
          expect set_pace(ann, chosen).status() == status
          if status == 200 { pace = chosen }
        }
        :go_away => {
          minutes = rng.between(1, 600)
          wait(1m * minutes, jumps: 2 * minutes)  // Longer jumps would skip the server's saves.
          model.run_until(model.now + minutes * pace)
        }
        :lose_power => {
          power_loss()
          start([])
        }
      }

      expect ann.get("/district").body == json.encode(model_views.district(model, pace))
      expect ann.get("/district/report").body == json.encode(model_views.report(model))
    }

    for only_trouble in [false, true] {
      expect log_kinds(ann, only_trouble) == model_views.log(model, only_trouble)
    }
  })
}

test "when two requests start a season at once, only one succeeds" with scenarios {
  with_server(() => {
    ann = sign_up("ann")
    statuses =
      simulate(only: [], () => tasks.map_index(2, _ => ann.post("/district", `{}`).status()))
    expect statuses.has(201) and statuses.has(409)
  })
}

test "orders that arrive together all take effect" with scenarios {
  with_server(() => {
    ann = dispatcher("ann")
    _ = simulate(only: [], () => tasks.map_index(4, i => {
      if i < 2 { return skip(ann, 1) }
      leave_routes(ann, i, [`{"leaves":"07:00","farms":[1]}`])
    }))

    shown = ann.get("/district")
    expect shown.text_at("now") == "day 1 02:00"
    expect shown.int_at("tankers.1.routes.size") == 1 and shown.int_at("tankers.2.routes.size") == 1
  })
}

type Move =
  | look
  | skip_an_hour
  | send_tanker_1
  | send_tanker_2
  | recall_tanker_1
  | forecast
  | swap_tankers
  | hold_dryer
  | start_dryer
  | give_up
  | restart

const to_farm_1 = Route { leaves: TimeOfDay { minutes: 30 }, farms: [1] }

const tanker_2_for_1: Plan = [
  TankerRoutes { number: 1, routes: [] },
  TankerRoutes { number: 2, routes: [to_farm_1] },
]

// Returns the reply's status, and the district if it has one.
fn make_move(client: TestClient, move: Move) -> (Int, Text) {
  reply = match move {
    :look => client.get("/district")
    :skip_an_hour => skip(client, 1)
    :send_tanker_1 => leave_routes(client, 1, routes_json([to_farm_1]))
    :send_tanker_2 => leave_routes(client, 2, routes_json([to_farm_1]))
    :recall_tanker_1 => leave_routes(client, 1, [])
    :forecast => try_plan(client, "[]", 1)
    :swap_tankers => adopt(client, plan_json(tanker_2_for_1))
    :hold_dryer => hold_dryer(client)
    :start_dryer => start_dryer(client)
    :give_up => client.delete("/district")
    :restart => client.post("/district", `{"seed":7}`)
  }

  if reply.status() >= 300 { return (reply.status(), "") }
  (reply.status(), if move is :forecast { reply.json_at("district") } else { reply.body })
}

fn model_move(edit season: Model?, move: Move) -> (Int, Text) {
  if move is :restart {
    if season is not none { return (409, "") }
    season = Model(7)
  }

  edit model = season else return (404, "")
  match move {
    :look | :restart => {}
    :skip_an_hour => model.run_until(model.now + 60)
    :send_tanker_1 => model.leave_routes(1, [to_farm_1])
    :send_tanker_2 => model.leave_routes(2, [to_farm_1])
    :recall_tanker_1 => model.leave_routes(1, [])
    :forecast => {
      var ahead = copy model
      ahead.run_until(model.now + 60)
      return (200, json.encode(model_views.district(ahead, 0)))
    }
    :swap_tankers => model.adopt(tanker_2_for_1)
    :hold_dryer | :start_dryer => if model.order_dryer(move is :start_dryer) is not none {
      return (409, "")
    }
    :give_up => {
      season = none
      return (204, "")
    }
  }

  (if move is :restart { 201 } else { 200 }, json.encode(model_views.district(model, 0)))
}

// Each run has other moves, and its tasks go in another order.
test "simultaneous requests are answered as if they had come one at a time" (
  callers: [(Move, Move); 3],
) with scenarios {
  with_server(() => {
    ann = dispatcher("ann")
    timing = concurrency_check.Timing { gaps: [0s, 0s, 1ms] }
    var calls = tasks.map_index(3, i => [callers[i].0, callers[i].1].map(move => {
      concurrency_check.call(move, timing, sent => make_move(ann, sent))
    }))

    calls.push([concurrency_check.call(Move.look, timing, sent => make_move(ann, sent))])
    merged = concurrency_check.merge(calls)
    expect merged.all(call => call.result is not none)

    opening: Model? = Model(7)
    unexplained = concurrency_check.find_violation(opening, merged, (season, call) => {
      model_move(edit season, call.request) == call.result
    })

    expect unexplained is none
  })
}

test "what a dispatcher has been shown isn't undone by an order that was still being saved"
    with scenarios {
  with_server(() => {
    ann = dispatcher("ann")
    _ = leave_routes(ann, 1, [`{"leaves":"00:10","farms":[1]}`])
    _ = set_pace(ann, 1440)

    // The route is taken away at 00:00, but that isn't on the disk until after it would have left.
    set_disk_fault(:slow(1s))
    replies = tasks.map_index(5, i => {
      if i == 0 { return leave_routes(ann, 1, []) }
      wait(500ms)
      ann.get("/district/log")
    })

    expect replies[0].text_at("now") == "day 1 00:00"
    for reply in replies[1..] { expect reply.json_at("entries") == "[]" }
  })
}

// This runs many times, with a crash, a power loss or a disk fault at each write and sync in turn.
test "whatever fails, an acknowledged skip is kept and a retry doesn't skip twice" with scenarios {
  with_server(() => {
    ann = dispatcher("ann")
    replies = simulate(() => tasks.map_index(2, i => skip(with_key(ann, "skip-{i + 1}"), i + 1)))

    // Skips of one and two hours each set their own bit in the hour.
    hour = time_shown(ann)[6..8].to_int() else panic("not a time")
    for i, reply in replies {
      if reply.end is :status(200) { expect (hour & (i + 1)) != 0 }
    }

    for hours in [1, 2] {
      expect skip(with_key(ann, "skip-{hours}"), hours).status() == 200
    }

    expect time_shown(ann) == "day 1 03:00"
  })
}
