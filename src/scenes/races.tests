// Requests that one dispatcher sends at the same time.
import concurrency_check
import json
import tasks
import server/scenarios { TestClient, set_disk_fault, wait }
import ../district { Plan, TankerRoutes }
import ../model { Model }
import ../model_views
import ../roster { route_at }
import ./helpers {
  adopt, dispatcher, hold_dryer, leave_routes, plan_json, routes_json, set_pace, sign_up, skip,
  start_dryer, time_shown, try_plan, with_server,
}

with scenarios

test "when two requests start a season at once, only one succeeds" {
  with_server(() => {
    ann = sign_up("ann")
    statuses =
      simulate(only: [], () => tasks.map_index(2, _ => ann.post("/district", `{}`).status()))
    expect statuses.has(201) and statuses.has(409)
  })
}

test "orders that arrive together all take effect" {
  with_server(() => {
    ann = dispatcher("ann")
    _ = simulate(only: [], () => tasks.map_index(4, i => {
      if i < 2 { return skip(ann, 1) }
      leave_routes(ann, i, [`{"leaves":"07:00","farms":[1]}`])
    }))

    shown = ann.get("/district")
    expect shown.text_at("now") == "day 1 02:00"
    expect shown.int_at("tankers.1.routes.size") == 1 and shown.int_at("tankers.2.routes.size") == 1
  })
}

test "what a dispatcher has been shown isn't undone by an order that was still being saved" {
  with_server(() => {
    ann = dispatcher("ann")
    _ = leave_routes(ann, 1, [`{"leaves":"00:10","farms":[1]}`])
    _ = set_pace(ann, 1440)

    // The route is taken away at 00:00, but that isn't on the disk until after it would have left.
    set_disk_fault(:slow(1s))
    replies = tasks.map_index(5, i => {
      if i == 0 { return leave_routes(ann, 1, []) }
      wait(500ms)
      ann.get("/district/log")
    })

    expect replies[0].text_at("now") == "day 1 00:00"
    for reply in replies[1..] { expect reply.json_at("entries") == "[]" }
  })
}

test "a look that races with a change of season doesn't give the new one the old one's time" {
  with_server(() => {
    ann = dispatcher("ann")
    old_season = skip(ann, 100)
    expect old_season.text_at("now") == "day 5 04:00"

    replies = simulate(only: [], () => tasks.map_index(3, i => {
      if i == 0 {
        return [ann.delete("/district"), ann.post("/district", `{"seed":8}`)]
      }

      List.filled_by(6, _ => ann.get("/district"))
    }))

    new_season = replies[0][1]
    expect new_season.int_at("seed") == 8 and new_season.text_at("now") == "day 1 00:00"
    for look in replies[1] + replies[2] {
      expect look.status() == 404 or look.body == old_season.body or look.body == new_season.body
    }
  })
}

test "a slow save holds up its dispatcher's looks for 20 seconds at most, and nobody else's" {
  with_server(() => {
    (ann, bo) = (dispatcher("ann"), dispatcher("bo"))
    looks = [(ann, "/district"), (ann, "/district/map"), (bo, "/district")]
    set_disk_fault(:slow(25s))
    answers = tasks.map_index(4, i => {
      if i > 0 { wait(1s) }
      sent = Clock.monotonic()
      reply = if i == 0 { skip(ann, 1) } else { looks[i - 1].0.get(looks[i - 1].1) }
      (reply, (Clock.monotonic() - sent).seconds())
    })

    expect answers.map(((reply, seconds)) => (reply.status(), seconds))
      == [(200, 25), (503, 20), (503, 20), (200, 0)]
    for (reply, _) in answers[1..3] { expect reply.text_at("error") == "busy" }
    expect time_shown(ann) == "day 1 01:00"
  })
}

type Move =
  | look
  | skip_an_hour
  | send_tanker_1
  | send_tanker_2
  | recall_tanker_1
  | forecast
  | swap_tankers
  | hold_dryer
  | start_dryer
  | give_up
  | restart

const to_farm_1 = route_at("00:30", [1])

const tanker_2_for_1: Plan = [
  TankerRoutes { number: 1, routes: [] },
  TankerRoutes { number: 2, routes: [to_farm_1] },
]

// Returns the reply's status, and the district if it has one.
fn make_move(client: TestClient, move: Move) -> (Int, Text) {
  reply = match move {
    :look => client.get("/district")
    :skip_an_hour => skip(client, 1)
    :send_tanker_1 => leave_routes(client, 1, routes_json([to_farm_1]))
    :send_tanker_2 => leave_routes(client, 2, routes_json([to_farm_1]))
    :recall_tanker_1 => leave_routes(client, 1, [])
    :forecast => try_plan(client, "[]", 1)
    :swap_tankers => adopt(client, plan_json(tanker_2_for_1))
    :hold_dryer => hold_dryer(client)
    :start_dryer => start_dryer(client)
    :give_up => client.delete("/district")
    :restart => client.post("/district", `{"seed":7}`)
  }

  if reply.status() >= 300 { return (reply.status(), "") }
  (reply.status(), if move is :forecast { reply.json_at("district") } else { reply.body })
}

fn model_move(edit season: Model?, move: Move) -> (Int, Text) {
  if move is :restart {
    if season is not none { return (409, "") }
    season = Model(7)
  }

  edit model = season else return (404, "")
  match move {
    :look | :restart => {}
    :skip_an_hour => model.run_until(model.now + 60)
    :send_tanker_1 => model.leave_routes(1, [to_farm_1])
    :send_tanker_2 => model.leave_routes(2, [to_farm_1])
    :recall_tanker_1 => model.leave_routes(1, [])
    :forecast => {
      var ahead = copy model
      ahead.run_until(model.now + 60)
      return (200, json.encode(model_views.district(ahead, 0)))
    }
    :swap_tankers => model.adopt(tanker_2_for_1)
    :hold_dryer | :start_dryer => if model.order_dryer(move is :start_dryer) is not none {
      return (409, "")
    }
    :give_up => {
      season = none
      return (204, "")
    }
  }

  (if move is :restart { 201 } else { 200 }, json.encode(model_views.district(model, 0)))
}

// Each run has other moves, and its tasks go in another order.
test "simultaneous requests are answered as if they had come one at a time" (
  callers: [(Move, Move); 3],
) {
  with_server(() => {
    ann = dispatcher("ann")
    timing = concurrency_check.Timing { gaps: [0s, 0s, 1ms] }
    var calls = tasks.map_index(3, i => [callers[i].0, callers[i].1].map(move => {
      concurrency_check.call(move, timing, sent => make_move(ann, sent))
    }))

    calls.push([concurrency_check.call(Move.look, timing, sent => make_move(ann, sent))])
    merged = concurrency_check.merge(calls)
    expect merged.all(call => call.result is not none)

    opening: Model? = Model(7)
    unexplained = concurrency_check.find_violation(opening, merged, (season, call) => {
      model_move(edit season, call.request) == call.result
    })

    expect unexplained is none
  })
}
