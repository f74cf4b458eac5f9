// These tests run the real server on a simulated network, disk and clock.
import concurrency_check
import json
import random
import tasks
import server/scenarios {
  TestClient, close, day, kill, listen_at, main_host, move_clock, power_loss, remove_file,
  run_command, send_sigterm, set_disk_fault, start, wait, write_file,
}
import ./calendar { TimeOfDay }
import ./district { Plan, Seed, TankerRoutes }
import ./model { Model }
import ./model_views
import ./roster { Route }
import ./scenes/helpers {
  Stop, adopt, at_four_oclock, dispatcher, hold_dryer, leave_free, leave_routes, log_in, log_kinds,
  minute_of, minute_shown, order_dryer, order_dryer_at_random, plan_json, plan_of, route_a,
  routes_json, season_total, set_pace, sign_up, skip, start_dryer, start_racing, stop_server,
  time_shown, try_plan, try_random_plan, with_key, with_server,
}

test "a plan that's repeated by its key doesn't undo a later one" with scenarios {
  with_server(() => {
    ann = dispatcher("ann")
    (retrying, plan) = (with_key(ann, "plan"), plan_of([(1, [route_a])]))
    first = adopt(retrying, plan)
    later = adopt(ann, plan_of([(1, []), (2, [route_a])]))
    expect adopt(retrying, plan).body == first.body and ann.get("/district").body == later.body
  })
}

test "a hold that's repeated by its key doesn't undo a later start" with scenarios {
  with_server(() => {
    ann = dispatcher("ann")
    retrying = with_key(ann, "hold")
    first = hold_dryer(retrying)
    later = start_dryer(ann)
    expect hold_dryer(retrying).body == first.body and ann.get("/district").body == later.body
  })
}

type Step = new_routes | new_plan | order_dryer | skip | new_pace | go_away | lose_power
type Steps = List<Step> where it.size <= 12

test "the server shows what the model has" (seed: Seed, steps: Steps, orders_seed: Int)
    with scenarios {
  with_server(() => {
    ann = sign_up("ann")
    expect ann.post("/district", json.object().put("seed", seed).finish()).status() == 201
    var model = Model(seed), pace = 0, rng = random.new(orders_seed)
    for step in [Step.new_routes, :new_pace, :skip] + steps {
      status = if model.now == 20_160 { 409 } else { 200 }
      match step {
        :new_routes => {
          (tanker, routes) = model.random_orders(edit rng)
          expect leave_routes(ann, tanker, routes_json(routes)).status() == status
          if status == 200 { model.leave_routes(tanker, routes) }
        }
        :new_plan => {
          plan = try_random_plan(ann, model, pace, edit rng)
          expect adopt(ann, plan_json(plan)).status() == status
          if status == 200 { model.adopt(plan) }
        }
        :order_dryer => order_dryer_at_random(ann, edit model, pace, edit rng)
        :skip => {
          hours = rng.between(1, 100)
          expect skip(ann, hours).status() == status
          model.run_until(model.now + hours * 60)
        }
        :new_pace => {
          // At these paces, the time that the requests take doesn't add up to a game minute.
          chosen = rng.between(0, 6)
          expect set_pace(ann, chosen).status() == status
          if status == 200 { pace = chosen }
        }
        :go_away => {
          minutes = rng.between(1, 600)
          wait(1m * minutes, jumps: 2 * minutes)  // Longer jumps would skip the server's saves.
          model.run_until(model.now + minutes * pace)
        }
        :lose_power => {
          power_loss()
          start([])
        }
      }

      expect ann.get("/district").body == json.encode(model_views.district(model, pace))
      expect ann.get("/district/report").body == json.encode(model_views.report(model))
    }

    for only_trouble in [false, true] {
      expect log_kinds(ann, only_trouble) == model_views.log(model, only_trouble)
    }
  })
}

test "when two requests start a season at once, only one succeeds" with scenarios {
  with_server(() => {
    ann = sign_up("ann")
    statuses =
      simulate(only: [], () => tasks.map_index(2, _ => ann.post("/district", `{}`).status()))
    expect statuses.has(201) and statuses.has(409)
  })
}

test "orders that arrive together all take effect" with scenarios {
  with_server(() => {
    ann = dispatcher("ann")
    _ = simulate(only: [], () => tasks.map_index(4, i => {
      if i < 2 { return skip(ann, 1) }
      leave_routes(ann, i, [`{"leaves":"07:00","farms":[1]}`])
    }))

    shown = ann.get("/district")
    expect shown.text_at("now") == "day 1 02:00"
    expect shown.int_at("tankers.1.routes.size") == 1 and shown.int_at("tankers.2.routes.size") == 1
  })
}

type Move =
  | look
  | skip_an_hour
  | send_tanker_1
  | send_tanker_2
  | recall_tanker_1
  | forecast
  | swap_tankers
  | hold_dryer
  | start_dryer
  | give_up
  | restart

const to_farm_1 = Route { leaves: TimeOfDay { minutes: 30 }, farms: [1] }

const tanker_2_for_1: Plan = [
  TankerRoutes { number: 1, routes: [] },
  TankerRoutes { number: 2, routes: [to_farm_1] },
]

// Returns the reply's status, and the district if it has one.
fn make_move(client: TestClient, move: Move) -> (Int, Text) {
  reply = match move {
    :look => client.get("/district")
    :skip_an_hour => skip(client, 1)
    :send_tanker_1 => leave_routes(client, 1, routes_json([to_farm_1]))
    :send_tanker_2 => leave_routes(client, 2, routes_json([to_farm_1]))
    :recall_tanker_1 => leave_routes(client, 1, [])
    :forecast => try_plan(client, "[]", 1)
    :swap_tankers => adopt(client, plan_json(tanker_2_for_1))
    :hold_dryer => hold_dryer(client)
    :start_dryer => start_dryer(client)
    :give_up => client.delete("/district")
    :restart => client.post("/district", `{"seed":7}`)
  }

  if reply.status() >= 300 { return (reply.status(), "") }
  (reply.status(), if move is :forecast { reply.json_at("district") } else { reply.body })
}

fn model_move(edit season: Model?, move: Move) -> (Int, Text) {
  if move is :restart {
    if season is not none { return (409, "") }
    season = Model(7)
  }

  edit model = season else return (404, "")
  match move {
    :look | :restart => {}
    :skip_an_hour => model.run_until(model.now + 60)
    :send_tanker_1 => model.leave_routes(1, [to_farm_1])
    :send_tanker_2 => model.leave_routes(2, [to_farm_1])
    :recall_tanker_1 => model.leave_routes(1, [])
    :forecast => {
      var ahead = copy model
      ahead.run_until(model.now + 60)
      return (200, json.encode(model_views.district(ahead, 0)))
    }
    :swap_tankers => model.adopt(tanker_2_for_1)
    :hold_dryer | :start_dryer => if model.order_dryer(move is :start_dryer) is not none {
      return (409, "")
    }
    :give_up => {
      season = none
      return (204, "")
    }
  }

  (if move is :restart { 201 } else { 200 }, json.encode(model_views.district(model, 0)))
}

// Each run has other moves, and its tasks go in another order.
test "simultaneous requests are answered as if they had come one at a time" (
  callers: [(Move, Move); 3],
) with scenarios {
  with_server(() => {
    ann = dispatcher("ann")
    timing = concurrency_check.Timing { gaps: [0s, 0s, 1ms] }
    var calls = tasks.map_index(3, i => [callers[i].0, callers[i].1].map(move => {
      concurrency_check.call(move, timing, sent => make_move(ann, sent))
    }))

    calls.push([concurrency_check.call(Move.look, timing, sent => make_move(ann, sent))])
    merged = concurrency_check.merge(calls)
    expect merged.all(call => call.result is not none)

    opening: Model? = Model(7)
    unexplained = concurrency_check.find_violation(opening, merged, (season, call) => {
      model_move(edit season, call.request) == call.result
    })

    expect unexplained is none
  })
}

test "what a dispatcher has been shown isn't undone by an order that was still being saved"
    with scenarios {
  with_server(() => {
    ann = dispatcher("ann")
    _ = leave_routes(ann, 1, [`{"leaves":"00:10","farms":[1]}`])
    _ = set_pace(ann, 1440)

    // The route is taken away at 00:00, but that isn't on the disk until after it would have left.
    set_disk_fault(:slow(1s))
    replies = tasks.map_index(5, i => {
      if i == 0 { return leave_routes(ann, 1, []) }
      wait(500ms)
      ann.get("/district/log")
    })

    expect replies[0].text_at("now") == "day 1 00:00"
    for reply in replies[1..] { expect reply.json_at("entries") == "[]" }
  })
}

test "a restart after the date was set back keeps the time of the last order, and runs on"
    with scenarios {
  with_server(() => {
    ann = dispatcher("ann")
    _ = set_pace(ann, 60)
    wait(8s)
    expect leave_routes(ann, 1, []).text_at("now") == "day 1 00:08"
    wait(1s)
    expect time_shown(ann) == "day 1 00:09"

    // The first step hides a second of the gap since that order. The others are seen for what they
    // are.
    (step, times) = each((-1s, (8, 8)), (-5s, (9, 69)), (-day, (9, 69)))
    kill()
    move_clock(step)
    start([])
    back = minute_shown(ann)
    expect times.0 <= back <= times.1

    wait(5s)
    expect minute_shown(ann) == back + 5
  })
}

// This runs many times, with a crash, a power loss or a disk fault at each write and sync in turn.
test "whatever fails, an acknowledged skip is kept and a retry doesn't skip twice" with scenarios {
  with_server(() => {
    ann = dispatcher("ann")
    replies = simulate(() => tasks.map_index(2, i => skip(with_key(ann, "skip-{i + 1}"), i + 1)))

    // Skips of one and two hours each set their own bit in the hour.
    hour = time_shown(ann)[6..8].to_int() else panic("not a time")
    for i, reply in replies {
      if reply.end is :status(200) { expect (hour & (i + 1)) != 0 }
    }

    for hours in [1, 2] {
      expect skip(with_key(ann, "skip-{hours}"), hours).status() == 200
    }

    expect time_shown(ann) == "day 1 03:00"
  })
}

test "a long outage counts for a minute at most, and the district then carries on" with scenarios {
  with_server(() => {
    (bo, ann) = (dispatcher("bo"), at_four_oclock())
    stop_server(each(Stop.all))
    wait(15h)
    start([])

    back = minute_shown(ann)
    expect 240 <= back <= 264 and ann.get("/district").int_at("pace") == 24
    expect season_total(ann, "cost.total") == 0

    wait(10m)
    expect minute_shown(ann) == back + 240 and time_shown(bo) == "day 1 00:00"
  })
}

test "a short outage counts for no more than it lasted" with scenarios {
  with_server(() => {
    ann = at_four_oclock()
    stop_server(each(Stop.all))
    wait(5s)
    start([])
    expect 240 <= minute_shown(ann) <= 242
  })
}

test "a crash loses none of the time in which nobody sent a request" with scenarios {
  with_server(() => {
    ann = dispatcher("ann")
    _ = set_pace(ann, 24)
    wait(1h)
    kill()
    wait(15h)
    start([])
    expect 1_440 <= minute_shown(ann) <= 1_464
  })
}

test "a district stands still while the disk is full, and carries on once there's room"
    with scenarios {
  with_server(() => {
    ann = at_four_oclock()
    set_disk_fault(:full)
    wait(15h)
    expect set_pace(ann, 0).status() == 507
    stood_at = minute_shown(ann)
    expect 240 <= stood_at <= 264

    set_disk_fault(:ok)
    wait(10m)
    expect 216 <= minute_shown(ann) - stood_at <= 240 and set_pace(ann, 0).status() == 200
  })
}

// A real disk that's full still has room in a file's last block.
test "a district stands still if the disk has room for the time, but not for an order"
    with scenarios {
  with_server(() => {
    ann = dispatcher("ann")
    _ = leave_routes(ann, 1, List.filled(112, Text(route_a)))
    _ = set_pace(ann, 24)
    wait(10m)
    leave_free(1_500)
    wait(10m)
    stood_at = minute_shown(ann)
    expect 240 <= stood_at <= 264 and set_pace(ann, 0).status() == 507

    leave_free(1_000_000)
    wait(10m)
    expect 216 <= minute_shown(ann) - stood_at <= 240 and set_pace(ann, 0).status() == 200
  })
}

type Spell = serving | changed_date | down(Stop) | down_with_a_wrong_date | disk_full | disk_failing
type Spells = List<Spell> where it.size <= 6

// Goes through a spell, and returns the least and the most real time that may count for it.
fn go_through(spell: Spell, edit rng: random.Rng) -> (Duration, Duration) {
  length = 1s * rng.between(1, rng.choice([10, 70, 200]) else panic("no choices"))
  date_step = 1s * rng.between(-3, 3) * (rng.choice([1, 20, 80_000]) else panic("no choices"))
  match spell {
    :serving => {
      wait(length)
      (length, length)
    }
    :changed_date => {
      move_clock(date_step)
      wait(1m)
      (1m, 1m)
    }
    :down(how) => {
      stop_server(how)
      wait(length)
      start([])
      (0s, min(length, 1m))
    }
    :down_with_a_wrong_date => {
      kill()
      move_clock(if date_step < 0s { date_step - 1m } else { date_step })
      start([])
      (0s, 1m)
    }
    :disk_full | :disk_failing => {
      set_disk_fault(if spell is :disk_full { :full } else { :error }, optional: true)
      wait(length)
      set_disk_fault(:ok)
      wait(1m)
      (0s, min(length, 1m) + 1m)
    }
  }
}

// At pace 60 a game minute is a real second. Each comparison allows one, since a look rounds down
// and requests take a little time.
test "a district counts just the time in which the service runs and can save" (
  spells: Spells,
  lengths_seed: Int,
) with scenarios {
  with_server(() => {
    ann = dispatcher("ann")
    _ = set_pace(ann, 60)
    var rng = random.new(lengths_seed), shown = 0, least = 0s, most = 0s
    for index, spell in spells + [:serving] {
      (at_least, at_most) = go_through(spell, edit rng)
      (least, most) = (least + at_least, most + at_most)
      if index < spells.size and rng.below(3) == 0 { continue }

      later = minute_shown(ann)
      expect max(least.seconds() - 1, 0) <= later - shown <= most.seconds() + 1
      (shown, least, most) = (later, 0s, 0s)
      if rng.below(3) == 0 { expect leave_routes(ann, 1, [route_a]).status() == 200 }
    }
  })
}

// A scene wrote this data with the last build whose districts went by the date, and stopped it at
// 09:15. Ann had just set pace 24. Bo had set the top pace at 09:00, so his season was over. Cy, at
// pace 24, had given an order while the date was 5 hours ahead, so her district was waiting at
// day 6.
const data_by_date = embed "../test/by_date/"

// Plays a scene in which the server hasn't started yet, an hour after that data was written.
fn with_old_data(scenario: fn()) {
  scenarios.run(main, autostart: false, () => {
    for (name, bytes) in data_by_date { write_file("data/{name}", bytes) }
    move_clock(Moment.from_ms(1_803_892_500_195) + 1h - Clock.now())
    scenario()
  })
}

test "an earlier build's districts open at the times that it would show, and carry on from there"
    with scenarios {
  with_old_data(() => {
    start([])
    clients = ["ann", "bo", "cy"].map(name => log_in(name))
    expect clients.map(client => time_shown(client))
      == ["day 2 00:00", "day 15 00:00", "day 6 00:00"]

    move_clock(each(0s, -day, day))
    wait(5m)
    if each(false, true) {
      kill()
      start([])
    }

    expect clients.map(client => time_shown(client))
      == ["day 2 02:00", "day 15 00:00", "day 6 02:00"]
    for (client, shown) in [(clients[0], "day 2 05:00"), (clients[2], "day 6 05:00")] {
      expect skip(client, 3).text_at("now") == shown
    }

    expect set_pace(clients[2], 12).text_at("now") == "day 6 05:00"
    wait(5m)
    expect clients.map(client => time_shown(client))
      == ["day 2 07:00", "day 15 00:00", "day 6 06:00"]
  })
}

test "a backup that's restored much later opens about where it was made" with scenarios {
  with_old_data(() => {
    start([])
    ann = log_in("ann")
    expect time_shown(ann) == "day 2 00:00"
    send_sigterm()
    backup = data_files()

    start([])
    expect skip(ann, 100).status() == 200
    send_sigterm()
    wait(15h)

    for (path, _) in data_files() { remove_file(path) }
    for (path, bytes) in backup { write_file(path, bytes) }
    start([])
    expect 1_440 <= minute_shown(log_in("ann")) <= 1_464
  })
}

fn data_files() -> List<(Text, List<u8>)> {
  main_host().edit_disk(disk => disk.files.map((path, bytes) => (copy path, copy bytes)))
}

test "an earlier build's data isn't played by the date once an order has been saved"
    with scenarios {
  with_old_data(() => {
    leave_free(100_000)  // That's too little for the time to be saved by itself.
    start([])
    wait(10m)
    (ann, cy) = (log_in("ann"), log_in("cy"))
    stood_at = minute_shown(ann)
    expect 1_440 <= stood_at <= 1_464 and hold_dryer(cy).status() == 200

    kill()
    wait(15h)
    start([])
    expect stood_at <= minute_shown(ann) <= stood_at + 24
  })
}

test "a clean stop counts no more than it lasted, even just after the date was put right"
    with scenarios {
  with_server(() => {
    error = each(-day, day)
    move_clock(error)
    ann = at_four_oclock()
    move_clock(-error)
    send_sigterm()
    wait(5s)
    start([])
    expect 240 <= minute_shown(ann) <= 242
  })
}

test "restarts on a full disk undo nothing, and don't add up" with scenarios {
  with_server(() => {
    ann = at_four_oclock()
    set_disk_fault(:full)
    wait(5m)
    stood_at = minute_shown(ann)
    for _ in 0..3 {
      kill()
      wait(5m)
      start([])
      expect minute_shown(ann) == stood_at
    }
  })
}

test "starts that can't listen count as part of the outage" with scenarios {
  with_server(() => {
    ann = at_four_oclock()
    kill()
    listen_at("another program", 8090)
    for _ in 0..5 {
      wait(30s)
      expect run_command("").exit_code != 0
    }

    close("another program")
    start([])
    expect 240 <= minute_shown(ann) <= 264
  })
}

// The time is saved during the wait, with a crash, a power loss or a disk fault at each step in
// turn.
test "whatever fails while the time is saved, nothing that was shown is undone" with scenarios {
  with_server(() => {
    ann = sign_up("ann")
    start_racing(ann)
    wait(9s)
    replies = simulate(() => List.filled_by(4, _ => {
      wait(500ms)
      ann.get("/district")
    }))

    times = (replies.filter(reply => reply.end is :status(200)) + [ann.get("/district")]).map(
      reply => minute_of(reply.text_at("now"))
    )

    expect times.is_sorted() and times[0] >= 9 * 24
  })
}
