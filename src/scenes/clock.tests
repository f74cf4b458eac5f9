// A district's pace, and changes to the machine's date while the service runs.
import json
import random
import tasks
import server/scenarios { Reply, TestClient, day, kill, move_clock, set_disk_fault, start, wait }
import ../model { Model }
import ../model_views
import ./helpers {
  at_four_oclock, departures, dispatcher, hold_dryer, is_conflict, leave_routes, log_kinds,
  order_dryer, order_dryer_at_random, routes_json, set_pace, sign_up, skip, start_dryer,
  start_racing, time_shown, timed_paths, try_plan, try_random_plan, with_key, with_server,
}

with scenarios

test "the district runs on while its dispatcher is away, and after a restart" {
  with_server(() => {
    (ann, bo) = (dispatcher("ann"), dispatcher("bo"))
    for client in [ann, bo] {
      _ = leave_routes(client, 1, [`{"leaves":"07:00","farms":[1,2]}`])
    }

    expect set_pace(ann, 1441).status() == 400
    expect set_pace(ann, 24).int_at("pace") == 24

    wait(1h)
    expect time_shown(ann) == "day 2 00:00"
    kill()
    start([])
    wait(1h)

    // Bo's clock is still stopped, and skipping brings his district to the same place.
    expect set_pace(ann, 0).body == skip(bo, 48).body
  })
}

test "a new route isn't driven in the time that has already passed" {
  with_server(() => {
    ann = dispatcher("ann")
    _ = set_pace(ann, 60)
    wait(8m)
    _ = leave_routes(ann, 1, [`{"leaves":"07:00","farms":[1]}`])
    wait(8m)
    expect ann.get("/district").text_at("farms.0.tank.good_until") == "day 2 06:00"
  })
}

test "changing the machine's date makes no difference to a district" {
  with_server(() => {
    ann = at_four_oclock()
    move_clock(day)
    expect time_shown(ann) == "day 1 04:00" and hold_dryer(ann).text_at("now") == "day 1 04:00"

    for (step, time) in [(-day, "day 1 06:00"), (-1h, "day 1 08:00")] {
      move_clock(step)
      wait(5m)
      expect time_shown(ann) == time
    }
  })
}

// Ann has played to 00:24 at the top pace, and the machine's date has then been set back by as long
// as that took. A district that went by the date would be at 00:00 again.
fn with_the_date_set_back() -> TestClient {
  ann = sign_up("ann")
  start_racing(ann)
  wait(1s)
  expect time_shown(ann) == "day 1 00:24"
  move_clock(-1s)
  ann
}

test "a district keeps its time and its pace when the date is set back" {
  with_server(() => {
    ann = sign_up("ann")
    start_racing(ann)
    started = Clock.monotonic()
    wait(1s)
    shown = timed_paths.map(path => ann.get(path).body)
    expect time_shown(ann) == "day 1 00:24" and departures(ann)[0].starts_with("day 1 00:10")

    move_clock(-1s)
    expect timed_paths.map(path => ann.get(path).body) == shown

    recalled = leave_routes(ann, 1, [])
    expect recalled.text_at("now") == "day 1 00:24"
    expect recalled.text_at("tankers.0.doing.what") == "driving_to_farm"

    // That's two seconds after the step, counting the time that the requests took.
    wait(started + 3s - Clock.monotonic())
    expect time_shown(ann) == "day 1 01:12"
  })
}

test "setting the date back makes no difference to a skip, or to the next season" {
  with_server(() => {
    ann = with_the_date_set_back()
    if each(true, false) { expect skip(ann, 1).text_at("now") == "day 1 01:24" }
    _ = ann.delete("/district")
    expect ann.post("/district", `{"seed":7}`).text_at("now") == "day 1 00:00"
    expect set_pace(ann, 1440).text_at("now") == "day 1 00:00"
    expect time_shown(ann) == "day 1 00:00"
  })
}

test "setting the date back makes no difference to a new pace" {
  with_server(() => {
    ann = with_the_date_set_back()
    expect set_pace(ann, 60).text_at("now") == "day 1 00:24"
    wait(2s)
    expect time_shown(ann) == "day 1 00:26"
  })
}

test "setting the date back makes no difference to a season that's started afterwards" {
  with_server(() => {
    (ann, bo) = (with_the_date_set_back(), sign_up("bo"))
    move_clock(-30s)
    _ = ann.delete("/district")
    for client in [ann, bo] { start_racing(client) }
    wait(500ms)
    for client in [ann, bo] { expect time_shown(client) == "day 1 00:12" }
  })
}

test "setting the date back doesn't let an order into a season that's over" {
  with_server(() => {
    ann = sign_up("ann")
    start_racing(ann)
    wait(15m)
    expect skip(ann, 1).text_at("error") == "season_over"
    move_clock(-1h)
    expect skip(ann, 1).status() == 409 and time_shown(ann) == "day 15 00:00"
  })
}

test "setting the date back doesn't let a refused start through" {
  with_server(() => {
    ann = dispatcher("ann")
    _ = leave_routes(ann, 1, [`{"leaves":"10:00","farms":[1]}`])
    _ = set_pace(ann, 60)
    (away, code, time) =
      each((10m, "no_milk", "day 1 10:00"), (12m, "still_cleaning", "day 1 12:00"))
    wait(away)
    expect is_conflict(start_dryer(ann), code)

    move_clock(-5m)
    expect time_shown(ann) == time and is_conflict(start_dryer(ann), code)
  })
}

test "a forecast doesn't move the district's clock or stop it, even if the date is set back" {
  with_server(() => {
    ann = sign_up("ann")
    start_racing(ann)
    wait(1s)
    expect try_plan(ann, "[]", 336).text_at("from") == "day 1 00:24"
    move_clock(-1s)
    expect time_shown(ann) == "day 1 00:24"
      and try_plan(ann, "[]", 1).text_at("until") == "day 1 01:24"
    wait(2s)
    expect time_shown(ann) == "day 1 01:12"
  })
}

test "setting the date back doesn't reopen a season in which a forecast was refused" {
  with_server(() => {
    ann = sign_up("ann")
    start_racing(ann)
    wait(15m)
    (hours, status) = each((1, 409), (0, 400))
    expect try_plan(ann, "[]", hours).status() == status
    move_clock(-1h)
    expect time_shown(ann) == "day 15 00:00"
  })
}

test "a refusal to delete the account leaves the district's time alone, whatever the date" {
  with_server(() => {
    ann = sign_up("ann")
    wait(day)
    start_racing(ann)
    wait(1s)
    expect time_shown(ann) == "day 1 00:24"
    move_clock(-1s)
    expect ann.delete("/me").status() == 403 and time_shown(ann) == "day 1 00:24"
  })
}

test "setting the date back makes no difference while the disk is full" {
  with_server(() => {
    ann = with_the_date_set_back()
    set_disk_fault(:full)
    expect skip(ann, 1).status() == 507 and ann.delete("/district").status() == 507
    expect time_shown(ann) == "day 1 00:24"

    wait(2s)
    expect time_shown(ann) == "day 1 01:12"
    move_clock(-2s)
    expect time_shown(ann) == "day 1 01:12"
  })
}

test "looks and orders that race with changes of date never go back" {
  with_server(() => {
    ann = sign_up("ann")
    start_racing(ann)

    // Each reply's time, between when its request was sent and when it came.
    calls = simulate(only: [], () => tasks.map_index(3, caller => [1s, -2s, 500ms].map(step => {
      move_clock(step * (caller + 1))
      sent = Clock.monotonic()
      reply = if caller == 0 { leave_routes(ann, 1, []) } else { ann.get(timed_paths[caller - 1]) }
      (sent, reply.text_at("now"), Clock.monotonic())
    }))).flat_map(own => own)

    for (_, first, came) in calls {
      for (sent, second, _) in calls { expect sent <= came or second >= first }
      expect time_shown(ann) >= first
    }
  })
}

// A dispatcher, and their season as it should now stand. Real time is in ticks of 10 s, so that
// what the requests take doesn't count.
data Player {
  client: TestClient,
  model: Model = Model(7),
  pace: Int = 0,
  key: Int = 0,       // of the requests that started this season
  key_age: Int? = 0,  // none once the machine's date has made that a day, when keys lapse
}

// `waited` ticks really pass, and the machine's date is also moved by `moved`.
fn Player.pass_time(edit self, waited: Int, moved: Int) {
  @model.run_until(@model.now + waited * @pace / 6)
  if @key_age is some(age) {
    is_live = age + waited + max(moved, 0) < 8_639
    @key_age = if is_live { age + waited + moved } else { none }
  }
}

type Act =
  | see_district
  | see_report
  | see_log
  | see_map
  | see_forecast
  | leave_routes
  | order_dryer
  | skip
  | set_pace
  | next_season
  | repeat_old_requests

// A repeat of either request, by its key, must leave the present season alone.
fn restart_season(client: TestClient, key: Int) {
  _ = with_key(client, "give-up-{key}").delete("/district")
  _ = with_key(client, "start-{key}").post("/district", `{"seed":7}`)
}

fn Player.act(edit self, act: Act, step: Int, edit rng: random.Rng) {
  is_over = @model.now == 20_160
  var reply: Reply? = none
  match act {
    :see_district =>
      expect @client.get("/district").body == json.encode(model_views.district(@model, @pace))
    :see_report =>
      expect @client.get("/district/report").body == json.encode(model_views.report(@model))
    :see_log => expect log_kinds(@client, only_trouble: true) == model_views.log(@model, true)
    :see_map => expect @client.get("/district/map").status() == 200
    :see_forecast => _ = try_random_plan(@client, @model, @pace, edit rng)
    :leave_routes => {
      (tanker, routes) = @model.random_orders(edit rng)
      reply = leave_routes(@client, tanker, routes_json(routes))
      if not is_over { @model.leave_routes(tanker, routes) }
    }
    :order_dryer => order_dryer_at_random(@client, edit @model, @pace, edit rng)
    :skip => {
      hours = rng.choice([1, 1, 40, 300]) else panic("no choices")
      reply = skip(@client, hours)
      @model.run_until(@model.now + hours * 60)
    }
    :set_pace => {
      pace = 6 * rng.below(4)
      reply = set_pace(@client, pace)
      if not is_over { @pace = pace }
    }
    :next_season => {
      restart_season(@client, step)
      self = Player { client: @client, key: step }
    }
    :repeat_old_requests => {
      if @key_age is not none { restart_season(@client, @key) }
      expect @client.post("/district", `{}`).status() == 409
    }
  }

  answer = reply else return
  if is_over {
    expect answer.text_at("error") == "season_over"
  } else {
    expect answer.body == json.encode(model_views.district(@model, @pace))
  }
}

test "however the date moves, each season goes by the time that has really passed" (
  acts_seed: Int,
) {
  with_server(() => {
    var players = ["ann", "bo"].map(name => Player { client: dispatcher(name) })
    var rng = random.new(acts_seed)
    for edit player in players {
      for act in [Act.next_season, :set_pace] { player.act(act, 0, edit rng) }
    }

    for step in 1..=40 {
      // The date steps by less than a minute, by hours, or by most of a day.
      reach = rng.choice([0, 5, 5, 5, 5, 500, 500, 8_000]) else panic("no choices")
      ticks = rng.between(-reach, reach)
      waited = rng.between(0, 5)
      wait(10s * waited)
      move_clock(10s * ticks)
      for edit player in players { player.pass_time(waited, ticks) }

      act = rng.choice(Act.all) else panic("no acts")
      players[rng.below(2)].act(act, step, edit rng)
    }
  })
}
