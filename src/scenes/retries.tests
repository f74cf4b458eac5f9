// Orders that are sent again with the same Idempotency-Key.
import tasks
import server/scenarios { kill, set_disk_fault, start }
import ./helpers {
  adopt, dispatcher, hold_dryer, is_conflict, leave_routes, plan_of, route_a, skip, start_dryer,
  time_shown, with_key, with_server,
}

with scenarios

test "a plan that's repeated by its key doesn't undo a later one" {
  with_server(() => {
    ann = dispatcher("ann")
    (retrying, plan) = (with_key(ann, "plan"), plan_of([(1, [route_a])]))
    first = adopt(retrying, plan)
    later = adopt(ann, plan_of([(1, []), (2, [route_a])]))
    expect adopt(retrying, plan).body == first.body and ann.get("/district").body == later.body
  })
}

test "a hold that's repeated by its key doesn't undo a later start" {
  with_server(() => {
    ann = dispatcher("ann")
    retrying = with_key(ann, "hold")
    first = hold_dryer(retrying)
    later = start_dryer(ann)
    expect hold_dryer(retrying).body == first.body and ann.get("/district").body == later.body
  })
}

test "an order that's repeated by its key gets its first reply, even once the season is given up" {
  with_server(() => {
    ann = dispatcher("ann")
    first = skip(with_key(ann, "k"), 1)
    expect ann.delete("/district").status() == 204
    expect skip(with_key(ann, "k"), 1).body == first.body and skip(ann, 1).status() == 404
  })
}

test "a key can't be used again for a different order" {
  with_server(() => {
    ann = dispatcher("ann")
    expect skip(with_key(ann, "k"), 1).status() == 200
    expect is_conflict(skip(with_key(ann, "k"), 2), "key_reused")
    expect time_shown(ann) == "day 1 01:00"
  })
}

test "a refused order doesn't use up its key" {
  with_server(() => {
    ann = dispatcher("ann")
    _ = leave_routes(ann, 1, [`{"leaves":"10:00","farms":[1]}`])
    _ = skip(ann, 13)
    expect is_conflict(start_dryer(with_key(ann, "start")), "still_cleaning")

    _ = skip(ann, 1)
    started = start_dryer(with_key(ann, "start"))
    expect started.status() == 200 and started.text_at("plant.runs_empty_at") == "day 1 15:26"
  })
}

// This runs many times, with a crash, a power loss or a disk fault at each write and sync in turn.
test "whatever fails, an acknowledged skip is kept and a retry doesn't skip twice" {
  with_server(() => {
    ann = dispatcher("ann")
    replies = simulate(() => tasks.map_index(2, i => skip(with_key(ann, "skip-{i + 1}"), i + 1)))

    // Skips of one and two hours each set their own bit in the hour.
    hour = time_shown(ann)[6..8].to_int() else panic("not a time")
    for i, reply in replies {
      if reply.end is :status(200) { expect (hour & (i + 1)) != 0 }
    }

    for hours in [1, 2] {
      expect skip(with_key(ann, "skip-{hours}"), hours).status() == 200
    }

    expect time_shown(ann) == "day 1 03:00"
  })
}

test "an order whose save failed partway is done just once if it's retried with its key" {
  with_server(() => {
    ann = dispatcher("ann")
    set_disk_fault(:error)
    unsure = skip(with_key(ann, "k"), 1)
    expect unsure.status() == 503 and unsure.text_at("error") == "unsure"
    expect time_shown(ann) == "day 1 00:00"

    restarts = each(false, true)
    if restarts { kill() }
    set_disk_fault(:ok)
    if restarts { start([]) }
    expect skip(with_key(ann, "k"), 1).status() == 200 and time_shown(ann) == "day 1 01:00"
  })
}
