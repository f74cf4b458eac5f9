// Orders that are sent again with the same Idempotency-Key.
import tasks
import server/scenarios
import ./helpers {
  adopt, dispatcher, hold_dryer, plan_of, route_a, skip, start_dryer, time_shown, with_key,
  with_server,
}

with scenarios

test "a plan that's repeated by its key doesn't undo a later one" {
  with_server(() => {
    ann = dispatcher("ann")
    (retrying, plan) = (with_key(ann, "plan"), plan_of([(1, [route_a])]))
    first = adopt(retrying, plan)
    later = adopt(ann, plan_of([(1, []), (2, [route_a])]))
    expect adopt(retrying, plan).body == first.body and ann.get("/district").body == later.body
  })
}

test "a hold that's repeated by its key doesn't undo a later start" {
  with_server(() => {
    ann = dispatcher("ann")
    retrying = with_key(ann, "hold")
    first = hold_dryer(retrying)
    later = start_dryer(ann)
    expect hold_dryer(retrying).body == first.body and ann.get("/district").body == later.body
  })
}

// This runs many times, with a crash, a power loss or a disk fault at each write and sync in turn.
test "whatever fails, an acknowledged skip is kept and a retry doesn't skip twice" {
  with_server(() => {
    ann = dispatcher("ann")
    replies = simulate(() => tasks.map_index(2, i => skip(with_key(ann, "skip-{i + 1}"), i + 1)))

    // Skips of one and two hours each set their own bit in the hour.
    hour = time_shown(ann)[6..8].to_int() else panic("not a time")
    for i, reply in replies {
      if reply.end is :status(200) { expect (hour & (i + 1)) != 0 }
    }

    for hours in [1, 2] {
      expect skip(with_key(ann, "skip-{hours}"), hours).status() == 200
    }

    expect time_shown(ann) == "day 1 03:00"
  })
}
