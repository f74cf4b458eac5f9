// How much time counts while the service is down, or can't save.
import random
import server/scenarios {
  close, day, kill, listen_at, move_clock, run_command, send_sigterm, set_disk_fault, start, wait,
}
import ./helpers {
  Stop, at_four_oclock, dispatcher, hold_dryer, leave_free, leave_routes, minute_of, minute_shown,
  route_a, season_total, set_pace, sign_up, start_racing, stop_server, time_shown, with_server,
}

with scenarios

test "a long outage counts for a minute at most, and the district then carries on" {
  with_server(() => {
    (bo, ann) = (dispatcher("bo"), at_four_oclock())
    stop_server(each(Stop.all))
    wait(15h)
    start([])

    back = minute_shown(ann)
    expect 240 <= back <= 264 and ann.get("/district").int_at("pace") == 24
    expect season_total(ann, "cost.total") == 0

    wait(10m)
    expect minute_shown(ann) == back + 240 and time_shown(bo) == "day 1 00:00"
  })
}

test "a short outage counts for no more than it lasted" {
  with_server(() => {
    ann = at_four_oclock()
    stop_server(each(Stop.all))
    wait(5s)
    start([])
    expect 240 <= minute_shown(ann) <= 242
  })
}

test "a crash loses none of the time in which nobody sent a request" {
  with_server(() => {
    ann = dispatcher("ann")
    _ = set_pace(ann, 24)
    wait(1h)
    kill()
    wait(15h)
    start([])
    expect 1_440 <= minute_shown(ann) <= 1_464
  })
}

test "a clean stop counts no more than it lasted, even just after the date was put right" {
  with_server(() => {
    error = each(-day, day)
    move_clock(error)
    ann = at_four_oclock()
    move_clock(-error)
    send_sigterm()
    wait(5s)
    start([])
    expect 240 <= minute_shown(ann) <= 242
  })
}

test "a restart after the date was set back keeps the time of the last order, and runs on" {
  with_server(() => {
    ann = dispatcher("ann")
    _ = set_pace(ann, 60)
    wait(8s)
    expect leave_routes(ann, 1, []).text_at("now") == "day 1 00:08"
    wait(1s)
    expect time_shown(ann) == "day 1 00:09"

    // The first step hides a second of the gap since that order. The others are seen for what they
    // are.
    (step, times) = each((-1s, (8, 8)), (-5s, (9, 69)), (-day, (9, 69)))
    kill()
    move_clock(step)
    start([])
    back = minute_shown(ann)
    expect times.0 <= back <= times.1

    wait(5s)
    expect minute_shown(ann) == back + 5
  })
}

test "starts that can't listen count as part of the outage" {
  with_server(() => {
    ann = at_four_oclock()
    kill()
    listen_at("another program", 8090)
    for _ in 0..5 {
      wait(30s)
      expect run_command("").exit_code != 0
    }

    close("another program")
    start([])
    expect 240 <= minute_shown(ann) <= 264
  })
}

test "a district stands still while the disk is full, and carries on once there's room" {
  with_server(() => {
    ann = at_four_oclock()
    set_disk_fault(:full)
    wait(15h)
    expect set_pace(ann, 0).status() == 507
    stood_at = minute_shown(ann)
    expect 240 <= stood_at <= 264

    set_disk_fault(:ok)
    wait(10m)
    expect 216 <= minute_shown(ann) - stood_at <= 240 and set_pace(ann, 0).status() == 200
  })
}

// A real disk that's full still has room in a file's last block.
test "a district stands still if the disk has room for the time, but not for an order" {
  with_server(() => {
    ann = dispatcher("ann")
    _ = leave_routes(ann, 1, List.filled(112, Text(route_a)))
    _ = set_pace(ann, 24)
    wait(10m)
    leave_free(1_500)
    wait(10m)
    stood_at = minute_shown(ann)
    expect 240 <= stood_at <= 264 and set_pace(ann, 0).status() == 507

    leave_free(1_000_000)
    wait(10m)
    expect 216 <= minute_shown(ann) - stood_at <= 240 and set_pace(ann, 0).status() == 200
  })
}

test "an order that fits on a nearly full disk lets the district run for another 54 seconds" {
  with_server(() => {
    ann = at_four_oclock()
    leave_free(100_000)
    wait(10m)
    stood_at = minute_shown(ann)
    expect 240 <= stood_at <= 264 and hold_dryer(ann).status() == 200

    wait(10m)
    expect 21 <= minute_shown(ann) - stood_at <= 22
  })
}

test "a district stands still while saves fail, though the disk has room" {
  with_server(() => {
    ann = at_four_oclock()
    set_disk_fault(:error)
    wait(15h)
    expect 240 <= minute_shown(ann) <= 264
  })
}

test "restarts on a full disk undo nothing, and don't add up" {
  with_server(() => {
    ann = at_four_oclock()
    set_disk_fault(:full)
    wait(5m)
    stood_at = minute_shown(ann)
    for _ in 0..3 {
      kill()
      wait(5m)
      start([])
      expect minute_shown(ann) == stood_at
    }
  })
}

// The time is saved during the wait, with a crash, a power loss or a disk fault at each step in
// turn.
test "whatever fails while the time is saved, nothing that was shown is undone" {
  with_server(() => {
    ann = sign_up("ann")
    start_racing(ann)
    wait(9s)
    replies = simulate(() => List.filled_by(4, _ => {
      wait(500ms)
      ann.get("/district")
    }))

    times = (replies.filter(reply => reply.end is :status(200)) + [ann.get("/district")]).map(
      reply => minute_of(reply.text_at("now"))
    )

    expect times.is_sorted() and times[0] >= 9 * 24
  })
}

type Spell = serving | changed_date | down(Stop) | down_with_a_wrong_date | disk_full | disk_failing
type Spells = List<Spell> where it.size <= 6

// Goes through a spell, and returns the least and the most real time that may count for it.
fn go_through(spell: Spell, edit rng: random.Rng) -> (Duration, Duration) {
  length = 1s * rng.between(1, rng.choice([10, 70, 200]) else panic("no choices"))
  date_step = 1s * rng.between(-3, 3) * (rng.choice([1, 20, 80_000]) else panic("no choices"))
  match spell {
    :serving => {
      wait(length)
      (length, length)
    }
    :changed_date => {
      move_clock(date_step)
      wait(1m)
      (1m, 1m)
    }
    :down(how) => {
      stop_server(how)
      wait(length)
      start([])
      (0s, min(length, 1m))
    }
    :down_with_a_wrong_date => {
      kill()
      move_clock(if date_step < 0s { date_step - 1m } else { date_step })
      start([])
      (0s, 1m)
    }
    :disk_full | :disk_failing => {
      set_disk_fault(if spell is :disk_full { :full } else { :error }, optional: true)
      wait(length)
      set_disk_fault(:ok)
      wait(1m)
      (0s, min(length, 1m) + 1m)
    }
  }
}

// At pace 60 a game minute is a real second. Each comparison allows one, since a look rounds down
// and requests take a little time.
test "a district counts just the time in which the service runs and can save" (
  spells: Spells,
  lengths_seed: Int,
) {
  with_server(() => {
    ann = dispatcher("ann")
    _ = set_pace(ann, 60)
    var rng = random.new(lengths_seed), shown = 0, least = 0s, most = 0s
    for index, spell in spells + [:serving] {
      (at_least, at_most) = go_through(spell, edit rng)
      (least, most) = (least + at_least, most + at_most)
      if index < spells.size and rng.below(3) == 0 { continue }

      later = minute_shown(ann)
      expect max(least.seconds() - 1, 0) <= later - shown <= most.seconds() + 1
      (shown, least, most) = (later, 0s, 0s)
      if rng.below(3) == 0 { expect leave_routes(ann, 1, [route_a]).status() == 200 }
    }
  })
}
