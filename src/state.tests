// The first three tests break each rule in `State.rules` on purpose. The routes never do, so
// nothing else would notice if a rule were weakened or removed.
import ./service_time { ServiceTime }

// Returns whether the rules let `user_id` make this edit, to a State in which Ann has a district.
fn is_allowed(user_id: Str, make_edit: fn(edit State)) -> Bool {
  var before = State {}
  give_district(edit before, "ann")
  var after = copy before, tx = saved_state.fake_tx(user_id, Moment.epoch())
  make_edit(edit after)
  saved_state.run_rules(before, after, edit tx)
  tx.broken_rule is none
}

fn give_district(edit state: State, owner: Str) {
  state.games.put(owner, Private(owner, Game(1, "first")))
}

test "a dispatcher can change only their own district" {
  expect is_allowed("ann", state => state.games.remove("ann"))
  expect not is_allowed("bo", state => state.games.remove("ann"))
  expect not is_allowed("bo", state => give_district(edit state, "cy"))
}

test "a district belongs to whoever started it" {
  expect is_allowed("bo", state => give_district(edit state, "bo"))
  expect not is_allowed("bo", state => state.games.put("bo", Private("ann", Game(1, "first"))))
}

test "what has happened in a district stays as it was" {
  var before = State {}, game = Game(1, "first")
  game.skip(60)
  before.games.put("ann", Private("ann", game))

  (seed, minutes, is_fair) = each((1, 60, true), (1, 6_000, true), (1, 59, false), (2, 60, false))
  var after = copy before
  var tx = saved_state.fake_tx("ann", Moment.epoch())
  var next = Game(seed, "first")
  next.skip(minutes)
  after.games.put("ann", Private("ann", next))
  saved_state.run_rules(before, after, edit tx)
  expect (tx.broken_rule is none) == is_fair
}

test "a removed member's district is deleted, and nobody else's is" {
  var state = State {}, tx = saved_state.fake_tx("ann", Moment.epoch())
  for owner in ["ann", "bo"] { give_district(edit state, owner) }
  state.remove_member(edit tx, "ann")
  expect state.games.size() == 1 and state.games.has("bo")
}

fn stamp_after(counted: Duration) -> Stamp {
  Stamp { time: ServiceTime { began: Moment.epoch(), counted }, date: Moment.epoch() + counted }
}

test "the stamp that has counted most is kept, whichever is recorded first" {
  var state = State {}
  for counted in each([20s, 10s], [10s, 20s]) { state.record(stamp_after(counted)) }
  expect state.stamp == stamp_after(20s)
}

// A scene seldom gets a change in between `own_time` and `own_game`, so this makes one there.
test "a season that's started after a request has worked out the time isn't played on" {
  viewer = access.writer_for(saved_state.fake_tx("ann", Moment.epoch()))
  var state = State {}, first = Game(7, "first")
  first.skip(100 * 60)
  if each(true, false) { state.games.put("ann", Private("ann", first)) }
  time = access.own_time(state, viewer, stamp_after(1h).time)

  state.games.put("ann", Private("ann", Game(7, "second")))
  expect access.own_game(state, viewer, time) == Game(7, "second")
}
