const date = Moment.from_seconds(1_800_000_000)
const saved = Stamp { time: ServiceTime { began: date - 24h, counted: 1h }, date }

fn at(elapsed: Duration) -> MonotonicTime { MonotonicTime.distant_past() + elapsed }

test "with nothing saved, counting begins at the machine's date" {
  var watch = Stopwatch(none, date, at(0s))
  expect watch.read(at(5s)) == ServiceTime { began: date, counted: 5s }
  expect watch.read(at(1h)).counted == 54s
}

test "time stands still without a save, and isn't made up after a slow one" {
  var watch = Stopwatch(saved, date, at(0s))
  saving = watch.read(at(10s))
  if each(true, false) { expect watch.read(at(5h)).counted == 1h + 54s }

  watch.note_saved(saving, at(15h))
  expect watch.read(at(15h + 1s)).counted == 1h + 55s
  expect watch.read(at(16h)).counted == 1h + 64s
}

test "a reading that arrives late doesn't turn the time back, or count any twice" {
  var watch = Stopwatch(saved, date, at(0s))
  expect [5s, 3s, 6s].map(elapsed => watch.read(at(elapsed)).counted - 1h) == [5s, 5s, 6s]
}

test "a restart counts the gap since the last save, up to the grace" {
  (gap, counted) = each((0s, 0s), (7s, 7s), (15h, 54s), (5_000 * 365 * 24h, 54s), (-1ms, 54s))
  var watch = Stopwatch(saved, date + gap, at(0s))
  expect watch.read(at(0s)) == ServiceTime { ..saved.time, counted: 1h + counted }
}
