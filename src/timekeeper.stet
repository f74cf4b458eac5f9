// Reads the service's time, and saves it for as long as the service runs.
import tasks
import server/rules
import ./service_time { Stamp, Stopwatch }
import ./state { database }

// This is well inside `service_time.grace`, so that a slow or failed save doesn't stop the clocks.
const save_every = 10s

pub locked port ServiceClock = Stopwatch

pub fn resume() -> Stopwatch {
  Stopwatch(database.state().stamp, Clock.now(), Clock.monotonic())
}

pub fn now() -> Stamp {
  // The date is read first, so that a restart can't work out an earlier time than was shown.
  date = Clock.now()
  Stamp { time: ServiceClock.read(Clock.monotonic()), date }
}

// Call this after a change that calls `State.record`, to let the time run on from what it saved.
pub fn note_saved() {
  if database.state().stamp is some(saved) {
    ServiceClock.note_saved(saved.time, Clock.monotonic())
  }
}

// If this fails, the store logs why, and the time soon stands still.
pub fn try_to_save() {
  stamp = now()
  database.change(rules.no_caller(), (state, _) => state.record(stamp)) catch _ { return }
  note_saved()
}

pub fn keep_saving() {
  var next = Clock.monotonic() + save_every
  while tasks.sleep(next - Clock.monotonic()) is :woke {
    next = Clock.monotonic() + save_every
    try_to_save()
  }

  // The service is stopping, and the date may have been changed since the last save.
  tasks.uncanceled(1s, try_to_save)
}
