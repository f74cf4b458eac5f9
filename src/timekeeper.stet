// Reads the service's time, and saves it for as long as the service runs.
import io
import system { Disk }
import tasks
import server/rules
import ./service_time { Stamp, Stopwatch }
import ./state { database }

// This is well inside `service_time.grace`, so that a slow or failed save doesn't stop the clocks.
const save_every = 10s

// The largest order takes about 140 KB, with the reply that's kept for a retry.
const room_for_an_order = 256 << 10

pub locked port ServiceClock = Stopwatch

pub fn resume() -> Stopwatch {
  Stopwatch(database.state().stamp, Clock.now(), Clock.monotonic())
}

pub fn now() -> Stamp {
  // The date is read first, so that a restart can't work out an earlier time than was shown.
  date = Clock.now()
  Stamp { time: ServiceClock.read(Clock.monotonic()), date }
}

// Call this after a change that calls `State.record`, to let the time run on from what it saved.
pub fn note_saved() {
  if database.state().stamp is some(saved) {
    ServiceClock.note_saved(saved.time, Clock.monotonic())
  }
}

// A stamp is so small that it would fit for a long time after orders had begun to be refused. If
// the disk can't say how much room it has, the save itself has to find out.
fn is_disk_nearly_full() -> Bool {
  folder = io.open(database.upload_folder().path) catch _ { return false }
  Disk.free_space(folder.handle) is :ok(bytes) and bytes < room_for_an_order
}

// Returns whether the time was saved. Unless a later try works, it soon stands still.
pub fn try_to_save() -> Bool {
  if is_disk_nearly_full() { return false }
  stamp = now()
  database.change(rules.no_caller(), (state, _) => state.record(stamp)) catch _ { return false }
  note_saved()
  true
}

pub fn keep_saving() {
  var next = Clock.monotonic() + save_every, was_saved = true
  while tasks.sleep(next - Clock.monotonic()) is :woke {
    next = Clock.monotonic() + save_every
    is_saved = try_to_save()
    if was_saved and not is_saved {
      Log.line("districts will stand still until the disk works, and has room for any order")
    }

    was_saved = is_saved
  }

  // The service is stopping, and the date may have been changed since the last save.
  _ = tasks.uncanceled(1s, try_to_save)
}
