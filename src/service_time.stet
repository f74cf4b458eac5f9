// The real time in which the service has been running and able to save. Every district's clock goes
// by this, and never by the machine's date.
//
// It's measured on the steady clock, and saved every few seconds. It may run only `grace` past the
// time that was last saved, so it stands still when saving fails, and a restart knows how far it
// could have got.
must only panic explicitly

pub const grace = 54s  // Players are promised a minute at most, and this leaves a little to spare.

pub data ServiceTime {
  began: Moment,  // the date when counting began, which only old_saves/game_v1.stet needs
  counted: Duration,
}

// The service's time, with the machine's date at that instant.
pub data Stamp { time: ServiceTime, date: Moment }

// The time to start from if this was the last stamp that was saved. The date can't say how much of
// the gap came before the service stopped, so all of it counts, up to the grace.
fn Stamp.counted_at_restart(self, date: Moment) -> Duration {
  // A date that has gone back says nothing about the gap, and counting less could undo a look.
  gap = if date < @date { grace } else { date - @date }
  @time.counted + min(gap, grace)
}

pub port type Stopwatch { time: ServiceTime, read_at: MonotonicTime, limit: Duration }
  claim @time.counted <= @limit
  // It never goes back, and never makes up for time in which it stood still.
  claim every method {
    old @time.counted <= @time.counted
      and @time.counted <= old @time.counted + (@read_at - old @read_at)
      and @time.began == old @time.began
  }

pub fn Stopwatch.new(saved: Stamp?, date: Moment, now: MonotonicTime) -> Stopwatch {
  last = saved else Stamp { time: ServiceTime { began: date, counted: 0s }, date }
  time = ServiceTime { ..last.time, counted: last.counted_at_restart(date) }
  Stopwatch { time, read_at: now, limit: last.time.counted + grace }
}

pub fn Stopwatch.read(edit self, now: MonotonicTime) -> ServiceTime {
  claim result == @time and @limit == old @limit

  // Two cores may get here in the opposite order to that in which they read the steady clock.
  if now > @read_at {
    @time.counted = min(@time.counted + (now - @read_at), @limit)
    @read_at = now
  }

  @time
}

// Call this once `saved` is on the disk.
pub fn Stopwatch.note_saved(edit self, saved: ServiceTime, now: MonotonicTime) {
  _ = @read(now)
  @limit = max(@limit, saved.counted + grace)
}

// Lengths of time that are far from the limits of the types.
type Span = Duration where 0s <= it <= 100 * 365 * 24h

// The service saves its time, runs on for a while without saving, and is then down for a while. It
// comes back with a date that's wrong by `ahead - behind`. Nothing calls this.
pub fn restart_is_fair(counted: Span, ran: Span, down: Span, ahead: Span, behind: Span) -> Bool {
  claim result

  (date, now) = (Moment.epoch(), MonotonicTime.distant_past())
  saved = Stamp { time: ServiceTime { began: date, counted }, date }
  var before = Stopwatch(saved, date, now)
  shown = before.read(now + ran).counted

  var after = Stopwatch(saved, date + ran + down + ahead - behind, now)
  resumed = after.read(now).counted

  shown == counted + min(ran, grace)
    and counted <= resumed <= counted + 1m
    and (ahead < behind or resumed >= shown)
    and (ahead != behind or resumed <= shown + down)
}
