// The record of a season: what has happened, and the running totals.
import server/store
import ./calendar { Minute }
import ./history { History }

// Amounts of milk are in liters.
pub data Totals {
  milked: Int = 0,  // including what the farms and the silo began with
  processed: Int = 0,
  spilled: Int = 0,   // over the top of a farm's tank
  dumped: Int = 0,    // by a farmer, because it was too old
  rejected: Int = 0,  // at the plant, because it was too old
  km: Int = 0,
  dryer_stopped_minutes: Int = 0,
}

// The milk that has to be in some tank, since it's recorded nowhere else.
pub spec fn Totals.still_held(self) -> Int { @milked - @processed - @spilled - @dumped - @rejected }

fn Totals.are_at_least(self, earlier: Totals) -> Bool {
  @milked >= earlier.milked
    and @processed >= earlier.processed
    and @spilled >= earlier.spilled
    and @dumped >= earlier.dumped
    and @rejected >= earlier.rejected
    and @km >= earlier.km
    and @dryer_stopped_minutes >= earlier.dryer_stopped_minutes
}

// Farms and tankers are known by their numbers.
pub type Event =
  | spilled(farm: Int, liters: Int)
  | dumped(farm: Int, liters: Int)
  | set_out(tanker: Int, farms: List<Int>)
  | collected(tanker: Int, farm: Int, liters: Int, left_behind: Int)
  | turned_back(tanker: Int, missed_farms: List<Int>)
  | delivered(tanker: Int, liters: Int)
  | rejected(tanker: Int, liters: Int)
  | washed(tanker: Int)
  | dryer_ran_empty
  | dryer_restarted
  | dryer_held

pub data Entry { at: Minute, event: Event }

pub type Logbook {
  pub readonly totals: Totals = Totals {},
  pub readonly midnight_totals: List<Totals> = [],
  pub readonly entries: List<Entry> = [],
}

pub Logbook is store.Row
pub Logbook is Equal

pub fn Logbook.new() -> Logbook { Logbook {} }

// Whether this is `earlier`, written on from the minute `since`. Its entries and closed days are as
// they were, no total has fallen, and nothing has been added for an earlier time.
pub fn Logbook.continues(self, earlier: Logbook, since: Minute) -> Bool {
  (entry_count, day_count) = (earlier.entries.size, earlier.midnight_totals.size)
  @entries.first_items(entry_count) == earlier.entries[..]
    and @entries[entry_count..].all(entry => entry.at >= since)
    and @midnight_totals.first_items(day_count) == earlier.midnight_totals[..]
    and @midnight_totals[day_count..].all(
      closing => closing.are_at_least(earlier.totals) and @totals.are_at_least(closing)
    )
    and @totals.are_at_least(earlier.totals)
}

// Whether the entries are `earlier`'s, and then any that are dated `now`. The dryer runs empty as a
// minute ends, so that's dated the next.
pub spec fn Logbook.adds_entries_to(self, earlier: Logbook, now: Int) -> Bool {
  earlier.entries.is_prefix_of(@entries) and every i in earlier.entries.size..@entries.size {
    @entries[i].at == if @entries[i].event is :dryer_ran_empty { now + 1 } else { now }
  }
}

// Whether this is `earlier` after some of the work of the minute `now`.
pub spec fn Logbook.adds_to(self, earlier: Logbook, now: Int) -> Bool {
  @adds_entries_to(earlier, now)
    and @midnight_totals == earlier.midnight_totals
    and @totals.are_at_least(earlier.totals)
}

pub spec fn Logbook.history(self) -> History { history.of(@entries) }

// This is the only way to count milk as lost, so every loss has an entry.
pub fn Logbook.record(edit self, at: Minute, take event: Event) {
  claim @history() == (old self).history().after(Entry { at, event })

  match event {
    :spilled(_, liters) => @totals.spilled += liters
    :dumped(_, liters) => @totals.dumped += liters
    :rejected(_, liters) => @totals.rejected += liters
    :set_out(_, _) | :collected(_, _, _, _) | :turned_back(_, _) => {}
    :delivered(_, _) | :washed(_) | :dryer_ran_empty | :dryer_restarted | :dryer_held => {}
  }

  @entries.push(Entry { at, event })
}

pub fn Logbook.count_milked(edit self, liters: Int) { @totals.milked += liters }

pub fn Logbook.count_processed(edit self, liters: Int) { @totals.processed += liters }

pub fn Logbook.count_km(edit self) { @totals.km += 1 }

pub fn Logbook.count_stopped_minute(edit self) { @totals.dryer_stopped_minutes += 1 }

pub fn Logbook.close_day(edit self) { @midnight_totals.push(@totals) }
