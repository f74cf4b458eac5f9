// Each trip of a forecast, from when it fell due to what became of its load.
//
// The log doesn't say when a trip fell due, when it got back, or how old each farm's milk was. So
// this watches the game being played, a minute at a time.
import ./calendar { Minute }
import ./district { District }
import ./game { Game }
import ./milk
import ./tankers { Tanker }

pub type Outcome = delivered | rejected | empty | unfinished

pub data Trip {
  tanker: Int,
  farms: List<Int>,
  due: Text,
  set_out: Text,
  stops: List<Stop> = [],
  back: Text? = none,
  outcome: Outcome = :unfinished,
  ended: Text? = none,
  spoiled_by: List<Int>? = none,  // only if it was rejected
}

pub data Stop { farm: Int, at: Text, liters: Int, left_behind: Int }

// Skips these minutes, and returns the trips that set out in them, in the log's order.
pub fn skip_and_list_trips(edit game: Game, minutes: Size) -> List<Trip> {
  claim game.is_skipped_from(old game, minutes)

  var sheet = Sheet {}
  for done in 0..minutes {
    invariant game.is_skipped_from(old game, done)

    before = glance_at(game.district)
    game.skip(1)
    sheet.note_minute(before, game.district)
  }

  sheet.lines.map(line => line.trip)
}

// What the sheet needs from a district as a minute begins. The lists are in the order of the farms'
// or the tankers' numbers.
data Glance {
  now: Minute,
  entry_count: Size,
  oldest_milk: List<Minute?>,
  is_driving_home: List<Bool>,
  next_trip_due: List<Minute?>,  // none if no trip is overdue
}

fn glance_at(district: District) -> Glance {
  Glance {
    now: district.now,
    entry_count: district.log.entries.size,
    oldest_milk: district.farms.map(farm => farm.tank.oldest),
    is_driving_home: district.tankers.map(tanker => is_driving_home(tanker)),
    next_trip_due: district.tankers.map(
      tanker => (try tanker.roster.overdue.first()).fell_due.min()
    ),
  }
}

fn is_driving_home(tanker: Tanker) -> Bool { tanker.activity is :driving_to_plant(_) }

// A trip, and each farm that has milk in its load.
data Line { trip: Trip, sources: List<Source> = [] }
data Source { farm: Int, milked: Minute }

type Sheet { lines: List<Line> = [] }

// This is none while the tanker is on a trip that was under way when the sheet began.
fn Sheet.latest_line(self, tanker: Int) -> edit Line? {
  @lines.last_where(line => line.trip.tanker == tanker)
}

fn Sheet.note_minute(edit self, take before: Glance, after: District) {
  now = before.now

  // Arrivals come first, since a tanker that comes home empty can set out again at once.
  for index, tanker in after.tankers {
    if not before.is_driving_home[index] or is_driving_home(tanker) { continue }
    edit line = @latest_line(tanker.number) else continue
    line.trip.back = calendar.text(now)
    if line.sources.is_empty() { line.end(:empty, now) }
  }

  for entry in after.log.entries[before.entry_count..] {
    match entry.event {
      :set_out(tanker, farms) => {
        due = calendar.text(before.next_trip_due[tanker - 1] else now)
        @lines.push(Line { trip: Trip { tanker, farms, due, set_out: calendar.text(now) } })
      }

      // If a tank was empty, or has just been dumped, any milk in it is from this minute's milking.
      :dumped(farm, _) => before.oldest_milk[farm - 1] = none
      :collected(tanker, farm, liters, left_behind) => {
        edit line = @latest_line(tanker) else continue
        line.trip.stops.push(Stop { farm, at: calendar.text(now), liters, left_behind })
        if liters > 0 {
          line.sources.push(Source { farm, milked: before.oldest_milk[farm - 1] else now })
        }
      }
      :delivered(tanker, _) => {
        edit line = @latest_line(tanker) else continue
        line.end(:delivered, now)
      }
      :rejected(tanker, _) => {
        edit line = @latest_line(tanker) else continue
        line.end(:rejected, now)
        too_old = line.sources.filter(source => now - source.milked > milk.age_limit)
        line.trip.spoiled_by = too_old.map(source => source.farm)
      }
      :spilled(_, _) | :turned_back(_, _) | :washed(_) => {}
      :dryer_ran_empty | :dryer_restarted | :dryer_held => {}
    }
  }
}

fn Line.end(edit self, outcome: Outcome, now: Minute) {
  @trip.outcome = outcome
  @trip.ended = calendar.text(now)
}
