// The routes that a dispatcher leaves for one tanker, and which of them it drives next.
import server/store
import ./calendar { Day, Minute, TimeOfDay }
import ./farms { FarmNumber, farm_count }

part old_saves/roster_v1

pub type Stops = List<FarmNumber>
  where 1 <= it.size <= farm_count and Set.of(it).size == it.size,
    "must list one or more farms, once each"

pub type Days = List<Day> where 1 <= it.size <= calendar.season_days

// A trip from the plant, round some farms in order, and back. With no `days`, it's driven daily.
pub data Route { leaves: TimeOfDay, farms: Stops, days: Days? = none }

// This is enough for a different route every three hours of the season.
pub const max_routes = 112

pub type Routes = List<Route> where it.size <= max_routes

fn Route.falls_due(self, now: Minute) -> Bool {
  if @leaves.minutes != calendar.time_of_day(now) { return false }
  days = @days else return true
  days.any(day => day == calendar.day_of(now))
}

// Compare routes by this and not by `==`, since their days make no difference.
fn Route.is_same_trip(self, other: Route) -> Bool {
  @leaves == other.leaves and @farms == other.farms
}

// A trip that's waiting for its tanker.
pub data OverdueTrip {
  route: Route,            // as it was when it first fell due
  fell_due: List<Minute>,  // each time during this wait
}

fn OverdueTrip.is_kept_by(self, route: Route) -> Bool {
  route.is_same_trip(@route) and @fell_due.any(minute => route.falls_due(minute))
}

pub type Roster {
  pub readonly routes: Routes = [],
  pub readonly overdue: List<OverdueTrip> = [],  // earliest first
}

pub Roster is store.Row
pub Roster is Equal

pub fn Roster.new() -> Roster { Roster {} }

// These three are only for proofs, and share no code with the roster.
spec fn go_alike(one: Route, other: Route) -> Bool {
  one.leaves == other.leaves and one.farms == other.farms
}

spec fn is_timetabled(route: Route, minute: Int) -> Bool {
  minute.floor_mod(24 * 60) == route.leaves.minutes and match route.days {
    some(days) => any day in days { day == minute.floor_div(24 * 60) + 1 }
    none => true
  }
}

spec fn has_no_trip_twice(overdue: [OverdueTrip]) -> Bool {
  every i, trip in overdue {
    every j in 0..i { not go_alike(overdue[j].route, trip.route) }
  }
}

// An overdue trip keeps its turn if the new routes have it on any day on which it fell due.
pub fn Roster.replace_routes(edit self, take routes: Routes) {
  claim if has_no_trip_twice(old @overdue) { has_no_trip_twice(@overdue) }

  // No trip is lost unless it, or its day, is taken out of the routes.
  claim every trip in old @overdue {
    every route in @routes {
      if go_alike(route, trip.route) and trip.fell_due.any(minute => is_timetabled(route, minute)) {
        @overdue.has(trip)
      }
    }
  }

  @overdue.retain(trip => routes.any(route => trip.is_kept_by(route)))
  @routes = routes
}

pub fn Roster.note_due_routes(edit self, now: Minute) {
  claim if has_no_trip_twice(old @overdue) { has_no_trip_twice(@overdue) }

  // The trips that were waiting keep their places, and each that falls due is in the queue.
  claim every i, trip in old @overdue { @overdue.get(i)?.route == trip.route }
  claim every route in @routes {
    if is_timetabled(route, now) {
      any trip in @overdue { go_alike(route, trip.route) and trip.fell_due.has(now) }
    }
  }

  for route in @routes {
    if route.falls_due(now) { queue(edit @overdue, route, now) }
  }
}

// A trip that falls due again before it has been driven is still only driven once.
fn queue(edit overdue: List<OverdueTrip>, route: Route, now: Minute) {
  match overdue.find_where(trip => trip.route.is_same_trip(route)) {
    some(place) => overdue[place].fell_due.push_unique(now)
    none => overdue.push(OverdueTrip { route, fell_due: [now] })
  }
}

pub fn Roster.take_next(edit self) -> Route? {
  if @overdue.is_empty() { none } else { @overdue.remove(0).route }
}
