// The routes that a dispatcher leaves for one tanker, and which of them it drives next.
import server/store
import ./calendar { Day, Minute, TimeOfDay }
import ./farms { FarmNumber, farm_count }

pub type Stops = List<FarmNumber>
  where 1 <= it.size <= farm_count and Set.of(it).size == it.size,
    "must list one or more farms, once each"

pub type Days = List<Day> where 1 <= it.size <= calendar.season_days

// A trip from the plant, round some farms in order, and back. With no `days`, it's driven daily.
pub data Route { leaves: TimeOfDay, farms: Stops, days: Days? = none }

// This is enough for a different route every three hours of the season.
pub type Routes = List<Route> where it.size <= 112

fn Route.falls_due(self, now: Minute) -> Bool {
  if @leaves.minutes != calendar.time_of_day(now) { return false }
  days = @days else return true
  days.any(day => day == calendar.day_of(now))
}

// A bit for each day on which it's driven, with day 1's the lowest.
fn Route.day_bits(self) -> Int {
  days = @days else return (1 << calendar.season_days) - 1
  var bits = 0
  for day in days { bits |= 1 << (day - 1) }
  bits
}

// Compare routes by this and not by `==`, since the same days can be written in many ways.
fn Route.is_among(self, routes: [Route]) -> Bool {
  bits = @day_bits()
  routes.any(
    other => other.leaves == @leaves and other.farms == @farms and other.day_bits() == bits
  )
}

pub type Roster {
  pub readonly routes: Routes = [],
  pub readonly overdue: List<Route> = [],  // fell due while the tanker was busy, earliest first
}

pub Roster is store.Row
pub Roster is Equal

pub fn Roster.new() -> Roster { Roster {} }

// An overdue route keeps its turn if it's still among the new ones.
pub fn Roster.replace_routes(edit self, take routes: Routes) {
  @overdue.retain(route => route.is_among(routes))
  @routes = routes
}

// A route that falls due again before it has been driven is still only driven once.
pub fn Roster.note_due_routes(edit self, now: Minute) {
  for route in @routes {
    if route.falls_due(now) and not route.is_among(@overdue) { @overdue.push(route) }
  }
}

pub fn Roster.take_next(edit self) -> Route? {
  if @overdue.is_empty() { none } else { @overdue.remove(0) }
}
