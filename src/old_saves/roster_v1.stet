// A roster as version 1 of District saved it, with no record of when its routes fell due.
part of roster

pub data RosterV1 { routes: Routes = [], overdue: List<Route> = [] }

// Each overdue route counts as having fallen due on each of its days, before the minute `saved_at`.
pub fn RosterV1.upgraded(self, saved_at: Minute) -> Roster {
  var overdue = List<OverdueTrip>()
  for route in @overdue {
    for days_before in 0..calendar.season_days {
      minute = days_before * calendar.day + route.leaves.minutes
      if minute < saved_at and route.falls_due(minute) { queue(edit overdue, route, minute) }
    }
  }

  Roster { routes: @routes, overdue }
}
