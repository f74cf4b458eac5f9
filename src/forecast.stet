// What a plan would do, worked out by playing it on a copy of the game.
import json { Json }
import ./calendar
import ./district { District, Plan }
import ./game { Game }
import ./log_view { EntryView }
import ./report { Report }
import ./run_sheet { Trip }
import ./views { DistrictView }

pub data Forecast is Json {
  from: Text,
  until: Text,
  district: DistrictView,
  report: Report,
  saving: Int,  // in dollars, against the present routes
  trouble: List<EntryView>,
  cancels: List<CancelledTrip>,
  trips: List<Trip>,
}

pub data CancelledTrip { tanker: Int, leaves: Text, farms: List<Int> }

// What the dispatcher would get by adopting `plan` now, and then skipping these minutes.
pub fn of_plan(game: Game, plan: Plan, minutes: Size) -> Forecast {
  var planned = copy game, unchanged = copy game
  planned.adopt(plan)
  cancels = cancelled_trips(game.district, planned.district)
  trips = run_sheet.skip_and_list_trips(edit planned, minutes)
  unchanged.skip(minutes)

  results = report.of_district(planned.district)
  Forecast {
    from: calendar.text(game.district.now),
    until: calendar.text(planned.district.now),
    district: views.of_district(planned),
    report: results,
    saving: report.of_district(unchanged.district).season.cost.total - results.season.cost.total,
    trouble: trouble_since(game.district, planned.district),
    cancels,
    trips,
  }
}

// This goes by position in the log and not by time, since the dryer runs empty as a minute ends. So
// the log may already have an entry for the minute that's about to be played.
fn trouble_since(earlier: District, later: District) -> List<EntryView> {
  log_view.page(later, earlier.log.entries.size, later.log.entries.size, true).entries
}

fn cancelled_trips(before: District, after: District) -> List<CancelledTrip> {
  var cancelled = List<CancelledTrip>()
  for index, tanker in before.tankers {
    for trip in tanker.roster.overdue {
      if after.tankers[index].roster.overdue.has(trip) { continue }
      cancelled.push(CancelledTrip {
        tanker: tanker.number,
        leaves: "{trip.route.leaves}",
        farms: trip.route.farms,
      })
    }
  }

  cancelled
}
