// What a plan would do, worked out by playing it on a copy of the game.
import json { Json }
import ./calendar
import ./district { District, Plan }
import ./game { Game }
import ./log_view { EntryView }
import ./report { Report }
import ./run_sheet { Trip }
import ./views { DistrictView }

pub data Forecast is Json {
  from: Text,
  until: Text,
  district: DistrictView,
  report: Report,
  saving: Int,  // in dollars, against the present routes
  trouble: List<EntryView>,
  cancels: List<CancelledTrip>,
  trips: List<Trip>,
}

pub data CancelledTrip { tanker: Int, leaves: Text, farms: List<Int> }

// What the dispatcher would get by adopting `plan` now, and then skipping these minutes.
pub fn of_plan(game: Game, plan: Plan, minutes: Size) -> Forecast {
  var planned = copy game, unchanged = copy game
  planned.adopt(plan)
  cancels = cancelled_trips(game.district, planned.district)
  trips = run_sheet.skip_and_list_trips(edit planned, minutes)
  unchanged.skip(minutes)

  results = report.of_district(planned.district)
  Forecast {
    from: calendar.text(game.district.now),
    until: calendar.text(planned.district.now),
    district: views.of_district(planned),
    report: results,
    saving: report.of_district(unchanged.district).season.cost.total - results.season.cost.total,
    trouble: trouble_since(game.district, planned.district),
    cancels,
    trips,
  }
}

// This goes by position in the log and not by time, since the dryer runs empty as a minute ends. So
// the log may already have an entry for the minute that's about to be played.
fn trouble_since(earlier: District, later: District) -> List<EntryView> {
  log_view.page(later, from: earlier.log.entries.size, limit: none, only_trouble: true).entries
}

// Each trip that was overdue is either still overdue for the same tanker, or in `warnings`.
spec fn is_kept_or_listed(before: District, after: District, warnings: [CancelledTrip]) -> Bool {
  every index, tanker in before.tankers {
    every trip in tanker.roster.overdue {
      (after.tankers.get(index) is some(later) and later.roster.overdue.has(trip))
        or warnings.any(warning => {
          warning.tanker == tanker.number
            and warning.leaves == "{trip.route.leaves}"
            and warning.farms == trip.route.farms
        })
    }
  }
}

fn cancelled_trips(before: District, after: District) -> List<CancelledTrip> {
  claim is_kept_or_listed(before, after, result)

  var cancelled = List<CancelledTrip>()
  for index, tanker in before.tankers {
    for trip in tanker.roster.overdue {
      if after.tankers[index].roster.overdue.has(trip) { continue }
      cancelled.push(CancelledTrip {
        tanker: tanker.number,
        leaves: "{trip.route.leaves}",
        farms: trip.route.farms,
      })
    }
  }

  cancelled
}

// A forecast shows what the dispatcher then gets by adopting its plan and skipping ahead, and saves
// what that saves against only skipping. Nothing calls this.
pub fn comes_true(game: Game, plan: Plan, minutes: Size) -> Bool {
  claim result

  shown = of_plan(game, plan, minutes)
  var adopted = copy game, left_alone = copy game
  adopted.adopt(plan)
  adopted.skip(minutes)
  left_alone.skip(minutes)

  (outcome, otherwise) =
    (report.of_district(adopted.district), report.of_district(left_alone.district))
  already_logged = game.district.log.entries.size
  shown.from == calendar.text(game.district.now)
    and shown.until == outcome.now
    and shown.district == views.of_district(adopted)
    and shown.report == outcome
    and shown.saving == otherwise.season.cost.total - outcome.season.cost.total
    and shown.trouble
      == log_view.page(
        adopted.district,
        from: already_logged,
        limit: none,
        only_trouble: true,
      ).entries
}

// Adopting a plan drops no overdue trip that its forecast didn't warn of. Nothing calls this.
pub fn warns_of_cancelled_trips(game: Game, plan: Plan, minutes: Size) -> ProofOnly<Bool> {
  claim result

  warnings = of_plan(game, plan, minutes).cancels
  var adopted = copy game
  adopted.adopt(plan)
  proof_only(is_kept_or_listed(game.district, adopted.district, warnings))
}
