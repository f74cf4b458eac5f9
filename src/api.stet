// The HTTP routes by which a dispatcher plays.
import error
import json { Json }
import server/http { Created, Reply, Request, Response, SignedIn }
import server/private_rows { Private }
import server/saved_state
import server/slots
import server/verbs { Verbs }
import ./access
import ./calendar
import ./district { Seed }
import ./forecast { Forecast }
import ./game { Game, Pace, SeasonTime }
import ./log_view { LogPage }
import ./map_view
import ./report { Report }
import ./sent { SentPlan, SentRoutes }
import ./service_time { ServiceTime }
import ./state { database }
import ./tankers { TankerNumber }
import ./timekeeper
import ./views { DistrictView }

pub fn add_routes(edit router: http.Router<Text>) {
  router.write("POST /district", start_season)
  router.read("GET /district", show_district)
  router.read("GET /district/map", show_map)
  router.read("GET /district/report", show_report)
  router.read("GET /district/log", show_log)
  router.write("POST /district/forecast", show_forecast)
  router.write("DELETE /district", give_up_season)
  router.write("PUT /district/tankers/:tanker/routes", leave_routes)
  router.write("PUT /district/routes", adopt_plan)
  router.write("PUT /district/dryer", order_dryer)
  router.write("PUT /district/clock", set_clock)
  router.write("POST /district/skip", skip_ahead)
}

data NewSeason is Json { seed: Seed? }

fn start_season(caller: SignedIn<Text>, request: Request, new: NewSeason) -> Response {
  seed = new.seed else Random.below(1_000_000_000)
  database.write(request, caller, (state, tx) => {
    if state.games.has(tx.user_id) {
      fail error.conflict("you already have a district", code: "has_district")
    }

    game = Game(seed, tx.new_id())
    state.games.insert(tx.user_id, Private(tx.user_id, game))
    Created(views.of_district(game)).respond()
  })
}

// An order takes effect from the time that it began, but reads don't see it until it's saved. One
// that played past that time meanwhile would show things that the order then undid. So a
// dispatcher's orders take turns with their reads of the clock.
fn in_turn<R: Owned, E>(caller: SignedIn<Text>, work: fn() -> R fails E) -> R {
  slots.run_when_free("district {caller.id}", () => 1, 20s, work)
    else fail error.unavailable(code: "busy")
}

// Call this in the caller's turn. It's none if they have no district.
fn time_reached(caller: SignedIn<Text>, now: ServiceTime) -> SeasonTime? {
  access.own_time(database.state(), access.viewer_for(caller), now)
}

// Reads the caller's game as it stands now. Only the clock is read in their turn, so a long look
// doesn't hold up their orders.
fn look<R: Copy + Owned>(
  caller: SignedIn<Text>,
  request: Request,
  view: pure fn(Game) -> R fails error.Error,
) -> R {
  time = in_turn(caller, () => time_reached(caller, timekeeper.now().time))
  database.read(request, state => view(access.own_game(state, access.viewer_for(caller), time)))
}

fn show_district(caller: SignedIn<Text>, request: Request) -> DistrictView {
  look(caller, request, game => views.of_district(game))
}

// The map is the same at any time, so the game isn't played on. Like any look, it waits for an
// order that's being saved.
fn show_map(caller: SignedIn<Text>, request: Request) -> Response {
  in_turn(caller, () => database.read(request, state => {
    game = access.saved_game(state, access.viewer_for(caller))
    http.text(200, map_view.draw(game.district.farms))
  }))
}

fn show_report(caller: SignedIn<Text>, request: Request) -> Report {
  look(caller, request, game => report.of_district(game.district))
}

type PageSize = Int where 1 <= it <= 1_000
data LogQuery is http.Query { from: Size = 0, limit: PageSize = 200, only_trouble: Bool = false }

fn show_log(caller: SignedIn<Text>, request: Request, query: LogQuery) -> LogPage {
  look(
    caller,
    request,
    game => log_view.page(game.district, query.from, query.limit, query.only_trouble),
  )
}

fn refuse_if_over(game: Game) {
  if game.district.is_over() {
    fail error.conflict("the season is over", code: "season_over")
  }
}

const season_hours = calendar.season_days * 24
type Hours = Int where 1 <= it <= season_hours
data Trial is Json { tankers: SentPlan?, hours: Hours? }

// This is a look. Its route is a `write` only because `two_worlds` tries more bodies on a `read`
// than a test can hold. The claim says what that verb would have: it can read the store, and can't
// change it.
fn show_forecast(caller: SignedIn<Text>, request: Request, trial: Trial) -> Forecast {
  claim never uses saved_state.Store except [saved_state.Store.state]
  claim never uses files

  plan = sent.plan(trial.tankers else [])
  minutes = (trial.hours else season_hours) * calendar.hour
  look(caller, request, game => {
    refuse_if_over(game)
    forecast.of_plan(game, plan, minutes)
  })
}

fn give_up_season(caller: SignedIn<Text>, request: Request) -> Response {
  database.write(request, caller, (state, tx) => {
    if not state.games.has(tx.user_id) { fail error.not_found() }
    state.games.remove(tx.user_id)
    http.empty(204)
  })
}

// Every order that a dispatcher gives goes through here, and is answered with the district.
fn give_order(
  caller: SignedIn<Text>,
  request: Request,
  order: fn(edit Game, ServiceTime) fails error.Error,
) -> Response {
  in_turn(caller, () => {
    now = timekeeper.now()
    time = time_reached(caller, now.time)

    // Refuse only inside the write, since a retry gets its first reply even with no district.
    response = database.write(request, caller, (state, tx) => {
      var game = access.own_game(state, access.writer_for(tx), time)
      refuse_if_over(game)
      order(edit game, now.time)
      state.games.put(tx.user_id, Private(tx.user_id, game))
      state.record(now)  // so that no restart goes back to before this order
      http.json_of(200, views.of_district(game))
    })

    timekeeper.note_saved()
    response
  })
}

data NewRoutes is Json { routes: SentRoutes }

fn leave_routes(
  caller: SignedIn<Text>,
  request: Request,
  tanker: TankerNumber,
  new: NewRoutes,
) -> Response {
  give_order(caller, request, (game, _) => game.leave_routes(tanker, sent.routes(new.routes)))
}

data NewPlan is Json { tankers: SentPlan }

fn adopt_plan(caller: SignedIn<Text>, request: Request, new: NewPlan) -> Response {
  give_order(caller, request, (game, _) => game.adopt(sent.plan(new.tankers)))
}

data DryerOrder is Json { run: Bool }

fn order_dryer(caller: SignedIn<Text>, request: Request, order: DryerOrder) -> Response {
  give_order(caller, request, (game, _) => {
    game.order_dryer(order.run) catch refusal {
      fail match refusal {
        :no_milk => error.conflict("the silo is empty", code: "no_milk")
        :still_cleaning => error.conflict("the dryer is being cleaned", code: "still_cleaning")
      }
    }
  })
}

data Skip is Json { hours: Hours }

fn skip_ahead(caller: SignedIn<Text>, request: Request, skip: Skip) -> Response {
  give_order(caller, request, (game, _) => game.skip(skip.hours * calendar.hour))
}

data NewPace is Json { pace: Pace }

fn set_clock(caller: SignedIn<Text>, request: Request, new: NewPace) -> Response {
  give_order(caller, request, (game, now) => game.set_pace(new.pace, now))
}
