// The HTTP routes by which a dispatcher plays.
import error
import json { Json }
import server/http { Created, Reply, Request, Response, SignedIn }
import server/private_rows { Private }
import server/verbs { Verbs }
import ./access
import ./calendar
import ./district { District, Seed }
import ./roster { Routes }
import ./state { database }
import ./tankers { TankerNumber }
import ./views { DistrictView }

pub fn add_routes(edit router: http.Router<Text>) {
  router.write("POST /district", start_season)
  router.read("GET /district", show_district)
  router.write("DELETE /district", give_up_season)
  router.write("PUT /district/tankers/:tanker/routes", leave_routes)
  router.write("POST /district/skip", skip_ahead)
}

data NewSeason is Json { seed: Seed? }

fn start_season(caller: SignedIn<Text>, request: Request, new: NewSeason) -> Response {
  district = District(new.seed else Random.below(1_000_000_000))
  database.write(request, caller, (state, tx) => {
    if state.districts.has(tx.user_id) {
      fail error.conflict("you already have a district", code: "has_district")
    }

    state.districts.insert(tx.user_id, Private(tx.user_id, district))
    Created(views.of_district(district)).respond()
  })
}

fn show_district(caller: SignedIn<Text>, request: Request) -> DistrictView {
  database.read(
    request,
    state => views.of_district(access.own_district(state, access.viewer_for(caller))),
  )
}

fn give_up_season(caller: SignedIn<Text>, request: Request) -> Response {
  database.write(request, caller, (state, tx) => {
    if not state.districts.has(tx.user_id) { fail error.not_found() }
    state.districts.remove(tx.user_id)
    http.empty(204)
  })
}

// Every order that a dispatcher gives goes through here, and is answered with the district.
fn give_order(
  caller: SignedIn<Text>,
  request: Request,
  order: fn(edit District) fails error.Error,
) -> Response {
  database.write(request, caller, (state, tx) => {
    var district = access.own_district(state, access.writer_for(tx))
    if district.is_over() {
      fail error.conflict("the season is over", code: "season_over")
    }

    order(edit district)
    state.districts.put(tx.user_id, Private(tx.user_id, district))
    http.json_of(200, views.of_district(district))
  })
}

data NewRoutes is Json { routes: Routes }

fn leave_routes(
  caller: SignedIn<Text>,
  request: Request,
  tanker: TankerNumber,
  new: NewRoutes,
) -> Response {
  give_order(caller, request, district => district.leave_routes(tanker, new.routes))
}

type Hours = Int where 1 <= it <= calendar.season_days * 24
data Skip is Json { hours: Hours }

fn skip_ahead(caller: SignedIn<Text>, request: Request, skip: Skip) -> Response {
  give_order(
    caller,
    request,
    district => district.run_until(district.now + skip.hours * calendar.hour),
  )
}
