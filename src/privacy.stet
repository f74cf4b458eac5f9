// Proves that one dispatcher's district makes no difference to what another is shown. Nothing calls
// this code.
import error
import server/private_rows { Private }
import ./access { Viewer }
import ./game { Game, SeasonTime }
import ./service_time { ServiceTime }
import ./state { State }

type Outcome = shown(time: SeasonTime?, saved: Game, played_on: Game) | refused(error.Error)

fn outcome(state: State, viewer: Viewer, now: ServiceTime) -> Outcome {
  time = access.own_time(state, viewer, now)
  played_on = access.own_game(state, viewer, time) catch refusal { return :refused(refusal) }
  saved = access.saved_game(state, viewer) catch refusal { return :refused(refusal) }
  :shown(time, saved, played_on)
}

// Every look and every order starts from `own_time` and `own_game`, or from `saved_game`. Whether
// someone else starts, changes or gives up a district, those return the same time and game, or the
// same refusal.
pub fn other_districts_stay_hidden(
  edit state: State,
  viewer: Viewer,
  now: ServiceTime,
  other_id: Str,
  other_game: Private<Game>?,
) -> ProofOnly<Bool> fails nothing {
  claim result

  if other_id == viewer.id() { return proof_only(true) }
  before = outcome(state, viewer, now)
  if other_game is some(stored) {
    state.games.put(other_id, stored)
  } else {
    state.games.remove(other_id)
  }

  after = outcome(state, viewer, now)
  proof_only(identical(before, after))
}
