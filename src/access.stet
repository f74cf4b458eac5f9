// Who may see a district. Handlers look inside one only through these functions.
import error
import server/http
import server/private_rows { Private, Reader }
import server/saved_state { Tx }
import ./game { Game, SeasonTime }
import ./service_time { ServiceTime }
import ./state { State }

// Who is asking. The field is private, so that handlers can't read a row themselves.
pub check Viewer { reader: Reader }

pub fn Viewer.id(self) -> Str { @reader.owner }

pub fn viewer_for(caller: http.SignedIn<Text>) -> Viewer {
  claim result.reader.owner == caller.id

  Viewer { reader: private_rows.read_as(caller.id) }
}

// Who a change is for, which a handler can't set.
pub fn writer_for(tx: Tx) -> Viewer {
  claim result.reader.owner == tx.user_id

  Viewer { reader: private_rows.read_as(tx.user_id) }
}

// Returns none if it's someone else's.
pub fn read_game(viewer: Viewer, stored: Private<Game>) -> read Game? {
  claim if result is not none { stored.owner == viewer.reader.owner }

  stored.read(viewer.reader)
}

// Returns none if the viewer has no district.
fn from_saved_game<R: Owned>(state: State, viewer: Viewer, pick: fn(Game) -> R) -> R? {
  state.games.read(viewer.reader.owner, stored => {
    pick(read_game(viewer, stored) else panic("a game is stored under its owner's id"))
  })
}

// The time that the viewer's season has reached, or none if they have no district.
pub fn own_time(state: State, viewer: Viewer, now: ServiceTime) -> SeasonTime? {
  from_saved_game(state, viewer, game => game.time_at(now))
}

// The viewer's game as it was last saved. Fails with 404 if they have no district.
pub fn saved_game(state: State, viewer: Viewer) -> Game {
  error.found(from_saved_game(state, viewer, saved => copy saved))
}

// The viewer's game, played on to the `time` that `own_time` gave. If they had no district then,
// any that they have now has only just been started, and has nothing to catch up on.
pub fn own_game(state: State, viewer: Viewer, time: SeasonTime?) -> Game {
  var game = saved_game(state, viewer)
  if time is some(reached) { game.catch_up(reached) }
  game
}
