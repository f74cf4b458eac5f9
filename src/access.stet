// Who may see a district. Handlers look inside one only through these functions.
import error
import server/http
import server/private_rows { Private, Reader }
import server/saved_state { Tx }
import ./game { Game }
import ./state { State }

// Who is asking. The field is private, so that handlers can't read a row themselves.
pub check Viewer { reader: Reader }

pub fn Viewer.id(self) -> Str { @reader.owner }

pub fn viewer_for(caller: http.SignedIn<Text>) -> Viewer {
  claim result.reader.owner == caller.id

  Viewer { reader: private_rows.read_as(caller.id) }
}

// Who a change is for, which a handler can't set.
pub fn writer_for(tx: Tx) -> Viewer {
  claim result.reader.owner == tx.user_id

  Viewer { reader: private_rows.read_as(tx.user_id) }
}

// Returns none if it's someone else's.
pub fn read_game(viewer: Viewer, stored: Private<Game>) -> Game? {
  claim if result is not none { stored.owner == viewer.reader.owner }

  stored.read(viewer.reader)
}

// The viewer's game as it stands at `now`. Fails with 404 if they haven't started a season.
pub fn own_game(state: State, viewer: Viewer, now: Moment) -> Game {
  stored = error.found(state.games.get(viewer.reader.owner))
  var game = read_game(viewer, stored) else panic("a game is stored under its owner's id")
  game.catch_up(now)
  game
}
