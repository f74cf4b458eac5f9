// Who may see a district. Handlers look inside one only through these functions.
import error
import server/http
import server/private_rows { Reader }
import server/saved_state { Tx }
import ./district { District }
import ./state { State }

// Who is asking. The field is private, so that handlers can't read a row themselves.
pub check Viewer { reader: Reader }

pub fn viewer_for(caller: http.SignedIn<Text>) -> Viewer {
  claim result.reader.owner == caller.id

  Viewer { reader: private_rows.read_as(caller.id) }
}

// Who a change is for, which a handler can't set.
pub fn writer_for(tx: Tx) -> Viewer {
  claim result.reader.owner == tx.user_id

  Viewer { reader: private_rows.read_as(tx.user_id) }
}

// Fails with 404 if the viewer hasn't started a season.
pub fn own_district(state: State, viewer: Viewer) -> District {
  stored = error.found(state.districts.get(viewer.reader.owner))
  stored.read(viewer.reader) else panic("a district is stored under its owner's id")
}
