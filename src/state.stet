// The stored data, and the rules that every change to it follows.
import server/private_rows { Private }
import server/saved_state { Tx }
import server/store
import ./access
import ./game { Game }
import ./service_time { Stamp }

pub type State {
  // A game's key is its dispatcher's id, so each has at most one.
  pub games: store.Table<Text, Private<Game>> = store.Table(),
  pub readonly stamp: Stamp? = none,  // the service's time as it was last saved
}

pub State is store.Tables

pub const database = saved_state.Database<State>.new()

// Changes may be saved in another order than their stamps were taken in, so this keeps the latest.
pub fn State.record(edit self, stamp: Stamp) {
  if @stamp is some(saved) and saved.time.counted > stamp.time.counted { return }
  @stamp = stamp
}

// Deletes a removed member's district. The library calls it as that member.
pub fn State.remove_member(edit self, edit tx: Tx, _member_id: Str) {
  State { games: _, stamp: _ } = self  // A new table won't compile until it's listed here.
  @games.remove(tx.user_id)
}

pub State is saved_state.Stored {
  keeps_members = true

  fn rules(before: State, after: State, edit tx: Tx) {
    State { games, stamp: _ } = after  // A new table won't compile until it's listed here.

    only_own = games.all_changes(before.games, (owner, _, _) => owner == tx.user_id)
    kept_only_own = tx.keeps_rule("a dispatcher can change only their own district", only_own)
    proved require kept_only_own

    true_owner = games.all_new_values(before.games, row => row.owner, id => id == tx.user_id)
    kept_true_owner = tx.keeps_rule("a district belongs to whoever started it", true_owner)
    proved require kept_true_owner

    viewer = access.writer_for(tx)
    past_is_fixed = games.all_changes(before.games, (_, old_row, new_row) => {
      later = access.read_game(viewer, new_row else return true) else return false
      earlier = access.read_game(viewer, old_row else return true) else return false
      later.district.follows(earlier.district)
    })

    kept_past = tx.keeps_rule("what has happened in a district stays as it was", past_is_fixed)
    proved require kept_past
  }
}
