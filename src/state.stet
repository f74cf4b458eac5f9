// The stored data, and the rules that every change to it follows.
import server/private_rows { Private }
import server/saved_state { Tx }
import server/store
import ./district { District }

// A district's key is its dispatcher's id, so each has at most one.
pub type State { pub districts: store.Table<Text, Private<District>> = store.Table() }
pub State is store.Tables

pub const database = saved_state.Database<State>.new()

// Deletes a removed member's district. The library calls it as that member.
pub fn State.remove_member(edit self, edit tx: Tx, _member_id: Str) {
  State { districts: _ } = self  // A new table won't compile until it's listed here.
  @districts.remove(tx.user_id)
}

pub State is saved_state.Stored {
  keeps_members = true

  fn rules(before: State, after: State, edit tx: Tx) {
    State { districts } = after  // A new table won't compile until it's listed here.

    only_own = districts.all_changes(before.districts, (owner, _, _) => owner == tx.user_id)
    kept_only_own = tx.keeps_rule("a dispatcher can change only their own district", only_own)
    proved require kept_only_own

    true_owner =
      districts.all_new_values(before.districts, row => row.owner, id => id == tx.user_id)
    kept_true_owner = tx.keeps_rule("a district belongs to whoever started it", true_owner)
    proved require kept_true_owner
  }
}
