// The stored data, and the rules that every change to it has to pass.
import json { Json }
import server/saved_state { Tx }
import server/store

pub type Role = operator | lab | metallurgist | customer
pub Role is Json

// The rank, in server/members, of those who manage accounts. They have no Role.
pub const admin_rank = 1

pub type State {
  pub roles: store.Table<Text, Role> = store.Table(),  // by member id
}

pub State is store.Tables

pub const database = saved_state.Database<State>.new()

pub State is saved_state.Stored {
  keeps_members = true

  // Routes give their own refusals. These rules are for the day that one of them has a bug.
  fn rules(before: State, after: State, edit tx: Tx) {
    State { roles } = after

    by_admin = roles.all_changes(before.roles, (_, _, _) => tx.role >= admin_rank)
    tx.guard_rule("only an admin gives roles", by_admin)
  }
}
