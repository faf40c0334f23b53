// The stored data, and the rules that every change to it has to pass.
import json { Json }
import server/saved_state { Tx }
import server/store

pub type Role = operator | lab | metallurgist | customer
pub Role is Json

// The rank, in server/members, of those who manage accounts. They have no Role.
pub const admin_rank = 1

const name_bytes = ascii_set_where(c => c is 'a'..='z' | 'A'..='Z' | '0'..='9' | '-' | '_' | '.')

// What people call a piece, a kind of test or a process. It can stand in a path as it is.
pub type Name = Text
  where 1 <= it.size <= 64,
    not it.starts_with("."), "can't begin with a dot",
    it.bytes.all(byte => name_bytes.has(byte)), "may only have letters, digits, -, _ and ."

// A kind of test. If it's required, every length of steel needs one.
pub data Kind { is_required: Bool }

pub data MillProcess { invalidates: List<Name> }

pub type State {
  pub roles: store.Table<Text, Role> = store.Table(),  // by member id
  pub kinds: store.Table<Text, Kind> = store.Table(),
  pub processes: store.Table<Text, MillProcess> = store.Table(),
}

pub State is store.Tables

pub const database = saved_state.Database<State>.new()

pub State is saved_state.Stored {
  keeps_members = true

  // Routes give their own refusals. These rules are for the day that one of them has a bug.
  fn rules(before: State, after: State, edit tx: Tx) {
    State { roles, kinds, processes } = after
    role = before.roles.get(tx.user_id)

    by_admin = roles.all_changes(before.roles, (_, _, _) => tx.role >= admin_rank)
    tx.guard_rule("only an admin gives roles", by_admin)

    by_metallurgist = kinds.all_changes(before.kinds, (_, _, _) => role == :metallurgist)
      and processes.all_changes(before.processes, (_, _, _) => role == :metallurgist)
    tx.guard_rule("only a metallurgist declares kinds and processes", by_metallurgist)

    still_declared = kinds.all_changes(before.kinds, (_, _, kind) => kind is not none)
      and processes.all_changes(before.processes, (_, _, process) => process is not none)
    tx.guard_rule("a kind or a process is never removed", still_declared)
  }
}
