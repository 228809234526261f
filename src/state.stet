// The stored data, and the rules that every change follows.
import json { Json }
import server/saved_state { Tx }
import server/store

// The server library's rank for an administrator, who manages accounts and has no `Role`.
pub const admin_rank = 1

pub type Role = analyst | supervisor | compliance
pub Role is Json

pub type State {
  pub roles: store.Table<Text, Role> = store.Table(),  // by member id
}

pub State is store.Tables

pub const database = saved_state.Database<State>.new()

pub State is saved_state.Stored {
  keeps_members = true

  // This runs after every change, whichever route made it. If a rule is broken, nothing is saved.
  fn rules(before: State, after: State, edit tx: Tx) {
    State { roles } = after  // A new table won't compile until it's listed here.

    given_by_admin = roles.all_changes(before.roles, (_, _, _) => tx.role >= admin_rank)
    tx.guard_rule("only an administrator gives someone a role", given_by_admin)

    // So a route can check its caller's role before its change begins, and nobody who wrote a note
    // can become the supervisor who releases it.
    tx.guard_rule("a role never changes", roles.all_old_rows(before.roles, _ => false))
  }
}
