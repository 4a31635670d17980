// The stored data, and the rules that every change to it has to pass.
import server/saved_state { Tx }
import server/store
import ./access
import ./schedule { Team }

pub type State { pub teams: store.Table<Text, Team> = store.Table() }
pub State is store.Tables

pub const database = saved_state.Database<State>.new()

pub State is saved_state.Stored {
  fn rules(before: State, after: State, edit tx: Tx) {
    // A new table won't compile until it's listed here.
    State { teams } = after

    same_schedule = teams.all_changes(before.teams, (_, _, _) => false)
    by_manager = tx.role == access.manager_role
    tx.guard_rule("only a manager changes the schedule", by_manager or same_schedule)
  }
}
