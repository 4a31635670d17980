// The stored data, and the rules that every change to it has to pass.
import server/saved_state { Tx }
import server/store
import ./access
import ./schedule { Shift, Team }

pub type State {
  pub teams: store.Table<Text, Team> = store.Table(),                                  // by name
  pub shifts: store.Table<Text, Shift, store.InMemory, ShiftIndexes> = store.Table(),  // by id
}

pub State is store.Tables

pub data ShiftIndexes { starts: store.Index<Moment> }

ShiftIndexes is store.Indexes<Text, Shift> {
  fn add_keys(edit self, _id: Text, shift: Shift) { @starts.add(shift.starts) }
}

pub const database = saved_state.Database<State>.new()

// Returns the shifts that are under way at some time from `from` until `to`, each with its id, in
// the order that they start.
pub fn State.shifts_during(self, from: Moment, to: Moment) -> List<(Text, Shift)> {
  nearby = @shifts.all_by(it => it.starts).from(from - schedule.longest_shift).before(to)
  nearby.to_list().filter(((_, shift)) => shift.ends > from)
}

pub State is saved_state.Stored {
  fn rules(before: State, after: State, edit tx: Tx) {
    // A new table won't compile until it's listed here.
    State { teams, shifts } = after

    same_schedule = teams.all_changes(before.teams, (_, _, _) => false)
      and shifts.all_changes(before.shifts, (_, _, _) => false)
    by_manager = tx.role == access.manager_role
    tx.guard_rule("only a manager changes the schedule", by_manager or same_schedule)

    teams_exist = shifts.all_new_values(before.shifts, shift => shift.team, name => teams.has(name))
      and teams.all_changes(before.teams, (_, _, team) => team is not none)
    tx.guard_rule("every shift has a team", teams_exist)
  }
}
