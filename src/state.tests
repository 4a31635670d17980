// These tests break each rule in `State.rules` on purpose. The routes never do, so nothing else
// would notice if a rule were weakened or removed.
import ./samples { at }

fn office() -> State {
  var state = State {}
  state.teams.put("returns", Team { software: ["lacerte"] })
  state.hosts.put("oak", Host(samples.settings(2)))
  state
}

// Returns the name of a rule that this edit breaks, or "" if it's allowed.
fn broken_by(before: State, caller: Str, role: Int, make_edit: fn(edit State)) -> Text {
  var after = copy before, tx = saved_state.fake_tx(caller, at("09:00"), role)
  make_edit(edit after)
  saved_state.run_rules(before, after, edit tx)
  if tx.broken_rule is some(rule) { "{rule.text()}" } else { "" }
}

fn add_shift(edit state: State, team: Str) {
  state.shifts.put("s", Shift { team, starts: at("09:00"), ends: at("17:00"), people: ["ann"] })
}

test "only a manager changes the schedule" {
  rule = "only a manager changes the schedule"
  expect broken_by(office(), "mia", access.manager_role, s => add_shift(edit s, "returns")) == ""
  expect broken_by(office(), "", 0, s => add_shift(edit s, "returns")) == rule
  expect broken_by(office(), "", 0, s => s.teams.put("audit", Team { software: [] })) == rule
}

test "every shift has a team" {
  rule = "every shift has a team"
  expect broken_by(office(), "mia", access.manager_role, s => add_shift(edit s, "audit")) == rule
  expect broken_by(office(), "mia", access.manager_role, s => s.teams.remove("returns")) == rule
}

test "only a manager sets a host up" {
  rule = "only a manager sets a host up"
  expect broken_by(office(), "host:oak", access.agent_role, s => s.host_keys.put("oak", "")) == rule
  expect broken_by(office(), "host:oak", access.agent_role, state => {
    _ = state.hosts.update("oak", oak => { oak.settings.places = 9 })
  }) == rule
}
