// These tests break each rule in `State.rules` on purpose. The routes never do, so nothing else
// would notice if a rule were weakened or removed.
import ./samples { add_shift, ask_to_log_off, at, date, days, office, ready }

// Returns the name of a rule that this edit breaks, or "" if it's allowed.
fn broken_by(before: State, caller: Str, role: Int, make_edit: fn(edit State)) -> Text {
  var after = copy before, tx = saved_state.fake_tx(caller, at("09:00"), role)
  make_edit(edit after)
  saved_state.run_rules(before, after, edit tx)
  if tx.broken_rule is some(rule) { "{rule.text()}" } else { "" }
}

test "only a manager changes the schedule" {
  before = office(["oak"])
  rule = "only a manager changes the schedule"
  expect broken_by(before, "mia", access.manager_role, state => {
    add_shift(edit state, "09:00", "17:00", ["ann"])
  }) == ""

  expect broken_by(before, "", 0, s => add_shift(edit s, "09:00", "17:00", ["ann"])) == rule
  expect broken_by(before, "", 0, s => s.teams.put("audit", Team { software: [] })) == rule

  away = Absence { person: "ann", starts: at("09:00"), ends: at("17:00") }
  expect broken_by(before, "", 0, s => s.absences.put("a", away)) == rule
  expect broken_by(before, "", 0, s => s.patterns.put("days", days())) == rule

  origin = Origin { pattern: "days", day: date("2027-03-01") }
  expect broken_by(before, "", 0, s => s.origins.put("ann", origin)) == rule
}

test "every shift has a team" {
  before = office(["oak"])
  rule = "every shift has a team"
  expect broken_by(before, "mia", access.manager_role, state => {
    add_shift(edit state, "09:00", "17:00", ["ann"], team: "audit")
  }) == rule

  expect broken_by(before, "mia", access.manager_role, s => s.teams.remove("returns")) == rule
}

test "nobody is on two shifts at once" {
  var before = office(["oak"])
  add_shift(edit before, "09:00", "17:00", ["ann"])
  (starts, rule) = each(("17:00", ""), ("16:59", "nobody is on two shifts at once"))
  expect broken_by(before, "mia", access.manager_role, state => {
    add_shift(edit state, starts, "18:00", ["bo", "ann"])
  }) == rule
}

// Ann's shift comes from the pattern "days".
fn office_with_pattern(starts: Str, is_changed_by_hand: Bool) -> State {
  var state = office(["oak"])
  state.patterns.put("days", days())
  add_shift(edit state, starts, "17:00", ["ann"])
  state.origins.put("ann", Origin { pattern: "days", day: date("2027-03-01"), is_changed_by_hand })

  state
}

test "a shift that its pattern has to keep is only changed by hand" {
  (starts, rule) = each(
    ("09:00:01", ""),
    ("09:00", "a shift that its pattern has to keep is only changed by hand"),
  )

  before = office_with_pattern(starts, false)
  expect broken_by(before, "mia", access.manager_role, s => s.shifts.remove("ann")) == rule
  expect broken_by(before, "mia", access.manager_role, state => {
    state.note_change_by_hand("ann")
    state.shifts.remove("ann")
  }) == ""
}

test "a pattern never forgets a change by hand" {
  (is_changed, rule) = each((false, ""), (true, "a pattern never forgets a change by hand"))
  before = office_with_pattern("10:00", is_changed)
  expect broken_by(before, "mia", access.manager_role, s => s.origins.remove("ann")) == rule
}

test "only a manager sets a host up" {
  before = office(["oak"])
  rule = "only a manager sets a host up"
  expect broken_by(before, "host:oak", access.agent_role, s => s.host_keys.put("oak", "")) == rule
  expect broken_by(before, "host:oak", access.agent_role, state => {
    _ = state.hosts.update("oak", oak => { oak.settings.places = 9 })
  }) == rule
}

fn hear_from_oak(edit state: State, now: Str, started: Str) {
  state.record_report("oak", ready(at(now), at(started)), at(now))
}

test "a host reports only for itself" {
  before = office(["oak"])
  rule = "a host reports only for itself"
  role = access.agent_role
  expect broken_by(before, "host:oak", role, s => hear_from_oak(edit s, "09:00", "08:00")) == ""
  expect broken_by(before, "host:elm", role, s => hear_from_oak(edit s, "09:00", "08:00")) == rule
}

test "only a manager asks for a log-off, and only as of now" {
  var before = office(["oak"])
  before.record_report("oak", ready(at("08:58"), at("08:00"), ["ann"]), at("08:58"))
  if each(false, true) { ask_to_log_off(edit before, "oak", "ann", at("08:58")) }

  rule = "only a manager asks for a log-off, and only as of now"
  for (caller, role, asked_at, broken) in [
    ("mia", access.manager_role, "09:00", ""),
    ("mia", access.manager_role, "09:00:01", rule),
    ("gate", access.gateway_role, "09:00", rule),
    ("host:oak", access.agent_role, "09:00", rule),
  ] {
    expect broken_by(before, caller, role, state => {
      ask_to_log_off(edit state, "oak", "ann", at(asked_at))
    }) == broken
  }
}

test "a rental is never lost, shortened or overlapped" {
  var before = office(["oak"])
  hear_from_oak(edit before, "07:30", "07:00")
  hear_from_oak(edit before, "08:30", "08:00")

  rule = "a rental is never lost, shortened or overlapped"
  role = access.agent_role
  expect broken_by(before, "host:oak", role, s => hear_from_oak(edit s, "09:00", "08:45")) == ""
  expect broken_by(before, "host:oak", role, s => s.past_rentals.clear()) == rule
  expect broken_by(before, "host:oak", role, s => s.hosts = office(["oak"]).hosts) == rule
  expect broken_by(before, "host:oak", role, state => {
    hear_from_oak(edit state, "09:00", "08:45")
    state.past_rentals.remove(("oak", at("08:00")))
  }) == rule

  for until in [at("08:15"), at("08:50")] {
    expect broken_by(before, "host:oak", role, state => {
      hear_from_oak(edit state, "09:00", "08:45")
      _ = state.past_rentals.update(("oak", at("08:00")), past => { past.until = until })
    }) == rule
  }
}

test "a rental is only filed away as it's replaced" {
  var before = office(["oak"])
  hear_from_oak(edit before, "08:30", "08:00")
  expect broken_by(before, "host:oak", access.agent_role, state => {
    latest = state.rentals_of("oak", at("09:00"))[0]
    state.past_rentals.insert(("oak", each(at("08:00"), at("07:00"))), latest)
  }) == "a rental is only filed away as it's replaced"
}

// Opens oak at 09:00, and holds a place there without asking what the team needs.
fn broken_by_hold(take before: State, person: Str, team: Str) -> Text {
  hear_from_oak(edit before, "09:00", "08:45")
  _ = before.hosts.update("oak", oak => oak.give_order(true, at("09:00")))
  broken_by(before, "gate", access.gateway_role, state => {
    _ = state.hosts.update("oak", oak => { _ = oak.hold_place(person, team, [], at("09:00")) })
  })
}

test "a place is only held on a host that can take it" {
  var before = office(["oak"])
  before.teams.put("payroll", Team { software: ["gusto"] })
  (team, rule) =
    each(("returns", ""), ("payroll", "a place is only held on a host that can take it"))
  add_shift(edit before, "09:00", "17:00", ["ann"], team)
  expect broken_by_hold(before, "ann", team) == rule
}

test "a place is only held for someone's own team" {
  var before = office(["oak"])
  before.teams.put("audit", Team { software: [] })
  add_shift(edit before, "08:00", "09:00", ["ann"])
  add_shift(edit before, "09:15", "17:00", ["bo"])
  add_shift(edit before, "09:15:01", "17:00", ["cy"])
  add_shift(edit before, "09:00", "17:00", ["di"])
  before.absences.put("a", Absence { person: "di", starts: at("09:00"), ends: at("10:00") })

  expect broken_by_hold(copy before, "bo", "returns") == ""
  (person, team) = each(
    ("bo", "audit"),
    ("ann", "returns"),
    ("cy", "returns"),
    ("di", "returns"),
    ("eve", "returns"),
  )
  expect broken_by_hold(before, person, team) == "a place is only held for someone's own team"
}
