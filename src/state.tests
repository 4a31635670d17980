// These tests break each rule in `State.rules` on purpose. The routes never do, so nothing else
// would notice if a rule were weakened or removed.
import ./samples { at }

fn office() -> State { samples.office(["oak"]) }

// Returns the name of a rule that this edit breaks, or "" if it's allowed.
fn broken_by(before: State, caller: Str, role: Int, make_edit: fn(edit State)) -> Text {
  var after = copy before, tx = saved_state.fake_tx(caller, at("09:00"), role)
  make_edit(edit after)
  saved_state.run_rules(before, after, edit tx)
  if tx.broken_rule is some(rule) { "{rule.text()}" } else { "" }
}

fn add_shift(edit state: State, team: Str) {
  state.shifts.put("s", Shift { team, starts: at("09:00"), ends: at("17:00"), people: ["ann"] })
}

test "only a manager changes the schedule" {
  rule = "only a manager changes the schedule"
  expect broken_by(office(), "mia", access.manager_role, s => add_shift(edit s, "returns")) == ""
  expect broken_by(office(), "", 0, s => add_shift(edit s, "returns")) == rule
  expect broken_by(office(), "", 0, s => s.teams.put("audit", Team { software: [] })) == rule
}

test "every shift has a team" {
  rule = "every shift has a team"
  expect broken_by(office(), "mia", access.manager_role, s => add_shift(edit s, "audit")) == rule
  expect broken_by(office(), "mia", access.manager_role, s => s.teams.remove("returns")) == rule
}

test "only a manager sets a host up" {
  rule = "only a manager sets a host up"
  expect broken_by(office(), "host:oak", access.agent_role, s => s.host_keys.put("oak", "")) == rule
  expect broken_by(office(), "host:oak", access.agent_role, state => {
    _ = state.hosts.update("oak", oak => { oak.settings.places = 9 })
  }) == rule
}

fn hear_from_oak(edit state: State, now: Str, started: Str) {
  state.record_report("oak", samples.ready(at(now), at(started)), at(now))
}

test "a host reports only for itself" {
  rule = "a host reports only for itself"
  role = access.agent_role
  expect broken_by(office(), "host:oak", role, s => hear_from_oak(edit s, "09:00", "08:00")) == ""
  expect broken_by(office(), "host:elm", role, s => hear_from_oak(edit s, "09:00", "08:00")) == rule
}

test "a rental is never lost, shortened or overlapped" {
  var before = office()
  hear_from_oak(edit before, "07:30", "07:00")
  hear_from_oak(edit before, "08:30", "08:00")

  rule = "a rental is never lost, shortened or overlapped"
  role = access.agent_role
  expect broken_by(before, "host:oak", role, s => hear_from_oak(edit s, "09:00", "08:45")) == ""
  expect broken_by(before, "host:oak", role, s => s.past_rentals.clear()) == rule
  expect broken_by(before, "host:oak", role, s => s.hosts = office().hosts) == rule
  expect broken_by(before, "host:oak", role, state => {
    hear_from_oak(edit state, "09:00", "08:45")
    state.past_rentals.remove(("oak", at("08:00")))
  }) == rule

  for until in [at("08:15"), at("08:50")] {
    expect broken_by(before, "host:oak", role, state => {
      hear_from_oak(edit state, "09:00", "08:45")
      _ = state.past_rentals.update(("oak", at("08:00")), past => { past.until = until })
    }) == rule
  }
}

test "a rental is only filed away as it's replaced" {
  var before = office()
  hear_from_oak(edit before, "08:30", "08:00")
  expect broken_by(before, "host:oak", access.agent_role, state => {
    latest = state.rentals_of("oak")[0]
    state.past_rentals.insert(("oak", each(at("08:00"), at("07:00"))), latest)
  }) == "a rental is only filed away as it's replaced"
}

type Minutes = Int where 1 <= it <= 150

// How a machine was really used, and how well its agent told of it.
data Use { minutes_on: Minutes, minutes_off: Minutes, is_seen_on: Bool, is_told_twice: Bool }

test "the hours charged are the hours that the provider would bill" (uses: List<Use>, cut: u16) {
  var state = office(), now: Moment = at("00:00"), billed = 0
  for use in uses {
    (started, stopped) = (now, now + use.minutes_on * 1m)
    var hour_starts = started
    while hour_starts < stopped {
      billed += 1
      hour_starts += 1h
    }

    if use.is_seen_on {
      state.record_report("oak", samples.ready(started + 30s, started), started + 30s)
    }

    for delay in if use.is_told_twice { [1s, 2s] } else { [1s, 1s] } {
      news = Report { ..samples.off(stopped + delay), started_at: started, stopped_at: stopped }
      state.record_report("oak", news, news.at) catch :stale {}
    }

    now = stopped + use.minutes_off * 1m
  }

  (from, middle) = (at("00:00"), min(at("00:00") + Int(cut) * 1m, now))
  rentals = state.rentals_of("oak")
  expect billing.charge(rentals, from, middle, now).0 + billing.charge(rentals, middle, now, now).0
    == billed
}

test "a place is only held on a host that can take it" {
  var before = office()
  before.teams.put("payroll", Team { software: ["gusto"] })
  hear_from_oak(edit before, "09:00", "08:45")
  _ = before.hosts.update("oak", oak => oak.give_order(true, at("09:00")))

  (team, rule) =
    each(("returns", ""), ("payroll", "a place is only held on a host that can take it"))
  expect broken_by(before, "gate", access.gateway_role, state => {
    _ = state.hosts.update("oak", oak => { _ = oak.hold_place("ann", team, [], at("09:00")) })
  }) == rule
}
