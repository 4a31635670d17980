// These tests break each rule in `State.rules` on purpose. The routes never do, so nothing else
// would notice if a rule were weakened or removed.
import ./samples { at }

fn office() -> State { samples.office(["oak"]) }

// Returns the name of a rule that this edit breaks, or "" if it's allowed.
fn broken_by(before: State, caller: Str, role: Int, make_edit: fn(edit State)) -> Text {
  var after = copy before, tx = saved_state.fake_tx(caller, at("09:00"), role)
  make_edit(edit after)
  saved_state.run_rules(before, after, edit tx)
  if tx.broken_rule is some(rule) { "{rule.text()}" } else { "" }
}

fn add_shift(edit state: State, team: Str) {
  state.shifts.put("s", Shift { team, starts: at("09:00"), ends: at("17:00"), people: ["ann"] })
}

test "only a manager changes the schedule" {
  rule = "only a manager changes the schedule"
  expect broken_by(office(), "mia", access.manager_role, s => add_shift(edit s, "returns")) == ""
  expect broken_by(office(), "", 0, s => add_shift(edit s, "returns")) == rule
  expect broken_by(office(), "", 0, s => s.teams.put("audit", Team { software: [] })) == rule
}

test "every shift has a team" {
  rule = "every shift has a team"
  expect broken_by(office(), "mia", access.manager_role, s => add_shift(edit s, "audit")) == rule
  expect broken_by(office(), "mia", access.manager_role, s => s.teams.remove("returns")) == rule
}

test "only a manager sets a host up" {
  rule = "only a manager sets a host up"
  expect broken_by(office(), "host:oak", access.agent_role, s => s.host_keys.put("oak", "")) == rule
  expect broken_by(office(), "host:oak", access.agent_role, state => {
    _ = state.hosts.update("oak", oak => { oak.settings.places = 9 })
  }) == rule
}

fn hear_from_oak(edit state: State, now: Str, started: Str) {
  state.record_report("oak", samples.ready(at(now), at(started)), at(now))
}

test "a host reports only for itself" {
  rule = "a host reports only for itself"
  role = access.agent_role
  expect broken_by(office(), "host:oak", role, s => hear_from_oak(edit s, "09:00", "08:00")) == ""
  expect broken_by(office(), "host:elm", role, s => hear_from_oak(edit s, "09:00", "08:00")) == rule
}

test "a rental is never lost, shortened or overlapped" {
  var before = office()
  hear_from_oak(edit before, "07:30", "07:00")
  hear_from_oak(edit before, "08:30", "08:00")

  rule = "a rental is never lost, shortened or overlapped"
  role = access.agent_role
  expect broken_by(before, "host:oak", role, s => hear_from_oak(edit s, "09:00", "08:45")) == ""
  expect broken_by(before, "host:oak", role, s => s.past_rentals.clear()) == rule
  expect broken_by(before, "host:oak", role, s => s.hosts = office().hosts) == rule
  expect broken_by(before, "host:oak", role, state => {
    hear_from_oak(edit state, "09:00", "08:45")
    state.past_rentals.remove(("oak", at("08:00")))
  }) == rule

  for until in [at("08:15"), at("08:50")] {
    expect broken_by(before, "host:oak", role, state => {
      hear_from_oak(edit state, "09:00", "08:45")
      _ = state.past_rentals.update(("oak", at("08:00")), past => { past.until = until })
    }) == rule
  }
}

test "a rental is only filed away as it's replaced" {
  var before = office()
  hear_from_oak(edit before, "08:30", "08:00")
  expect broken_by(before, "host:oak", access.agent_role, state => {
    latest = state.rentals_of("oak")[0]
    state.past_rentals.insert(("oak", each(at("08:00"), at("07:00"))), latest)
  }) == "a rental is only filed away as it's replaced"
}

type Minutes = Int where 1 <= it <= 150

// How a machine was really used, and how well its agent told of it.
data Use { minutes_on: Minutes, minutes_off: Minutes, is_seen_on: Bool, is_told_twice: Bool }

test "the hours charged are the hours that the provider would bill" (uses: List<Use>, cut: u16) {
  var state = office(), now: Moment = at("00:00"), billed = 0
  for use in uses {
    (started, stopped) = (now, now + use.minutes_on * 1m)
    var hour_starts = started
    while hour_starts < stopped {
      billed += 1
      hour_starts += 1h
    }

    if use.is_seen_on {
      state.record_report("oak", samples.ready(started + 30s, started), started + 30s)
    }

    for delay in if use.is_told_twice { [1s, 2s] } else { [1s, 1s] } {
      news = Report { ..samples.off(stopped + delay), started_at: started, stopped_at: stopped }
      state.record_report("oak", news, news.at) catch :stale {}
    }

    now = stopped + use.minutes_off * 1m
  }

  (from, middle) = (at("00:00"), min(at("00:00") + Int(cut) * 1m, now))
  rentals = state.rentals_of("oak")
  expect billing.charge(rentals, from, middle, now).0 + billing.charge(rentals, middle, now, now).0
    == billed
}

test "a place is only held on a host that can take it" {
  var before = office()
  before.teams.put("payroll", Team { software: ["gusto"] })
  hear_from_oak(edit before, "09:00", "08:45")
  _ = before.hosts.update("oak", oak => oak.give_order(true, at("09:00")))

  (team, rule) =
    each(("returns", ""), ("payroll", "a place is only held on a host that can take it"))
  expect broken_by(before, "gate", access.gateway_role, state => {
    _ = state.hosts.update("oak", oak => { _ = oak.hold_place("ann", team, [], at("09:00")) })
  }) == rule
}

// Each report is paired with when it comes, by the service's clock.
fn hours_after(reports: [(Str, Report)]) -> Int {
  var state = office()
  for (now, news) in reports { state.record_report("oak", news, at(now)) }
  billing.charge(
    state.rentals_of("oak"),
    at("00:00"),
    at("23:00"),
    at(reports[reports.size - 1].0),
  ).0
}

fn on(clock: Str, started: Str) -> Report { samples.ready(at(clock), at(started)) }

fn stopped(clock: Str, started: Str, until: Str) -> Report {
  Report { ..samples.off(at(clock)), started_at: at(started), stopped_at: at(until) }
}

test "an agent whose clock is ahead neither adds an hour nor hides a restart" {
  last_on = ("09:59", on("10:01", "09:00"))
  expect hours_after([last_on]) == 1
  expect hours_after([last_on, ("10:00", stopped("10:02", "09:00", "09:59:30"))]) == 1
  expect hours_after([last_on, ("09:59:40", samples.off(at("10:01:40")))]) == 1
  expect hours_after([("09:30", on("09:32", "09:00")), ("09:32", on("09:34", "09:31"))]) == 2
}

test "the provider's stop replaces what the reports suggested, whether it's earlier or later" {
  (stop, hours) = each(("09:59:30", 1), ("10:00:30", 2))
  first = ("09:50", on("09:50", "09:00"))
  stand_in = each(
    ("09:59", samples.off(at("09:59"))),
    ("10:01", samples.off(at("10:01"))),
    ("10:01", on("10:01", "09:00")),
  )

  expect hours_after([first, stand_in, ("10:05", stopped("10:05", "09:00", stop))]) == hours
}

test "a stop can't take back more than the last ten minutes that a machine was seen on" {
  last = ("17:30", stopped("17:30", "09:00", "09:05"))
  expect hours_after([("17:10", on("17:10", "09:00")), last]) == 8
  expect hours_after([("17:10:01", on("17:10:01", "09:00")), last]) == 9
  expect hours_after([("17:01", stopped("17:01", "09:00", "17:00:01")), last]) == 9
}

test "a start that's corrected just after it was given is the same rental" {
  expect hours_after([("09:00:30", on("08:58:30", "09:00")), ("09:01", on("08:59", "09:00:02"))])
    == 1
}
