// These tests break each rule in `State.rules` on purpose. The routes never do, so nothing else
// would notice if a rule were weakened or removed.
import ./costs
import ./forecast
import ./outlook
import ./samples { add_shift, ask_to_log_off, at, date, days, off, office, ready, stopped }
import ./terms { Time }

// Returns the name of a rule that this edit breaks, or "" if it's allowed.
fn broken_by(before: State, caller: Str, role: Int, make_edit: fn(edit State)) -> Text {
  var after = copy before, tx = saved_state.fake_tx(caller, at("09:00"), role)
  make_edit(edit after)
  saved_state.run_rules(before, after, edit tx)
  if tx.broken_rule is some(rule) { "{rule.text()}" } else { "" }
}

test "only a manager changes the schedule" {
  before = office(["oak"])
  rule = "only a manager changes the schedule"
  expect broken_by(before, "mia", access.manager_role, state => {
    add_shift(edit state, "09:00", "17:00", ["ann"])
  }) == ""

  expect broken_by(before, "", 0, s => add_shift(edit s, "09:00", "17:00", ["ann"])) == rule
  expect broken_by(before, "", 0, s => s.teams.put("audit", Team { software: [] })) == rule

  away = Absence { person: "ann", starts: at("09:00"), ends: at("17:00") }
  expect broken_by(before, "", 0, s => s.absences.put("a", away)) == rule
  expect broken_by(before, "", 0, s => s.patterns.put("days", days())) == rule

  origin = Origin { pattern: "days", day: date("2027-03-01") }
  expect broken_by(before, "", 0, s => s.origins.put("ann", origin)) == rule
}

test "every shift has a team" {
  before = office(["oak"])
  rule = "every shift has a team"
  expect broken_by(before, "mia", access.manager_role, state => {
    add_shift(edit state, "09:00", "17:00", ["ann"], team: "audit")
  }) == rule

  expect broken_by(before, "mia", access.manager_role, s => s.teams.remove("returns")) == rule
}

test "nobody is on two shifts at once" {
  var before = office(["oak"])
  add_shift(edit before, "09:00", "17:00", ["ann"])
  (starts, rule) = each(("17:00", ""), ("16:59", "nobody is on two shifts at once"))
  expect broken_by(before, "mia", access.manager_role, state => {
    add_shift(edit state, starts, "18:00", ["bo", "ann"])
  }) == rule
}

// Ann's shift comes from the pattern "days".
fn office_with_pattern(starts: Str, is_changed_by_hand: Bool) -> State {
  var state = office(["oak"])
  state.patterns.put("days", days())
  add_shift(edit state, starts, "17:00", ["ann"])
  state.origins.put("ann", Origin { pattern: "days", day: date("2027-03-01"), is_changed_by_hand })

  state
}

test "a shift that its pattern has to keep is only changed by hand" {
  (starts, rule) = each(
    ("09:00:01", ""),
    ("09:00", "a shift that its pattern has to keep is only changed by hand"),
  )

  before = office_with_pattern(starts, false)
  expect broken_by(before, "mia", access.manager_role, s => s.shifts.remove("ann")) == rule
  expect broken_by(before, "mia", access.manager_role, state => {
    state.note_change_by_hand("ann")
    state.shifts.remove("ann")
  }) == ""
}

test "a pattern never forgets a change by hand" {
  (is_changed, rule) = each((false, ""), (true, "a pattern never forgets a change by hand"))
  before = office_with_pattern("10:00", is_changed)
  expect broken_by(before, "mia", access.manager_role, s => s.origins.remove("ann")) == rule
}

test "only a manager sets a host up" {
  before = office(["oak"])
  rule = "only a manager sets a host up"
  expect broken_by(before, "host:oak", access.agent_role, s => s.host_keys.put("oak", "")) == rule
  expect broken_by(before, "host:oak", access.agent_role, state => {
    _ = state.hosts.update("oak", oak => { oak.settings.places = 9 })
  }) == rule
}

fn hear_from_oak(edit state: State, now: Str, started: Str) {
  state.record_report("oak", ready(at(now), at(started)), at(now))
}

test "a host reports only for itself" {
  before = office(["oak"])
  rule = "a host reports only for itself"
  role = access.agent_role
  expect broken_by(before, "host:oak", role, s => hear_from_oak(edit s, "09:00", "08:00")) == ""
  expect broken_by(before, "host:elm", role, s => hear_from_oak(edit s, "09:00", "08:00")) == rule
}

test "only a manager asks for a log-off, and only as of now" {
  var before = office(["oak"])
  before.record_report("oak", ready(at("08:58"), at("08:00"), ["ann"]), at("08:58"))
  if each(false, true) { ask_to_log_off(edit before, "oak", "ann", at("08:58")) }

  rule = "only a manager asks for a log-off, and only as of now"
  for (caller, role, asked_at, broken) in [
    ("mia", access.manager_role, "09:00", ""),
    ("mia", access.manager_role, "09:00:01", rule),
    ("gate", access.gateway_role, "09:00", rule),
    ("host:oak", access.agent_role, "09:00", rule),
  ] {
    expect broken_by(before, caller, role, state => {
      ask_to_log_off(edit state, "oak", "ann", at(asked_at))
    }) == broken
  }
}

test "a rental is never lost, shortened or overlapped" {
  var before = office(["oak"])
  hear_from_oak(edit before, "07:30", "07:00")
  hear_from_oak(edit before, "08:30", "08:00")

  rule = "a rental is never lost, shortened or overlapped"
  role = access.agent_role
  expect broken_by(before, "host:oak", role, s => hear_from_oak(edit s, "09:00", "08:45")) == ""
  expect broken_by(before, "host:oak", role, s => s.past_rentals.clear()) == rule
  expect broken_by(before, "host:oak", role, s => s.hosts = office(["oak"]).hosts) == rule
  expect broken_by(before, "host:oak", role, state => {
    hear_from_oak(edit state, "09:00", "08:45")
    state.past_rentals.remove(("oak", at("08:00")))
  }) == rule

  for until in [at("08:15"), at("08:50")] {
    expect broken_by(before, "host:oak", role, state => {
      hear_from_oak(edit state, "09:00", "08:45")
      _ = state.past_rentals.update(("oak", at("08:00")), past => { past.until = until })
    }) == rule
  }
}

test "a rental is only filed away as it's replaced" {
  var before = office(["oak"])
  hear_from_oak(edit before, "08:30", "08:00")
  expect broken_by(before, "host:oak", access.agent_role, state => {
    latest = state.rentals_of("oak", at("09:00"))[0]
    state.past_rentals.insert(("oak", each(at("08:00"), at("07:00"))), latest)
  }) == "a rental is only filed away as it's replaced"
}

type Minutes = Int where 1 <= it <= 150

// How a machine was really used, and how well its agent told of it.
data Use { minutes_on: Minutes, minutes_off: Minutes, is_seen_on: Bool, is_told_twice: Bool }

test "the hours charged are the hours that the provider would bill" (uses: List<Use>, cut: u16) {
  var state = office(["oak"]), now: Moment = at("00:00"), billed = 0
  for use in uses {
    (started, stop) = (now, now + use.minutes_on * 1m)
    var hour_starts = started
    while hour_starts < stop {
      billed += 1
      hour_starts += 1h
    }

    if use.is_seen_on {
      state.record_report("oak", ready(started + 30s, started), started + 30s)
    }

    for delay in if use.is_told_twice { [1s, 2s] } else { [1s, 1s] } {
      news = stopped(stop + delay, started, stop)
      state.record_report("oak", news, news.at) catch :stale {}
    }

    now = stop + use.minutes_off * 1m
  }

  (from, middle) = (at("00:00"), min(at("00:00") + Int(cut) * 1m, now))
  rentals = state.rentals_of("oak", now)
  expect billing.charge(rentals, from, middle, now).0 + billing.charge(rentals, middle, now, now).0
    == billed
}

// Opens oak at 09:00, and holds a place there without asking what the team needs.
fn broken_by_hold(take before: State, person: Str, team: Str) -> Text {
  hear_from_oak(edit before, "09:00", "08:45")
  _ = before.hosts.update("oak", oak => oak.give_order(true, at("09:00")))
  broken_by(before, "gate", access.gateway_role, state => {
    _ = state.hosts.update("oak", oak => { _ = oak.hold_place(person, team, [], at("09:00")) })
  })
}

test "a place is only held on a host that can take it" {
  var before = office(["oak"])
  before.teams.put("payroll", Team { software: ["gusto"] })
  (team, rule) =
    each(("returns", ""), ("payroll", "a place is only held on a host that can take it"))
  add_shift(edit before, "09:00", "17:00", ["ann"], team)
  expect broken_by_hold(before, "ann", team) == rule
}

test "a place is only held for someone's own team" {
  var before = office(["oak"])
  before.teams.put("audit", Team { software: [] })
  add_shift(edit before, "08:00", "09:00", ["ann"])
  add_shift(edit before, "09:15", "17:00", ["bo"])
  add_shift(edit before, "09:15:01", "17:00", ["cy"])
  add_shift(edit before, "09:00", "17:00", ["di"])
  before.absences.put("a", Absence { person: "di", starts: at("09:00"), ends: at("10:00") })

  expect broken_by_hold(copy before, "bo", "returns") == ""
  (person, team) = each(
    ("bo", "audit"),
    ("ann", "returns"),
    ("cy", "returns"),
    ("di", "returns"),
    ("eve", "returns"),
  )
  expect broken_by_hold(before, person, team) == "a place is only held for someone's own team"
}

// Returns the hours that are billed as the last report comes. `clock_error` is how far the agent's
// clock is ahead of the service's.
fn hours_after(reports: [Report], clock_error: Duration = 0s) -> Int {
  var state = office(["oak"])
  for news in reports { state.record_report("oak", news, news.at - clock_error) }
  now = reports[reports.size - 1].at - clock_error
  costs.cost_report(state, at("00:00"), at("23:00"), now).hours
}

test "an agent whose clock is ahead neither adds an hour nor hides a restart" {
  last_on = ready(at("10:01"), at("09:00"))
  gone_off = each(stopped(at("10:02"), at("09:00"), at("09:59:30")), off(at("10:01:40")))
  expect hours_after([last_on], clock_error: 2m) == 1
  expect hours_after([last_on, gone_off], clock_error: 2m) == 1

  restart = [ready(at("09:32"), at("09:00")), ready(at("09:34"), at("09:31"))]
  expect hours_after(restart, clock_error: 2m) == 2
}

test "the provider's stop replaces what the reports suggested, whether it's earlier or later" {
  (stop, hours) = each(("09:59:30", 1), ("10:00:30", 2))
  first = ready(at("09:50"), at("09:00"))
  stand_in = each(off(at("09:59")), off(at("10:01")), ready(at("10:01"), at("09:00")))

  expect hours_after([first, stand_in, stopped(at("10:05"), at("09:00"), at(stop))]) == hours
}

test "a stop can't take back more than the last ten minutes that a machine was seen on" {
  last = stopped(at("17:30"), at("09:00"), at("09:05"))
  expect hours_after([ready(at("17:10"), at("09:00")), last]) == 8
  expect hours_after([ready(at("17:10:01"), at("09:00")), last]) == 9
  expect hours_after([stopped(at("17:01"), at("09:00"), at("17:00:01")), last]) == 9
}

test "a start that's corrected just after it was given is the same rental" {
  reports = [ready(at("08:58:30"), at("09:00")), ready(at("08:59"), at("09:00:02"))]
  expect hours_after(reports, clock_error: -2m) == 1
}

test "a machine that's on again under its last start isn't charged for the time that it was off" {
  first = ready(at("09:58"), at("09:00"))
  went_off = each(stopped(at("09:59"), at("09:00"), at("09:58:30")), off(at("09:59")))
  lagging = [first, went_off, ready(at("14:01"), at("09:00")), ready(at("14:11"), at("09:00"))]
  expect hours_after(lagging) == 1
  expect hours_after(lagging + [ready(at("14:12"), at("14:00"))]) == 2
  expect hours_after(lagging + [stopped(at("15:01"), at("14:00"), at("15:00:30"))]) == 3
}

test "a machine is charged for even if the provider never gives it a new start" {
  first = ready(at("09:58"), at("09:00"))
  back = [ready(at("14:01"), at("09:00")), ready(at("14:12"), at("09:00"))]
  last = stopped(at("16:00"), at("09:00"), at("15:59"))
  expect hours_after([first, stopped(at("09:59"), at("09:00"), at("09:58:30"))] + back + [last])
    == 3

  // Only the agent said that it was off, so here the provider is believed.
  expect hours_after([first, off(at("09:59"))] + back) == 6
}

test "a start from before the machine was reported off isn't charged for the time since" {
  // The agent gives no times while the machine is off, so the service never heard of 02:00.
  earlier: List<Report> = each([], [stopped(at("01:01"), at("00:30"), at("01:00"))])
  lagging = earlier + [off(at("14:00")), ready(at("14:01"), at("02:00"))]
  expect hours_after(lagging) == earlier.size + 1
  expect hours_after(lagging + [ready(at("14:05"), at("14:00:30"))]) == earlier.size + 2
}

// Oak reports on each minute from `first` through `last`.
fn hear_each_minute(edit state: State, first: Moment, last: Moment, started: Time?) {
  for minute in 0..=(last - first) / 1m {
    now = first + minute * 1m
    state.record_report("oak", if started is some(time) { ready(now, time) } else { off(now) }, now)
  }
}

test "a night that a machine was off isn't billed, though its next start is told 11 minutes late" {
  var state = office(["oak"])
  (evening, morning) = (at("16:00") - 24h, at("08:01"))
  was_seen = each(true, false)
  if was_seen {
    hear_each_minute(edit state, evening, evening + 49m, evening)
  }

  hear_each_minute(edit state, evening + 50m, at("08:00"), none)
  hear_each_minute(edit state, morning, at("08:12"), evening)
  hear_each_minute(edit state, at("08:13"), at("08:30"), morning)
  expect costs.cost_report(state, evening, at("23:00"), at("08:30")).hours == 2
  expect state.rentals_of("oak", at("08:30")).map(rental => rental.started) == [evening, morning]
}

test "a guessed stop is as good as the provider's after more than ten minutes of reports" {
  (last_off, is_real) = each(("10:11", false), ("10:11:01", true))
  went_off: List<Report> = [ready(at("09:58"), at("09:00")), off(at("10:01")), off(at(last_off))]
  back = [ready(at("14:01"), at("09:00")), ready(at("14:12"), at("09:00"))]
  expect hours_after(went_off + back) == if is_real { 3 } else { 6 }

  // The provider may still move it later, but not earlier.
  expect hours_after(went_off + [stopped(at("12:00"), at("09:00"), at("11:01"))]) == 3
  expect hours_after(went_off + [stopped(at("12:00"), at("09:00"), at("09:59"))])
    == if is_real { 2 } else { 1 }
}

test "a restart that no report saw, in a rental's first ten minutes, is billed an hour short" {
  (restart, hours) = each(("09:10", 1), ("09:10:01", 2))
  expect hours_after([ready(at("09:11"), at("09:00")), ready(at("09:12"), at(restart))]) == hours
}

test "an earlier rental's times don't say when the latest stopped" {
  first = stopped(at("09:06"), at("09:00"), at("09:05"))
  expect hours_after([
    first,
    ready(at("10:55"), at("10:00")),
    stopped(at("11:01"), at("09:00"), at("09:05")),
  ]) == 3
}

type Seconds = Int where 30 <= it <= 9_000
type Lag = Int where 0 <= it <= 540
type ClockError = Int where -120 <= it <= 120
data Stint { seconds_on: Seconds, seconds_off: Seconds }
type Stints = List<Stint> where it.size <= 4

// How an agent reports while its provider is behind. It may have only the provider to go by, see
// the machine for itself, or do that and pass on old times too.
type Habit = repeats_provider | sees_machine | mixes_both

// Each machine stays on, and then off, for longer than its provider lags.
test "the bill is the provider's, whatever its lag and the agent's clock" (
  stints: Stints,
  lag_seconds: Lag,
  clock_error: ClockError,
  habit: Habit,
) {
  lag = lag_seconds * 1s
  var runs = List<(Time, Moment)>(), end: Moment = at("01:00")
  for stint in stints {
    stop = end + lag + 1m + stint.seconds_on * 1s
    runs.push((end, stop))
    end = stop + lag + 1m + stint.seconds_off * 1s
  }

  var state = office(["oak"]), now: Moment = at("01:00")
  while now <= end {
    now += 1m
    (started, stop) = runs.last_where(((started, _)) => started <= now - lag) else continue
    seen_at = if habit is :repeats_provider { now - lag } else { now }
    var news = off(now + clock_error * 1s)
    if runs.any(((from, until)) => from <= seen_at < until) {
      news = ready(news.at, started)
    } else if stop <= now - lag {
      news = stopped(news.at, started, stop)
    } else if habit is :mixes_both
        and runs.last_where(((_, until)) => until < started) is some((from, until)) {
      news = stopped(news.at, from, until)
    }

    state.record_report("oak", news, now)
  }

  rentals = state.rentals_of("oak", now)
  expect rentals.map(rental => (rental.started, rental.ended(now))) == runs
}

// Reports have the machine off for `minutes_off`, and then on for `minutes_on` more than the
// provider is late with its start.
type LongOff = Int where 12 <= it <= 150
type Late = Int where 0 <= it <= 90
data Break { minutes_off: LongOff, minutes_late: Late, minutes_on: Minutes }

test "time that a machine spent off is never billed, however late the provider gives a start" (
  breaks: [Break; 3],
) {
  var state = office(["oak"]), runs: List<(Time, Moment)> = [(at("00:00"), at("00:30"))]
  hear_each_minute(edit state, at("00:00"), at("00:29"), at("00:00"))
  for it in breaks {
    (last_start, stop) = runs[runs.size - 1]
    started = stop + it.minutes_off * 1m
    told = started + it.minutes_late * 1m
    end = told + it.minutes_on * 1m
    hear_each_minute(edit state, stop, started - 1m, none)
    hear_each_minute(edit state, started, told - 1m, last_start)
    hear_each_minute(edit state, told, end - 1m, started)
    runs.push((started, end))
    expect state.rentals_of("oak", end).map(rental => (rental.started, rental.ended(end))) == runs
  }
}

// What a report says of the machine, and which times it has.
type Sighting = on_with_last_start | on_with_new_start | off_with_times | off_without_times
type Pause = Int where 1 <= it <= 15

// Returns the hours that have started, by the ten minutes that each started in, and what's
// forecast.
fn past_and_future(state: State, now: Moment) -> (List<costs.Bill>, List<Rental>) {
  past = List.filled_by(72, i => {
    from = at("00:00") + i * 10m
    costs.cost_report(state, from, from + 10m, now)
  })

  planned = forecast.planned_rentals(outlook.survey(state, now, at("23:00")))
  (past.filter(bill => bill.hours > 0), planned.flat_map(((_, rentals)) => rentals))
}

test "the bill and the forecast are the same whether an agent is silent or repeats itself" (
  sightings: [(Sighting, Pause); 6],
  silence: Minutes,
) {
  var state = office(["oak"]), now: Moment = at("06:00"), started: Moment = at("01:00")
  for (sighting, pause) in sightings {
    now += pause * 1m
    if sighting is :on_with_new_start { started = now - 20s }
    news = match sighting {
      :on_with_last_start | :on_with_new_start => ready(now, started)
      :off_with_times => stopped(now, started, now - 30s)
      :off_without_times => off(now)
    }

    state.record_report("oak", news, now)
    for later in [now + 10m, now + 10m + 1s, now + silence * 1m] {
      var heard = copy state
      heard.record_report("oak", Report { ..news, at: later }, later)
      expect past_and_future(state, later) == past_and_future(heard, later)

      // It's the same once the machine is reported off, if no times come with that.
      var unheard = copy state
      unheard.record_report("oak", off(later + 1s), later)
      heard.record_report("oak", off(later + 1s), later)
      expect past_and_future(unheard, later) == past_and_future(heard, later)
    }
  }
}
