// The rentals that reports come to, when the provider's times are prompt, late or missing.
import server/scenarios { TestClient, kill, start }
import ./costs
import ./forecast
import ./outlook
import ./samples { add_shift, at, minutes, off, office, order, ready, settings, starting, stopped }
import ./scenes {
  forecast_hours, get_costs, hours_billed_from, manager, office_before_nine, order_for, put_host,
  wait_until, with_server,
}
import ./state { State }

test "a rental ends when the agent says, or else at the report that it's off" {
  var oak = Host(settings(2))
  oak.hear(ready(at("09:10"), at("09:00")))
  oak.hear(stopped(at("11:00"), at("09:00"), at("09:58")))
  oak.hear(off(at("11:01")))
  expect oak.rental?.until == some(at("09:58"))

  oak.hear(ready(at("12:10"), at("12:00")))
  oak.hear(off(at("12:20")))
  expect oak.rental?.until == some(at("12:20")) and oak.rental?.is_running == some(false)
}

test "a rental that began and ended between two reports is still known" {
  var oak = Host(settings(2))
  oak.hear(stopped(at("11:00"), at("09:00"), at("09:05")))
  expect oak.rental?.started == some(at("09:00"))
}

type Minutes = Int where 1 <= it <= 150

// How a machine was really used, and how well its agent told of it.
data Use { minutes_on: Minutes, minutes_off: Minutes, is_seen_on: Bool, is_told_twice: Bool }

test "the hours charged are the hours that the provider would bill" (uses: List<Use>, cut: u16) {
  var state = office(["oak"]), now: Moment = at("00:00"), billed = 0
  for use in uses {
    (started, stop) = (now, now + use.minutes_on * 1m)
    var hour_starts = started
    while hour_starts < stop {
      billed += 1
      hour_starts += 1h
    }

    if use.is_seen_on {
      state.record_report("oak", ready(started + 30s, started), started + 30s)
    }

    for delay in if use.is_told_twice { [1s, 2s] } else { [1s, 1s] } {
      news = stopped(stop + delay, started, stop)
      state.record_report("oak", news, news.at) catch :stale {}
    }

    now = stop + use.minutes_off * 1m
  }

  (from, middle) = (at("00:00"), min(at("00:00") + Int(cut) * 1m, now))
  rentals = state.rentals_of("oak", now)
  expect billing.charge(rentals, from, middle, now).0 + billing.charge(rentals, middle, now, now).0
    == billed
}

// Returns the hours that are billed as the last report comes. `clock_error` is how far the agent's
// clock is ahead of the service's.
fn hours_after(reports: [Report], clock_error: Duration = 0s) -> Int {
  var state = office(["oak"])
  for news in reports { state.record_report("oak", news, news.at - clock_error) }
  now = reports[reports.size - 1].at - clock_error
  costs.cost_report(state, at("00:00"), at("23:00"), now).hours
}

test "an agent whose clock is ahead neither adds an hour nor hides a restart" {
  last_on = ready(at("10:01"), at("09:00"))
  gone_off = each(stopped(at("10:02"), at("09:00"), at("09:59:30")), off(at("10:01:40")))
  expect hours_after([last_on], clock_error: 2m) == 1
  expect hours_after([last_on, gone_off], clock_error: 2m) == 1

  restart = [ready(at("09:32"), at("09:00")), ready(at("09:34"), at("09:31"))]
  expect hours_after(restart, clock_error: 2m) == 2
}

test "the provider's stop replaces what the reports suggested, whether it's earlier or later" {
  (stop, hours) = each(("09:59:30", 1), ("10:00:30", 2))
  first = ready(at("09:50"), at("09:00"))
  stand_in = each(off(at("09:59")), off(at("10:01")), ready(at("10:01"), at("09:00")))

  expect hours_after([first, stand_in, stopped(at("10:05"), at("09:00"), at(stop))]) == hours
}

test "a stop can't take back more than the last ten minutes that a machine was seen on" {
  last = stopped(at("17:30"), at("09:00"), at("09:05"))
  expect hours_after([ready(at("17:10"), at("09:00")), last]) == 8
  expect hours_after([ready(at("17:10:01"), at("09:00")), last]) == 9
  expect hours_after([stopped(at("17:01"), at("09:00"), at("17:00:01")), last]) == 9
}

test "a start that's corrected just after it was given is the same rental" {
  reports = [ready(at("08:58:30"), at("09:00")), ready(at("08:59"), at("09:00:02"))]
  expect hours_after(reports, clock_error: -2m) == 1
}

test "a machine that's on again under its last start isn't charged for the time that it was off" {
  first = ready(at("09:58"), at("09:00"))
  went_off = each(stopped(at("09:59"), at("09:00"), at("09:58:30")), off(at("09:59")))
  lagging = [first, went_off, ready(at("14:01"), at("09:00")), ready(at("14:11"), at("09:00"))]
  expect hours_after(lagging) == 1
  expect hours_after(lagging + [ready(at("14:12"), at("14:00"))]) == 2
  expect hours_after(lagging + [stopped(at("15:01"), at("14:00"), at("15:00:30"))]) == 3
}

test "a machine is charged for even if the provider never gives it a new start" {
  first = ready(at("09:58"), at("09:00"))
  back = [ready(at("14:01"), at("09:00")), ready(at("14:12"), at("09:00"))]
  last = stopped(at("16:00"), at("09:00"), at("15:59"))
  expect hours_after([first, stopped(at("09:59"), at("09:00"), at("09:58:30"))] + back + [last])
    == 3

  // Only the agent said that it was off, so here the provider is believed.
  expect hours_after([first, off(at("09:59"))] + back) == 6
}

test "a start from before the machine was reported off isn't charged for the time since" {
  // The agent gives no times while the machine is off, so the service never heard of 02:00.
  earlier: List<Report> = each([], [stopped(at("01:01"), at("00:30"), at("01:00"))])
  lagging = earlier + [off(at("14:00")), ready(at("14:01"), at("02:00"))]
  expect hours_after(lagging) == earlier.size + 1
  expect hours_after(lagging + [ready(at("14:05"), at("14:00:30"))]) == earlier.size + 2
}

// Oak reports on each minute from `first` through `last`.
fn hear_each_minute(edit state: State, first: Moment, last: Moment, started: Time?) {
  for minute in 0..=(last - first) / 1m {
    now = first + minute * 1m
    state.record_report("oak", if started is some(time) { ready(now, time) } else { off(now) }, now)
  }
}

test "a night that a machine was off isn't billed, though its next start is told 11 minutes late" {
  var state = office(["oak"])
  (evening, morning) = (at("16:00") - 24h, at("08:01"))
  was_seen = each(true, false)
  if was_seen {
    hear_each_minute(edit state, evening, evening + 49m, evening)
  }

  hear_each_minute(edit state, evening + 50m, at("08:00"), none)
  hear_each_minute(edit state, morning, at("08:12"), evening)
  hear_each_minute(edit state, at("08:13"), at("08:30"), morning)
  expect costs.cost_report(state, evening, at("23:00"), at("08:30")).hours == 2
  expect state.rentals_of("oak", at("08:30")).map(rental => rental.started) == [evening, morning]
}

test "a guessed stop is as good as the provider's after more than ten minutes of reports" {
  (last_off, is_real) = each(("10:11", false), ("10:11:01", true))
  went_off: List<Report> = [ready(at("09:58"), at("09:00")), off(at("10:01")), off(at(last_off))]
  back = [ready(at("14:01"), at("09:00")), ready(at("14:12"), at("09:00"))]
  expect hours_after(went_off + back) == if is_real { 3 } else { 6 }

  // The provider may still move it later, but not earlier.
  expect hours_after(went_off + [stopped(at("12:00"), at("09:00"), at("11:01"))]) == 3
  expect hours_after(went_off + [stopped(at("12:00"), at("09:00"), at("09:59"))])
    == if is_real { 2 } else { 1 }
}

test "a restart that no report saw, in a rental's first ten minutes, is billed an hour short" {
  (restart, hours) = each(("09:10", 1), ("09:10:01", 2))
  expect hours_after([ready(at("09:11"), at("09:00")), ready(at("09:12"), at(restart))]) == hours
}

test "an earlier rental's times don't say when the latest stopped" {
  first = stopped(at("09:06"), at("09:00"), at("09:05"))
  expect hours_after([
    first,
    ready(at("10:55"), at("10:00")),
    stopped(at("11:01"), at("09:00"), at("09:05")),
  ]) == 3
}

type Seconds = Int where 30 <= it <= 9_000
type Lag = Int where 0 <= it <= 540
type ClockError = Int where -120 <= it <= 120
data Stint { seconds_on: Seconds, seconds_off: Seconds }
type Stints = List<Stint> where it.size <= 4

// How an agent reports while its provider is behind. It may have only the provider to go by, see
// the machine for itself, or do that and pass on old times too.
type Habit = repeats_provider | sees_machine | mixes_both

// Each machine stays on, and then off, for longer than its provider lags.
test "the bill is the provider's, whatever its lag and the agent's clock" (
  stints: Stints,
  lag_seconds: Lag,
  clock_error: ClockError,
  habit: Habit,
) {
  lag = lag_seconds * 1s
  var runs = List<(Time, Moment)>(), end: Moment = at("01:00")
  for stint in stints {
    stop = end + lag + 1m + stint.seconds_on * 1s
    runs.push((end, stop))
    end = stop + lag + 1m + stint.seconds_off * 1s
  }

  var state = office(["oak"]), now: Moment = at("01:00")
  while now <= end {
    now += 1m
    (started, stop) = runs.last_where(((started, _)) => started <= now - lag) else continue
    seen_at = if habit is :repeats_provider { now - lag } else { now }
    var news = off(now + clock_error * 1s)
    if runs.any(((from, until)) => from <= seen_at < until) {
      news = ready(news.at, started)
    } else if stop <= now - lag {
      news = stopped(news.at, started, stop)
    } else if habit is :mixes_both
        and runs.last_where(((_, until)) => until < started) is some((from, until)) {
      news = stopped(news.at, from, until)
    }

    state.record_report("oak", news, now)
  }

  rentals = state.rentals_of("oak", now)
  expect rentals.map(rental => (rental.started, rental.ended(now))) == runs
}

// Reports have the machine off for `minutes_off`, and then on for `minutes_on` more than the
// provider is late with its start.
type LongOff = Int where 12 <= it <= 150
type Late = Int where 0 <= it <= 90
data Break { minutes_off: LongOff, minutes_late: Late, minutes_on: Minutes }

test "time that a machine spent off is never billed, however late the provider gives a start" (
  breaks: [Break; 3],
) {
  var state = office(["oak"]), runs: List<(Time, Moment)> = [(at("00:00"), at("00:30"))]
  hear_each_minute(edit state, at("00:00"), at("00:29"), at("00:00"))
  for it in breaks {
    (last_start, stop) = runs[runs.size - 1]
    started = stop + it.minutes_off * 1m
    told = started + it.minutes_late * 1m
    end = told + it.minutes_on * 1m
    hear_each_minute(edit state, stop, started - 1m, none)
    hear_each_minute(edit state, started, told - 1m, last_start)
    hear_each_minute(edit state, told, end - 1m, started)
    runs.push((started, end))
    expect state.rentals_of("oak", end).map(rental => (rental.started, rental.ended(end))) == runs
  }
}

// Oak has never run, so its agent gives the time that it asked for the start. Returns that agent.
fn first_start() -> TestClient {
  oak = office_before_nine(now: "08:44")
  expect order_for(oak, off(at("08:45"))) == "prepare"
  expect order_for(oak, starting(at("08:45:01"), at("08:45"))) == "prepare"
  oak
}

// Returns whether a billing hour started in the second that begins at this time.
fn has_hour_at(clock: Str) -> Bool {
  manager().get("/costs?from={at(clock)}&to={at(clock) + 1s}").int_at("hours") == 1
}

test "a first start is billed once, though the provider's time is later than the agent's"
    with scenarios {
  with_server(() => {
    oak = first_start()
    for now in minutes("08:46", "17:41") {
      _ = order_for(
        oak,
        if now < at("08:56") { starting(now, at("08:45:20")) } else { ready(now, at("08:45:20")) },
      )
      if now == at("08:46") { expect hours_billed_from("00:00") == 1 }
    }

    _ = order_for(oak, stopped(at("17:42"), at("08:45:20"), at("17:41:30")))
    expect hours_billed_from("00:00") == 9 and has_hour_at("08:45")
  })
}

test "a machine that was starting is on a new rental if that's over ten minutes later"
    with scenarios {
  (started, hours) = each(("08:55", 1), ("08:55:01", 2))
  with_server(() => {
    _ = order_for(first_start(), starting(at("08:56"), at(started)))
    expect hours_billed_from("00:00") == hours
  })
}

test "a machine that was reported off is on a new rental, however soon it starts again"
    with scenarios {
  with_server(() => {
    oak = first_start()
    _ = order_for(oak, stopped(at("08:47"), at("08:45"), at("08:46:30")))
    _ = order_for(oak, starting(at("08:48"), at("08:47:20")))
    expect hours_billed_from("00:00") == 2
  })
}

type Delay = Int where 0 <= it <= 600
type Gap = Int where 1 <= it <= 240

// The provider starts the machine `delay` seconds after it's asked to, and tells of that `lag`
// seconds later. The machine goes off again after `seconds_on`, without ever being ready.
data SlowStart { delay: Delay, lag: Delay, seconds_on: Delay }

test "a start is billed once and fails once, though its agent first gives the time that it asked" (
  tries: [SlowStart; 3],
  gaps: [Gap; 5],
) {
  var state = office(["oak"]), news = off(at("01:00")), asked = List<Time>()
  add_shift(edit state, "01:00", "23:00", ["ann"])
  for it in tries {
    expect order(edit state, "oak", news) == :prepare
    expect forecast.faults(state, news.at).failing_hosts.is_empty()
    asked.push(news.at)
    (stand_in, started) = (news.at, news.at + it.delay * 1s)
    stop = started + it.seconds_on * 1s

    var now: Moment = news.at + 1s, sent = 0
    while sent == 0 or now < stop + it.lag * 1s {
      told = if sent > 0 and now >= started + it.lag * 1s { started } else { stand_in }
      _ = order(edit state, "oak", starting(now, told))
      now += gaps[sent % gaps.size] * 1s
      sent += 1
    }

    news = stopped(now, started, stop)
    _ = order(edit state, "oak", news)
    news.at += 1m
  }

  expect order(edit state, "oak", news) == :stop
  expect state.rentals_of("oak", news.at).map(rental => rental.started) == asked
}

// Oak's agent goes silent at 08:46, before the provider has given its new start. Returns that
// agent.
fn silent_after_start() -> TestClient {
  oak = office_before_nine(now: "08:44")
  expect order_for(oak, stopped(at("08:45"), at("01:00"), at("01:55"))) == "prepare"
  expect order_for(oak, starting(at("08:46"), at("01:00"))) == "prepare"
  oak
}

test "a machine is charged for once the wait for its start is over, though its agent is silent"
    with scenarios {
  with_server(() => {
    _ = silent_after_start()
    wait_until("08:55:59")
    expect hours_billed_from("08:00") == 0 and forecast_hours() == 1
    wait_until("08:56:01")
    expect hours_billed_from("08:00") == 1 and forecast_hours() == 0
    wait_until("17:00")
    expect hours_billed_from("08:00") == 9 and forecast_hours() == 0

    kill()
    start([])
    expect hours_billed_from("08:00") == 9 and hours_billed_from("00:00") == 10
  })
}

test "the bill goes by the provider's times when a silent agent comes back with them"
    with scenarios {
  (news, hours) = each(
    (ready(at("17:01"), at("08:45:20")), 9),
    (stopped(at("17:01"), at("08:45:20"), at("09:30")), 1),
  )

  with_server(() => {
    oak = silent_after_start()
    wait_until("17:00")
    expect hours_billed_from("08:00") == 9 and has_hour_at("08:46")
    _ = order_for(oak, news)
    expect hours_billed_from("08:00") == hours and has_hour_at("08:45:20")
  })
}

test "a presumed rental is dropped if its agent comes back with a much later start" with scenarios {
  with_server(() => {
    oak = silent_after_start()
    wait_until("17:00")
    expect hours_billed_from("08:00") == 9
    _ = order_for(oak, ready(at("17:01"), at("16:30")))
    expect hours_billed_from("08:00") == 1
  })
}

test "a presumed rental has its host's current price until the agent is heard" with scenarios {
  with_server(() => {
    oak = silent_after_start()
    wait_until("12:00")
    expect hours_billed_from("08:00") == 4
    expect get_costs("08:00", "23:59").json_at("cost") == "4.0000"
    expect put_host("oak", 4, price: "2").status() == 200
    expect get_costs("08:00", "23:59").json_at("cost") == "8.0000"

    _ = order_for(oak, ready(at("12:01"), at("08:45:20")))
    expect put_host("oak", 4, price: "3").status() == 200
    expect get_costs("08:00", "23:59").json_at("cost") == "8.0000"
  })
}

test "hours that were charged during a silence stay when the machine is reported off with no times"
    with scenarios {
  with_server(() => {
    oak = silent_after_start()
    expect order_for(oak, off(at("17:01"))) == "stop" and hours_billed_from("08:00") == 9
    (news, hours) = each(
      (off(at("17:20")), 9),
      (stopped(at("17:05"), at("08:45:20"), at("09:30")), 1),
      (starting(at("17:05"), at("17:04")), 10),
    )

    _ = order_for(oak, news)
    expect hours_billed_from("08:00") == hours and hours_billed_from("00:00") == hours + 1
  })
}

// What a report says of the machine, and which times it has.
type Said = on_with_last_start | on_with_new_start | off_with_times | off_without_times
type Pause = Int where 1 <= it <= 15

// Returns the hours that have started, by the ten minutes that each started in, and what's
// forecast.
fn past_and_future(state: State, now: Moment) -> (List<costs.Bill>, List<Rental>) {
  past = List.filled_by(72, i => {
    from = at("00:00") + i * 10m
    costs.cost_report(state, from, from + 10m, now)
  })

  planned = forecast.planned_rentals(outlook.survey(state, now, at("23:00")))
  (past.filter(bill => bill.hours > 0), planned.flat_map(((_, rentals)) => rentals))
}

test "the bill and the forecast are the same whether an agent is silent or repeats itself" (
  reports: [(Said, Pause); 6],
  minutes_silent: Minutes,
) {
  var state = office(["oak"]), now: Moment = at("06:00"), started: Moment = at("01:00")
  for (said, pause) in reports {
    now += pause * 1m
    if said is :on_with_new_start { started = now - 20s }
    news = match said {
      :on_with_last_start | :on_with_new_start => ready(now, started)
      :off_with_times => stopped(now, started, now - 30s)
      :off_without_times => off(now)
    }

    state.record_report("oak", news, now)
    for later in [now + 10m, now + 10m + 1s, now + minutes_silent * 1m] {
      var heard = copy state
      heard.record_report("oak", Report { ..news, at: later }, later)
      expect past_and_future(state, later) == past_and_future(heard, later)

      // It's the same once the machine is reported off, if no times come with that.
      var unheard = copy state
      unheard.record_report("oak", off(later + 1s), later)
      heard.record_report("oak", off(later + 1s), later)
      expect past_and_future(unheard, later) == past_and_future(heard, later)
    }
  }
}
