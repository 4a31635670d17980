// Machines that go wrong in any way. Each test keeps its own account of what really happened, and
// checks the service's orders and warnings against that.
import ./forecast
import ./host { Order }
import ./outlook
import ./report { Report }
import ./samples { add_shift, at, off, office, order, ready, refusing, starting, stopped }
import ./state { State }
import ./terms { Time }

type Minutes = Int where 1 <= it <= 12
type Lag = Int where 0 <= it <= 3

// What a machine gets as far as, before it's off again. No report has an unseen one on.
type Fate = unseen | starting | refusing_logins | taking_logins

// `lag` is how many minutes the provider takes to tell of the start, and then of the stop.
data Try { fate: Fate, minutes: Minutes, lag: Lag }

// Reports on a machine from its start until it's off. Returns when it was first reported to have
// run and stopped, and the report that gives its times.
fn run(edit state: State, it: Try, started: Time, last_start: Time?) -> (Moment, Report) {
  stopped_at = Time(started + it.minutes * 1m + 30s)
  for minute in 1..=it.minutes {
    now = started + minute * 1m
    told = if minute > it.lag { started } else { last_start else started }
    _ = order(edit state, "oak", match it.fate {
      :unseen => off(now)
      :starting => starting(now, told)
      :refusing_logins => refusing(now, told)
      :taking_logins => ready(now, told)
    })
  }

  off_at = stopped_at + 30s
  for minute in 0..it.lag { _ = order(edit state, "oak", off(off_at + minute * 1m)) }
  timed = stopped(off_at + it.lag * 1m, started, stopped_at)
  (if it.fate is :unseen { timed.at } else { off_at }, timed)
}

test "a host that's needed is started at once, or half an hour after three failures in a row" (
  tries: [Try; 10],
) {
  var state = office(["oak"]), news = off(at("01:00"))
  add_shift(edit state, "01:00", "23:00", ["ann"])
  var failures = 0, due: Moment = news.at
  for it in tries {
    while news.at < due {
      expect order(edit state, "oak", news) == :stop
      news.at += 1m
    }

    expect order(edit state, "oak", news) == :prepare
    expect forecast.faults(state, news.at).failing_hosts.has("oak") == (failures >= 3)
    (ended_at, timed) = run(edit state, it, news.at, news.started_at)
    failures = if it.fate is :taking_logins { 0 } else { failures + 1 }
    due = if failures >= 3 { ended_at + 30m } else { ended_at }
    news = timed
  }
}

type HalfMinutes = Int where 1 <= it <= 12
type Sequel = stops | gets_session | takes_logins | restarts | hangs_starting

// From the end of a paid hour, a machine stays on for some reports, and then does something else.
data Overstay { gaps: List<HalfMinutes>, sequel: Sequel }

// Looks back over the reports that had the machine on, and were answered `stop`, in a row.
fn was_stuck(history: [(Report, Order)]) -> Bool {
  other = history.find_last_where(((news, answer)) => news.phase is :off or answer is not :stop)
  times = history[(other else -1) + 1..].map(((news, _)) => news.at)
  times.any(time => time - times[0] > 600s)
}

test "a host's places are counted on unless it has ignored stop for over ten minutes" (
  overstays: [Overstay; 4],
) {
  var state = office(["oak"]), history = List<(Report, Order)>()
  add_shift(edit state, "22:00", "23:00", ["ann", "bo", "cy"])
  var started: Moment = at("01:00"), now: Moment = at("01:55")
  for it in overstays {
    var reports: List<Report> = [refusing(now, started)]
    for gap in it.gaps.first_items(20) {
      now += gap * 30s
      reports.push(refusing(now, started))
    }

    now += 1m
    reports.push(match it.sequel {
      :stops => stopped(now, started, now - 1s)
      :gets_session => refusing(now, started, ["zed"])
      :takes_logins => ready(now, started)
      :restarts => ready(now, now)
      :hangs_starting => starting(now, started)
    })

    for news in reports {
      history.push((news, order(edit state, "oak", news)))
      short = forecast.shortages(outlook.survey(state, news.at, at("23:00")), news.at, at("23:00"))
      is_left_out = was_stuck(history) or state.hosts.get("oak")?.is_closed() == true
      expect short.map(shortage => shortage.suitable_places) == [if is_left_out { 0 } else { 2 }]
      expect forecast.faults(state, news.at).stuck_hosts.has("oak") == was_stuck(history)
    }

    if it.sequel is :stops | :restarts { started = now }
    now = started + (now - started + 6m).round_up(1h) - 5m
  }
}

type Delay = Int where 0 <= it <= 600
type Gap = Int where 1 <= it <= 240

// The provider starts the machine `delay` seconds after it's asked to, and tells of that `lag`
// seconds later. The machine goes off again after `seconds_on`, without ever being ready.
data SlowStart { delay: Delay, lag: Delay, seconds_on: Delay }

test "a start is billed once and fails once, though its agent first gives the time that it asked" (
  tries: [SlowStart; 3],
  gaps: [Gap; 5],
) {
  var state = office(["oak"]), news = off(at("01:00")), asked = List<Time>()
  add_shift(edit state, "01:00", "23:00", ["ann"])
  for it in tries {
    expect order(edit state, "oak", news) == :prepare
    expect forecast.faults(state, news.at).failing_hosts.is_empty()
    asked.push(news.at)
    (stand_in, started) = (news.at, news.at + it.delay * 1s)
    stop = started + it.seconds_on * 1s

    var now: Moment = news.at + 1s, sent = 0
    while sent == 0 or now < stop + it.lag * 1s {
      told = if sent > 0 and now >= started + it.lag * 1s { started } else { stand_in }
      _ = order(edit state, "oak", starting(now, told))
      now += gaps[sent % gaps.size] * 1s
      sent += 1
    }

    news = stopped(now, started, stop)
    _ = order(edit state, "oak", news)
    news.at += 1m
  }

  expect order(edit state, "oak", news) == :stop
  expect state.rentals_of("oak", news.at).map(rental => rental.started) == asked
}
