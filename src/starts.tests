// Hosts that are slow to start, or fail to.
import server/scenarios { TestClient, kill, start }
import ./forecast
import ./samples {
  add_shift, at, minutes, off, office, order, ready, refusing, settings, starting, stopped,
}
import ./scenes {
  add_host, get_costs, hosts_listed_in, office_before_nine, only_shortage, order_for, placement_of,
  put_host, wait_until, with_server,
}
import ./state { State }

test "another host is prepared once a start is as overdue as a new one would take" {
  var state = office(["elm", "oak"])
  add_shift(edit state, "09:00", "17:00", ["ann"])
  expect order(edit state, "elm", off(at("08:45"))) == :prepare

  has_begun = each(false, true)
  for minute in 1..=21 {
    now = at("08:45") + minute * 1m
    not_ready = if has_begun { starting(now, at("08:45"), progress: 90) } else { off(now) }
    expect order(edit state, "elm", not_ready) == :prepare
    expect order(edit state, "oak", off(now)) == if minute <= 20 { :stop } else { :prepare }
  }
}

test "a start that never finishes is replaced even by a host that takes an hour to start" {
  var state = office(["elm", "oak"])
  _ = state.hosts.update("oak", oak => { oak.settings.startup_minutes = 60 })
  add_shift(edit state, "09:00", "17:00", ["ann"])
  var now: Moment = at("08:45")
  loop {
    expect order(edit state, "elm", starting(now, at("08:45"))) == :prepare
    if order(edit state, "oak", off(now)) is :prepare { break }
    expect now <= at("10:00")
    now += 1m
  }
}

test "a host that fails whenever it's started is replaced, as a slow one would be" {
  var state = office(["elm", "oak"])
  _ = state.hosts.update("oak", oak => { oak.settings.hourly_price = 2 })
  add_shift(edit state, "09:00", "17:00", ["ann"])
  var oak_order = Order.stop
  for started in ["08:45", "08:50", "08:55", "09:00", "09:05"] {
    for minute in 1..=4 {
      now = at(started) + minute * 1m
      _ = order(edit state, "elm", starting(now, at(started)))
      oak_order = order(edit state, "oak", off(now))
    }

    failed_at = at(started) + 5m
    failed = stopped(failed_at, at(started), failed_at - 10s)
    _ = order(edit state, "elm", failed)
  }

  expect oak_order == :prepare
}

// Elm is the cheaper host. It was starting for an hour, and has been off since 09:45.
fn after_slow_start() -> State {
  var state = office(["elm", "oak"])
  _ = state.hosts.update("oak", oak => { oak.settings.hourly_price = 2 })
  for minute in 0..60 {
    _ = order(edit state, "elm", starting(at("08:45") + minute * 1m, at("08:45")))
  }

  expect order(edit state, "elm", off(at("09:45"))) == :stop
  state
}

test "a host that kept one shift waiting is tried afresh for a later one" {
  var state = after_slow_start()
  add_shift(edit state, "13:00", "17:00", ["ann"])
  expect order(edit state, "oak", off(at("12:44"))) == :stop
  expect order(edit state, "elm", off(at("12:45"))) == :prepare
  for minute in 1..=10 {
    now = at("12:45") + minute * 1m
    expect order(edit state, "elm", starting(now, at("12:45"))) == :prepare
    expect order(edit state, "oak", off(now)) == :stop
  }
}

test "a host that kept a shift waiting is only tried again if no other has a place" {
  var state = after_slow_start()
  add_shift(edit state, "09:00", "17:00", ["ann"])
  is_full = each(false, true)
  if is_full { add_shift(edit state, "08:00", "10:10", ["bo", "cy"]) }
  news = if is_full { ready(at("09:46"), at("07:45"), ["bo", "cy"]) } else { off(at("09:46")) }
  _ = order(edit state, "oak", news)
  expect order(edit state, "elm", off(at("09:46"))) == if is_full { :prepare } else { :stop }
}

// Returns a host that has had two failed starts, and was told to prepare again at 09:02.
fn twice_failed() -> Host {
  var oak = Host(settings(2))
  for news in [
    off(at("09:00")),
    stopped(at("09:01"), at("09:00"), at("09:00:30")),
    stopped(at("09:02"), at("09:01"), at("09:01:30")),
  ] {
    expect oak.answer(news, is_needed: true) == :prepare
  }

  oak
}

test "a start only fails if it was asked for, and the machine ran" {
  var oak = twice_failed()
  for minute in 3..30 {
    still_off = stopped(at("09:00") + minute * 1m, at("09:01"), at("09:01:30"))
    expect oak.answer(still_off, is_needed: true) == :prepare
  }

  // These two are started by hand.
  expect oak.answer(off(at("09:30"))) == :stop
  expect oak.answer(stopped(at("09:32"), at("09:31"), at("09:31:30"))) == :stop
  expect oak.answer(refusing(at("09:50"), at("09:40"))) == :accept
  expect oak.answer(off(at("09:51"))) == :stop and oak.starts.failures == 2
}

test "a rental from before the order isn't a failed start, however late it's told" {
  var oak = Host(settings(2))
  expect oak.answer(off(at("09:00")), is_needed: true) == :prepare
  expect oak.answer(stopped(at("09:01"), at("08:55"), at("08:55:30"))) == :prepare
    and oak.starts.failures == 0
}

test "a start has failed even if that's only told once the order has changed" {
  var oak = twice_failed()
  expect oak.answer(off(at("09:03"))) == :stop
  expect oak.answer(stopped(at("09:04"), at("09:02"), at("09:02:30")), is_needed: true) == :stop
}

test "a start has failed if the next has begun, though the report that it was off was lost" {
  var oak = twice_failed()
  for (now, started, is_failing) in [
    ("09:03", "09:02", false),
    ("09:06", "09:05", false),  // This may only correct the first.
    ("09:13", "09:12:01", true),
  ] {
    expect oak.answer(starting(at(now), at(started))) == :prepare
    expect oak.is_failing() == is_failing
  }
}

test "a start that has taken logins hasn't failed, and one that only says so while starting has" {
  var oak = twice_failed()
  phase: Phase = each(:ready, :starting)
  _ = oak.answer(Report { ..ready(at("09:03"), at("09:02")), phase })
  expect oak.answer(starting(at("09:04"), at("09:02"))) == :prepare
  oak.hear(off(at("09:05")))
  expect oak.starts.failures == if phase is :ready { 0 } else { 3 }
}

test "a failing host waits for half an hour, whatever its agent's clock says" {
  var oak = twice_failed()
  error = each(-30s, 2m)
  for (now, expected) in [("09:03", Order.stop), ("09:32:59", :stop), ("09:33", :prepare)] {
    _ = oak.record(stopped(at(now) + error, at("09:02"), at("09:02:30")), at(now))
    oak.give_order(true, at(now))
    expect oak.order == expected and oak.next_try(at(now)) == at("09:33")
  }
}

test "a failing host that's started by hand goes on starting" {
  var oak = twice_failed()
  expect oak.answer(stopped(at("09:03"), at("09:02"), at("09:02:30")), is_needed: true) == :stop
  expect oak.answer(starting(at("09:06"), at("09:05"))) == :prepare
}

// A machine that starts whenever it's told to, and is off again four minutes later.
data Crasher { agent: TestClient, started: Time? = none }

fn crashing_oak() -> Crasher { Crasher { agent: office_before_nine(now: "07:59") } }

// Reports on each minute. Returns when it was told to start, since it's told to stay off otherwise.
fn Crasher.starts(edit self, first: Str, last: Str) -> List<Time> {
  var starts = List<Time>()
  for now in minutes(first, last) {
    if @started is some(started) and now < started + 4m {
      expect order_for(@agent, starting(now, started)) == "prepare"
      continue
    }

    news = if @started is some(started) { stopped(now, started, started + 230s) } else { off(now) }
    given = order_for(@agent, news)
    if given == "stop" { continue }
    expect given == "prepare"
    @started = now
    starts.push(now)
  }

  starts
}

test "a host whose starts fail three times is named, and then only tried every half hour"
    with scenarios {
  is_restarted = each(false, true)
  with_server(() => {
    var oak = crashing_oak()
    expect oak.starts("08:00", "08:56") == [at("08:45"), at("08:49"), at("08:53")]
    expect hosts_listed_in("failing_hosts") == "[]"
    expect oak.starts("08:57", "08:57") == [] and hosts_listed_in("failing_hosts") == `["oak"]`
    expect only_shortage() == (1, some(at("09:37")), 2)

    expect oak.starts("08:58", "09:10") == []
    if is_restarted {
      kill()
      start([])
    }

    expect hosts_listed_in("failing_hosts") == `["oak"]`
      and only_shortage() == (1, some(at("09:37")), 2)
    expect oak.starts("09:11", "10:01") == [at("09:27"), at("10:01")]
    _ = oak.starts("10:02", "17:30")
    expect get_costs("00:00", "23:00").int_at("hours") == 17
  })
}

test "saving a failing host's settings gives it three more tries" with scenarios {
  with_server(() => {
    var oak = crashing_oak()
    expect oak.starts("08:00", "08:59").size == 3
    wait_until("08:59:30")
    expect put_host("oak", 2, price: "1").status() == 200
      and hosts_listed_in("failing_hosts") == "[]"
    expect oak.starts("09:00", "09:11") == [at("09:00"), at("09:04"), at("09:08")]
    expect hosts_listed_in("failing_hosts") == "[]"
    expect oak.starts("09:12", "09:12") == [] and hosts_listed_in("failing_hosts") == `["oak"]`
  })
}

test "a failing host is listed until it takes logins" with scenarios {
  with_server(() => {
    var oak = crashing_oak()
    expect oak.starts("08:00", "09:27").last() == some(at("09:27"))
    for now in minutes("09:28", "09:36") {
      expect order_for(oak.agent, starting(now, at("09:27"))) == "prepare"
    }

    expect order_for(oak.agent, refusing(at("09:37"), at("09:27"))) == "accept"
    expect hosts_listed_in("failing_hosts") == `["oak"]`
    expect order_for(oak.agent, ready(at("09:38"), at("09:27"))) == "accept"
    expect hosts_listed_in("failing_hosts") == "[]" and placement_of("ann") == (201, "oak")
  })
}

test "a sound host takes over from a failing one, which is then left off" with scenarios {
  with_server(() => {
    var oak = crashing_oak(), elm_started: Time? = none
    elm = add_host("elm", 2, price: "2")
    for now in minutes("08:00", "17:00") {
      clock = "{now}"[11..16]
      _ = oak.starts(clock, clock)
      started = elm_started else {
        if order_for(elm, off(now)) == "prepare" {
          elm_started = now
        } else {
          expect now < at("08:57")
        }

        continue
      }

      if now < started + 10m {
        expect order_for(elm, starting(now, started)) == "prepare"
      } else if now == started + 10m {
        expect order_for(elm, ready(now, started)) == "accept"
          and placement_of("ann") == (201, "elm")
      } else {
        _ = order_for(elm, ready(now, started, ["ann"]))
      }
    }

    expect get_costs("00:00", "23:00").json_at("hosts.1")
      == `{"host":"oak","hours":3,"cost":3.0000}`
    expect hosts_listed_in("failing_hosts") == `["oak"]`
  })
}

type Minutes = Int where 1 <= it <= 12
type Lag = Int where 0 <= it <= 3

// What a machine gets as far as, before it's off again. No report has an unseen one on.
type Fate = unseen | starting | refusing_logins | taking_logins

// `lag` is how many minutes the provider takes to tell of the start, and then of the stop.
data Try { fate: Fate, minutes: Minutes, lag: Lag }

// Reports on a machine from its start until it's off. Returns when it was first reported to have
// run and stopped, and the report that gives its times.
fn run(edit state: State, it: Try, started: Time, last_start: Time?) -> (Moment, Report) {
  stopped_at = Time(started + it.minutes * 1m + 30s)
  for minute in 1..=it.minutes {
    now = started + minute * 1m
    told = if minute > it.lag { started } else { last_start else started }
    _ = order(edit state, "oak", match it.fate {
      :unseen => off(now)
      :starting => starting(now, told)
      :refusing_logins => refusing(now, told)
      :taking_logins => ready(now, told)
    })
  }

  off_at = stopped_at + 30s
  for minute in 0..it.lag { _ = order(edit state, "oak", off(off_at + minute * 1m)) }
  timed = stopped(off_at + it.lag * 1m, started, stopped_at)
  (if it.fate is :unseen { timed.at } else { off_at }, timed)
}

// This keeps its own account of what really happened, and checks the orders and warnings by it.
test "a host that's needed is started at once, or half an hour after three failures in a row" (
  tries: [Try; 10],
) {
  var state = office(["oak"]), news = off(at("01:00"))
  add_shift(edit state, "01:00", "23:00", ["ann"])
  var failures = 0, due: Moment = news.at
  for it in tries {
    while news.at < due {
      expect order(edit state, "oak", news) == :stop
      news.at += 1m
    }

    expect order(edit state, "oak", news) == :prepare
    expect forecast.faults(state, news.at).failing_hosts.has("oak") == (failures >= 3)
    (ended_at, timed) = run(edit state, it, news.at, news.started_at)
    failures = if it.fate is :taking_logins { 0 } else { failures + 1 }
    due = if failures >= 3 { ended_at + 30m } else { ended_at }
    news = timed
  }
}
