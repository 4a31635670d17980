import server/saved_state
import server/scenarios { wait }
import ./access
import ./samples {
  add_shift, at, host_for, off, office, order, ready, refusing, short_shifts, starting, stopped,
}
import ./schedule { Shift, Team }
import ./terms { Time }

test "only as many hosts as a shift needs are prepared, and only just in time" {
  var state = office(["elm", "oak"])
  add_shift(edit state, "09:00", "17:00", ["ann", "bo"])
  for name in ["elm", "oak"] { expect order(edit state, name, off(at("08:44"))) == :stop }
  expect order(edit state, "oak", off(at("08:45"))) == :stop
  expect order(edit state, "elm", off(at("08:45"))) == :prepare
  expect order(edit state, "elm", starting(at("08:46"), at("08:45"), progress: 10)) == :prepare
  expect order(edit state, "oak", off(at("08:47"))) == :stop
  expect order(edit state, "elm", ready(at("08:48"), at("08:45"))) == :accept
}

test "a host that lacks the software is left off" {
  var state = office(["oak"])
  add_shift(edit state, "09:00", "17:00", ["ann"])
  expect order(edit state, "oak", Report { ..off(at("08:50")), software: ["drake"] }) == :stop
  expect order(edit state, "oak", off(at("08:51"))) == :prepare
}

test "another host is prepared once a start is as overdue as a new one would take" {
  var state = office(["elm", "oak"])
  add_shift(edit state, "09:00", "17:00", ["ann"])
  expect order(edit state, "elm", off(at("08:45"))) == :prepare

  has_begun = each(false, true)
  for minute in 1..=21 {
    now = at("08:45") + minute * 1m
    stuck = if has_begun { starting(now, at("08:45"), progress: 90) } else { off(now) }
    expect order(edit state, "elm", stuck) == :prepare
    expect order(edit state, "oak", off(now)) == if minute <= 20 { :stop } else { :prepare }
  }
}

test "a start that's stuck is replaced even by a host that takes an hour to start" {
  var state = office(["elm", "oak"])
  _ = state.hosts.update("oak", oak => { oak.settings.startup_minutes = 60 })
  add_shift(edit state, "09:00", "17:00", ["ann"])
  var now: Moment = at("08:45")
  loop {
    expect order(edit state, "elm", starting(now, at("08:45"))) == :prepare
    if order(edit state, "oak", off(now)) is :prepare { break }
    expect now <= at("10:00")
    now += 1m
  }
}

test "a host that fails whenever it's started is replaced, as one that's stuck would be" {
  var state = office(["elm", "oak"])
  _ = state.hosts.update("oak", oak => { oak.settings.hourly_price = 2 })
  add_shift(edit state, "09:00", "17:00", ["ann"])
  var oak_order = Order.stop
  for started in ["08:45", "08:50", "08:55", "09:00", "09:05"] {
    for minute in 1..=4 {
      now = at(started) + minute * 1m
      _ = order(edit state, "elm", starting(now, at(started)))
      oak_order = order(edit state, "oak", off(now))
    }

    failed_at = at(started) + 5m
    failed = stopped(failed_at, at(started), failed_at - 10s)
    _ = order(edit state, "elm", failed)
  }

  expect oak_order == :prepare
}

// Elm is the cheaper host. It was stuck for an hour, and has been off since 09:45.
fn after_stuck_start() -> State {
  var state = office(["elm", "oak"])
  _ = state.hosts.update("oak", oak => { oak.settings.hourly_price = 2 })
  for minute in 0..60 {
    _ = order(edit state, "elm", starting(at("08:45") + minute * 1m, at("08:45")))
  }

  expect order(edit state, "elm", off(at("09:45"))) == :stop
  state
}

test "a host that kept one shift waiting is tried afresh for a later one" {
  var state = after_stuck_start()
  add_shift(edit state, "13:00", "17:00", ["ann"])
  expect order(edit state, "oak", off(at("12:44"))) == :stop
  expect order(edit state, "elm", off(at("12:45"))) == :prepare
  for minute in 1..=10 {
    now = at("12:45") + minute * 1m
    expect order(edit state, "elm", starting(now, at("12:45"))) == :prepare
    expect order(edit state, "oak", off(now)) == :stop
  }
}

test "a host that kept a shift waiting is only tried again if no other has a place" {
  var state = after_stuck_start()
  add_shift(edit state, "09:00", "17:00", ["ann"])
  is_full = each(false, true)
  if is_full { add_shift(edit state, "08:00", "10:10", ["bo", "cy"]) }
  news = if is_full { ready(at("09:46"), at("07:45"), ["bo", "cy"]) } else { off(at("09:46")) }
  _ = order(edit state, "oak", news)
  expect order(edit state, "elm", off(at("09:46"))) == if is_full { :prepare } else { :stop }
}

test "a spare is started in place of a host that never stops" {
  var state = office(["elm", "oak"])
  _ = state.hosts.update("elm", elm => {
    elm.settings = host.Settings { places: 2, hourly_price: 2, startup_minutes: 15 }
  })

  add_shift(edit state, "09:30", "17:00", ["ann"])
  for minute in 0..=15 {
    now = at("08:55") + minute * 1m
    expect order(edit state, "oak", refusing(now, at("08:00"))) == :stop
    expect order(edit state, "elm", off(now)) == if now < at("09:10") { :stop } else { :prepare }
  }
}

test "a silent host is replaced, but not when it was the service that was down" {
  var state = office(["elm", "oak"])
  add_shift(edit state, "09:00", "17:00", ["ann"])
  expect order(edit state, "elm", ready(at("09:30"), at("08:45"), ["ann"])) == :accept
  for now in ["10:00", "10:02"] { expect order(edit state, "oak", off(at(now))) == :stop }
  expect order(edit state, "oak", off(at("10:04"))) == :prepare
}

test "an outage of under three minutes doesn't start a spare either" {
  var state = office(["elm", "oak"])
  add_shift(edit state, "09:00", "17:00", ["ann"])
  for minute in 0..5 {
    now = at("09:56") + minute * 1m
    expect order(edit state, "elm", ready(now, at("08:45"), ["ann"])) == :accept
    expect order(edit state, "oak", off(now + 30s)) == :stop
  }

  // The service is down from 10:00:40 until 10:03:10.
  expect order(edit state, "oak", off(at("10:03:30"))) == :stop
}

type Second = Int where 0 <= it < 60

// Every agent reports each `period` seconds, and the outage begins in the second minute.
fn starts_spare(period: Int, busy_at: Second, spare_at: Second, begins: Int, length: Int) -> Bool {
  var state = office(["elm", "oak"])
  add_shift(edit state, "09:00", "17:00", ["ann"])
  _ = order(edit state, "elm", ready(at("09:59:59"), at("08:45"), ["ann"]))
  for second in 0..length + 240 {
    if 0 <= second - 60 - begins < length { continue }
    now = at("10:00") + second * 1s
    if second % period == spare_at % period and order(edit state, "oak", off(now)) is not :stop {
      return true
    }

    if second % period == busy_at % period {
      _ = order(edit state, "elm", ready(now, at("08:45"), ["ann"]))
    }
  }

  false
}

test "no outage starts a spare, however long it is and whenever the agents report" (
  busy_at: Second,
  spare_at: Second,
  begins: Second,
) {
  for period in [60, 55, 40, 15] {
    for length in 0..=300 by 20 {
      expect not starts_spare(period, busy_at, spare_at, begins, length)
    }
  }
}

type Length = Int where 0 <= it <= 900

test "no outage gives someone a second session, or sends them back to a host that died before it" (
  oak_at: Second,
  elm_at: Second,
  begins: Second,
  length: Length,
  has_oak_died: Bool,
) {
  var state = office(["elm", "oak"]), has_resumed = false
  add_shift(edit state, "09:00", "17:00", ["ann"])
  _ = order(edit state, "oak", ready(at("09:54:59"), at("08:45"), ["ann"]))
  for second in -300..begins + length + 240 {
    if 0 <= second - begins < length { continue }
    now = at("10:00") + second * 1s
    (is_oak_due, is_elm_due) =
      (second.floor_mod(60) == oak_at and not has_oak_died, second.floor_mod(60) == elm_at)
    if is_oak_due {
      _ = order(edit state, "oak", ready(now, at("08:45"), ["ann"]))
    }

    if is_elm_due { _ = order(edit state, "elm", ready(now, at("09:30"))) }
    if second >= begins and (is_oak_due or is_elm_due) { has_resumed = true }
    if has_resumed {
      expect place(edit state, "ann", now).host == if has_oak_died { "elm" } else { "oak" }
    }
  }
}

// An agent that sleeps for a minute between its reports is a little late each time.
test "a host that has died is replaced, even if the only other agent is always late" (
  late: Second,
) {
  var state = office(["elm", "oak"])
  add_shift(edit state, "09:00", "17:00", ["ann"])
  for minute in 0..=5 {
    _ = order(edit state, "elm", ready(at("09:55") + minute * 1m, at("08:45"), ["ann"]))
  }

  var now: Moment = at("10:00")
  while order(edit state, "oak", off(now)) is :stop {
    expect now <= at("10:04")
    now += 1m + late * 1s
  }
}

test "a host drains around overtime, and takes newcomers again if the plan needs it" {
  var state = office(["oak"])
  add_shift(edit state, "09:00", "17:00", ["ann"])
  expect order(edit state, "oak", ready(at("16:59"), at("08:45"), ["ann"])) == :accept
  expect order(edit state, "oak", ready(at("17:00"), at("08:45"), ["ann"])) == :drain
  add_shift(edit state, "17:30", "19:00", ["bo"])
  expect order(edit state, "oak", ready(at("17:01"), at("08:45"), ["ann"])) == :accept
}

test "a slow logout doesn't start a host for the next shift, but long overtime does" {
  var state = office(["elm", "oak"])
  add_shift(edit state, "09:00", "13:00", ["ann", "bo"])
  add_shift(edit state, "13:00", "17:00", ["cy"])
  for minute in 0..=26 {
    now = at("12:45") + minute * 1m
    expect order(edit state, "elm", ready(now, at("08:45"), ["ann", "bo"])) is :accept | :drain
    expect order(edit state, "oak", off(now)) == if now <= at("13:10") { :stop } else { :prepare }
  }
}

test "no host is started for people who leave their sessions open over lunch" {
  var state = office(["elm", "oak"])
  _ = state.hosts.update("oak", oak => { oak.settings.startup_minutes = 15 })
  add_shift(edit state, "09:00", "12:00", ["ann", "bo"])
  add_shift(edit state, "13:00", "17:00", ["bo", "ann"])
  for minute in 0..70 {
    now = at("11:55") + minute * 1m
    _ = order(edit state, "elm", ready(now, at("08:45"), ["ann", "bo"]))
    expect order(edit state, "oak", off(now)) == :stop
  }
}

test "a place isn't promised to another team if its user goes straight on to their next shift" {
  var state = office(["elm", "oak"])
  state.teams.put("payroll", Team { software: ["gusto"] })
  add_shift(edit state, "09:00", "12:00", ["ann", "bo"])
  add_shift(edit state, "12:00", "17:00", ["bo", "ann"])
  add_shift(edit state, "12:00", "17:00", ["cy"], team: "payroll")
  now = at("11:50")
  busy = Report { ..ready(now, at("08:45"), ["ann", "bo"]), software: ["gusto", "lacerte"] }
  expect order(edit state, "elm", busy) == :accept
  oak_order = order(edit state, "oak", off(now))
  expect short_shifts(state, now) == ["cy"] and oak_order == :stop
}

test "a session is no place for a next shift whose software its host lacks" {
  var state = office(["elm", "oak"])
  state.teams.put("payroll", Team { software: ["gusto"] })
  add_shift(edit state, "09:00", "12:00", ["ann"])
  add_shift(edit state, "12:00", "17:00", ["bo", "ann"], team: "payroll")
  _ = order(edit state, "elm", ready(at("11:45"), at("08:45"), ["ann"]))
  expect order(edit state, "oak", Report { ..off(at("11:45")), software: ["gusto"] }) == :prepare
  view = outlook.survey(state, at("11:45"), at("23:00"))
  expect view.demands.map(demand => demand.people) == [0, 2]
}

type Quarters = Int where 0 <= it <= 6
data Stint { gap: Quarters, length: Quarters }

test "people who never log out are never short of a place, and no dearer host is started for them" (
  days: [[Stint; 3]; 2],
  startup_minutes: host.StartupMinutes,
) {
  var state = office(["elm", "oak"])
  _ = state.hosts.update("oak", oak => {
    oak.settings = host.Settings { places: 2, hourly_price: 5, startup_minutes }
  })

  people: [terms.Name; 2] = ["ann", "bo"]
  for i, person in people {
    var ends: Moment = at("09:00")
    for stint in days[i] {
      starts = ends + stint.gap * 15m
      ends = starts + (stint.length + 1) * 15m
      shift = Shift { team: "returns", starts, ends, people: [person] }
      state.shifts.put("{person} {starts}", shift)
    }
  }

  for step in 0..90 {
    now = at("08:00") + step * 7m
    _ = order(edit state, "elm", ready(now, at("07:45"), ["ann", "bo"]))
    expect order(edit state, "oak", off(now)) == :stop and short_shifts(state, now) == []
  }
}

// Elm reports each minute until 10:00, and oak, which has ann's session, until `oak_heard`.
fn before_outage(oak_heard: Moment) -> State {
  var state = office(["elm", "oak"])
  add_shift(edit state, "09:00", "17:00", ["ann", "bo"])
  for minute in 0..=20 {
    now = at("09:40") + minute * 1m
    if now <= oak_heard {
      _ = order(edit state, "oak", ready(now, at("08:45"), ["ann"]))
    }

    _ = order(edit state, "elm", ready(now, at("09:30")))
  }

  state
}

test "a session is counted on for three minutes after an outage, unless its host was silent before" {
  (oak_heard, is_counted_on) =
    each(("10:00", true), ("09:57", true), ("09:56", false), ("09:50", false))
  var state = before_outage(at(oak_heard))
  for minute in 0..=4 {
    now = at("10:10:05") + minute * 1m
    _ = order(edit state, "elm", ready(now, at("09:30")))
    expect place(edit state, "ann", now)
      == if is_counted_on and now <= at("10:13:05") {
        Placement { host: "oak", held_until: none }
      } else {
        Placement { host: "elm", held_until: now + 5m }
      }
  }
}

test "after an outage, a session on a host that has reported comes first" {
  var state = office(["elm", "oak"])
  add_shift(edit state, "09:00", "17:00", ["ann"])
  for name in ["elm", "oak"] {
    _ = order(edit state, name, ready(at("10:00"), at("08:45"), ["ann"]))
  }

  first = each("elm", "oak")
  _ = order(edit state, first, ready(at("10:10"), at("08:45"), ["ann"]))
  expect host_for(edit state, "ann", "10:10") == first
}

test "after an outage, a host that has yet to report takes back its own people and nobody new" {
  var state = before_outage(at("10:00"))
  _ = order(edit state, "elm", off(at("10:10")))
  expect host_for(edit state, "bo", "10:10") fails Refusal.no_room
  state.teams.put("returns", Team { software: each(["lacerte"], ["drake"]) })
  expect host_for(edit state, "ann", "10:10") == "oak"
}

type Minutes = Int where 0 <= it <= 70
type Someone = ann | bo | cy | stranger

data AnyReport {
  phase: report.Phase,
  started_ago: Minutes?,
  stopped_ago: Minutes?,
  progress: report.Percent,
  accepts_logins: Bool,
  sessions: List<Someone>,
}

type Step = wait(Minutes) | hear(AnyReport) | arrive(Someone) | retire(Bool)

test "an agent that says anything at all can't break a rule or cause a panic" (steps: List<Step>) {
  var state = office(["oak"]), now: Moment = at("09:00")
  add_shift(edit state, "09:00", "12:00", ["ann", "bo", "cy"])
  for step in steps {
    now += 1s
    before = copy state
    match step {
      :wait(minutes) => now += minutes * 1m
      :hear(it) => {
        news = Report {
          ..off(now),
          phase: it.phase,
          started_at: it.started_ago.map(ago => Time(now - ago * 1m)),
          stopped_at: it.stopped_ago.map(ago => Time(now - ago * 1m)),
          progress: it.progress,
          accepts_logins: it.accepts_logins,
          sessions: it.sessions.first_items(5).map(someone => report.Login(someone.name)),
        }

        _ = order(edit state, "oak", news) catch :impossible { continue }
      }
      :arrive(someone) => _ = place(edit state, someone.name, now) catch _ { continue }
      :retire(is_retired) =>
        _ = state.hosts.update("oak", oak => { oak.settings.is_retired = is_retired })
    }

    var tx = saved_state.fake_tx("host:oak", now, access.manager_role)
    saved_state.run_rules(before, state, edit tx)
    expect tx.broken_rule is none
  }
}
