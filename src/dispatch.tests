// Which sound hosts the plan has on. gateway.tests has the tests of `place`.
import server/saved_state
import ./access
import ./samples { add_shift, at, off, office, order, ready, short_shifts, starting }
import ./schedule { Shift, Team }
import ./terms { Time }

test "only as many hosts as a shift needs are prepared, and only just in time" {
  var state = office(["elm", "oak"])
  add_shift(edit state, "09:00", "17:00", ["ann", "bo"])
  for name in ["elm", "oak"] { expect order(edit state, name, off(at("08:44"))) == :stop }
  expect order(edit state, "oak", off(at("08:45"))) == :stop
  expect order(edit state, "elm", off(at("08:45"))) == :prepare
  expect order(edit state, "elm", starting(at("08:46"), at("08:45"), progress: 10)) == :prepare
  expect order(edit state, "oak", off(at("08:47"))) == :stop
  expect order(edit state, "elm", ready(at("08:48"), at("08:45"))) == :accept
}

test "a host that lacks the software is left off" {
  var state = office(["oak"])
  add_shift(edit state, "09:00", "17:00", ["ann"])
  expect order(edit state, "oak", Report { ..off(at("08:50")), software: ["drake"] }) == :stop
  expect order(edit state, "oak", off(at("08:51"))) == :prepare
}

test "a host drains around overtime, and takes newcomers again if the plan needs it" {
  var state = office(["oak"])
  add_shift(edit state, "09:00", "17:00", ["ann"])
  expect order(edit state, "oak", ready(at("16:59"), at("08:45"), ["ann"])) == :accept
  expect order(edit state, "oak", ready(at("17:00"), at("08:45"), ["ann"])) == :drain
  add_shift(edit state, "17:30", "19:00", ["bo"])
  expect order(edit state, "oak", ready(at("17:01"), at("08:45"), ["ann"])) == :accept
}

test "a slow logout doesn't start a host for the next shift, but long overtime does" {
  var state = office(["elm", "oak"])
  add_shift(edit state, "09:00", "13:00", ["ann", "bo"])
  add_shift(edit state, "13:00", "17:00", ["cy"])
  for minute in 0..=26 {
    now = at("12:45") + minute * 1m
    expect order(edit state, "elm", ready(now, at("08:45"), ["ann", "bo"])) is :accept | :drain
    expect order(edit state, "oak", off(now)) == if now <= at("13:10") { :stop } else { :prepare }
  }
}

test "no host is started for people who leave their sessions open over lunch" {
  var state = office(["elm", "oak"])
  _ = state.hosts.update("oak", oak => { oak.settings.startup_minutes = 15 })
  add_shift(edit state, "09:00", "12:00", ["ann", "bo"])
  add_shift(edit state, "13:00", "17:00", ["bo", "ann"])
  for minute in 0..70 {
    now = at("11:55") + minute * 1m
    _ = order(edit state, "elm", ready(now, at("08:45"), ["ann", "bo"]))
    expect order(edit state, "oak", off(now)) == :stop
  }
}

test "a place isn't promised to another team if its user goes straight on to their next shift" {
  var state = office(["elm", "oak"])
  state.teams.put("payroll", Team { software: ["gusto"] })
  add_shift(edit state, "09:00", "12:00", ["ann", "bo"])
  add_shift(edit state, "12:00", "17:00", ["bo", "ann"])
  add_shift(edit state, "12:00", "17:00", ["cy"], team: "payroll")
  now = at("11:50")
  busy = Report { ..ready(now, at("08:45"), ["ann", "bo"]), software: ["gusto", "lacerte"] }
  expect order(edit state, "elm", busy) == :accept
  oak_order = order(edit state, "oak", off(now))
  expect short_shifts(state, now) == ["cy"] and oak_order == :stop
}

test "a session is no place for a next shift whose software its host lacks" {
  var state = office(["elm", "oak"])
  state.teams.put("payroll", Team { software: ["gusto"] })
  add_shift(edit state, "09:00", "12:00", ["ann"])
  add_shift(edit state, "12:00", "17:00", ["bo", "ann"], team: "payroll")
  _ = order(edit state, "elm", ready(at("11:45"), at("08:45"), ["ann"]))
  expect order(edit state, "oak", Report { ..off(at("11:45")), software: ["gusto"] }) == :prepare
  view = outlook.survey(state, at("11:45"), at("23:00"))
  expect view.demands.map(demand => demand.people) == [0, 2]
}

type Quarters = Int where 0 <= it <= 6
data Stint { gap: Quarters, length: Quarters }

test "people who never log out are never short of a place, and no dearer host is started for them" (
  days: [[Stint; 3]; 2],
  startup_minutes: host.StartupMinutes,
) {
  var state = office(["elm", "oak"])
  _ = state.hosts.update("oak", oak => {
    oak.settings = host.Settings { places: 2, hourly_price: 5, startup_minutes }
  })

  people: [terms.Name; 2] = ["ann", "bo"]
  for i, person in people {
    var ends: Moment = at("09:00")
    for stint in days[i] {
      starts = ends + stint.gap * 15m
      ends = starts + (stint.length + 1) * 15m
      shift = Shift { team: "returns", starts, ends, people: [person] }
      state.shifts.put("{person} {starts}", shift)
    }
  }

  for step in 0..90 {
    now = at("08:00") + step * 7m
    _ = order(edit state, "elm", ready(now, at("07:45"), ["ann", "bo"]))
    expect order(edit state, "oak", off(now)) == :stop and short_shifts(state, now) == []
  }
}

type Minutes = Int where 0 <= it <= 70
type Someone = ann | bo | cy | stranger

data AnyReport {
  phase: report.Phase,
  started_ago: Minutes?,
  stopped_ago: Minutes?,
  progress: report.Percent,
  accepts_logins: Bool,
  sessions: List<Someone>,
}

type Step = wait(Minutes) | hear(AnyReport) | arrive(Someone) | retire(Bool)

test "an agent that says anything at all can't break a rule or cause a panic" (steps: List<Step>) {
  var state = office(["oak"]), now: Moment = at("09:00")
  add_shift(edit state, "09:00", "12:00", ["ann", "bo", "cy"])
  for step in steps {
    now += 1s
    before = copy state
    match step {
      :wait(minutes) => now += minutes * 1m
      :hear(it) => {
        news = Report {
          ..off(now),
          phase: it.phase,
          started_at: it.started_ago.map(ago => Time(now - ago * 1m)),
          stopped_at: it.stopped_ago.map(ago => Time(now - ago * 1m)),
          progress: it.progress,
          accepts_logins: it.accepts_logins,
          sessions: it.sessions.first_items(5).map(someone => report.Login(someone.name)),
        }

        _ = order(edit state, "oak", news) catch :impossible { continue }
      }
      :arrive(someone) => _ = place(edit state, someone.name, now) catch _ { continue }
      :retire(is_retired) =>
        _ = state.hosts.update("oak", oak => { oak.settings.is_retired = is_retired })
    }

    var tx = saved_state.fake_tx("host:oak", now, access.manager_role)
    saved_state.run_rules(before, state, edit tx)
    expect tx.broken_rule is none
  }
}
