// Managers' requests to log people off, and what agents, plans and the gateway make of them.
import tasks
import server/saved_state
import server/scenarios { TestClient, power_loss, set_disk_fault, start, wait }
import ./access
import ./dispatch { Placement, Refusal, place }
import ./outlook
import ./report { Sessions }
import ./samples {
  add_shift, ask_to_log_off, at, host_for, minutes, off, office, order, ready, refusing, stopped,
}
import ./scenes {
  add_host, add_team, ask_for_session, column, enter_shift, expect_refusal, forecast_hours, gateway,
  get_costs, has_no_shortage, manager, move_to, only_shortage, order_for, placement_of,
  post_log_off, put_host, send_report, wait_until, with_server,
}
import ./state { State }

// It's 19:10, and ann went home at 17:00 without logging off. Returns oak's agent.
fn forgotten_session(sessions: Sessions = ["Ann"], places: Int = 2) -> TestClient {
  add_team("returns", ["lacerte"])
  _ = enter_shift("returns", "09:00", "17:00", ["ann"])
  oak = add_host("oak", places)
  move_to(at("19:09"))
  expect order_for(oak, refusing(at("19:10"), at("08:45"), sessions)) == "drain"
  oak
}

fn request_log_off(login: Str = "ann") { expect post_log_off("oak", login).status() == 204 }

// Reports these sessions, and returns the reply's `log_off`, or "" if it's left out. The time is
// just after `clock`, so that five whole minutes have passed since a request at an earlier one.
fn log_off_in_reply(agent: TestClient, clock: Str, sessions: Sessions) -> Text {
  wait(at(clock) + 200ms - Clock.now())
  reply = send_report(agent, refusing(at(clock), at("08:45"), sessions))
  expect reply.status() == 200
  if reply.body.contains("log_off") { reply.json_at("log_off") } else { "" }
}

// Returns each host's `log_off`, as managers see it.
fn log_offs_by_host() -> List<Text> { column(manager().get("/hosts"), "hosts", "log_off") }

test "an agent is told to log someone off until their session has gone, even after a restart"
    with scenarios {
  is_restarted = each(false, true)
  with_server(() => {
    oak = forgotten_session()
    expect log_offs_by_host() == ["[]"] and forecast_hours() == 1
    request_log_off()
    expect log_offs_by_host() == [`["Ann"]`] and forecast_hours() == 0
    if is_restarted {
      power_loss()
      start([])
    }

    expect log_off_in_reply(oak, "19:11", ["Ann"]) == `["Ann"]`
    expect log_off_in_reply(oak, "19:12", []) == "" and log_offs_by_host() == ["[]"]
  })
}

test "a host whose forgotten session is logged off uses its paid hour, and then stops"
    with scenarios {
  with_server(() => {
    oak = forgotten_session()
    request_log_off()
    expect order_for(oak, refusing(at("19:11"), at("08:45"), ["Ann"])) == "drain"
    expect order_for(oak, refusing(at("19:12"), at("08:45"))) == "accept"
    for now in minutes("19:13", "19:39") {
      expect order_for(oak, ready(now, at("08:45"))) == "accept"
    }

    expect order_for(oak, ready(at("19:40"), at("08:45"))) == "drain"
    expect order_for(oak, refusing(at("19:41"), at("08:45"))) == "stop"
    gone_off = stopped(at("19:42"), at("08:45"), at("19:41:30"))
    expect order_for(oak, gone_off) == "stop" and get_costs("00:00", "23:59").int_at("hours") == 11
  })
}

test "a shift isn't short of a place that a session being logged off has" with scenarios {
  with_server(() => {
    oak = forgotten_session(places: 1)
    _ = enter_shift("returns", "19:30", "23:00", ["bo"])
    expect only_shortage() == (1, some(at("20:10")), 1)
    request_log_off()
    expect has_no_shortage()

    expect order_for(oak, refusing(at("19:11"), at("08:45"))) == "accept"
    for now in minutes("19:12", "19:30") {
      expect order_for(oak, ready(now, at("08:45"))) == "accept"
    }

    expect placement_of("bo") == (201, "oak")
  })
}

test "a request doesn't cover a session that begins after the last has gone" with scenarios {
  with_server(() => {
    oak = forgotten_session()
    request_log_off()
    expect log_off_in_reply(oak, "19:11", []) == ""
      and log_off_in_reply(oak, "19:12", ["Ann"]) == ""
  })
}

test "a request ends when the gateway sends that person back" with scenarios {
  with_server(() => {
    oak = forgotten_session()
    request_log_off()
    wait_until("19:10:30")
    expect placement_of("ann") == (200, "oak")
    power_loss()
    start([])
    expect log_off_in_reply(oak, "19:11", ["Ann"]) == "" and forecast_hours() == 1
  })
}

test "while nothing can be saved, going back to a session only waits for a request that stands"
    with scenarios {
  with_server(() => {
    oak = forgotten_session(["Ann", "bo"])
    request_log_off()
    expect log_off_in_reply(oak, "19:14", ["Ann", "bo"]) == `["Ann"]`
    set_disk_fault(:full)
    expect ask_for_session("ann").status() == 507 and placement_of("bo") == (200, "oak")
    wait_until("19:15:01")
    expect placement_of("ann") == (200, "oak")
  })
}

test "a request ends five minutes after a manager last asked" with scenarios {
  (is_repeated, last, over) = each((false, "19:14:59", "19:15"), (true, "19:17:59", "19:18"))
  with_server(() => {
    oak = forgotten_session()
    request_log_off()
    expect log_off_in_reply(oak, "19:13", ["Ann"]) == `["Ann"]`
    if is_repeated { request_log_off() }
    expect log_off_in_reply(oak, last, ["Ann"]) == `["Ann"]` and forecast_hours() == 0
    wait(at(over) + 300ms - Clock.now())
    expect log_offs_by_host() == ["[]"] and forecast_hours() == 1
    expect log_off_in_reply(oak, over, ["Ann"]) == "" and forecast_hours() == 1
  })
}

test "logins are told as the report has them, once each, and only to their own host"
    with scenarios {
  with_server(() => {
    sessions: Sessions = [`TAX\bo`, "Ann", "ann", "Ann"]
    (oak, elm) = (forgotten_session(sessions), add_host("elm", 2))
    expect log_off_in_reply(elm, "19:10", ["ann"]) == ""
    request_log_off()
    request_log_off(`tax\bo`)
    expect log_off_in_reply(oak, "19:11", sessions) == `["TAX\\bo","Ann","ann"]`
    expect log_off_in_reply(elm, "19:11", ["ann"]) == ""
      and log_offs_by_host() == ["[]", `["TAX\\bo","Ann","ann"]`]
    expect log_off_in_reply(oak, "19:12", ["cy", "ANN", `Tax\Bo`, "bo"]) == `["ANN","Tax\\Bo"]`
  })
}

test "a request ignores the case of any letter, but not its accent" with scenarios {
  with_server(() => {
    sessions: Sessions = ["JOSÉ", "jose", "José"]
    oak = forgotten_session(sessions)
    request_log_off("josÉ")
    expect log_off_in_reply(oak, "19:11", sessions) == `["JOSÉ","José"]`
  })
}

test "a request needs a manager, a host and a login that it lists" with scenarios {
  with_server(() => {
    oak = forgotten_session()
    _ = add_host("elm", 2)
    expect_refusal(post_log_off("oak", "bo"), 409, "no_session")
    expect_refusal(post_log_off("elm", "ann"), 409, "no_session")
    expect post_log_off("ash", "ann").status() == 404
    expect post_log_off("oak", "").status() == 400
    expect manager().post("/hosts/oak/log_off", "\{}").status() == 400
    for other in [gateway(), oak] {
      expect other.post("/hosts/oak/log_off", `{"login":"ann"}`).status() == 403
    }

    expect log_off_in_reply(oak, "19:11", ["Ann"]) == ""
  })
}

test "a request outlasts a report that's refused, and the saving of its host's settings"
    with scenarios {
  with_server(() => {
    oak = forgotten_session()
    request_log_off()
    expect_refusal(send_report(oak, refusing(at("19:09"), at("08:45"))), 409, "stale")
    expect put_host("oak", 2, retired: true).json_at("log_off") == `["Ann"]`
    expect log_off_in_reply(oak, "19:11", ["Ann"]) == `["Ann"]`
  })
}

test "requests, a report and a return at the same time each keep their effect" with scenarios {
  with_server(() => {
    oak = forgotten_session(["Ann", "bo", "cy", "di"])
    request_log_off("cy")
    statuses = simulate(only: [], () => tasks.map_index(5, i => match i {
      0 => post_log_off("oak", "ann").status()
      1 => post_log_off("oak", "bo").status()
      2 => post_log_off("oak", "di").status()
      3 => ask_for_session("cy").status()
      else => send_report(oak, refusing(at("19:10:01"), at("08:45"), ["Ann", "bo", "cy"])).status()
    }))

    // Di's session had gone either before her request, or after it.
    expect statuses == [204, 204, 204, 200, 200] or statuses == [204, 204, 409, 200, 200]
    expect log_off_in_reply(oak, "19:11", ["Ann", "bo", "cy", "di"]) == `["Ann","bo"]`
  })
}

test "a request that races with the end of its session never covers the next" with scenarios {
  with_server(() => {
    oak = forgotten_session()
    statuses = simulate(only: [], () => tasks.map_index(2, i => {
      if i == 0 { return post_log_off("oak", "ann").status() }
      send_report(oak, refusing(at("19:10:01"), at("08:45"))).status()
    }))

    expect statuses == [204, 200] or statuses == [409, 200]
    expect log_off_in_reply(oak, "19:11", ["Ann"]) == ""
  })
}

test "whatever fails, someone who was sent back isn't logged off" with scenarios {
  with_server(() => {
    oak = forgotten_session()
    request_log_off()
    reply = simulate(() => ask_for_session("ann"))
    wait(1s)
    if reply.end is :status(200) {
      expect send_report(oak, refusing(Clock.now(), at("08:45"), ["Ann"])).body
        == `{"order":"drain"}`
    }
  })
}

fn to_log_off(state: State, name: Str, now: Moment) -> List<Text> {
  (state.hosts.get(name) else panic("that's a host")).logins_to_log_off(now)
}

test "going back to a session ends only that person's request, and only on that host" {
  var state = office(["elm", "oak"])
  now = at("19:10")
  for name in ["elm", "oak"] {
    _ = order(edit state, name, refusing(now, at("08:45"), ["Émile", "bo"]))
    for login in ["émile", "bo"] { ask_to_log_off(edit state, name, login, now) }
  }

  expect place(edit state, "Émile", now) == Placement { host: "elm", held_until: none }
  expect to_log_off(state, "elm", now) == ["bo"]
  expect to_log_off(state, "oak", now) == ["Émile", "bo"]
}

test "a request on a host that lacks someone's software only ends if they're sent back to it" {
  var state = office(["elm", "oak"])
  add_shift(edit state, "09:00", "17:00", ["ann"])
  (now, is_elm_up) = (at("10:00"), each(false, true))
  _ = order(edit state, "oak", Report { ..ready(now, at("08:45"), ["ann"]), software: ["drake"] })
  _ = order(edit state, "elm", if is_elm_up { ready(now, at("09:30")) } else { off(now) })
  ask_to_log_off(edit state, "oak", "ann", now)
  expect host_for(edit state, "ann", "10:00") == if is_elm_up { "elm" } else { "oak" }
  expect to_log_off(state, "oak", now).has("ann") == is_elm_up
}

test "a session that's being logged off keeps its place, and its host, until it has gone" {
  var state = office(["oak"])
  _ = order(edit state, "oak", refusing(at("19:43"), at("08:45"), ["ann", "zed"]))
  for login in ["ann", "zed"] { ask_to_log_off(edit state, "oak", login, at("19:43")) }
  expect order(edit state, "oak", refusing(at("19:44:59"), at("08:45"), ["ann", "zed"])) == :drain
  view = outlook.survey(state, at("19:44:59"), at("23:00"))
  expect view.plan.hosts[0].runs.map(run => run.paid_until) == [at("19:45")]

  add_shift(edit state, "19:45", "23:00", ["bo"])
  expect order(edit state, "oak", ready(at("19:45"), at("08:45"), ["ann", "zed"])) == :accept
  expect host_for(edit state, "bo", "19:45") fails Refusal.no_room
  _ = order(edit state, "oak", ready(at("19:46"), at("08:45"), ["zed"]))
  expect host_for(edit state, "bo", "19:46") == "oak"
}

test "someone who is logged off during their shift is planned for afresh" {
  var state = office(["elm", "oak"])
  _ = state.hosts.update("oak", oak => { oak.settings.hourly_price = 2 })
  add_shift(edit state, "09:00", "17:00", ["ann"])
  _ = order(edit state, "elm", ready(at("10:00"), at("09:30")))
  expect order(edit state, "oak", ready(at("10:00"), at("08:45"), ["ann"])) == :accept
  ask_to_log_off(edit state, "oak", "ann", at("10:00"))
  expect order(edit state, "oak", ready(at("10:01"), at("08:45"), ["ann"])) == :drain
  view = outlook.survey(state, at("10:01"), at("23:00"))
  expect view.plan.bookings_of("ann").map(booking => booking.host) == [0]
}

test "a drained host is only opened for someone who awaits a log-off once the request runs out" {
  var state = office(["elm", "oak"])
  add_shift(edit state, "09:00", "17:00", ["ann", "bo"])
  for minute in 0..=5 {
    now = at("10:00") + minute * 1m
    _ = order(edit state, "elm", ready(now, at("08:45"), ["ann", "zed"]))
    if minute == 0 { ask_to_log_off(edit state, "elm", "zed", now) }
    expect order(edit state, "oak", refusing(now, at("08:45"), ["cy"]))
      == if minute < 5 { :drain } else { :accept }
  }
}

type Where = elm | oak
type Who = ann | bo | zed
data Spelling { who: Who, is_upper: Bool }

fn Spelling.login(self) -> Login {
  if @is_upper { @who.name.upper_ascii() } else { @who.name }
}

type HalfMinutes = Int where 1 <= it <= 6
type Step = wait(HalfMinutes) | hear(Where, [Spelling?; 4]) | ask(Where, Spelling) | arrive(Who)
type Event = asked(Text, Text, Moment) | listed(Text, Sessions) | sent_back(Text, Text)

fn lists(sessions: Sessions, login: Str) -> Bool {
  sessions.any(it => it.equals_no_case_ascii(login))
}

// Looks back for a request, as far as the last thing that would have ended one.
fn stands(history: [Event], name: Str, login: Str, now: Moment) -> Bool {
  for event in reverse history {
    match event {
      :asked(on, who, time) => if on == name and who.equals_no_case_ascii(login) {
        return now < time + 300s
      }
      :listed(on, sessions) => if on == name and not lists(sessions, login) { return false }
      :sent_back(on, who) => if on == name and who.equals_no_case_ascii(login) { return false }
    }
  }

  false
}

// Checks each host's list, and that the plan is what it would be if those sessions had gone.
fn compare(state: State, history: [Event], now: Moment) {
  var without = copy state
  for (name, machine) in state.hosts.all().to_list() {
    latest = machine.report else panic("every host has reported")
    var expected = List<Text>()
    for login in latest.sessions {
      if stands(history, name, login, now) { expected.push_unique(login) }
    }

    expect machine.logins_to_log_off(now) == expected

    var emptied = copy machine
    sessions = latest.sessions.filter(login => not expected.has(login))
    _ = emptied.record(Report { ..latest, at: latest.at + 1us, sessions }, machine.heard_at)
    without.hosts.put(name, emptied)
  }

  view = outlook.survey(state, now, at("23:00"))
  plain = outlook.survey(without, now, at("23:00"))
  expect view.plan == plain.plan and view.demands == plain.demands
  for it in Where.all { expect view.needs(it.name, now) == plain.needs(it.name, now) }
}

fn hear(edit state: State, name: Str, sessions: Sessions, now: Moment) {
  expect order(edit state, name, ready(now, at("08:45"), sessions)) is not :stop
}

// Any run of reports, requests to log off and people coming back, checked against a plain history.
test "a request stands just when its history says so, and plans are as if the session had gone" (
  steps: [Step; 30],
) {
  var state = office(["elm", "oak"]), now: Moment = at("19:35"), history = List<Event>()
  add_shift(edit state, "09:00", "19:40", ["ann"])
  add_shift(edit state, "19:55", "23:00", ["bo", "cy"])
  for it in Where.all { hear(edit state, it.name, ["Ann", "bo"], now) }

  for step in steps {
    before = copy state
    var tx = saved_state.fake_tx("mia", now, access.manager_role)
    match step {
      :wait(length) => now += length * 30s
      :hear(on, spellings) => {
        now += 30s
        tx = saved_state.fake_tx(access.agent_id(on.name), now, access.agent_role)
        sessions: Sessions = spellings.filter_map(it => it.map(spelling => spelling.login()))
        hear(edit state, on.name, sessions, now)
        history.push(:listed(on.name, sessions))
      }
      :ask(on, spelling) => {
        login = spelling.login()
        if state.hosts.get(on.name)?.report is some(latest) and lists(latest.sessions, login) {
          ask_to_log_off(edit state, on.name, login, now)
          history.push(:asked(on.name, login, now))
        } else {
          expect ask_to_log_off(edit state, on.name, login, now) fails NoSession {}
        }
      }
      :arrive(who) => {
        tx = saved_state.fake_tx("gate", now, access.gateway_role)
        placed = dispatch.place(edit state, who.name, now) catch _ { continue }
        if placed.held_until is none { history.push(:sent_back(placed.host, who.name)) }
      }
    }

    saved_state.run_rules(before, state, edit tx)
    expect tx.broken_rule is none
    compare(state, history, now)
  }
}
