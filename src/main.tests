// These tests run the real server on a simulated network, disk and clock.
import json
import tasks
import server/access_test { Customer }
import server/request_search
import server/scenarios { TestClient, kill, power_loss, start, wait }
import ./pattern { Pattern }
import ./report { Report }
import ./samples { at, days, march, minutes, off, ready, refusing, starting, stopped }
import ./scenes {
  add_absence, add_host, add_team, ask_for_session, enter_shift, forecast_hours, gateway, get_costs,
  has_no_shortage, hosts_listed_in, hours_billed_from, manager, office_at_ten, office_before_nine,
  only_shortage, order_for, placement_of, post_log_off, put_host, put_pattern, send_report,
  wait_until, with_server,
}
import ./terms { Time }

with scenarios

test "a host's key isn't a manager's, and a new key replaces the old" {
  with_server(() => {
    expect manager().post("/hosts/oak/key", "").status() == 404
    first = add_host("oak", 2)
    expect first.get("/hosts").status() == 403
    expect first.post("/hosts/oak/key", "").status() == 403

    second = add_host("oak", 3)
    expect first.get("/hosts").status() == 401 and second.get("/hosts").status() == 403
    expect manager().get("/hosts").int_at("hosts.0.places") == 3
  })
}

test "at most 200 hosts are in service" {
  with_server(() => {
    for i in 0..200 { expect put_host("host-{i}", 1).status() == 200 }
    expect put_host("another", 1).text_at("error") == "too_many_hosts"
    expect put_host("host-0", 1, retired: true).status() == 200
    expect put_host("another", 1).status() == 200
  })
}

test "managers see a host's latest report, and when it has gone silent" {
  with_server(() => {
    oak = add_host("oak", 2)
    expect manager().get("/hosts").json_at("hosts.0.silent") == "true"
    expect send_report(oak, ready(at("09:00:30"), at("08:00"), ["ann"])).status() == 200
    expect send_report(oak, ready(at("09:00:20"), at("08:00"))).text_at("error") == "stale"
    expect send_report(oak, off(at("09:10"))).text_at("error") == "wrong_clock"
    expect send_report(oak, ready(at("09:01"), at("09:02"))).text_at("error") == "impossible"
    expect send_report(manager(), off(at("09:01"))).status() == 403

    hosts = manager().get("/hosts")
    expect hosts.json_at("hosts.0.report.sessions") == `["ann"]`
    expect hosts.json_at("hosts.0.silent") == "false"
    wait(181s)
    expect manager().get("/hosts").json_at("hosts.0.silent") == "true"
  })
}

test "each started hour is charged once, at the price when its rental began" {
  with_server(() => {
    (oak, elm) = (add_host("oak", 2, price: "0.376"), add_host("elm", 2, price: "2"))
    _ = send_report(oak, ready(at("09:00"), at("08:30")))
    _ = send_report(elm, ready(at("09:00"), at("08:59")))
    _ = put_host("oak", 2, price: "1")

    wait_until("09:40")
    gone_off = stopped(at("09:40"), at("08:30"), at("09:31"))
    for news in [gone_off, gone_off, Report { ..gone_off, at: at("09:41") }] {
      _ = send_report(oak, news)
    }

    wait_until("09:50")
    _ = send_report(oak, ready(at("09:50"), at("09:45")))
    power_loss()
    start([])

    wait_until("10:10")
    day = get_costs("00:00", "23:00")
    expect day.json_at("hosts")
      == `[{"host":"elm","hours":2,"cost":4.0000},{"host":"oak","hours":3,"cost":1.7520}]`
    expect day.int_at("hours") == 5 and day.json_at("cost") == "5.7520"
    expect get_costs("00:00", "09:30").int_at("hours") == 2
    expect get_costs("09:30", "23:00").int_at("hours") == 3
    expect get_costs("23:00", "09:30").status() == 400
    expect oak.get("/costs?from={at("00:00")}&to={at("23:00")}").status() == 403
  })
}

test "the cost report has the provider's times once they come, with a crash in between" {
  clock_error = each(-110s, 110s)
  with_server(() => {
    oak = add_host("oak", 2)
    for (clock, news) in [
      ("09:28", ready(at("09:28"), at("08:30"))),
      ("09:32", off(at("09:32"))),
      ("09:33", stopped(at("09:33"), at("08:30"), at("09:29"))),
      ("12:00", ready(at("12:00"), at("08:30"))),
      ("12:04", ready(at("12:04"), at("11:59"))),
      ("13:00", stopped(at("13:00"), at("11:59"), at("12:59:30"))),
    ] {
      wait_until(clock)
      expect send_report(oak, Report { ..news, at: news.at + clock_error }).status() == 200
      power_loss()
      start([])
    }

    expect get_costs("00:00", "11:59").int_at("hours") == 1
    expect get_costs("11:59", "23:00").int_at("hours") == 2
  })
}

test "whatever fails while a restart is reported, both rentals are charged once" {
  with_server(() => {
    oak = add_host("oak", 2)
    _ = send_report(oak, ready(at("08:59"), at("08:30")))
    _ = simulate(
      () => tasks.map_index(2, _ => send_report(oak, ready(Clock.now(), at("08:59:30"))))
    )
    wait(1s)
    expect send_report(oak, ready(Clock.now(), at("08:59:30"))).status() == 200
    expect get_costs("08:00", "09:00").int_at("hours") == 2
  })
}

test "a repeated report never gets an old order to stop" {
  with_server(() => {
    oak = add_host("oak", 2).with_header("idempotency-key", "k")
    vacant = Report { ..ready(at("09:00"), at("08:03")), accepts_logins: false }
    expect send_report(oak, vacant).text_at("order") == "stop"
    expect send_report(oak, Report { ..vacant, at: at("09:00:01"), sessions: ["ann"] })
        .text_at("order")
      == "drain"
    expect send_report(oak, vacant).text_at("error") == "stale"
    expect manager().get("/hosts").text_at("hosts.0.order") == "drain"
  })
}

// A machine that starts whenever it's told to, and is off again four minutes later.
data Crasher { agent: TestClient, started: Time? = none }

fn crashing_oak() -> Crasher { Crasher { agent: office_before_nine(now: "07:59") } }

// Reports on each minute. Returns when it was told to start, since it's told to stay off otherwise.
fn Crasher.starts(edit self, first: Str, last: Str) -> List<Time> {
  var starts = List<Time>()
  for now in minutes(first, last) {
    if @started is some(started) and now < started + 4m {
      expect order_for(@agent, starting(now, started)) == "prepare"
      continue
    }

    news = if @started is some(started) { stopped(now, started, started + 230s) } else { off(now) }
    given = order_for(@agent, news)
    if given == "stop" { continue }
    expect given == "prepare"
    @started = now
    starts.push(now)
  }

  starts
}

test "a host whose starts fail three times is named, and then only tried every half hour" {
  is_restarted = each(false, true)
  with_server(() => {
    var oak = crashing_oak()
    expect oak.starts("08:00", "08:56") == [at("08:45"), at("08:49"), at("08:53")]
    expect hosts_listed_in("failing_hosts") == "[]"
    expect oak.starts("08:57", "08:57") == [] and hosts_listed_in("failing_hosts") == `["oak"]`
    expect only_shortage() == (1, some(at("09:37")), 2)

    expect oak.starts("08:58", "09:10") == []
    if is_restarted {
      kill()
      start([])
    }

    expect hosts_listed_in("failing_hosts") == `["oak"]`
      and only_shortage() == (1, some(at("09:37")), 2)
    expect oak.starts("09:11", "10:01") == [at("09:27"), at("10:01")]
    _ = oak.starts("10:02", "17:30")
    expect get_costs("00:00", "23:00").int_at("hours") == 17
  })
}

test "saving a failing host's settings gives it three more tries" {
  with_server(() => {
    var oak = crashing_oak()
    expect oak.starts("08:00", "08:59").size == 3
    wait_until("08:59:30")
    expect put_host("oak", 2, price: "1").status() == 200
      and hosts_listed_in("failing_hosts") == "[]"
    expect oak.starts("09:00", "09:11") == [at("09:00"), at("09:04"), at("09:08")]
    expect hosts_listed_in("failing_hosts") == "[]"
    expect oak.starts("09:12", "09:12") == [] and hosts_listed_in("failing_hosts") == `["oak"]`
  })
}

test "a failing host is listed until it takes logins" {
  with_server(() => {
    var oak = crashing_oak()
    expect oak.starts("08:00", "09:27").last() == some(at("09:27"))
    for now in minutes("09:28", "09:36") {
      expect order_for(oak.agent, starting(now, at("09:27"))) == "prepare"
    }

    expect order_for(oak.agent, refusing(at("09:37"), at("09:27"))) == "accept"
    expect hosts_listed_in("failing_hosts") == `["oak"]`
    expect order_for(oak.agent, ready(at("09:38"), at("09:27"))) == "accept"
    expect hosts_listed_in("failing_hosts") == "[]" and placement_of("ann") == (201, "oak")
  })
}

test "a sound host takes over from a failing one, which is then left off" {
  with_server(() => {
    var oak = crashing_oak(), elm_started: Time? = none
    elm = add_host("elm", 2, price: "2")
    for now in minutes("08:00", "17:00") {
      clock = "{now}"[11..16]
      _ = oak.starts(clock, clock)
      started = elm_started else {
        if order_for(elm, off(now)) == "prepare" {
          elm_started = now
        } else {
          expect now < at("08:57")
        }

        continue
      }

      if now < started + 10m {
        expect order_for(elm, starting(now, started)) == "prepare"
      } else if now == started + 10m {
        expect order_for(elm, ready(now, started)) == "accept"
          and placement_of("ann") == (201, "elm")
      } else {
        _ = order_for(elm, ready(now, started, ["ann"]))
      }
    }

    expect get_costs("00:00", "23:00").json_at("hosts.1")
      == `{"host":"oak","hours":3,"cost":3.0000}`
    expect hosts_listed_in("failing_hosts") == `["oak"]`
  })
}

// Oak has never run, so its agent gives the time that it asked for the start. Returns that agent.
fn first_start() -> TestClient {
  oak = office_before_nine(now: "08:44")
  expect order_for(oak, off(at("08:45"))) == "prepare"
  expect order_for(oak, starting(at("08:45:01"), at("08:45"))) == "prepare"
  oak
}

// Returns whether a billing hour started in the second that begins at this time.
fn has_hour_at(clock: Str) -> Bool {
  manager().get("/costs?from={at(clock)}&to={at(clock) + 1s}").int_at("hours") == 1
}

test "a first start is billed once, though the provider's time is later than the agent's" {
  with_server(() => {
    oak = first_start()
    for now in minutes("08:46", "17:41") {
      _ = order_for(
        oak,
        if now < at("08:56") { starting(now, at("08:45:20")) } else { ready(now, at("08:45:20")) },
      )
      if now == at("08:46") { expect hours_billed_from("00:00") == 1 }
    }

    _ = order_for(oak, stopped(at("17:42"), at("08:45:20"), at("17:41:30")))
    expect hours_billed_from("00:00") == 9 and has_hour_at("08:45")
  })
}

test "a machine that was starting is on a new rental if that's over ten minutes later" {
  (started, hours) = each(("08:55", 1), ("08:55:01", 2))
  with_server(() => {
    _ = order_for(first_start(), starting(at("08:56"), at(started)))
    expect hours_billed_from("00:00") == hours
  })
}

test "a machine that was reported off is on a new rental, however soon it starts again" {
  with_server(() => {
    oak = first_start()
    _ = order_for(oak, stopped(at("08:47"), at("08:45"), at("08:46:30")))
    _ = order_for(oak, starting(at("08:48"), at("08:47:20")))
    expect hours_billed_from("00:00") == 2
  })
}

// Oak's agent goes silent at 08:46, before the provider has given its new start. Returns that
// agent.
fn silent_after_start() -> TestClient {
  oak = office_before_nine(now: "08:44")
  expect order_for(oak, stopped(at("08:45"), at("01:00"), at("01:55"))) == "prepare"
  expect order_for(oak, starting(at("08:46"), at("01:00"))) == "prepare"
  oak
}

test "a machine is charged for once the wait for its start is over, though its agent is silent" {
  with_server(() => {
    _ = silent_after_start()
    wait_until("08:55:59")
    expect hours_billed_from("08:00") == 0 and forecast_hours() == 1
    wait_until("08:56:01")
    expect hours_billed_from("08:00") == 1 and forecast_hours() == 0
    wait_until("17:00")
    expect hours_billed_from("08:00") == 9 and forecast_hours() == 0

    kill()
    start([])
    expect hours_billed_from("08:00") == 9 and hours_billed_from("00:00") == 10
  })
}

test "the bill goes by the provider's times when a silent agent comes back with them" {
  (news, hours) = each(
    (ready(at("17:01"), at("08:45:20")), 9),
    (stopped(at("17:01"), at("08:45:20"), at("09:30")), 1),
  )

  with_server(() => {
    oak = silent_after_start()
    wait_until("17:00")
    expect hours_billed_from("08:00") == 9 and has_hour_at("08:46")
    _ = order_for(oak, news)
    expect hours_billed_from("08:00") == hours and has_hour_at("08:45:20")
  })
}

test "hours that were charged during a silence stay when the machine is reported off with no times" {
  with_server(() => {
    oak = silent_after_start()
    expect order_for(oak, off(at("17:01"))) == "stop" and hours_billed_from("08:00") == 9
    (news, hours) = each(
      (off(at("17:20")), 9),
      (stopped(at("17:05"), at("08:45:20"), at("09:30")), 1),
      (starting(at("17:05"), at("17:04")), 10),
    )

    _ = order_for(oak, news)
    expect hours_billed_from("08:00") == hours and hours_billed_from("00:00") == hours + 1
  })
}

test "after an outage, someone goes back to their session though another host reported first" {
  with_server(() => {
    (_, elm) = office_at_ten(["ann"])
    kill()
    wait_until("10:10")
    start([])
    expect order_for(elm, ready(at("10:10:05"), at("09:30"))) == "accept"
    expect placement_of("ann") == (200, "oak")

    // The service knows which hosts it was counting on, even if it's restarted again.
    power_loss()
    start([])
    expect placement_of("ann") == (200, "oak")
  })
}

test "a machine that ignores its order to stop is named, and not counted on until it's off" {
  is_restarted = each(false, true)
  with_server(() => {
    oak = office_before_nine(starts: "12:00")
    for now in minutes("08:55", "09:29") {
      if is_restarted and now == at("09:02") {
        kill()
        start([])
      }

      expect order_for(oak, refusing(now, at("08:00"))) == "stop"
      if now <= at("09:05") {
        expect has_no_shortage() and hosts_listed_in("stuck_hosts") == "[]"
      } else {
        expect only_shortage() == (1, none, 0) and hosts_listed_in("stuck_hosts") == `["oak"]`
      }
    }

    gone_off = stopped(at("09:30"), at("08:00"), at("09:29:30"))
    expect order_for(oak, gone_off) == "stop"
    expect has_no_shortage() and hosts_listed_in("stuck_hosts") == "[]"
    expect get_costs("00:00", "23:00").int_at("hours") == 2
    for now in minutes("09:31", "11:45") {
      expect order_for(oak, Report { ..gone_off, at: now })
        == if now < at("11:45") { "stop" } else { "prepare" }
    }
  })
}

test "failing and stuck hosts are listed in order, and a silent one is only listed as silent" {
  with_server(() => {
    (oak, elm) = (office_before_nine(["ann", "bo", "cy"]), add_host("elm", 2, price: "2"))
    (yew, ash) = (add_host("yew", 2), add_host("ash", 2))
    for name in ["yew", "ash"] { expect put_host(name, 2, retired: true).status() == 200 }
    for now in minutes("08:55", "09:10") {
      if now == at("09:07") {
        expect hosts_listed_in("failing_hosts") == `["elm","oak"]`
          and hosts_listed_in("stuck_hosts") == `["ash","yew"]`
      }

      last = min(now, at("08:58"))
      crashed = stopped(now, last - 50s, last - 20s)
      for (failing, stuck, until) in [(oak, yew, "09:10"), (elm, ash, "09:06")] {
        if now > at(until) { continue }
        _ = order_for(failing, crashed)
        expect order_for(stuck, refusing(now, at("08:00"))) == "stop"
      }
    }

    expect hosts_listed_in("failing_hosts") == `["oak"]`
      and hosts_listed_in("stuck_hosts") == `["yew"]`
    expect hosts_listed_in("silent_hosts") == `["ash","elm"]`
  })
}

// There's one firm, whose managers share everything, so this sets up a team with a shift and a
// host. The next two tests find each route by themselves.
fn set_up_team(name: Str) -> Customer {
  add_team(name, ["lacerte"])
  _ = enter_shift(name, "09:00", "17:00", [name])
  _ = add_absence(name, march(2, "00:00"), march(3, "00:00"))
  expect put_pattern(name, Pattern { ..days(), team: name, people: [name] }).status() == 200
  agent = add_host(name, 3)
  _ = send_report(agent, ready(Clock.now(), at("08:45"), ["zed"]))
  expect ask_for_session(name).status() == 201
  expect post_log_off(name, "zed").status() == 204
  expect get_costs("00:00", "23:00").status() == 200
  Customer {
    people: [manager(), gateway()],
    refused: [
      (manager(), "POST /reports"),
      (manager(), "POST /sessions"),
      (gateway(), "/* except /sessions /healthz"),
      (agent, "/* except /reports /healthz"),
    ],
  }
}

test "each route refuses the other kinds of caller" {
  set_time_limit(5m)
  access_test.run(with_server, set_up_team, [:shared("/*")])
}

test "only managers may use patterns and absences" {
  with_server(() => {
    for other in [gateway(), add_host("oak", 2)] {
      expect other.put("/patterns/days", json.encode(days())).status() == 403
      expect other.post("/absences", "\{}").status() == 403
      for path in ["/patterns", "/absences"] {
        expect other.get(path).status() == 403 and other.delete("{path}/days").status() == 403
      }
    }
  })
}

// The search can't guess a time that a report would be accepted at, so dispatch.tests makes those.
test "no sequence of requests breaks a rule" (seed: request_search.Seed) {
  set_time_limit(5m)
  request_search.run(with_server, seed, set_up_team, except: ["POST /reports"])
}
