// These tests run the real server on a simulated network, disk and clock.
import json
import tasks
import server/access_test { Customer }
import server/request_search
import server/scenarios { TestClient, kill, power_loss, start, wait }
import ./pattern { Pattern }
import ./report { Report }
import ./samples { at, days, march, minutes, off, ready, starting, stopped }
import ./scenes {
  add_absence, add_host, add_team, ask_for_session, enter_shift, forecast_hours, gateway, get_costs,
  hours_billed_from, manager, office_before_nine, order_for, post_log_off, put_host, put_pattern,
  send_report, wait_until, with_server,
}

with scenarios

test "a host's key isn't a manager's, and a new key replaces the old" {
  with_server(() => {
    expect manager().post("/hosts/oak/key", "").status() == 404
    first = add_host("oak", 2)
    expect first.get("/hosts").status() == 403
    expect first.post("/hosts/oak/key", "").status() == 403

    second = add_host("oak", 3)
    expect first.get("/hosts").status() == 401 and second.get("/hosts").status() == 403
    expect manager().get("/hosts").int_at("hosts.0.places") == 3
  })
}

test "at most 200 hosts are in service" {
  with_server(() => {
    for i in 0..200 { expect put_host("host-{i}", 1).status() == 200 }
    expect put_host("another", 1).text_at("error") == "too_many_hosts"
    expect put_host("host-0", 1, retired: true).status() == 200
    expect put_host("another", 1).status() == 200
  })
}

test "managers see a host's latest report, and when it has gone silent" {
  with_server(() => {
    oak = add_host("oak", 2)
    expect manager().get("/hosts").json_at("hosts.0.silent") == "true"
    expect send_report(oak, ready(at("09:00:30"), at("08:00"), ["ann"])).status() == 200
    expect send_report(oak, ready(at("09:00:20"), at("08:00"))).text_at("error") == "stale"
    expect send_report(oak, off(at("09:10"))).text_at("error") == "wrong_clock"
    expect send_report(oak, ready(at("09:01"), at("09:02"))).text_at("error") == "impossible"
    expect send_report(manager(), off(at("09:01"))).status() == 403

    hosts = manager().get("/hosts")
    expect hosts.json_at("hosts.0.report.sessions") == `["ann"]`
    expect hosts.json_at("hosts.0.silent") == "false"
    wait(181s)
    expect manager().get("/hosts").json_at("hosts.0.silent") == "true"
  })
}

test "each started hour is charged once, at the price when its rental began" {
  with_server(() => {
    (oak, elm) = (add_host("oak", 2, price: "0.376"), add_host("elm", 2, price: "2"))
    _ = send_report(oak, ready(at("09:00"), at("08:30")))
    _ = send_report(elm, ready(at("09:00"), at("08:59")))
    _ = put_host("oak", 2, price: "1")

    wait_until("09:40")
    gone_off = stopped(at("09:40"), at("08:30"), at("09:31"))
    for news in [gone_off, gone_off, Report { ..gone_off, at: at("09:41") }] {
      _ = send_report(oak, news)
    }

    wait_until("09:50")
    _ = send_report(oak, ready(at("09:50"), at("09:45")))
    power_loss()
    start([])

    wait_until("10:10")
    day = get_costs("00:00", "23:00")
    expect day.json_at("hosts")
      == `[{"host":"elm","hours":2,"cost":4.0000},{"host":"oak","hours":3,"cost":1.7520}]`
    expect day.int_at("hours") == 5 and day.json_at("cost") == "5.7520"
    expect get_costs("00:00", "09:30").int_at("hours") == 2
    expect get_costs("09:30", "23:00").int_at("hours") == 3
    expect get_costs("23:00", "09:30").status() == 400
    expect oak.get("/costs?from={at("00:00")}&to={at("23:00")}").status() == 403
  })
}

test "the cost report has the provider's times once they come, with a crash in between" {
  clock_error = each(-110s, 110s)
  with_server(() => {
    oak = add_host("oak", 2)
    for (clock, news) in [
      ("09:28", ready(at("09:28"), at("08:30"))),
      ("09:32", off(at("09:32"))),
      ("09:33", stopped(at("09:33"), at("08:30"), at("09:29"))),
      ("12:00", ready(at("12:00"), at("08:30"))),
      ("12:04", ready(at("12:04"), at("11:59"))),
      ("13:00", stopped(at("13:00"), at("11:59"), at("12:59:30"))),
    ] {
      wait_until(clock)
      expect send_report(oak, Report { ..news, at: news.at + clock_error }).status() == 200
      power_loss()
      start([])
    }

    expect get_costs("00:00", "11:59").int_at("hours") == 1
    expect get_costs("11:59", "23:00").int_at("hours") == 2
  })
}

test "whatever fails while a restart is reported, both rentals are charged once" {
  with_server(() => {
    oak = add_host("oak", 2)
    _ = send_report(oak, ready(at("08:59"), at("08:30")))
    _ = simulate(
      () => tasks.map_index(2, _ => send_report(oak, ready(Clock.now(), at("08:59:30"))))
    )
    wait(1s)
    expect send_report(oak, ready(Clock.now(), at("08:59:30"))).status() == 200
    expect get_costs("08:00", "09:00").int_at("hours") == 2
  })
}

test "a repeated report never gets an old order to stop" {
  with_server(() => {
    oak = add_host("oak", 2).with_header("idempotency-key", "k")
    vacant = Report { ..ready(at("09:00"), at("08:03")), accepts_logins: false }
    expect send_report(oak, vacant).text_at("order") == "stop"
    expect send_report(oak, Report { ..vacant, at: at("09:00:01"), sessions: ["ann"] })
        .text_at("order")
      == "drain"
    expect send_report(oak, vacant).text_at("error") == "stale"
    expect manager().get("/hosts").text_at("hosts.0.order") == "drain"
  })
}

// Oak has never run, so its agent gives the time that it asked for the start. Returns that agent.
fn first_start() -> TestClient {
  oak = office_before_nine(now: "08:44")
  expect order_for(oak, off(at("08:45"))) == "prepare"
  expect order_for(oak, starting(at("08:45:01"), at("08:45"))) == "prepare"
  oak
}

// Returns whether a billing hour started in the second that begins at this time.
fn has_hour_at(clock: Str) -> Bool {
  manager().get("/costs?from={at(clock)}&to={at(clock) + 1s}").int_at("hours") == 1
}

test "a first start is billed once, though the provider's time is later than the agent's" {
  with_server(() => {
    oak = first_start()
    for now in minutes("08:46", "17:41") {
      _ = order_for(
        oak,
        if now < at("08:56") { starting(now, at("08:45:20")) } else { ready(now, at("08:45:20")) },
      )
      if now == at("08:46") { expect hours_billed_from("00:00") == 1 }
    }

    _ = order_for(oak, stopped(at("17:42"), at("08:45:20"), at("17:41:30")))
    expect hours_billed_from("00:00") == 9 and has_hour_at("08:45")
  })
}

test "a machine that was starting is on a new rental if that's over ten minutes later" {
  (started, hours) = each(("08:55", 1), ("08:55:01", 2))
  with_server(() => {
    _ = order_for(first_start(), starting(at("08:56"), at(started)))
    expect hours_billed_from("00:00") == hours
  })
}

test "a machine that was reported off is on a new rental, however soon it starts again" {
  with_server(() => {
    oak = first_start()
    _ = order_for(oak, stopped(at("08:47"), at("08:45"), at("08:46:30")))
    _ = order_for(oak, starting(at("08:48"), at("08:47:20")))
    expect hours_billed_from("00:00") == 2
  })
}

// Oak's agent goes silent at 08:46, before the provider has given its new start. Returns that
// agent.
fn silent_after_start() -> TestClient {
  oak = office_before_nine(now: "08:44")
  expect order_for(oak, stopped(at("08:45"), at("01:00"), at("01:55"))) == "prepare"
  expect order_for(oak, starting(at("08:46"), at("01:00"))) == "prepare"
  oak
}

test "a machine is charged for once the wait for its start is over, though its agent is silent" {
  with_server(() => {
    _ = silent_after_start()
    wait_until("08:55:59")
    expect hours_billed_from("08:00") == 0 and forecast_hours() == 1
    wait_until("08:56:01")
    expect hours_billed_from("08:00") == 1 and forecast_hours() == 0
    wait_until("17:00")
    expect hours_billed_from("08:00") == 9 and forecast_hours() == 0

    kill()
    start([])
    expect hours_billed_from("08:00") == 9 and hours_billed_from("00:00") == 10
  })
}

test "the bill goes by the provider's times when a silent agent comes back with them" {
  (news, hours) = each(
    (ready(at("17:01"), at("08:45:20")), 9),
    (stopped(at("17:01"), at("08:45:20"), at("09:30")), 1),
  )

  with_server(() => {
    oak = silent_after_start()
    wait_until("17:00")
    expect hours_billed_from("08:00") == 9 and has_hour_at("08:46")
    _ = order_for(oak, news)
    expect hours_billed_from("08:00") == hours and has_hour_at("08:45:20")
  })
}

test "hours that were charged during a silence stay when the machine is reported off with no times" {
  with_server(() => {
    oak = silent_after_start()
    expect order_for(oak, off(at("17:01"))) == "stop" and hours_billed_from("08:00") == 9
    (news, hours) = each(
      (off(at("17:20")), 9),
      (stopped(at("17:05"), at("08:45:20"), at("09:30")), 1),
      (starting(at("17:05"), at("17:04")), 10),
    )

    _ = order_for(oak, news)
    expect hours_billed_from("08:00") == hours and hours_billed_from("00:00") == hours + 1
  })
}

// There's one firm, whose managers share everything, so this sets up a team with a shift and a
// host. The next two tests find each route by themselves.
fn set_up_team(name: Str) -> Customer {
  add_team(name, ["lacerte"])
  _ = enter_shift(name, "09:00", "17:00", [name])
  _ = add_absence(name, march(2, "00:00"), march(3, "00:00"))
  expect put_pattern(name, Pattern { ..days(), team: name, people: [name] }).status() == 200
  agent = add_host(name, 3)
  _ = send_report(agent, ready(Clock.now(), at("08:45"), ["zed"]))
  expect ask_for_session(name).status() == 201
  expect post_log_off(name, "zed").status() == 204
  expect get_costs("00:00", "23:00").status() == 200
  Customer {
    people: [manager(), gateway()],
    refused: [
      (manager(), "POST /reports"),
      (manager(), "POST /sessions"),
      (gateway(), "/* except /sessions /healthz"),
      (agent, "/* except /reports /healthz"),
    ],
  }
}

test "each route refuses the other kinds of caller" {
  set_time_limit(5m)
  access_test.run(with_server, set_up_team, [:shared("/*")])
}

test "only managers may use patterns and absences" {
  with_server(() => {
    for other in [gateway(), add_host("oak", 2)] {
      expect other.put("/patterns/days", json.encode(days())).status() == 403
      expect other.post("/absences", "\{}").status() == 403
      for path in ["/patterns", "/absences"] {
        expect other.get(path).status() == 403 and other.delete("{path}/days").status() == 403
      }
    }
  })
}

// The search can't guess a time that a report would be accepted at, so dispatch.tests makes those.
test "no sequence of requests breaks a rule" (seed: request_search.Seed) {
  set_time_limit(5m)
  request_search.run(with_server, seed, set_up_team, except: ["POST /reports"])
}
