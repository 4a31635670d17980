// These tests run the real server on a simulated network, disk and clock.
import json
import server/access_test { Customer }
import server/request_search
import server/scenarios { wait }
import ./pattern { Pattern }
import ./report { Report }
import ./samples { at, days, march, off, ready }
import ./scenes {
  add_absence, add_host, add_team, ask_for_session, enter_shift, gateway, get_costs, manager,
  post_log_off, put_host, put_pattern, send_report, with_server,
}

with scenarios

test "a host's key isn't a manager's, and a new key replaces the old" {
  with_server(() => {
    expect manager().post("/hosts/oak/key", "").status() == 404
    first = add_host("oak", 2)
    expect first.get("/hosts").status() == 403
    expect first.post("/hosts/oak/key", "").status() == 403

    second = add_host("oak", 3)
    expect first.get("/hosts").status() == 401 and second.get("/hosts").status() == 403
    expect manager().get("/hosts").int_at("hosts.0.places") == 3
  })
}

test "at most 200 hosts are in service" {
  with_server(() => {
    for i in 0..200 { expect put_host("host-{i}", 1).status() == 200 }
    expect put_host("another", 1).text_at("error") == "too_many_hosts"
    expect put_host("host-0", 1, retired: true).status() == 200
    expect put_host("another", 1).status() == 200
  })
}

test "managers see a host's latest report, and when it has gone silent" {
  with_server(() => {
    oak = add_host("oak", 2)
    expect manager().get("/hosts").json_at("hosts.0.silent") == "true"
    expect send_report(oak, ready(at("09:00:30"), at("08:00"), ["ann"])).status() == 200
    expect send_report(oak, ready(at("09:00:20"), at("08:00"))).text_at("error") == "stale"
    expect send_report(oak, off(at("09:10"))).text_at("error") == "wrong_clock"
    expect send_report(oak, ready(at("09:01"), at("09:02"))).text_at("error") == "impossible"
    expect send_report(manager(), off(at("09:01"))).status() == 403

    hosts = manager().get("/hosts")
    expect hosts.json_at("hosts.0.report.sessions") == `["ann"]`
    expect hosts.json_at("hosts.0.silent") == "false"
    wait(181s)
    expect manager().get("/hosts").json_at("hosts.0.silent") == "true"
  })
}

test "a repeated report never gets an old order to stop" {
  with_server(() => {
    oak = add_host("oak", 2).with_header("idempotency-key", "k")
    vacant = Report { ..ready(at("09:00"), at("08:03")), accepts_logins: false }
    expect send_report(oak, vacant).text_at("order") == "stop"
    expect send_report(oak, Report { ..vacant, at: at("09:00:01"), sessions: ["ann"] })
        .text_at("order")
      == "drain"
    expect send_report(oak, vacant).text_at("error") == "stale"
    expect manager().get("/hosts").text_at("hosts.0.order") == "drain"
  })
}

// There's one firm, whose managers share everything, so this sets up a team with a shift and a
// host. The next two tests find each route by themselves.
fn set_up_team(name: Str) -> Customer {
  add_team(name, ["lacerte"])
  _ = enter_shift(name, "09:00", "17:00", [name])
  _ = add_absence(name, march(2, "00:00"), march(3, "00:00"))
  expect put_pattern(name, Pattern { ..days(), team: name, people: [name] }).status() == 200
  agent = add_host(name, 3)
  _ = send_report(agent, ready(Clock.now(), at("08:45"), ["zed"]))
  expect ask_for_session(name).status() == 201
  expect post_log_off(name, "zed").status() == 204
  expect get_costs("00:00", "23:00").status() == 200
  Customer {
    people: [manager(), gateway()],
    refused: [
      (manager(), "POST /reports"),
      (manager(), "POST /sessions"),
      (gateway(), "/* except /sessions /healthz"),
      (agent, "/* except /reports /healthz"),
    ],
  }
}

test "each route refuses the other kinds of caller" {
  set_time_limit(5m)
  access_test.run(with_server, set_up_team, [:shared("/*")])
}

test "only managers may use patterns and absences" {
  with_server(() => {
    for other in [gateway(), add_host("oak", 2)] {
      expect other.put("/patterns/days", json.encode(days())).status() == 403
      expect other.post("/absences", "\{}").status() == 403
      for path in ["/patterns", "/absences"] {
        expect other.get(path).status() == 403 and other.delete("{path}/days").status() == 403
      }
    }
  })
}

// The search can't guess a time that a report would be accepted at, so dispatch.tests makes those.
test "no sequence of requests breaks a rule" (seed: request_search.Seed) {
  set_time_limit(5m)
  request_search.run(with_server, seed, set_up_team, except: ["POST /reports"])
}
