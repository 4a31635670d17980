// Who may call what, and the searches that try every route. Other scenes are filed by subject.
import json
import server/access_test { Customer }
import server/request_search
import server/scenarios
import ./pattern { Pattern }
import ./samples { at, days, march, ready }
import ./scenes {
  add_absence, add_host, add_team, ask_for_session, enter_shift, gateway, get_costs, manager,
  post_log_off, put_pattern, send_report, with_server,
}

with scenarios

test "a host's key isn't a manager's, and a new key replaces the old" {
  with_server(() => {
    expect manager().post("/hosts/oak/key", "").status() == 404
    first = add_host("oak", 2)
    expect first.get("/hosts").status() == 403
    expect first.post("/hosts/oak/key", "").status() == 403

    second = add_host("oak", 3)
    expect first.get("/hosts").status() == 401 and second.get("/hosts").status() == 403
    expect manager().get("/hosts").int_at("hosts.0.places") == 3
  })
}

test "only managers may use patterns and absences" {
  with_server(() => {
    for other in [gateway(), add_host("oak", 2)] {
      expect other.put("/patterns/days", json.encode(days())).status() == 403
      expect other.post("/absences", "\{}").status() == 403
      for path in ["/patterns", "/absences"] {
        expect other.get(path).status() == 403 and other.delete("{path}/days").status() == 403
      }
    }
  })
}

// There's one firm, whose managers share everything, so this sets up a team with a shift and a
// host. The next two tests find each route by themselves.
fn set_up_team(name: Str) -> Customer {
  add_team(name, ["lacerte"])
  _ = enter_shift(name, "09:00", "17:00", [name])
  _ = add_absence(name, march(2, "00:00"), march(3, "00:00"))
  expect put_pattern(name, Pattern { ..days(), team: name, people: [name] }).status() == 200
  agent = add_host(name, 3)
  _ = send_report(agent, ready(Clock.now(), at("08:45"), ["zed"]))
  expect ask_for_session(name).status() == 201
  expect post_log_off(name, "zed").status() == 204
  expect get_costs("00:00", "23:00").status() == 200
  Customer {
    people: [manager(), gateway()],
    refused: [
      (manager(), "POST /reports"),
      (manager(), "POST /sessions"),
      (gateway(), "/* except /sessions /healthz"),
      (agent, "/* except /reports /healthz"),
    ],
  }
}

test "each route refuses the other kinds of caller" {
  set_time_limit(5m)
  access_test.run(with_server, set_up_team, [:shared("/*")])
}

// The search can't guess a time that a report would be accepted at, so dispatch.tests makes those.
test "no sequence of requests breaks a rule" (seed: request_search.Seed) {
  set_time_limit(5m)
  request_search.run(with_server, seed, set_up_team, except: ["POST /reports"])
}
