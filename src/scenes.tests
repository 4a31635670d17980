// The steps that scenes on several subjects share. A scene, which is a test `with scenarios`, runs
// the real server on a simulated network, disk and clock.
import json
import server/scenarios { Reply, TestClient, as_user, move_clock, wait }
import ./main
import ./pattern { Pattern }
import ./report { Report }
import ./samples { at, ready }

pub fn with_server(scene: fn()) {
  scenarios.run(
    main.main,
    settings: [
      "MANAGER_TOKENS=mia:token-of-mia-the-manager", "GATEWAY_TOKENS=gate:token-of-the-gateway",
    ],
    scene,
  )
}

pub fn wait_until(clock: Str) { wait(at(clock) - Clock.now()) }

// Sets the clock, forward or back, without letting the time between pass.
pub fn move_to(now: Moment) { move_clock(now - Clock.now()) }

pub fn with_token(name: Str, token: Str) -> TestClient {
  as_user(name).with_header("authorization", "Bearer {token}")
}

pub fn manager() -> TestClient { with_token("mia", "token-of-mia-the-manager") }

pub fn gateway() -> TestClient { with_token("gate", "token-of-the-gateway") }

// Returns one field of each item in a reply's list, as JSON.
pub fn column(reply: Reply, list: Str, field: Str) -> List<Text> {
  List.filled_by(reply.int_at("{list}.size"), i => reply.json_at("{list}.{i}.{field}"))
}

pub fn expect_refusal(reply: Reply, status: Int, code: Str, words: [Str] = []) {
  expect reply.status() == status and reply.text_at("error") == code
  for word in words { expect reply.text_at("message").contains(word) }
}

pub fn add_team(name: Str, software: List<Text>) {
  body = json.object().put("software", software).finish()
  expect manager().put("/teams/{name}", body).status() == 200
}

pub fn shift_json(team: Str, starts: Moment, ends: Moment, people: List<Text>) -> Text {
  times = json.object().put("starts", "{starts}").put("ends", "{ends}")
  times.put("team", team).put("people", people).finish()
}

pub fn post_shift(team: Str, starts: Str, ends: Str, people: List<Text>) -> Reply {
  manager().post("/shifts", shift_json(team, at(starts), at(ends), people))
}

// Returns the new shift's id.
pub fn enter_shift(team: Str, starts: Str, ends: Str, people: List<Text>) -> Text {
  post_shift(team, starts, ends, people).text_at("id")
}

// Returns one field of each shift, in the order that they start.
pub fn shift_column(field: Str) -> List<Text> {
  column(manager().get("/shifts?limit=200"), "shifts", field)
}

pub fn put_pattern(name: Str, weekly: Pattern) -> Reply {
  manager().put("/patterns/{name}", json.encode(weekly))
}

pub fn post_absence(person: Str, starts: Moment, ends: Moment) -> Reply {
  body = json.object().put("person", person).put("starts", "{starts}").put("ends", "{ends}")
  manager().post("/absences", body.finish())
}

// Returns the new absence's id.
pub fn add_absence(person: Str, starts: Moment, ends: Moment) -> Text {
  reply = post_absence(person, starts, ends)
  expect reply.status() == 201
  reply.text_at("id")
}

pub fn put_host(name: Str, places: Int, price: Str = "1.5", retired: Bool = false) -> Reply {
  fields = "\"places\":{places},\"hourly_price\":{price},\"retired\":{retired}"
  manager().put("/hosts/{name}", "\{{fields},\"startup_minutes\":10}")
}

// Adds a host, and returns its agent.
pub fn add_host(name: Str, places: Int, price: Str = "1.5") -> TestClient {
  expect put_host(name, places, price).status() == 200
  with_token(name, manager().post("/hosts/{name}/key", "").text_at("key"))
}

pub fn post_log_off(name: Str, login: Str) -> Reply {
  manager().post("/hosts/{name}/log_off", json.object().put("login", login).finish())
}

pub fn send_report(agent: TestClient, news: Report) -> Reply {
  agent.post("/reports", json.encode(news))
}

// Sends a report just after its time, and returns the order that answers it. A wait for the time
// itself can end a millisecond early by the server's clock.
pub fn order_for(agent: TestClient, news: Report) -> Text {
  wait(news.at + 10ms - Clock.now())
  send_report(agent, news).text_at("order")
}

pub fn ask_for_session(person: Str) -> Reply {
  gateway().post("/sessions", json.object().put("person", person).finish())
}

// Asks for a session, and returns the reply's status and host.
pub fn placement_of(person: Str) -> (Int, Text) {
  reply = ask_for_session(person)
  (reply.status(), reply.text_at("host"))
}

pub fn get_costs(from: Str, to: Str) -> Reply {
  manager().get("/costs?from={at(from)}&to={at(to)}")
}

pub fn hours_billed_from(clock: Str) -> Int { get_costs(clock, "23:59").int_at("hours") }

pub fn forecast_hours() -> Int { manager().get("/forecast").int_at("hours") }

// Returns what the shortages say of the only shift, which has to be listed. A request takes a few
// milliseconds, so the time is to the nearest second.
pub fn only_shortage() -> (Int, Moment?, Int) {
  short = manager().get("/shortages")
  expect short.int_at("shifts.size") == 1
  all_placed_at = json.decode<Moment?>(short.json_at("shifts.0.all_placed_at"))
    .map(time => Moment.from_seconds((time + 500ms).seconds()))
  (short.int_at("shifts.0.short_by"), all_placed_at, short.int_at("shifts.0.suitable_places"))
}

pub fn has_no_shortage() -> Bool { manager().get("/shortages").json_at("shifts") == "[]" }

// Returns a list of hosts that the forecast and the shortages both have.
pub fn hosts_listed_in(field: Str) -> Text {
  names = manager().get("/forecast").json_at(field)
  expect manager().get("/shortages").json_at(field) == names
  names
}

// Sets up a shift that's under way, and a ready host with two places. Returns the host's agent.
pub fn open_office(people: List<Text>) -> TestClient {
  add_team("returns", ["lacerte"])
  _ = enter_shift("returns", "09:00", "17:00", people)
  oak = add_host("oak", 2)
  expect send_report(oak, ready(Clock.now(), at("08:45"))).text_at("order") == "accept"
  oak
}

// Sets up ann's team and shift at `now`, with oak as the cheapest host. Returns oak's agent.
pub fn office_before_nine(
  people: List<Text> = ["ann"],
  starts: Str = "09:00",
  now: Str = "08:54",
) -> TestClient {
  move_to(at(now))
  add_team("returns", ["lacerte"])
  _ = enter_shift("returns", starts, "17:00", people)
  add_host("oak", 2, price: "1")
}

// At 10:00 both hosts are accepting, and oak has ann's session. Returns oak's and elm's agents.
pub fn office_at_ten(people: List<Text>) -> (TestClient, TestClient) {
  (oak, elm) = (office_before_nine(people, now: "09:59"), add_host("elm", 2, price: "2"))
  expect order_for(oak, ready(at("10:00"), at("08:45"), ["ann"])) == "accept"
  expect order_for(elm, ready(at("10:00"), at("09:30"))) == "accept"
  (oak, elm)
}
