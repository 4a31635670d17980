// Which host the gateway is told to send each person to.
import tasks
import server/scenarios { wait }
import ./dispatch { Placement, Refusal, answer, place }
import ./report { Report }
import ./samples { add_shift, at, host_for, office, order, ready }
import ./scenes {
  add_team, ask_for_session, expect_refusal, gateway, manager, office_at_ten, office_before_nine,
  only_shortage, open_office, order_for, placement_of, put_host, send_report, with_server,
}
import ./schedule { Shift, Team }
import ./state { State }
import ./terms

test "the gateway is told where to send someone, and then where they are" with scenarios {
  with_server(() => {
    oak = open_office(["ann"])
    first = ask_for_session("Ann")
    expect first.status() == 201 and first.text_at("host") == "oak"
    expect first.is_time_near("held_until", 5m)
    expect manager().get("/hosts").json_at("hosts.0.held_for") == `["ann"]`

    _ = send_report(oak, ready(at("09:01"), at("08:45"), ["ANN"]))
    again = ask_for_session("ann")
    expect again.status() == 200 and again.body == `{"host":"oak","held_until":null}`
    expect manager().get("/hosts").json_at("hosts.0.held_for") == "[]"

    expect ask_for_session("eve").text_at("error") == "no_shift"
    expect each(manager(), oak).post("/sessions", `{"person":"ann"}`).status() == 403
    expect gateway().get("/hosts").status() == 403
  })
}

test "people are placed with their own group, whatever order they come in" {
  var state = office(["elm", "oak"])
  add_shift(edit state, "09:00", "12:00", ["ann", "bo"])
  add_shift(edit state, "09:00", "17:00", ["cy", "di"])
  for name in ["elm", "oak"] { _ = order(edit state, name, ready(at("08:55"), at("08:45"))) }
  for (person, name) in [
    ("ann", "oak"),
    ("cy", "elm"),
    ("ann", "oak"),
    ("di", "elm"),
    ("bo", "oak"),
  ] {
    expect host_for(edit state, person, "08:56") == name
  }
}

test "nobody is sent to a host that's starting, closed, silent, full or without the software" {
  var state = office(["oak"])
  add_shift(edit state, "09:00", "17:00", ["ann"])
  open = ready(at("09:10"), at("08:45"))
  _ = order(
    edit state,
    "oak",
    each(
      Report { ..open, phase: :starting },
      Report { ..open, accepts_logins: false },
      Report { ..open, at: at("09:06:59") },
      Report { ..open, sessions: ["Administrator", "Administrator"] },
      Report { ..open, software: ["drake"] },
    ),
  )

  expect host_for(edit state, "ann", "09:10") fails Refusal.no_room
}

test "a place that's meant for someone absent goes to whoever is there, once their shift starts" {
  var state = office(["oak"])
  add_shift(edit state, "08:00", "17:00", ["ann", "bo"])
  add_shift(edit state, "09:00", "12:00", ["cy"])
  _ = order(edit state, "oak", ready(at("08:44"), at("07:45")))
  expect host_for(edit state, "cy", "08:44") fails Refusal.no_shift
  _ = order(edit state, "oak", ready(at("08:59"), at("07:45")))
  expect host_for(edit state, "cy", "08:59") fails Refusal.no_room
  expect host_for(edit state, "cy", "09:00") == "oak"
}

test "someone early doesn't get the place of someone who is on a break" {
  var state = office(["oak"])
  add_shift(edit state, "08:00", each("17:00", "09:00"), ["ann", "bo"])
  add_shift(edit state, "09:00", "18:00", ["cy"])
  _ = order(edit state, "oak", ready(at("08:45"), at("07:45"), ["ann"]))
  expect host_for(edit state, "cy", "08:45") fails Refusal.no_room
  expect host_for(edit state, "bo", "08:46") == "oak"
}

type Places = Int where 1 <= it <= 4
type Quarters = Int where 0 <= it <= 6
type Count = Int where 0 <= it <= 4
data Crew { size: Places, quarters_past_nine: Quarters }

// Adds a shift, and returns its people.
fn add_crew(edit state: State, name: Str, starts: Str, crew: Crew) -> List<terms.Name> {
  people: schedule.Roster = List.filled_by(crew.size, i => terms.Name("{name}-{i}"))
  ends = at("09:00") + crew.quarters_past_nine * 15m + 1s
  state.shifts.put(name, Shift { team: "returns", starts: at(starts), ends, people })
  people
}

fn count_admitted(edit state: State, people: [terms.Name]) -> Size {
  var admitted = 0
  for person in people {
    _ = place(edit state, person, at("08:50")) catch :no_room { continue }
    admitted += 1
  }

  admitted
}

test "people who come early get the places that are over, and cost nobody on shift theirs" (
  places: Places,
  working: Crew,
  next: Crew,
  present: Count,
) {
  var state = office(["oak"])
  _ = state.hosts.update("oak", oak => { oak.settings.places = places })
  on_shift = add_crew(edit state, "working", "08:00", working)
  early = add_crew(edit state, "next", "09:00", next)
  _ = order(edit state, "oak", ready(at("08:50"), at("07:45")))

  arrived = min(present, working.size)
  before = count_admitted(edit state, on_shift[..arrived])
  expect count_admitted(edit state, early) == (places - working.size).clamp(0, next.size)
  expect before + count_admitted(edit state, on_shift[arrived..]) == min(places, working.size)
}

test "someone who changes teams gets the software of the shift that they're on" {
  var state = office(["elm", "oak"])
  state.teams.put("payroll", Team { software: ["gusto"] })
  add_shift(edit state, "09:00", "12:00", ["ann"])
  add_shift(edit state, "12:00", "17:00", ["bo", "ann"], team: "payroll")
  _ = order(edit state, "elm", Report { ..ready(at("11:59"), at("11:45")), software: ["gusto"] })
  _ = order(edit state, "oak", ready(at("11:59"), at("08:45")))
  expect host_for(edit state, "ann", "11:59:59") == "oak"

  _ = order(edit state, "oak", ready(at("12:00"), at("08:45"), ["ann"]))
  expect host_for(edit state, "ann", "12:00") == "elm"
}

test "a held place keeps a host on until a report shows that the person never came" {
  var state = office(["oak"])
  add_shift(edit state, "09:00", "09:38", ["ann"])
  _ = order(edit state, "oak", ready(at("09:37"), at("08:45")))
  expect host_for(edit state, "ann", "09:37") == "oak"
  expect order(edit state, "oak", ready(at("09:41"), at("08:45"))) == :accept
  expect answer(edit state, "oak", ready(at("09:41:50"), at("08:45")), at("09:42:10")).order
    == :accept
  expect order(edit state, "oak", ready(at("09:42:20"), at("08:45"))) == :drain
}

test "someone on overtime can reconnect, and someone on a silent host starts afresh" {
  var state = office(["elm", "oak"])
  add_shift(edit state, "09:00", "17:00", ["ann"])
  expect order(edit state, "oak", ready(at("10:00"), at("08:45"), ["ann"])) == :accept
  for minute in 1..=4 {
    expect order(edit state, "elm", ready(at("10:00") + minute * 1m, at("09:45"))) == :accept
  }

  expect host_for(edit state, "ann", "10:04") == "elm"

  expect order(edit state, "elm", ready(at("18:00"), at("09:45"), ["ann"])) == :drain
  expect place(edit state, "ann", at("18:00")) == Placement { host: "elm", held_until: none }
}

test "someone whose host lacks their team's new software goes back to it, until another has it"
    with scenarios {
  with_server(() => {
    (_, elm) = office_at_ten(["ann", "bo"])
    add_team("returns", ["lacerte", "drake"])
    expect placement_of("ann") == (200, "oak")
    expect ask_for_session("bo").text_at("error") == "no_room" and only_shortage() == (2, none, 0)

    upgraded = Report { ..ready(at("10:01"), at("09:30")), software: ["lacerte", "drake"] }
    expect order_for(elm, upgraded) == "accept" and placement_of("ann") == (201, "elm")
  })
}

test "a host whose places are lowered keeps its sessions, and takes nobody until one is free"
    with scenarios {
  with_server(() => {
    oak = office_before_nine(now: "09:59")
    expect put_host("oak", 4, price: "1").status() == 200
    _ = order_for(oak, ready(at("10:00"), at("08:45"), ["bo", "cy", "di"]))
    expect put_host("oak", 2, price: "1").status() == 200
    expect_refusal(ask_for_session("ann"), 409, "no_room")
    expect placement_of("di") == (200, "oak")

    expect order_for(oak, ready(at("10:01"), at("08:45"), ["bo", "cy"])) == "accept"
    expect_refusal(ask_for_session("ann"), 409, "no_room")
    _ = order_for(oak, ready(at("10:02"), at("08:45"), ["bo"]))
    expect placement_of("ann") == (201, "oak")
  })
}

test "when three people want the last two places, only two get them" with scenarios {
  with_server(() => {
    people: List<Text> = ["ann", "bo", "cy"]
    _ = open_office(people)
    replies = simulate(only: [], () => tasks.map_index(3, i => ask_for_session(people[i])))
    expect replies.map(reply => reply.status()).sorted() == [201, 201, 409]
  })
}

test "a host isn't both stopped and given a newcomer, whichever request comes first"
    with scenarios {
  with_server(() => {
    oak = open_office(["ann"])
    vacant = Report { ..ready(at("09:01"), at("08:45")), accepts_logins: false }
    replies = simulate(only: [], () => tasks.map_index(2, i => {
      if i == 0 { return ask_for_session("ann") }
      _ = put_host("oak", 2, retired: true)
      send_report(oak, vacant)
    }))

    expect replies[1].text_at("order") == if replies[0].status() == 201 { "accept" } else { "stop" }
  })
}

test "whatever fails, a place that was promised is kept, and a retry doesn't take another"
    with scenarios {
  with_server(() => {
    oak = open_office(["ann"])
    reply = simulate(() => ask_for_session("ann"))
    if reply.end is :status(201) {
      expect manager().get("/hosts").json_at("hosts.0.held_for") == `["ann"]`
    }

    wait(1s)
    _ = send_report(oak, ready(Clock.now(), at("08:45")))
    expect ask_for_session("ann").status() == 201
    expect manager().get("/hosts").json_at("hosts.0.held_for") == `["ann"]`
  })
}
