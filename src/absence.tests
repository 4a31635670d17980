// Entering absences, and what it means to be away.
import json
import time
import server/scenarios { kill, start }
import ./costs
import ./dispatch
import ./forecast
import ./outlook
import ./report { Report }
import ./samples { at, march, off, office, order, ready }
import ./scenes {
  add_absence, add_team, ask_for_session, column, enter_shift, manager, open_office, order_for,
  placement_of, post_absence, post_shift, shift_column, shift_json, with_server,
}
import ./schedule { Team }
import ./state { State }

const names: [Name; 4] = ["ann", "bo", "cy", "di"]

type Who = Int where 0 <= it < 4
type Halves = Int where 0 <= it <= 5

data AnyShift { starts: Halves, length: Halves, is_on: [Bool; 4], is_payroll: Bool }
data AnyAbsence { who: Who, starts: Halves, length: Halves }

// Runs a morning on which people ask for sessions, and returns all that the service says.
fn morning(take state: State) -> List<Text> {
  var said = List<Text>(), sessions = List<Text>()
  for step in 0..20 {
    now = at("08:30") + step * 15m
    on_oak = ready(now, at("08:20"), sessions.map(person => person))
    for (name, news) in [
      ("oak", on_oak),
      ("elm", Report { ..off(now), software: ["lacerte", "gusto"] }),
    ] {
      said.push("{order(edit state, name, news)}")
    }

    view = outlook.survey(state, now, at("23:00"))
    said.push(json.encode(forecast.shortages(view, now, at("23:00"))))
    said.push(json.encode(costs.bill(forecast.planned_rentals(view), now, at("23:00"), now)))

    person = names[step % 4]
    placed = dispatch.place(edit state, person, now) catch e {
      said.push("{e}")
      continue
    }

    said.push(placed.host)
    if placed.held_until is none {
      sessions.retain(it => it != person)
    } else {
      sessions.push(person)
    }
  }

  said
}

test "being away is the same as being taken off the shift" (
  shifts: [AnyShift; 4],
  absences: [AnyAbsence; 3],
) {
  var marked = office(["elm", "oak"])
  marked.teams.put("payroll", Team { software: ["gusto"] })
  var rewritten = copy marked
  for i, it in absences {
    starts = at("09:00") + it.starts * 30m
    ends = starts + (it.length + 1) * 30m
    marked.absences.put("{i}", Absence { person: names[it.who], starts, ends })
  }

  for i, it in shifts {
    var people = List<Name>(), present = List<Name>()
    for who, name in names {
      if not it.is_on[who] { continue }
      people.push(name)
      if not absences.any(away => away.who == who and 0 <= it.starts - away.starts <= away.length) {
        present.push(name)
      }
    }

    if people.is_empty() { continue }
    starts = at("09:00") + it.starts * 30m
    team = if it.is_payroll { "payroll" } else { "returns" }
    shift = Shift { team, starts, ends: starts + (it.length + 1) * 30m, people }
    if marked.double_booked("{i}", shift) is not none { continue }
    marked.shifts.put("{i}", shift)
    if not present.is_empty() {
      rewritten.shifts.put("{i}", Shift { ..shift, people: present })
    }
  }

  expect morning(marked) == morning(rewritten)
}

fn absent_people(query: Str) -> Text {
  column(manager().get("/absences?{query}"), "absences", "person").join(" ")
}

test "absences that end after a time are listed as they start, and can be removed" with scenarios {
  with_server(() => {
    added = post_absence("ann", march(9, "06:00"), march(10, "06:00"))
    expect added.status() == 201 and added.text_at("person") == "ann"
    expect time.parse(added.text_at("starts")) == some(march(9, "06:00"))
    expect time.parse(added.text_at("ends")) == some(march(10, "06:00"))
    _ = add_absence("ann", march(9, "12:00"), march(12, "06:00"))
    _ = add_absence("bo", march(11, "06:00") - 4_320h, march(11, "06:00"))
    _ = add_absence("cy", march(2, "06:00"), march(3, "06:00"))
    kill()
    start([])

    expect absent_people("") == `"bo" "cy" "ann" "ann"`
    expect absent_people("from={march(11, "05:59:59")}") == `"bo" "ann"`
    expect absent_people("from={march(11, "06:00")}") == `"ann"`

    query = "from={march(4, "00:00")}&limit=2"
    first = manager().get("/absences?{query}")
    expect first.int_at("absences.size") == 2 and first.json_at("absences.1") == added.body
    last = manager().get("/absences?{query}&cursor={first.text_at("next")}")
    expect last.int_at("absences.size") == 1 and last.json_at("next") == "null"

    path = "/absences/{added.text_at("id")}"
    expect manager().delete(path).status() == 204 and absent_people("") == `"bo" "cy" "ann"`
    expect manager().delete(path).status() == 404
  })
}

test "an absence lasts for more than no time, and at most 180 days" with scenarios {
  with_server(() => {
    for length in [-1s, 0s, 4_320h + 1s] {
      reply = post_absence("ann", at("09:00"), at("09:00") + length)
      expect reply.status() == 400 and reply.text_at("error") == "bad_length"
    }

    expect post_absence("Ann", at("09:00"), at("10:00")).status() == 400 and absent_people("") == ""
  })
}

test "a shift lists who is away as it starts, whichever was entered first" with scenarios {
  with_server(() => {
    add_team("returns", [])
    _ = enter_shift("returns", "08:00", "10:00", ["cy", "bo", "ann"])
    _ = add_absence("ann", at("08:00"), at("12:00"))
    long = add_absence("cy", at("10:00:01") - 4_320h, at("10:00:01"))
    _ = add_absence("cy", at("07:00"), at("08:30"))
    _ = add_absence("bo", at("08:00:01"), at("10:00"))
    later = post_shift("returns", "10:00", "12:00", ["ann", "bo", "cy"])
    expect later.json_at("away") == `["ann","cy"]` and later.int_at("people.size") == 3
    expect shift_column("away") == [`["cy","ann"]`, `["ann","cy"]`]
    expect manager().get("/shifts?from={at("10:00")}").json_at("shifts.0") == later.body

    expect manager().delete("/absences/{long}").status() == 204
    expect shift_column("away") == [`["cy","ann"]`, `["ann"]`]
    moved = shift_json("returns", at("12:00"), at("13:00"), ["ann"])
    expect manager().put("/shifts/{later.text_at("id")}", moved).json_at("away") == "[]"
  })
}

test "someone who is away gets no new session, keeps an open one, and can't be booked twice"
    with scenarios {
  with_server(() => {
    oak = open_office(["ann", "bo"])
    _ = add_absence("ann", at("06:00"), at("09:00:01"))
    away = add_absence("bo", at("06:00"), at("09:00:01"))
    expect order_for(oak, ready(at("09:01"), at("08:45"), ["ann"])) == "drain"
    expect ask_for_session("bo").text_at("error") == "no_shift"
      and placement_of("ann") == (200, "oak")
    expect post_shift("returns", "12:00", "13:00", ["bo"]).text_at("error") == "double_booked"

    expect manager().delete("/absences/{away}").status() == 204
    expect order_for(oak, ready(at("09:02"), at("08:45"), ["ann"])) == "accept"
    expect placement_of("bo") == (201, "oak")
  })
}
