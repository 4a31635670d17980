// Weekly patterns and the shifts that they make. season.tests compares those with a plain model.
import tasks
import server/scenarios { kill, power_loss, start }
import ./samples { at, date, days, march, off, ready, refusing }
import ./scenes {
  add_absence, add_host, add_team, ask_for_session, column, expect_refusal, manager, move_to,
  order_for, placement_of, post_shift, put_pattern, send_report, shift_column, shift_json,
  with_server,
}

// Returns the times of a pattern that covers one day, in UTC.
fn times(day: Str, starts: ClockTime, ends: ClockTime, name: Str = "America/Chicago") -> Text {
  pattern = Pattern {
    ..days(),
    weekdays: copy Weekday.all,
    starts,
    ends,
    zone: name,
    first_day: date(day),
    last_day: date(day),
  }

  pattern.slots(at("00:00"))
    .map(slot => "{zone.format("%d %R", slot.starts)} to {zone.format("%d %R", slot.ends)}")
    .join(", ")
}

test "local times follow the clocks as they change" {
  expect times("2027-03-12", "09:00", "17:00") == "12 15:00 to 12 23:00"
  expect times("2027-03-15", "09:00", "17:00") == "15 14:00 to 15 22:00"
  expect times("2027-03-15", "00:00", "23:59") == "15 05:00 to 16 04:59"
  expect times("2027-03-13", "22:00", "06:00") == "14 04:00 to 14 11:00"
  expect times("2027-11-06", "09:00", "09:00") == "06 14:00 to 07 15:00"
}

test "a skipped time moves forward by the jump, and a repeated one means the first" {
  expect times("2027-03-14", "02:30", "08:00") == "14 08:30 to 14 13:00"
  expect times("2027-03-13", "22:00", "02:30") == "14 04:00 to 14 08:30"
  expect times("2027-11-07", "01:30", "08:00") == "07 06:30 to 07 14:00"
  expect times("2027-11-06", "22:00", "01:30") == "07 03:00 to 07 06:30"

  // These clocks jump by half an hour, so 02:15 becomes 02:45.
  expect times("2027-10-03", "02:15", "08:00", "Australia/Lord_Howe") == "02 15:45 to 02 21:00"
}

test "each of a pattern's weekdays has a slot, until it has ended" {
  pattern = Pattern { ..days(), weekdays: [:sun, :tue, :fri] }
  ends = at("23:00") + 8 * 24h
  expect pattern.slots(ends - 1us).map(slot => slot.day.day) == [9, 12, 14, 16, 19]
  expect pattern.slots(ends).map(slot => slot.day.day) == [12, 14, 16, 19]
}

test "a zone has to be known, and a slot's times have to be ones that a shift could have" {
  expect times("2027-03-08", "09:00", "17:00", each("America/Nowhere", "")) fails :unknown_zone
  expect times("2099-12-31", "09:00", "17:00") == "31 15:00 to 31 23:00"
  expect times(each("2099-12-31", "9999-12-31"), "09:00", "09:00") fails :out_of_range
  expect times("0000-01-01", "09:00", "17:00") == ""
}

fn with_returns_team(scene: fn()) {
  with_server(() => {
    move_to(at("00:00"))
    add_team("returns", ["lacerte"])
    scene()
  })
}

// Saves the pattern "days", and returns its kept days.
fn save_days(weekly: Pattern = days()) -> Text {
  reply = put_pattern("days", weekly)
  expect reply.status() == 200
  reply.json_at("kept_days")
}

fn shift_times() -> List<(Moment, Moment)> {
  (starts, ends) = (shift_column("starts"), shift_column("ends"))
  List.filled_by(starts.size, i => (json.decode<Moment>(starts[i]), json.decode<Moment>(ends[i])))
}

fn in_march(dates: [Int], starts: Str, ends: Str) -> List<(Moment, Moment)> {
  dates.map(day => (march(day, starts), march(day, ends)))
}

test "a pattern makes a shift on each of its days, and saving it again changes nothing"
    with scenarios {
  with_returns_team(() => {
    fields = `"team":"returns","people":["ann","bo"],"weekdays":["mon","tue","wed","thu","fri"],`
      + `"starts":"09:00","ends":"17:00","zone":"America/Chicago",`
      + `"first_day":"2027-03-08","last_day":"2027-03-19"`
    saved = manager().put("/patterns/days", "\{{fields}}")
    expect saved.status() == 200 and saved.body == "\{\"name\":\"days\",{fields},\"kept_days\":[]}"
    expect shift_times()
      == in_march([8, 9, 10, 11, 12], "15:00", "23:00")
        + in_march([15, 16, 17, 18, 19], "14:00", "22:00")
    expect shift_column("pattern").all(it => it == `"days"`)
      and shift_column("away").all(it => it == "[]")

    before = manager().get("/shifts").body
    kill()
    start([])
    expect manager().get("/patterns").json_at("patterns") == "[\{\"name\":\"days\",{fields}}]"
    expect save_days() == "[]" and manager().get("/shifts").body == before
    expect post_shift("returns", "09:00", "17:00", ["ann"]).json_at("pattern") == "null"
  })
}

fn one_day(day: Str, starts: Str, ends: Str, person: Str) -> Pattern {
  (first_day, last_day) = (date(day), date(day))
  weekdays = copy Weekday.all
  Pattern { ..days(), people: [person], weekdays, starts, ends, first_day, last_day }
}

test "patterns allow for the clocks, which can make a shift too long or too short" with scenarios {
  with_returns_team(() => {
    expect put_pattern("c", one_day("2027-03-13", "22:00", "06:00", "ann")).status() == 200
    expect put_pattern("a", one_day("2027-03-14", "02:30", "08:00", "bo")).status() == 200
    expect put_pattern("b", one_day("2027-11-07", "01:30", "08:00", "cy")).status() == 200
    for (day, starts, ends) in [
      ("2027-11-06", "09:00", "09:00"),
      ("2027-03-14", "02:30", "03:15"),
    ] {
      expect_refusal(put_pattern("d", one_day(day, starts, ends, "di")), 400, "bad_length", [day])
    }

    autumn = date("2027-11-07").start_of_day()
    expect shift_times() == [
      (march(14, "04:00"), march(14, "11:00")),
      (march(14, "08:30"), march(14, "13:00")),
      (autumn + 390m, autumn + 14h),
    ]

    expect column(manager().get("/patterns"), "patterns", "name") == [`"a"`, `"b"`, `"c"`]
  })
}

test "a save that would book someone twice changes nothing" with scenarios {
  with_returns_team(() => {
    for day in [18, 17] {
      single = shift_json("returns", march(day, "21:00"), march(day, "23:00"), ["cy", "bo"])
      expect manager().post("/shifts", single).status() == 201
    }

    expect_refusal(put_pattern("days", days()), 409, "double_booked", ["2027-03-17", " bo "])
    expect manager().get("/patterns").json_at("patterns") == "[]" and shift_column("id").size == 2

    expect save_days(Pattern { ..days(), ends: "16:00" }) == "[]" and shift_column("id").size == 12
    before = (manager().get("/patterns").body, manager().get("/shifts").body)
    expect_refusal(put_pattern("days", days()), 409, "double_booked")
    expect (manager().get("/patterns").body, manager().get("/shifts").body) == before
  })
}

test "a pattern that's first saved during a shift makes that shift, but no earlier one"
    with scenarios {
  with_returns_team(() => {
    move_to(march(9, "16:00"))
    expect save_days() == "[]" and shift_column("id").size == 9
    expect shift_times()[0] == (march(9, "15:00"), march(9, "23:00"))
    _ = send_report(add_host("oak", 2), ready(Clock.now(), march(9, "15:45")))
    expect placement_of("ann") == (201, "oak")
  })
}

test "a shift that hasn't started can be moved to a time that has, and is then kept"
    with scenarios {
  with_returns_team(() => {
    _ = save_days()
    ids = shift_column("id")
    move_to(march(9, "14:30"))
    expect save_days(Pattern { ..days(), starts: "08:00" }) == "[]" and shift_column("id") == ids
    expect shift_times()[..2] == in_march([8], "15:00", "23:00") + in_march([9], "14:00", "23:00")
    expect save_days() == `["2027-03-09"]` and shift_times()[1].0 == march(9, "14:00")
  })
}

test "a pattern that makes no sense is refused" with scenarios {
  with_returns_team(() => {
    for (good, bad) in [
      ("America/Chicago", "America/Nowhere"),
      (`["mon","tue","wed","thu","fri"]`, "[]"),
      (`"tue"`, `"mon"`),
      (`"tue"`, `"Tuesday"`),
      ("17:00", "24:00"),
      ("17:00", "17:00:30"),
      ("09:00", "9:00"),
      (`"bo"`, `"ann"`),
      ("2027-03-19", "2027-03-07"),
      ("2027-03-19", "2027-09-04"),
      ("2027-", "2100-"),
    ] {
      reply = manager().put("/patterns/days", json.encode(days()).replace(good, bad))
      expect_refusal(reply, 400, "bad_request")
    }

    expect_refusal(put_pattern("days", Pattern { ..days(), team: "audit" }), 409, "unknown_team")
    _ = save_days(Pattern { ..days(), last_day: date("2027-09-03") })
    expect shift_column("id").size == 130
  })
}

test "there are at most 200 patterns, which make at most 100 shifts a day" with scenarios {
  with_returns_team(() => {
    for i in 0..200 {
      weekly = one_day("2027-03-1{i % 2}", "09:00", "17:00", "person-{i}")
      expect put_pattern("pattern-{i}", weekly).status() == 200
    }

    expect_refusal(put_pattern("pattern-1", days()), 409, "too_many_shifts", ["2027-03-10"])
    elsewhere = one_day("2027-03-12", "09:00", "17:00", "ann")
    expect_refusal(put_pattern("another", elsewhere), 409, "too_many_patterns")
    expect put_pattern("pattern-0", one_day("2027-03-10", "10:00", "17:00", "ann")).status() == 200
  })
}

fn shift_path(position: Int) -> Text {
  "/shifts/{manager().get("/shifts").text_at("shifts.{position}.id")}"
}

// Saves "days", gives the 10th as a holiday, and makes the 11th a late night. Returns the ten ids.
fn days_with_exceptions() -> List<Text> {
  _ = save_days()
  ids = shift_column("id")
  late = shift_json("returns", march(11, "15:00"), march(12, "01:00"), ["ann", "bo"])
  expect manager().put(shift_path(3), late).text_at("pattern") == "days"
  expect manager().delete(shift_path(2)).status() == 204
  ids
}

test "saving or deleting a pattern leaves the shifts that have started or were changed by hand"
    with scenarios {
  with_returns_team(() => {
    ids = days_with_exceptions()
    move_to(march(9, "16:00"))
    before = manager().get("/shifts?limit=3").json_at("shifts")
    weekdays: List<Weekday> = [:mon, :tue, :wed, :thu]
    expect save_days(Pattern { ..days(), people: ["ann", "cy"], starts: "08:00", weekdays })
      == `["2027-03-09","2027-03-11"]`
    expect manager().get("/shifts?limit=3").json_at("shifts") == before
    expect shift_column("id") == [0, 1, 3, 5, 6, 7, 8].map(i => ids[i])
    expect shift_column("people")[3..].all(people => people == `["ann","cy"]`)
    expect shift_times()[3..] == in_march([15, 16, 17, 18], "13:00", "22:00")

    expect manager().delete("/patterns/days").status() == 204
    expect manager().get("/shifts").json_at("shifts") == before.replace(`"days"`, "null")
    expect manager().get("/patterns").json_at("patterns") == "[]"
    expect manager().delete("/patterns/days").status() == 404
  })
}

test "a shift that's put back just as it was has still been changed by hand" with scenarios {
  with_returns_team(() => {
    weekly = Pattern {
      ..days(),
      people: ["bo"],
      weekdays: [:tue, :wed],
      zone: "UTC",
      first_day: date("2027-03-02"),
      last_day: date("2027-03-03"),
    }

    _ = save_days(weekly)
    unchanged = shift_json("returns", march(2, "09:00"), march(2, "17:00"), ["bo"])
    expect manager().put(shift_path(0), unchanged).status() == 200
    expect save_days(Pattern { ..weekly, ends: "18:00" }) == `["2027-03-02"]`
    expect shift_times() == in_march([2], "09:00", "17:00") + in_march([3], "09:00", "18:00")
  })
}

test "a change by hand outlasts a restart, and its day's being dropped and taken up again"
    with scenarios {
  with_returns_team(() => {
    _ = days_with_exceptions()
    before = shift_times()
    expect save_days(Pattern { ..days(), first_day: date("2027-03-15") }) == `["2027-03-11"]`
    expect shift_column("id").size == 6
    power_loss()
    start([])
    expect save_days() == `["2027-03-11"]` and shift_times() == before

    // One that's refused isn't a change.
    clashing = shift_json("returns", march(9, "15:00"), march(9, "16:00"), ["ann"])
    expect manager().put(shift_path(0), clashing).text_at("error") == "double_booked"
    expect save_days() == `["2027-03-11"]`
  })
}

test "a pattern that's deleted and saved again is a new one" with scenarios {
  with_returns_team(() => {
    _ = days_with_exceptions()
    expect manager().delete("/patterns/days").status() == 204
    expect_refusal(put_pattern("days", days()), 409, "double_booked", ["2027-03-11"])
    expect manager().delete(shift_path(0)).status() == 204
    expect save_days() == "[]" and shift_column("id").size == 10
  })
}

// Returns how many each shift is short by up to the 20th, and the hours that are forecast.
fn outlook_to_20th() -> (Text, Int) {
  to = march(20, "00:00")
  short = column(manager().get("/shortages?to={to}"), "shifts", "short_by")
  (short.join(""), manager().get("/forecast?to={to}").int_at("hours"))
}

test "absences lower a pattern's shortages and its forecast, until they're deleted" with scenarios {
  with_returns_team(() => {
    _ = send_report(add_host("oak", 1), off(Clock.now()))
    _ = save_days()
    expect outlook_to_20th() == ("1".repeat(10), 90)

    bo = add_absence("bo", march(9, "06:00"), march(11, "15:00"))
    expect shift_column("away")[..4] == ["[]", `["bo"]`, `["bo"]`, "[]"]
    expect outlook_to_20th() == ("1".repeat(8), 90)

    ann = add_absence("ann", march(9, "06:00"), march(10, "06:00"))
    for _ in 0..2 {
      expect shift_column("away")[..4] == ["[]", `["ann","bo"]`, `["bo"]`, "[]"]
      expect outlook_to_20th() == ("1".repeat(8), 81) and save_days() == "[]"
    }

    for id in [ann, bo] { expect manager().delete("/absences/{id}").status() == 204 }
    expect outlook_to_20th() == ("1".repeat(10), 90)
  })
}

test "a host isn't stopped under someone who is marked away from a pattern's shift" with scenarios {
  with_returns_team(() => {
    _ = save_days()
    move_to(march(9, "16:00"))
    (oak, started) = (add_host("oak", 2), march(9, "14:45"))
    expect send_report(oak, ready(Clock.now(), started, ["ann"])).text_at("order") == "accept"
    for person in ["ann", "bo"] {
      _ = add_absence(person, march(9, "06:00"), march(10, "06:00"))
    }

    expect ask_for_session("bo").text_at("error") == "no_shift"
      and placement_of("ann") == (200, "oak")
    for minute in 1..=60 {
      expect order_for(oak, refusing(march(9, "16:00") + minute * 1m, started, ["ann"])) == "drain"
    }

    single = shift_json("returns", march(9, "20:00"), march(9, "21:00"), ["bo"])
    expect_refusal(manager().post("/shifts", single), 409, "double_booked")
  })
}

test "when two patterns and a single shift want someone at the same time, only one gets them"
    with scenarios {
  with_returns_team(() => {
    single = shift_json("returns", march(17, "21:00"), march(17, "23:00"), ["bo"])
    statuses = simulate(only: [], () => tasks.map_index(3, i => {
      reply = if i == 0 { manager().post("/shifts", single) } else { put_pattern("p{i}", days()) }
      reply.status()
    }))

    expect statuses.count(status => status == 409) == 2
    expect shift_column("id").size == if statuses[0] == 201 { 1 } else { 10 }
  })
}

test "a holiday isn't undone by a save at the same time" with scenarios {
  with_returns_team(() => {
    _ = save_days()
    holiday = shift_path(2)
    statuses = simulate(only: [], () => tasks.map_index(2, i => {
      if i == 0 { return manager().delete(holiday).status() }
      put_pattern("days", Pattern { ..days(), people: ["cy"] }).status()
    }))

    expect statuses == [204, 200] and shift_column("people") == List.filled(9, Text(`["cy"]`))
  })
}

test "whatever fails, a pattern is saved with all of its shifts or not at all" with scenarios {
  with_returns_team(() => {
    _ = save_days()
    reply = simulate(() => put_pattern("days", Pattern { ..days(), people: ["cy"] }))
    people = manager().get("/patterns").json_at("patterns.0.people")
    expect people == `["cy"]` or reply.end is not :status(200)
    expect shift_column("people") == List.filled(10, people)
  })
}
