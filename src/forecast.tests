// The forecast and the shortages. whole_day.tests compares them with what then happens.
import server/scenarios
import ./samples { at, off }
import ./scenes {
  add_host, add_team, enter_shift, gateway, manager, open_office, send_report, with_server,
}

test "the forecast has the hours that are still to start" with scenarios {
  with_server(() => {
    _ = open_office(["ann"])  // Oak was started at 08:45, and is needed until 17:00.
    _ = send_report(add_host("elm", 2, price: "2"), off(Clock.now()))
    _ = enter_shift("returns", "12:00", "13:00", ["bo", "cy"])

    day = manager().get("/forecast")
    expect day.json_at("hosts")
      == `[{"host":"elm","hours":2,"cost":4.0000},{"host":"oak","hours":8,"cost":12.0000}]`
    expect day.json_at("cost") == "16.0000" and day.json_at("silent_hosts") == "[]"
    expect manager().get("/forecast?to={at("11:50")}").int_at("hours") == 4

    too_far = at("10:00") + 2_880h
    expect manager().get("/forecast?to={each(at("08:00"), too_far)}").status() == 400
    expect gateway().get("/forecast").status() == 403
  })
}

test "shifts that lack places, software or time to start a host are listed" with scenarios {
  with_server(() => {
    _ = open_office(["ann", "bo"])
    _ = send_report(add_host("elm", 1), off(Clock.now()))
    _ = add_host("never-heard", 50)
    add_team("payroll", ["gusto"])
    sudden = enter_shift("returns", "09:05", "10:00", ["cy"])
    crowded = enter_shift("returns", "12:00", "13:00", ["cy", "di", "ed"])
    unequipped = enter_shift("payroll", "18:00", "19:00", ["flo"])
    _ = enter_shift("returns", "17:00", "19:00", ["ann", "bo", "cy"])

    short = manager().get("/shortages")
    expect short.int_at("shifts.size") == 3 and short.json_at("silent_hosts") == `["never-heard"]`
    expect short.text_at("shifts.0.shift") == sudden
    expect short.is_time_near("shifts.0.all_placed_at", 10m)
    expect short.text_at("shifts.1.shift") == crowded and short.int_at("shifts.1.short_by") == 2
    expect short.json_at("shifts.1.all_placed_at") == "null"
    expect short.int_at("shifts.1.suitable_places") == 3
    expect short.text_at("shifts.2.shift") == unequipped
    expect short.int_at("shifts.2.suitable_places") == 0

    expect manager().get("/shortages?to={at("12:00")}").int_at("shifts.size") == 1
    expect gateway().get("/shortages").status() == 403
  })
}
