// Entering teams and single shifts.
import tasks
import server/scenarios { anonymous, kill, start }
import ./samples { at }
import ./scenes { add_team, enter_shift, manager, post_shift, shift_json, with_server, with_token }

test "a team's software can be changed, and survives a crash" with scenarios {
  with_server(() => {
    add_team("returns", ["lacerte"])
    add_team("returns", ["lacerte", "drake"])
    kill()
    start([])
    expect manager().get("/teams").json_at("teams")
      == `[{"name":"returns","software":["lacerte","drake"]}]`
  })
}

test "a team needs a manager, and names in lower case" with scenarios {
  with_server(() => {
    expect anonymous().put("/teams/returns", `{"software":[]}`).status() == 401
    expect with_token("eve", "a-token-that-nobody-has").get("/teams").status() == 401
    expect manager().put("/teams/returns", `{"software":["Lacerte"]}`).status() == 400
  })
}

test "there are at most 100 teams" with scenarios {
  with_server(() => {
    for i in 0..100 { add_team("team-{i}", []) }
    expect manager().put("/teams/another", `{"software":[]}`).text_at("error") == "too_many_teams"
    add_team("team-0", ["drake"])
  })
}

test "shifts are listed as they start, and can be changed and removed" with scenarios {
  with_server(() => {
    add_team("returns", [])
    late = enter_shift("returns", "13:00", "17:00", ["ann"])
    early = enter_shift("returns", "09:00", "13:00", ["ann"])
    page = manager().get("/shifts?limit=1")
    expect page.text_at("shifts.0.id") == early
    expect manager().get("/shifts?cursor={page.text_at("next")}").text_at("shifts.0.id") == late
    expect manager().get("/shifts?from={at("10:00")}").int_at("shifts.size") == 1

    longer = shift_json("returns", at("13:00"), at("18:00"), ["ann", "bo"])
    expect manager().put("/shifts/{late}", longer).int_at("people.size") == 2
    expect manager().delete("/shifts/{late}").status() == 204
    expect manager().delete("/shifts/{late}").status() == 404
    expect manager().put("/shifts/{late}", longer).status() == 404
  })
}

test "a shift that makes no sense is refused" with scenarios {
  with_server(() => {
    add_team("returns", [])
    expect post_shift("audit", "09:00", "17:00", ["ann"]).text_at("error") == "unknown_team"
    expect post_shift("returns", "09:00", "09:00", ["ann"]).text_at("error") == "bad_length"
    expect post_shift("returns", "09:00", "17:00", ["ann", "ann"]).status() == 400
    expect post_shift("returns", "09:00", "17:00", []).status() == 400
    too_long = shift_json("returns", at("09:00"), at("09:01") + 24h, ["ann"])
    expect manager().post("/shifts", too_long).text_at("error") == "bad_length"

    overnight = shift_json("returns", at("09:01") - 24h, at("09:01"), ["ann"])
    expect manager().post("/shifts", overnight).status() == 201
    expect post_shift("returns", "09:00", "17:00", ["ann"]).text_at("error") == "double_booked"
  })
}

test "when two managers book someone for the same time, only one succeeds" with scenarios {
  with_server(() => {
    add_team("returns", [])
    statuses = simulate(only: [], () => {
      tasks.map_index(2, _ => post_shift("returns", "09:00", "17:00", ["ann"]).status())
    })

    expect statuses.sorted() == [201, 409]
  })
}

test "at most 100 shifts start in a day" with scenarios {
  with_server(() => {
    add_team("returns", [])
    for i in 0..100 { _ = enter_shift("returns", "00:00", "17:00", ["person-{i}"]) }
    expect post_shift("returns", "23:00", "23:30", ["ann"]).text_at("error") == "too_many_shifts"
  })
}
