// These tests run the real server on a simulated network, disk and clock.
import json
import server/scenarios { TestClient, anonymous, as_user, kill, start }

with scenarios

fn with_server(scene: fn()) {
  scenarios.run(main, settings: ["MANAGER_TOKENS=mia:token-of-mia-the-manager"], scene)
}

fn with_token(name: Str, token: Str) -> TestClient {
  as_user(name).with_header("authorization", "Bearer {token}")
}

fn manager() -> TestClient { with_token("mia", "token-of-mia-the-manager") }

fn add_team(name: Str, software: List<Text>) {
  body = json.object().put("software", software).finish()
  expect manager().put("/teams/{name}", body).status() == 200
}

test "a team's software can be changed, and survives a crash" {
  with_server(() => {
    add_team("returns", ["lacerte"])
    add_team("returns", ["lacerte", "drake"])
    kill()
    start([])
    expect manager().get("/teams").json_at("teams")
      == `[{"name":"returns","software":["lacerte","drake"]}]`
  })
}

test "a team needs a manager, and names in lower case" {
  with_server(() => {
    expect anonymous().put("/teams/returns", `{"software":[]}`).status() == 401
    expect with_token("eve", "a-token-that-nobody-has").get("/teams").status() == 401
    expect manager().put("/teams/returns", `{"software":["Lacerte"]}`).status() == 400
  })
}

test "there are at most 100 teams" {
  with_server(() => {
    for i in 0..100 { add_team("team-{i}", []) }
    expect manager().put("/teams/another", `{"software":[]}`).text_at("error") == "too_many_teams"
    add_team("team-0", ["drake"])
  })
}
