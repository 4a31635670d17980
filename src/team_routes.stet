// The routes for teams, and the software that each needs.
import error
import json { Json }
import server/http { Request, Response }
import server/verbs { Verbs }
import ./access { Manager }
import ./schedule { Team }
import ./state { database }
import ./terms { Name, Software }

const max_teams = 100

pub fn add_routes(edit router: http.Router<Text>) {
  router.read("GET /teams", list)
  router.write("PUT /teams/:name", save)
}

data TeamView is Json { name: Text, software: Software }
data TeamList is Json { teams: List<TeamView> }

fn list(_: Manager, request: Request) -> TeamList {
  database.read(request, state => {
    teams = state.teams.all().to_list()
    TeamList { teams: teams.map(((name, team)) => TeamView { name, software: team.software }) }
  })
}

data TeamInput is Json { software: Software }

fn save(manager: Manager, request: Request, name: Name, input: TeamInput) -> Response {
  database.write(request, manager.by, (state, _) => {
    state.teams.put(name, Team { software: input.software })
    if state.teams.size() > max_teams { fail error.conflict(code: "too_many_teams") }
    http.json_of(200, TeamView { name, software: input.software })
  })
}
