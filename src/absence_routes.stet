// The routes for absences.
import error
import json { Json }
import server/http { Request, Response }
import server/verbs { Verbs }
import ./absence { Absence }
import ./access { Manager }
import ./paging { Wanted }
import ./state { database }
import ./terms { Name, Time }

pub fn add_routes(edit router: http.Router<Text>) {
  router.read("GET /absences", list)
  router.write("POST /absences", add)
  router.write("DELETE /absences/:id", remove)
}

data AbsenceView is Json { id: Text, person: Text, starts: Moment, ends: Moment }

fn view(id: Str, away: Absence) -> AbsenceView {
  AbsenceView { id, person: away.person, starts: away.starts, ends: away.ends }
}

data AbsencePage { absences: List<AbsenceView>, next: Text? }
AbsencePage is Json { writes_null = true }

fn list(_: Manager, request: Request, wanted: Wanted) -> AbsencePage {
  from = wanted.from else Moment.epoch()
  database.read(request, state => {
    rows = state.absences.all_by(it => it.starts).from(from - absence.longest)
    page = rows.page(wanted.cursor, wanted.limit, (id, away) => {
      if away.ends > from { some(view(id, away)) } else { none }
    })

    AbsencePage { absences: page.items, next: page.next }
  })
}

data AbsenceInput is Json { person: Name, starts: Time, ends: Time }

fn add(manager: Manager, request: Request, input: AbsenceInput) -> Response {
  if not absence.is_fair_length(input.starts, input.ends) {
    fail error.bad_request("An absence ends after it starts, within 180 days.", code: "bad_length")
  }

  away = Absence { person: input.person, starts: input.starts, ends: input.ends }
  database.write(request, manager.by, (state, tx) => {
    id = tx.new_id()
    state.absences.insert(id, away)
    http.json_of(201, view(id, away))
  })
}

fn remove(manager: Manager, request: Request, id: Str) -> Response {
  database.write(request, manager.by, (state, _) => {
    if not state.absences.has(id) { fail error.not_found() }
    state.absences.remove(id)
    http.empty(204)
  })
}
