// The routes for shifts.
import error
import json { Json }
import server/http { Request, Response }
import server/verbs { Verbs }
import ./absence { Leave }
import ./access { Manager }
import ./paging { Wanted }
import ./schedule { Roster, Shift }
import ./state { State, database }
import ./terms { Name, Time }

pub fn add_routes(edit router: http.Router<Text>) {
  router.read("GET /shifts", list)
  router.write("POST /shifts", add)
  router.write("PUT /shifts/:id", change)
  router.write("DELETE /shifts/:id", remove)
}

data ShiftView {
  id: Text,
  team: Text,
  starts: Moment,
  ends: Moment,
  people: Roster,
  away: List<Name>,
  pattern: Text?,
}

ShiftView is Json { writes_null = true }

fn view(state: State, id: Str, shift: Shift, leave: Leave) -> ShiftView {
  Shift { team, starts, ends, people } = shift
  away = people.filter(person => leave.excuses(person, starts))
  ShiftView { id, team, starts, ends, people, away, pattern: state.origins.get(id)?.pattern }
}

data ShiftPage { shifts: List<ShiftView>, next: Text? }
ShiftPage is Json { writes_null = true }

fn list(_: Manager, request: Request, wanted: Wanted) -> ShiftPage {
  from = wanted.from else Moment.epoch()
  database.read(request, state => {
    leave = state.leave_during(from, terms.latest)
    rows = state.shifts.all_by(it => it.starts).from(from)
    page =
      rows.page(wanted.cursor, wanted.limit, (id, shift) => some(view(state, id, shift, leave)))
    ShiftPage { shifts: page.items, next: page.next }
  })
}

data ShiftInput is Json { team: Name, starts: Time, ends: Time, people: Roster }

fn add(manager: Manager, request: Request, input: ShiftInput) -> Response {
  database.write(request, manager.by, (state, tx) => {
    http.json_of(201, save(edit state, tx.new_id(), input))
  })
}

fn change(manager: Manager, request: Request, id: Str, input: ShiftInput) -> Response {
  database.write(request, manager.by, (state, _) => {
    if not state.shifts.has(id) { fail error.not_found() }
    state.note_change_by_hand(id)
    http.json_of(200, save(edit state, id, input))
  })
}

fn remove(manager: Manager, request: Request, id: Str) -> Response {
  database.write(request, manager.by, (state, _) => {
    if not state.shifts.has(id) { fail error.not_found() }
    state.note_change_by_hand(id)
    state.shifts.remove(id)
    http.empty(204)
  })
}

fn save(edit state: State, id: Str, input: ShiftInput) -> ShiftView {
  if not schedule.is_fair_length(input.starts, input.ends) {
    fail error.bad_request("A shift ends after it starts, within 24 hours.", code: "bad_length")
  }

  if not state.teams.has(input.team) { fail error.conflict(code: "unknown_team") }

  shift = Shift { team: input.team, starts: input.starts, ends: input.ends, people: input.people }
  if state.double_booked(id, shift) is not none {
    fail error.conflict("Someone is on another shift at that time.", code: "double_booked")
  }

  state.shifts.put(id, shift)
  if state.is_day_overfull(shift.starts) { fail error.conflict(code: "too_many_shifts") }
  view(state, id, shift, state.leave_during(shift.starts, shift.ends))
}
