// The routes for weekly patterns.
import error
import format
import json { Json }
import time { Date }
import server/http { Request, Response }
import server/verbs { Verbs }
import ./access { Manager }
import ./pattern { BadPattern, Pattern }
import ./season { Refusal }
import ./state { database }
import ./terms { Name }

const max_patterns = 200

pub fn add_routes(edit router: http.Router<Text>) {
  router.read("GET /patterns", list)
  router.write("DELETE /patterns/:name", remove)

  // A save may check each of 180 shifts against 40,000 names.
  router.with(http.Options { cpu: 5s }, slow => {
    // allow(mass-assignment): a Pattern has only what a manager enters.
    slow.with_errors(explain, group => group.write("PUT /patterns/:name", save))
  })
}

data PatternView is Json { name: Text, weekly: format.Flat<Pattern>, kept_days: List<Date>? = none }
data PatternList is Json { patterns: List<PatternView> }

fn list(_: Manager, request: Request) -> PatternList {
  database.read(request, state => {
    rows = state.patterns.all().to_list()
    PatternList {
      patterns: rows.map(((name, weekly)) => PatternView { name, weekly: format.Flat(weekly) }),
    }
  })
}

fn save(manager: Manager, request: Request, name: Name, weekly: Pattern) -> Response {
  database.write(request, manager.by, (state, tx) => {
    kept_days = season.save(edit state, name, weekly, tx.now, () => tx.new_id()) catch e {
      fail match e {
        BadPattern(problem) => bad_input(problem)
        Refusal(reason) => refusal(reason)
      }
    }

    if state.patterns.size() > max_patterns { fail error.conflict(code: "too_many_patterns") }
    http.json_of(200, PatternView { name, weekly: format.Flat(weekly), kept_days })
  })
}

fn remove(manager: Manager, request: Request, name: Name) -> Response {
  database.write(request, manager.by, (state, tx) => {
    if not state.patterns.has(name) { fail error.not_found() }
    season.remove(edit state, name, tx.now)
    http.empty(204)
  })
}

fn bad_input(problem: BadPattern) -> error.Error {
  match problem {
    :unknown_zone => error.with_field(error.bad_request("must be an IANA name"), "zone")
    :out_of_range => error.bad_request("A shift's times have to be from 2020 to 2099.")
  }
}

fn refusal(reason: Refusal) -> error.Error {
  match reason {
    :unknown_team => error.conflict(code: "unknown_team")
    :bad_length(day) => error.with_sentence(
      error.bad_request(code: "bad_length"),
      `The shift on {day} has to end after it starts, within 24 hours.`,
      [("day", "{day}")],
    )
    :double_booked(day, person) => error.with_sentence(
      error.conflict(code: "double_booked"),
      `On {day}, {person} is on another shift at that time.`,
      [("day", "{day}"), ("person", person)],
    )
    :too_many_shifts(day) => error.with_sentence(
      error.conflict(code: "too_many_shifts"),
      `The shift on {day} would be one too many for its day in UTC.`,
      [("day", "{day}")],
    )
  }
}

// An error's own message is logged, so the day and the person are only filled in for the reply.
fn explain(_: Request, failure: error.Error) -> Response {
  (sentence, values) = failure.sentence() else fail failure
  var message = sentence
  for (name, value) in values { message = message.replace("\{{name}}", value) }
  body = json.object().put("error", failure.client_code()).put("message", message)
  http.json(failure.status, body.finish())
}
