// The route on which the remote desktop gateway asks where to send someone.
import error
import json { Json }
import server/http { Request, Response }
import server/rules
import server/verbs { Verbs }
import ./access { Gateway }
import ./dispatch { Refusal }
import ./report { Login }
import ./state { database }

pub fn add_routes(edit router: http.Router<Text>) {
  router.with(http.Options { cpu: 1s }, group => group.write("POST /sessions", place))
}

data Arrival is Json { person: Login }

data PlacementView { host: Text, held_until: Moment? }
PlacementView is Json { writes_null = true }

fn place(gateway: Gateway, request: Request, arrival: Arrival) -> Response {
  // Asking again is safe, but an old reply could name a host that has since been stopped.
  caller = rules.caller(gateway.by).ignore_idempotency_key()
  database.write(request, caller, (state, tx) => {
    placed = dispatch.place(edit state, arrival.person.lower_ascii(), tx.now) catch e {
      fail refusal(e)
    }

    // Going back to a session may end a request to log off, and a full store mustn't prevent it.
    if placed.held_until is none { tx.allow_when_full() }
    view = PlacementView { host: placed.host, held_until: placed.held_until }
    if placed.held_until is none { http.json_of(200, view) } else { http.json_of(201, view) }
  })
}

fn refusal(reason: Refusal) -> error.Error {
  match reason {
    :no_shift => error.conflict("That person has no shift now.", code: "no_shift")
    :no_room => error.conflict("No host has room yet. Try again in a minute.", code: "no_room")
  }
}
