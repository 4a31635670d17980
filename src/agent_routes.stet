// The route on which a host's agent reports.
import error
import server/http { Request, Response }
import server/rules
import server/verbs { Verbs }
import ./access { Agent }
import ./host { BadReport }
import ./report { Report }
import ./state { database }

pub fn add_routes(edit router: http.Router<Text>) { router.write("POST /reports", receive) }

fn receive(agent: Agent, request: Request, news: Report) -> Response {
  // A report's time already tells a repeat apart, and a repeat mustn't get an old reply.
  caller = rules.caller(agent.by).ignore_idempotency_key()
  database.write(request, caller, (state, tx) => {
    tx.allow_when_full()  // Hosts go on costing money until they can be stopped.
    state.record_report(agent.host_name(), news, tx.now) catch e { fail refusal(e) }
    http.empty(204)
  })
}

fn refusal(problem: BadReport) -> error.Error {
  match problem {
    :impossible => error.bad_request("Its phase, times and sessions disagree.", code: "impossible")
    :wrong_clock => error.bad_request("Its time is over 2 minutes out.", code: "wrong_clock")
    :stale => error.conflict("A report as new as this has already come.", code: "stale")
  }
}
