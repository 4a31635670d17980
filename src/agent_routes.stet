// The route on which a host's agent reports. An order is only ever given in the reply to a new
// report, so it can't rest on an old one.
import error
import json { Json }
import server/http { Request, Response }
import server/rules
import server/verbs { Verbs }
import ./access { Agent }
import ./dispatch
import ./host { BadReport, Order }
import ./report { Report }
import ./state { database }

pub fn add_routes(edit router: http.Router<Text>) {
  router.with(http.Options { cpu: 1s }, group => group.write("POST /reports", receive))
}

data Answer is Json { order: Order, log_off: List<Text>? }

fn receive(agent: Agent, request: Request, news: Report) -> Response {
  // A report's time already tells a repeat apart, and a repeat mustn't get an old reply.
  caller = rules.caller(agent.by).ignore_idempotency_key()
  database.write(request, caller, (state, tx) => {
    tx.allow_when_full()  // Hosts go on costing money until they can be stopped.
    machine = dispatch.answer(edit state, agent.host_name(), news, tx.now) catch e {
      fail refusal(e)
    }

    logins = machine.logins_to_log_off(tx.now)
    log_off = if logins.is_empty() { none } else { some(logins) }
    http.json_of(200, Answer { order: machine.order, log_off })
  })
}

fn refusal(problem: BadReport) -> error.Error {
  match problem {
    :impossible => error.bad_request("Its phase, times and sessions disagree.", code: "impossible")
    :wrong_clock => error.bad_request("Its time is over 2 minutes out.", code: "wrong_clock")
    :stale => error.conflict("A report as new as this has already come.", code: "stale")
  }
}
