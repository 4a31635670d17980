// Acts on the plan. Each function here runs inside one change, so what it checks is still true
// when it's saved.
import ./host { Host }
import ./outlook
import ./report { Report }
import ./state { State }

// No later shift can affect an order: a startup and a paid hour each last an hour at most.
const lookahead = 130m

// Takes in a host's report, and returns the host with the order that answers it.
pub fn answer(edit state: State, name: Str, news: Report, now: Moment) -> Host {
  claim if succeeds and result.order is :stop { news.sessions.is_empty() }

  state.record_report(name, news, now)
  is_needed = outlook.survey(state, now, now + lookahead).needs(name, now)
  var machine = state.hosts.get(name) else panic("a host is never removed")
  machine.give_order(is_needed, now)
  state.hosts.put(name, machine)
  machine
}
