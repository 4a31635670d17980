// The routes for what hosts have cost, what they will cost, and where they'll fall short.
import error
import format
import json { Json }
import server/http { Request }
import server/verbs { Verbs }
import ./access { Manager }
import ./costs { Bill }
import ./forecast { Shortage }
import ./outlook
import ./state { State, database }
import ./terms { Time }

pub fn add_routes(edit router: http.Router<Text>) {
  // These work through a whole season, whose shifts may list 2.4 million names of 64 bytes.
  router.with(http.Options { cpu: 30s, memory: 1 << 30 }, group => {
    group.read("GET /costs", past_costs)
    group.read("GET /forecast", cost_forecast)
    group.read("GET /shortages", shortages)
  })
}

data Period is http.Query { from: Time, to: Time }

fn past_costs(_: Manager, request: Request, period: Period) -> Bill {
  if period.from > period.to {
    fail error.bad_request("from is after to.", code: "bad_period")
  }

  now = Clock.now()
  database.read(request, state => costs.cost_report(state, period.from, period.to, now))
}

const usual_horizon = 336h       // two weeks
const farthest_horizon = 2_880h  // 120 days, which is New Year to the end of April

data Horizon is http.Query { to: Time? }

fn Horizon.end(self, now: Moment) -> Moment {
  to = @to else return now + usual_horizon
  if to < now or to > now + farthest_horizon {
    fail error.bad_request("to has to be within the next 120 days.", code: "bad_period")
  }

  to
}

// A plan leaves these out, so a manager needs them to make sense of it.
fn silent_hosts(state: State, now: Moment) -> List<Text> {
  state.hosts.all().to_list().filter_map(((name, machine)) => {
    if machine.is_gone() or state.is_in_touch(machine, now) { none } else { copy name }
  })
}

// A plan books nobody new on these. One that has gone silent is only listed as that.
fn closed_hosts(state: State, now: Moment) -> List<Text> {
  state.hosts.all().to_list().filter_map(((name, machine)) => {
    if machine.is_closed() and state.is_in_touch(machine, now) { copy name } else { none }
  })
}

data Forecast is Json {
  bill: format.Flat<Bill>,
  silent_hosts: List<Text>,
  closed_hosts: List<Text>,
}

// It has the hours that are still to start, so it carries on where a cost report up to now ends.
fn cost_forecast(_: Manager, request: Request, horizon: Horizon) -> Forecast {
  now = Clock.now()
  to = horizon.end(now)
  database.read(request, state => {
    rentals = forecast.planned_rentals(outlook.survey(state, now, to))
    Forecast {
      bill: format.Flat(costs.bill(rentals, now, to, now)),
      silent_hosts: silent_hosts(state, now),
      closed_hosts: closed_hosts(state, now),
    }
  })
}

data Shortages is Json {
  shifts: List<Shortage>,
  silent_hosts: List<Text>,
  closed_hosts: List<Text>,
}

fn shortages(_: Manager, request: Request, horizon: Horizon) -> Shortages {
  now = Clock.now()
  to = horizon.end(now)
  database.read(request, state => {
    shifts = forecast.shortages(outlook.survey(state, now, to), now, to)
    Shortages {
      shifts,
      silent_hosts: silent_hosts(state, now),
      closed_hosts: closed_hosts(state, now),
    }
  })
}
