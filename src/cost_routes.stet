// The routes for what hosts have cost, what they will cost, and where they'll fall short.
import error
import format
import json { Json }
import server/http { Request }
import server/verbs { Verbs }
import ./access { Manager }
import ./costs { Bill }
import ./forecast { Faults, Shortage }
import ./outlook
import ./state { database }
import ./terms { Time }

pub fn add_routes(edit router: http.Router<Text>) {
  // These work through a whole season, whose shifts may list 2.4 million names of 64 bytes.
  router.with(http.Options { cpu: 30s, memory: 1 << 30 }, group => {
    group.read("GET /costs", past_costs)
    group.read("GET /forecast", cost_forecast)
    group.read("GET /shortages", shortages)
  })
}

data Period is http.Query { from: Time, to: Time }

fn past_costs(_: Manager, request: Request, period: Period) -> Bill {
  if period.from > period.to {
    fail error.bad_request("from is after to.", code: "bad_period")
  }

  now = Clock.now()
  database.read(request, state => costs.cost_report(state, period.from, period.to, now))
}

const usual_horizon = 336h       // two weeks
const farthest_horizon = 2_880h  // 120 days, which is New Year to the end of April

data Horizon is http.Query { to: Time? }

fn Horizon.end(self, now: Moment) -> Moment {
  to = @to else return now + usual_horizon
  if to < now or to > now + farthest_horizon {
    fail error.bad_request("to has to be within the next 120 days.", code: "bad_period")
  }

  to
}

data Forecast is Json { bill: format.Flat<Bill>, faults: format.Flat<Faults> }

// It has the hours that are still to start, so it carries on where a cost report up to now ends.
fn cost_forecast(_: Manager, request: Request, horizon: Horizon) -> Forecast {
  now = Clock.now()
  to = horizon.end(now)
  database.read(request, state => {
    rentals = forecast.planned_rentals(outlook.survey(state, now, to))
    Forecast {
      bill: format.Flat(costs.bill(rentals, now, to, now)),
      faults: format.Flat(forecast.faults(state, now)),
    }
  })
}

data Shortages is Json { shifts: List<Shortage>, faults: format.Flat<Faults> }

fn shortages(_: Manager, request: Request, horizon: Horizon) -> Shortages {
  now = Clock.now()
  to = horizon.end(now)
  database.read(request, state => {
    shifts = forecast.shortages(outlook.survey(state, now, to), now, to)
    Shortages { shifts, faults: format.Flat(forecast.faults(state, now)) }
  })
}
