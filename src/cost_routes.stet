// The routes for what hosts cost.
import error
import json { Json }
import server/http { Request }
import server/verbs { Verbs }
import ./access { Manager }
import ./billing { Money, Rental }
import ./state { database }
import ./terms { Time }

pub fn add_routes(edit router: http.Router<Text>) { router.read("GET /costs", costs) }

data HostCost { host: Text, hours: Int, cost: Money }
data Bill is Json { from: Moment, to: Moment, hours: Int, cost: Money, hosts: List<HostCost> }

fn bill(rentals: [(Text, List<Rental>)], from: Moment, to: Moment, now: Moment) -> Bill {
  var hosts = List<HostCost>()
  for (name, its_rentals) in rentals {
    (hours, cost) = billing.charge(its_rentals, from, to, now)
    if hours > 0 { hosts.push(HostCost { host: name, hours, cost }) }
  }

  Bill { from, to, hours: hosts.sum(line => line.hours), cost: hosts.sum(line => line.cost), hosts }
}

data Period is http.Query { from: Time, to: Time }

fn costs(_: Manager, request: Request, period: Period) -> Bill {
  if period.from > period.to {
    fail error.bad_request("from is after to.", code: "bad_period")
  }

  now = Clock.now()
  database.read(request, state => {
    rentals = state.hosts.all().keys().map(name => (copy name, state.rentals_of(name)))
    bill(rentals, period.from, period.to, now)
  })
}
