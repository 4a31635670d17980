// The cost report: every rental of every host, added up.
import json { Json }
import ./billing { Money, Rental }
import ./state { State }

pub data HostCost { host: Text, hours: Int, cost: Money }
pub data Bill { from: Moment, to: Moment, hours: Int, cost: Money, hosts: List<HostCost> }
pub Bill is Json

// Returns the billing hours that started in a period, and what they cost.
pub fn cost_report(state: State, from: Moment, to: Moment, now: Moment) -> Bill {
  require from <= to

  // **Every started billing hour is counted exactly once.** Each host counts once, retired or not,
  // and so does each rental that's stored or presumed for it.
  claim result.hours == state.hosts.entries()
    .sum(((name, _)) => hours_of(state.charged_rentals(name, now), from, to, now))
  claim result.cost.units == state.hosts.entries()
    .sum(((name, _)) => cost_of(state.charged_rentals(name, now), from, to, now))

  // Each line has its own host's hours.
  claim every line in result.hosts {
    line.hours == hours_of(state.charged_rentals(line.host, now), from, to, now)
      and line.cost.units == cost_of(state.charged_rentals(line.host, now), from, to, now)
  }

  rentals = state.hosts.all().to_list().map(((name, _)) => (copy name, state.rentals_of(name, now)))
  bill(rentals, from, to, now)
}

// Hosts that have no hours in the period are left out.
pub fn bill(rentals: [(Text, List<Rental>)], from: Moment, to: Moment, now: Moment) -> Bill {
  require from <= to
  claim result.hours == rentals.sum(((_, its)) => hours_of(its, from, to, now))
  claim result.cost.units == rentals.sum(((_, its)) => cost_of(its, from, to, now))
  claim result.hours == result.hosts.sum(line => line.hours)
  claim result.cost.units == result.hosts.sum(line => line.cost.units)
  claim every line in result.hosts {
    any (name, its) in rentals {
      name == line.host
        and line.hours == hours_of(its, from, to, now)
        and line.cost.units == cost_of(its, from, to, now)
    }
  }

  var hosts = List<HostCost>()
  for (name, its_rentals) in rentals {
    (hours, cost) = billing.charge(its_rentals, from, to, now)
    if hours > 0 { hosts.push(HostCost { host: name, hours, cost }) }
  }

  Bill { from, to, hours: hosts.sum(line => line.hours), cost: hosts.sum(line => line.cost), hosts }
}

spec fn hours_of(rentals: [Rental], from: Moment, to: Moment, now: Moment) -> Int {
  if from > to { return 0 }
  rentals.sum(rental => rental.hours_in(from, to, now))
}

// In ten-thousandths.
spec fn cost_of(rentals: [Rental], from: Moment, to: Moment, now: Moment) -> Int {
  if from > to { return 0 }
  rentals.sum(rental => rental.price.units * rental.hours_in(from, to, now))
}
