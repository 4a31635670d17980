// What a plan says about the days ahead.
import json { Json }
import ./billing { Rental }
import ./outlook { Outlook }
import ./planner
import ./state { State }
import ./supply { Demand }

// Returns each host's rentals, as they'll be if the plan is followed.
pub fn planned_rentals(view: Outlook) -> List<(Text, List<Rental>)> {
  view.plan.hosts.map(
    host => (
      copy host.name,
      host.runs.map(run => {
        Rental { started: run.started, until: run.paid_until, is_running: false, price: run.price }
      }),
    )
  )
}

// The hosts that something is wrong with, by name. A manager needs them to make sense of a plan.
pub data Faults is Json {
  silent_hosts: List<Text> = [],
  closed_hosts: List<Text> = [],
  failing_hosts: List<Text> = [],
  stuck_hosts: List<Text> = [],
}

// A host that has gone silent is only listed as that.
pub fn faults(state: State, now: Moment) -> Faults {
  // **A host that's failing or stuck, and isn't silent, is named to the managers.**
  claim every (name, machine) in state.hosts.entries() {
    if not machine.is_silent(now) {
      (result.failing_hosts.has(name) or not machine.is_failing())
        and (result.stuck_hosts.has(name) or not machine.is_stuck())
    }
  }

  var found = Faults {}
  for (name, machine) in state.hosts.all().to_list() {
    if state.outages.is_in_touch(machine, now) {
      if machine.is_closed() { found.closed_hosts.push(name) }
      if machine.is_failing() { found.failing_hosts.push(name) }
      if machine.is_stuck() { found.stuck_hosts.push(name) }
    } else if not machine.is_gone() {
      found.silent_hosts.push(name)
    }
  }

  found
}

// A shift that's likely to lack room.
pub data Shortage {
  shift: Text,
  team: Text,
  starts: Moment,
  ends: Moment,
  short_by: Int,           // how many have no place as it starts, or now if it's under way
  all_placed_at: Moment?,  // none if some never get one
  suitable_places: Int,    // on all the hosts that have the team's software, free or not
}

pub Shortage is Json { writes_null = true }

// Lists those that start before `until`, in the order that they start.
pub fn shortages(view: Outlook, now: Moment, until: Moment) -> List<Shortage> {
  // **A shift is listed, with how many it's short by, just when the plan doesn't book all who lack
  // a place on time.**
  claim every shortage in result {
    any demand in view.demands { shortage.is_of(demand, view, now) }
  }

  claim if outlook.are_in_order(view.demands) {
    every demand in view.demands {
      demand.starts >= until or is_listed_if_short(demand, result, view, now)
    }
  }

  var found = List<Shortage>()
  for done, demand in view.demands {
    invariant every it in view.demands[..done] { is_listed_if_short(it, found, view, now) }

    if demand.starts >= until { break }
    bookings = view.plan.bookings_of(demand.shift)
    on_time = bookings.filter(booking => booking.from <= max(demand.starts, now))
    short_by = demand.people - on_time.sum(booking => booking.people)
    if short_by == 0 { continue }

    all_are_booked = bookings.sum(booking => booking.people) == demand.people
    pool = planner.pool_of(view.pools, demand.team)
    found.push(Shortage {
      shift: demand.shift,
      team: demand.team,
      starts: demand.starts,
      ends: demand.ends,
      short_by,
      all_placed_at: if all_are_booked {
        bookings.map(booking => booking.from).max()
      } else {
        none
      },
      suitable_places: pool.sum(at => view.plan.hosts[at].free_at.size),
    })
  }

  found
}

spec fn count_late(demand: Demand, view: Outlook, now: Moment) -> Int {
  bookings = view.plan.bookings.get(demand.shift) else return demand.people
  demand.people - bookings
    .filter(booking => booking.from <= max(demand.starts, now))
    .sum(booking => booking.people)
}

spec fn Shortage.is_of(self, demand: Demand, view: Outlook, now: Moment) -> Bool {
  @shift == demand.shift and @short_by == count_late(demand, view, now) and @short_by != 0
}

spec fn is_listed_if_short(demand: Demand, listed: [Shortage], view: Outlook, now: Moment) -> Bool {
  count_late(demand, view, now) == 0 or any shortage in listed { shortage.is_of(demand, view, now) }
}
