// Books people onto hosts, one shift at a time in the order that they start.
//
// A plan is never stored. It's made afresh for each order, placement and forecast, so the three
// agree with each other and with the latest reports. It only proposes: host.stet decides what's
// safe.
import ./billing { Price }

// A host is started this much earlier than it has to be, in case it's slow.
const margin = 5m

// How long a machine is expected to take to stop, once its last session has ended.
pub const shutdown = 2m

// The people of one shift who don't have a place yet.
pub data Demand { shift: Text, team: Text, starts: Moment, ends: Moment, people: Size }

// A rental that's under way or planned.
pub data Run {
  started: Moment,
  ready_at: Moment,
  paid_until: Moment,  // the end of the last billing hour that it needs
  price: Price,
  is_booked: Bool = false,  // whether the plan sends anyone new to it
}

// Returns the run with enough hours to serve someone who finishes at `finish`.
pub fn Run.lasting(self, finish: Moment) -> Run {
  Run {
    ..self,
    paid_until: max(@paid_until, @started + (finish + shutdown - @started).round_up(1h)),
  }
}

// What one host has to offer.
pub data Supply {
  name: Text,
  price: Price,
  startup: Duration,
  free_at: List<Moment>,   // when each of its places is next free, earliest first
  earliest_start: Moment,  // of a new run
  runs: List<Run> = [],
}

// For each team, the hosts that have its software, as positions in the list of hosts.
pub type Pools = Map<Text, List<Size>>

// Some of a shift's people have places on a host, from a time until the shift ends.
pub data Booking { host: Size, from: Moment, people: Size }

pub data Plan { hosts: List<Supply>, bookings: Map<Text, List<Booking>> }  // by shift

pub fn Plan.bookings_of(self, shift: Str) -> [Booking] {
  @bookings.get(shift) else panic("that shift was planned")
}

// Plans the shifts that start before `until`. Anyone who isn't in a booking has no place.
pub fn plan(
  take hosts: List<Supply>,
  pools: Pools,
  demands: [Demand],
  now: Moment,
  until: Moment,
) -> Plan {
  // Those who stay longest go first, so that shorter shifts fill the gaps that they leave.
  queue = demands.sorted_by(demand => (demand.starts, Moment.epoch() - demand.ends))
  var bookings = Map<Text, List<Booking>>()
  for demand in queue {
    if demand.starts >= until { break }
    pool = pools.get(demand.team) else panic("every team has a pool")
    bookings[demand.shift] = book(edit hosts, pool, demand, now)
  }

  Plan { hosts, bookings }
}

fn book(edit hosts: List<Supply>, pool: [Size], demand: Demand, now: Moment) -> List<Booking> {
  var made = List<Booking>(), left = demand.people
  while left > 0 {
    offers = pool.filter_map(at => hosts[at].offer(at, demand, left, now))
    best = offers.min_by(offer => offer.rank()) else break
    hosts[best.booking.host].accept(best, demand.ends)
    made.push(best.booking)
    left -= best.booking.people
  }

  made
}

data Offer {
  booking: Booking,
  run: Run,  // as it would be with the booking
  is_new_run: Bool,
  extra_cost: billing.Money,
  finish_gap: Duration,  // between these people and the last of the host's others
}

// Nobody waits to save money. Hours that are already paid for add no cost, so they're used first,
// and that also keeps people who finish late off a host that could have stopped early.
fn Offer.rank(self) -> (Moment, F64, Duration) {
  (@booking.from, F64(@extra_cost.units) / F64(@booking.people), @finish_gap)
}

// Returns the earliest places that this host could give to up to `wanted` of a shift's people.
fn Supply.offer(self, position: Size, demand: Demand, wanted: Size, now: Moment) -> Offer? {
  needed = max(max(demand.starts, now), try @free_at.first())
  ideal_start = needed - @startup - margin

  // Staying on past the paid hours is never cheaper than stopping and starting again.
  (base, is_new_run) = if @runs.last() is some(latest) and ideal_start < latest.paid_until {
    (latest, false)
  } else {
    started = max(ideal_start, @earliest_start)
    (Run { started, ready_at: started + @startup, paid_until: started, price: @price }, true)
  }

  from = max(needed, base.ready_at)
  if from >= demand.ends { return none }

  run = Run { ..base.lasting(demand.ends), is_booked: true }
  people = min(wanted, @free_at.partition_point(free => free <= from))
  Offer {
    booking: Booking { host: position, from, people },
    run,
    is_new_run,
    extra_cost: run.price * ((run.paid_until - base.paid_until) / 1h),
    finish_gap: @finish_gap(from, demand.ends),
  }
}

// Returns how far apart someone who comes at `from` would finish from the last of the others.
pub fn Supply.finish_gap(self, from: Moment, ends: Moment) -> Duration {
  (max(from, @free_at.last() else from) - ends).abs()
}

fn Supply.accept(edit self, offer: Offer, ends: Moment) {
  for edit free in @free_at[..offer.booking.people] { free = ends }
  @free_at.sort()
  if not offer.is_new_run { _ = @runs.pop() }
  @runs.push(offer.run)
}
