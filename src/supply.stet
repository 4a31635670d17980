// What one host can offer a shift: which places, from when, and at what extra cost. planner.stet
// chooses among the offers.
import ./billing { Price }
import ./host { Overdue }
import ./terms { is_time }

// A host is started this much earlier than it has to be, in case it's slow.
const margin = 5m

// How long a machine is expected to take to stop, once its last session has ended.
pub const shutdown = 2m

// The people of one shift who don't have a place yet.
pub data Demand { shift: Text, team: Text, starts: Moment, ends: Moment, people: Size }

// A rental that's under way or planned.
pub data Run {
  started: Moment,
  ready_at: Moment,
  paid_until: Moment,  // the end of the last billing hour that it needs
  price: Price,
  is_booked: Bool = false,  // whether the plan sends anyone new to it
}

// Returns the run with enough hours to serve someone who finishes at `finish`.
pub fn Run.lasting(self, finish: Moment) -> Run {
  Run {
    ..self,
    paid_until: max(@paid_until, @started + (finish + shutdown - @started).round_up(1h)),
  }
}

// What one host has to offer.
pub data Supply {
  name: Text,
  price: Price,
  startup: Duration,
  free_at: List<Moment>,   // when each of its places is next free, earliest first
  earliest_start: Moment,  // of a new run
  runs: List<Run> = [],
  overdue: Overdue? = none,
  is_open: Bool = false,  // whether it takes logins now
}

// The soonest that it could be ready, or that it was.
pub fn Supply.ready_at(self) -> Moment { @runs.last()?.ready_at else (@earliest_start + @startup) }

pub fn Supply.places_free_by(self, time: Moment) -> Size {
  @free_at.partition_point(free => free <= time)
}

// Returns how far apart someone who comes at `from` would finish from the last of the others.
pub fn Supply.finish_gap(self, from: Moment, ends: Moment) -> Duration {
  (max(from, @free_at.last() else from) - ends).abs()
}

// Some of a shift's people have places on a host, from a time until the shift ends.
pub data Booking { host: Size, from: Moment, until: Moment, people: Size }

pub data Offer {
  booking: Booking,
  run: Run,  // as it would be with the booking
  is_new_run: Bool,
  extra_cost: billing.Money,
  finish_gap: Duration,  // between these people and the last of the host's others
}

// Nobody waits to save money. Hours that are already paid for add no cost, so they're used first,
// and that also keeps people who finish late off a host that could have stopped early.
pub fn Offer.rank(self) -> (Moment, F64, Duration) {
  (@booking.from, F64(@extra_cost.units) / F64(@booking.people), @finish_gap)
}

// Returns the earliest places that this host could give to up to `wanted` of a shift's people.
pub fn Supply.offer(self, position: Size, demand: Demand, wanted: Size, now: Moment) -> Offer? {
  claim if @free_at.is_sorted() and result is some(offer) {
    offer.booking.host == position
      and offer.booking.people <= wanted
      and @can_make(offer, demand, now)
  }

  claim if wanted > 0 and @could_start_for(demand, now) { result is not none }

  if wanted == 0 { return none }
  needed = max(max(demand.starts, now), try @free_at.first())
  ideal_start = needed - @startup - margin

  // Staying on past the paid hours is never cheaper than stopping and starting again.
  (base, is_new_run) = if @runs.last() is some(latest) and ideal_start < latest.paid_until {
    (latest, false)
  } else {
    started = max(ideal_start, @earliest_start)
    (Run { started, ready_at: started + @startup, paid_until: started, price: @price }, true)
  }

  from = max(needed, base.ready_at)
  if from >= demand.ends { return none }

  run = Run { ..base.lasting(demand.ends), is_booked: true }
  people = min(wanted, @places_free_by(from))
  Offer {
    booking: Booking { host: position, from, until: demand.ends, people },
    run,
    is_new_run,
    extra_cost: run.price * ((run.paid_until - base.paid_until) / 1h),
    finish_gap: @finish_gap(from, demand.ends),
  }
}

// A host that has kept a shift waiting is likely to take as long again, even if it starts afresh.
pub fn Supply.likely_from(self, offer: Offer, demand: Demand, now: Moment) -> Moment {
  if @overdue is some(overdue) and overdue.at >= demand.starts - @startup - margin {
    max(offer.booking.from, max(offer.run.started, now) + overdue.by)
  } else {
    offer.booking.from
  }
}

pub fn Supply.accept(edit self, offer: Offer) {
  spec booking = offer.booking
  proved require @free_at.is_sorted() and booking.from < booking.until
  proved require 0 < booking.people <= @free_at.size
    and @free_at[booking.people - 1] <= booking.from

  claim @is_same(old self)
  claim every run in @runs { run == offer.run or (old @runs).has(run) }
  claim every time: Moment {
    booking.seats(booking.host, time) + @free_by(time) <= (old self).free_by(time)
  }

  for place in 0..offer.booking.people {
    invariant every time: Moment {
      taken = if booking.from <= time < booking.until { place } else { 0 }
      @free_by(time) + taken <= (old self).free_by(time)
    }

    @free_at[place] = offer.booking.until
  }

  @free_at.sort()
  if not offer.is_new_run { _ = @runs.pop() }
  @runs.push(offer.run)
}

// One of the shift's hosts can make the offer, which is for no more than `left` people.
pub spec fn Offer.is_open_to(
  self,
  demand: Demand,
  left: Int,
  hosts: [Supply],
  pool: [Size],
  now: Moment,
) -> Bool {
  pool.has(@booking.host)
    and @booking.host < hosts.size
    and @booking.people <= left
    and hosts[@booking.host].can_make(self, demand, now)
}

spec fn Supply.can_make(self, offer: Offer, demand: Demand, now: Moment) -> Bool {
  Booking { from, until, people, .. } = offer.booking
  max(demand.starts, now) <= from < until
    and until == demand.ends
    and 0 < people <= @free_at.size
    and @free_at[people - 1] <= from
    and every paid: Moment {
      if @is_idle(now, paid) {
        offer.run.started > now or demand.starts - @startup - 5m < paid
      }
    }
}

pub spec fn Supply.is_same(self, before: Supply) -> Bool {
  @name == before.name
    and @startup == before.startup
    and @free_at.size == before.free_at.size
    and @free_at.is_sorted()
    and (not @runs.is_empty() or self == before)
}

pub spec fn Supply.free_by(self, time: Moment) -> Int { @free_at.count(free => free <= time) }

// How many people a booking has on a host at a time.
pub spec fn Booking.seats(self, host: Int, time: Moment) -> Int {
  if @host == host and @from <= time < @until { @people } else { 0 }
}

pub spec fn Booking.is_for(self, demand: Demand, now: Moment) -> Bool {
  0 < @people <= demand.people
    and max(demand.starts, now) <= @from < @until
    and @until == demand.ends
}

// Nothing is booked on the host that would keep it on past `paid`, or start it now.
pub spec fn Supply.is_idle(self, now: Moment, paid: Moment) -> Bool {
  paid > now and every run in @runs {
    run.started > now or (not run.is_booked and run.paid_until <= paid)
  }
}

pub spec fn Demand.is_soon(self, startup: Duration, paid: Moment) -> Bool {
  @people > 0 and @starts - startup - 5m < paid
}

// The plan has the host off throughout, though it could have a place before the shift ends.
pub spec fn Supply.could_start_for(self, demand: Demand, now: Moment) -> Bool {
  @runs.is_empty()
    and @free_at.size > 0
    and 0s <= @startup <= 1h
    and max(max(demand.starts, now), max(@free_at[0], @earliest_start + @startup)) < demand.ends
    and is_time(now)
}
