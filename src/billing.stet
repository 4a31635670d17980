// Rentals and their billing hours. A rental's first hour starts with the machine, and another
// starts every 60 minutes for as long as the machine is on.
import ./terms { Time }

// Providers quote fractions of a cent.
pub type Money = Decimal(4)
pub type Price = Money where 0 <= it <= 10_000

// One stretch for which a machine was on. `until` is when it stopped or, while it's running, when
// it was last seen on. `price` is for each hour.
pub data Rental {
  started: Time,
  until: Time,
  is_running: Bool,
  price: Price,

  // While the provider has yet to give the stop, `until` only rests on the agent's reports. The
  // provider may then put the stop as early as this.
  earliest_stop: Time? = none,
} where started <= (earliest_stop else until) <= until

// How far a provider's times may lag behind the reports.
pub const max_lag = 10m

// The part of a rental up to this time is never taken back.
pub fn Rental.sure_until(self) -> Time { @earliest_stop else @until }

// Returns the rental as it would be if the provider had given its stop.
pub fn Rental.with_real_stop(self) -> Rental { Rental { ..self, earliest_stop: none } }

const hour = 3_600_000_000  // in microseconds

// Counts the billing hours that start before `time`, for a machine that's on from `started` until
// `ended`.
pub fn hours_before(started: Moment, ended: Moment, time: Moment) -> Int {
  claim result >= 0
  claim every n: Int {
    (0 <= n < result) == (is_billed(started, ended, n) and hour_start(started, n) < time.micros())
  }

  if time <= started { return 0 }
  max((min(ended, time).micros() - started.micros()).ceil_div(hour), 1)
}

// When hour number `n` of a rental starts, in microseconds. The first is number 0.
spec fn hour_start(started: Moment, n: Int) -> Int { started.micros() + n * 60 * 60 * 1_000_000 }

spec fn is_billed(started: Moment, ended: Moment, n: Int) -> Bool {
  n == 0 or (n > 0 and hour_start(started, n) < ended.micros())
}

// A machine that hasn't been reported off is still being paid for.
pub fn Rental.ended(self, now: Moment) -> Moment {
  claim result >= @until
  claim if @is_running {
    result >= now and (result == now or result == @until)
  } else {
    result == @until
  }

  if @is_running { max(now, @until) } else { @until }
}

// Counts the billing hours that start in a period. An hour belongs to the period that it starts
// in, however long it runs on.
pub fn Rental.hours_in(self, from: Moment, to: Moment, now: Moment) -> Int {
  require from <= to
  claim result == range_list(0, hours_before(@started, @ended(now), to))
    .count(n => hour_start(@started, n) >= from.micros())

  ended = @ended(now)
  hours_before(@started, ended, to) - hours_before(@started, ended, from)
}

// Wherever a period is cut in two, no hour is lost at the cut, and none is in both parts.
pub proof fn periods_add_up(rental: Rental, from: Moment, cut: Moment, to: Moment, now: Moment) {
  require from <= cut <= to
  claim rental.hours_in(from, cut, now) + rental.hours_in(cut, to, now)
    == rental.hours_in(from, to, now)
}

// Returns the hours that these rentals start in a period, and what they cost.
pub fn charge(rentals: [Rental], from: Moment, to: Moment, now: Moment) -> (Int, Money) {
  require from <= to
  claim result.0 == rentals.sum(rental => rental.hours_in(from, to, now))
  claim result.1.units == rentals.sum(rental => rental.price.units * rental.hours_in(from, to, now))

  var hours = 0, cost: Money = 0
  for rental in rentals {
    started = rental.hours_in(from, to, now)
    hours += started
    cost += rental.price * started
  }

  (hours, cost)
}

// Returns whether this is the same rental as `earlier`, with nothing taken off it that was sure.
pub fn Rental.continues(self, earlier: Rental) -> Bool {
  @started == earlier.started and @price == earlier.price and @sure_until() >= earlier.sure_until()
}

// Adds what a host has just reported to its latest rental. Returns the rental that's now the
// latest, and the one that it replaces, if the machine has been started again.
pub fn follow(latest: Rental?, seen: Rental) -> (Rental, Rental?) {
  // A start that's reported again, or reported a little differently, isn't a new rental.
  claim if latest is some(was) and not is_new_start(was, seen.started) {
    result.1 is none
      and result.0.started == was.started
      and result.0.price == was.price
      and result.0.sure_until() == max(was.sure_until(), seen.sure_until())
      and (result.0.until >= was.until or seen.earliest_stop is none)
      and result.0.until >= seen.until
      and result.0.is_running == seen.is_running
  } else {
    result.0 == seen
  }

  // A rental that's replaced is kept, and is over by the time that the next one starts.
  claim if latest is some(was) and is_new_start(was, seen.started) {
    result.1 is some(past)
      and past.started == was.started
      and past.price == was.price
      and not past.is_running
      and past.sure_until() == past.until
      and past.until == if was.is_running { seen.started } else { min(was.until, seen.started) }
  } else {
    result.1 is none
  }

  was = latest else return (seen, none)
  if was.is_over_by(seen.started) {
    // If its stop was never reported, all that's known is that it came before this start.
    until = if was.is_running { seen.started } else { min(was.until, seen.started) }
    return (seen, Rental { ..was, until, is_running: false, earliest_stop: none })
  }

  sure = max(was.sure_until(), seen.sure_until())
  is_final = seen.earliest_stop is none
  until = if is_final { sure } else { max(was.until, seen.until) }
  earliest_stop: Time? = if is_final { none } else { sure }
  (Rental { ..was, until, is_running: seen.is_running, earliest_stop }, none)
}

// Returns whether a start that's reported is that of a later rental.
pub fn Rental.is_over_by(self, start: Moment) -> Bool {
  is_instant_restart = not @is_running and @started < @until and @until == start
  is_told_late = start > @sure_until() and start - @started > max_lag
  start > @until or is_instant_restart or is_told_late
}

// A machine can't have started while it was known to be on, but may have as soon as it stopped. If
// it was only said to be on, a start is new unless it's close enough to the last to correct that.
pub spec fn is_new_start(was: Rental, started: Moment) -> Bool {
  was_off = if was.is_running { started > was.until } else { started >= was.until }
  may_have_been_off = was.earliest_stop is some(earliest) and started > earliest
  started > was.started and (was_off or (may_have_been_off and started > was.started + 10m))
}
