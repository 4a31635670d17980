// Turns a host's reports into rentals.
part of host

pub fn Host.running_rental(self) -> Rental? {
  latest = try @rental
  if latest.is_running { latest } else { none }
}

// Returns the latest rental, the one that it replaces, and the new `back_on_at`.
fn Host.rentals_after(self, news: Report, now: Moment) -> (Rental?, Rental?, Moment?) {
  require news.is_possible(now)

  var seen = @rental_seen_in(news, now) else return (@rental, none, none)

  // A provider may go on giving the last start for a while. To take that at its word would charge
  // for all the time that the machine was off.
  if seen.is_running
      and @rental is some(last)
      and not last.is_running
      and not last.is_over_by(seen.started) {
    seen = @presumed_rental(now) else return (last, none, @back_on_at else now)
  } else if seen.is_running and @was_off_after(seen.started) {
    // This is a last start too, of a rental that was never reported. Only its first hour is known.
    missed = Rental { ..seen, until: seen.started, is_running: false, earliest_stop: seen.started }
    is_over = @report is some(latest) and @has_stayed_off(latest)
    (current, replaced) =
      billing.follow(@rental, if is_over { missed.with_real_stop() } else { missed })
    return (current, replaced, now)
  }

  (current, replaced) = billing.follow(@rental, seen)
  (current, replaced, none)
}

// Returns what a machine that has come back on is taken to be on, once the wait for its start is
// over. If its last stop was real, there has to have been a new start even so.
fn Host.presumed_rental(self, now: Moment) -> Rental? {
  (since, last) = (try @back_on_at, try @rental)
  if now - since <= billing.max_lag { return none }
  @seen_on(if last.earliest_stop is none { since } else { last.started }, now)
}

// Returns the latest rental, and any that's presumed to have followed it. That isn't stored while
// the agent is silent, so that the provider's times can still replace it.
pub fn Host.latest_rentals(self, now: Moment) -> List<Rental> {
  // **The wait for a start ends after ten minutes, even if the agent is silent.**
  claim if @back_on_at is some(since) and now > since + 10m {
    @rental is some(last) and is_charged_again(last, since, result)
  } else {
    result == if @rental is some(last) { [last] } else { [] }
  }

  last = @rental else return []
  (current, replaced) = billing.follow(last, @presumed_rental(now) else return [last])
  if replaced is some(past) { [past, current] } else { [current] }
}

// Returns the start that a reported one stands for. An agent may give the time that it asked for a
// start, and then the provider's later one. No report can tell that from a restart, so it's taken
// for a correction, and stays one while it's repeated.
fn Host.first_start_for(self, given: Time) -> Time {
  (previous, last) = (@report else return given, @rental else return given)
  may_correct = (previous.phase is :starting and last.is_running) or previous.started_at == given
  if may_correct and 0s < given - last.started <= billing.max_lag { last.started } else { given }
}

// Returns whether the latest report had the machine off, when a start at this time would have been
// known.
fn Host.was_off_after(self, started: Moment) -> Bool {
  @running_rental() is none and @back_on_at is none and @heard_at - started > billing.max_lag
}

// Returns whether reports have had the machine off, up to this one, for longer than a provider may
// lag. Its stop is then real, whether or not the provider gives it.
fn Host.has_stayed_off(self, news: Report) -> Bool {
  news.phase is :off and @off_since is some(first) and news.at - first > billing.max_lag
}

fn Host.seen_on(self, started: Time, now: Moment) -> Rental {
  Rental {
    started,
    until: max(started, now),
    is_running: true,
    price: @settings.hourly_price,
    earliest_stop: max(started, now - billing.max_lag),
  }
}

// What's billed goes by the provider's times. Until those come, the report stands in for them.
fn Host.rental_seen_in(self, news: Report, now: Moment) -> Rental? {
  require news.is_possible(now)

  if news.started_at is some(given) {
    started = @first_start_for(given)
    until = news.stopped_at else return @seen_on(started, now)
    is_earlier = @rental is some(last) and started < last.started and until <= last.started
    if not is_earlier {
      return Rental { started, until, is_running: false, price: @settings.hourly_price }
    }
  }

  // The machine is off and the agent doesn't say since when, so it was by this report at the
  // latest. Of a rental that was only presumed, nothing is sure but its start.
  presumed = @presumed_rental(now).map(it => @seen_on(it.started, it.started))
  latest = try (@running_rental() else presumed)
  until = max(latest.until, min(news.at, now))
  Rental { ..latest, until, is_running: false, earliest_stop: latest.sure_until() }
}
