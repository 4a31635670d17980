// Turns a host's reports into rentals. What's billed goes by the provider's times, which may be
// late or missing. Until they come, the reports stand in for them.
//
// `rentals_after` takes each report through three steps. `sighting_in` says which case it is,
// `rental_for` gives the rental that this implies, and `billing.follow` either merges that into the
// host's latest rental or begins a new one. proofs/rental_rules.stet says what has to come of it.
part of host

// What a report shows, once late and missing times are allowed for.
type Sighting =
  // The machine is on, and its start has been given or is now presumed.
  | on(started: Time)

  // It's on again, but the provider is still giving the last start. To take that at its word would
  // charge for all the time that it was off, so the new start is waited for.
  | on_under_last_start

  // The same, but that last start is of a rental that was never reported.
  | on_under_unheard_start(started: Time)

  // It's off, and the provider has given its times.
  | off(started: Time, stopped: Time)

  // It has gone off from this rental, and the report has no times, or only an earlier rental's.
  | off_without_times(was_on: Rental)

  // It's off with no such times, and wasn't being charged for.
  | still_off

// What a report does to a host's rentals. The two times are the new values of those fields of Host.
data RentalUpdate { latest: Rental?, replaced: Rental?, back_on_at: Moment?, off_since: Moment? }

// The host still has the report before `news`.
fn Host.rentals_after(self, news: Report, now: Moment) -> RentalUpdate {
  require news.is_possible(now)

  sighting = @sighting_in(news, now)
  var latest = @rental, replaced: Rental? = none
  if @rental_for(sighting, news.at, now) is some(seen) {
    (latest, replaced) = billing.follow(@rental, seen)
  }

  is_start_awaited = sighting is :on_under_last_start | :on_under_unheard_start(_)
  RentalUpdate {
    latest: if @has_stayed_off(news) { latest?.with_real_stop() } else { latest },
    replaced,
    back_on_at: if is_start_awaited { @back_on_at else now } else { none },
    off_since: if news.phase is :off { @off_since else news.at } else { none },
  }
}

fn Host.sighting_in(self, news: Report, now: Moment) -> Sighting {
  given = news.started_at else return @sighting_without_times(now)
  started = @first_start_for(given)
  if news.stopped_at is some(stopped) {
    is_earlier = @rental is some(last) and started < last.started and stopped <= last.started
    return if is_earlier { @sighting_without_times(now) } else { :off(started, stopped) }
  }

  if @rental is some(last) and not last.is_running and not last.is_over_by(started) {
    return if @presumed_start(now) is some(presumed) { :on(presumed) } else { :on_under_last_start }
  }

  if @was_off_after(started) { :on_under_unheard_start(started) } else { :on(started) }
}

fn Host.sighting_without_times(self, now: Moment) -> Sighting {
  if @running_rental() is some(current) { return :off_without_times(current) }
  presumed = @presumed_start(now) else return :still_off
  :off_without_times(@rental_known_only_by_start(presumed))
}

fn Host.rental_for(self, sighting: Sighting, reported_at: Time, now: Moment) -> Rental? {
  match sighting {
    :on(started) => @rental_still_on(started, now)
    :on_under_unheard_start(started) => {
      missed = @rental_known_only_by_start(started)
      is_over = @report is some(previous) and @has_stayed_off(previous)
      if is_over { missed.with_real_stop() } else { missed }
    }
    :off(started, stopped) => Rental {
      started,
      until: stopped,
      is_running: false,
      price: @settings.hourly_price,
    }
    :off_without_times(was_on) => {
      // It stopped by this report at the latest, and the provider may yet say when.
      until = max(was_on.until, min(reported_at, now))
      Rental { ..was_on, until, is_running: false, earliest_stop: was_on.sure_until() }
    }
    :on_under_last_start | :still_off => none
  }
}

// The provider may yet tell of a stop that came as long ago as it can lag.
fn Host.rental_still_on(self, started: Time, now: Moment) -> Rental {
  Rental {
    started,
    until: max(started, now),
    is_running: true,
    price: @settings.hourly_price,
    earliest_stop: max(started, now - billing.max_lag),
  }
}

// Only its first hour is sure, so the provider may put its stop at any time since.
fn Host.rental_known_only_by_start(self, started: Time) -> Rental {
  price = @settings.hourly_price
  Rental { started, until: started, is_running: false, price, earliest_stop: started }
}

// Returns the start that a reported one stands for. An agent may give the time that it asked for a
// start, and then the provider's later one. No report can tell that from a restart, so it's taken
// for a correction, and stays one while it's repeated.
fn Host.first_start_for(self, given: Time) -> Time {
  (previous, last) = (@report else return given, @rental else return given)
  may_correct = (previous.phase is :starting and last.is_running) or previous.started_at == given
  if may_correct and 0s < given - last.started <= billing.max_lag { last.started } else { given }
}

// Returns when a machine that has come back on is taken to have started, once the wait for the
// provider is over. If its last stop was only a guess, that rental went on throughout.
fn Host.presumed_start(self, now: Moment) -> Time? {
  (since, last) = (try @back_on_at, try @rental)
  if now - since <= billing.max_lag { return none }
  if last.earliest_stop is none { since } else { last.started }
}

// Returns whether the latest report had the machine off, when a start at this time would have been
// known.
fn Host.was_off_after(self, started: Moment) -> Bool {
  @running_rental() is none and @back_on_at is none and @heard_at - started > billing.max_lag
}

// Returns whether reports have had the machine off, up to this one, for longer than a provider may
// lag. Its stop is then real, whether or not the provider gives it.
fn Host.has_stayed_off(self, news: Report) -> Bool {
  news.phase is :off and @off_since is some(first) and news.at - first > billing.max_lag
}

pub fn Host.running_rental(self) -> Rental? {
  latest = try @rental
  if latest.is_running { latest } else { none }
}

// Returns the latest rental, and any that's presumed to have followed it. That isn't stored while
// the agent is silent, so that the provider's times can still replace it.
pub fn Host.latest_rentals(self, now: Moment) -> List<Rental> {
  // **The wait for a start ends after ten minutes, even if the agent is silent.**
  claim if @back_on_at is some(since) and now > since + 10m {
    @rental is some(last) and is_charged_again(last, since, result)
  } else {
    result == if @rental is some(last) { [last] } else { [] }
  }

  last = @rental else return []
  started = @presumed_start(now) else return [last]
  (current, replaced) = billing.follow(last, @rental_still_on(started, now))
  if replaced is some(past) { [past, current] } else { [current] }
}
