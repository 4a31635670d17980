// One rented host: what its manager and its agent have said about it, and what it has been told.
// Only this module can change a host's order, so its claims hold for every route.
part closed_hosts, log_offs, starts, proofs/closing

import unicode
import server/store
import ./billing { Price, Rental }
import ./report { Login, Phase, Report }
import ./terms { Software, Time }

pub type Places = Int where 1 <= it <= 100
pub type StartupMinutes = Int where 1 <= it <= 60

// What a manager says about a host.
pub data Settings {
  places: Places,
  hourly_price: Price,
  startup_minutes: StartupMinutes,
  is_retired: Bool = false,
}

pub type Order =
  | prepare  // Start the machine, or go on starting it.
  | accept   // Let people log in.
  | drain    // Let nobody new log in, and leave open sessions alone.
  | stop     // Stop the machine, or leave it off.

// A place that's kept for someone who has been sent to the host, until it reports their session.
pub data Hold { person: Text, team: Text, expires: Moment }

const hold_time = 5m

// How long a host has been told to prepare or accept without taking logins, over all its tries.
data Wait { length: Duration, until: Moment }

// A host that has been left alone for this long has its next try timed afresh.
const rest = 1h

pub type Host {
  pub settings: Settings,
  pub readonly report: Report? = none,             // the latest
  pub readonly heard_at: Moment = Moment.epoch(),  // when that came, by the service's clock
  pub readonly rental: Rental? = none,             // the latest
  pub readonly holds: List<Hold> = [],
  pub readonly order: Order = :stop,
  ordered_at: Moment = Moment.epoch(),  // when the order last changed
  opening: Opening = :in_order,
  wait: Wait? = none,
  starts: Starts = Starts {},

  // The `at` of the first report in a row that had the machine on and was answered `stop`. It's set
  // by the report after that one.
  told_to_stop_at: Moment? = none,

  // When the machine was first reported on again, while the provider has yet to give that start.
  back_on_at: Moment? = none,

  // The `at` of the first report in a row that has the machine off.
  off_since: Moment? = none,

  // Some of these may have run out since the latest report.
  pub readonly log_offs: List<LogOff> = [],
}
  // **Open sessions are left alone.** A host that's told to stop has no session, and refuses
  // logins, so that none can have begun since its report.
  claim if @order is :stop and @report is some(latest) {
    latest.sessions.is_empty() and (latest.phase is :off or not latest.accepts_logins)
  }

  // Nor is anyone on their way to it.
  claim if @order is :stop { @holds.is_empty() }

  // **A failing host is never told to start within 30 minutes of its latest failure.** While it's
  // off, nobody is on it or on their way, which would call for a start.
  claim if @starts.failures >= 3 and @report is some(latest) and latest.phase is :off {
    (@order is not :prepare or latest.at - @starts.failed_at >= 30m)
      and latest.sessions.is_empty()
      and @holds.is_empty()
  }

  // A host that takes logins, or is starting or off, is never left out of the plan as closed.
  claim if @opening is :closed {
    @report is some(latest) and latest.phase is :ready and not latest.accepts_logins
  }

  claim if @back_on_at is not none { @rental is some(last) and not last.is_running }

pub Host is store.Row

pub fn Host.new(settings: Settings) -> Host { Host { settings } }

// Agents report at least this often, so a silent host has missed two reports.
pub const report_interval = 1m
pub const silence = 3m

// How far a report's time may be from the service's clock.
const max_skew = 2m

pub fn Host.is_silent(self, now: Moment) -> Bool { @report is none or now - @heard_at > silence }

pub fn Host.phase(self) -> Phase { @report?.phase else :off }

// An open host takes logins, and hasn't been told to refuse them.
pub fn Host.is_open(self) -> Bool {
  @order is :accept and @report is some(latest) and latest.takes_logins()
}

// Only the past costs of such a host still matter.
pub fn Host.is_gone(self) -> Bool { @settings.is_retired and @phase() is :off }

pub fn Host.sessions(self) -> List<Text> { (@report else return []).people() }

// Returns everyone who takes up a place.
pub fn Host.occupants(self) -> List<Text> { @sessions() + @holds.map(hold => hold.person) }

pub fn Host.startup(self) -> Duration { @settings.startup_minutes * 1m }

pub fn Host.has_software(self, needs: Software) -> Bool {
  latest = @report else return false
  needs.all(name => latest.software.has(name))
}

pub fn Host.running_rental(self) -> Rental? {
  latest = try @rental
  if latest.is_running { latest } else { none }
}

// A machine that's shutting down can't be called back.
pub fn Host.is_stopping(self) -> Bool { @order is :stop and @phase() is not :off }

// The longest that a machine may stay on, while it's told to stop.
const stopping_time = 10m

// A stuck machine has been told to stop for too long, and is still on.
pub fn Host.is_stuck(self) -> Bool {
  @is_stopping()
    and @report is some(latest)
    and @told_to_stop_at is some(first)
    and latest.at - first > stopping_time
}

// When the machine was started. An agent that was told to prepare may already have asked the
// provider, so that counts as a start too.
pub fn Host.began(self) -> Moment? {
  if @running_rental() is some(current) { return current.started }
  if @back_on_at is some(since) { return since }
  if @order is :prepare { @ordered_at } else { none }
}

pub type BadReport = impossible | wrong_clock | stale

// Takes in a report. If the machine has been started again, returns the rental before that, which
// the caller has to keep.
pub fn Host.record(edit self, news: Report, now: Moment) -> Rental? {
  // A report that's repeated or overtaken can't hide a session or add an hour.
  claim if old @report is some(latest) and news.at <= latest.at { fails }
  claim if fails { identical(self, old self) } else { @report == some(news) and @heard_at == now }

  // Any other is taken, if it could be true and its clock is within two minutes.
  claim succeeds
    == (news.is_possible(now)
      and now - 2m <= news.at <= now + 2m
      and not (old @report is some(latest) and news.at <= latest.at))

  claim if succeeds { is_billed_as_reported(old self, news, now, self) }
  claim @settings == old @settings and (@order == old @order or @order is :drain)

  // A place stays held until the session takes it over, the wait is over or the machine is off.
  claim if succeeds and news.phase is not :off {
    every hold in old @holds {
      @holds.has(hold) or @sessions().has(hold.person) or hold.expires <= now
    }
  }

  // A closed host stays closed for as long as it refuses logins, whatever it has been told since.
  claim if (old self).is_closed() and news.phase is :ready and not news.accepts_logins {
    @is_closed()
  }

  claim if succeeds { log_offs_follow(old self, news, now, self) }

  // proofs/closing.stet shows what this means over any number of reports.
  claim if succeeds { opening_follows(old self, self) }

  if not news.is_possible(now) { fail BadReport.impossible }
  if (news.at - now).abs() > max_skew { fail BadReport.wrong_clock }
  if @report is some(latest) and news.at <= latest.at { fail BadReport.stale }

  (rental, past, back_on_at) = @rentals_after(news, now)
  opening = @opening_after(news)
  starts = @starts_after(news, past is not none and @running_rental() is not none, now)
  @wait = @wait_after(news, now)
  @log_offs = @log_offs_after(news, now)
  @told_to_stop_at = if @is_stopping() { @told_to_stop_at else @report?.at } else { none }

  // An order to stop lapses if the machine has been started again since, or is in use after all.
  is_new_start = news.phase is not :off and (@phase() is :off or past is not none)
  if @order is :stop and (is_new_start or not news.is_vacant()) { @order = :drain }

  // An order to prepare lapses too, so that no plan takes a paused host for one that's starting.
  if @order is :prepare and starts.forbid_start(news) { @order = :drain }
  @rental = if @has_stayed_off(news) { rental.map(last => last.with_real_stop()) } else { rental }
  @off_since = if news.phase is :off { @off_since else news.at } else { none }
  @back_on_at = back_on_at
  @report = news
  @heard_at = now
  @opening = opening
  @starts = starts

  // Only a report can end a hold. By the clock alone, its session may just not be reported yet.
  arrived = news.people()
  @holds.retain(hold => {
    news.phase is not :off and not arrived.has(hold.person) and hold.expires > min(news.at, now)
  })

  past
}

fn Host.wait_after(self, news: Report, now: Moment) -> Wait? {
  if news.takes_logins() { return none }
  if @order is :drain | :stop { return @wait }

  so_far = if @wait is some(wait) and now - wait.until < rest { wait.length } else { 0s }

  // Nothing is known of the time for which it was silent.
  Wait { length: so_far + (now - @heard_at).clamp(0s, silence), until: now }
}

// The host was `by` later than it should have been in taking logins, and still hadn't at `at`.
pub data Overdue { by: Duration, at: Moment }

pub fn Host.overdue(self) -> Overdue? {
  wait = try @wait
  allowed = if @phase() is :ready { @startup() + opening_time } else { @startup() }
  by = wait.length - allowed
  if by > 0s { Overdue { by, at: wait.until } } else { none }
}

// **A host's latest rental has the provider's times,** whatever the agent's clock says.
pub spec fn is_billed_as_reported(before: Host, news: Report, now: Moment, after: Host) -> Bool {
  is_charged_while_on(before, news, now, after)
    and has_providers_start(before, news, now, after)
    and has_providers_stop(before, news, after)
    and leaves_room_for_stop(before, news, now, after)
    and is_uncharged_while_off(before, after)
    and keeps_real_stop(before, news, after)
}

// Once reports that a machine is off have spanned more than ten minutes, its stop is real. A rental
// with a real stop never runs on, unless the machine was reported back on by then.
spec fn keeps_real_stop(before: Host, news: Report, after: Host) -> Bool {
  first_off = if news.phase is :off { some(before.off_since else news.at) } else { none }
  if after.off_since != first_off { return false }
  latest = after.rental else return true
  if is_long_off(before, news) {
    return latest.earliest_stop is none and not latest.is_running
  }

  was = before.rental else return true
  is_revived = was.earliest_stop is none
    and not was.is_running
    and latest.is_running
    and latest.started == was.started
  not is_revived or (before.back_on_at is some(since) and since <= was.until)
}

spec fn is_long_off(before: Host, news: Report) -> Bool {
  news.phase is :off and before.off_since is some(first) and news.at - first > 10m
}

// When a machine that was off comes on, its charge doesn't reach back past the report that it was
// off, by more than a provider may lag.
spec fn is_uncharged_while_off(before: Host, after: Host) -> Bool {
  latest = after.running_rental() else return true
  was_on = before.running_rental() is not none or before.back_on_at is not none
  was_on or latest.started >= before.heard_at - 10m
}

// The only exception is the ten minutes for which a new start is waited for.
spec fn is_charged_while_on(before: Host, news: Report, now: Moment, after: Host) -> Bool {
  is_charged = after.rental is some(latest) and latest.is_running
  is_awaited = after.back_on_at is some(since)
    and since == (before.back_on_at else now)
    and now <= since + 10m
    and before.running_rental() is none
  (is_charged or is_awaited) == (news.phase is not :off)
}

// A later start begins a rental at today's price, unless it corrects the last. Nothing else does,
// unless a machine has been back on for ten minutes without one.
spec fn has_providers_start(before: Host, news: Report, now: Moment, after: Host) -> Bool {
  latest = after.rental else return before.rental is none and news.started_at is none
  is_begun = news.started_at == latest.started and latest.price == before.settings.hourly_price
  was = before.rental else return is_begun
  if news.started_at is some(started)
      and billing.is_new_start(was, started)
      and not is_correction(before, was, started) {
    return is_begun
  }

  (latest.started == was.started and latest.price == was.price)
    or (before.back_on_at is some(since) and now > since + 10m and latest.started == since)
}

// The start is up to ten minutes after the rental's first. The report before had that rental
// starting, or gave this same time.
spec fn is_correction(before: Host, was: Rental, started: Moment) -> Bool {
  started <= was.started + 10m
    and before.report is some(previous)
    and ((previous.phase is :starting and was.is_running) or previous.started_at == started)
}

// A rental ends at the stop that the provider gives for it, unless it was sure to have run longer.
// Nothing else shortens it.
spec fn has_providers_stop(before: Host, news: Report, after: Host) -> Bool {
  latest = after.rental else return news.stopped_at is none
  stop = if news.stopped_at is some(time)
      and (time > latest.started or news.started_at == latest.started) {
    some(time)
  } else {
    none
  }

  if before.rental is some(was) and was.started == latest.started {
    if stop is some(time) { return latest.until == max(time, was.sure_until()) }
    return latest.until >= was.until
  }

  stop is none or latest.until == stop
}

// A report never takes a rental into the future. It makes it sure up to the provider's times or,
// while it's running, up to ten minutes ago, and no further unless the machine has long been off.
spec fn leaves_room_for_stop(before: Host, news: Report, now: Moment, after: Host) -> Bool {
  latest = after.rental else return true
  given = max(latest.started, news.stopped_at else news.started_at else latest.started)
  sure = if latest.is_running { max(given, now - 10m) } else { given }
  (was_sure, was_until) = if before.rental is some(was) {
    (was.sure_until(), was.until)
  } else {
    (given, given)
  }

  latest.until <= max(max(given, now), was_until)
    and (latest.sure_until() <= max(sure, was_sure) or is_long_off(before, news))
    and (not latest.is_running or latest.sure_until() >= now - 10m)
}

// Returns the latest rental, the one that it replaces, and the new `back_on_at`.
fn Host.rentals_after(self, news: Report, now: Moment) -> (Rental?, Rental?, Moment?) {
  require news.is_possible(now)

  var seen = @rental_seen_in(news, now) else return (@rental, none, none)

  // A provider may go on giving the last start for a while. To take that at its word would charge
  // for all the time that the machine was off.
  if seen.is_running
      and @rental is some(last)
      and not last.is_running
      and not last.is_over_by(seen.started) {
    seen = @presumed_rental(now) else return (last, none, @back_on_at else now)
  } else if seen.is_running and @was_off_after(seen.started) {
    // This is a last start too, of a rental that was never reported. Only its first hour is known.
    missed = Rental { ..seen, until: seen.started, is_running: false, earliest_stop: seen.started }
    is_over = @report is some(latest) and @has_stayed_off(latest)
    (current, replaced) =
      billing.follow(@rental, if is_over { missed.with_real_stop() } else { missed })
    return (current, replaced, now)
  }

  (current, replaced) = billing.follow(@rental, seen)
  (current, replaced, none)
}

// Returns what a machine that has come back on is taken to be on, once the wait for its start is
// over. If its last stop was real, there has to have been a new start even so.
fn Host.presumed_rental(self, now: Moment) -> Rental? {
  (since, last) = (try @back_on_at, try @rental)
  if now - since <= billing.max_lag { return none }
  @seen_on(if last.earliest_stop is none { since } else { last.started }, now)
}

// Returns the latest rental, and any that's presumed to have followed it. That isn't stored while
// the agent is silent, so that the provider's times can still replace it.
pub fn Host.latest_rentals(self, now: Moment) -> List<Rental> {
  // **The wait for a start ends after ten minutes, even if the agent is silent.**
  claim if @back_on_at is some(since) and now > since + 10m {
    @rental is some(last) and is_charged_again(last, since, result)
  } else {
    result == if @rental is some(last) { [last] } else { [] }
  }

  last = @rental else return []
  (current, replaced) = billing.follow(last, @presumed_rental(now) else return [last])
  if replaced is some(past) { [past, current] } else { [current] }
}

// The last rental has gone on throughout, or else it's kept as it was and another began at `since`.
spec fn is_charged_again(last: Rental, since: Moment, rentals: [Rental]) -> Bool {
  if last.earliest_stop is none and billing.is_new_start(last, since) {
    rentals.size == 2
      and rentals[0] == last
      and rentals[1].started == since
      and rentals[1].is_running
  } else {
    rentals.size == 1 and rentals[0].continues(last) and rentals[0].is_running
  }
}

// Returns the start that a reported one stands for. An agent may give the time that it asked for a
// start, and then the provider's later one. No report can tell that from a restart, so it's taken
// for a correction, and stays one while it's repeated.
fn Host.first_start_for(self, given: Time) -> Time {
  (previous, last) = (@report else return given, @rental else return given)
  may_correct = (previous.phase is :starting and last.is_running) or previous.started_at == given
  if may_correct and 0s < given - last.started <= billing.max_lag { last.started } else { given }
}

// Returns whether the latest report had the machine off, when a start at this time would have been
// known.
fn Host.was_off_after(self, started: Moment) -> Bool {
  @running_rental() is none and @back_on_at is none and @heard_at - started > billing.max_lag
}

// Returns whether reports have had the machine off, up to this one, for longer than a provider may
// lag. Its stop is then real, whether or not the provider gives it.
fn Host.has_stayed_off(self, news: Report) -> Bool {
  news.phase is :off and @off_since is some(first) and news.at - first > billing.max_lag
}

fn Host.seen_on(self, started: Time, now: Moment) -> Rental {
  Rental {
    started,
    until: max(started, now),
    is_running: true,
    price: @settings.hourly_price,
    earliest_stop: max(started, now - billing.max_lag),
  }
}

// What's billed goes by the provider's times. Until those come, the report stands in for them.
fn Host.rental_seen_in(self, news: Report, now: Moment) -> Rental? {
  require news.is_possible(now)

  if news.started_at is some(given) {
    started = @first_start_for(given)
    until = news.stopped_at else return @seen_on(started, now)
    is_earlier = @rental is some(last) and started < last.started and until <= last.started
    if not is_earlier {
      return Rental { started, until, is_running: false, price: @settings.hourly_price }
    }
  }

  // The machine is off and the agent doesn't say since when, so it was by this report at the
  // latest. Of a rental that was only presumed, nothing is sure but its start.
  presumed = @presumed_rental(now).map(it => @seen_on(it.started, it.started))
  latest = try (@running_rental() else presumed)
  until = max(latest.until, min(news.at, now))
  Rental { ..latest, until, is_running: false, earliest_stop: latest.sure_until() }
}

// Draining and stopping take a report each, and then the machine has to shut down.
const closing_time = 5m

fn Host.has_paid_time(self, now: Moment) -> Bool {
  // The start that was ordered is already over, so to go on preparing would buy a new hour.
  if @phase() is :off
      and @rental is some(last)
      and not last.is_running
      and last.until >= @ordered_at {
    return false
  }

  age = max(now - (@began() else return false), 0s)
  age - age.round_down(1h) < 1h - closing_time
}

// Chooses the order that answers the latest report. `is_needed` is the plan's opinion, and no
// claim relies on its being right.
pub fn Host.give_order(edit self, is_needed: Bool, now: Moment) {
  claim identical(self, Host { ..old self, order: @order, ordered_at: @ordered_at })
  claim if @order is :accept and @report is some(latest) { latest.phase is :ready }

  spec is_usable = old @report is not none
    and not old @settings.is_retired
    and not (old self).is_stopping()
    and not (old self).is_paused()
  claim if is_usable and is_needed { @order is :prepare | :accept }

  // **Paid hours are used fully.** An idle host stays on for the first 55 minutes of each hour.
  // In the last five it's drained, and stopped as soon as that's safe.
  claim if is_usable
      and not is_needed
      and @occupants().is_empty()
      and @rental is some(current)
      and current.is_running
      and current.started <= now {
    (@order is :prepare | :accept) == (minute_of_hour(current.started, now) < 55)
  }

  claim if not is_needed and (old self).is_spare(now) { @order is :drain | :stop }

  // A machine that has stopped since its order isn't started again for nobody.
  claim if not is_needed
      and @holds.is_empty()
      and @report is some(latest)
      and latest.phase is :off
      and @rental is some(last)
      and not last.is_running
      and last.until >= old @ordered_at {
    @order is :drain | :stop
  }

  claim if @order is :drain and @report is some(latest) { not latest.is_vacant() }

  latest = @report else return
  is_idle_and_paid = latest.sessions.is_empty() and @has_paid_time(now)

  // No plan needs a closed host, so if one that can't be stopped were drained it would never open.
  is_closed_in_use = @is_closed() and not @lasting_sessions(now).is_empty()
  may_be_on = not @settings.is_retired and not @is_stopping() and not @is_paused()
  stays_on = may_be_on and (is_needed or is_idle_and_paid or is_closed_in_use)
  order: Order = if stays_on or not @holds.is_empty() {
    if latest.phase is :ready { :accept } else { :prepare }
  } else if latest.is_vacant() {
    :stop
  } else {
    :drain
  }

  if order != @order { @ordered_at = now }
  @order = order
}

// Nobody is staying on it or on their way, and it's off or in the last five minutes of a billing
// hour.
pub spec fn Host.is_spare(self, now: Moment) -> Bool {
  is_unpaid = if @rental is some(current) and current.is_running {
    current.started <= now and minute_of_hour(current.started, now) >= 55
  } else {
    @back_on_at is none and @order is not :prepare
  }

  is_unpaid and @holds.is_empty() and @report is not none and @lasting_sessions(now).is_empty()
}

pub spec fn minute_of_hour(started: Moment, now: Moment) -> Int {
  (now.micros() - started.micros()) / 60_000_000 % 60
}

// Returns whether this person could be sent here now. A place that's held for them is theirs.
pub fn Host.can_take(self, person: Str, needs: Software, now: Moment) -> Bool {
  // **New sessions go only to ready hosts with the right software and a free place.** It's an
  // equation, so a host that meets all of this is never passed over.
  claim result
    == (@report is some(latest)
      and latest.phase is :ready
      and latest.accepts_logins
      and @order is :accept
      and not @settings.is_retired
      and now - @heard_at <= 3m
      and (every name in needs { latest.software.has(name) })
      and latest.sessions.size + @holds.count(hold => hold.person != person) < @settings.places)

  news = @report else return false
  taken = news.sessions.size + @holds.count(hold => hold.person != person)
  @is_open()
    and not @settings.is_retired
    and not @is_silent(now)
    and @has_software(needs)
    and taken < @settings.places
}

// Keeps a place for this person, or renews the one that they have.
pub fn Host.hold_place(edit self, person: Str, team: Str, needs: Software, now: Moment) -> Hold {
  require @can_take(person, needs, now)
  claim result.person == person and result.team == team and @holds.has(result)
  claim identical(self, Host { ..old self, holds: @holds })

  // They have five minutes to get there, before a report can end the hold.
  claim result.expires == now + 5m

  // The host isn't overfilled, and nobody else loses their place.
  claim @occupants().size <= @settings.places
  claim every other in old @holds { other.person == person or @holds.has(other) }

  hold = Hold { person, team, expires: now + hold_time }
  @holds.retain(other => other.person != person)
  @holds.push(hold)
  hold
}
