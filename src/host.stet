// One rented host: what its manager and its agent have said about it, and what it has been told.
// Only this module can change a host's order, so its claims hold for every route.
part closed_hosts, log_offs, rentals, starts, proofs/closing, proofs/rental_rules

import unicode
import server/store
import ./billing { Price, Rental }
import ./report { Login, Phase, Report }
import ./terms { Software, Time }

pub type Places = Int where 1 <= it <= 100
pub type StartupMinutes = Int where 1 <= it <= 60

// What a manager says about a host.
pub data Settings {
  places: Places,
  hourly_price: Price,
  startup_minutes: StartupMinutes,
  is_retired: Bool = false,
}

pub type Order =
  | prepare  // Start the machine, or go on starting it.
  | accept   // Let people log in.
  | drain    // Let nobody new log in, and leave open sessions alone.
  | stop     // Stop the machine, or leave it off.

// A place that's kept for someone who has been sent to the host, until it reports their session.
pub data Hold { person: Text, team: Text, expires: Moment }

const hold_time = 5m

pub type Host {
  pub settings: Settings,
  pub readonly report: Report? = none,             // the latest
  pub readonly heard_at: Moment = Moment.epoch(),  // when that came, by the service's clock
  pub readonly rental: Rental? = none,             // the latest
  pub readonly holds: List<Hold> = [],
  pub readonly order: Order = :stop,
  ordered_at: Moment = Moment.epoch(),  // when the order last changed
  opening: Opening = :in_order,
  warm_up: WarmUp? = none,
  starts: Starts = Starts {},

  // The `at` of the first report in a row that had the machine on and was answered `stop`. It's set
  // by the report after that one.
  told_to_stop_at: Moment? = none,

  // When the machine was first reported on again, while the provider has yet to give that start.
  back_on_at: Moment? = none,

  // The `at` of the first report in a row that has the machine off.
  off_since: Moment? = none,

  // Some of these may have run out since the latest report.
  pub readonly log_offs: List<LogOff> = [],
}
  // **Open sessions are left alone.** A host that's told to stop has no session, and refuses
  // logins, so that none can have begun since its report.
  claim if @order is :stop and @report is some(latest) {
    latest.sessions.is_empty() and (latest.phase is :off or not latest.accepts_logins)
  }

  // Nor is anyone on their way to it.
  claim if @order is :stop { @holds.is_empty() }

  // **A failing host is never told to start within 30 minutes of its latest failure.** While it's
  // off, nobody is on it or on their way, which would call for a start.
  claim if @starts.failures >= 3 and @report is some(latest) and latest.phase is :off {
    (@order is not :prepare or latest.at - @starts.failed_at >= 30m)
      and latest.sessions.is_empty()
      and @holds.is_empty()
  }

  // A host that takes logins, or is starting or off, is never left out of the plan as closed.
  claim if @opening is :closed {
    @report is some(latest) and latest.phase is :ready and not latest.accepts_logins
  }

  claim if @back_on_at is not none { @rental is some(last) and not last.is_running }

pub Host is store.Row { warm_up as "wait" }

pub fn Host.new(settings: Settings) -> Host { Host { settings } }

// Agents report at least this often, so a silent host has missed two reports.
pub const report_interval = 1m
pub const silence = 3m

// How far a report's time may be from the service's clock.
const max_skew = 2m

pub fn Host.is_silent(self, now: Moment) -> Bool { @report is none or now - @heard_at > silence }

pub fn Host.phase(self) -> Phase { @report?.phase else :off }

// An open host takes logins, and hasn't been told to refuse them.
pub fn Host.is_open(self) -> Bool {
  @order is :accept and @report is some(latest) and latest.takes_logins()
}

// Only the past costs of such a host still matter.
pub fn Host.is_gone(self) -> Bool { @settings.is_retired and @phase() is :off }

pub fn Host.sessions(self) -> List<Text> { (@report else return []).people() }

// Returns everyone who takes up a place.
pub fn Host.occupants(self) -> List<Text> { @sessions() + @holds.map(hold => hold.person) }

pub fn Host.startup(self) -> Duration { @settings.startup_minutes * 1m }

pub fn Host.has_software(self, needs: Software) -> Bool {
  latest = @report else return false
  needs.all(name => latest.software.has(name))
}

// A machine that's shutting down can't be called back.
pub fn Host.is_stopping(self) -> Bool { @order is :stop and @phase() is not :off }

// The longest that a machine may stay on, while it's told to stop.
const stopping_time = 10m

// A stuck machine has been told to stop for too long, and is still on.
pub fn Host.is_stuck(self) -> Bool {
  @is_stopping()
    and @report is some(latest)
    and @told_to_stop_at is some(first)
    and latest.at - first > stopping_time
}

// When the machine was started. An agent that was told to prepare may already have asked the
// provider, so that counts as a start too.
pub fn Host.began(self) -> Moment? {
  if @running_rental() is some(current) { return current.started }
  if @back_on_at is some(since) { return since }
  if @order is :prepare { @ordered_at } else { none }
}

pub type BadReport = impossible | wrong_clock | stale

// Takes in a report. If the machine has been started again, returns the rental before that, which
// the caller has to keep.
pub fn Host.record(edit self, news: Report, now: Moment) -> Rental? {
  // A report that's repeated or overtaken can't hide a session or add an hour.
  claim if old @report is some(latest) and news.at <= latest.at { fails }
  claim if fails { identical(self, old self) } else { @report == some(news) and @heard_at == now }

  // Any other is taken, if it could be true and its clock is within two minutes.
  claim succeeds
    == (news.is_possible(now)
      and now - 2m <= news.at <= now + 2m
      and not (old @report is some(latest) and news.at <= latest.at))

  claim if succeeds { is_billed_as_reported(old self, news, now, self) }
  claim @settings == old @settings and (@order == old @order or @order is :drain)

  // A place stays held until the session takes it over, it expires or the machine is off.
  claim if succeeds and news.phase is not :off {
    every hold in old @holds {
      @holds.has(hold) or @sessions().has(hold.person) or hold.expires <= now
    }
  }

  // A closed host stays closed for as long as it refuses logins, whatever it has been told since.
  claim if (old self).is_closed() and news.phase is :ready and not news.accepts_logins {
    @is_closed()
  }

  claim if succeeds { log_offs_follow(old self, news, now, self) }

  // proofs/closing.stet shows what this means over any number of reports.
  claim if succeeds { opening_follows(old self, self) }

  if not news.is_possible(now) { fail BadReport.impossible }
  if (news.at - now).abs() > max_skew { fail BadReport.wrong_clock }
  if @report is some(latest) and news.at <= latest.at { fail BadReport.stale }

  RentalUpdate { latest: rental, replaced, back_on_at, off_since } = @rentals_after(news, now)
  opening = @opening_after(news)
  starts = @starts_after(news, replaced is not none and @running_rental() is not none, now)
  @warm_up = @warm_up_after(news, now)
  @log_offs = @log_offs_after(news, now)
  @told_to_stop_at = if @is_stopping() { @told_to_stop_at else @report?.at } else { none }

  // An order to stop lapses if the machine has been started again since, or is in use after all.
  is_new_start = news.phase is not :off and (@phase() is :off or replaced is not none)
  if @order is :stop and (is_new_start or not news.is_vacant()) { @order = :drain }

  // An order to prepare lapses too, so that no plan takes a paused host for one that's starting.
  if @order is :prepare and starts.forbid_start(news) { @order = :drain }
  @rental = rental
  @off_since = off_since
  @back_on_at = back_on_at
  @report = news
  @heard_at = now
  @opening = opening
  @starts = starts

  // Only a report can end a hold. By the clock alone, its session may just not be reported yet.
  arrived = news.people()
  @holds.retain(hold => {
    news.phase is not :off and not arrived.has(hold.person) and hold.expires > min(news.at, now)
  })

  replaced
}

// Draining and stopping take a report each, and then the machine has to shut down.
const closing_time = 5m

fn Host.has_paid_time(self, now: Moment) -> Bool {
  // The start that was ordered is already over, so to go on preparing would buy a new hour.
  if @phase() is :off
      and @rental is some(last)
      and not last.is_running
      and last.until >= @ordered_at {
    return false
  }

  age = max(now - (@began() else return false), 0s)
  age - age.round_down(1h) < 1h - closing_time
}

// Chooses the order that answers the latest report. `is_needed` is the plan's opinion, and no
// claim relies on its being right.
pub fn Host.give_order(edit self, is_needed: Bool, now: Moment) {
  claim identical(self, Host { ..old self, order: @order, ordered_at: @ordered_at })
  claim if @order is :accept and @report is some(latest) { latest.phase is :ready }

  spec is_usable = old @report is not none
    and not old @settings.is_retired
    and not (old self).is_stopping()
    and not (old self).is_paused()
  claim if is_usable and is_needed { @order is :prepare | :accept }

  // **Paid hours are used fully.** An idle host stays on for the first 55 minutes of each hour.
  // In the last five it's drained, and stopped as soon as that's safe.
  claim if is_usable
      and not is_needed
      and @occupants().is_empty()
      and @rental is some(current)
      and current.is_running
      and current.started <= now {
    (@order is :prepare | :accept) == (minute_of_hour(current.started, now) < 55)
  }

  claim if not is_needed and (old self).may_stop(now) { @order is :drain | :stop }

  // A machine that has stopped since its order isn't started again for nobody.
  claim if not is_needed
      and @holds.is_empty()
      and @report is some(latest)
      and latest.phase is :off
      and @rental is some(last)
      and not last.is_running
      and last.until >= old @ordered_at {
    @order is :drain | :stop
  }

  claim if @order is :drain and @report is some(latest) { not latest.is_vacant() }

  latest = @report else return
  is_idle_and_paid = latest.sessions.is_empty() and @has_paid_time(now)

  // No plan needs a closed host, so if one that can't be stopped were drained it would never open.
  is_closed_in_use = @is_closed() and not @lasting_sessions(now).is_empty()
  may_be_on = not @settings.is_retired and not @is_stopping() and not @is_paused()
  stays_on = may_be_on and (is_needed or is_idle_and_paid or is_closed_in_use)
  order: Order = if stays_on or not @holds.is_empty() {
    if latest.phase is :ready { :accept } else { :prepare }
  } else if latest.is_vacant() {
    :stop
  } else {
    :drain
  }

  if order != @order { @ordered_at = now }
  @order = order
}

// Nobody is staying on it or on their way, and it's off or in the last five minutes of a billing
// hour.
pub spec fn Host.may_stop(self, now: Moment) -> Bool {
  is_unpaid = if @rental is some(current) and current.is_running {
    current.started <= now and minute_of_hour(current.started, now) >= 55
  } else {
    @back_on_at is none and @order is not :prepare
  }

  is_unpaid and @holds.is_empty() and @report is not none and @lasting_sessions(now).is_empty()
}

pub spec fn minute_of_hour(started: Moment, now: Moment) -> Int {
  (now.micros() - started.micros()) / 60_000_000 % 60
}

// Returns whether this person could be sent here now. A place that's held for them is theirs.
pub fn Host.can_take(self, person: Str, needs: Software, now: Moment) -> Bool {
  // **New sessions go only to ready hosts with the right software and a free place.** It's an
  // equation, so a host that meets all of this is never passed over.
  claim result
    == (@report is some(latest)
      and latest.phase is :ready
      and latest.accepts_logins
      and @order is :accept
      and not @settings.is_retired
      and now - @heard_at <= 3m
      and (every name in needs { latest.software.has(name) })
      and latest.sessions.size + @holds.count(hold => hold.person != person) < @settings.places)

  news = @report else return false
  taken = news.sessions.size + @holds.count(hold => hold.person != person)
  @is_open()
    and not @settings.is_retired
    and not @is_silent(now)
    and @has_software(needs)
    and taken < @settings.places
}

// Keeps a place for this person, or renews the one that they have.
pub fn Host.hold_place(edit self, person: Str, team: Str, needs: Software, now: Moment) -> Hold {
  require @can_take(person, needs, now)
  claim result.person == person and result.team == team and @holds.has(result)
  claim identical(self, Host { ..old self, holds: @holds })

  // They have five minutes to get there, before a report can end the hold.
  claim result.expires == now + 5m

  // The host isn't overfilled, and nobody else loses their place.
  claim @occupants().size <= @settings.places
  claim every other in old @holds { other.person == person or @holds.has(other) }

  hold = Hold { person, team, expires: now + hold_time }
  @holds.retain(other => other.person != person)
  @holds.push(hold)
  hold
}
