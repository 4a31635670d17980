// Counts a host's failed starts, and says when one that's failing may be started again. It also
// times the starts, so that plans can pass over a host that's overdue.
part of host

const max_failures = 3
const retry_delay = 30m

type Failures = Int where 0 <= it <= max_failures

data Starts {
  failures: Failures = 0,              // in a row
  failed_at: Moment = Moment.epoch(),  // the `at` of the report of the latest

  // When the start that's under way began, until it takes logins.
  trying_since: Moment? = none,

  // The last time that its order was to prepare. A later start wasn't asked for.
  asked_until: Moment = Moment.epoch(),

  // The last time that it's known to have been on. An earlier start isn't news, however late it's
  // told.
  on_until: Moment = Moment.epoch(),
}

// How much longer a failing host has to wait, as of a report.
fn Starts.delay_left(self, latest: Report) -> Duration {
  if @failures < max_failures { 0s } else { max(retry_delay - (latest.at - @failed_at), 0s) }
}

fn Starts.forbid_start(self, latest: Report) -> Bool {
  latest.phase is :off and @delay_left(latest) > 0s
}

pub fn Host.is_failing(self) -> Bool { @starts.failures == max_failures }

// A paused host is failing and off, and mustn't be started yet.
pub fn Host.is_paused(self) -> Bool { @report is some(latest) and @starts.forbid_start(latest) }

// The earliest that a new start could be ordered.
pub fn Host.next_try(self, now: Moment) -> Moment {
  left = @starts.delay_left(@report else return now)
  if left > 0s { max(@heard_at + left, now) } else { now }
}

// The manager may have mended the host, so its count begins again.
pub fn Host.save_settings(edit self, settings: Settings) {
  claim @settings == settings and @starts.failures == 0
  claim identical(self, Host { ..old self, settings, starts: @starts })

  @settings = settings
  @starts.failures = 0
}

// The host still has the report before `news`, and the order that answered that one. `is_restart`
// says that the machine has stopped and started again since that report had it on.
fn Host.starts_after(self, news: Report, is_restart: Bool, now: Moment) -> Starts {
  var starts = @starts
  if @order is :prepare { starts.asked_until = now }
  if is_restart { starts.end_try(news) }
  if is_restart or @phase() is :off { starts.trying_since = @start_seen_in(news, now) }

  if news.takes_logins() {
    starts.failures = 0
    starts.trying_since = none
  }

  if news.phase is :off { starts.end_try(news) } else { starts.on_until = now }
  if news.started_at is some(started) { starts.on_until = max(starts.on_until, started) }
  starts
}

// Returns when the machine was started again, if it has been. It may already be off.
fn Host.start_seen_in(self, news: Report, now: Moment) -> Moment? {
  predates_order = @order is :prepare and news.stopped_at is some(stopped) and stopped < @ordered_at
  if news.started_at is some(started) and started > @starts.on_until and not predates_order {
    return min(started, now)
  }

  if news.phase is :off { none } else { now }
}

fn Starts.end_try(edit self, news: Report) {
  if @trying_since.take() is some(began) and began <= @asked_until {
    @failures = min(@failures + 1, max_failures)
    @failed_at = news.at
  }
}

// How long a host has been told to prepare or accept without taking logins, over all its tries.
data WarmUp { length: Duration, until: Moment }

// A host that has been left alone for this long has its next try timed afresh.
const warm_up_expiry = 1h

fn Host.warm_up_after(self, news: Report, now: Moment) -> WarmUp? {
  if news.takes_logins() { return none }
  if @order is :drain | :stop { return @warm_up }

  so_far = if @warm_up is some(warm_up) and now - warm_up.until < warm_up_expiry {
    warm_up.length
  } else {
    0s
  }

  // Nothing is known of the time for which it was silent.
  WarmUp { length: so_far + (now - @heard_at).clamp(0s, silence), until: now }
}

// The host was `by` later than it should have been in taking logins, and still hadn't at `at`.
pub data Overdue { by: Duration, at: Moment }

pub fn Host.overdue(self) -> Overdue? {
  warm_up = try @warm_up
  allowed = if @phase() is :ready { @startup() + opening_time } else { @startup() }
  by = warm_up.length - allowed
  if by > 0s { Overdue { by, at: warm_up.until } } else { none }
}
