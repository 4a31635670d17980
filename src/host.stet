// One rented host: what its manager and its agent have said about it.
import server/store
import ./billing { Price, Rental }
import ./report { Phase, Report }

pub type Places = Int where 1 <= it <= 100
pub type StartupMinutes = Int where 1 <= it <= 60

// What a manager says about a host.
pub data Settings {
  places: Places,
  hourly_price: Price,
  startup_minutes: StartupMinutes,
  is_retired: Bool = false,
}

pub type Host {
  pub settings: Settings,
  pub readonly report: Report? = none,             // the latest
  pub readonly heard_at: Moment = Moment.epoch(),  // when that came, by the service's clock
  pub readonly rental: Rental? = none,             // the latest
}

pub Host is store.Row

pub fn Host.new(settings: Settings) -> Host { Host { settings } }

// Agents report at least once a minute, so a silent host has missed two reports.
pub const silence = 3m

// How far a report's time may be from the service's clock.
const max_skew = 2m

pub fn Host.is_silent(self, now: Moment) -> Bool { @report is none or now - @heard_at > silence }

pub fn Host.phase(self) -> Phase { @report?.phase else :off }

pub fn Host.sessions(self) -> List<Text> {
  latest = @report else return []
  latest.sessions.map(login => copy login)
}

pub type BadReport = impossible | wrong_clock | stale

// Takes in a report. If the machine has been started again, returns the rental before that, which
// the caller has to keep.
pub fn Host.record(edit self, news: Report, now: Moment) -> Rental? {
  // A report that's repeated or overtaken can't hide a session or add an hour.
  claim if old @report is some(latest) and news.at <= latest.at { fails }
  claim if fails { identical(self, old self) } else { @report == some(news) and @heard_at == now }

  if not news.is_possible() { fail BadReport.impossible }
  if (news.at - now).abs() > max_skew { fail BadReport.wrong_clock }
  if @report is some(latest) and news.at <= latest.at { fail BadReport.stale }

  @report = news
  @heard_at = now

  seen = try @rental_seen_in(news)
  (current, past) = billing.follow(@rental, seen)
  @rental = current
  past
}

fn Host.rental_seen_in(self, news: Report) -> Rental? {
  require news.is_possible()

  if news.started_at is some(started) {
    return Rental {
      started,
      until: news.stopped_at else news.at,
      is_running: news.phase is not :off,
      price: @settings.hourly_price,
    }
  }

  // The machine is off and the agent doesn't say since when, so it was by this report at the
  // latest.
  latest = try @rental
  if not latest.is_running { return none }
  Rental { ..latest, until: max(latest.until, news.at), is_running: false }
}
