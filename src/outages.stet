// Tells a host that has gone silent from one that the service was in no state to hear. Otherwise
// the first host to report after a deploy would be started to replace all the rest.
//
// The service can't see its own downtime, so it goes by the gaps in which no host was heard.
// - A gap of over three minutes is an outage. It silences every host, so all are counted on for
//   three minutes more, in which to report.
// - A gap of over a minute is a lull. A short one only silences the hosts heard longest ago, and is
//   just left out of their silence. It can't count as an outage, since a lone agent that's always a
//   little late makes one before each report, and a dead host would then never be replaced.
//
// The latest of each is kept, because a lull may come in the three minutes after an outage.
import server/store
import ./host { Host }

pub type Outages {
  last_report_at: Moment = Moment.epoch(),  // from any host
  outage: Outage = Outage {},
  lull: Lull? = none,
}

pub Outages is store.Tables { outage as store.flat }

// It runs from the last report before the gap until the first one after it.
data Outage { from: Moment = Moment.epoch(), until: Moment = Moment.epoch() }

Outage is store.Tables {
  from as "outage_began"
  until as "hearing_since"
}

// It runs from when every host was overdue, a minute into the gap, until the first report after it.
data Lull { from: Moment, until: Moment }

pub fn Outages.new() -> Outages { Outages {} }

pub fn Outages.note_report(edit self, now: Moment) {
  if now - @last_report_at > host.silence { @outage = Outage { from: @last_report_at, until: now } }

  all_due_at = @last_report_at + host.report_interval
  if now > all_due_at { @lull = Lull { from: all_due_at, until: now } }
  @last_report_at = now
}

// Returns whether a plan may count on a host.
pub fn Outages.is_in_touch(self, machine: Host, now: Moment) -> Bool {
  claim if machine.report is not none and now - machine.heard_at <= 3m { result }

  // Any other is only counted on just after reports have resumed.
  claim if result and machine.is_silent(now) {
    machine.report is not none
      and (now - @outage.until <= 3m or (@lull is some(lull) and now - lull.until <= 3m))
  }

  if machine.report is none { return false }
  if now - @outage.until <= host.silence { return true }

  excused = if @lull is some(lull) and machine.heard_at < lull.from < lull.until {
    lull.until - lull.from
  } else {
    0s
  }

  now - machine.heard_at - excused <= host.silence
}

// Returns whether people are sent back to their sessions on a host. Just after an outage, plans
// count even on a host that had died before it, and nobody should be sent there.
pub fn Outages.trusts_sessions(self, machine: Host, now: Moment) -> Bool {
  claim result
    == (machine.report is not none
      and (now - machine.heard_at <= 3m
        or (@is_in_touch(machine, now) and @outage.from - machine.heard_at <= 3m)))

  not machine.is_silent(now) or (@is_in_touch(machine, now) and not machine.is_silent(@outage.from))
}
