// What a host's agent says about its machine. Each report is complete, so a lost one does no harm.
import json { Json }
import ./terms { Software, Time }

pub type Phase = off | starting | ready
pub type Percent = Int where 0 <= it <= 100

// Anyone may have a session, so this is wider than a name on a shift.
pub type Login = Text where 1 <= it.size <= 100
pub type Sessions = List<Login> where it.size <= 500

// `sessions` and `accepts_logins` have no defaults, since a host is stopped on their word.
pub data Report is Json {
  at: Time,  // when the agent looked
  phase: Phase,
  started_at: Time? = none,  // for a machine that's off, its last start
  stopped_at: Time? = none,
  progress: Percent = 0,
  accepts_logins: Bool,
  software: Software,
  sessions: Sessions,
}

// Returns whether the report could be true of a machine. The agent's clock may be behind the
// provider's, so a time is only in the future if it's so by the service's clock too.
pub fn Report.is_possible(self, now: Moment) -> Bool {
  // A true report is never called impossible, whatever the agent's clock says.
  claim if @started_at is some(started) and started <= now {
    is_on = @phase is not :off and @stopped_at is none
    is_off = @phase is :off
      and @sessions.is_empty()
      and @stopped_at is some(stopped)
      and started <= stopped <= now
    result or not (is_on or is_off)
  }

  claim if @phase is :off and @sessions.is_empty() and @started_at is none and @stopped_at is none {
    result
  }

  present = max(@at, now)
  match (@phase, @started_at, @stopped_at) {
    (:off, none, none) => @sessions.is_empty()
    (:off, some(started), some(stopped)) => @sessions.is_empty() and started <= stopped <= present
    (:starting | :ready, some(started), none) => started <= present
    else => false
  }
}

// Returns whose each open session is. Logins ignore case.
pub fn Report.people(self) -> List<Text> { @sessions.map(login => login.lower_ascii()) }

pub fn Report.takes_logins(self) -> Bool { @phase is :ready and @accepts_logins }

// Returns whether the machine is up, but lets nobody new log in.
pub fn Report.refuses_logins(self) -> Bool { @phase is :ready and not @accepts_logins }

// Returns whether the machine has no session, and can't get one before it's told to accept again.
pub fn Report.is_vacant(self) -> Bool {
  @sessions.is_empty() and (@phase is :off or not @accepts_logins)
}
