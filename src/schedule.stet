// What managers enter about the work.
import ./terms { Name, Software, Time }

pub data Team { software: Software }

pub const longest_shift = 24h

// How long before their shift someone may ask for a session.
pub const early_arrival = 15m

pub type Roster = List<Name>
  where 1 <= it.size <= 200 and Set.of(it).size == it.size, "must be 1 to 200 different people"

// A shift includes the moment that it starts, and not the moment that it ends.
pub data Shift { team: Name, starts: Time, ends: Time, people: Roster }
  where is_fair_length(starts, ends)

pub fn is_fair_length(starts: Moment, ends: Moment) -> Bool { 0s < ends - starts <= longest_shift }

pub spec fn Shift.clashes_with(self, other: Shift) -> Bool {
  other.starts < @ends
    and @starts < other.ends
    and any person in other.people { @people.has(person) }
}

// A shift without the people who are away from it. Plans and the gateway only go by these.
pub data Staffing { team: Name, starts: Time, ends: Time, people: List<Name> }

pub fn Staffing.lists(self, person: Str) -> Bool { @people.any(name => name == person) }

// Returns whether someone may have a new session for this shift.
pub fn Staffing.expects(self, person: Str, now: Moment) -> Bool {
  claim result == (@lists(person) and @starts - 15m <= now < @ends)

  @starts - early_arrival <= now < @ends and @lists(person)
}

pub spec fn Staffing.is_worked_by(self, person: Str, now: Moment) -> Bool {
  @lists(person) and @starts <= now < @ends
}

pub spec fn is_in_order(shifts: [(Text, Staffing)]) -> Bool {
  every j in 0..shifts.size {
    every i in 0..j { shifts[i].1.starts <= shifts[j].1.starts }
  }
}
