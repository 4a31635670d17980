// When people are away.
import ./terms { Name, Time }

pub const longest = 4_320h  // 180 days

// An absence includes the moment that it starts, and not the moment that it ends.
pub data Absence { person: Name, starts: Time, ends: Time } where is_fair_length(starts, ends)

pub fn is_fair_length(starts: Moment, ends: Moment) -> Bool { 0s < ends - starts <= longest }
