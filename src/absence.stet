// When people are away.
import ./terms { Name, Time }

pub const longest = 4_320h  // 180 days

// An absence includes the moment that it starts, and not the moment that it ends.
pub data Absence { person: Name, starts: Time, ends: Time } where is_fair_length(starts, ends)

pub fn is_fair_length(starts: Moment, ends: Moment) -> Bool { 0s < ends - starts <= longest }

// Absences by person, so that a plan looks each of a shift's people up just once.
pub data Leave { by_person: Map<Text, List<Absence>> = Map() }

pub fn Leave.of(absences: [(Text, Absence)]) -> Leave {
  claim every person: Text {
    every starts: Moment {
      result.excuses(person, starts) == any (_, away) in absences { away.excuses(person, starts) }
    }
  }

  var leave = Leave {}
  for (_, away) in absences { leave.by_person.get_or_insert(away.person, []).push(away) }
  leave
}

// Returns whether someone is away from a shift that starts then.
pub fn Leave.excuses(self, person: Str, starts: Moment) -> Bool {
  theirs = @by_person.get(person) else return false
  theirs.any(away => away.starts <= starts < away.ends)
}

pub spec fn Absence.excuses(self, person: Str, starts: Moment) -> Bool {
  @person == person and @starts <= starts < @ends
}
