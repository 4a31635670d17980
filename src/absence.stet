// When people are away.
import ./schedule { Shift, Staffing }
import ./terms { Name, Time }

pub const longest = 4_320h  // 180 days

// An absence includes the moment that it starts, and not the moment that it ends.
pub data Absence { person: Name, starts: Time, ends: Time } where is_fair_length(starts, ends)

pub fn is_fair_length(starts: Moment, ends: Moment) -> Bool { 0s < ends - starts <= longest }

// Absences by person, so that a plan looks each of a shift's people up just once.
pub data Leave { by_person: Map<Text, List<(Moment, Moment)>> = Map() }

pub fn Leave.add(edit self, away: Absence) {
  claim every person: Text {
    every starts: Moment {
      @excuses(person, starts)
        == ((old self).excuses(person, starts) or away.excuses(person, starts))
    }
  }

  @by_person.get_or_insert(away.person, []).push((away.starts, away.ends))
}

// Returns whether someone is away from a shift that starts then.
pub fn Leave.excuses(self, person: Str, starts: Moment) -> Bool {
  theirs = @by_person.get(person) else return false
  theirs.any(((from, until)) => from <= starts < until)
}

// Returns none if all of the shift's people are away.
pub fn Leave.staffing(self, shift: Shift) -> Staffing? {
  people = shift.people.filter(person => not @excuses(person, shift.starts))
  if people.is_empty() { return none }
  Staffing { team: shift.team, starts: shift.starts, ends: shift.ends, people }
}

pub spec fn Absence.excuses(self, person: Str, starts: Moment) -> Bool {
  @person == person and @starts <= starts < @ends
}
