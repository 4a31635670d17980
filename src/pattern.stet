// A weekly pattern, and the times that it stands for.
import json { Json }
import time { Date, TimeOfDay }
import tzdata
import zone { LocalTime, Zone }
import ./schedule { Roster }
import ./terms { Name, Time }

pub type Weekday = mon | tue | wed | thu | fri | sat | sun

pub type Weekdays = List<Weekday>
  where not it.is_empty() and Set.of(it).size == it.size, "must be 1 to 7 different weekdays"

pub type ClockTime = Text
  where it.size == 5 and TimeOfDay.parse(it) is not none, "must be from 00:00 to 23:59"

pub data Pattern {
  team: Name,
  people: Roster,
  weekdays: Weekdays,
  starts: ClockTime,
  ends: ClockTime,
  zone: Text,  // Its type doesn't check this, so that the data opens even if IANA drops a name.
  first_day: Date,
  last_day: Date,
} where 0 <= time.days_between(first_day, last_day) < 180, "must cover 1 to 180 days"

pub Pattern is Json

// One local day's times. Where the clocks change, they may be too long or too short for a shift.
pub data Slot { day: Date, starts: Time, ends: Time }

pub type BadPattern = unknown_zone | out_of_range

// Returns the slots that haven't ended, in the order of their days.
pub fn Pattern.slots(self, now: Moment) -> List<Slot> {
  clocks = tzdata.load(@zone) else fail BadPattern.unknown_zone
  var slots = List<Slot>()
  for day in @first_day.through(@last_day) {
    if not @weekdays.has(Weekday.all[day.weekday() - 1]) { continue }
    end_day = if @ends > @starts { day } else { day.plus_days(1) else fail BadPattern.out_of_range }
    ends = moment_of(end_day, @ends, clocks)
    if ends <= now { continue }

    slots.push(Slot {
      day,
      starts: Time.of(moment_of(day, @starts, clocks)) else fail BadPattern.out_of_range,
      ends: Time.of(ends) else fail BadPattern.out_of_range,
    })
  }

  slots
}

// A time that the clocks repeat means the first, and one that they skip moves forward by the jump.
fn moment_of(date: Date, clock: ClockTime, clocks: Zone) -> Moment {
  wall = LocalTime { date, time: TimeOfDay.parse(clock) else panic("its type says that it parses") }
  match clocks.to_moment(wall) {
    :unique(moment) | :ambiguous(moment, _) | :skipped(_, moment) => moment
  }
}
