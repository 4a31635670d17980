import ./samples { at, date, days }

// Returns the times of a pattern that covers one day, in UTC.
fn times(day: Str, starts: ClockTime, ends: ClockTime, name: Str = "America/Chicago") -> Text {
  pattern = Pattern {
    ..days(),
    weekdays: copy Weekday.all,
    starts,
    ends,
    zone: name,
    first_day: date(day),
    last_day: date(day),
  }

  pattern.slots(at("00:00"))
    .map(slot => "{zone.format("%d %R", slot.starts)} to {zone.format("%d %R", slot.ends)}")
    .join(", ")
}

test "local times follow the clocks as they change" {
  expect times("2027-03-12", "09:00", "17:00") == "12 15:00 to 12 23:00"
  expect times("2027-03-15", "09:00", "17:00") == "15 14:00 to 15 22:00"
  expect times("2027-03-15", "00:00", "23:59") == "15 05:00 to 16 04:59"
  expect times("2027-03-13", "22:00", "06:00") == "14 04:00 to 14 11:00"
  expect times("2027-11-06", "09:00", "09:00") == "06 14:00 to 07 15:00"
}

test "a skipped time moves forward by the jump, and a repeated one means the first" {
  expect times("2027-03-14", "02:30", "08:00") == "14 08:30 to 14 13:00"
  expect times("2027-03-13", "22:00", "02:30") == "14 04:00 to 14 08:30"
  expect times("2027-11-07", "01:30", "08:00") == "07 06:30 to 07 14:00"
  expect times("2027-11-06", "22:00", "01:30") == "07 03:00 to 07 06:30"

  // These clocks jump by half an hour, so 02:15 becomes 02:45.
  expect times("2027-10-03", "02:15", "08:00", "Australia/Lord_Howe") == "02 15:45 to 02 21:00"
}

test "each of a pattern's weekdays has a slot, until it has ended" {
  pattern = Pattern { ..days(), weekdays: [:sun, :tue, :fri] }
  ends = at("23:00") + 8 * 24h
  expect pattern.slots(ends - 1us).map(slot => slot.day.day) == [9, 12, 14, 16, 19]
  expect pattern.slots(ends).map(slot => slot.day.day) == [12, 14, 16, 19]
}

test "a zone has to be known, and a slot's times have to be ones that a shift could have" {
  expect times("2027-03-08", "09:00", "17:00", each("America/Nowhere", "")) fails :unknown_zone
  expect times("2099-12-31", "09:00", "17:00") == "31 15:00 to 31 23:00"
  expect times(each("2099-12-31", "9999-12-31"), "09:00", "09:00") fails :out_of_range
  expect times("0000-01-01", "09:00", "17:00") == ""
}
