import ./samples { at }

fn stopped(started: Str, until: Str) -> Rental {
  Rental { started: at(started), until: at(until), is_running: false, price: 1.5 }
}

fn running(started: Str, until: Str) -> Rental {
  Rental { ..stopped(started, until), is_running: true }
}

fn hours_today(rental: Rental, now: Str) -> Int {
  rental.hours_in(at("00:00"), at("00:00") + 24h, at(now))
}

test "an hour counts as soon as it has started" {
  expect hours_today(stopped("09:20", "09:20"), "23:00") == 1
  expect hours_today(stopped("09:20", "10:20"), "23:00") == 1
  expect hours_today(stopped("09:20", "10:20:01"), "23:00") == 2
}

test "a machine that isn't reported off goes on costing" {
  expect hours_today(running("09:20", "09:25"), "12:30") == 4
  expect hours_today(running("09:20", "10:21"), "10:19") == 2  // The agent's clock is ahead.
}

test "an hour belongs to the period that it starts in" {
  rental = stopped("09:20", "12:00")
  expect rental.hours_in(at("09:00"), at("10:20"), at("23:00")) == 1
  expect rental.hours_in(at("10:20"), at("11:00"), at("23:00")) == 1
  expect rental.hours_in(at("11:21"), at("13:00"), at("23:00")) == 0
}

test "a start that's reported again is the same rental, at the same price" {
  drifted = Rental { ..running("09:00:02", "09:06"), price: 2 }
  expect follow(running("09:00", "09:05"), drifted) == (running("09:00", "09:06"), none)
  expect follow(stopped("09:00", "09:30"), stopped("09:00", "09:30"))
    == (stopped("09:00", "09:30"), none)
}

test "a later start is a new rental, even if the stop was missed" {
  again = running("09:40", "09:41")
  expect follow(stopped("09:00", "09:30"), again) == (again, some(stopped("09:00", "09:30")))
  expect follow(running("09:00", "09:30"), again) == (again, some(stopped("09:00", "09:40")))
}

test "a start in the same second as the last stop is a new rental" {
  again = running("09:30", "09:31")
  expect follow(stopped("09:00", "09:30"), again) == (again, some(stopped("09:00", "09:30")))
}
