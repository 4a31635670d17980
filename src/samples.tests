// The reports, offices and steps that several test files use.
import time
import ./dispatch
import ./forecast
import ./host { Host, Order, Places, Settings }
import ./outlook
import ./pattern { Pattern }
import ./report { Percent, Report, Sessions }
import ./schedule { Roster, Shift, Team }
import ./state { State }
import ./terms { Time }

// Returns a time on Monday 2027-03-01, as in `at("09:30")` or `at("09:30:15")`. A scene starts just
// after 09:00 on that day.
pub fn at(clock: Str) -> Time {
  seconds = if clock.size == 5 { ":00" } else { "" }
  time.parse("2027-03-01T{clock}{seconds}Z") else panic("that's a time of day")
}

// Returns a time in March 2027, as in `march(9, "06:00")`.
pub fn march(day: Int, clock: Str) -> Time { at(clock) + (day - 1) * 24h }

// Returns each minute from `first` through `last`.
pub fn minutes(first: Str, last: Str) -> List<Time> {
  List.filled_by((at(last) - at(first)) / 1m + 1, i => Time(at(first) + i * 1m))
}

pub fn settings(places: Places) -> Settings {
  Settings { places, hourly_price: 1, startup_minutes: 10 }
}

pub fn off(now: Time) -> Report {
  Report { at: now, phase: :off, accepts_logins: false, software: ["lacerte"], sessions: [] }
}

pub fn ready(now: Time, started: Time, sessions: Sessions = []) -> Report {
  Report { ..off(now), phase: :ready, started_at: started, accepts_logins: true, sessions }
}

pub fn refusing(now: Time, started: Time, sessions: Sessions = []) -> Report {
  Report { ..ready(now, started, sessions), accepts_logins: false }
}

pub fn starting(now: Time, started: Time, progress: Percent = 0) -> Report {
  Report { ..refusing(now, started), phase: :starting, progress }
}

// The machine is off, and the provider has given the times of its last rental.
pub fn stopped(now: Time, started_at: Time, stopped_at: Time) -> Report {
  Report { ..off(now), started_at, stopped_at }
}

// Returns an office with one team, "returns", and these hosts, each of which has two places.
pub fn office(hosts: [Str]) -> State {
  var state = State()
  state.teams.put("returns", Team { software: ["lacerte"] })
  for name in hosts { state.hosts.put(name, Host(settings(2))) }
  state
}

// The shift's id is the name of its first person.
pub fn add_shift(edit state: State, starts: Str, ends: Str, people: Roster, team: Str = "returns") {
  state.shifts.put(people[0], Shift { team, starts: at(starts), ends: at(ends), people })
}

// Delivers a host's report at its own time, and returns the order that answers it.
pub fn order(edit state: State, name: Str, news: Report) -> Order {
  dispatch.answer(edit state, name, news, news.at).order
}

// Asks for a session, and returns the host that the person is sent to.
pub fn host_for(edit state: State, person: Str, now: Str) -> Text {
  dispatch.place(edit state, person, at(now)).host
}

// Returns the ids of today's shifts that are listed as short.
pub fn short_shifts(state: State, now: Moment) -> List<Text> {
  forecast.shortages(outlook.survey(state, now, at("23:00")), now, at("23:00")).map(it => it.shift)
}

pub fn ask_to_log_off(edit state: State, name: Str, login: Str, now: Moment) {
  var machine = state.hosts.get(name) else panic("that's a host")
  machine.ask_to_log_off(login, now)
  state.hosts.put(name, machine)
}

pub fn date(text: Str) -> time.Date { time.Date.parse(text) else panic("that's a date") }

// Two working weeks, with a change of the clocks between them.
pub fn days() -> Pattern {
  Pattern {
    team: "returns",
    people: ["ann", "bo"],
    weekdays: [:mon, :tue, :wed, :thu, :fri],
    starts: "09:00",
    ends: "17:00",
    zone: "America/Chicago",
    first_day: date("2027-03-08"),
    last_day: date("2027-03-19"),
  }
}
