// Small offices in which only some hosts have each team's software. Which places a shift depends on
// is worked out here by trying every way of seating its people.
import random
import tasks
import server/scenarios
import ./billing { Price }
import ./dispatch
import ./host { Host, Settings }
import ./outlook
import ./report { Report }
import ./samples { add_shift, at, off, order, ready, refusing, short_shifts, starting, stopped }
import ./scenes { add_host, add_team, ask_for_session, enter_shift, send_report, with_server }
import ./schedule { Roster, Shift, Team }
import ./state { State }
import ./terms { Name }

// Each team is named for the one piece of software that it needs.
const teams: List<Name> = ["w", "x", "y", "z"]

// `opens` is the soonest that it could take logins.
data Machine { name: Text, software: List<Name>, free: Int, opens: Moment }

data Worker { name: Name, team: Name, starts: Moment, ends: Moment }

// `waiting` is everyone who has no place yet.
data Office { service: State = State(), machines: List<Machine> = [], waiting: List<Worker> = [] }

// Returns an office of four hosts, which are off at dawn.
fn any_office(edit rng: random.Rng) -> Office {
  var office = Office {}
  for team in teams { office.service.teams.put(team, Team { software: [team] }) }
  for name in ["ash", "elm", "oak", "yew"] {
    places = 1 + rng.below(2)
    hourly_price = Price.units(10_000 * (1 + rng.below(3)))
    office.service.hosts.put(name, Host(Settings { places, hourly_price, startup_minutes: 10 }))

    software = teams.filter(_ => rng.below(2) == 0)
    office.machines.push(Machine { name, software, free: places, opens: at("06:12") })
    _ = order(edit office.service, name, Report { ..off(at("06:00")), software })
  }

  office
}

// The shift's id is the name of its first person.
fn Office.add_shift(edit self, team: Name, starts: Moment, ends: Moment, size: Int) {
  people: Roster = List.filled_by(size, i => Name("person-{@waiting.size + i}"))
  @service.shifts.put(people[0], Shift { team, starts, ends, people })
  for name in people { @waiting.push(Worker { name, team, starts, ends }) }
}

// If there's a time in `on_time_from`, people only use the hosts that have opened by then or by the
// start of their shift.
fn most_seated(
  people: [Worker],
  edit machines: List<Machine>,
  on_time_from: Moment? = none,
) -> Int {
  person = people.first() else return 0
  var most = most_seated(people[1..], edit machines, on_time_from)
  for i in 0..machines.size {
    if machines[i].free == 0 or not machines[i].software.has(person.team) { continue }
    if on_time_from is some(from) and machines[i].opens > max(person.starts, from) { continue }
    machines[i].free -= 1
    most = max(most, 1 + most_seated(people[1..], edit machines, on_time_from))
    machines[i].free += 1
  }

  most
}

// Returns whether, at some time in this person's shift, fewer of the others could be at work if the
// person had a place on this host.
fn Office.is_depended_on(self, host: Size, person: Worker, on_time_from: Moment?) -> Bool {
  others = @waiting.filter(other => other.name != person.name)
  for other in others {
    time = max(other.starts, person.starts)
    if time >= person.ends { continue }
    at_work = others.filter(it => it.starts <= time < it.ends)
    var machines = copy @machines
    before = most_seated(at_work, edit machines, on_time_from)
    machines[host].free -= 1
    if most_seated(at_work, edit machines, on_time_from) < before { return true }
  }

  false
}

// What it would do to someone else, from the least to the worst.
type Harm = harmless | keeps_waiting | leaves_no_place

fn Office.harm(self, host: Size, person: Worker) -> Harm {
  if @is_depended_on(host, person, none) { return :leaves_no_place }
  if @is_depended_on(host, person, person.starts) { :keeps_waiting } else { :harmless }
}

// `choices` is the hosts on which they could have had a place as soon.
fn Office.expect_fair(self, person: Worker, given: Size, choices: [Size]) {
  done = @harm(given, person)
  expect done is :harmless or choices.all(host => Int(@harm(host, person)) >= Int(done))
}

fn Office.hosts_for(self, person: Worker) -> List<Size> {
  List
    .filled_by(@machines.size, i => Size(i))
    .filter(i => @machines[i].free > 0 and @machines[i].software.has(person.team))
}

test "the first shift isn't booked a place that a later one depends on, if there's another" (
  seed: u64,
) {
  var rng = random.new(seed)
  for _ in 0..300 {
    var office = any_office(edit rng)
    office.add_shift("x", at("08:00"), at("17:00"), 1 + rng.below(2))
    first = copy office.waiting
    for _ in 0..4 {
      starts = at("09:00") + rng.below(4) * 2h
      team = teams[rng.below(4)]
      office.add_shift(team, starts, starts + (1 + rng.below(3)) * 2h, 1 + rng.below(2))
    }

    plan = outlook.survey(office.service, at("06:00"), at("23:00")).plan
    given = plan.bookings_of(first[0].name).flat_map(it => List.filled(it.people, it.host))
    office.waiting.remove_range(0, first.size)
    for i, host in given {
      office.expect_fair(first[i], host, office.hosts_for(first[i]))
      office.machines[host].free -= 1
    }

    expect given.size == first.size or office.hosts_for(first[0]).is_empty()
  }
}

test "when all the shifts are at work together, as many people are booked as could be" (seed: u64) {
  var rng = random.new(seed)
  for _ in 0..300 {
    var office = any_office(edit rng)
    for _ in 0..4 {
      office.add_shift(teams[rng.below(4)], at("09:00"), at("17:00"), 1 + rng.below(2))
    }

    plan = outlook.survey(office.service, at("06:00"), at("23:00")).plan
    expect plan.bookings.values().sum(made => made.sum(booking => booking.people))
      == most_seated(office.waiting, edit office.machines)
  }
}

type Readiness = open | drained | starting | off

// Has each host report at 09:00, before there's any shift. One that isn't open needs a report to
// get its order, and another to say that it has opened.
fn Office.wake_at_nine(edit self, edit rng: random.Rng) {
  now = at("09:00")
  for i in 0..@machines.size {
    Machine { name, software, .. } = copy @machines[i]
    started = now - (1 + rng.below(9)) * 1m
    (news, opens) = match [Readiness.open, :open, :drained, :starting, :off][rng.below(5)] {
      :open => (ready(now, at("08:45")), now)
      :drained => (refusing(now, at("08:45")), now + 2m)
      :starting => (starting(now, started), started + 12m)
      :off => (off(now), now + 12m)
    }

    _ = order(edit @service, name, Report { ..news, software })
    @machines[i].opens = opens
  }
}

test "nobody is sent to a place that another shift depends on, if they could have another at once" (
  seed: u64,
) {
  var rng = random.new(seed)
  now = at("09:00")
  for _ in 0..100 {
    var office = any_office(edit rng)
    office.wake_at_nine(edit rng)
    for _ in 0..4 {
      starts = now + [-1h, 0s, 0s, 5m, 11m, 2h][rng.below(6)]
      ends = at("12:00") + rng.below(3) * 2h
      office.add_shift(teams[rng.below(4)], starts, ends, 1 + rng.below(2))
    }

    var due = office.waiting.filter(person => person.starts <= now)
    rng.shuffle(edit due)
    for person in due {
      choices = office.hosts_for(person).filter(i => office.machines[i].opens == now)
      if choices.is_empty() { continue }
      placed = dispatch.place(edit office.service, person.name, now)
      given = office.machines.find_where(it => it.name == placed.host) else panic("that's a host")
      office.expect_fair(Worker { ..person, starts: now }, given, choices)
      office.machines[given].free -= 1
      office.waiting.retain(other => other != person)
    }
  }
}

test "nobody is booked a place that a later shift depends on, if they could have another as soon" (
  seed: u64,
) {
  var rng = random.new(seed)
  now = at("09:00")
  for _ in 0..300 {
    var office = any_office(edit rng)
    office.wake_at_nine(edit rng)

    // Plans go by when a machine is ready.
    for edit machine in office.machines { machine.opens = max(machine.opens - 2m, now) }
    office.add_shift("x", at("08:00"), at("17:00"), 1)
    for _ in 0..3 {
      starts = now + [0s, 5m, 11m, 2h][rng.below(4)]
      ends = at("12:00") + rng.below(3) * 2h
      office.add_shift(teams[rng.below(4)], starts, ends, 1 + rng.below(2))
    }

    first = copy office.waiting[0]
    plan = outlook.survey(office.service, now, now).plan
    booking = plan.bookings_of(first.name).first() else continue
    choices = office.hosts_for(first).filter(i => office.machines[i].opens <= booking.from)
    office.expect_fair(Worker { ..first, starts: booking.from }, booking.host, choices)
  }
}

test "a failing host doesn't count as the room that's left for another team" {
  var state = samples.office(["ash", "elm", "oak"])
  _ = state.hosts.update("ash", ash => { ash.settings.hourly_price = 2 })
  _ = state.hosts.update("oak", oak => { oak.settings.hourly_price = 3 })
  state.teams.put("payroll", Team { software: ["gusto"] })
  add_shift(edit state, "09:10", "17:00", ["cy", "di"], team: "payroll")
  for minute in 0..=3 {
    now = at("08:55") + minute * 1m
    failed = Report { ..stopped(now, now - 1m, now - 30s), software: ["gusto"] }
    expect order(edit state, "oak", failed) == if minute < 3 { :prepare } else { :stop }
  }

  add_shift(edit state, "09:00", "17:00", ["ann", "bo"])
  now = at("08:58")
  _ = order(edit state, "ash", ready(now, at("08:45")))
  _ = order(edit state, "elm", Report { ..ready(now, at("08:45")), software: ["gusto", "lacerte"] })
  expect short_shifts(state, now) == []
}

test "when two teams ask at once, the one with a choice leaves the other its only ready host"
    with scenarios {
  with_server(() => {
    for team in ["x", "y"] { add_team(team, [team]) }
    _ = enter_shift("x", "09:00", "17:00", ["ann"])
    _ = enter_shift("y", "09:00", "16:00", ["bo", "cy"])
    open = ready(Clock.now(), at("08:45"))
    _ = send_report(add_host("elm", 1, price: "1"), Report { ..open, software: ["x"] })
    _ = send_report(add_host("oak", 2, price: "1"), Report { ..open, software: ["x", "y"] })
    _ = send_report(add_host("ash", 2, price: "3"), Report {
      ..off(Clock.now()),
      software: ["x", "y"],
    })

    people: List<Text> = ["ann", "bo", "cy"]
    replies = simulate(only: [], () => tasks.map_index(3, i => ask_for_session(people[i])))
    expect replies.map(reply => reply.text_at("host")) == ["elm", "oak", "oak"]
  })
}
