// Small offices in which only some hosts have each team's software. Which places a shift depends on
// is worked out here by trying every way of seating its people.
import random
import ./billing { Price }
import ./dispatch
import ./host { Host, Settings }
import ./outlook
import ./report { Report }
import ./samples { at, off }
import ./schedule { Roster, Shift, Team }
import ./state { State }
import ./terms { Name }

// Each team is named for the one piece of software that it needs.
const teams: List<Name> = ["w", "x", "y", "z"]

data Machine { name: Text, software: List<Name>, free: Int }
data Worker { name: Name, team: Name, starts: Moment, ends: Moment }

// `waiting` is everyone who has no place yet.
data Office { service: State = State(), machines: List<Machine> = [], waiting: List<Worker> = [] }

// Returns an office of four hosts, which are off at dawn.
fn any_office(edit rng: random.Rng) -> Office {
  var office = Office {}
  for team in teams { office.service.teams.put(team, Team { software: [team] }) }
  for name in ["ash", "elm", "oak", "yew"] {
    places = 1 + rng.below(2)
    hourly_price = Price.units(10_000 * (1 + rng.below(3)))
    office.service.hosts.put(name, Host(Settings { places, hourly_price, startup_minutes: 10 }))

    software = teams.filter(_ => rng.below(2) == 0)
    office.machines.push(Machine { name, software, free: places })
    office.hear(name, Report { ..off(at("06:00")), software })
  }

  office
}

fn Office.hear(edit self, name: Str, news: Report) {
  _ = dispatch.answer(edit @service, name, news, news.at)
}

// The shift's id is the name of its first person.
fn Office.add_shift(edit self, team: Name, starts: Moment, ends: Moment, size: Int) {
  people: Roster = List.filled_by(size, i => Name("person-{@waiting.size + i}"))
  @service.shifts.put(people[0], Shift { team, starts, ends, people })
  for name in people { @waiting.push(Worker { name, team, starts, ends }) }
}

fn most_seated(people: [Worker], edit machines: List<Machine>) -> Int {
  person = people.first() else return 0
  var most = most_seated(people[1..], edit machines)
  for i in 0..machines.size {
    if machines[i].free == 0 or not machines[i].software.has(person.team) { continue }
    machines[i].free -= 1
    most = max(most, 1 + most_seated(people[1..], edit machines))
    machines[i].free += 1
  }

  most
}

// Returns whether, at some time in this person's shift, fewer of the others could be at work if the
// person had a place on this host.
fn Office.is_depended_on(self, host: Size, person: Worker) -> Bool {
  others = @waiting.filter(other => other != person)
  for other in others {
    time = max(other.starts, person.starts)
    if time >= person.ends { continue }
    at_work = others.filter(it => it.starts <= time < it.ends)
    var machines = copy @machines
    before = most_seated(at_work, edit machines)
    machines[host].free -= 1
    if most_seated(at_work, edit machines) < before { return true }
  }

  false
}

// `choices` is the hosts on which they could have had a place as soon.
fn Office.expect_fair(self, person: Worker, given: Size, choices: [Size]) {
  expect not @is_depended_on(given, person) or choices.all(host => @is_depended_on(host, person))
}

fn Office.hosts_for(self, person: Worker) -> List<Size> {
  List
    .filled_by(@machines.size, i => Size(i))
    .filter(i => @machines[i].free > 0 and @machines[i].software.has(person.team))
}

test "the first shift isn't booked a place that a later one depends on, if there's another" (
  seed: u64,
) {
  var rng = random.new(seed)
  for _ in 0..300 {
    var office = any_office(edit rng)
    office.add_shift("x", at("08:00"), at("17:00"), 1 + rng.below(2))
    first = copy office.waiting
    for _ in 0..4 {
      starts = at("09:00") + rng.below(4) * 2h
      team = teams[rng.below(4)]
      office.add_shift(team, starts, starts + (1 + rng.below(3)) * 2h, 1 + rng.below(2))
    }

    plan = outlook.survey(office.service, at("06:00"), at("23:00")).plan
    given = plan.bookings_of(first[0].name).flat_map(it => List.filled(it.people, it.host))
    office.waiting.remove_range(0, first.size)
    for i, host in given {
      office.expect_fair(first[i], host, office.hosts_for(first[i]))
      office.machines[host].free -= 1
    }

    expect given.size == first.size or office.hosts_for(first[0]).is_empty()
  }
}

test "when all the shifts are at work together, as many people are booked as could be" (seed: u64) {
  var rng = random.new(seed)
  for _ in 0..300 {
    var office = any_office(edit rng)
    for _ in 0..4 {
      office.add_shift(teams[rng.below(4)], at("09:00"), at("17:00"), 1 + rng.below(2))
    }

    plan = outlook.survey(office.service, at("06:00"), at("23:00")).plan
    expect plan.bookings.values().sum(made => made.sum(booking => booking.people))
      == most_seated(office.waiting, edit office.machines)
  }
}
