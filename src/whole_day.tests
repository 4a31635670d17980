// Whole days in an office, a minute at a time. The machines and people here keep their own account
// of what's true, and the rules are checked against that and not against what the service believes.
import random
import ./billing
import ./costs
import ./dispatch
import ./forecast
import ./host { Host, Places, Settings }
import ./outlook
import ./report { Report }
import ./samples { at }
import ./schedule { Roster, Shift, Team }
import ./state { State }
import ./terms { Name, Software, Time }

type BeforeReady = Int where 1 <= it <= 9

// What goes wrong every time that a machine is told to start.
type Flaw = stays_off | crashes(minutes: BeforeReady) | never_ready | hangs

data Machine {
  name: Text,
  places: Places,
  software: Software,
  boot_time: Duration,
  started: Moment? = none,  // its latest start
  started_before: Moment? = none,
  stopped: Moment? = none,  // which may be just ahead, while it shuts down
  accepts_logins: Bool = false,
  was_sent_stop: Bool = true,
  hang: (Moment, Moment)? = none,      // from when until when it refuses logins, whatever it's told
  clock_error: Duration = 0s,          // of its agent
  lag: Duration = 0s,                  // how long its provider takes to tell of a start or a stop
  wanted_at: Moment = Moment.epoch(),  // when someone was last on it, or might soon have needed it
  hours_billed: Int = 0,
  flaw: Flaw? = none,
  is_trying: Bool = false,  // It has been started, and hasn't taken logins yet.
  failures: Int = 0,        // of its starts, in a row
  failed_at: Moment = Moment.epoch(),
}

fn Machine.is_on(self, now: Moment) -> Bool {
  @started is not none and now < (@stopped else now + 1s)
}

fn Machine.is_ready(self, now: Moment) -> Bool {
  if @flaw is some(:never_ready) { return false }
  @is_on(now) and @started is some(started) and now >= started + @boot_time
}

fn Machine.is_hung(self, now: Moment) -> Bool {
  @flaw is some(:hangs) or (@hang is some((from, until)) and from <= now < until)
}

fn Machine.count_failures(edit self, news: Report, now: Moment) {
  if news.phase is :ready and news.accepts_logins {
    @failures = 0
    @is_trying = false
  } else if @is_trying and not @is_on(now) {
    @failures += 1
    @failed_at = now
    @is_trying = false
  }
}

fn Machine.is_paused(self, now: Moment) -> Bool { @failures >= 3 and now - @failed_at < 30m }

// Returns the provider's times, as far as the agent can report them yet.
fn Machine.times(self, now: Moment) -> (Moment?, Moment?) {
  started = @started else return (none, none)
  if @is_on(now) {
    return (if started + @lag <= now { started } else { @started_before }, none)
  }

  if @stopped is some(stopped) and stopped + @lag <= now {
    (@started, stopped)
  } else {
    (none, none)
  }
}

// A provider won't start a machine before it has told of the last stop.
fn Machine.can_start(self, now: Moment) -> Bool {
  @flaw is not some(:stays_off) and (@started is none or @times(now).1 is not none)
}

fn Machine.minute_of_hour(self, now: Moment) -> Int { (now - (@started else now)) / 1m % 60 }

type Whereabouts = away | sent(host: Size, lands: Moment) | working(Size) | gone

data Person {
  name: Text,
  shift: Text,
  software: Name,
  comes: Moment,
  leaves: Moment,
  state: Whereabouts = :away,
  host: Size? = none,         // where they were last sent
  minutes_unlisted: Int = 0,  // of waiting on end, while their shift wasn't listed as short
  minutes_unhelped: Int = 0,  // of waiting on end, while a spare was left off
}

data World {
  service: State = State(),
  machines: List<Machine> = [],
  people: List<Person> = [],
  rng: random.Rng,
  is_rough: Bool,  // Reports and replies are lost, and machines and people are slow.
  minutes_waited: Int = 0,
}

fn World.up_to(edit self, minutes: Int) -> Duration {
  if @is_rough { @rng.below(minutes + 1) * 1m } else { 0s }
}

fn World.is_lost(edit self) -> Bool { @is_rough and @rng.below(5) == 0 }

fn World.add_host(edit self, places: Places, price: Int, software: Software) {
  name = "host-{@machines.size}"
  settings = Settings {
    places,
    hourly_price: billing.Price.units(price * 10_000),
    startup_minutes: 10,
  }

  @service.hosts.put(name, Host(settings))
  boot_time = 10m + @up_to(20)
  @machines.push(Machine { name, places, software, boot_time })
}

// Each team is named for the one piece of software that it needs.
fn World.add_shift(edit self, team: Name, starts: Moment, ends: Moment, size: Int) {
  people: Roster = List.filled_by(size, i => Name("person-{@people.size + i}"))
  @service.teams.put(team, Team { software: [team] })
  @service.shifts.put(people[0], Shift { team, starts, ends, people })
  for name in people {
    (comes, leaves) = (starts + @up_to(30) - @up_to(20), ends + @up_to(90) - @up_to(30))
    @people.push(Person { name, shift: people[0], software: team, comes, leaves })
  }
}

fn World.sessions_on(self, host: Size) -> report.Sessions {
  @people.filter(person => person.state == :working(host)).map(person => report.Login(person.name))
}

fn World.users_of(self, host: Size) -> Int {
  @people.count(person => person.state is :working(on) | :sent(on, _) and on == host)
}

fn World.run_agent(edit self, index: Size, now: Moment) {
  machine = copy @machines[index]
  (started_at, stopped_at) = machine.times(now)
  news = Report {
    at: now + machine.clock_error,
    phase: if machine.is_ready(now) {
      :ready
    } else if machine.is_on(now) and started_at is not none {
      :starting
    } else {
      :off
    },
    started_at: started_at.map(time => Time(time)),
    stopped_at: stopped_at.map(time => Time(time)),
    accepts_logins: machine.accepts_logins and not machine.is_hung(now),
    software: machine.software,
    sessions: @sessions_on(index),
  }

  if @is_lost() { return }
  order = dispatch.answer(edit @service, machine.name, news, now).order
  if order is :stop { expect @users_of(index) == 0 }

  // On a rough day, the service may not have heard of every failure.
  @machines[index].count_failures(news, now)
  if @machines[index].is_paused(now) { expect @is_rough or order is :stop }

  // Its paid hour is used. An order whose reply was lost may be repeated in the next one.
  if order is :stop and not machine.was_sent_stop and machine.is_on(now) {
    expect machine.minute_of_hour(now) >= 55
  }

  @machines[index].was_sent_stop = order is :stop
  if @is_lost() { return }

  @machines[index].accepts_logins = order is :accept
  if order is :prepare and machine.can_start(now) {
    @machines[index].started_before = machine.started
    @machines[index].started = now
    @machines[index].is_trying = true
    @machines[index].stopped = if machine.flaw is some(:crashes(minutes)) {
      now + minutes * 1m
    } else {
      none
    }
  }

  if order is :stop and machine.is_on(now) and machine.stopped is none {
    @machines[index].stopped = now + 30s + @up_to(3)
  }
}

// Someone has just been turned away. That mustn't go on unless a manager is warned, nor while a
// machine that could serve them is left off.
fn World.check_wait(edit self, index: Size, now: Moment) {
  person = copy @people[index]
  shortages = forecast.shortages(outlook.survey(@service, now, now), now, now + 1s)
  is_listed = shortages.any(it => it.shift == person.shift)
  minutes_unlisted = if is_listed { 0 } else { person.minutes_unlisted + 1 }

  // A spare is no use if a place is about to come up anyway, or they're about to go home.
  suitable = @machines.filter(it => it.software.has(person.software))
  is_nearly_over = suitable.any(it => it.is_on(now) and not it.is_ready(now))
    or @people.any(other => now < other.leaves <= now + 15m)
  could_use_spare =
    not is_nearly_over and suitable.any(it => not it.is_on(now) and not it.is_paused(now))
  minutes_unhelped = if could_use_spare { person.minutes_unhelped + 1 } else { 0 }

  // A machine takes a minute to open. One that hangs is found out at its fifth report, and one that
  // stays off when it's as overdue as a new start would take.
  allowed = 1 + 4 * suitable.count(it => it.hang is not none or it.flaw is some(:hangs))
  expect minutes_unlisted <= allowed
  expect minutes_unhelped <= allowed + 21 * suitable.count(it => it.flaw is some(:stays_off))
  @people[index] = Person { ..person, minutes_unlisted, minutes_unhelped }
}

fn World.move_person(edit self, index: Size, now: Moment) {
  person = copy @people[index]
  match person.state {
    :away if now >= person.comes => {
      placed = dispatch.place(edit @service, person.name, now) catch _ {
        @minutes_waited += 1
        if not @is_rough { @check_wait(index, now) }
        return
      }

      host = @machines.find_where(it => it.name == placed.host) else panic("that's a host")
      machine = copy @machines[host]
      expect machine.is_ready(now) and machine.stopped is none and machine.accepts_logins
      expect @is_rough or not machine.is_hung(now)  // The report of a hang may have been lost.
      expect machine.software.has(person.software) and @users_of(host) < machine.places
      @people[index].state = :sent(host, now + @up_to(4))
      @people[index].host = host
    }
    :sent(host, lands) if now >= lands => {
      expect @machines[host].is_ready(now) and @machines[host].accepts_logins
      @people[index].state = if @machines[host].is_hung(now) { :away } else { :working(host) }
    }
    else => {}
  }
}

fn World.bill_machine(edit self, index: Size, now: Moment) {
  software = @machines[index].software
  is_awaited =
    @people.any(it => it.state is :away and it.comes <= now + 15m and software.has(it.software))
  if is_awaited or @users_of(index) > 0 { @machines[index].wanted_at = now }

  edit machine = @machines[index]
  if machine.is_on(now) and machine.minute_of_hour(now) == 0 {
    machine.hours_billed += 1

    // No hour is bought for nobody, though draining and stopping take a minute each.
    expect @is_rough or now - machine.wanted_at <= 2m
  }
}

// Returns the hours that the service's cost report has for the day.
fn World.live_through_day(edit self) -> Int {
  for minute in 1..=1_080 {
    now = at("06:00") + minute * 1m
    for edit person in @people {
      if now >= person.leaves and person.state is :away | :working(_) { person.state = :gone }
    }

    // Agents report a logout at once, so they go before those who want the place.
    for index in 0..@machines.size { @run_agent(index, now) }
    for index in 0..@people.size { @move_person(index, now) }
    for index in 0..@machines.size { @bill_machine(index, now) }
  }

  midnight = at("00:00") + 24h
  bill = costs.cost_report(@service, at("00:00"), midnight + 1s, midnight + 1s)
  expect bill.hosts.map(line => (copy line.host, line.hours))
    == @machines.filter(it => it.hours_billed > 0).map(it => (copy it.name, it.hours_billed))

  @machines.sum(machine => machine.hours_billed)
}

// Returns the hours and the number of shortages that the service foresees at dawn.
fn World.foresee(edit self) -> (Int, Int) {
  (dawn, midnight) = (at("06:00"), at("00:00") + 24h)
  for index in 0..@machines.size { @run_agent(index, dawn) }
  view = outlook.survey(@service, dawn, midnight)
  rentals = forecast.planned_rentals(view).flat_map(((_, planned)) => planned)
  (billing.charge(rentals, dawn, midnight, dawn).0, forecast.shortages(view, dawn, midnight).size)
}

fn tax_office() -> World {
  var world = World { rng: random.new(1), is_rough: false }
  for _ in 0..4 { world.add_host(4, 1, ["lacerte"]) }
  world.add_host(4, 2, ["lacerte", "gusto"])
  world.add_shift("lacerte", at("08:00"), at("12:00"), 4)
  world.add_shift("lacerte", at("08:00"), at("17:00"), 7)
  world.add_shift("gusto", at("10:00"), at("14:00"), 3)
  world.add_shift("lacerte", at("12:00"), at("16:00"), 5)
  world.add_shift("lacerte", at("19:00"), at("21:00"), 2)
  world
}

test "on a calm day nobody waits, the hosts cost what was forecast, and all end up off" {
  var world = tax_office()

  // Two hosts run from 07:45 to 17:45 and one to 16:45. Payroll's takes 5 hours, and the evening 3.
  expect world.foresee() == (37, 0)
  expect world.live_through_day() == 37
  expect world.minutes_waited == 0
    and world.machines.all(it => it.stopped is not none or it.started is none)
}

test "a slow logout can cost more than was forecast, since a free place is never withheld" {
  var world = tax_office()
  for edit person in world.people {
    if person.leaves == at("12:00") { person.leaves += 1m }
  }

  // One of the noon shift gets the place on payroll's host, which then stays on until 16:45.
  expect world.foresee() == (37, 0)
  expect world.live_through_day() == 39
}

// Returns the hours that are forecast at dawn and their cost, which the day's bill has to match.
fn World.live_as_forecast(edit self) -> (Int, billing.Money) {
  (dawn, midnight) = (at("06:00"), at("00:00") + 24h)
  expect @foresee().1 == 0
  planned = forecast.planned_rentals(outlook.survey(@service, dawn, midnight))
  foreseen = costs.bill(planned, dawn, midnight, dawn)
  _ = @live_through_day()
  expect @minutes_waited == 0 and costs.cost_report(@service, dawn, midnight, midnight) == foreseen
  (foreseen.hours, foreseen.cost)
}

test "a shift leaves a team its only host, though two others could take turns on the alternative" {
  (ash, elm, oak) = (0, 1, 2)
  var world = World { rng: random.new(1), is_rough: false }
  world.add_host(1, 1, ["w", "z"])
  world.add_host(1, 2, ["w", "x", "z"])
  world.add_host(1, 1, ["x", "y"])
  world.add_shift("x", at("08:00"), at("17:00"), 1)
  world.add_shift("y", at("09:00"), at("17:00"), 1)
  world.add_shift("z", at("09:00"), at("12:00"), 1)
  world.add_shift("w", at("13:00"), at("17:00"), 1)
  world.service.teams.put("w", Team { software: each(["z"], ["w"]) })

  expect world.live_as_forecast() == (28, 38)
  expect world.people.filter_map(person => person.host) == [elm, oak, ash, ash]
}

test "a spare that's off is no reason to give away the ready place that another team needs" {
  (ash, elm, oak) = (0, 1, 2)
  var world = World { rng: random.new(1), is_rough: false }
  world.add_host(2, 3, ["x", "y"])
  world.add_host(1, 1, ["x"])
  world.add_host(2, 1, ["x", "y"])
  startup_minutes: host.StartupMinutes = each(10, 30)
  _ = world.service.hosts.update("host-{ash}", it => {
    it.settings.startup_minutes = startup_minutes
  })

  world.machines[ash].boot_time = startup_minutes * 1m

  // People ask in the order of this list.
  world.add_shift("x", at("09:00"), at("17:00"), 1)
  world.add_shift("y", at("09:00"), at("16:00"), 2)
  world.people.swap(0, each(0..3))
  world.people.swap(1, each(1..3))

  expect world.live_as_forecast() == (17, 17) and world.machines[ash].started is none
  for person in world.people {
    expect person.host == if person.software == "x" { elm } else { oak }
  }
}

test "a host that's off is no use to a shift that has begun, even by the time that the next does" {
  var world = World { rng: random.new(1), is_rough: false }
  world.add_host(2, 3, ["x", "z"])
  world.add_host(3, 2, ["x"])
  world.add_host(3, 2, ["x", "y", "z"])
  world.add_host(1, 3, ["x", "y"])
  world.add_shift("y", at("09:00"), at("13:00"), 2)
  world.add_shift("x", at("09:00"), at("16:00"), 1)
  world.add_shift("z", at("09:15"), at("13:15"), 3)
  world.people.swap(1, 2)
  _ = world.live_through_day()
  expect world.minutes_waited == 0
}

type Few = Int where 1 <= it <= 4
type Quarters = Int where 0 <= it <= 24
data AnyHost { places: Few, price: Few, has_gusto: Bool }
data AnyShift { starts: Quarters, length: Quarters, size: Few, needs_gusto: Bool }

fn any_office(hosts: [AnyHost], shifts: [AnyShift], seed: u64, is_rough: Bool) -> World {
  var world = World { rng: random.new(seed), is_rough }
  for it in hosts {
    world.add_host(
      it.places,
      it.price,
      if it.has_gusto { ["lacerte", "gusto"] } else { ["lacerte"] },
    )
  }

  for it in shifts {
    starts = at("07:00") + it.starts * 15m
    team: Name = if it.needs_gusto { "gusto" } else { "lacerte" }
    world.add_shift(team, starts, starts + (it.length + 1) * 15m, it.size)
  }

  world
}

test "on a rough day no session is cut off or misplaced, and the bill is exact" (
  hosts: [AnyHost; 3],
  shifts: [AnyShift; 4],
  seed: u64,
) {
  set_time_limit(5m)
  var world = any_office(hosts, shifts, seed, is_rough: true)
  _ = world.live_through_day()
}

test "on any calm day that shows no shortage, nobody waits" (
  hosts: [AnyHost; 3],
  shifts: [AnyShift; 4],
) {
  set_time_limit(5m)
  var world = any_office(hosts, shifts, 0, is_rough: false)
  (_, shortages) = world.foresee()
  _ = world.live_through_day()
  if shortages == 0 { expect world.minutes_waited == 0 }
  expect world.machines.all(it => not it.is_on(at("23:00")))
}

data AnyHang { starts: Quarters, length: Quarters }

fn World.hang_hosts(edit self, hangs: [AnyHang?]) {
  for index, hang in hangs {
    it = hang else continue
    from = at("06:30") + it.starts * 15m
    @machines[index].hang = (from, from + 2m + it.length * 29m)
  }
}

test "whichever hosts won't take logins, nobody goes on waiting unlisted or beside a spare" (
  hosts: [AnyHost; 3],
  shifts: [AnyShift; 4],
  hangs: [AnyHang?; 3],
) {
  set_time_limit(5m)
  var world = any_office(hosts, shifts, 0, is_rough: false)
  world.hang_hosts(hangs)
  _ = world.live_through_day()
  expect world.machines.all(it => not it.is_on(at("23:00")))
}

test "the only host hangs after each start, and is paused after the third" {
  var world = World { rng: random.new(1), is_rough: false }
  world.add_host(1, 1, ["gusto"])
  world.add_shift("gusto", at("07:00"), at("10:00"), 1)
  world.hang_hosts([AnyHang { starts: 0, length: 7 }])
  expect world.live_through_day() == 3 and world.machines[0].failures == 3
}

test "on a rough day with hosts that won't take logins, sessions are safe and the bill is exact" (
  hosts: [AnyHost; 3],
  shifts: [AnyShift; 4],
  hangs: [AnyHang?; 3],
  seed: u64,
) {
  set_time_limit(5m)
  var world = any_office(hosts, shifts, seed, is_rough: true)
  world.hang_hosts(hangs)
  _ = world.live_through_day()
}

test "hosts that hang after every start don't take turns ahead of a dearer, sound one" {
  var world = World { rng: random.new(1), is_rough: false }
  for price in [1, 1, 1, 1, 2] { world.add_host(2, price, ["lacerte"]) }
  for index in 0..4 { world.machines[index].hang = (at("06:00"), at("23:00")) }
  world.add_shift("lacerte", at("09:00"), at("17:00"), 1)
  _ = world.live_through_day()

  // Each is tried once, for a quarter of an hour.
  expect world.minutes_waited <= 60
}

test "whatever goes wrong with the cheaper hosts' starts, each delays a shift only once" (
  flaws: [Flaw; 5],
  starts: Quarters,
) {
  set_time_limit(5m)
  var world = World { rng: random.new(1), is_rough: false }
  for price in [1, 1, 1, 1, 1, 2] { world.add_host(2, price, ["lacerte"]) }
  for index, flaw in flaws { world.machines[index].flaw = flaw }
  world.add_shift("lacerte", at("07:00") + starts * 15m, at("21:00"), 1)
  _ = world.live_through_day()

  // Each has its ten minutes, three to open, and then as long as another start would take.
  expect world.minutes_waited <= flaws.size * 25
}

type Minutes = Int where 0 <= it <= 8
type HalfMinutes = Int where -4 <= it <= 4
data AnyTiming { clock_error: HalfMinutes, lag: Minutes }

test "with wrong clocks and a provider that lags, sessions are safe and the bill is exact" (
  hosts: [AnyHost; 3],
  shifts: [AnyShift; 4],
  timings: [AnyTiming; 3],
  seed: u64,
) {
  set_time_limit(5m)
  var world = any_office(hosts, shifts, seed, is_rough: true)
  for index, timing in timings {
    world.machines[index].clock_error = timing.clock_error * 30s
    world.machines[index].lag = timing.lag * 1m
  }

  _ = world.live_through_day()
}
