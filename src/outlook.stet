// Turns the stored shifts and reports into what the planner needs, and makes a plan. A shift is
// always a `Staffing`, which leaves out anyone who is away, and a session that's being logged off
// counts as over.
//
// The guesses at when open sessions will end, and starts that are under way will finish, are
// here. Those about a run that's being planned are `margin`, `shutdown` and `likely_from` in
// supply.stet.
part proofs/outlook

import ./host { Host }
import ./planner { Plan, Pools }
import ./room { Wish }
import ./schedule { Staffing }
import ./state { State }
import ./supply { Demand, Run, Supply }
import ./terms { Name, is_time }

// The longest that something overdue is expected to go on for.
const longest_overrun = 1h

pub data Outlook {
  plan: Plan,
  machines: List<Host>,    // in the order of the plan's hosts
  unbooked: List<Supply>,  // those hosts before anyone was booked
  pools: Pools,
  demands: List<Demand>,
  duties: Map<Text, Duty>,  // by person
}

// The shift that someone is on or about to start, or else the one that they last finished.
pub data Duty { shift: Text, team: Text, starts: Moment, ends: Moment }

// No later shift can need a host yet: a startup and a paid hour each last an hour at most.
const lookahead = 130m

// Plans every shift that decides what the hosts do from now until `horizon`.
pub fn survey(state: State, now: Moment, horizon: Moment) -> Outlook {
  claim result.has_hosts_of(state)

  // Each duty is a stored shift of that person's, and everyone who is due on a shift has one.
  claim every person, duty in result.duties {
    state.staffing(duty.shift) is some(shift) and duty.is_of(shift, person, now)
  }

  claim every id: Text {
    if horizon >= now and state.staffing(id) is some(shift) { covers(result.duties, shift, now) }
  }

  // **The plan books nobody on a closed or stuck host,** nor on one that's retired or out of touch.
  claim every _, made in result.plan.bookings {
    every booking in made {
      result.machines.get(booking.host) is some(machine)
        and not machine.is_closed()
        and not machine.is_stuck()
        and not machine.settings.is_retired
        and state.outages.is_in_touch(machine, now)
    }
  }

  // The plan is for the stored shifts, and the hosts that have each team's software.
  claim every demand in result.demands {
    state.staffing(demand.shift) is some(shift) and is_demand_of(demand, shift) and shift.ends > now
  }

  claim every team, pool in result.pools { is_pool_of(pool, team, state, result.machines) }
  claim every shift, made in result.plan.bookings {
    every booking in made {
      any demand in result.demands {
        demand.shift == shift and planner.serves(booking, demand, result.pools, now)
      }
    }
  }

  // **A host that may stop is only wanted if it's booked for people who lack a place, and will soon
  // need it.**
  claim every at, machine in result.machines {
    if is_time(now) and machine.may_stop(now) {
      result.plan.hosts[at].is_idle(now, now + 5m)
        or planner.is_booked_soon(
          result.plan.bookings,
          result.demands,
          at,
          machine.startup(),
          now + 5m,
        )
    }
  }

  // **If some of a shift's people get no place, no empty host that could serve them is left off.**
  claim every demand in result.demands {
    if demand.starts < horizon {
      result.plan.bookings.get(demand.shift) is some(made)
        and result.pools.get(demand.team) is some(pool)
        and (made.sum(booking => booking.people) >= demand.people
          or every at in pool { not result.is_left_off(at, state, demand, now) })
    }
  }

  // Every shift asks for a place for each of its people who has none that they can use.
  claim are_in_order(result.demands)
  claim every id: Text {
    if state.staffing(id) is some(shift) and shift.starts < horizon and now < shift.ends {
      any demand in result.demands {
        demand.shift == id and demand.people >= count_unplaced(shift, state, result.machines, now)
      }
    }
  }

  until = horizon + lookahead
  shifts = state.staffing_during(now - longest_overrun, until + schedule.longest_shift)
  duties = duties_at(shifts, now)

  rows = state.hosts.all().to_list().filter(((_, machine)) => not machine.is_gone())
  machines = rows.map(((_, machine)) => machine)
  pools = pools_for(state, shifts, machines)
  var stays = stays_at(state, machines, duties, now)
  carry_over(edit stays, shifts, pools, now)

  var hosts = List<Supply>()
  for done, (name, machine) in rows {
    invariant hosts.size == done
    invariant every at, it in machines[..done] {
      hosts[at].name == rows[at].0
        and is_supply_of(hosts[at], it, state.outages.is_in_touch(it, now))
    }

    invariant every at, it in machines[..done] { is_idle_if_it_may_stop(hosts[at], it, now) }
    invariant every at, it in machines[..done] {
      is_offered_at_once(hosts[at], it, state.outages.is_in_touch(it, now), now)
    }

    is_in_touch = state.outages.is_in_touch(machine, now)
    hosts.push(supply_of(name, machine, is_in_touch, duties, stays, now))
  }

  demands = shifts.filter_map(((id, shift)) => {
    if shift.ends <= now { return none }
    people = shift.people.size - count_placed(shift, planner.pool_of(pools, shift.team), stays)
    Demand { shift: id, team: shift.team, starts: shift.starts, ends: shift.ends, people }
  })

  Outlook {
    plan: planner.plan(hosts, pools, demands, now, until),
    machines,
    unbooked: hosts,
    pools,
    demands,
    duties,
  }
}

// It has each stored host as it is, apart from those that are retired and off.
pub spec fn Outlook.has_hosts_of(self, state: State) -> Bool {
  @machines.size == @plan.hosts.size
    and (every at, machine in @machines { state.hosts.row(@plan.hosts[at].name) == machine })
    and every (name, machine) in state.hosts.entries() {
      (machine.settings.is_retired and machine.phase() is :off)
        or any at in 0..@machines.size { @plan.hosts[at].name == name }
    }
}

// The host is in service and could be ready before the shift ends, but the plan never has it on.
spec fn Outlook.is_left_off(self, at: Int, state: State, demand: Demand, now: Moment) -> Bool {
  @machines.get(at) is some(machine)
    and @plan.hosts.get(at) is some(planned)
    and planned.runs.is_empty()
    and is_free_to_start(machine, state.outages.is_in_touch(machine, now), now)
    and now + machine.startup() < demand.ends
}

spec fn is_free_to_start(machine: Host, is_in_touch: Bool, now: Moment) -> Bool {
  is_time(now)
    and is_in_touch
    and not machine.settings.is_retired
    and machine.phase() is :off
    and not machine.is_paused()
    and machine.sessions().is_empty()
    and machine.holds.is_empty()
}

pub spec fn are_in_order(demands: [Demand]) -> Bool {
  every j in 0..demands.size {
    every i in 0..j { demands[i].starts <= demands[j].starts }
  }
}

spec fn count_unplaced(shift: Staffing, state: State, machines: [Host], now: Moment) -> Int {
  shift.people.size - shift.people.count(person => has_place(person, state, machines, now))
}

// They have a session that isn't being logged off, or a place that's held on a host that isn't
// closed.
spec fn has_place(person: Str, state: State, machines: [Host], now: Moment) -> Bool {
  opaque
  any machine in machines {
    state.outages.is_in_touch(machine, now)
      and (machine.lasting_sessions(now).has(person)
        or (not machine.is_closed() and any hold in machine.holds { hold.person == person }))
  }
}

pub spec fn is_demand_of(demand: Demand, shift: Staffing) -> Bool {
  demand.team == shift.team and demand.starts == shift.starts and demand.ends == shift.ends
}

pub spec fn is_pool_of(pool: [Size], name: Str, state: State, machines: [Host]) -> Bool {
  state.teams.row(name) is some(team)
    and every at in 0..machines.size { pool.has(at) == has_all(machines[at], team.software) }
}

pub spec fn has_all(machine: Host, software: [Name]) -> Bool {
  every name in software { is_installed(machine, name) }
}

spec fn is_installed(machine: Host, name: Str) -> Bool {
  machine.report is some(latest) and any it in latest.software { it == name }
}

// Returns the shift that someone is on, or is about to start.
pub fn Outlook.duty_of(self, person: Str, now: Moment) -> Duty? {
  duty = try @duties.get(person)
  if duty.ends > now { duty } else { none }
}

// Returns whether a host should be on: someone is working a shift there, or is booked to.
pub fn Outlook.needs(self, name: Str, now: Moment) -> Bool {
  proved require @machines.size == @plan.hosts.size
  claim if result {
    any at in 0..@plan.hosts.size {
      @plan.hosts[at].name == name
        and (not @plan.hosts[at].is_idle(now, now + 5m) or not @machines[at].may_stop(now))
    }
  }

  at = @plan.hosts.find_where(it => it.name == name) else return false
  @plan.hosts[at].runs.any(run => run.is_booked and run.started <= now)
    or @machines[at].lasting_sessions(now).any(person => @duty_of(person, now) is not none)
}

// Returns the first of these open hosts where a newcomer would keep no other shift waiting. Failing
// that, it's the first where they'd only be kept waiting for a host to open, or else to start.
pub fn Outlook.least_harmful(self, open: [Size], duty: Duty, now: Moment) -> Size? {
  claim if result is some(at) { open.has(at) }

  pools = planner.as_sets(@pools)
  overlapping = @demands.filter(it => it.starts < duty.ends)
  rivals = room.rivals_of(duty.team, overlapping, pools)
  rivals.least_harmful(@unbooked, _ => open.map(at => Wish {
    host: at,
    from: now,
    people: 1,
  }))?.host
}

// `shifts` is in the order that they start, and nobody is on two at once.
fn duties_at(shifts: [(Text, Staffing)], now: Moment) -> Map<Text, Duty> {
  proved require schedule.is_in_order(shifts)

  claim every person, duty in result {
    any (id, shift) in shifts { duty.shift == id and duty.is_of(shift, person, now) }
  }

  claim every (_, shift) in shifts { covers(result, shift, now) }

  var duties = Map<Text, Duty>()
  for done, (id, shift) in shifts {
    invariant every person, duty in duties {
      any (key, it) in shifts[..done] { duty.shift == key and duty.is_of(it, person, now) }
    }

    invariant every (_, it) in shifts[..done] { covers(duties, it, now) }

    if shift.starts - schedule.early_arrival > now { break }
    for listed, person in shift.people {
      invariant every (_, it) in shifts[..done] { covers(duties, it, now) }
      invariant if shift.ends > now {
        every name in shift.people[..listed] { has_duty_by(duties, name, shift.starts, now) }
      }

      if duties.get(person) is some(earlier) and earlier.ends > now { continue }
      duties[person] = Duty { shift: id, team: shift.team, starts: shift.starts, ends: shift.ends }
    }
  }

  duties
}

// The shift lists this person, and starts within 15 minutes if it hasn't already.
pub spec fn Duty.is_of(self, shift: Staffing, person: Str, now: Moment) -> Bool {
  shift.lists(person)
    and shift.starts - 15m <= now
    and @team == shift.team
    and @starts == shift.starts
    and @ends == shift.ends
}

// Everyone who is due on the shift has a duty that isn't over. It may be an earlier shift.
pub spec fn covers(duties: Map<Text, Duty>, shift: Staffing, now: Moment) -> Bool {
  if shift.starts - 15m <= now < shift.ends {
    every person in shift.people { has_duty_by(duties, person, shift.starts, now) }
  } else {
    true
  }
}

spec fn has_duty_by(duties: Map<Text, Duty>, person: Str, starts: Moment, now: Moment) -> Bool {
  duties.get(person) is some(duty) and duty.starts <= starts and duty.ends > now
}

// Asking each host about each team would take most of a large plan's time, so this first lists the
// hosts that have each piece of software.
fn pools_for(state: State, shifts: [(Text, Staffing)], machines: [Host]) -> Pools {
  claim every team, pool in result { is_pool_of(pool, team, state, machines) }

  installed = list_installed(machines)
  var pools: Pools = Map()
  for (_, shift) in shifts {
    if pools.has(shift.team) { continue }
    var pool = List.filled_by(machines.size, at => Size(at))
    software = state.software_of(shift.team)
    for done, name in software {
      invariant every at in 0..machines.size {
        pool.has(at) == has_all(machines[at], software[..done])
      }

      if installed.get(name) is some(is_on) { pool.retain(at => is_on[at]) } else { pool.clear() }
    }

    pools[shift.team] = pool
  }

  pools
}

// For each piece of software, returns whether each host has it.
fn list_installed(machines: [Host]) -> Map<Text, List<Bool>> {
  claim every _, is_on in result { is_on.size == machines.size }
  claim every at, machine in machines {
    every name: Text { is_marked(result, name, at) == is_installed(machine, name) }
  }

  var installed = Map<Text, List<Bool>>()
  for at, machine in machines {
    invariant every _, is_on in installed { is_on.size == machines.size }
    invariant every i, it in machines {
      every name: Text {
        is_marked(installed, name, i) == (i < at and is_installed(it, name))
      }
    }

    latest = machine.report else continue
    for done, name in latest.software {
      invariant every _, is_on in installed { is_on.size == machines.size }
      invariant every i, it in machines {
        every other: Text {
          is_marked(installed, other, i)
            == if i == at {
              any listed in latest.software[..done] { listed == other }
            } else {
              i < at and is_installed(it, other)
            }
        }
      }

      installed.get_or_insert_by(name, () => List.filled(machines.size, false))[at] = true
    }
  }

  installed
}

// A place that's held on a closed host is no use, since its person can't log in there.
fn expected_users(machine: Host, now: Moment) -> List<Text> {
  present = machine.lasting_sessions(now)
  if machine.is_closed() { present } else { present + machine.holds.map(hold => hold.person) }
}

// The hosts on which someone has a place, and when they're expected to leave.
data Stay { hosts: List<Size>, until: Moment }

// `pool` is the hosts that have the shift's software.
fn Stay.serves(self, shift: Staffing, pool: [Size]) -> Bool {
  @until >= shift.starts and @hosts.any(at => pool.has(at))
}

// Returns the stay of each person who has a place that they can use, as far as their duty says.
fn stays_at(
  state: State,
  machines: [Host],
  duties: Map<Text, Duty>,
  now: Moment,
) -> Map<Text, Stay> {
  claim every person, _ in result { has_place(person, state, machines, now) }
  claim are_ahead(result, now)

  var stays = Map<Text, Stay>()
  for at, machine in machines {
    if not state.outages.is_in_touch(machine, now) { continue }
    for person in expected_users(machine, now) {
      until = expected_finish(duties.get(person), now)
      stays.get_or_insert(person, Stay { hosts: [], until }).hosts.push(at)
    }
  }

  stays
}

// Someone who is still there when their next shift starts is sent back to their session, so they
// keep their place until that one ends too.
fn carry_over(edit stays: Map<Text, Stay>, shifts: [(Text, Staffing)], pools: Pools, now: Moment) {
  claim every person, _ in stays { (old stays).has(person) }
  claim if are_ahead(old stays, now) { are_ahead(stays, now) }

  for (_, shift) in shifts {
    if shift.ends <= now { continue }
    pool = planner.pool_of(pools, shift.team)
    for person in shift.people {
      edit stay = stays.get(person) else continue
      if stay.serves(shift, pool) { stay.until = max(stay.until, shift.ends) }
    }
  }
}

fn count_placed(shift: Staffing, pool: [Size], stays: Map<Text, Stay>) -> Size {
  claim result <= shift.people.count(person => stays.has(person))

  shift.people.count(person => stays.get(person) is some(stay) and stay.serves(shift, pool))
}

fn supply_of(
  name: Str,
  machine: Host,
  is_in_touch: Bool,
  duties: Map<Text, Duty>,
  stays: Map<Text, Stay>,
  now: Moment,
) -> Supply {
  proved require are_ahead(stays, now)

  claim result.name == name and is_supply_of(result, machine, is_in_touch)
  claim is_idle_if_it_may_stop(result, machine, now)
  claim is_offered_at_once(result, machine, is_in_touch, now)

  // Places that are in use aren't offered as free, unless their sessions are being logged off.
  claim if is_time(now) {
    result.free_at.count(free => free <= now)
      <= max(machine.settings.places - machine.lasting_sessions(now).size, 0)
  }

  settings = machine.settings
  finishes = expected_users(machine, now)
    .map(person => stays.get(person)?.until else expected_finish(duties.get(person), now))
    .sorted()

  takes_newcomers =
    is_in_touch and not settings.is_retired and not machine.is_closed() and not machine.is_stuck()
  places = if takes_newcomers { Size(settings.places) } else { 0 }

  // A paused host has no room to leave for another team, and isn't worth passing another over for.
  next_try = machine.next_try(now)
  empty_from = if machine.is_paused() { next_try + machine.startup() } else { now }

  // With more people than places, a place is only free once the surplus has left too.
  var free_at = List.filled(max(places - finishes.size, 0), empty_from)
  prove if is_time(now) {
    every finish in finishes { finish > now }
  }

  free_at.extend(finishes.last_items(places))

  var runs = List<Run>()
  if current_run(machine, now) is some(run) {
    runs.push(if finishes.last() is some(last) { run.lasting(last) } else { run })
  }

  Supply {
    name,
    price: settings.hourly_price,
    startup: machine.startup(),
    free_at,
    earliest_start: if machine.is_stopping() {
      max(now + supply.shutdown, next_try)
    } else {
      next_try
    },
    runs,
    overdue: machine.overdue(),
    is_open: machine.is_open(),
  }
}

fn current_run(machine: Host, now: Moment) -> Run? {
  if machine.is_stopping() { return none }
  began = try machine.began()
  rental = machine.latest_rentals(now).last_where(it => it.is_running)
  started = rental?.started else now
  Run {
    started,
    ready_at: expected_ready(machine, began, now),
    paid_until: started + max((now - started).round_up(1h), 1h),
    price: if rental is some(current) { current.price } else { machine.settings.hourly_price },
  }
}

// Someone who has stayed past their shift is expected to stay as long again. So a slow logout
// doesn't start another host for the next shift, but real overtime does.
fn expected_finish(duty: Duty?, now: Moment) -> Moment {
  claim result >= now and (result > now or not is_time(now))

  ends = duty?.ends else return now + longest_overrun
  if ends > now { ends } else { now + (now - ends).clamp(1m, longest_overrun) }
}

// A start that's overdue is likewise expected to take as long again, whatever progress it shows.
// Sooner or later another host would be ready first, and the plan turns to that.
fn expected_ready(machine: Host, began: Moment, now: Moment) -> Moment {
  if machine.phase() is :ready { return now }
  due = began + machine.startup()
  estimate = if machine.report is some(latest)
      and latest.phase is :starting
      and latest.progress > 0 {
    machine.heard_at + machine.startup() * (100 - latest.progress) / 100
  } else {
    due
  }

  max(estimate, now + (now - due).clamp(0s, longest_overrun))
}
