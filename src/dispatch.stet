// Acts on the plan. Each function here runs inside one change, so what it checks is still true
// when it's saved.
import ./host { Hold, Host, Order }
import ./outlook { Duty, Outlook }
import ./report { Report }
import ./schedule { Staffing }
import ./state { State }
import ./supply { Booking }
import ./terms { Software, is_time }

// Takes in a host's report, and returns the host with the order that answers it.
pub fn answer(edit state: State, name: Str, news: Report, now: Moment) -> Host {
  claim if succeeds and result.order is :stop { news.sessions.is_empty() }

  // The host that's stored has taken in this report, and the other hosts are left alone.
  claim state.hosts.differs_only_at(old state.hosts, name)
  claim if succeeds {
    state.hosts.row(name) == result
      and (old state.hosts).row(name) is some(before)
      and host.is_billed_as_reported(before, news, now, result)
      and host.opening_follows(before, result)
      and host.log_offs_follow(before, news, now, result)
  }

  // **A host that nobody needs stays on for the hour that's been paid for,** whatever the plan
  // says.
  claim if succeeds
      and (old state.hosts).row(name)?.order != some(:stop)
      and not result.settings.is_retired
      and news.sessions.is_empty()
      and minute_of_rental(result, now) is some(minute)
      and minute < 55 {
    result.order is :prepare | :accept
  }

  // **It stops before the next,** and then stays off. A session that's being logged off is no
  // reason to keep it open.
  claim if succeeds
      and is_time(now)
      and (every login in news.sessions { result.has_request(login, now) })
      and result.holds.is_empty() {
    is_unpaid = if minute_of_rental(result, now) is some(minute) {
      minute >= 55
    } else {
      news.phase is :off and (old state.hosts).row(name)?.order != some(:prepare)
    }

    if is_unpaid and not has_work_soon(old state, result, now) {
      result.order == if news.is_vacant() { Order.stop } else { Order.drain }
    }
  }

  // **A closed host in service is never told to drain while it has a session that isn't being
  // logged off.** It can't be stopped, so its agent could never open it again.
  claim if succeeds
      and result.is_closed()
      and not result.settings.is_retired
      and any login in news.sessions { not result.has_request(login, now) } {
    result.order is :accept
  }

  state.record_report(name, news, now)
  view = outlook.survey(state, now, now)
  is_needed = view.needs(name, now)
  var machine = state.hosts.get(name) else panic("a host is never removed")
  prove if is_time(now) and machine.may_stop(now) and is_needed {
    has_work_soon(state, machine, now)
  }

  prove machine.lasting_sessions(now).is_empty()
    or not every login in news.sessions { machine.has_request(login, now) }

  machine.give_order(is_needed, now)
  state.hosts.put(name, machine)
  machine
}

spec fn minute_of_rental(machine: Host, now: Moment) -> Int? {
  current = try machine.rental
  if current.is_running and current.started <= now {
    host.minute_of_hour(current.started, now)
  } else {
    none
  }
}

// A shift that the host has the software for is under way, or starts within its startup time and
// ten minutes: the five that are left of its hour, and a margin.
spec fn has_work_soon(state: State, machine: Host, now: Moment) -> Bool {
  any id: Text {
    state.staffing(id) is some(shift)
      and shift.starts - machine.startup() - 10m < now < shift.ends
      and state.teams.row(shift.team) is some(team)
      and outlook.has_all(machine, team.software)
  }
}

// `held_until` is none if the person already has a session on that host.
pub data Placement { host: Text, held_until: Moment? }

pub type Refusal = no_shift | no_room

// Says which host a person should connect to, and holds a place there for a new session.
pub fn place(edit state: State, person: Str, now: Moment) -> Placement {
  // **A new session goes only to a host that can take it, with the software of the person's own
  // team.** That's the team of the shift that they're on, or else of one that they're about to
  // start.
  claim if succeeds and result.held_until is some(expires) {
    any id: Text {
      (old state).staffing(id) is some(shift)
        and shift.expects(person, now)
        and (shift.starts <= now or not is_on_shift(old state, person, now))
        and suits(old state, result.host, person, shift, now)
        and state.hosts.row(result.host) is some(machine)
        and machine.holds.has(Hold { person, team: shift.team, expires })
    }
  }

  // Anyone else who is sent to a host has a session there.
  claim if succeeds and result.held_until is none {
    state.hosts.row(result.host) is some(machine) and machine.sessions().has(person)
  }

  // **They aren't then logged off from it.**
  claim if succeeds and result.held_until is none {
    state.hosts.row(result.host) is some(machine) and not machine.has_request(person, now)
  }

  // **Nobody on a shift is turned away while a host that suits them has a free place.**
  claim if fails and is_on_shift(old state, person, now) {
    any id: Text {
      (old state).staffing(id) is some(shift)
        and shift.is_worked_by(person, now)
        and every name: Text { not suits(old state, name, person, shift, now) }
    }
  }

  // Nor are they sent back to a session that lacks their software.
  claim if succeeds and result.held_until is none and is_on_shift(old state, person, now) {
    any id: Text {
      (old state).staffing(id) is some(shift)
        and shift.is_worked_by(person, now)
        and (is_equipped(old state, result.host, shift)
          or every name: Text { not suits(old state, name, person, shift, now) })
    }
  }

  // **Nobody is refused while they have a session on a host that isn't silent,** or that's only
  // silent because of an outage.
  claim if fails {
    every name: Text { not has_session(old state, name, person, now) }
  }

  // Nor do they get a second session, if that host has their software.
  claim if succeeds and result.held_until is not none {
    any id: Text {
      (old state).staffing(id) is some(shift)
        and shift.expects(person, now)
        and (shift.starts <= now or not is_on_shift(old state, person, now))
        and every name: Text {
          not (has_session(old state, name, person, now) and is_equipped(old state, name, shift))
        }
    }
  }

  view = outlook.survey(state, now, now)
  current = view.duty_of(person, now)
  needs: Software = if current is some(duty) { state.software_of(duty.team) } else { [] }

  // Going back to an open session needs no place and no shift, and works on a draining host.
  theirs = hosts_to_return_to(state, view, person, now)
  if theirs.first_where(at => view.machines[at].has_software(needs)) is some(at) {
    return send_back(edit state, view.plan.hosts[at].name, person, now)
  }

  duty = current else fail Refusal.no_shift
  prove state.staffing(duty.shift) is some(shift)
    and shift.expects(person, now)
    and (shift.starts <= now or not is_on_shift(state, person, now))
    and every name: Text {
      not (has_session(state, name, person, now) and is_equipped(state, name, shift))
    }

  chosen = choose_host(view, person, duty, needs, now) else {
    // A session that lacks some of their software is better than none.
    at = theirs.first() else fail Refusal.no_room
    return send_back(edit state, view.plan.hosts[at].name, person, now)
  }

  name = view.plan.hosts[chosen].name
  var machine = state.hosts.get(name) else panic("the plan's hosts are the state's")

  // allow(slow-guard): the choice was made on the plan's copy, and this checks the stored host.
  hold = machine.hold_place(person, duty.team, needs, now)
  state.hosts.put(name, machine)
  Placement { host: name, held_until: hold.expires }
}

// Someone who goes back to their session hasn't forgotten it, so they mustn't be logged off.
fn send_back(edit state: State, name: Str, person: Str, now: Moment) -> Placement {
  var machine = state.hosts.get(name) else panic("the plan's hosts are the state's")
  if machine.is_logging_off(person, now) {
    machine.cancel_log_off(person)
    state.hosts.put(name, machine)
  }

  Placement { host: name, held_until: none }
}

spec fn is_on_shift(state: State, person: Str, now: Moment) -> Bool {
  any id: Text {
    state.staffing(id) is some(shift) and shift.is_worked_by(person, now)
  }
}

// Only a machine that's on can report a session.
spec fn has_session(state: State, name: Str, person: Str, now: Moment) -> Bool {
  state.hosts.row(name) is some(machine)
    and machine.phase() is not :off
    and machine.sessions().has(person)
    and (not machine.is_silent(now) or state.outages.trusts_sessions(machine, now))
}

spec fn is_equipped(state: State, name: Str, shift: Staffing) -> Bool {
  state.teams.row(shift.team) is some(team)
    and state.hosts.row(name) is some(machine)
    and machine.has_software(team.software)
}

spec fn suits(state: State, name: Str, person: Str, shift: Staffing, now: Moment) -> Bool {
  state.teams.row(shift.team) is some(team)
    and state.hosts.row(name) is some(machine)
    and machine.can_take(person, team.software, now)
}

// Returns the hosts on which someone has a session that they can be sent back to. Any that have yet
// to report after an outage come last.
fn hosts_to_return_to(state: State, view: Outlook, person: Str, now: Moment) -> List<Size> {
  proved require view.has_hosts_of(state)

  claim every at in result {
    at < view.machines.size and view.machines[at].sessions().has(person)
  }

  claim every name: Text {
    if has_session(state, name, person, now) {
      any at in result { view.plan.hosts[at].name == name }
    }
  }

  var found = List<Size>()
  for at, machine in view.machines {
    invariant every i, it in view.machines[..at] {
      found.has(i) or not (state.outages.trusts_sessions(it, now) and it.sessions().has(person))
    }

    if state.outages.trusts_sessions(machine, now) and machine.sessions().has(person) {
      found.push(at)
    }
  }

  found.sorted_by(at => view.machines[at].is_silent(now))
}

// Someone who is early only gets a place that was meant for their shift. Any other might keep a
// host on for hours, or be the one that another team needs.
fn choose_host(view: Outlook, person: Str, duty: Duty, needs: Software, now: Moment) -> Size? {
  claim if result is some(at) { view.machines[at].can_take(person, needs, now) }

  // **Nobody on a shift is turned away while there's room.**
  claim if duty.starts <= now and result is none {
    every machine in view.machines { not machine.can_take(person, needs, now) }
  }

  var open = List<Size>()
  for at, machine in view.machines {
    invariant every i in open { i < at and view.machines[i].can_take(person, needs, now) }

    if machine.can_take(person, needs, now) { open.push(at) }
  }

  held = open.filter(at => view.machines[at].holds.any(hold => hold.person == person))
  if held.first() is some(at) { return at }

  booked = view.plan.bookings_of(duty.shift).filter(booking => open.has(booking.host))
  if now < duty.starts {
    return booked.first_where(booking => has_place_over(view, booking))?.host
  }

  // The hosts that were booked for their shift come first, but those may not be open yet.
  open.sort_by(at => {
    turn = booked.find_where(booking => booking.host == at) else booked.size
    (turn, view.plan.hosts[at].finish_gap(now, duty.ends))
  })

  view.least_harmful(open, duty, now) else open.first()
}

// Returns whether a booking's host has a free place besides those that are kept for earlier ones.
fn has_place_over(view: Outlook, booking: Booking) -> Bool {
  machine = view.machines[booking.host]
  kept = view.plan.booked_before(booking.host, booking.from)
  machine.occupants().size + kept < machine.settings.places
}
