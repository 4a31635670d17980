// The stored data, and the rules that every change to it has to pass.
import error
import time { Date }
import server/saved_state { Tx }
import server/store
import ./absence { Absence, Leave }
import ./access
import ./billing { Rental }
import ./host { Host }
import ./outages { Outages }
import ./pattern { Pattern }
import ./report { Report }
import ./schedule { Shift, Staffing, Team }
import ./terms { Name, Software }

pub type State {
  pub teams: store.Table<Text, Team> = store.Table(),                                  // by name
  pub shifts: store.Table<Text, Shift, store.InMemory, ShiftIndexes> = store.Table(),  // by id
  pub hosts: store.Table<Text, Host> = store.Table(),                                  // by name

  // The hash of each host's key, by the host's name.
  pub host_keys: store.Table<Text, Text, store.InMemory, KeyIndexes> = store.Table(),

  // Every rental but each host's latest, which is in its Host. The key is the host and the start.
  pub past_rentals: store.Table<(Text, Moment), Rental> = store.Table(),

  // By id. No shift stores who is away from it, so an absence never has to edit one.
  pub absences: store.Table<Text, Absence, store.InMemory, AbsenceIndexes> = store.Table(),

  pub patterns: store.Table<Text, Pattern> = store.Table(),  // by name

  // Where each of the patterns' shifts came from, by the shift's id. A row outlasts a shift that a
  // manager deletes, so that its day gets no other.
  pub origins: store.Table<Text, Origin, store.InMemory, OriginIndexes> = store.Table(),

  pub readonly outages: Outages = Outages(),
}

// `day` is the local date on which the pattern started the shift.
pub data Origin { pattern: Text, day: Date, is_changed_by_hand: Bool = false }

pub State is store.Tables { outages as store.flat }

pub fn State.new() -> State { State {} }

pub data ShiftIndexes { starts: store.Index<Moment> }

ShiftIndexes is store.Indexes<Text, Shift> {
  fn add_keys(edit self, _id: Text, shift: Shift) { @starts.add(shift.starts) }
}

pub data AbsenceIndexes { starts: store.Index<Moment> }

AbsenceIndexes is store.Indexes<Text, Absence> {
  fn add_keys(edit self, _id: Text, away: Absence) { @starts.add(away.starts) }
}

pub data OriginIndexes { day: store.Index<(Text, Date)> }

OriginIndexes is store.Indexes<Text, Origin> {
  fn add_keys(edit self, _id: Text, origin: Origin) {
    @day.add_unique((origin.pattern, origin.day))
  }
}

pub data KeyIndexes { hash: store.Index<Text> }

KeyIndexes is store.Indexes<Text, Text> {
  fn add_keys(edit self, _host: Text, hash: Text) { @hash.add_unique(hash) }
}

pub const database = saved_state.Database<State>.new()

// Returns the ids of the shifts that start from `from` until `to`, in that order. Callers read the
// rows in place, since copying their people would take longer than most uses of them.
fn State.shifts_starting(self, from: Moment, to: Moment) -> List<Text> {
  claim every id: Text {
    result.has(id) == (@shifts.row(id) is some(shift) and from <= shift.starts < to)
  }

  claim every j in 0..result.size {
    every i in 0..j {
      @shifts.row(result[i]) is some(a)
        and @shifts.row(result[j]) is some(b)
        and a.starts <= b.starts
    }
  }

  @shifts.all_by(it => it.starts).from(from).before(to).keys()
}

// Returns the absences that bear on shifts which start from `from` until `to`.
pub fn State.leave_during(self, from: Moment, to: Moment) -> Leave {
  claim every person: Text {
    every starts: Moment {
      if from <= starts < to { result.excuses(person, starts) == @is_away(person, starts) }
    }
  }

  var leave = Leave {}
  nearby = @absences.all_by(it => it.starts).from(from - absence.longest).before(to).values()
  for done, away in nearby {
    invariant every person: Text {
      every starts: Moment {
        if from <= starts {
          leave.excuses(person, starts) == any it in nearby[..done] { it.excuses(person, starts) }
        }
      }
    }

    if away.ends > from { leave.add(away) }
  }

  leave
}

// **Someone is away from every shift of theirs that starts during one of their absences.**
pub spec fn State.is_away(self, person: Str, starts: Moment) -> Bool {
  any id: Text {
    @absences.row(id) is some(away) and away.excuses(person, starts)
  }
}

// **It's as if a manager had taken those who are away off the shift,** or deleted it if that's all
// of them.
pub spec fn State.staffing(self, id: Str) -> Staffing? {
  Shift { team, starts, ends, people } = try @shifts.row(id)
  present = people.filter(person => not @is_away(person, starts))
  if present.is_empty() { none } else { Staffing { team, starts, ends, people: present } }
}

// Returns the shifts that are under way at some time from `from` until `to`, each with its id and
// without those who are away, in the order that they start.
pub fn State.staffing_during(self, from: Moment, to: Moment) -> List<(Text, Staffing)> {
  claim every (id, shift) in result {
    @staffing(id) == shift and shift.starts < to and shift.ends > from
  }

  claim every id: Text {
    if @staffing(id) is some(shift) and shift.starts < to and shift.ends > from {
      result.has((id, shift))
    }
  }

  claim schedule.is_in_order(result)

  earliest = from - schedule.longest_shift
  leave = @leave_during(earliest, to)
  var found = List<(Text, Staffing)>()
  ids = @shifts_starting(earliest, to)
  for done, id in ids {
    invariant every it in ids[..done] {
      if @staffing(it) is some(shift) and shift.ends > from { found.has((it, shift)) }
    }

    invariant every (_, shift) in found {
      every later in ids[done..] { @shifts.row(later) is some(it) and shift.starts <= it.starts }
    }

    staffed =
      @shifts.read(id, shift => if shift.ends > from { leave.staffing(shift) } else { none })
    if staffed is some(some(shift)) { found.push((id, shift)) }
  }

  found
}

// Returns whether someone may have a new session now, for a shift of this team.
fn State.expects(self, person: Str, team: Str, now: Moment) -> Bool {
  claim result == any id: Text {
    @staffing(id) is some(shift) and shift.team == team and shift.expects(person, now)
  }

  nearby = @staffing_during(now, now + schedule.early_arrival + 1us)
  nearby.any(((_, shift)) => shift.team == team and shift.expects(person, now))
}

// Returns one of a shift's people who is on another at the same time, even if they're away.
pub fn State.double_booked(self, id: Str, shift: Shift) -> Name? {
  claim (result is not none) == @has_clash(id, shift)

  people = Set.of(shift.people)
  nearby = @shifts_starting(shift.starts - schedule.longest_shift, shift.ends)
  for done, other_id in nearby {
    invariant every it in nearby[..done] {
      it == id or (@shifts.row(it) is some(other) and not shift.clashes_with(other))
    }

    if other_id == id { continue }
    on_both = @shifts.read(other_id, other => {
      if other.ends <= shift.starts { return none }
      other.people.first_where(person => people.has(person)).map(person => Name(person))
    })

    if on_both is some(some(person)) { return person }
  }

  none
}

pub spec fn State.has_clash(self, id: Str, shift: Shift) -> Bool {
  any other_id: Text {
    other_id != id and @shifts.row(other_id) is some(other) and shift.clashes_with(other)
  }
}

// This bounds the work of planning, which each host's report waits for.
const max_shifts_a_day = 100

// Returns whether too many shifts start on the same day as this time, in UTC.
pub fn State.is_day_overfull(self, starts: Moment) -> Bool {
  midnight = starts.round_down(24h)
  @shifts.all_by(it => it.starts).from(midnight).before(midnight + 24h).count() > max_shifts_a_day
}

// Returns the origins of a pattern's shifts, each with the shift's id, in the order of their days.
pub fn State.origins_of(self, name: Str) -> List<(Text, Origin)> {
  claim every (id, origin) in result { @origins.row(id) == origin and origin.pattern == name }
  claim every id: Text {
    if @origins.row(id) is some(origin) and origin.pattern == name { result.has((id, origin)) }
  }

  @origins.all_by(it => it.day).under(name).to_list()
}

// Returns whether a pattern has to leave one of its shifts alone.
pub fn State.is_kept(self, id: Str, now: Moment) -> Bool {
  @is_changed_by_hand(id) or (@shifts.get(id) is some(shift) and shift.starts <= now)
}

fn State.is_changed_by_hand(self, id: Str) -> Bool {
  @origins.get(id) is some(origin) and origin.is_changed_by_hand
}

// Keeps a shift's pattern, if it has one, from touching that day again.
pub fn State.note_change_by_hand(edit self, id: Str) {
  _ = @origins.update(id, origin => { origin.is_changed_by_hand = true })
}

pub fn State.host_with_key(self, hash: Str) -> Text? {
  (name, _) = try @host_keys.find(it => it.hash, hash)
  name
}

// Returns every rental that a host has had by now, oldest first.
pub fn State.rentals_of(self, name: Str, now: Moment) -> List<Rental> {
  claim result == @charged_rentals(name, now)

  rows = @past_rentals.all().under(name).to_list()
  spec filed = @past_rentals.entries().filter((((owner, _), _)) => owner == name)
  prove every row in rows { row.0.0 == name and @past_rentals.row(row.0) == row.1 }
  prove every row in rows { @past_rentals.entries().has(row) }
  prove every row in rows { filed.has(row) }
  prove every row in filed { rows.has(row) }
  prove @past_rentals.entries().strictly_sorted((a, b) => a.0 < b.0)
  prove filed.strictly_sorted((a, b) => a.0 < b.0)
  prove rows.strictly_sorted((a, b) => a.0 < b.0)
  proof same_members_sorted(rows, filed, (a, b) => a.0 < b.0)
  var rentals = rows.map(((_, past)) => past)
  if @hosts.get(name) is some(machine) { rentals.append(machine.latest_rentals(now)) }
  rentals
}

// Each row that's filed under the host's name, and then the host's own.
pub spec fn State.charged_rentals(self, name: Str, now: Moment) -> [Rental] {
  past = @past_rentals.entries().filter((((owner, _), _)) => owner == name).map(((_, past)) => past)
  if @hosts.row(name) is some(machine) { past + machine.latest_rentals(now) } else { past }
}

pub fn State.record_report(edit self, name: Str, news: Report, now: Moment) {
  claim if succeeds {
    (old @hosts).row(name) is some(before)
      and @hosts.row(name) is some(after)
      and after.report == news
      and host.is_billed_as_reported(before, news, now, after)
      and host.opening_follows(before, after)
      and host.log_offs_follow(before, news, now, after)
  }

  var machine = @hosts.get(name) else panic("a host is never removed")
  if machine.record(news, now) is some(past) { @past_rentals.insert((name, past.started), past) }
  @hosts.put(name, machine)
  @outages.note_report(now)
}

pub fn State.software_of(self, team: Str) -> Software {
  (@teams.get(team) else panic("every shift has a team")).software
}

pub State is saved_state.Stored {
  // A key may be replaced while a request that used it is still running.
  fn check_caller(self, user: saved_state.AppUser, _now: Moment) {
    hash = user.key_hash else return
    if @host_with_key(hash) is none { fail error.new(401, code: "key_revoked") }
  }

  fn rules(before: State, after: State, edit tx: Tx) {
    // A new table won't compile until it's listed here.
    State {
      teams,
      shifts,
      hosts,
      host_keys,
      past_rentals,
      absences,
      patterns,
      origins,
      outages: _,
    } = after

    same_schedule = teams.all_changes(before.teams, (_, _, _) => false)
      and shifts.all_changes(before.shifts, (_, _, _) => false)
      and absences.all_changes(before.absences, (_, _, _) => false)
      and patterns.all_changes(before.patterns, (_, _, _) => false)
      and origins.all_changes(before.origins, (_, _, _) => false)
    by_manager = tx.role == access.manager_role
    tx.guard_rule("only a manager changes the schedule", by_manager or same_schedule)

    teams_exist = shifts.all_new_values(before.shifts, shift => shift.team, name => teams.has(name))
      and teams.all_changes(before.teams, (_, _, team) => team is not none)
    tx.guard_rule("every shift has a team", teams_exist)

    // So the shift that someone is on, and their team, are never in doubt.
    one_at_a_time = shifts.all_changes(before.shifts, (id, _, shift) => {
      after.double_booked(id, shift else return true) is none
    })

    kept_apart = tx.keeps_rule("nobody is on two shifts at once", one_at_a_time)
    proved require kept_apart

    only_by_hand = shifts.all_changes(before.shifts, (id, _, _) => {
      not (before.origins.has(id) and before.is_kept(id, tx.now)) or after.is_changed_by_hand(id)
    })

    tx.guard_rule("a shift that its pattern has to keep is only changed by hand", only_by_hand)

    remembered = origins.all_changes(before.origins, (_, was, _) => {
      earlier = was else return true
      not (earlier.is_changed_by_hand and patterns.has(earlier.pattern))
    })

    tx.guard_rule("a pattern never forgets a change by hand", remembered)

    same_hosts =
      hosts.all_changes(before.hosts, (_, was, machine) => { was?.settings == machine?.settings })

    same_keys = host_keys.all_changes(before.host_keys, (_, _, _) => false)
    tx.guard_rule("only a manager sets a host up", by_manager or (same_hosts and same_keys))

    own_reports = hosts.all_changes(before.hosts, (name, was, machine) => {
      was?.report == machine?.report or tx.user_id == access.agent_id(name)
    })

    tx.guard_rule("a host reports only for itself", own_reports)

    well_asked = hosts.all_changes(before.hosts, (_, was, machine) => {
      (machine else return true).log_offs.all(asked => {
        (by_manager and asked.asked_at == tx.now)
          or (was is some(earlier) and earlier.log_offs.has(asked))
      })
    })

    tx.guard_rule("only a manager asks for a log-off, and only as of now", well_asked)

    well_placed = hosts.all_changes(before.hosts, (_, was, machine) => {
      (machine else return true).holds.all(hold => {
        earlier = was else return false
        earlier.holds.has(hold)
          or (teams.get(hold.team) is some(team)
            and earlier.can_take(hold.person, team.software, tx.now))
      })
    })

    kept_places = tx.keeps_rule("a place is only held on a host that can take it", well_placed)
    proved require kept_places

    own_team = hosts.all_changes(before.hosts, (_, was, machine) => {
      (machine else return true).holds.all(hold => {
        (was is some(earlier) and earlier.holds.has(hold))
          or before.expects(hold.person, hold.team, tx.now)
      })
    })

    kept_teams = tx.keeps_rule("a place is only held for someone's own team", own_team)
    proved require kept_teams

    none_lost = past_rentals.all_old_rows(before.past_rentals, _ => false)
      and hosts.all_changes(before.hosts, (name, was, machine) => {
        earlier = was?.rental else return true
        later = machine?.rental else return false
        if later.started == earlier.started { return later.continues(earlier) }
        past_rentals.get((name, earlier.started)) is some(past)
          and past.continues(earlier)
          and not past.is_running
          and past.until <= later.started
      })

    kept_rentals = tx.keeps_rule("a rental is never lost, shortened or overlapped", none_lost)
    proved require kept_rentals

    // With the rule above, this keeps each rental in exactly one place.
    none_added = past_rentals.all_changes(before.past_rentals, ((name, started), _, past) => {
      past?.started == started
        and before.hosts.get(name)?.rental?.started == started
        and hosts.get(name)?.rental?.started != started
    })

    kept_once = tx.keeps_rule("a rental is only filed away as it's replaced", none_added)
    proved require kept_once
  }
}
