// Keeps a pattern's shifts in step with it. A failure may leave edits behind, so each function here
// runs inside one change.
import time { Date }
import ./pattern { Pattern }
import ./schedule { Shift }
import ./state { Origin, State }
import ./terms { Name }

// Each date is the earliest day at fault.
pub type Refusal =
  | unknown_team
  | bad_length(Date)
  | double_booked(Date, Name)
  | too_many_shifts(Date)

// Returns the days, in order, whose shift hasn't ended and was left alone.
pub fn save(
  edit state: State,
  name: Str,
  weekly: Pattern,
  now: Moment,
  new_id: fn() -> Text,
) -> List<Date> {
  // **A save never alters a shift that has started, or undoes what a manager did to one.**
  claim every id: Text {
    is_known = (old state).shifts.row(id) is not none or (old state).origins.row(id) is not none
    if is_known and not is_loose(old state, id, name, now) { is_unchanged(old state, state, id) }
  }

  // Nor does such a shift's day get another, even if the manager deleted it.
  claim every id: Text {
    if state.shifts.row(id) is some(shift) and (old state).shifts.row(id) != shift {
      state.origins.row(id) is some(origin)
        and origin.pattern == name
        and not is_kept_day(old state, name, origin.day, now)
    }
  }

  // **Nobody is on two shifts at once.**
  claim if succeeds {
    every id: Text {
      if state.shifts.row(id) is some(shift) and (old state).shifts.row(id) != shift {
        not state.has_clash(id, shift)
      }
    }
  }

  slots = weekly.slots(now)
  if not state.teams.has(weekly.team) { fail Refusal.unknown_team }
  state.patterns.put(name, weekly)

  old_ids = remove_loose_shifts(edit state, name, now)
  kept = state.origins_of(name)
  var made = List<(Date, Text)>()
  for slot in slots {
    invariant every id: Text {
      state.shifts.row(id) is none
        or state.shifts.row(id) == (old state).shifts.row(id)
        or any (_, it) in made { it == id }
    }

    if kept.any(((_, origin)) => origin.day == slot.day) { continue }
    id = old_ids.get(slot.day) else new_id()
    made.push((slot.day, id))
    if not schedule.is_fair_length(slot.starts, slot.ends) { continue }

    shift = Shift { team: weekly.team, starts: slot.starts, ends: slot.ends, people: weekly.people }
    state.shifts.insert(id, shift)
    state.origins.insert(id, Origin { pattern: name, day: slot.day })
  }

  // These wait until every shift is in, since a day may be at fault because of the next.
  for done, (day, id) in made {
    invariant every (_, it) in made[..done] {
      state.shifts.row(it) is some(shift) and not state.has_clash(it, shift)
    }

    shift = state.shifts.get(id) else fail Refusal.bad_length(day)
    if state.double_booked(id, shift) is some(person) { fail Refusal.double_booked(day, person) }
    if state.is_day_overfull(shift.starts) { fail Refusal.too_many_shifts(day) }
  }

  kept
    .filter(((id, _)) => state.shifts.get(id) is some(shift) and shift.ends > now)
    .map(((_, origin)) => origin.day)
}

// The shifts that have started or were changed by hand stay, as single ones.
pub fn remove(edit state: State, name: Str, now: Moment) {
  // **Deleting a pattern removes just the shifts that it may still change.**
  claim every id: Text {
    state.shifts.row(id)
      == if is_loose(old state, id, name, now) { none } else { (old state).shifts.row(id) }
  }

  _ = remove_loose_shifts(edit state, name, now)
  for (id, _) in state.origins_of(name) { state.origins.remove(id) }
  state.patterns.remove(name)
}

// Removes the shifts that a pattern may still change, and returns the id that each day's had.
fn remove_loose_shifts(edit state: State, name: Str, now: Moment) -> Map<Date, Text> {
  claim every id: Text {
    if is_loose(old state, id, name, now) {
      state.shifts.row(id) is none and state.origins.row(id) is none
    } else {
      is_unchanged(old state, state, id)
    }
  }

  var ids = Map<Date, Text>()
  for (id, origin) in state.origins_of(name) {
    if state.is_kept(id, now) { continue }
    state.shifts.remove(id)
    state.origins.remove(id)
    ids[origin.day] = id
  }

  ids
}

// The shift is this pattern's, hasn't started, and hasn't been changed or deleted by hand.
spec fn is_loose(state: State, id: Str, name: Str, now: Moment) -> Bool {
  state.origins.row(id) is some(origin)
    and origin.pattern == name
    and not origin.is_changed_by_hand
    and not (state.shifts.row(id) is some(shift) and shift.starts <= now)
}

spec fn is_kept_day(state: State, name: Str, day: Date, now: Moment) -> Bool {
  any id: Text {
    state.origins.row(id) is some(origin)
      and origin.pattern == name
      and origin.day == day
      and not is_loose(state, id, name, now)
  }
}

spec fn is_unchanged(before: State, after: State, id: Str) -> Bool {
  after.shifts.row(id) == before.shifts.row(id) and after.origins.row(id) == before.origins.row(id)
}
