// Keeps a pattern's shifts in step with it. A failure may leave edits behind, so each function here
// runs inside one change.
import time { Date }
import ./pattern { Pattern }
import ./schedule { Shift }
import ./state { Origin, State }
import ./terms { Name }

// Each date is the earliest day at fault.
pub type Refusal =
  | unknown_team
  | bad_length(Date)
  | double_booked(Date, Name)
  | too_many_shifts(Date)

// Returns the days, in order, whose shift hasn't ended and was left alone.
pub fn save(
  edit state: State,
  name: Str,
  weekly: Pattern,
  now: Moment,
  new_id: fn() -> Text,
) -> List<Date> {
  slots = weekly.slots(now)
  if not state.teams.has(weekly.team) { fail Refusal.unknown_team }
  state.patterns.put(name, weekly)

  old_ids = remove_loose_shifts(edit state, name, now)
  kept = state.origins_of(name)
  var made = List<(Date, Text)>()
  for slot in slots {
    if kept.any(((_, origin)) => origin.day == slot.day) { continue }
    id = old_ids.get(slot.day) else new_id()
    made.push((slot.day, id))
    if not schedule.is_fair_length(slot.starts, slot.ends) { continue }

    shift = Shift { team: weekly.team, starts: slot.starts, ends: slot.ends, people: weekly.people }
    state.shifts.insert(id, shift)
    state.origins.insert(id, Origin { pattern: name, day: slot.day })
  }

  // These wait until every shift is in, since a day may be at fault because of the next.
  for (day, id) in made {
    shift = state.shifts.get(id) else fail Refusal.bad_length(day)
    if state.double_booked(id, shift) is some(person) { fail Refusal.double_booked(day, person) }
    if state.is_day_overfull(shift.starts) { fail Refusal.too_many_shifts(day) }
  }

  kept
    .filter(((id, _)) => state.shifts.get(id) is some(shift) and shift.ends > now)
    .map(((_, origin)) => origin.day)
}

// The shifts that have started or were changed by hand stay, as single ones.
pub fn remove(edit state: State, name: Str, now: Moment) {
  _ = remove_loose_shifts(edit state, name, now)
  for (id, _) in state.origins_of(name) { state.origins.remove(id) }
  state.patterns.remove(name)
}

// Removes the shifts that a pattern may still change, and returns the id that each day's had.
fn remove_loose_shifts(edit state: State, name: Str, now: Moment) -> Map<Date, Text> {
  var ids = Map<Date, Text>()
  for (id, origin) in state.origins_of(name) {
    if state.is_kept(id, now) { continue }
    state.shifts.remove(id)
    state.origins.remove(id)
    ids[origin.day] = id
  }

  ids
}
