import json
import ./costs
import ./dispatch
import ./forecast
import ./outlook
import ./report { Report }
import ./samples { at, off, office, order, ready }
import ./schedule { Shift, Team }
import ./state { State }

const names: [Name; 4] = ["ann", "bo", "cy", "di"]

type Who = Int where 0 <= it < 4
type Halves = Int where 0 <= it <= 5

data AnyShift { starts: Halves, length: Halves, is_on: [Bool; 4], is_payroll: Bool }
data AnyAbsence { who: Who, starts: Halves, length: Halves }

// Runs a morning on which people ask for sessions, and returns all that the service says.
fn morning(take state: State) -> List<Text> {
  var said = List<Text>(), sessions = List<Text>()
  for step in 0..20 {
    now = at("08:30") + step * 15m
    on_oak = ready(now, at("08:20"), sessions.map(person => person))
    for (name, news) in [
      ("oak", on_oak),
      ("elm", Report { ..off(now), software: ["lacerte", "gusto"] }),
    ] {
      said.push("{order(edit state, name, news)}")
    }

    view = outlook.survey(state, now, at("23:00"))
    said.push(json.encode(forecast.shortages(view, now, at("23:00"))))
    said.push(json.encode(costs.bill(forecast.planned_rentals(view), now, at("23:00"), now)))

    person = names[step % 4]
    placed = dispatch.place(edit state, person, now) catch e {
      said.push("{e}")
      continue
    }

    said.push(placed.host)
    if placed.held_until is none {
      sessions.retain(it => it != person)
    } else {
      sessions.push(person)
    }
  }

  said
}

test "being away is the same as being taken off the shift" (
  shifts: [AnyShift; 4],
  absences: [AnyAbsence; 3],
) {
  var marked = office(["elm", "oak"])
  marked.teams.put("payroll", Team { software: ["gusto"] })
  var rewritten = copy marked
  for i, it in absences {
    starts = at("09:00") + it.starts * 30m
    ends = starts + (it.length + 1) * 30m
    marked.absences.put("{i}", Absence { person: names[it.who], starts, ends })
  }

  for i, it in shifts {
    var people = List<Name>(), present = List<Name>()
    for who, name in names {
      if not it.is_on[who] { continue }
      people.push(name)
      if not absences.any(away => away.who == who and 0 <= it.starts - away.starts <= away.length) {
        present.push(name)
      }
    }

    if people.is_empty() { continue }
    starts = at("09:00") + it.starts * 30m
    team = if it.is_payroll { "payroll" } else { "returns" }
    shift = Shift { team, starts, ends: starts + (it.length + 1) * 30m, people }
    if marked.double_booked("{i}", shift) is not none { continue }
    marked.shifts.put("{i}", shift)
    if not present.is_empty() {
      rewritten.shifts.put("{i}", Shift { ..shift, people: present })
    }
  }

  expect morning(marked) == morning(rewritten)
}
