// Compares the patterns' shifts with a plain list, over the days on which the clocks go forward.
import uuid
import server/saved_state
import ./access
import ./samples { date, days, office }

const names: [Name; 2] = ["ann", "bo"]
const dates: [Str; 5] = ["2027-03-12", "2027-03-13", "2027-03-14", "2027-03-15", "2027-03-16"]
const weekdays: [pattern.Weekday; 5] = [:fri, :sat, :sun, :mon, :tue]
const hours: [Int; 5] = [1, 2, 3, 12, 22]

type OfTwo = Int where 0 <= it < 2
type OfFive = Int where 0 <= it < 5

data AnyPattern {
  name: OfTwo,
  who: OfTwo,
  skips: OfFive,
  last: OfFive,
  starts: OfFive,
  ends: OfFive,
}

type Step = save(AnyPattern) | remove(OfTwo) | wait(OfFive) | delete(OfFive) | shorten(OfFive)

fn AnyPattern.covers(self, day: Int) -> Bool { day <= 4 - @last and day != 4 - @skips }

fn AnyPattern.pattern(self) -> Pattern {
  Pattern {
    ..days(),
    people: [names[@who]],
    weekdays: weekdays.filter(it => it != weekdays[4 - @skips]),
    starts: "{hours[@starts].zero_pad(2)}:00",
    ends: "{hours[@ends].zero_pad(2)}:00",
    first_day: date(dates[0]),
    last_day: date(dates[4 - @last]),
  }
}

// Chicago is six hours behind until 03:00 on the 14th, and then five.
fn utc(day: Int, hour: Int) -> Moment {
  date(dates[0]).start_of_day() + (day * 24 + hour + if (day, hour) < (2, 3) { 6 } else { 5 }) * 1h
}

data Entry { id: Text, pattern: Int?, day: Int, who: Int, starts: Moment, ends: Moment }
data Model { entries: List<Entry> = [], by_hand: Set<(Int, Int)> = Set() }  // by pattern and day

fn Model.keeps(self, entry: Entry, name: Int, now: Moment) -> Bool {
  entry.pattern != some(name) or entry.starts <= now or @by_hand.has((name, entry.day))
}

// Returns the kept days. A new shift's id is left empty.
fn Model.save(edit self, it: AnyPattern, now: Moment) -> List<Date> {
  kept = @entries.filter(entry => @keeps(entry, it.name, now))
  own = kept.filter(entry => entry.pattern == some(it.name))
  var made = List<Entry>()
  for day in 0..5 {
    if @by_hand.has((it.name, day)) or own.any(entry => entry.day == day) { continue }
    ends = utc(if it.ends > it.starts { day } else { day + 1 }, hours[it.ends])
    if not it.covers(day) or ends <= now { continue }
    earlier = @entries.first_where(entry => entry.pattern == some(it.name) and entry.day == day)
    starts = utc(day, hours[it.starts])
    made.push(Entry { id: earlier?.id else "", pattern: it.name, day, who: it.who, starts, ends })
  }

  all = kept + made
  for entry in made {
    day = date(dates[entry.day])
    if not (0s < entry.ends - entry.starts <= 24h) { fail Refusal.bad_length(day) }
    at_once = all.count(other => {
      other.who == entry.who and max(other.starts, entry.starts) < min(other.ends, entry.ends)
    })

    if at_once > 1 { fail Refusal.double_booked(day, names[entry.who]) }
  }

  @entries = all
  own.filter(entry => entry.ends > now).map(entry => date(dates[entry.day])).sorted()
}

fn Model.remove(edit self, name: Int, now: Moment) {
  @entries = @entries.filter(entry => @keeps(entry, name, now))
  for edit entry in @entries {
    if entry.pattern == some(name) { entry.pattern = none }
  }

  @by_hand.retain(((owner, _)) => owner != name)
}

// Checks that the state has just the model's shifts, and tells the model the ids of the new ones.
fn Model.expect_same(edit self, state: State) {
  rows = state.shifts.all().to_list()
  expect rows.size == @entries.size
  for edit entry in @entries {
    shift = Shift {
      team: "returns",
      starts: entry.starts,
      ends: entry.ends,
      people: [names[entry.who]],
    }

    (id, _) = rows.first_where(row => row.1 == shift) else panic("a shift is missing")
    expect entry.id == "" or entry.id == id
    expect state.origins.get(id)?.pattern == entry.pattern.map(name => "p{name}")
    entry.id = id
  }
}

test "patterns' shifts agree with a plain list" (steps: [Step; 16]) {
  var state = office([]), model = Model {}, now = utc(0, 0)
  for step in steps {
    before = copy state
    var tx = saved_state.fake_tx("mia", now, access.manager_role)
    match step {
      :save(it) => {
        expected = "{model.save(it, now)}" catch e { "{e}" }
        actual = "{save(edit state, "p{it.name}", it.pattern(), now, () => uuid.v4(Random.bytes(16)).text())}" catch e {
          state = copy before
          "{e}"
        }

        expect actual == expected
      }
      :remove(name) => {
        model.remove(name, now)
        remove(edit state, "p{name}", now)
      }
      :wait(which) => now += hours[which] * 1h
      :delete(at) | :shorten(at) => if model.entries.get(at) is some(entry) {
        id = copy entry.id
        if entry.pattern is some(name) { model.by_hand.add((name, entry.day)) }
        state.note_change_by_hand(id)
        if step is :delete(_) {
          _ = model.entries.remove(at)
          state.shifts.remove(id)
        } else {
          model.entries[at].ends -= 1m
          _ = state.shifts.update(id, shift => { shift.ends -= 1m })
        }
      }
    }

    model.expect_same(state)
    saved_state.run_rules(before, state, edit tx)
    expect tx.broken_rule is none
  }
}
