// Any run of reports, requests to log off and people coming back, checked against a plain history.
import server/saved_state
import ./access
import ./dispatch
import ./host { NoSession }
import ./outlook
import ./report { Login, Report, Sessions }
import ./samples { add_shift, ask_to_log_off, at, office, order, ready }
import ./state { State }

type Where = elm | oak
type Who = ann | bo | zed
data Spelling { who: Who, is_upper: Bool }

fn Spelling.login(self) -> Login {
  if @is_upper { @who.name.upper_ascii() } else { @who.name }
}

type HalfMinutes = Int where 1 <= it <= 6
type Step = wait(HalfMinutes) | hear(Where, [Spelling?; 4]) | ask(Where, Spelling) | arrive(Who)
type Event = asked(Text, Text, Moment) | listed(Text, Sessions) | sent_back(Text, Text)

fn lists(sessions: Sessions, login: Str) -> Bool {
  sessions.any(it => it.equals_no_case_ascii(login))
}

// Looks back for a request, as far as the last thing that would have ended one.
fn stands(history: [Event], name: Str, login: Str, now: Moment) -> Bool {
  for event in reverse history {
    match event {
      :asked(on, who, time) => if on == name and who.equals_no_case_ascii(login) {
        return now < time + 300s
      }
      :listed(on, sessions) => if on == name and not lists(sessions, login) { return false }
      :sent_back(on, who) => if on == name and who.equals_no_case_ascii(login) { return false }
    }
  }

  false
}

// Checks each host's list, and that the plan is what it would be if those sessions had gone.
fn compare(state: State, history: [Event], now: Moment) {
  var without = copy state
  for (name, machine) in state.hosts.all().to_list() {
    latest = machine.report else panic("every host has reported")
    var expected = List<Text>()
    for login in latest.sessions {
      if stands(history, name, login, now) { expected.push_unique(login) }
    }

    expect machine.logins_to_log_off(now) == expected

    var emptied = copy machine
    sessions = latest.sessions.filter(login => not expected.has(login))
    _ = emptied.record(Report { ..latest, at: latest.at + 1us, sessions }, machine.heard_at)
    without.hosts.put(name, emptied)
  }

  view = outlook.survey(state, now, at("23:00"))
  plain = outlook.survey(without, now, at("23:00"))
  expect view.plan == plain.plan and view.demands == plain.demands
  for it in Where.all { expect view.needs(it.name, now) == plain.needs(it.name, now) }
}

fn hear(edit state: State, name: Str, sessions: Sessions, now: Moment) {
  expect order(edit state, name, ready(now, at("08:45"), sessions)) is not :stop
}

test "a request stands just when its history says so, and plans are as if the session had gone" (
  steps: [Step; 30],
) {
  var state = office(["elm", "oak"]), now: Moment = at("19:35"), history = List<Event>()
  add_shift(edit state, "09:00", "19:40", ["ann"])
  add_shift(edit state, "19:55", "23:00", ["bo", "cy"])
  for it in Where.all { hear(edit state, it.name, ["Ann", "bo"], now) }

  for step in steps {
    before = copy state
    var tx = saved_state.fake_tx("mia", now, access.manager_role)
    match step {
      :wait(length) => now += length * 30s
      :hear(on, spellings) => {
        now += 30s
        tx = saved_state.fake_tx(access.agent_id(on.name), now, access.agent_role)
        sessions: Sessions = spellings.filter_map(it => it.map(spelling => spelling.login()))
        hear(edit state, on.name, sessions, now)
        history.push(:listed(on.name, sessions))
      }
      :ask(on, spelling) => {
        login = spelling.login()
        if state.hosts.get(on.name)?.report is some(latest) and lists(latest.sessions, login) {
          ask_to_log_off(edit state, on.name, login, now)
          history.push(:asked(on.name, login, now))
        } else {
          expect ask_to_log_off(edit state, on.name, login, now) fails NoSession {}
        }
      }
      :arrive(who) => {
        tx = saved_state.fake_tx("gate", now, access.gateway_role)
        placed = dispatch.place(edit state, who.name, now) catch _ { continue }
        if placed.held_until is none { history.push(:sent_back(placed.host, who.name)) }
      }
    }

    saved_state.run_rules(before, state, edit tx)
    expect tx.broken_rule is none
    compare(state, history, now)
  }
}
