// Telling a host that has gone silent from an outage of the service.
import server/scenarios { kill, power_loss, start }
import ./dispatch { Placement, Refusal, place }
import ./samples { add_shift, at, host_for, off, office, order, ready }
import ./scenes { office_at_ten, order_for, placement_of, wait_until, with_server }
import ./schedule { Team }
import ./state { State }

test "a silent host is replaced, but not when it was the service that was down" {
  var state = office(["elm", "oak"])
  add_shift(edit state, "09:00", "17:00", ["ann"])
  expect order(edit state, "elm", ready(at("09:30"), at("08:45"), ["ann"])) == :accept
  for now in ["10:00", "10:02"] { expect order(edit state, "oak", off(at(now))) == :stop }
  expect order(edit state, "oak", off(at("10:04"))) == :prepare
}

test "an outage of under three minutes doesn't start a spare either" {
  var state = office(["elm", "oak"])
  add_shift(edit state, "09:00", "17:00", ["ann"])
  for minute in 0..5 {
    now = at("09:56") + minute * 1m
    expect order(edit state, "elm", ready(now, at("08:45"), ["ann"])) == :accept
    expect order(edit state, "oak", off(now + 30s)) == :stop
  }

  // The service is down from 10:00:40 until 10:03:10.
  expect order(edit state, "oak", off(at("10:03:30"))) == :stop
}

type Second = Int where 0 <= it < 60

// Every agent reports each `period` seconds, and the outage begins in the second minute.
fn starts_spare(period: Int, busy_at: Second, spare_at: Second, begins: Int, length: Int) -> Bool {
  var state = office(["elm", "oak"])
  add_shift(edit state, "09:00", "17:00", ["ann"])
  _ = order(edit state, "elm", ready(at("09:59:59"), at("08:45"), ["ann"]))
  for second in 0..length + 240 {
    if 0 <= second - 60 - begins < length { continue }
    now = at("10:00") + second * 1s
    if second % period == spare_at % period and order(edit state, "oak", off(now)) is not :stop {
      return true
    }

    if second % period == busy_at % period {
      _ = order(edit state, "elm", ready(now, at("08:45"), ["ann"]))
    }
  }

  false
}

test "no outage starts a spare, however long it is and whenever the agents report" (
  busy_at: Second,
  spare_at: Second,
  begins: Second,
) {
  for period in [60, 55, 40, 15] {
    for length in 0..=300 by 20 {
      expect not starts_spare(period, busy_at, spare_at, begins, length)
    }
  }
}

type Length = Int where 0 <= it <= 900

test "no outage gives someone a second session, or sends them back to a host that died before it" (
  oak_at: Second,
  elm_at: Second,
  begins: Second,
  length: Length,
  has_oak_died: Bool,
) {
  var state = office(["elm", "oak"]), has_resumed = false
  add_shift(edit state, "09:00", "17:00", ["ann"])
  _ = order(edit state, "oak", ready(at("09:54:59"), at("08:45"), ["ann"]))
  for second in -300..begins + length + 240 {
    if 0 <= second - begins < length { continue }
    now = at("10:00") + second * 1s
    (is_oak_due, is_elm_due) =
      (second.floor_mod(60) == oak_at and not has_oak_died, second.floor_mod(60) == elm_at)
    if is_oak_due {
      _ = order(edit state, "oak", ready(now, at("08:45"), ["ann"]))
    }

    if is_elm_due { _ = order(edit state, "elm", ready(now, at("09:30"))) }
    if second >= begins and (is_oak_due or is_elm_due) { has_resumed = true }
    if has_resumed {
      expect place(edit state, "ann", now).host == if has_oak_died { "elm" } else { "oak" }
    }
  }
}

// An agent that sleeps for a minute between its reports is a little late each time.
test "a host that has died is replaced, even if the only other agent is always late" (
  late: Second,
) {
  var state = office(["elm", "oak"])
  add_shift(edit state, "09:00", "17:00", ["ann"])
  for minute in 0..=5 {
    _ = order(edit state, "elm", ready(at("09:55") + minute * 1m, at("08:45"), ["ann"]))
  }

  var now: Moment = at("10:00")
  while order(edit state, "oak", off(now)) is :stop {
    expect now <= at("10:04")
    now += 1m + late * 1s
  }
}

// Elm reports each minute until 10:00, and oak, which has ann's session, until `oak_heard`.
fn before_outage(oak_heard: Moment) -> State {
  var state = office(["elm", "oak"])
  add_shift(edit state, "09:00", "17:00", ["ann", "bo"])
  for minute in 0..=20 {
    now = at("09:40") + minute * 1m
    if now <= oak_heard {
      _ = order(edit state, "oak", ready(now, at("08:45"), ["ann"]))
    }

    _ = order(edit state, "elm", ready(now, at("09:30")))
  }

  state
}

test "a session is counted on for three minutes after an outage, unless its host was silent before" {
  (oak_heard, is_counted_on) =
    each(("10:00", true), ("09:57", true), ("09:56", false), ("09:50", false))
  var state = before_outage(at(oak_heard))
  for minute in 0..=4 {
    now = at("10:10:05") + minute * 1m
    _ = order(edit state, "elm", ready(now, at("09:30")))
    expect place(edit state, "ann", now)
      == if is_counted_on and now <= at("10:13:05") {
        Placement { host: "oak", held_until: none }
      } else {
        Placement { host: "elm", held_until: now + 5m }
      }
  }
}

test "after an outage, a session on a host that has reported comes first" {
  var state = office(["elm", "oak"])
  add_shift(edit state, "09:00", "17:00", ["ann"])
  for name in ["elm", "oak"] {
    _ = order(edit state, name, ready(at("10:00"), at("08:45"), ["ann"]))
  }

  first = each("elm", "oak")
  _ = order(edit state, first, ready(at("10:10"), at("08:45"), ["ann"]))
  expect host_for(edit state, "ann", "10:10") == first
}

test "after an outage, a host that has yet to report takes back its own people and nobody new" {
  var state = before_outage(at("10:00"))
  _ = order(edit state, "elm", off(at("10:10")))
  expect host_for(edit state, "bo", "10:10") fails Refusal.no_room
  state.teams.put("returns", Team { software: each(["lacerte"], ["drake"]) })
  expect host_for(edit state, "ann", "10:10") == "oak"
}

test "after an outage, someone goes back to their session though another host reported first"
    with scenarios {
  with_server(() => {
    (_, elm) = office_at_ten(["ann"])
    kill()
    wait_until("10:10")
    start([])
    expect order_for(elm, ready(at("10:10:05"), at("09:30"))) == "accept"
    expect placement_of("ann") == (200, "oak")

    // The service knows which hosts it was counting on, even if it's restarted again.
    power_loss()
    start([])
    expect placement_of("ann") == (200, "oak")
  })
}
